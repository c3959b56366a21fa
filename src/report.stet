// The report, which has a CSV row for each vial.
import csv
import ./outcomes { Outcome, Stage, outcome_of }
import ./records { Record }
import ./sheet
import ./verdicts { Verdict }
import ./wording

data Row {
  vial: Text,
  kind: Text,
  name: Text,
  status: Text,
  reading: Text,
  note: Text,
  attempts: Size,
  history: Text,
}

// What a resumed run's report and summary add to its own records.
pub data Resumption {
  earlier_rows: Text,  // The headings and the old report's rows, as CSV.
  earlier_valid: Size,
  run: Size,
  reason: Text,
}

pub const headings: List<Text> = [
  "vial", "kind", "name", "status", "reading", "note", "attempts", "history",
]

pub const resumed_headings: List<Text> = headings + ["run", "reason"]
pub const reading_column = 4

// All that the report's file holds.
pub fn contents(records: [Record], stage: Stage, resumption: Resumption?) -> Text {
  claim if resumption is some(given) {
    result == given.earlier_rows + render_resumed(records, stage, given.run, given.reason)
  } else {
    result == render(records, stage)
  }

  resumed = resumption else return render(records, stage)
  resumed.earlier_rows + render_resumed(records, stage, resumed.run, resumed.reason)
}

pub fn render(records: [Record], stage: Stage) -> Text {
  // Whoever reads the text finds the headings, and then each row with its cells in their columns.
  claim sheet.is_csv(result)
  claim if csv.rows(result, ',') returns found {
    found.size == 1 + records.size and every line in found { line.size == 8 }
  }

  claim if csv.rows(result, ',') returns found {
    every i, row in rows(records, stage) {
      is_under(found, i, 0, "vial", row.vial)
        and is_under(found, i, 1, "kind", row.kind)
        and is_under(found, i, 2, "name", row.name)
        and is_under(found, i, 3, "status", row.status)
        and is_under(found, i, 4, "reading", row.reading)
        and is_under(found, i, 5, "note", row.note)
        and is_under(found, i, 6, "attempts", "{row.attempts}")
        and is_under(found, i, 7, "history", row.history)
    }
  }

  var table: List<List<Text>> = [headings]
  for row in take rows(records, stage) { table.push(row.cells()) }
  sheet.write(table, reading_column)
}

// A resumed run's own rows, with no headings.
fn render_resumed(records: [Record], stage: Stage, run: Size, reason: Str) -> Text {
  claim sheet.is_csv(result)
  claim if csv.rows(result, ',') returns found {
    found.size == records.size and every i, row in rows(records, stage) {
      found[i].size == 10
        and csv.unescape_formula(found[i][8]) == "{run}"
        and csv.unescape_formula(found[i][9]) == reason
        and every j, cell in row.cells() { csv.unescape_formula(found[i][j]) == cell }
    }
  }

  var table = List<List<Text>>()
  for row in take rows(records, stage) { table.push(row.cells() + ["{run}", reason]) }
  sheet.write(table, reading_column)
}

fn Row.cells(take self) -> List<Text> {
  Row { vial, kind, name, status, reading, note, attempts, history } = take self
  [vial, kind, name, status, reading, note, "{attempts}", history]
}

// Whether this column has this heading, and this cell in the row of the vial at `index`.
spec fn is_under(found: [List<Text>], index: Int, column: Int, heading: Str, cell: Str) -> Bool {
  0 <= index < found.size - 1
    and 0 <= column < min(found[0].size, found[index + 1].size)
    and csv.unescape_formula(found[0][column]) == heading
    and csv.unescape_formula(found[index + 1][column]) == cell
}

fn rows(records: [Record], stage: Stage) -> List<Row> {
  // Every vial has a row, in the batch's order, and that row has the vial's own verdict.
  claim result.size == records.size
  claim every i, record in records {
    verdict = verdicts.judge(records)[i]
    result[i].vial == record.vial.position
      and (result[i].status == verdict.name or is_pending(verdict, stage))
      and (result[i].status == "valid") == (verdict is :valid)
      and (result[i].status == "invalid") == (verdict is :invalid)
  }

  // Only a run in progress has pending rows, and they never hide a pass or a failure.
  claim every i, verdict in verdicts.judge(records) {
    is_settled = stage is not :running or verdict is :valid | :invalid | :passed | :failed
    result[i].status == if is_settled { verdict.name } else { "pending" }
  }

  // The rest of the row is that vial's own too.
  claim every i, record in records {
    result[i].name == record.vial.name
      and result[i].attempts == record.attempts.size
      and if record.reading() is some(reading) {
        wording.shows(result[i].reading, reading)
      } else {
        result[i].reading == ""
      }
  }

  // Nobody is given one of a sample's readings with no warning that another has a different value.
  claim every i, record in records {
    if not record.is_check() and has_two_values(record) { has_warning(result[i].note) }
  }

  judged = verdicts.judge(records)
  outcome = outcome_of(records, stage)
  List.filled_by(records.size, i => {
    record = records[i]
    pending = is_pending(judged[i], stage)
    note = if pending { "the run hadn't ended" } else { note_for(record, judged[i], outcome) }
    Row {
      vial: record.vial.position,
      kind: record.vial.role.kind(),
      name: record.vial.name,
      status: if pending { "pending" } else { judged[i].name },
      reading: record.reading().map(reading => wording.reading_text(reading)) else "",
      note: with_warnings(note, record),
      attempts: record.attempts.size,
      history: history_text(record),
    }
  })
}

spec fn has_two_values(record: Record) -> Bool {
  any first in record.attempts {
    any second in record.attempts {
      first.state is :read(one)
        and second.state is :read(other)
        and (one.floor != other.floor
          or one.ceiling != other.ceiling
          or one.is_below_detection != other.is_below_detection)
    }
  }
}

spec fn has_warning(note: Str) -> Bool {
  note.ends_with("readings differ") or note.ends_with("readings differ; conflicting replies")
}

// A report that's saved during the run is what a kill leaves behind. It can be a step out of date,
// so it mustn't say that a vial wasn't run.
fn is_pending(verdict: Verdict, stage: Stage) -> Bool {
  stage is :running and verdict is :unverified | :no_reading | :not_run
}

fn note_for(record: Record, verdict: Verdict, outcome: Outcome) -> Text {
  match verdict {
    :valid => ""
    :passed | :failed => wording.limits_text(record.vial.role)
    :no_reading => ""  // Its history says why.
    :invalid | :unverified | :not_run => outcome.describe()
  }
}

fn with_warnings(take note: Text, record: Record) -> Text {
  claim if not record.is_check() and has_two_values(record) { has_warning(result) }

  if not record.is_check() and record.has_differing_readings() {
    add_remark(edit note, "readings differ")
  }

  if record.attempts.any(attempt => attempt.conflict is not none) {
    add_remark(edit note, "conflicting replies")
  }

  note
}

fn add_remark(edit note: Text, remark: Str) {
  if not note.is_empty() { note.add("; ") }
  note.add(remark)
}

fn history_text(record: Record) -> Text {
  var text = ""
  for k, attempt in record.attempts {
    if k > 0 { text.add("; ") }
    for at, step in attempt.history() {
      if at > 0 { text.add(", then ") }
      text.add(wording.describe(step))
    }
  }

  text
}
