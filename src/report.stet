// The report, which has a CSV row for each vial.
import csv
import ./columns { Column, cell, first_columns, first_headings, resumed_columns }
import ./outcomes { Outcome, Stage, outcome_of }
import ./records { Record }
import ./sheet
import ./verdicts { Verdict }
import ./wording

// What a resumed run's report and summary add to its own records.
pub data Resumption {
  earlier_rows: Text,  // The headings and the old report's rows, as CSV.
  earlier_valid: Size,
  run: Size,
  reason: Text,
}

// All that the report's file holds.
pub fn contents(records: [Record], stage: Stage, resumption: Resumption?) -> Text {
  claim result == (resumption?.earlier_rows else "") + render(records, stage, resumption)

  own = render(records, stage, resumption)
  if resumption is some(resumed) { resumed.earlier_rows + own } else { own }
}

// This run's part of the report. A resumed run's has no headings, since the earlier rows do.
fn render(records: [Record], stage: Stage, resumption: Resumption?) -> Text {
  // Whoever reads the text finds any headings, and then each row with its cells in their columns.
  claim sheet.is_csv(result)
  claim if csv.rows(result, ',') returns found {
    own = rows(records, stage, resumption)
    sheet.is_same_table(found, if resumption is none { [first_headings] + own } else { own })
  }

  var table = rows(records, stage, resumption)
  if resumption is none { table.insert(0, first_headings) }
  sheet.write(table, Int(Column.reading))
}

fn rows(records: [Record], stage: Stage, resumption: Resumption?) -> List<List<Text>> {
  // Every vial has a row, in the batch's order. A resumed run's also have its number and reason.
  claim result.size == records.size
  claim every row in result {
    if resumption is some(given) {
      row.size == 10 and cell(row, :run) == "{given.run}" and cell(row, :reason) == given.reason
    } else {
      row.size == 8
    }
  }

  // A row has its vial's own verdict. Only a run in progress has pending rows, and they never hide
  // a pass or a failure.
  claim every i, verdict in verdicts.judge(records) {
    is_settled = stage is not :running or verdict is :valid | :invalid | :passed | :failed
    cell(result[i], :status) == if is_settled { verdict.name } else { "pending" }
  }

  // The rest of the row is that vial's own too.
  claim every i, record in records {
    cell(result[i], :vial) == record.vial.position
      and cell(result[i], :name) == record.vial.name
      and cell(result[i], :attempts) == "{record.attempts.size}"
      and if record.reading() is some(reading) {
        wording.shows(cell(result[i], :reading), reading)
      } else {
        cell(result[i], :reading) == ""
      }
  }

  // Nobody is given one of a sample's readings with no warning that another has a different value.
  claim every i, record in records {
    if not record.is_check() and has_two_values(record) { has_warning(cell(result[i], :note)) }
  }

  judged = verdicts.judge(records)
  outcome = outcome_of(records, stage)
  shown: [Column] = if resumption is none { first_columns } else { resumed_columns }
  List.filled_by(records.size, i => {
    verdict: Verdict? = if is_pending(judged[i], stage) { none } else { judged[i] }
    shown.map(column => cell_text(column, records[i], verdict, outcome, resumption))
  })
}

// A pending row has no verdict.
fn cell_text(
  column: Column,
  record: Record,
  verdict: Verdict?,
  outcome: Outcome,
  resumption: Resumption?,
) -> Text {
  match column {
    :vial => record.vial.position
    :kind => record.vial.role.kind().name
    :name => record.vial.name
    :status => verdict?.name else "pending"
    :reading => record.reading().map(reading => wording.reading_text(reading)) else ""
    :note => with_warnings(note_for(record, verdict, outcome), record)
    :attempts => "{record.attempts.size}"
    :history => history_text(record)
    :run => "{resumption?.run else 1}"
    :reason => resumption?.reason else ""
  }
}

spec fn has_two_values(record: Record) -> Bool {
  any first in record.attempts {
    any second in record.attempts {
      first.state is :read(one)
        and second.state is :read(other)
        and (one.floor != other.floor
          or one.ceiling != other.ceiling
          or one.is_below_detection != other.is_below_detection)
    }
  }
}

spec fn has_warning(note: Str) -> Bool {
  note.ends_with("readings differ") or note.ends_with("readings differ; conflicting replies")
}

// A report that's saved during the run is what a kill leaves behind. It can be a step out of date,
// so it mustn't say that a vial wasn't run.
fn is_pending(verdict: Verdict, stage: Stage) -> Bool {
  stage is :running and verdict is :unverified | :no_reading | :not_run
}

fn note_for(record: Record, verdict: Verdict?, outcome: Outcome) -> Text {
  settled = verdict else return "the run hadn't ended"
  match settled {
    :valid => ""
    :passed | :failed => wording.limits_text(record.vial.role)
    :no_reading => ""  // Its history says why.
    :invalid | :unverified | :not_run => outcome.describe()
  }
}

fn with_warnings(take note: Text, record: Record) -> Text {
  claim if not record.is_check() and has_two_values(record) { has_warning(result) }

  if not record.is_check() and record.has_differing_readings() {
    add_remark(edit note, "readings differ")
  }

  if record.attempts.any(attempt => attempt.conflict is not none) {
    add_remark(edit note, "conflicting replies")
  }

  note
}

fn add_remark(edit note: Text, remark: Str) {
  if not note.is_empty() { note.add("; ") }
  note.add(remark)
}

fn history_text(record: Record) -> Text {
  var text = ""
  for k, attempt in record.attempts {
    if k > 0 { text.add("; ") }
    for at, step in attempt.history() {
      if at > 0 { text.add(", then ") }
      text.add(wording.describe(step))
    }
  }

  text
}
