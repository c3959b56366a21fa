// The report: a CSV row for each vial, and a line that says how the run ended.
import csv
import ./readings { Reading }
import ./records { State, Record }
import ./sheet
import ./verdicts { Verdict }
import ./vials { Amount, Role, has_brackets }

pub type Stage = running | ended | interrupted | unreachable

// How a run that's no longer running turned out. The text names a check, as in "standard S2".
pub type Outcome =
  | complete
  | check_failed(Text)
  | interrupted
  | unreachable
  | check_unread(Text)
  | samples_unread

data Row {
  vial: Text,
  kind: Text,
  name: Text,
  status: Text,
  reading: Text,
  note: Text,
  attempts: Size,
  history: Text,
}

// What a resumed run's report and summary add to its own records.
pub data Resumption {
  earlier_rows: Text,  // The headings and the old report's rows, as CSV.
  earlier_valid: Size,
  run: Size,
  reason: Text,
}

pub fn outcome_of(records: [Record], stage: Stage) -> Outcome {
  claim (result is :check_failed(_)) == records.any(record => record.has_failed())
  claim if result is :complete {
    every record in records { record.has_reading() and not record.has_failed() }
  }

  // A run that wasn't cut short is complete exactly when all of its verdicts are good.
  claim if has_brackets(records.map(record => record.vial)) {
    (result is :complete)
      == (stage is not (:interrupted | :unreachable)
        and every verdict in verdicts.judge(records) { verdict is :valid | :passed })
  }

  claim (result is :interrupted) == (stage is :interrupted and result is not :check_failed(_))
  claim (result is :unreachable) == (stage is :unreachable and result is not :check_failed(_))

  if records.first_where(each => each.has_failed()) is some(check) {
    return :check_failed(check.vial.title())
  }

  if stage is :interrupted { return :interrupted }
  if stage is :unreachable { return :unreachable }
  if records.first_where(each => each.is_check() and not each.has_passed()) is some(check) {
    return :check_unread(check.vial.title())
  }

  if records.all(each => each.has_reading()) { :complete } else { :samples_unread }
}

fn Outcome.describe(self) -> Text {
  match self {
    :complete => "the run is complete"
    :check_failed(check) => "{check} failed"
    :interrupted => "the run was interrupted"
    :unreachable => "the instrument couldn't be reached"
    :check_unread(check) => "{check} gave no reading"
    :samples_unread => "some samples gave no reading"
  }
}

// Such as "standard S2 failed: 2 invalid, 1 passed, 1 failed".
pub fn summary(records: [Record], stage: Stage, resumption: Resumption?) -> Text {
  judged = verdicts.judge(records)
  counts = Verdict.all
    .filter(verdict => judged.has(verdict))
    .map(verdict => "{judged.count(each => each == verdict)} {verdict.name}")
  own = "{outcome_of(records, stage).describe()}: {counts.join(", ")}"
  earlier = resumption?.earlier_valid else return own

  // Each of the batch's samples is either valid already or in this run.
  valid = earlier + judged.count(verdict => verdict is :valid)
  samples = earlier + records.count(record => not record.is_check())
  "{own}; {valid} of {samples} samples valid in all"
}

pub const headings: List<Text> = [
  "vial", "kind", "name", "status", "reading", "note", "attempts", "history",
]

pub const resumed_headings: List<Text> = headings + ["run", "reason"]
pub const reading_column = 4

// All that the report's file holds.
pub fn contents(records: [Record], stage: Stage, resumption: Resumption?) -> Text {
  claim if resumption is some(given) {
    result == given.earlier_rows + render_resumed(records, stage, given.run, given.reason)
  } else {
    result == render(records, stage)
  }

  resumed = resumption else return render(records, stage)
  resumed.earlier_rows + render_resumed(records, stage, resumed.run, resumed.reason)
}

pub fn render(records: [Record], stage: Stage) -> Text {
  // Whoever reads the text finds the headings, and then each row with its cells in their columns.
  claim sheet.is_csv(result)
  claim if csv.rows(result, ',') returns found {
    found.size == 1 + records.size and every line in found { line.size == 8 }
  }

  claim if csv.rows(result, ',') returns found {
    every i, row in rows(records, stage) {
      is_under(found, i, 0, "vial", row.vial)
        and is_under(found, i, 1, "kind", row.kind)
        and is_under(found, i, 2, "name", row.name)
        and is_under(found, i, 3, "status", row.status)
        and is_under(found, i, 4, "reading", row.reading)
        and is_under(found, i, 5, "note", row.note)
        and is_under(found, i, 6, "attempts", "{row.attempts}")
        and is_under(found, i, 7, "history", row.history)
    }
  }

  var table: List<List<Text>> = [headings]
  for row in take rows(records, stage) { table.push(row.cells()) }
  sheet.write(table, reading_column)
}

// A resumed run's own rows, with no headings.
fn render_resumed(records: [Record], stage: Stage, run: Size, reason: Str) -> Text {
  claim sheet.is_csv(result)
  claim if csv.rows(result, ',') returns found {
    found.size == records.size and every i, row in rows(records, stage) {
      found[i].size == 10
        and csv.unescape_formula(found[i][8]) == "{run}"
        and csv.unescape_formula(found[i][9]) == reason
        and every j, cell in row.cells() { csv.unescape_formula(found[i][j]) == cell }
    }
  }

  var table = List<List<Text>>()
  for row in take rows(records, stage) { table.push(row.cells() + ["{run}", reason]) }
  sheet.write(table, reading_column)
}

fn Row.cells(take self) -> List<Text> {
  Row { vial, kind, name, status, reading, note, attempts, history } = take self
  [vial, kind, name, status, reading, note, "{attempts}", history]
}

// Whether this column has this heading, and this cell in the row of the vial at `index`.
spec fn is_under(found: [List<Text>], index: Int, column: Int, heading: Str, cell: Str) -> Bool {
  0 <= index < found.size - 1
    and 0 <= column < min(found[0].size, found[index + 1].size)
    and csv.unescape_formula(found[0][column]) == heading
    and csv.unescape_formula(found[index + 1][column]) == cell
}

fn rows(records: [Record], stage: Stage) -> List<Row> {
  // Every vial has a row, in the batch's order, and that row has the vial's own verdict.
  claim result.size == records.size
  claim every i, record in records {
    verdict = verdicts.judge(records)[i]
    result[i].vial == record.vial.position
      and (result[i].status == verdict.name or is_pending(verdict, stage))
      and (result[i].status == "valid") == (verdict is :valid)
      and (result[i].status == "invalid") == (verdict is :invalid)
  }

  // Only a run in progress has pending rows, and they never hide a pass or a failure.
  claim every i, verdict in verdicts.judge(records) {
    is_settled = stage is not :running or verdict is :valid | :invalid | :passed | :failed
    result[i].status == if is_settled { verdict.name } else { "pending" }
  }

  // The rest of the row is that vial's own too.
  claim every i, record in records {
    result[i].name == record.vial.name
      and result[i].attempts == record.attempts.size
      and if record.reading() is some(reading) {
        shows(result[i].reading, reading)
      } else {
        result[i].reading == ""
      }
  }

  // Nobody is given one of a sample's readings with no warning that another has a different value.
  claim every i, record in records {
    if not record.is_check() and has_two_values(record) { has_warning(result[i].note) }
  }

  judged = verdicts.judge(records)
  outcome = outcome_of(records, stage)
  List.filled_by(records.size, i => {
    record = records[i]
    pending = is_pending(judged[i], stage)
    note = if pending { "the run hadn't ended" } else { note_for(record, judged[i], outcome) }
    Row {
      vial: record.vial.position,
      kind: record.vial.role.kind(),
      name: record.vial.name,
      status: if pending { "pending" } else { judged[i].name },
      reading: record.reading().map(reading => reading_text(reading)) else "",
      note: with_warnings(note, record),
      attempts: record.attempts.size,
      history: history_text(record),
    }
  })
}

spec fn has_two_values(record: Record) -> Bool {
  any first in record.attempts {
    any second in record.attempts {
      first.state is :read(one)
        and second.state is :read(other)
        and (one.floor != other.floor
          or one.ceiling != other.ceiling
          or one.is_below_detection != other.is_below_detection)
    }
  }
}

spec fn has_warning(note: Str) -> Bool {
  note.ends_with("readings differ") or note.ends_with("readings differ; conflicting replies")
}

// A report that's saved during the run is what a kill leaves behind. It can be a step out of date,
// so it mustn't say that a vial wasn't run.
fn is_pending(verdict: Verdict, stage: Stage) -> Bool {
  stage is :running and verdict is :unverified | :no_reading | :not_run
}

fn note_for(record: Record, verdict: Verdict, outcome: Outcome) -> Text {
  match verdict {
    :valid => ""
    :passed | :failed => limits_text(record.vial.role)
    :no_reading => ""  // Its history says why.
    :invalid | :unverified | :not_run => outcome.describe()
  }
}

fn with_warnings(take note: Text, record: Record) -> Text {
  claim if not record.is_check() and has_two_values(record) { has_warning(result) }

  if not record.is_check() and record.has_differing_readings() {
    add_remark(edit note, "readings differ")
  }

  if record.attempts.any(attempt => attempt.conflict is not none) {
    add_remark(edit note, "conflicting replies")
  }

  note
}

fn add_remark(edit note: Text, remark: Str) {
  if not note.is_empty() { note.add("; ") }
  note.add(remark)
}

fn history_text(record: Record) -> Text {
  var text = ""
  for k, attempt in record.attempts {
    if k > 0 { text.add("; ") }
    for at, step in attempt.history() {
      if at > 0 { text.add(", then ") }
      text.add(describe(step))
    }
  }

  text
}

pub fn limits_text(role: Role) -> Text {
  match role {
    :sample => ""
    :blank(limit) => "expected 0 within {amount_text(limit)}"
    :standard(expected, tolerance) =>
      "expected {amount_text(expected)} within {tolerance.text().without_trailing_zeros()}%"
  }
}

fn amount_text(amount: Amount) -> Text {
  claim spells(result, amount.units)

  amount.text().without_trailing_zeros()
}

// Whether a text is this many millionths, leaving out nothing but the point and zeros after it.
spec fn spells(text: Str, millionths: Int) -> Bool {
  in_full = fixed_point_text(millionths, 6)
  left_out = in_full.size - text.size
  0 <= left_out <= 7 and text + ".000000"[7 - left_out..] == in_full
}

// Whether a text is this reading's number, after a `<` if that's a detection limit.
spec fn shows(text: Str, reading: Reading) -> Bool {
  if not reading.is_below_detection { return shows_number(text, reading) }
  text.strip_prefix("<") is some(limit) and shows_number(limit, reading)
}

// Whether a text has exactly this reading's number, in plain form if six places are enough.
spec fn shows_number(text: Str, reading: Reading) -> Bool {
  if reading.floor == reading.ceiling and reading.floor % 100_000_000 == 0 {
    spells(text, reading.floor / 100_000_000)
  } else {
    text == reading.written
  }
}

// A number that needs more than six places is shown as the instrument wrote it.
fn reading_text(reading: Reading) -> Text {
  claim shows(result, reading)

  number = if reading.amount() is some(amount) { amount_text(amount) } else { reading.written }
  if reading.is_below_detection { "<{number}" } else { number }
}

pub fn describe(state: State) -> Text {
  // Nobody who reads a history or the log can take a detection limit for a measured amount.
  claim if state is :read(reading) and reading.is_below_detection { result.starts_with("read <") }

  match state {
    :injecting(_) => "injection requested"
    :analyzing(_) | :trailing(_) => "injected"
    :unconfirmed(_) => "injection timed out"
    :overdue(_) => "reading timed out"
    :faulted(reason) => "fault ({reason})"
    :read(reading) => "read {reading_text(reading)}"
    :unreadable(text) => "not a number ({text})"
  }
}
