import ./fixtures { batch_of, connected_run, inject, limits, measure, reading_of, run_of }
import ./outcomes { Stage, outcome_of }
import ./protocol
import ./readings { Reading }
import ./schedule { Run }
import ./summary { summarize }
import ./vials { Amount, Vial }

fn cells_of(records: [Record], stage: Stage, column: Column) -> List<Text> {
  rows(records, stage, none).map(row => copy cell(row, column))
}

test "a halted run's report says what happened to every vial" {
  var run = run_of("B1 S1 a S2 b S3")
  measure(edit run, "B1", -0.02)
  measure(edit run, "S1", 10.1)
  jammed = inject(edit run, "a")
  _ = run.hear(jammed, :fault("jam, arm 2"), 0s)
  measure(edit run, "a", 3.25, 1m)
  measure(edit run, "S2", 12, 1m)

  // The writer may quote a whole row, as part of keeping formulas out of it.
  expect contents(run.records, :ended, none) == """
    vial,kind,name,status,reading,note,attempts,history
    "B1","blank","","passed","-0.02","expected 0 within 0.1","1","read -0.02"
    S1,standard,,passed,10.1,expected 10 within 5%,1,read 10.1
    "a","sample","","invalid","3.25","standard S2 failed","2","fault (jam, arm 2); read 3.25"
    S2,standard,,failed,12,expected 10 within 5%,1,read 12
    b,sample,,not_run,,standard S2 failed,0,
    S3,standard,,not_run,,standard S2 failed,0,

    """
  expect summarize(run.records, :ended, none)
    == "standard S2 failed: 1 invalid, 2 passed, 1 failed, 2 not_run"

  // An interrupt doesn't hide the failure.
  expect outcome_of(run.records, :interrupted) == :check_failed("standard S2")
}

test "a resumed run's rows follow the earlier ones, and its summary ends with the total" {
  var run = run_of("S1 b S2 c S3")
  measure(edit run, "S1", 10)
  measure(edit run, "b", 3)
  measure(edit run, "S2", 10)
  resumption = Resumption {
    earlier_rows: "earlier\n",
    earlier_valid: 5,
    run: 2,
    reason: "new lamp",
  }

  expect contents(run.records, :running, resumption) == """
    earlier
    S1,standard,,passed,10,expected 10 within 5%,1,read 10,2,new lamp
    b,sample,,valid,3,,1,read 3,2,new lamp
    S2,standard,,passed,10,expected 10 within 5%,1,read 10,2,new lamp
    c,sample,,pending,,the run hadn't ended,0,,2,new lamp
    S3,standard,,pending,,the run hadn't ended,0,,2,new lamp

    """
  expect summarize(run.records, :interrupted, resumption)
    == "the run was interrupted: 1 valid, 2 passed, 2 not_run; 6 of 7 samples valid in all"
}

test "what's undecided is pending until the run ends" {
  var run = run_of("S1 a b S2")
  measure(edit run, "S1", 10)
  measure(edit run, "a", 1)
  _ = inject(edit run, "b")
  expect cells_of(run.records, :running, :status).join(" ") == "passed pending pending pending"
  expect cells_of(run.records, :interrupted, :status).join(" ")
    == "passed unverified no_reading not_run"
}

test "of two readings, a failure is reported, or else the first to be heard" {
  (position, first, second, reported) = each(
    ("a", Amount(1), Amount(2), "2"),
    ("S", Amount(10), Amount(12), "12"),
    ("S", Amount(13), Amount(12), "13"),
  )
  var run = run_of(position)
  late = inject(edit run, position)
  _ = run.expire(10m)
  measure(edit run, position, second, 10m)
  _ = run.hear(late, :result(reading_of(first)), 11m)
  expect cells_of(run.records, :ended, :reading)[0] == reported
}

test "a late reading that's heard before its retry's stands" {
  var run = run_of("a")
  late = inject(edit run, "a")
  _ = run.expire(10m)
  retry = inject(edit run, "a", 10m)
  expect run.hear(late, :result(reading_of(1)), 11m)
    and run.hear(retry, :result(reading_of(2)), 12m)
  expect cells_of(run.records, :ended, :reading)[0] == "1"
}

test "a reading isn't marked as a formula, though a name that looks like it still is" {
  sent = each("-5.e-17", "+5.E-17")
  var run = connected_run([Vial { position: "1", name: sent, role: :sample }])
  injection = inject(edit run, "1")
  _ = run.hear(injection, :result(Reading.parse(sent) else panic("it's a number")), 0s)
  row = csv.rows(contents(run.records, :ended, none), ',')[1]
  expect row[2] == "'{sent}" and row[4] == sent
}

test "no name adds a row, or runs as a formula" (name: Text) {
  run = Run.new([Vial { position: "1", name: "={name}", role: :sample }], limits)
  table_rows = csv.rows(contents(run.records, :ended, none), ',')
  expect table_rows.size == 2 and table_rows[1].size == 8 and table_rows[1][2].starts_with("'=")
}

test "a check's result that isn't a number leaves its reading empty, despite a good retry" {
  var run = run_of("S")
  late = inject(edit run, "S")
  _ = run.expire(10m)
  measure(edit run, "S", 10, 10m)
  _ = run.hear(late, :garbled("OVER"), 11m)
  row = rows(run.records, :ended, none)[0]
  expect cell(row, :status) == "failed" and cell(row, :reading) == ""
  expect cell(row, :history) == "not a number (OVER); read 10"
}

test "each row's note says why it isn't valid" {
  var run = run_of("S1 a S2 b S3")
  measure(edit run, "S1", 10)
  measure(edit run, "a", 1)
  for now in [0s, 10m] {
    _ = inject(edit run, "S2", now)
    _ = run.expire(now + 10m)
  }

  why = "standard S2 gave no reading"
  expect cells_of(run.records, :ended, :note) == ["expected 10 within 5%", why, "", why, why]
}

table Said   | line: Str               | wording: Str          | reading: Str  | is_bad: Bool {
  ten        | "RESULT ID 10"          | "read 10"             | "10"          | false
  ten_again  | "RESULT ID 1.00e1"      | "read 10"             | "10"          | false
  long       | "RESULT ID 10.0000001"  | "read 10.0000001"     | "10.0000001"  | false
  longer     | "RESULT ID 10.00000010" | "read 10.00000010"    | "10.00000010" | false
  high       | "RESULT ID 12"          | "read 12"             | "12"          | true
  high_again | "RESULT ID 12.0"        | "read 12"             | "12"          | true
  low        | "RESULT ID 8"           | "read 8"              | "8"           | true
  below      | "RESULT ID <10"         | "read <10"            | "<10"         | true
  below_too  | "RESULT ID < 1.0e1"     | "read <10"            | "<10"         | true
  faint      | "RESULT ID <5e-7"       | "read <5e-7"          | "<5e-7"       | true
  faint_too  | "RESULT ID <\t5e-7"     | "read <5e-7"          | "<5e-7"       | true
  speck      | "RESULT ID 5e-7"        | "read 5e-7"           | "5e-7"        | true
  over       | "RESULT ID OVER"        | "not a number (OVER)" | ""            | true
  lamp       | "FAULT ID lamp"         | "fault (lamp)"        | ""            | false
  door       | "FAULT ID door"         | "fault (door)"        | ""            | false
}

test "whatever is said of one injection, its row shows any conflict, which decides nothing" (
  first: Said,
  later: List<Said>,
  is_check: Bool,
) {
  position = if is_check { "S" } else { "a" }
  var run = run_of(position)
  injection = inject(edit run, position)
  all: List<Said> = [first] + later
  for at, said in all {
    reply = protocol.parse_reply("ab", said.line.replace("ID", "ab-1-1")) else panic("it's a reply")
    _ = run.hear(injection, reply.news, 1s * at)
    _ = run.hear(injection, :injected, 1s * at)
  }

  failure = all.first_where(said => is_check and said.is_bad)
  var told: List<Str> = [first.wording]
  if later.first_where(said => said.wording != first.wording) is some(said) {
    told.push(said.wording)
  }

  if failure is some(said) { told.push_unique(said.wording) }
  row = rows(run.records, :ended, none)[0]
  expect cell(row, :history) == told.join(", then ")
  expect cell(row, :note).ends_with("conflicting replies") == (told.size > 1)

  // Only the first reply, or a failure, has a say in the reading, the retry and the pause.
  expect cell(row, :reading) == (failure else first).reading
    and (cell(row, :status) == "failed") == (failure is not none)
  retry_time = if failure is not none or first.reading != "" {
    none
  } else {
    some(if first is :lamp | :door { limits.retry_delay } else { 0s })
  }

  expect run.wake_time() == retry_time
}

type Retries = List<Said?> where 1 <= it.size <= 4

test "whatever its attempts give, a sample's note says exactly when their readings differ" (
  answers: Retries,
  is_check: Bool,
  stage: Stage,
) {
  position = if is_check { "S" } else { "a" }
  var record = Record.new(batch_of(position)[0])
  for at in 0..answers.size {
    record.begin_attempt(1m)
    _ = record.expire(at, 1m, 10m)
  }

  var shown = Set<Text>()
  for at, answer in answers {
    said = answer else continue
    reply = protocol.parse_reply("ab", said.line.replace("ID", "ab-1-1")) else panic("it's a reply")
    _ = record.hear(at, reply.news, 20m)
    if said.reading != "" { shown.add(said.reading) }
  }

  note = cells_of([record], stage, :note)[0]
  expect note.split_text("; ").has("readings differ") == (not is_check and shown.size > 1)
}
