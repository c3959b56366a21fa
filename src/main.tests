// These tests run the real main on a simulated machine, against a fake instrument.
import csv
import tasks
import server/scenarios { CommandResult, read_file, run_command, write_file }
import ./fake_instrument { Bench, Instrument, good_reading, reads_at_once }
import ./fixtures { batch_of, water_report }

with scenarios, Instrument = Bench.new()

pub const command = "batch.csv --instrument 127.0.0.1:7000 --report report.csv"
pub const short_waits = "--inject-timeout 1s --result-timeout 2s --retry-delay 500ms"
pub const brief_outage = "{short_waits} --outage-timeout 5s"
pub const batch_headings = "vial,kind,name,expected,tolerance\n"
pub const both_valid = "the run is complete: 2 valid, 3 passed"
pub const both_invalid = "standard S2 failed: 2 invalid, 2 passed, 1 failed"
pub const unreachable = "the instrument couldn't be reached"
pub const was_damaged = "not a number (its line was damaged)"

// Plays a scene on a machine that has batch.csv, and any old report in r1.csv.
pub fn with_files(batch_text: Str, old_text: Str? = none, scene: fn()) {
  var files: List<(Str, [u8])> = [("batch.csv", batch_text)]
  if old_text is some(text) { files.push(("r1.csv", text)) }
  scenarios.run(main, autostart: false, files: files, beside: fake_instrument.serve, scene)
}

// The batch is the one that `batch_of` makes of these words.
pub fn with_batch(positions: Str, scene: fn()) {
  rows = batch_of(positions).map(vial => {
    limits = match vial.role {
      :sample => ","
      :blank(limit) => ",{limit}"
      :standard(expected, tolerance) => "{expected},{tolerance}%"
    }

    "{vial.position},{vial.role.kind()},{vial.name},{limits}\n"
  })

  with_files(batch_headings + rows.join(""), scene)
}

// Each vial's first injection gives its good reading at once, unless the scene has other plans.
pub fn with_quick_batch(positions: Str, scene: fn()) {
  with_batch(positions, () => {
    for position in positions.words() {
      Instrument.plan(position, [reads_at_once(good_reading(position))])
    }

    scene()
  })
}

// The command for this run, which resumes the report of the one before.
pub fn resuming(run: Int) -> Text {
  "batch.csv --instrument 127.0.0.1:7000 --report r{run}.csv --resume r{run - 1}.csv"
}

// Runs the program to its end. It has to leave any report that it resumes as it was.
pub fn expect_run(arguments: Str, exit_code: Int, summary: Str, logged: [Text] = []) {
  old_path = arguments.cut_text("--resume ").1?.words().first()
  old_text = old_path.map(path => read_file(path) else panic("there's no report to resume"))
  result = run_command(arguments)
  expect result.stdout == "{summary}\n"
  expect result.exit_code == exit_code
  for text in logged { expect result.stderr.contains(text) }
  if old_path is some(path) { expect read_file(path) == old_text }
}

// Runs a resume that has to be refused with these words, whether or not it's a dry run.
pub fn expect_refusal(arguments: Str, words: Str) {
  injected = Instrument.injected()
  result = run_command(arguments)
  expect result.exit_code == 2 and result.stdout == "" and result.stderr.contains(words)
  expect run_command("--dry-run {arguments}") == result
  expect read_file("r2.csv") is none and Instrument.injected() == injected
}

// The slack is for the simulated disk and network.
pub fn expect_to_last(length: Duration, action: fn()) {
  began = Clock.monotonic()
  action()
  expect length <= Clock.monotonic() - began < length + 200ms
}

// One column of a report, with a space between its cells.
pub fn column_of(report_text: Str, name: Str) -> Text {
  var reader = csv.named_reader(report_text, ','), cells = List<Text>()
  while reader.next() {
    cells.push(reader.get(name) else panic("there's no such column"))
  }

  cells.join(" ")
}

pub fn column(name: Str) -> Text {
  column_of(read_file("report.csv") else panic("there's no report"), name)
}

// A vial's status, reading, note, attempts and history.
pub fn row_of(position: Str) -> Text {
  rows = csv.rows(read_file("report.csv") else panic("there's no report"), ',')
  row = rows.first_where(each => each[0] == position) else panic("there's no such vial")
  row[3..].join("|")
}

test "a batch's numbers can have six places, and no more" {
  (row, problem) = each(
    ("S1,standard,Nitrate,10.0000001,5%", "expected"),
    ("S1,standard,Nitrate,10,5.0000001%", "tolerance"),
    ("B1,blank,Water,,0.0000001", "tolerance"),
  )
  with_files("{batch_headings}{row}\n", () => {
    result = run_command(command)
    expect result.exit_code == 2 and result.stdout == "" and result.stderr.contains(problem)
  })
}

test "a batch with six places in its limits is run" {
  rows = "S1,standard,Nitrate,10.000001,2.000001%\nA,sample,Well,,\nS2,standard,Nitrate,10,5%\n"
  with_files(batch_headings + rows, () => {
    options = "--retries 1 --retry-delay 0s --outage-timeout 1s"
    expect_run("{command.replace("7000", "1")} {options}", 4, "{unreachable}: 3 not_run")
  })
}

test "a wrong batch or option is refused before anything is injected" {
  with_batch("a S1", () => {
    expect run_command(command) == CommandResult {
      exit_code: 2,
      stderr: "autosampler: batch.csv: the sample in vial a has no standard before it\n",
    }

    expect run_command(command.replace("batch", "nowhere")) == CommandResult {
      exit_code: 2,
      stderr: "autosampler: \"nowhere.csv\": no such file or folder\n",
    }

    expect run_command("{command} --result-timeout 0s").stderr.contains("has to be above 0s")
    expect run_command("{command} --outage-timeout 0s").stderr.contains("has to be above 0s")
    expect run_command("{command} --outage-timeout soon").stderr.contains("--outage-timeout")
    expect run_command("{command} --retry-delay=-1s").stderr.contains("has to be a length of time")
    expect Instrument.injected() == ""
  })
}

test "a dry run lists the vials, and leaves the instrument and the report's path alone" {
  with_batch("B1 S1 a S2", () => {
    had: Text? = each(none, some("last night"))
    if had is some(text) { write_file("report.csv", text) }
    expect run_command("{command} --dry-run")
      == CommandResult { exit_code: 0, stdout: "blank B1\nstandard S1\nsample a\nstandard S2\n" }
    expect read_file("report.csv") == had and Instrument.injected() == ""
  })
}

test "a dry run refuses a wrong batch or option as a real one does" {
  (positions, options) = each(("a S1", ""), ("S1 a S2", "--result-timeout 0s"))
  with_batch(positions, () => {
    result = run_command("{command} {options} --dry-run")
    expect result.exit_code == 2 and result == run_command("{command} {options}")
  })
}

test "a file that's already there is never overwritten" {
  with_batch("S1 a S2", () => {
    write_file("report.csv", "last night")
    expect run_command(command.replace("report.csv", each("report.csv", "batch.csv"))).exit_code
      == 2
    expect read_file("report.csv") == "last night" and Instrument.injected() == ""
  })
}

test "of two runs that are started with one report, only one injects" {
  with_batch("S1 a S2", () => {
    codes = simulate(only: [], () => tasks.map_index(2, _ => run_command(command).exit_code))
    expect codes.sorted() == [0, 2] and Instrument.injected() == "S1 a S2"
  })
}

const ditto_batch = """
  vial,kind,name,expected,tolerance
  B0,blank,Water,,0.05
  S1,standard,Nitrate,10,5%
  W1,sample,North,,
  W2,sample,",,
  S2,standard,Nitrate,10,5%
  W3,sample,",,
  S3,standard,Nitrate,10,5%

  """

test "a batch with ditto marks is refused, in a dry run or a resume too" {
  with_files(ditto_batch, water_report, () => {
    arguments = each(command.replace("report.csv", "r2.csv"), resuming(2))
    expect_refusal(arguments, "batch.csv: line 5: a cell has a line break")
  })
}
