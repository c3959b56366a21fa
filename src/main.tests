// A scene runs the real main on a simulated machine, against a fake instrument. These are the
// helpers that scenes share. The scenes themselves are in scenes/, with a file for each subject.
import csv
import server/scenarios { read_file, run_command }
import ./fake_instrument { Bench, Instrument, good_reading, reads_at_once }
import ./fixtures { batch_of }

with scenarios, Instrument = Bench.new()

pub const command = "batch.csv --instrument 127.0.0.1:7000 --report report.csv"
pub const short_waits = "--inject-timeout 1s --result-timeout 2s --retry-delay 500ms"
pub const brief_outage = "{short_waits} --outage-timeout 5s"
pub const batch_headings = "vial,kind,name,expected,tolerance\n"
pub const both_valid = "the run is complete: 2 valid, 3 passed"
pub const both_invalid = "standard S2 failed: 2 invalid, 2 passed, 1 failed"
pub const unreachable = "the instrument couldn't be reached"
pub const was_damaged = "not a number (its line was damaged)"

// Plays a scene on a machine that has batch.csv, and any old report in r1.csv.
pub fn with_files(batch_text: Str, old_text: Str? = none, scene: fn()) {
  var files: List<(Str, [u8])> = [("batch.csv", batch_text)]
  if old_text is some(text) { files.push(("r1.csv", text)) }
  scenarios.run(main, autostart: false, files: files, beside: fake_instrument.serve, scene)
}

// The batch is the one that `batch_of` makes of these words.
pub fn with_batch(positions: Str, scene: fn()) {
  rows = batch_of(positions).map(vial => {
    limits = match vial.role {
      :sample => ","
      :blank(limit) => ",{limit}"
      :standard(expected, tolerance) => "{expected},{tolerance}%"
    }

    "{vial.position},{vial.role.kind().name},{vial.name},{limits}\n"
  })

  with_files(batch_headings + rows.join(""), scene)
}

// Each vial's first injection gives its good reading at once, unless the scene has other plans.
pub fn with_quick_batch(positions: Str, scene: fn()) {
  with_batch(positions, () => {
    for position in positions.words() {
      Instrument.plan(position, [reads_at_once(good_reading(position))])
    }

    scene()
  })
}

// The command for this run, which resumes the report of the one before.
pub fn resuming(run: Int) -> Text {
  "batch.csv --instrument 127.0.0.1:7000 --report r{run}.csv --resume r{run - 1}.csv"
}

// Runs the program to its end. It has to leave any report that it resumes as it was.
pub fn expect_run(arguments: Str, exit_code: Int, summary: Str, logged: [Text] = []) {
  old_path = arguments.cut_text("--resume ").1?.words().first()
  old_text = old_path.map(path => read_file(path) else panic("there's no report to resume"))
  result = run_command(arguments)
  expect result.stdout == "{summary}\n"
  expect result.exit_code == exit_code
  for text in logged { expect result.stderr.contains(text) }
  if old_path is some(path) { expect read_file(path) == old_text }
}

// Runs a resume that has to be refused with these words, whether or not it's a dry run.
pub fn expect_refusal(arguments: Str, words: Str) {
  injected = Instrument.injected()
  result = run_command(arguments)
  expect result.exit_code == 2 and result.stdout == "" and result.stderr.contains(words)
  expect run_command("--dry-run {arguments}") == result
  expect read_file("r2.csv") is none and Instrument.injected() == injected
}

// The slack is for the simulated disk and network.
pub fn expect_to_last(length: Duration, action: fn()) {
  began = Clock.monotonic()
  action()
  expect length <= Clock.monotonic() - began < length + 200ms
}

// One column of a report, with a space between its cells.
pub fn column_of(report_text: Str, name: Str) -> Text {
  var reader = csv.named_reader(report_text, ','), cells = List<Text>()
  while reader.next() {
    cells.push(reader.get(name) else panic("there's no such column"))
  }

  cells.join(" ")
}

pub fn column(name: Str) -> Text {
  column_of(read_file("report.csv") else panic("there's no report"), name)
}

// A vial's status, reading, note, attempts and history.
pub fn row_of(position: Str) -> Text {
  rows = csv.rows(read_file("report.csv") else panic("there's no report"), ',')
  row = rows.first_where(each => each[0] == position) else panic("there's no such vial")
  row[3..].join("|")
}
