// Results whose lines are oddly spaced, too long, cut short or run into other text.
import server/scenarios { run_command }
import ../fake_instrument { Bench, Instrument, reads_at_once, says }
import ../main {
  both_invalid, both_valid, brief_outage, column, command, expect_run, expect_to_last, row_of,
  short_waits, was_damaged, with_batch, with_quick_batch,
}

with scenarios, Instrument = Bench.new()

type Zeros = Int where 0 <= it <= 4200
type Gap = space | tab | mixed | wide | vast

table blanks(gap: Gap) -> Text {
  :space => " "
  :tab   => "\t"
  :mixed => "\t \t "
  :wide  => " ".repeat(2030)
  :vast  => " \t".repeat(5000)
}

type Noise = Text where it.size <= 100 and not it.contains("\n") and not it.ends_with("...")
type Lead = noise(Noise) | injected | fault | other_run

table lead_text(lead: Lead) -> Text {
  :noise(text) => text
  :injected    => "INJECTED ID "
  :fault       => "FAULT ID lamp"
  :other_run   => "RESULT 0000000000-1-1 3"
}

// What the instrument has said of an attempt before its result, and when that result comes.
table Prelude | lines: List<Text> | delay: Duration | attempts: Int {
  nothing     | []                | 0s              | 1
  injected    | ["INJECTED ID"]   | 1900ms          | 1
  faulted     | ["FAULT ID lamp"] | 400ms           | 1
  unconfirmed | ["BUSY"]          | 1500ms          | 2
  overdue     | ["INJECTED ID"]   | 2500ms          | 2
}

test "a standard's result fails it even if it has tabs, or its line is too long" {
  (line, reading, history) = each(
    ("RESULT\tID\t12", "12", "read 12"),
    ("RESULT ID 12.{"0".repeat(5000)}", "", "not a number (its line is too long)"),
  )
  with_quick_batch("S1 a S3 b S5", () => {
    Instrument.plan("S3", [says(["INJECTED ID", line]), reads_at_once("10")])
    summary = "standard S3 failed: 1 invalid, 1 passed, 1 failed, 2 not_run"
    expect_run("{command} {short_waits}", 1, summary)
    expect Instrument.injected() == "S1 a S3" and column("reading") == "10 3 {reading}  "
    expect column("history") == "read 10 read 3 {history}  "
  })
}

test "however a check's result is spaced or padded, it's judged and never retried" (
  gaps: [Gap; 4],
  zeros: Zeros,
  is_good: Bool,
) {
  reading = if is_good { "10" } else { "12" }
  [lead, first, second, tail] = gaps.map(gap => blanks(gap)) else panic("there are four")
  line = "{lead}RESULT{first}ID{second}{reading}.{"0".repeat(zeros)}{tail}"
  fits = "{line.replace("ID", "0123456789-1-1")}\n".size <= 4096
  with_batch("S1", () => {
    Instrument.plan("S1", [says(["INJECTED{first}ID", line])])
    expect run_command(command).exit_code == if is_good and fits { 0 } else { 1 }
    expect Instrument.injected() == "S1" and column("reading") == if fits { reading } else { "" }
  })
}

test "a result that comes in pieces isn't damaged" {
  with_quick_batch("B0 S1 W1 W2 S2", () => {
    Instrument.plan("S2", [[(0s, "INJECTED ID"), (0s, "RESULT ID 1..."), (1s, "0")]])
    expect_run("{command} {brief_outage}", 0, both_valid)
  })
}

test "a standard whose result was damaged fails, and isn't retried" {
  script = each(
    says(["INJECTED ID", "RESULT ID 12...", "HANGUP"]),
    says(["INJECTED ID", "\0RESULT ID 12"]),
    says(["INJECTED ID", "RESULT ID<0.01"]),
    says(["INJECTED IDRESULT ID 12"]),
  )
  with_quick_batch("B0 S1 W1 W2 S2", () => {
    Instrument.plan("S2", [script, reads_at_once("10")])
    expect_run("{command} {brief_outage}", 1, both_invalid)
    expect Instrument.injected() == "B0 S1 W1 W2 S2"
    expect row_of("S2") == "failed||expected 10 within 5%|1|{was_damaged}"
  })
}

test "a damaged result that's sent again in time is judged as usual" {
  script = each(
    says(["INJECTED ID", "RESULT ID 1...", "HANGUP", "RESULT ID 10"]),
    says(["INJECTED ID", "TRACE sending RESULT ID 10", "RESULT ID 10"]),
    says(["INJECTED ID", "RESULT ID 10", "TRACE sending RESULT ID 10"]),
  )
  with_quick_batch("B0 S1 W1 W2 S2", () => {
    Instrument.plan("S2", [script])
    expect_run("{command} {brief_outage}", 0, both_valid)
    expect row_of("S2") == "passed|10|expected 10 within 5%|1|read 10"
  })
}

test "a damaged result of an attempt that has timed out fails its standard as it arrives" {
  with_quick_batch("B0 S1 W1 W2 S2", () => {
    Instrument.plan("S2", [[(0s, "INJECTED ID"), (2500ms, "\0RESULT ID 10")], reads_at_once("10")])
    expect_to_last(2500ms, () => expect_run("{command} {brief_outage}", 1, both_invalid))
    expect row_of("S2") == "failed||expected 10 within 5%|2|{was_damaged}; read 10"
  })
}

test "a damaged result and a fault fail a standard in either order, and its history has both" {
  (damaged, fault) = ("\0RESULT ID 12", "FAULT ID lamp")
  with_quick_batch("B0 S1 W1 W2 S2", () => {
    Instrument.plan("S2", [each(says([damaged, fault]), says([fault, damaged]))])
    expect_run("{command} {brief_outage}", 1, both_invalid)
    note = "expected 10 within 5%; conflicting replies"
    expect row_of("S2") == "failed||{note}|1|fault (lamp), then {was_damaged}"
  })
}

test "a result whose line still hasn't ended when the run does is damaged" {
  with_quick_batch("B0 S1 W1 W2 S2", () => {
    Instrument.plan("S2", [[(0s, "INJECTED ID"), (3s, "RESULT ID 12...")], reads_at_once("10")])
    expect_run("{command} {brief_outage}", 1, both_invalid)
  })
}

test "a sample's damaged result is only a lost one" {
  with_quick_batch("B0 S1 W1 W2 S2", () => {
    Instrument.plan("W1", [says(["INJECTED ID", "\0RESULT ID 3"]), reads_at_once("3")])
    expect_run("{command} {brief_outage}", 0, both_valid)
    expect row_of("W1") == "valid|3||2|reading timed out; read 3"
  })
}

test "however a check's failing result is damaged around its id, it fails and is never retried" (
  prelude: Prelude,
  lead: Lead,
  gap_before_id: Gap?,
  gap_after_id: Gap?,
  tail: Noise,
  is_overlong: Bool,
  is_cut_short: Bool,
  is_blank: Bool,
) {
  before = gap_before_id.map(gap => blanks(gap)) else ""
  after = gap_after_id.map(gap => blanks(gap)) else ""
  padding = if is_overlong { "0".repeat(5000) } else { "" }
  line = "{lead_text(lead)}RESULT{before.first_bytes(3000)}ID{after}12{padding} {tail}"
  lines: List<Text> = if is_cut_short { ["{line}...", "HANGUP"] } else { [line] }
  (check, good) = if is_blank { ("B2", "0") } else { ("S2", "10") }
  with_quick_batch("S1 a {check}{if is_blank { " S3" } else { "" }}", () => {
    script = says(prelude.lines) + lines.map(each => (prelude.delay, copy each))
    Instrument.plan(check, [script, reads_at_once(good)])
    expect run_command("{command} {brief_outage}").exit_code == 1
    expect Instrument.injected().count(check) == prelude.attempts
    expect row_of(check).starts_with("failed|") and row_of("a").starts_with("invalid|")
  })
}
