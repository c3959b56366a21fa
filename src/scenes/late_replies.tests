// Replies that come after their timeout, or that contradict earlier ones.
import server/scenarios { run_command, start_command, wait }
import ../fake_instrument { Bench, Instrument, reads, reads_at_once, says }
import ../fixtures { water_batch }
import ../main {
  both_invalid, both_valid, brief_outage, column, command, expect_run, expect_to_last, row_of,
  short_waits, with_batch, with_files, with_quick_batch,
}

with scenarios, Instrument = Bench.new()

// W1's first reading times out, and comes while S2's is awaited.
fn with_late_sample(first: Str, retry: List<Text>, standard: Str, scene: fn()) {
  with_quick_batch("B0 S1 W1 W2 S2", () => {
    Instrument.plan("W1", [[(0s, "INJECTED ID"), (2500ms, "RESULT ID {first}")], says(retry)])
    Instrument.plan("S2", [[(0s, "INJECTED ID"), (1s, "RESULT ID {standard}")]])
    scene()
  })
}

test "a standard's failure counts even if it comes after its retry has passed" {
  with_batch("S1 a S2 b c S3", () => {
    Instrument.plan("S2", [reads("12", 32m + 15s)])
    expect_run(command, 1, "standard S2 failed: 2 invalid, 1 passed, 1 failed, 2 not_run")
    expect Instrument.injected() == "S1 a S2 S2 b"
    expect column("status") == "passed invalid failed invalid not_run not_run"
  })
}

test "the run stays open for a passed standard's overdue reading" {
  (late, exit_code, statuses, reading, lasts) = each(
    ("RESULT ID 12", 1, "passed valid passed invalid failed", "12", 3s),
    ("RESULT ID 10.1", 0, "passed valid passed valid passed", "10", 3s),
    ("FAULT ID lamp", 0, "passed valid passed valid passed", "10", 3s),
    ("BUSY", 0, "passed valid passed valid passed", "10", 4s),
    ("INJECTED ID", 0, "passed valid passed valid passed", "10", 4s),
  )
  with_quick_batch("S1 a S3 b S5", () => {
    Instrument.plan("S5", [[(0s, "INJECTED ID"), (3s, late)], reads_at_once("10")])
    expect_to_last(lasts, () => {
      expect run_command("{command} {short_waits}").exit_code == exit_code
    })

    expect column("status") == statuses and column("reading") == "10 3 10 3 {reading}"
  })
}

test "a check's grace period counts from its injection's timeout, or else from a late INJECTED" {
  (late, lasts) = each(("BUSY", 3s), ("INJECTED ID", 4500ms))
  with_quick_batch("S1 a S3 b S5", () => {
    Instrument.plan("S3", [[(2500ms, late)], reads_at_once("10")])
    summary = "the run is complete: 2 valid, 3 passed"
    expect_to_last(lasts, () => expect_run("{command} {short_waits}", 0, summary))
  })
}

test "a check's grace period changes no status, and an interrupt ends it" {
  with_quick_batch("S1 a S3 b S5", () => {
    Instrument.plan("S5", [says(["INJECTED ID"]), reads_at_once("10")])
    process = start_command("{command} {short_waits}")
    wait(3s)
    expect column("status") == "passed valid passed valid passed"
    process.signal(:int)
    expect process.wait_for_exit(100ms) == 130
    expect process.stdout() == "the run was interrupted: 2 valid, 3 passed\n"
  })
}

test "a late INJECTED for a standard that has passed changes no status, and holds nothing up" {
  with_quick_batch("S1 a S3 b S5", () => {
    Instrument.plan("S3", [[(2s, "INJECTED ID")], reads_at_once("10")])
    Instrument.plan("b", [[(0s, "INJECTED ID"), (1800ms, "RESULT ID 2")]])
    Instrument.plan("S5", [reads_at_once("12")])
    process = start_command("{command} {short_waits}")
    wait(3600ms)
    process.signal(:int)
    expect process.wait_for_exit(1s) == 130
    expect column("status") == "passed valid passed invalid failed"
    expect Instrument.injected() == "S1 a S3 S3 b S5" and Instrument.gaps().last() == 1800ms
    expect column("history") == "read 10 read 3 injected; read 10 read 2 read 12"
  })
}

test "a valid sample keeps its reading when an earlier injection's comes late" {
  with_quick_batch("S1 a S3 b S5", () => {
    Instrument.plan("a", [[(0s, "INJECTED ID"), (2500ms, "RESULT ID 1")], reads_at_once("2")])
    Instrument.plan("b", [[(0s, "INJECTED ID"), (1s, "RESULT ID 2")]])
    expect_run("{command} {short_waits}", 0, "the run is complete: 2 valid, 3 passed")
    expect row_of("a") == "valid|2|readings differ|2|read 1; read 2"
  })
}

test "a sample's note says when two of its attempts read differently" {
  (first, retry, row) = each(
    ("50", "<0.01", "valid|<0.01|readings differ|2|read 50; read <0.01"),
    ("3.0", "3", "valid|3||2|read 3; read 3"),
  )
  with_late_sample(first, ["RESULT ID {retry}"], "10", () => {
    expect_run("{command} {brief_outage}", 0, both_valid)
    expect row_of("W1") == row
  })
}

test "a note says that readings differ after its other text, and before any conflict" {
  with_late_sample("50", ["RESULT ID <0.01", "FAULT ID lamp"], "12", () => {
    expect_run("{command} {brief_outage}", 1, both_invalid)
    note = "standard S2 failed; readings differ; conflicting replies"
    expect row_of("W1") == "invalid|<0.01|{note}|2|read 50; read <0.01, then fault (lamp)"
  })
}

test "a standard's history shows the first contradiction, and the result that failed it" {
  (last, exit_code, status, ending) =
    each(("BUSY", 0, "passed|10", ""), ("RESULT ID 12", 1, "failed|12", ", then read 12"))
  with_quick_batch("S1 a S3 b S5", () => {
    lines = "RESULT ID 10\nRESULT ID 10.0\nFAULT ID lamp\nFAULT ID door\n{last}"
    Instrument.plan("S1", [says(["INJECTED ID", lines])])
    expect run_command("{command} {short_waits}").exit_code == exit_code
    note = "expected 10 within 5%; conflicting replies"
    expect row_of("S1") == "{status}|{note}|1|read 10, then fault (lamp){ending}"
  })
}

test "a sample's second result is saved and logged as a conflict, and changes nothing else" {
  with_quick_batch("S1 a S3 b S5", () => {
    Instrument.plan("a", [[(0s, "RESULT ID 2"), (500ms, "RESULT ID 7")]])
    Instrument.plan("S3", [[(0s, "INJECTED ID"), (1s, "RESULT ID 10")]])
    process = start_command("{command} {short_waits}")
    wait(800ms)
    expect row_of("a")
      == "pending|2|the run hadn't ended; conflicting replies|1|read 2, then read 7"
    expect process.wait_for_exit(1s) == 0
    expect row_of("a") == "valid|2|conflicting replies|1|read 2, then read 7"
    expect process.stderr().contains(": read 7, which conflicts with an earlier reply\n")
  })
}

test "a detection limit conflicts with a measurement of the same number" {
  with_files(water_batch, () => {
    Instrument.plan("W1", [reads("<0.01") + [(3m, "RESULT ID 0.01")]])
    expect_run(command, 0, "the run is complete: 2 valid, 3 passed")
    expect row_of("W1") == "valid|<0.01|conflicting replies|1|read <0.01, then read 0.01"
  })
}
