// The order of injections, their timeouts and retries, and what halts a run.
import server/scenarios { run_command, start_command, wait }
import ../fake_instrument { Bench, Instrument, faults, loses_result, reads, stays_silent }
import ../main { column, command, expect_run, expect_to_last, with_batch }

with scenarios, Instrument = Bench.new()

test "samples are injected while earlier results are awaited, and those may come in any order" {
  with_batch("B1 S1 a b c S2", () => {
    Instrument.plan("a", [reads("1", 9m)])
    Instrument.plan("b", [reads("2", 8m)])
    Instrument.plan("c", [reads("3", 7m)])

    // One at a time, they would take 30 minutes.
    expect_to_last(15m, () => expect_run(command, 0, "the run is complete: 3 valid, 3 passed"))
    expect Instrument.injected() == "B1 S1 a b c S2"
    expect column("reading") == "0 10 1 2 3 10"
  })
}

test "a check that fails halts the run, and isn't retried" {
  (check, kind) = each(("S3", "standard"), ("B1", "blank"))
  with_batch("S1 a S2 b c {check} d S4", () => {
    Instrument.plan(check, [reads(each("10.500001", "OVER"))])
    summary = "{kind} {check} failed: 1 valid, 2 invalid, 2 passed, 1 failed, 2 not_run"
    expect_run(command, 1, summary)
    expect Instrument.injected() == "S1 a S2 b c {check}"
    expect column("status") == "passed valid passed invalid invalid failed not_run not_run"
  })
}

test "faults and timeouts are retried" {
  with_batch("S1 a S2", () => {
    trouble = each(faults("jam"), loses_result(), stays_silent())
    Instrument.plan("a", [trouble])
    Instrument.plan("S2", [trouble, trouble])
    expect_run(command, 0, "the run is complete: 1 valid, 2 passed")
    expect Instrument.injected() == "S1 a a S2 S2 S2"
  })
}

test "each wait lasts as long as its option says, even if a line comes just before its end" {
  (options, inject_timeout, result_timeout, retry_delay) = each(
    ("", 5m, 30m, 30s),
    ("--inject-timeout 40s --result-timeout 7m --retry-delay 3s", 40s, 7m, 3s),
  )
  with_batch("S1", () => {
    Instrument.plan("S1", [
      [(inject_timeout - 500ms, "BUSY")],
      [(10s, "INJECTED ID"), (10s + result_timeout - 500ms, "BUSY")],
      [(1s, "FAULT ID jam"), (1s + retry_delay - 500ms, "BUSY")],
    ])
    expect_run("{command} --retries 3 {options}", 0, "the run is complete: 1 passed")
    expect Instrument.gaps() == [inject_timeout, 10s + result_timeout, 1s + retry_delay]
    expect column("history") == "injection timed out; reading timed out; fault (jam); read 10"
  })
}

test "a sample that runs out of retries is left behind" {
  with_batch("S1 a b S2", () => {
    Instrument.plan("a", [loses_result(), faults("empty")])
    summary = "some samples gave no reading: 1 valid, 2 passed, 1 no_reading"
    expect_run("{command} --retries 1", 4, summary)
    expect Instrument.injected() == "S1 a b a S2"
  })
}

test "a standard that runs out of retries halts the run" {
  with_batch("S1 a S2 b S3", () => {
    Instrument.plan("S2", [loses_result()])
    summary = "standard S2 gave no reading: 1 unverified, 1 passed, 1 no_reading, 2 not_run"
    expect_run("{command} --retries 0", 4, summary)
    expect Instrument.injected() == "S1 a S2"
  })
}

test "lines that arrive together are all heard, in order, before anything is injected" {
  with_batch("S1 a S2 b S3", () => {
    Instrument.plan("a", [[(1s, "INJECTED ID\nRESULT ID 1\nRESULT ID 2\nFAULT ID late")]])
    Instrument.plan("S2", [[(1s, "INJECTED ID\nRESULT ID 10\nBUSY\nRESULT ID 12")]])
    expect_run(command, 1, "standard S2 failed: 1 invalid, 1 passed, 1 failed, 2 not_run")
    expect Instrument.injected() == "S1 a S2" and column("reading") == "10 1 12  "
  })
}

test "a result that's owed to an earlier run doesn't pass this run's standard" {
  with_batch("S1 a S2", () => {
    Instrument.plan("S1", [reads("10", 2m), loses_result()])
    earlier = start_command(command.replace("report.csv", "earlier.csv"))
    wait(1m)
    earlier.signal(:kill)

    result = run_command("{command} --retries 0")
    expect result.stdout == "standard S1 gave no reading: 1 no_reading, 2 not_run\n"
    expect result.stderr.count("ignored \"RESULT ") == 1 and Instrument.injected() == "S1 S1"
  })
}
