// Connections that are lost or can't be made, and what that does to the run's waits.
import server/scenarios { run_command, start_command, wait }
import ../fake_instrument {
  Bench, Instrument, Outage, faults, loses_result, reads, reads_at_once, says, stays_silent,
}
import ../main {
  both_invalid, both_valid, brief_outage, column, command, expect_run, expect_to_last, row_of,
  short_waits, unreachable, with_batch, with_quick_batch,
}

with scenarios, Instrument = Bench.new()

type Seconds = Int where 0 <= it <= 280  // An injection outlasts this, so none has to be retried.
type Tenths = Int where 1 <= it <= 19
type OutageSeconds = Int where 0 <= it <= 8

// S2's first reading times out, its retry passes, and the connection closes, all after 2 seconds.
// That first attempt's grace period would end after 4. The instrument has `owed` to send for it.
fn with_overdue_standard(owed: List<Text>, outage: Outage, scene: fn()) {
  with_quick_batch("B0 S1 W1 W2 S2", () => {
    late = owed.map(line => (2500ms, copy line))
    Instrument.plan("S2", [says(["INJECTED ID"]) + late, reads_at_once("10") + says(["HANGUP"])])
    Instrument.plan_outage(outage)
    scene()
  })
}

test "a reading that times out doesn't cost the connection that the next vial is using" {
  with_batch("S1 a b S2", () => {
    Instrument.plan("a", [loses_result()])
    Instrument.plan("b", [[(4m, "INJECTED ID"), (5m, "RESULT ID 3")]])
    result = run_command("{command} --result-timeout 3m")
    expect result.exit_code == 0 and Instrument.injected() == "S1 a b a S2"
    expect not result.stderr.contains("lost the connection")
  })
}

test "the log has a dropped connection just before the timeout that it was dropped for" {
  with_quick_batch("S1", () => {
    Instrument.plan("S1", [stays_silent(), says(["RESULT ID 10"])])
    log = run_command("{command} {short_waits}").stderr
    expect log.lines().map(line => line.cut_text("standard S1, ").1 else line) == [
      "connected to the instrument",
      "attempt 1: injection requested",
      "lost the connection to the instrument",
      "attempt 1: injection timed out",
      "connected to the instrument",
      "attempt 2: injection requested",
      "attempt 2: read 10",
    ]
  })
}

test "results are still collected after the connection drops, and noise is ignored" {
  with_batch("S1 a S2", () => {
    noise = "RESULT 0000000000-3-1 99"
    Instrument.plan("a", [[(1s, "INJECTED ID"), (2s, noise), (3s, "HANGUP"), (4s, "RESULT ID 3")]])
    expect_run(command, 0, "the run is complete: 1 valid, 2 passed")
    expect Instrument.injected() == "S1 a S2"
  })
}

test "a minute's outage doesn't end the run, or use up a standard's attempts" {
  with_batch("S1 a S2", () => {
    Instrument.plan("a", [[(1s, "RESULT ID 3"), (1s, "HANGUP")]])
    Instrument.plan_outage(Outage { lasts: 70s })
    expect_run(command, 0, "the run is complete: 1 valid, 2 passed")
    expect column("history") == "read 10 read 3 read 10"
  })
}

test "after a lost connection, what's owed is heard before anything is injected" {
  with_quick_batch("S1 a S3 b S5", () => {
    Instrument.plan("a", [says(["INJECTED ID", "HANGUP", "RESULT ID 2"])])
    Instrument.plan_outage(Outage { lasts: 1s })
    options = "{short_waits.replace("2s", "5s")} --retries 0"
    expect_run("{command} {options}", 0, "the run is complete: 2 valid, 3 passed")
    expect column("attempts") == "1 1 1 1 1"
    expect 500ms <= Instrument.connection_ages()[0] < 600ms
  })
}

test "a failure that was owed during an outage stops the next injection" {
  with_quick_batch("S1 a S3 b S5", () => {
    Instrument.plan("S3", [
      [(0s, "INJECTED ID"), (2500ms, "RESULT ID 12")],
      says(["RESULT ID 10", "HANGUP"]),
    ])
    Instrument.plan_outage(Outage { lasts: 1s })
    summary = "standard S3 failed: 1 invalid, 1 passed, 1 failed, 2 not_run"
    expect_run("{command} {short_waits}", 1, summary)
  })
}

test "a command that was lost with one connection doesn't cost the next, and with it the run" {
  with_batch("S1", () => {
    Instrument.plan("S1", [says(["HANGUP"])])
    Instrument.plan_outage(Outage { lasts: 4m + 50s })
    expect_run("{command} --outage-timeout 1m", 0, "the run is complete: 1 passed")
  })
}

test "whenever an outage comes, it only delays the run" (
  starts: Seconds,
  lasts: Seconds,
  accepts: Bool,
) {
  with_batch("S1 a b S2", () => {
    // Commands go out on the second. One that crossed the HANGUP would have been sent, and lost.
    Instrument.plan("S1", [reads("10", 20s) + [(1s * starts + 500ms, "HANGUP")]])
    Instrument.plan("a", [faults("jam")])
    Instrument.plan_outage(Outage { lasts: 1s * lasts, accepts })
    expect_run(command, 0, "the run is complete: 2 valid, 2 passed")
    expect Instrument.injected() == "S1 a a b S2"
    expect column("history") == "read 10 fault (jam); read 3 read 3 read 10"
    expect Instrument.connection_ages().all(age => age >= 30s)
  })
}

test "an instrument that isn't there is tried once a second, until the outage has timed out" {
  (options, lasts) = each(
    ("", 30m),
    ("--retries 0 --retry-delay 0s --outage-timeout 1s", 1s),
    ("--inject-timeout 100ms --result-timeout 100ms --outage-timeout 1500ms", 1500ms),
  )
  with_batch("B1 S1 a b S2", () => {
    expect_to_last(lasts, () => {
      result = run_command("{command.replace("7000", "1")} {options}")
      expect result.stdout == "{unreachable}: 5 not_run\n" and result.exit_code == 4
      expect (result.stderr.count("can't reach the instrument") - lasts.seconds()).abs() <= 1
    })

    expect column("vial").words().all(vial => row_of(vial) == "not_run||{unreachable}|0|")
  })
}

test "an outage that goes on ends the run, even if connections are accepted and closed" {
  with_quick_batch("S1 a S3 b S5", () => {
    Instrument.plan("a", [says(["INJECTED ID", "HANGUP"])])
    Instrument.plan_outage(Outage { lasts: 1h, accepts: each(false, true) })
    options = "{short_waits.replace("500ms", each("500ms", "30s"))} --outage-timeout 2s"
    summary = "{unreachable}: 1 passed, 1 no_reading, 3 not_run"
    expect_to_last(2s, () => expect_run("{command} {options}", 4, summary))
    expect row_of("a") == "no_reading|||1|reading timed out"
  })
}

test "an interrupt during an outage ends the run at once, and uses no attempt" {
  with_batch("S1 a S2", () => {
    process = start_command(command.replace("7000", "1"))
    wait(5500ms)
    process.signal(:int)
    expect process.wait_for_exit(100ms) == 130
    expect process.stdout() == "the run was interrupted: 3 not_run\n"
  })
}

test "an outage doesn't keep a run open that has no result to wait for" {
  with_quick_batch("B0 S1 W1 W2 S2", () => {
    Instrument.plan("S2", [reads_at_once("10") + says(["HANGUP"])])
    Instrument.plan_outage(Outage { lasts: 1h })
    expect_to_last(0s, () => expect_run("{command} {brief_outage}", 0, both_valid))
  })
}

test "a failure that's held back by an outage is heard, though its grace period would have ended" {
  with_overdue_standard(["RESULT ID 12"], Outage { lasts: 3s }, () => {
    expect_run("{command} {brief_outage}", 1, both_invalid)
    expect row_of("S2").starts_with("failed|12|")
  })
}

test "with nothing held back, a check's grace period ends with the outage" {
  with_overdue_standard([], Outage { lasts: 2500ms }, () => {
    // It connects after 5 seconds.
    expect_to_last(5500ms, () => expect_run("{command} {brief_outage}", 0, both_valid))
  })
}

test "a check's grace period gives up on an outage that doesn't end" {
  with_overdue_standard([], Outage { lasts: 1h, accepts: each(false, true) }, () => {
    (outage_timeout, lasts) = each((5s, 7s), (1s, 4s))
    options = "{short_waits} --outage-timeout {outage_timeout}"
    summary = "{unreachable}: 2 valid, 3 passed"
    expect_to_last(lasts, () => expect_run("{command} {options}", 4, summary))
  })
}

test "a grace period's extra time in an outage changes no status, and an interrupt ends it" {
  with_overdue_standard([], Outage { lasts: 1h }, () => {
    process = start_command("{command} {brief_outage}")
    wait(6s)
    expect column("status") == "passed passed valid valid passed"
    process.signal(:int)
    expect process.wait_for_exit(100ms) == 130
    expect process.stdout() == "the run was interrupted: 2 valid, 3 passed\n"
  })
}

test "whenever an outage comes, a run never succeeds while a failure that was in time is held back" (
  fails_after: Tenths,
  hangs_up_after: Tenths,
  seconds: OutageSeconds,
  accepts: Bool,
  is_last: Bool,
) {
  with_quick_batch("S1 a S3 b S5", () => {
    // Both times count from the timeout, so they're within the grace period.
    first: fake_instrument.Script = [
      (0s, "INJECTED ID"),
      (2s + 100ms * fails_after, "RESULT ID 12"),
      (2s + 100ms * hangs_up_after + 50ms, "HANGUP"),
    ]
    Instrument.plan(if is_last { "S5" } else { "S3" }, [first, reads_at_once("10")])
    Instrument.plan_outage(Outage { lasts: 1s * seconds + 500ms, accepts })
    result = run_command("{command} {short_waits} --outage-timeout 5500ms")
    can_be_heard = fails_after <= hangs_up_after or seconds < 5
    expect result.exit_code == if can_be_heard { 1 } else { 4 }
  })
}
