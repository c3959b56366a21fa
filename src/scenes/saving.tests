// What the report holds during a run, and after an interrupt, a power failure or a failing disk.
import tasks
import unix
import server/scenarios { power_loss, read_file, run_command, set_disk_fault, start_command, wait }
import ../fake_instrument { Bench, Instrument, faults, loses_result, reads, stays_silent }
import ../main { column, column_of, command, with_batch }

with scenarios, Instrument = Bench.new()

type Minutes = Int where 0 <= it <= 35  // Twice this is less than the run below takes.

test "the report on disk shows each request and each timeout as it happens" {
  with_batch("S1 a b S2", () => {
    Instrument.plan("a", [loses_result()])
    Instrument.plan("b", [stays_silent()])
    _ = start_command("{command} --retries 0")
    wait(3m)
    expect column("history") == "read 10 injected injection requested "
    wait(5m)
    expect column("history") == "read 10 injected injection timed out "
  })
}

test "a power failure leaves a report with every vial" {
  with_batch("S1 a S2 b S3", () => {
    _ = start_command(command)
    wait(9m)
    power_loss()
    expect column("status") == "passed valid passed pending pending"
    expect column("reading") == "10 3 10 3 "
  })
}

test "the run outlasts a full disk, and prints the report that it can't save" {
  with_batch("S1 a S2", () => {
    process = start_command(command)
    wait(1m)
    set_disk_fault(:full)
    expect process.wait_for_exit(1h) == 3
    expect column_of(process.stdout(), "status") == "passed valid passed"
    expect column("status") == "pending pending pending"
    expect process.stderr().contains("the report is out of date: ")
  })
}

test "a summary that can't be printed changes no exit code" {
  (script, exit_code) = each((reads("10"), 0), (reads("12"), 1), (loses_result(), 4))
  with_batch("S1 a S2", () => {
    Instrument.plan("S2", [script])
    process = start_command("{command} --retries 0")
    process.close_output()
    expect process.wait_for_exit(1h) == exit_code
    expect not column("status").contains("pending")
  })
}

test "a failure that couldn't be saved is on disk soon after the disk has room again" {
  with_batch("S1 a S2 b S3", () => {
    // S2's retry passes after 36 minutes. Its first injection fails after 44, while b is awaited.
    Instrument.plan("S2", [reads("12", 40m)])
    Instrument.plan("b", [loses_result()])
    _ = start_command(command)
    wait(43m)
    expect column("status") == "passed valid passed pending pending"

    set_disk_fault(:full)
    wait(2m)
    set_disk_fault(:ok)
    wait(1m)
    power_loss()
    expect column("status") == "passed invalid failed invalid pending"
  })
}

test "whatever the disk did before, the report is up to date once it has worked for a minute" (
  starts: Minutes,
  lasts: Minutes,
  is_full: Bool,
) {
  with_batch("S1 a S2 b S3", () => {
    Instrument.plan("a", [faults("jam"), stays_silent()])
    Instrument.plan("S2", [reads("12", 40m)])
    Instrument.plan("b", [loses_result()])
    process = start_command(command)
    wait(1m * starts + 5s)  // The run has no news at 5 seconds past a minute.
    set_disk_fault(if is_full { :full } else { :error }, optional: true)
    wait(1m * lasts)
    set_disk_fault(:ok)
    wait(1m)

    // An interrupt has the program write down all that it knows.
    saved = column("history")
    process.signal(:int)
    expect process.wait_for_exit(1s) == 130 and column("history") == saved
  })
}

test "a failure that arrives during a slow save still stops the next injection" {
  with_batch("S1 a S2", () => {
    // The retry passes after 32 minutes and 10 seconds, and the failure comes a second later.
    Instrument.plan("S1", [reads("12", 32m + 11s)])
    process = start_command(command)
    _ = tasks.sleep(31m)
    set_disk_fault(:slow(2s))
    expect process.wait_for_exit(1h) == 1
    expect Instrument.injected() == "S1 S1"
    expect column("history").starts_with("read 12; read 10")
  })
}

test "whatever fails, the report has every vial, and calls none valid before a bad standard" {
  with_batch("S1 a S2 b S3", () => {
    Instrument.plan("S2", [reads("12"), reads("12"), reads("12")])

    // A simulation allows a silent connection 20 minutes, which is less than the default timeout.
    _ = simulate(() => run_command("{command} --result-timeout 5m"))
    if read_file("report.csv") is none {
      expect Instrument.injected() == ""
    } else {
      expect column("vial") == "S1 a S2 b S3" and not column("status").words().has("valid")
      expect not Instrument.injected().contains("b")
    }
  })
}

test "an interrupt ends the run at once, with a final report" {
  (signal, exit_code) = each((unix.SignalKind.int, 130), (:term, 143), (:hup, 129), (:quit, 131))
  with_batch("S1 a S2 b c S3", () => {
    Instrument.plan("c", [loses_result()])
    process = start_command(command)
    wait(9m)
    process.signal(signal)
    expect process.wait_for_exit(1s) == exit_code
    expect column("status") == "passed valid passed unverified no_reading not_run"
    expect process.stdout().starts_with("the run was interrupted: ")
    expect Instrument.injected() == "S1 a S2 b c"
  })
}

test "whenever an interrupt comes, nothing more is injected and no vial is left pending" (
  seconds: u8,
) {
  with_batch("S1 a b S2", () => {
    Instrument.plan("S1", [reads("10", 20s)])
    Instrument.plan("a", [faults("jam"), [(1s, "HANGUP"), (9s, "RESULT ID 3")]])
    process = start_command(command)
    wait(1s * seconds + 500ms)
    injected = Instrument.injected()
    process.signal(:int)
    expect process.wait_for_exit(1s) is not none
    expect Instrument.injected() == injected
    expect column("vial") == "S1 a b S2" and not column("status").contains("pending")
  })
}

test "an interrupt during a slow save still gets a final report" {
  with_batch("S1 a S2", () => {
    set_disk_fault(:slow(2s))
    process = start_command(command)
    (time, injected) = each((1s, ""), (7s, "S1"))  // These are in the first save and the second.
    wait(time)
    process.signal(:term)
    expect process.wait_for_exit(30s) == 143 and Instrument.injected() == injected
    expect column("vial") == "S1 a S2" and not column("status").contains("pending")
  })
}
