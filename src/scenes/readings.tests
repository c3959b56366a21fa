// How a number or a detection limit is judged, reported and logged.
import server/scenarios { run_command }
import ../fake_instrument { Bench, Instrument, reads }
import ../fixtures { water_batch }
import ../main {
  batch_headings, both_invalid, column, command, expect_refusal, expect_run, resuming, row_of,
  with_files,
}

with scenarios, Instrument = Bench.new()

const all_good = "the run is complete: 1 valid, 3 passed"
const last_failed = "standard S2 failed: 1 invalid, 2 passed, 1 failed"

// The batch is S1, A, a blank B and S2. Each has to be injected once, and sends one of `readings`.
fn with_readings(readings: Str, limits: Str = "10,5%", scene: fn()) {
  rows = "S1,standard,,{limits}\nA,sample,,,\nB,blank,,,0.05\nS2,standard,,{limits}\n"
  with_files(batch_headings + rows, () => {
    for i, position in ["S1", "A", "B", "S2"] {
      Instrument.plan(position, [reads(readings.words().get(i) else panic("each vial has a word"))])
    }

    scene()
    expect Instrument.injected() == "S1 A B S2"
  })
}

test "a reading with many digits counts, and is reported and logged as it was written" {
  readings = "10 2.3456789 -5.551115123125783e-17 9.999999999999998"
  with_readings(readings, () => {
    logged = readings.words().map(reading => ": read {reading}\n")
    expect_run(command, 0, all_good, logged)
    expect column("reading") == readings
    expect column("history") == readings.words().map(reading => "read {reading}").join(" ")
  })
}

test "only a reading that needs over six places is reported as it was written" {
  barely = "9.50000000000000000000000000000000000000001"
  with_readings("{barely} 1.2e-9 0 10.500000000", () => {
    expect_run(command, 0, all_good)
    expect column("reading") == "{barely} 1.2e-9 0 10.5"
  })
}

test "a reading isn't rounded into tolerance" {
  with_readings("10 3 0 10.5000001", () => {
    expect_run(command, 1, last_failed)
    expect column("reading") == "10 3 0 10.5000001"
    expect column("history") == "read 10 read 3 read 0 read 10.5000001"
  })
}

test "a limit that has over six places is exact too" {
  with_readings("0.0000045 3 0 1.4999999e-6", "0.000003,50%", () => {
    expect_run(command, 1, last_failed)
    expect column("status") == "passed invalid passed failed"
  })
}

test "clean water passes its blank, and its sample is valid with no retry" {
  with_files(water_batch, () => {
    for position in ["B0", "W1"] { Instrument.plan(position, [reads("<0.01")]) }
    expect_run(command, 0, "the run is complete: 2 valid, 3 passed")
    expect Instrument.injected() == "B0 S1 W1 W2 S2"
    expect row_of("B0") == "passed|<0.01|expected 0 within 0.05|1|read <0.01"
    expect row_of("W1") == "valid|<0.01||1|read <0.01"
    expect_refusal(resuming(2).replace("r1", "report"), "nothing to resume")
  })
}

test "a detection limit is reported and logged as any reading is, right after its <" {
  with_files(water_batch, () => {
    Instrument.plan("W1", [reads("< 1.0e-2")])
    Instrument.plan("W2", [reads("<5e-7")])
    Instrument.plan("S2", [reads("12")])
    logged: List<Text> = [
      "sample W1, attempt 1: read <0.01\n",
      "sample W2, attempt 1: read <5e-7\n",
    ]
    expect_run(command, 1, both_invalid, logged)
    expect column("reading") == "0 10 <0.01 <5e-7 12"
  })
}

test "a < with no limit above zero still costs a sample an attempt" {
  with_files(water_batch, () => {
    Instrument.plan("W1", [reads("<LOD"), reads("<0"), reads("<0.01")])
    expect_run(command, 0, "the run is complete: 2 valid, 3 passed")
    expect row_of("W1") == "valid|<0.01||3|not a number (<LOD); not a number (<0); read <0.01"
  })
}

test "a check fails, with no retry, on a detection limit that leaves it in doubt" {
  (check, sent, limits, injected) =
    each(("B0", "<0.1", "0 within 0.05", "B0"), ("S2", "<10", "10 within 5%", "B0 S1 W1 W2 S2"))
  with_files(water_batch, () => {
    Instrument.plan(check, [reads(sent)])
    expect run_command(command).exit_code == 1 and Instrument.injected() == injected
    expect row_of(check) == "failed|{sent}|expected {limits}|1|read {sent}"
    expect not column("status").words().has("valid")
    expect_refusal(resuming(2).replace("r1", "report"), "{check} failed in run 1, so give --reason")
  })
}
