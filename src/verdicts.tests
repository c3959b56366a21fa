import ./fixtures { inject, measure, reading_of, run_of }
import ./schedule { Run }

fn verdicts_of(run: Run) -> Text { judge(run.records).map(verdict => verdict.name).join(" ") }

test "a sample is valid only once the standard after it has passed" {
  var run = run_of("S1 a S2")
  expect verdicts_of(run) == "not_run not_run not_run"
  measure(edit run, "S1", 10)
  measure(edit run, "a", 1)
  closing = inject(edit run, "S2")
  expect verdicts_of(run) == "passed unverified no_reading"
  _ = run.hear(closing, :result(reading_of(10)), 0s)
  expect verdicts_of(run) == "passed valid passed"
}

test "a failed check invalidates the samples back to the last standard, past a clean blank" {
  check = each("S3", "B2")
  var run = run_of("S1 a S2 b B1 c {check} d S4")
  measure(edit run, "S1", 10)
  measure(edit run, "a", 1)
  measure(edit run, "S2", 10)
  measure(edit run, "b", 2)
  measure(edit run, "B1", 0)
  measure(edit run, "c", 3)
  measure(edit run, check, 11)
  expect verdicts_of(run) == "passed valid passed invalid passed invalid failed not_run not_run"
}

test "a sample that never reads doesn't spoil its neighbors" {
  var run = run_of("S1 a b S2")
  measure(edit run, "S1", 10)
  for now in [0s, 1m] {
    a = inject(edit run, "a", now)
    _ = run.hear(a, :fault("empty vial"), now)
  }

  measure(edit run, "b", 2, 2m)
  measure(edit run, "S2", 10, 2m)
  expect verdicts_of(run) == "passed no_reading valid passed"
}

test "a late failure takes back the samples on both sides, even behind a later pass" {
  var run = run_of("S1 a S2 b S3 c S4 d S5")
  measure(edit run, "S1", 10)
  measure(edit run, "a", 1)
  measure(edit run, "S2", 10)
  measure(edit run, "b", 2)
  late = inject(edit run, "S3")
  _ = run.expire(10m)
  measure(edit run, "S3", 10, 10m)
  measure(edit run, "c", 3, 10m)
  measure(edit run, "S4", 10, 10m)
  _ = inject(edit run, "d", 10m)
  expect verdicts_of(run) == "passed valid passed valid passed valid passed no_reading not_run"

  _ = run.hear(late, :result(reading_of(7)), 11m)
  expect verdicts_of(run) == "passed valid passed invalid failed invalid passed invalid not_run"
}

test "a sample with no standard before it is never valid" {
  var run = run_of("a S1")
  measure(edit run, "a", 1)
  measure(edit run, "S1", 10)
  expect verdicts_of(run) == "unverified passed"
}

test "a standard whose retry is still out vouches for nothing yet" {
  var run = run_of("S1 a S2")
  measure(edit run, "S1", 10)
  measure(edit run, "a", 1)
  late = inject(edit run, "S2")
  _ = run.expire(10m)
  _ = inject(edit run, "S2", 10m)
  _ = run.hear(late, :result(reading_of(10)), 11m)
  expect verdicts_of(run) == "passed unverified unverified"
}

test "a late confirmation leaves a standard passed, though its result can still fail it" {
  var run = run_of("S1 a S2")
  measure(edit run, "S1", 10)
  measure(edit run, "a", 1)
  late = run.start_next(0s) else panic("S2 didn't start")
  _ = run.expire(1m)
  measure(edit run, "S2", 10, 1m)
  expect verdicts_of(run) == "passed valid passed"

  expect run.hear(late, :injected, 2m) and verdicts_of(run) == "passed valid passed"
  expect run.expire(12m) == [late] and verdicts_of(run) == "passed valid passed"
  _ = run.hear(late, :result(reading_of(12)), 13m)
  expect verdicts_of(run) == "passed invalid failed"
}

test "a late confirmation that comes before the retry's reading has to be waited for" {
  var run = run_of("S1")
  late = run.start_next(0s) else panic("S1 didn't start")
  _ = run.expire(1m)
  retry = inject(edit run, "S1", 1m)
  expect run.hear(late, :injected, 2m) and run.hear(retry, :result(reading_of(10)), 3m)
  expect verdicts_of(run) == "unverified"
  expect run.expire(12m) == [late] and verdicts_of(run) == "passed"
}
