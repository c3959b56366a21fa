import ./fixtures { inject, measure, reading_of, run_of }
import ./vials { Amount }

test "samples overlap, and a check runs alone" {
  var run = run_of("S1 a b S2")
  opening = inject(edit run, "S1")
  expect run.start_next(0s) is none
  _ = run.hear(opening, :result(reading_of(10)), 0s)

  a = inject(edit run, "a")
  b = inject(edit run, "b")
  _ = run.hear(b, :result(reading_of(2)), 0s)
  expect run.start_next(0s) is none
  _ = run.hear(a, :result(reading_of(1)), 0s)

  measure(edit run, "S2", 10)
  expect run.wake_time() is none
}

test "the next vial waits until the last one is in, or has timed out" {
  var run = run_of("S1 a b S2")
  measure(edit run, "S1", 10)
  expect run.start_next(0s) == Injection { index: 1, attempt: 0 }
  expect run.start_next(59s) is none and run.wake_time() == 1m
  expect run.expire(1m) == [Injection { index: 1, attempt: 0 }]
  expect run.start_next(1m) == Injection { index: 1, attempt: 1 }
}

test "a fault pauses the run, and a sample is given up once its retries are spent" {
  var run = run_of("S1 a b S2")
  measure(edit run, "S1", 10)
  for now in [0s, 30s] {
    a = inject(edit run, "a", now)
    _ = run.hear(a, :fault("jam"), now)
    expect run.start_next(now + 29s) is none and run.wake_time() == now + 30s
  }

  measure(edit run, "b", 2, 1m)
}

test "a sample whose reading is lost is retried before the closing standard" {
  var run = run_of("S1 a b S2")
  measure(edit run, "S1", 10)
  _ = inject(edit run, "a")
  measure(edit run, "b", 2)
  expect run.wake_time() == 10m and run.expire(10m).size == 1
  measure(edit run, "a", 1, 10m)
  measure(edit run, "S2", 10, 10m)
}

test "a failed check ends the run, and isn't retried" {
  check = each("S2", "B1")
  var run = run_of("S1 a {check} b S3")
  measure(edit run, "S1", 10)
  measure(edit run, "a", 1)
  measure(edit run, check, 5)
  expect run.start_next(1h) is none and run.wake_time() is none
}

test "a check that never reads ends the run" {
  var run = run_of("S1 a S2")
  for now in [0s, 10m] {
    _ = inject(edit run, "S1", now)
    _ = run.expire(now + 10m)
  }

  expect run.start_next(1h) is none and run.wake_time() is none
}

test "a late failure halts the run, which still collects the readings that are on their way" {
  var run = run_of("S1 a b S2")
  first = inject(edit run, "S1")
  _ = run.expire(10m)
  measure(edit run, "S1", 10, 10m)
  a = inject(edit run, "a", 10m)

  expect run.hear(first, :result(reading_of(12)), 11m)
  expect run.start_next(11m) is none and run.wake_time() == 20m
  expect run.hear(a, :result(reading_of(1)), 12m) and run.wake_time() is none
}

test "even a halted run stays open for a passed check's overdue reading, but not for a sample's" {
  (slow, closes) = each(("B1", some(20m)), ("a", none))
  var run = run_of("S1 {slow} S2")
  measure(edit run, "S1", 10)
  _ = inject(edit run, slow)
  _ = run.expire(11m)
  measure(edit run, slow, 0, 11m)
  measure(edit run, "S2", each(Amount(10), Amount(12)), 11m)
  expect run.wake_time() == closes
  run.observe(:first, 20m)
  expect run.wake_time() is none
}

test "news of an injection that never started is ignored" {
  var run = run_of("S1 a S2")
  _ = inject(edit run, "S1")
  (index, attempt) = each((0, 1), (2, 0), (3, 0))
  expect not run.hear(Injection { index, attempt }, :result(reading_of(10)), 0s)
}

test "each injection times out at its own deadline, and no sooner" {
  var run = run_of("S1 a b c S2")
  measure(edit run, "S1", 10)
  a = inject(edit run, "a", 0s)
  b = inject(edit run, "b", 1m)
  c = run.start_next(10m) else panic("c didn't start")
  expect run.expire(10m - 1us).is_empty() and run.expire(10m) == [a]
  expect run.expire(11m - 1us).is_empty() and run.expire(11m) == [b, c]
  expect run.expire(1h).is_empty()
}

test "an outage goes on until a connection has lasted through its pause" {
  var run = run_of("S1")
  run.observe(:closed, 1m)
  run.observe(:reopened, 2m)
  run.observe(:reopened, 2m + 29s)
  expect run.start_next(2m + 29s) is none and run.wake_time() == 2m + 30s
  run.observe(:closed, 2m + 29s)
  expect run.wake_time() == 6m and not run.is_cut_off(6m - 1us) and run.is_cut_off(6m)

  // A connection that's open when the time is up gets its chance.
  run.observe(:reopened, 6m)
  expect not run.is_cut_off(6m)
  run.observe(:reopened, 6m + 30s)
  run.observe(:closed, 7m)
  expect run.wake_time() == 12m
}

test "an outage ends the run only once a vial is due" {
  var run = run_of("S1 a")
  first = inject(edit run, "S1")
  run.observe(:closed, 0s)
  expect not run.is_cut_off(9m) and run.wake_time() == 10m
  _ = run.hear(first, :fault("jam"), 9m)
  expect not run.is_cut_off(9m + 29s) and run.is_cut_off(9m + 30s)
}

test "the end of a pause is noticed even if no vial is waiting for it" {
  var run = run_of("S1")
  _ = inject(edit run, "S1")
  run.observe(:closed, 0s)
  run.observe(:reopened, 1m)
  expect run.wake_time() == 1m + 30s
}

// S1 has passed on its retry, and its first attempt's grace period would end after 20 minutes.
fn run_with_overdue_standard(positions: Str) -> Run {
  var run = run_of(positions)
  _ = inject(edit run, "S1")
  _ = run.expire(10m)
  measure(edit run, "S1", 10, 10m)
  run
}

test "a grace period that ended before an outage isn't drawn out by it" {
  var run = run_with_overdue_standard("S1 S2")
  last = inject(edit run, "S2", 19m)
  expect run.wake_time() == 20m
  run.observe(:first, 20m)
  run.observe(:closed, 21m)
  expect not run.is_cut_off(28m)
  _ = run.hear(last, :result(reading_of(10)), 21m)
  expect run.wake_time() is none
}

test "a grace period isn't over if the connection may have been lost before its end" {
  var run = run_with_overdue_standard("S1")
  run.observe(:closed, 21m)
  expect run.wake_time() == 26m and not run.is_cut_off(26m - 1us) and run.is_cut_off(26m)
  run.observe(:reopened, 22m)
  expect run.wake_time() == 22m + 30s
  run.observe(:reopened, 22m + 30s)
  expect run.wake_time() is none
}

test "the run gives up in a grace period's extra time, even if another reading is awaited" {
  var run = run_with_overdue_standard("S1 S2")
  _ = inject(edit run, "S2", 12m)
  run.observe(:closed, 13m)
  expect run.wake_time() == 20m and not run.is_cut_off(20m - 1us) and run.is_cut_off(20m)
}
