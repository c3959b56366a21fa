import ./fixtures { inject, measure, reading_of, run_of }

test "of two checks that failed, the earlier is named, since the invalid samples go back to it" {
  var run = run_of("S1 a S2")
  late = inject(edit run, "S1")
  _ = run.expire(10m)
  measure(edit run, "S1", 10, 10m)
  measure(edit run, "a", 1, 10m)
  measure(edit run, "S2", 12, 10m)
  _ = run.hear(late, :result(reading_of(12)), 11m)
  expect summarize(run.records, :ended, none) == "standard S1 failed: 1 invalid, 2 failed"
}
