import ./fixtures { reading_of }

const standard = Role.standard(10, 5)

// A vial whose first injection has been asked for, and has a minute to happen.
fn started(role: Role) -> Record {
  var record = Record.new(Vial { position: "1", name: "", role })
  record.begin_attempt(1m)
  record
}

fn Record.states(self) -> List<State> { @attempts.map(attempt => attempt.state) }

test "an attempt times out at its deadline, and a late reading still counts" {
  var record = started(:sample)
  expect record.hear(0, :injected, 10m)
  expect not record.expire(0, 10m - 1us, 9m) and record.is_awaited()
  expect record.expire(0, 10m, 9m) and record.states() == [:overdue(19m)]
  expect record.needs_injection(1) and not record.needs_injection(0)
  expect record.hear(0, :result(reading_of(3)), 20m) and not record.needs_injection(1)
}

test "a late confirmation starts the wait for a reading, but only once" {
  var record = started(:sample)
  expect record.expire(0, 1m, 9m) and record.states() == [:unconfirmed(10m)]
  expect record.hear(0, :injected, 10m) and not record.hear(0, :injected, 11m)
  expect record.expire(0, 10m, 9m) and not record.hear(0, :injected, 12m)
}

test "a passing retry doesn't make up for a failure, whichever is heard first" {
  var record = started(standard)
  _ = record.expire(0, 1m, 9m)
  record.begin_attempt(2m)
  bad = each(0, 1)
  for attempt in 0..2 {
    _ = record.hear(attempt, :result(reading_of(if attempt == bad { 12 } else { 10 })), 9m)
  }

  expect record.has_failed() and not record.has_passed() and not record.needs_injection(9)
}

test "a check hasn't passed while its retry could still fail" {
  var record = started(standard)
  _ = record.expire(0, 1m, 9m)
  record.begin_attempt(2m)
  expect record.hear(0, :result(reading_of(10)), 9m) and not record.has_passed()
  expect record.hear(1, :fault("jam"), 9m) and record.has_passed()
}

test "a result after a fault counts only if it fails the check" {
  var record = started(standard)
  expect record.hear(0, :fault("bubble"), 9m)
  expect record.hear(0, :result(reading_of(10)), 9m) and record.needs_injection(1)
  expect record.states() == [:faulted("bubble")]
  expect record.hear(0, :result(reading_of(2)), 9m) and record.has_failed()
  expect not record.hear(0, each(News.result(reading_of(10)), :fault("oops")), 9m)
}

test "a result that isn't a number fails a check, and has a sample retried" {
  var check = started(each(standard, :blank(1))), sample = started(:sample)
  expect check.hear(0, :garbled("OVER"), 9m) and check.has_failed()
  expect sample.hear(0, :garbled("OVER"), 9m) and sample.needs_injection(1)
}

test "a reading stands against whatever else is said of its attempt, short of a failure" {
  var record = started(each(standard, :sample))
  expect record.hear(0, :result(reading_of(10)), 9m)
  news = each(News.result(reading_of(10.1)), :fault("oops"), :injected)
  expect record.hear(0, news, 9m) == (news is not :injected) and not record.hear(0, news, 9m)
  expect record.states() == [:read(reading_of(10))]
}

test "a second result for the same attempt can still fail a check" {
  var record = started(standard)
  expect record.hear(0, :result(reading_of(10)), 9m)
  expect record.hear(0, each(News.result(reading_of(12)), :garbled("OVER")), 9m)
  expect record.has_failed()
}
