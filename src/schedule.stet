// Decides which vial is injected next, and when the run next has something to do. It uses no ports,
// and its times are measured from the start of the run.
//
// Samples overlap: one is injected while earlier ones are still being analyzed. A check runs alone.
// It waits for the vials before it, and those after it wait for it to pass. So however late a retry
// comes, it's in the same bracket as the first attempt.
import ./contact { Connection, Contact }
import ./records { Attempt, News, Record, aged, changes_left, takes_in }
import ./vials { Vial }

pub data Limits {
  retries: Size,
  inject_timeout: Duration,
  result_timeout: Duration,
  retry_delay: Duration,
  outage_timeout: Duration,
}

// One attempt at the vial with this index in the batch. Both count from 0.
pub data Injection { index: Size, attempt: Size }

pub type Run {
  pub readonly limits: Limits,
  pub readonly records: List<Record>,
  pub readonly contact: Contact = :lost(0s),
  steady_at: Duration = 0s,     // The last time that there was no outage.
  paused_until: Duration = 0s,  // The end of the pause after a fault.
}
  // No vial is injected more often than the retries allow.
  claim every record in @records { record.attempts.size <= @limits.retries + 1 }

  // At most one injection is in progress.
  claim every i, one in @records {
    every j, other in @records {
      every k, attempt in one.attempts {
        if attempt.state is :injecting(_) and other.is_injecting() {
          i == j and k == one.attempts.size - 1
        }
      }
    }
  }

  // Once the run has reached a check or gone past it, nothing on its near side is left to inject.
  claim every later in 0..@records.size {
    every earlier in 0..later {
      if @records[later].attempts.size > 0 and has_check(@records[earlier], @records[later]) {
        not @records[earlier].needs_injection(@limits.retries)
      }
    }
  }

  // The batch never changes, and a failure is never forgotten.
  claim every method {
    @records.size == old @records.size and every i in 0..@records.size {
      @records[i].vial == (old @records)[i].vial
        and if (old @records)[i].has_failed() { @records[i].has_failed() }
    }
  }

  // Nor do the limits.
  claim every method { @limits == old @limits }

  // No grace period runs out during an outage.
  claim every method { @steady_at == old @steady_at or @contact is :steady }

  // Nothing but a failing result takes back a check's pass.
  claim every method {
    every i, record in old @records {
      if record.is_check() and record.has_passed() {
        @records[i].has_passed() or @records[i].has_failed()
      }
    }
  }

  // No reading is lost or altered, except that a check's good one gives way to a failure.
  claim every method {
    every i, record in old @records {
      every k, was in record.attempts {
        if was.state is :read(reading) {
          k < @records[i].attempts.size
            and (@records[i].attempts[k].state == was.state
              or (record.vial.role.accepts(reading)
                and @records[i].attempts[k].state.fails_check(record.vial.role)))
        }
      }
    }
  }

  // The run can't go on forever, whatever the instrument says: each change uses up some of a
  // limited number.
  claim every method {
    @records == old @records or steps_left(@records, @limits) < steps_left(old @records, @limits)
  }

// How many more times the records can change. Starting an attempt is one change, and it has 7 more.
spec fn steps_left(records: [Record], limits: Limits) -> Int {
  records.sum(record => steps_left_for(record, limits))
}

spec fn steps_left_for(record: Record, limits: Limits) -> Int {
  claim result >= 0

  8 * max(limits.retries + 1 - record.attempts.size, 0)
    + record.attempts.sum(attempt => changes_left(attempt, record.vial.role))
}

pub proof fn steps_run_out(run: Run) { claim steps_left(run.records, run.limits) >= 0 }

spec fn has_check(a: Record, b: Record) -> Bool { a.is_check() or b.is_check() }

pub fn Run.new(batch: [Vial], limits: Limits) -> Run {
  // A run has the limits that it was given, and starts with no vial tried.
  claim result.limits == limits and result.records.size == batch.size
  claim every i, vial in batch {
    result.records[i].vial == vial and result.records[i].attempts.is_empty()
  }

  Run { limits, records: batch.map(vial => Record.new(vial)) }
}

// Whether nothing stands in the way of injecting this vial, except perhaps a pause or an outage.
spec fn Run.is_ready(self, at: Int) -> Bool {
  0 <= at < @records.size
    and @records[at].needs_injection(@limits.retries)
    and not @records[at].is_awaited()
    and every i, other in @records {
      not other.has_failed()
        and not other.is_injecting()
        and (if i < at and other.is_check() { other.has_passed() })
        and if i < at and @records[at].is_check() {
          not other.is_awaited() and not other.needs_injection(@limits.retries)
        }
    }
}

pub spec fn Run.has_vial_due(self, now: Duration) -> Bool {
  now >= @paused_until and any i in 0..@records.size { @is_ready(i) }
}

// Whether this vial has used up its retries without a result.
spec fn Run.has_given_up_on(self, record: Record) -> Bool {
  record.attempts.size == @limits.retries + 1 and not record.has_result()
}

// Whether the run may end. A grace period is over only if the instrument could be heard at its end
// or since.
pub spec fn Run.is_over(self) -> Bool {
  @is_finished() and every record in @records { not record.keeps_run_open_at(@steady_at) }
}

// Whether nothing is awaited, and either a check has stopped the run, or every vial has a reading
// or has had all of its retries.
spec fn Run.is_finished(self) -> Bool {
  is_halted = any record in @records {
    record.has_failed() or (record.is_check() and @has_given_up_on(record))
  }

  is_done = every record in @records { record.has_reading() or @has_given_up_on(record) }
  (is_halted or is_done) and @awaits_nothing()
}

spec fn Run.awaits_nothing(self) -> Bool {
  every record in @records {
    every attempt in record.attempts {
      attempt.state is not (:injecting(_) | :analyzing(_) | :trailing(_))
    }
  }
}

// A run never stalls. If it awaits nothing, then either a vial is ready or it's finished.
proof fn idle_run_is_finished(run: Run) {
  claim run.is_finished()
    == (run.awaits_nothing() and every i in 0..run.records.size { not run.is_ready(i) })

  // The first vial that needs an injection is ready, unless a check has halted the run.
  if run.records.find_where(record => record.needs_injection(run.limits.retries)) is some(first) {
    prove if run.awaits_nothing() { run.is_ready(first) or run.is_finished() }
  }
}

// The vial whose turn it is, or none if the run has to wait or is over.
fn Run.next_vial(self) -> Size? {
  claim if result is some(index) {
    @is_ready(index) and every i in 0..index { not @is_ready(i) }
  } else {
    every i in 0..@records.size { not @is_ready(i) }
  }

  if @records.any(record => record.has_failed() or record.is_injecting()) { return none }
  index = try @records.find_where(record => {
    record.needs_injection(@limits.retries) and not record.is_awaited()
  })

  earlier = @records[..index]
  if earlier.any(record => record.is_check() and not record.has_passed()) { return none }
  if @records[index].is_check() and earlier.any(record => record.is_awaited()) { return none }
  index
}

// Begins the next injection if one may start now. The caller has to send it.
pub fn Run.start_next(edit self, now: Duration) -> Injection? {
  // Nothing starts after a check has failed, or during another injection.
  claim if (old @records).any(record => record.has_failed() or record.is_injecting()) {
    result is none
  }

  claim if result is some(Injection { index, attempt }) {
    index < @records.size
      and attempt == (old @records)[index].attempts.size
      and @records[index].attempts.size == attempt + 1
      and @records[index].is_injecting()
      // A vial that has a reading, good or bad, isn't injected again.
      and not (old @records)[index].has_result()
      // Nor is a check that has had a damaged result.
      and not (old @records)[index].attempts.any(each => each.is_damaged)
      // Every check before it has passed.
      and (every i in 0..index {
        if @records[i].is_check() { @records[i].has_passed() }
      })
      // No retry crosses a check that has been injected, and no check is retried behind later
      // vials.
      and every i in index + 1..@records.size {
        if has_check(@records[index], @records[i]) { @records[i].attempts.is_empty() }
      }
  }

  // Something starts whenever a vial is due and there's no outage. It's the first that's ready.
  claim (result is not none) == ((old self).has_vial_due(now) and old @contact is :steady)
  claim if result is some(injection) {
    every i in 0..=injection.index { (old self).is_ready(i) == (i == injection.index) }
  }

  claim @paused_until == old @paused_until

  // The new attempt has the whole of its time, and no other is touched.
  claim every i, record in old @records {
    if result is some(injection) and injection.index == i {
      @records[i].attempts
        == record.attempts + [Attempt { state: :injecting(now + @limits.inject_timeout) }]
    } else {
      @records[i] == record
    }
  }

  if now < @paused_until or @contact is not :steady { return none }
  index = try @next_vial()
  attempt = @records[index].attempts.size
  @records[index].begin_attempt(now + @limits.inject_timeout)
  Injection { index, attempt }
}

// Returns whether the news changed anything. It doesn't if it's stale, or about an injection that
// was never started.
pub fn Run.hear(edit self, injection: Injection, news: News, now: Duration) -> Bool {
  // A reading outside a check's limits always fails it, however late it is.
  claim if @has_started(injection) and news is :result(reading) {
    if not @records[injection.index].vial.role.accepts(reading) {
      @records[injection.index].has_failed()
    }
  }

  // So does a result that isn't a number.
  claim if @has_started(injection) and news is :garbled(_) {
    if @records[injection.index].is_check() { @records[injection.index].has_failed() }
  }

  // A damaged result is never shrugged off by a check that could still be retried.
  claim if @has_started(injection) and news is :damaged {
    record = @records[injection.index]
    if record.is_check() {
      record.has_result() or record.attempts[injection.attempt].is_damaged
    }
  }

  // News of one injection leaves every other alone, of this vial or another.
  claim every i, record in old @records {
    @records[i].attempts.size == record.attempts.size and every k, was in record.attempts {
      next = @records[i].attempts[k]
      if i == injection.index and k == injection.attempt {
        takes_in(record, was, news, next.state, now + @limits.result_timeout)
      } else {
        next == was
      }
    }
  }

  // Every change is owned up to, so that it's logged and saved.
  claim result == (@records != old @records)

  // An attempt that ends in a fault pauses the run for the retry delay, and nothing else does.
  claim @paused_until
    == if news is :fault(_) and is_changed(old @records, @records, injection) {
      now + @limits.retry_delay
    } else {
      old @paused_until
    }

  if not @has_started(injection) { return false }
  edit record = @records[injection.index]

  // A fault is likely to affect the next vial too, so all of them wait.
  if news is :fault(_) and record.attempts[injection.attempt].state.is_open() {
    @paused_until = now + @limits.retry_delay
  }

  record.hear(injection.attempt, news, now + @limits.result_timeout)
}

fn Run.has_started(self, injection: Injection) -> Bool {
  injection.index < @records.size and injection.attempt < @records[injection.index].attempts.size
}

// Takes note of the link's connection, which was so at this time or later.
pub fn Run.observe(edit self, connection: Connection, now: Duration) {
  claim @contact == (old @contact).after(connection, now, @limits.retry_delay)
  claim @records == old @records and @paused_until == old @paused_until
  claim if @contact is :steady { @steady_at == now }

  @contact = @contact.after(connection, now, @limits.retry_delay)
  if @contact is :steady { @steady_at = now }
}

// Times out the injections whose deadlines have come, and returns them.
pub fn Run.expire(edit self, now: Duration) -> List<Injection> {
  claim @paused_until == old @paused_until
  claim every i, record in old @records {
    has_aged(record, @records[i], now, @limits, record.attempts.size)
  }

  // It returns just those that timed out.
  claim every injection: Injection {
    result.has(injection) == is_changed(old @records, @records, injection)
  }

  var expired = List<Injection>()
  for index in 0..@records.size {
    // Each timeout uses up one of the run's limited number of changes.
    invariant @records == old @records
      or steps_left(@records, @limits) < steps_left(old @records, @limits)
    invariant every i, record in old @records {
      has_aged(record, @records[i], now, @limits, if i < index { record.attempts.size } else { 0 })
    }

    for attempt in 0..@records[index].attempts.size {
      invariant @records == old @records
        or steps_left(@records, @limits) < steps_left(old @records, @limits)
      invariant every i, record in old @records {
        done = if i < index { record.attempts.size } else if i == index { attempt } else { 0 }
        has_aged(record, @records[i], now, @limits, done)
      }

      invariant every injection: Injection {
        expired.has(injection) == is_changed(old @records, @records, injection)
      }

      if @records[index].expire(attempt, now, @limits.result_timeout) {
        expired.push(Injection { index, attempt })
      }
    }
  }

  expired
}

// Whether time has passed for the first `count` of a record's attempts, and the rest are as before.
spec fn has_aged(was: Record, record: Record, now: Duration, limits: Limits, count: Int) -> Bool {
  record.attempts.size == was.attempts.size and every k, attempt in was.attempts {
    record.attempts[k]
      == if k < count { aged(attempt, now, limits.result_timeout) } else { attempt }
  }
}

// Whether this injection's state has changed.
spec fn is_changed(before: [Record], after: [Record], injection: Injection) -> Bool {
  before.get(injection.index)?.attempts.get(injection.attempt)?.state
    != after.get(injection.index)?.attempts.get(injection.attempt)?.state
}

// Whether an attempt times out by this time.
spec fn Run.has_timeout_due(self, now: Duration) -> Bool {
  any record in @records {
    any attempt in record.attempts { aged(attempt, now, @limits.result_timeout) != attempt }
  }
}

// Whether a check's grace period ends by this time. That's noted even before the check has passed,
// so that a later outage can't draw it out.
spec fn Run.has_grace_ending(self, now: Duration) -> Bool {
  any record in @records { record.has_grace_ending(@steady_at, now) }
}

// Whether a passed check's grace period would be over by this time, but for an outage.
spec fn Run.is_in_extra_time(self, now: Duration) -> Bool {
  any record in @records {
    record.is_passed_check() and record.has_grace_ending(@steady_at, now)
  }
}

// Whether there's no connection, the outage has timed out, and it's holding the run up.
spec fn Run.has_to_give_up(self, now: Duration) -> Bool {
  @contact is :lost(since)
    and now >= since + @limits.outage_timeout
    and (@has_vial_due(now) or @is_in_extra_time(now))
}

// Whether there's something to do by this time, if the instrument says nothing.
pub spec fn Run.has_work_at(self, now: Duration) -> Bool {
  @has_timeout_due(now) or match @contact {
    :steady => @has_vial_due(now) or @has_grace_ending(now)
    :lost(_) => @has_to_give_up(now)
    :pausing(_, until) => now >= until
  }
}

// Whether the run has to give up on the instrument.
pub fn Run.is_cut_off(self, now: Duration) -> Bool {
  claim result == @has_to_give_up(now)

  @give_up_time() is some(time) and now >= time
}

// When there will next be something to do, if the instrument says nothing. It's none once the run
// is over. A halted run still waits for the readings that are on their way.
pub fn Run.wake_time(self) -> Duration? {
  // The run never ends with work left, and never waits with none.
  claim (result is none) == @is_over()

  // It sleeps until just the moment when something is due, or it may end.
  claim if result is some(time) {
    every now: Duration { @has_work_at(now) == (now >= time) }
  }

  deadline = @next_deadline()
  vial_due = @vial_due_time()
  proof idle_run_is_finished(self)
  if deadline is none and vial_due is none and @next_passed_grace_end() is none { return none }

  sooner(deadline, match @contact {
    :steady => sooner(vial_due, @next_grace_end())
    :lost(_) => @give_up_time()
    :pausing(_, until) => until  // That ends the outage, even if no vial is waiting for it.
  })
}

// When the next attempt times out.
fn Run.next_deadline(self) -> Duration? {
  claim (result is none) == @awaits_nothing()
  claim every now: Duration {
    @has_timeout_due(now) == (result is some(time) and now >= time)
  }

  @records.flat_map(record => record.attempts.filter_map(each => each.state.deadline())).min()
}

// When the next vial is due, whether or not the instrument can be reached.
fn Run.vial_due_time(self) -> Duration? {
  claim (result is none) == every i in 0..@records.size { not @is_ready(i) }
  claim every now: Duration { @has_vial_due(now) == (result is some(time) and now >= time) }

  @next_vial().map(_ => @paused_until)
}

// When any check's grace period next ends.
fn Run.next_grace_end(self) -> Duration? {
  claim every now: Duration {
    @has_grace_ending(now) == (result is some(time) and now >= time)
  }

  @records.filter_map(record => record.grace_end_after(@steady_at)).min()
}

// When a passed check's grace period next ends. Only those keep the run open.
fn Run.next_passed_grace_end(self) -> Duration? {
  claim (result is none) == every record in @records { not record.keeps_run_open_at(@steady_at) }
  claim every now: Duration {
    @is_in_extra_time(now) == (result is some(time) and now >= time)
  }

  @records
    .filter_map(record => if record.is_passed_check() {
      record.grace_end_after(@steady_at)
    } else {
      none
    })
    .min()
}

// When the run gives up on the instrument. It's none with a connection, or with nothing to hold up.
fn Run.give_up_time(self) -> Duration? {
  claim every now: Duration {
    @has_to_give_up(now) == (result is some(time) and now >= time)
  }

  :lost(since) = @contact else return none
  held_up_from = try sooner(@vial_due_time(), @next_passed_grace_end())
  max(held_up_from, since + @limits.outage_timeout)
}

fn sooner(one: Duration?, other: Duration?) -> Duration? {
  if one is some(a) and other is some(b) { min(a, b) } else { one else other }
}
