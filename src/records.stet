// What has happened to one vial: each attempt to inject it, and what came of that.
import ./readings { Reading }
import ./vials { Vial, Role }

// How far an attempt has got. Times are measured from the start of the run.
//
// An attempt times out at its `deadline`. A check's then has a *grace period*, up to `grace_end`.
// If that check passes on a retry, the run stays open that long for a result that could still fail
// it.
pub type State =
  | injecting(deadline: Duration)
  | analyzing(deadline: Duration)
  | trailing(deadline: Duration)      // It's analyzing, but its check had passed, so no vial waits.
  | unconfirmed(grace_end: Duration)  // The injection timed out, though it may have happened.
  | overdue(grace_end: Duration)      // The reading timed out, though it may still come.
  | faulted(reason: Text)
  | read(reading: Reading)
  | unreadable(text: Text)  // The result wasn't a number, was too large or was damaged.

// What a check's attempt comes to if its result was damaged, and isn't sent again in time.
const lost_result = State.unreadable("its line was damaged")

// What the instrument can say about an attempt.
pub type News =
  | injected
  | fault(reason: Text)
  | result(reading: Reading)
  | garbled(text: Text)
  | damaged  // A line had its result, but couldn't be taken as that.

// An attempt's first result or fault, and the first later one that the report words differently.
pub data Conflict { first: State, second: State }

// One try at injecting a vial and reading it.
pub data Attempt {
  state: State,
  conflict: Conflict? = none,  // It's only reported, and decides nothing.
  // It's a check's, and a damaged result came while it had no proper one.
  is_damaged: Bool = false,
}

pub fn State.deadline(self) -> Duration? {
  if self is :injecting(time) | :analyzing(time) | :trailing(time) { time } else { none }
}

// Whether the instrument has yet to give its last word on this attempt.
pub fn State.is_open(self) -> Bool {
  self is :injecting(_) | :analyzing(_) | :trailing(_) | :unconfirmed(_) | :overdue(_)
}

// Whether it has timed out or faulted, with no result. A trailing attempt has timed out too, as an
// unconfirmed one. No vial waits for it, so its damaged result gets no time to be sent again.
fn State.has_lapsed(self) -> Bool {
  self is :trailing(_) | :unconfirmed(_) | :overdue(_) | :faulted(_)
}

// A result that isn't a number may be the analyzer's way to say "over range". So it fails a check,
// since a retry would be one in hopes of a pass.
pub fn State.fails_check(self, role: Role) -> Bool {
  claim if self is :read(reading) { result == not role.accepts(reading) }
  claim if self is :unreadable(_) { result == role.is_check() }
  claim if self is not (:read(_) | :unreadable(_)) { not result }

  match self {
    :read(reading) => not role.accepts(reading)
    :unreadable(_) => role.is_check()
    :injecting(_) | :analyzing(_) | :trailing(_) | :unconfirmed(_) | :overdue(_) | :faulted(_) =>
      false
  }
}

// Returns the conflict if this attempt has had its answer, and `second` is another.
fn State.conflict_with(self, second: State) -> Conflict? {
  if @is_open() { return none }
  is_same = if self is :read(one) and second is :read(other) {
    one.is_worded_like(other)
  } else {
    second == self
  }

  if is_same { none } else { Conflict { first: self, second } }
}

// Returns what this attempt of the record's becomes, which may be just what it was.
fn Attempt.after(self, news: News, record: Record, result_deadline: Duration) -> Attempt {
  role = record.vial.role
  match news {
    :injected if @state is :unconfirmed(_) and record.is_passed_check() => Attempt {
      ..self,
      state: :trailing(result_deadline),
    }
    :injected if @state is :injecting(_) | :unconfirmed(_) => Attempt {
      ..self,
      state: :analyzing(result_deadline),
    }
    :result(reading) => @with_answer(:read(reading), role)
    :garbled(text) => @with_answer(:unreadable(text), role)
    :fault(reason) => @with_answer(:faulted(reason), role).failed_if_lost(role)
    :damaged if role.is_check() and @state is not (:read(_) | :unreadable(_)) =>
      Attempt { ..self, is_damaged: true }.failed_if_lost(role)
    :injected | :damaged => self
  }
}

// The first fault or result stands, unless a later result is the first to fail the check.
fn Attempt.with_answer(self, answer: State, role: Role) -> Attempt {
  is_taken = @state.is_open() or (answer.fails_check(role) and not @state.fails_check(role))
  Attempt {
    state: if is_taken { answer } else { @state },
    conflict: @conflict else @state.conflict_with(answer),
    is_damaged: @is_damaged,
  }
}

// A damaged result is lost once its attempt has lapsed. That counts as one more answer, so a fault
// stays in the history.
fn Attempt.failed_if_lost(self, role: Role) -> Attempt {
  if @is_damaged and @state.has_lapsed() { @with_answer(lost_result, role) } else { self }
}

// What there is to tell of it, in the order in which it was heard.
pub fn Attempt.history(self) -> List<State> {
  var history: List<State> = if @conflict is some(conflict) {
    [conflict.first, conflict.second]
  } else {
    []
  }

  history.push_unique(@state)
  history
}

// How many more times an attempt can change. Its state never goes back, and it gets a conflict or
// a damaged result only once.
pub spec fn changes_left(attempt: Attempt, role: Role) -> Int {
  claim 0 <= result <= 7

  states_left = match attempt.state {
    :injecting(_) => 5
    :unconfirmed(_) => 4
    :analyzing(_) | :trailing(_) => 3
    :overdue(_) => 2
    :faulted(_) | :read(_) | :unreadable(_) => if attempt.state.fails_check(role) { 0 } else { 1 }
  }

  states_left
    + (if attempt.conflict is none { 1 } else { 0 })
    + if attempt.is_damaged { 0 } else { 1 }
}

pub type Record {
  pub readonly vial: Vial,
  pub readonly attempts: List<Attempt> = [],
  first_heard: Reading? = none,
}
  // After a damaged result, a check's attempt can only wait for a proper one, or fail.
  claim every attempt in @attempts {
    if attempt.is_damaged {
      @is_check() and attempt.state is :injecting(_) | :analyzing(_) | :read(_) | :unreadable(_)
    }
  }

  claim every method {
    every k, was in old @attempts {
      if was.is_damaged { k < @attempts.size and @attempts[k].is_damaged }
    }
  }

  claim if not @has_failed() {
    if @first_heard is some(reading) { @has_read(reading) } else { not @has_reading() }
  }

  // Nothing takes back a reading or a failure.
  claim every method {
    @vial == old @vial
      and (if (old self).has_failed() { @has_failed() })
      and (if (old self).has_result() { @has_result() })
  }

  // The reading that the report gives never changes, unless a result fails the check.
  claim every method {
    if (old self).reading() is some(reading) and not @has_failed() { @reading() == reading }
  }

pub fn Record.new(vial: Vial) -> Record { Record { vial } }

pub fn Record.is_check(self) -> Bool { @vial.role.is_check() }
pub fn Record.is_standard(self) -> Bool { @vial.role is :standard(_, _) }

pub fn Record.is_injecting(self) -> Bool {
  @attempts.any(attempt => attempt.state is :injecting(_))
}

pub fn Record.is_awaited(self) -> Bool {
  @attempts.any(each => each.state is :injecting(_) | :analyzing(_))
}

pub fn Record.has_reading(self) -> Bool { @attempts.any(attempt => attempt.state is :read(_)) }
pub fn Record.has_result(self) -> Bool { @has_reading() or @has_failed() }

pub fn Record.has_failed(self) -> Bool {
  @attempts.any(attempt => attempt.state.fails_check(@vial.role))
}

// A late reading can overtake a retry. The retry could still fail, so it has to end first.
pub fn Record.has_passed(self) -> Bool {
  // A pass takes a real reading. Every result has to be a reading within the limits, and none can
  // still be on its way.
  claim result
    == ((any attempt in @attempts { attempt.state is :read(_) }) and every attempt in @attempts {
      match attempt.state {
        :read(reading) => @vial.role.accepts(reading)
        :unreadable(_) => @vial.role is :sample
        :injecting(_) | :analyzing(_) => false
        :trailing(_) | :unconfirmed(_) | :overdue(_) | :faulted(_) => true
      }
    })

  @has_reading() and not @has_failed() and not @is_awaited()
}

pub fn Record.is_passed_check(self) -> Bool { @is_check() and @has_passed() }

pub fn Record.needs_injection(self, retries: Size) -> Bool {
  not @has_result() and @attempts.size <= retries
}

// A vial has several readings if a late one overtook its retry. The earliest injection's failure
// comes before any other, and otherwise the first to be heard stands, so that a result is never
// picked for its value.
pub fn Record.reading(self) -> Reading? {
  claim every k, attempt in @attempts {
    role = @vial.role
    if attempt.state.fails_check(role)
        and every j in 0..k { not @attempts[j].state.fails_check(role) } {
      if attempt.state is :read(reading) { result == reading } else { result is none }
    }
  }

  // It's never made up, and it's left out only if there's none or a check's result wasn't a number.
  claim if result is some(reading) {
    @has_read(reading)
  } else {
    not @has_reading()
      or (@is_check() and any attempt in @attempts { attempt.state is :unreadable(_) })
  }

  // A failed check is never shown with a reading that's within its limits.
  claim if result is some(reading) { @vial.role.accepts(reading) == not @has_failed() }

  failure =
    @attempts.first_where(each => each.state.fails_check(@vial.role)) else return @first_heard
  if failure.state is :read(reading) { reading } else { none }
}

// Whether two of its attempts have readings that the report words differently.
pub fn Record.has_differing_readings(self) -> Bool {
  @attempts.any(first => @attempts.any(second => {
    first.state is :read(one) and second.state is :read(other) and not one.is_worded_like(other)
  }))
}

spec fn Record.has_read(self, reading: Reading) -> Bool {
  any attempt in @attempts { attempt.state == :read(reading) }
}

// Other modules' claims use the same words as their code, so a slip in one would change both. This
// says what each has to mean.
pub proof fn words_mean_what_they_say(record: Record, retries: Size) {
  spec role = record.vial.role
  spec attempts = record.attempts
  claim record.is_check() == (role is :blank(_) | :standard(_, _))
  claim record.is_standard() == (role is not (:sample | :blank(_)))
  claim record.is_injecting() == any attempt in attempts { attempt.state is :injecting(_) }
  claim record.is_awaited()
    == any attempt in attempts { attempt.state is :injecting(_) | :analyzing(_) }
  claim record.is_passed_check() == (role is not :sample and record.has_passed())
  claim record.has_reading() == any attempt in attempts { attempt.state is :read(_) }
  claim record.has_failed()
    == (role is not :sample and any attempt in attempts {
      attempt.state is :unreadable(_)
        or (attempt.state is :read(reading) and not role.accepts(reading))
    })

  claim record.has_result() == any attempt in attempts {
    attempt.state is :read(_) or (attempt.state is :unreadable(_) and role is not :sample)
  }

  claim record.needs_injection(retries) == (not record.has_result() and attempts.size < 1 + retries)
}

pub fn Record.begin_attempt(edit self, deadline: Duration) {
  claim @attempts == old @attempts + [Attempt { state: :injecting(deadline) }]

  @attempts.push(Attempt { state: :injecting(deadline) })
}

// Whether this news may take this attempt of the record's to the state `next`.
pub spec fn takes_in(
  record: Record,
  attempt: Attempt,
  news: News,
  next: State,
  due: Duration,
) -> Bool {
  was = attempt.state
  role = record.vial.role

  // A check's damaged result fails it along with a timeout or a fault, and does nothing else.
  if news is :damaged {
    is_late = was is :unconfirmed(_) | :trailing(_) | :overdue(_) | :faulted(_)
    return next == if is_late and role is not :sample { lost_result } else { was }
  }

  if attempt.is_damaged and news is :fault(_) and was is :injecting(_) | :analyzing(_) {
    return next == lost_result
  }

  match was {
    // The first result or fault is kept just as it came, even after a timeout.
    :injecting(_) | :unconfirmed(_) | :analyzing(_) | :trailing(_) | :overdue(_) => match news {
      :result(reading) => next == :read(reading)
      :garbled(text) => next == :unreadable(text)
      :fault(reason) => next == :faulted(reason)
      :injected if was is :unconfirmed(_) and record.is_passed_check() => next == :trailing(due)
      // Saying so twice doesn't put off the reading's deadline.
      :injected => next
        == if was is :injecting(_) | :unconfirmed(_) { :analyzing(due) } else { was }
      :damaged => next == was
    }
    // It then stands, unless a result fails a check that this attempt hadn't failed.
    :read(_) | :unreadable(_) | :faulted(_) => match news {
      _ if was.fails_check(role) => next == was
      :result(reading) if not role.accepts(reading) => next == :read(reading)
      :garbled(text) if role is not :sample => next == :unreadable(text)
      else => next == was
    }
  }
}

// Takes in news of the attempt at this index, and returns whether that changed anything.
pub fn Record.hear(edit self, at: Size, news: News, result_deadline: Duration) -> Bool {
  require at < @attempts.size
  spec was = (old @attempts)[at]
  claim @attempts.size == old @attempts.size

  // A reading outside a check's limits always fails it, however late it is.
  claim if news is :result(reading) and not @vial.role.accepts(reading) { @has_failed() }

  // So does a result that isn't a number.
  claim if news is :garbled(_) and @vial.role is not :sample { @has_failed() }

  // A check's damaged result is remembered, unless that attempt has had a proper one.
  claim @attempts[at].is_damaged
    == (was.is_damaged
      or (news is :damaged
        and @vial.role is not :sample
        and was.state is not (:read(_) | :unreadable(_))))

  // A check that hadn't failed does so only by a bad or a damaged result, and only a proper result
  // gives a reading.
  claim if @has_failed() and not (old self).has_failed() {
    news is :garbled(_)
      or (news is :result(reading) and not @vial.role.accepts(reading))
      or (@attempts[at].is_damaged and news is :damaged | :fault(_))
  }

  claim if @attempts[at].state is :read(reading) {
    news == :result(reading) or was.state == :read(reading)
  }

  claim @attempts == (old @attempts).with_item_at(at, @attempts[at])
  claim result == (self != old self)
  claim takes_in(old self, was, news, @attempts[at].state, result_deadline)

  next = @attempts[at].after(news, self, result_deadline)
  if next == @attempts[at] { return false }
  if @first_heard is none and next.state is :read(reading) { @first_heard = reading }
  @attempts[at] = next
  true
}

// What an attempt is at this time, if nothing is heard. It times out at its deadline, and no
// sooner. Its grace period is one more result timeout, which a trailing attempt has just had.
pub spec fn aged(attempt: Attempt, now: Duration, result_timeout: Duration) -> Attempt {
  state: State = match attempt.state {
    :injecting(time) | :analyzing(time) if now >= time and attempt.is_damaged => lost_result
    :injecting(time) if now >= time => :unconfirmed(time + result_timeout)
    :analyzing(time) if now >= time => :overdue(time + result_timeout)
    :trailing(time) if now >= time => :overdue(time)
    else => attempt.state
  }

  Attempt { ..attempt, state }
}

// Times out the attempt at this index if its deadline has come, and returns whether it did.
pub fn Record.expire(edit self, at: Size, now: Duration, result_timeout: Duration) -> Bool {
  require at < @attempts.size
  claim @attempts.size == old @attempts.size
  claim @attempts
    == (old @attempts).with_item_at(at, aged((old @attempts)[at], now, result_timeout))
  claim result == (@attempts[at].state != (old @attempts)[at].state)

  edit attempt = @attempts[at]
  attempt.state = match attempt.state {
    :injecting(deadline) | :analyzing(deadline) if deadline <= now and attempt.is_damaged =>
      lost_result
    :injecting(deadline) if deadline <= now => :unconfirmed(deadline + result_timeout)
    :analyzing(deadline) if deadline <= now => :overdue(deadline + result_timeout)
    :trailing(deadline) if deadline <= now => :overdue(deadline)
    else => return false
  }

  true
}

// When the next of this check's grace periods ends, of those that go past `time`.
pub fn Record.grace_end_after(self, time: Duration) -> Duration? {
  claim @keeps_run_open_at(time) == (@is_passed_check() and result is not none)
  claim every now: Duration {
    @has_grace_ending(time, now) == (result is some(end) and now >= end)
  }

  if not @is_check() { return none }
  @attempts
    .filter_map(each => if each.state is :unconfirmed(end) | :overdue(end) and time < end {
      some(end)
    } else {
      none
    })
    .min()
}

pub spec fn Record.has_grace_ending(self, after: Duration, now: Duration) -> Bool {
  @is_check() and any attempt in @attempts {
    attempt.state is :unconfirmed(end) | :overdue(end) and after < end <= now
  }
}

// Whether this is a passed check that's still in a grace period.
pub spec fn Record.keeps_run_open_at(self, now: Duration) -> Bool {
  @is_passed_check() and any attempt in @attempts {
    attempt.state is :unconfirmed(end) | :overdue(end) and now < end
  }
}
