// Runs generated batches against an instrument that misbehaves at random, and judges the outcome
// from the instrument's side alone: by the order of its injections, and the readings that it sent.
import ./fixtures { limits, reading_of, run_of }
import ./schedule { Injection, Run }
import ./verdicts
import ./vials { Amount }

table Kind | letter: Str {
  sample   | "a"
  blank    | "B"
  standard | "S"
}

// What becomes of an injection. A late result comes after the timeout, and after a prompt retry's.
table Fate        | confirms: Duration | delay: Duration | is_bad: Bool {
  prompt          | 0s                 | 2m              | false
  slow            | 0s                 | 9m              | false
  late            | 0s                 | 13m             | false
  very_late       | 0s                 | 25m             | false
  bad             | 0s                 | 2m              | true
  late_bad        | 0s                 | 13m             | true
  last_bad        | 0s                 | 20m             | true
  fault           | forever            | forever         | false
  lost            | 0s                 | forever         | false
  ignored         | forever            | forever         | false
  unconfirmed_bad | forever            | 11m             | true
  tardy           | 2m                 | 4m              | false
  tardy_bad       | 8m                 | 18m             | true
  tardy_lost      | 8m                 | forever         | false
  damaged         | 0s                 | 2m              | false
  late_damaged    | 0s                 | 13m             | false
  bare_damaged    | forever            | 30s             | false
}

type Kinds = List<Kind> where it.size <= 8

// An injection as the instrument saw it.
data Shot {
  injection: Injection,
  kind: Kind,
  fate: Fate,
  began: Duration,
  was_confirmed: Bool = false,
  was_read: Bool = false,
  was_damaged: Bool = false,
}

// When the instrument next has something to say about it.
fn Shot.due(self) -> Duration {
  if @was_read or @was_damaged { return forever }
  @began + if @was_confirmed { @fate.delay } else { min(@fate.confirms, @fate.delay) }
}

// Until when, at the least, the run has to listen for it, if its check has passed.
fn Shot.grace_end(self) -> Duration {
  since = if not @was_confirmed {
    limits.inject_timeout
  } else if @fate.confirms > limits.inject_timeout {
    @fate.confirms
  } else {
    @fate.confirms + limits.result_timeout
  }

  @began + since + limits.result_timeout
}

// Plays the instrument until the run is over. Once the fates are used up, it behaves.
fn play(edit run: Run, kinds: [Kind], fates: [Fate]) -> List<Shot> {
  var shots = List<Shot>(), now = 0s
  for _ in 0..1000 {
    for edit shot in shots {
      if shot.due() > now { continue }
      if not shot.was_confirmed and shot.fate.confirms < shot.fate.delay {
        _ = run.hear(shot.injection, :injected, now)
        shot.was_confirmed = true
      } else if shot.fate is :damaged | :late_damaged | :bare_damaged {
        _ = run.hear(shot.injection, :damaged, now)
        shot.was_damaged = true
      } else {
        good = if shot.kind is :blank { Amount(0) } else { Amount(10) }
        reading = reading_of(if shot.fate.is_bad { 50 } else { good })
        _ = run.hear(shot.injection, :result(reading), now)
        shot.was_read = true
      }
    }

    _ = run.expire(now)
    run.observe(:first, now)
    if run.start_next(now) is some(injection) {
      expect not shots.any(shot => is_failure(shot))
      expect not shots.any(shot => shot.injection.index == injection.index and shot.was_read)
      fate = fates.get(shots.size) else Fate.prompt
      if fate is :fault { _ = run.hear(injection, :fault("jam"), now) }
      shots.push(Shot { injection, kind: kinds[injection.index], fate, began: now })
    } else if run.wake_time() is some(wake_time) {
      expect wake_time > now
      now = min(wake_time, shots.map(shot => shot.due()).min() else forever)
    } else {
      for shot in shots {
        if keeps_run_open(shots, shot) { expect now >= shot.grace_end() }
      }

      return shots
    }
  }

  panic("the run never ended")
}

// This instrument never sends a damaged result again.
fn is_failure(shot: Shot) -> Bool {
  shot.kind is not :sample and (shot.was_damaged or (shot.was_read and shot.fate.is_bad))
}

// Whether this is an unanswered injection of a check that passed by another.
fn keeps_run_open(shots: [Shot], shot: Shot) -> Bool {
  index = shot.injection.index
  shot.kind is not :sample
    and not shot.was_read
    and shot.fate is not :fault
    and was_read(shots, index)
    and not shots.any(other => other.injection.index == index and is_failure(other))
}

fn was_read(shots: [Shot], index: Int) -> Bool {
  shots.any(shot => shot.injection.index == index and shot.was_read)
}

// Whether the instrument injected a standard after this shot, and every check up to there was good.
fn is_vouched_for(shots: [Shot], at: Int) -> Bool {
  closing = shots[at..].first_where(shot => shot.kind is :standard) else return false
  shots.all(shot => {
    shot.kind is :sample
      or shot.injection.index > closing.injection.index
      or (was_read(shots, shot.injection.index) and not is_failure(shot))
  })
}

test "whatever the instrument does, the run ends, and its verdicts match what was injected" (
  middle: Kinds,
  fates: List<Fate>,
) {
  var kinds: List<Kind> = [:standard]
  kinds.extend(middle)
  kinds.push(:standard)
  var run = run_of(List.filled_by(kinds.size, i => "{kinds[i].letter}{i}").join(" "))
  shots = play(edit run, kinds, fates)
  judged = verdicts.judge(run.records)
  has_failure = shots.any(shot => is_failure(shot))

  for at, shot in shots {
    if shot.kind is not :sample { continue }
    verdict = judged[shot.injection.index]
    is_vouched = is_vouched_for(shots, at)
    expect (verdict is :valid) == (is_vouched and was_read(shots, shot.injection.index))
    expect (verdict is :invalid) == (has_failure and not is_vouched)
  }

  // Only a check can stop the run early, and a vial is given up only when its retries are spent.
  is_halted = has_failure
    or shots.any(shot => shot.kind is not :sample and not was_read(shots, shot.injection.index))
  for index, verdict in judged {
    attempts = shots.count(shot => shot.injection.index == index)
    expect attempts <= limits.retries + 1 and (verdict is :not_run) == (attempts == 0)
    if not is_halted {
      expect was_read(shots, index) or attempts == limits.retries + 1
    }
  }
}
