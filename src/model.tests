// Runs generated batches against an instrument that misbehaves at random, and judges the outcome
// from the instrument's side alone: by the order of its injections, and the readings that it sent.
import ./fixtures { limits, reading_of, run_of }
import ./schedule { Injection, Run }
import ./verdicts
import ./vials { Amount }

table Kind | letter: Str {
  sample   | "a"
  blank    | "B"
  standard | "S"
}

// What becomes of an injection. A late result comes after the timeout, and after a prompt retry's.
table Fate  | delay: Duration | is_bad: Bool {
  prompt    | 2m              | false
  slow      | 9m              | false
  late      | 13m             | false
  very_late | 25m             | false
  bad       | 2m              | true
  late_bad  | 13m             | true
  fault     | 0s              | false
  lost      | 0s              | false
  ignored   | 0s              | false
}

type Kinds = List<Kind> where it.size <= 8

// An injection as the instrument saw it. `due` is when its result is to be sent.
data Shot { injection: Injection, kind: Kind, is_bad: Bool, due: Duration?, was_read: Bool = false }

// Plays the instrument until the run is over. Once the fates are used up, it behaves.
fn play(edit run: Run, kinds: [Kind], fates: [Fate]) -> List<Shot> {
  var shots = List<Shot>(), now = 0s
  for _ in 0..1000 {
    for edit shot in shots {
      if shot.due is some(due) and due <= now {
        good = if shot.kind is :blank { Amount(0) } else { Amount(10) }
        _ = run.hear(shot.injection, :result(reading_of(if shot.is_bad { 50 } else { good })), now)
        shot.due = none
        shot.was_read = true
      }
    }

    _ = run.expire(now)
    if run.start_next(now) is some(injection) {
      expect not shots.any(shot => is_failure(shot))
      expect not shots.any(shot => shot.injection.index == injection.index and shot.was_read)
      fate = fates.get(shots.size) else Fate.prompt
      if fate is not :ignored {
        _ = run.hear(injection, if fate is :fault { :fault("jam") } else { :injected }, now)
      }

      due = if fate.delay > 0s { some(now + fate.delay) } else { none }
      shots.push(Shot { injection, kind: kinds[injection.index], is_bad: fate.is_bad, due })
    } else {
      wake_time = run.wake_time() else return shots
      expect wake_time > now
      now = min(wake_time, shots.filter_map(shot => shot.due).min() else forever)
    }
  }

  panic("the run never ended")
}

fn is_failure(shot: Shot) -> Bool { shot.kind is not :sample and shot.was_read and shot.is_bad }

fn was_read(shots: [Shot], index: Int) -> Bool {
  shots.any(shot => shot.injection.index == index and shot.was_read)
}

// Whether the instrument injected a standard after this shot, and every check up to there was good.
fn is_vouched_for(shots: [Shot], at: Int) -> Bool {
  closing = shots[at..].first_where(shot => shot.kind is :standard) else return false
  shots.all(shot => {
    shot.kind is :sample
      or shot.injection.index > closing.injection.index
      or (was_read(shots, shot.injection.index) and not is_failure(shot))
  })
}

test "whatever the instrument does, the run ends, and its verdicts match what was injected" (
  middle: Kinds,
  fates: List<Fate>,
) {
  var kinds: List<Kind> = [:standard]
  kinds.extend(middle)
  kinds.push(:standard)
  var run = run_of(List.filled_by(kinds.size, i => "{kinds[i].letter}{i}").join(" "))
  shots = play(edit run, kinds, fates)
  judged = verdicts.judge(run.records)
  has_failure = shots.any(shot => is_failure(shot))

  for at, shot in shots {
    if shot.kind is not :sample { continue }
    verdict = judged[shot.injection.index]
    is_vouched = is_vouched_for(shots, at)
    expect (verdict is :valid) == (is_vouched and was_read(shots, shot.injection.index))
    expect (verdict is :invalid) == (has_failure and not is_vouched)
  }

  // Only a check can stop the run early, and a vial is given up only when its retries are spent.
  is_halted = has_failure
    or shots.any(shot => shot.kind is not :sample and not was_read(shots, shot.injection.index))
  for index, verdict in judged {
    attempts = shots.count(shot => shot.injection.index == index)
    expect attempts <= limits.retries + 1 and (verdict is :not_run) == (attempts == 0)
    if not is_halted {
      expect was_read(shots, index) or attempts == limits.retries + 1
    }
  }
}
