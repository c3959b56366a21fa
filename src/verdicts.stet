// Says what each vial's record amounts to, given the checks around it.
import ./records { Record }

pub type Verdict =
  | valid       // A sample with a reading, between standards that passed.
  | invalid     // A sample that a failed check casts doubt on.
  | unverified  // A vial with a reading, whose check didn't finish.
  | passed
  | failed
  | no_reading
  | not_run

// Whether the vial at this index is a standard that passed, as did every check before it.
spec fn vouches(records: [Record], at: Int) -> Bool {
  0 <= at < records.size and records[at].is_standard() and every i in 0..=at {
    if records[i].is_check() { records[i].has_passed() }
  }
}

spec fn is_bracketed(records: [Record], at: Int) -> Bool {
  (any i in 0..at { vouches(records, i) }) and any i in at + 1..records.size { vouches(records, i) }
}

// Returns a verdict for each record, as it would be if the run ended now.
pub fn judge(records: [Record]) -> List<Verdict> {
  claim result.size == records.size

  // A sample is valid exactly when it has a reading, and passing standards on both sides.
  claim every i, record in records {
    (result[i] is :valid)
      == (not record.is_check() and record.has_reading() and is_bracketed(records, i))
  }

  // When a check fails, each sample that was tried since the last passing standard is invalid.
  claim every i, record in records {
    (result[i] is :invalid)
      == (not record.is_check()
        and record.attempts.size > 0
        and records.any(other => other.has_failed())
        and not any j in i + 1..records.size { vouches(records, j) })
  }

  // Each of the other verdicts is given exactly when it's true.
  claim every i, record in records {
    was_tried = record.attempts.size > 0
    (result[i] is :not_run) == not was_tried
      and (result[i] is :passed) == (record.is_check() and record.has_passed())
      and (result[i] is :failed) == record.has_failed()
      and (result[i] is :no_reading)
        == (was_tried and not record.has_reading() and result[i] is not (:failed | :invalid))
      and (result[i] is :unverified)
        == (record.has_reading() and result[i] is not (:valid | :invalid | :passed | :failed))
  }

  // A failure is never hidden behind a good verdict: no sample after it is valid.
  claim every i in 0..records.size {
    every j in i + 1..records.size { not (result[i] is :failed and result[j] is :valid) }
  }

  // A reader can confirm a valid sample from the report alone.
  claim every i in 0..records.size {
    if result[i] is :valid {
      (any j in 0..i { records[j].is_standard() and result[j] is :passed })
        and any j in i + 1..records.size { records[j].is_standard() and result[j] is :passed }
    }
  }

  // Nobody is told to trust a sample that came after a reading which was out of tolerance, or whose
  // next standard had one.
  claim every i in 0..records.size {
    every j, check in records {
      if result[i] is :valid and (every k in i..j { not records[k].is_standard() }) {
        every attempt in check.attempts {
          if attempt.state is :read(reading) { check.vial.role.accepts(reading) }
        }
      }
    }
  }

  // The checks are good up to the first one that hasn't passed, and the standards there vouch for
  // the samples between them.
  first_doubt = records.find_where(each => each.is_check() and not each.has_passed())
  good = records[..first_doubt else records.size]
  opening = good.find_where(each => each.is_standard()) else 0
  closing = good.find_last_where(each => each.is_standard()) else 0
  has_failure = records.any(each => each.has_failed())

  List.filled_by(records.size, i => {
    record = records[i]
    is_closed = i < closing
    if record.attempts.is_empty() {
      Verdict.not_run
    } else if record.is_check() {
      judge_check(record)
    } else if has_failure and not is_closed {
      :invalid
    } else if not record.has_reading() {
      :no_reading
    } else if opening < i and is_closed {
      :valid
    } else {
      :unverified
    }
  })
}

fn judge_check(record: Record) -> Verdict {
  if record.has_failed() { return :failed }
  if record.has_passed() { return :passed }
  if record.has_reading() { :unverified } else { :no_reading }
}
