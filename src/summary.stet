// The line that's printed when a run ends.
import ./outcomes { Stage, outcome_of }
import ./records { Record }
import ./report { Resumption }
import ./verdicts { Verdict }

// Such as "standard S2 failed: 2 invalid, 1 passed, 1 failed".
pub fn summarize(records: [Record], stage: Stage, resumption: Resumption?) -> Text {
  judged = verdicts.judge(records)
  counts = Verdict.all
    .filter(verdict => judged.has(verdict))
    .map(verdict => "{judged.count(each => each == verdict)} {verdict.name}")
  own = "{outcome_of(records, stage).describe()}: {counts.join(", ")}"
  earlier = resumption?.earlier_valid else return own

  // Each of the batch's samples is either valid already or in this run.
  valid = earlier + judged.count(verdict => verdict is :valid)
  samples = earlier + records.count(record => not record.is_check())
  "{own}; {valid} of {samples} samples valid in all"
}
