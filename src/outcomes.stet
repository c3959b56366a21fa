// Whether a run has ended, and how it turned out.
import ./records { Record }
import ./verdicts
import ./vials { has_brackets }

pub type Stage = running | ended | interrupted | unreachable

// How a run that's no longer running turned out. The text names a check, as in "standard S2".
pub type Outcome =
  | complete
  | check_failed(Text)
  | interrupted
  | unreachable
  | check_unread(Text)
  | samples_unread

pub fn outcome_of(records: [Record], stage: Stage) -> Outcome {
  claim (result is :check_failed(_)) == records.any(record => record.has_failed())
  claim if result is :complete {
    every record in records { record.has_reading() and not record.has_failed() }
  }

  // A run that wasn't cut short is complete exactly when all of its verdicts are good.
  claim if has_brackets(records.map(record => record.vial)) {
    (result is :complete)
      == (stage is not (:interrupted | :unreachable)
        and every verdict in verdicts.judge(records) { verdict is :valid | :passed })
  }

  claim (result is :interrupted) == (stage is :interrupted and result is not :check_failed(_))
  claim (result is :unreachable) == (stage is :unreachable and result is not :check_failed(_))

  if records.first_where(each => each.has_failed()) is some(check) {
    return :check_failed(check.vial.title())
  }

  if stage is :interrupted { return :interrupted }
  if stage is :unreachable { return :unreachable }
  if records.first_where(each => each.is_check() and not each.has_passed()) is some(check) {
    return :check_unread(check.vial.title())
  }

  if records.all(each => each.has_reading()) { :complete } else { :samples_unread }
}

pub fn Outcome.describe(self) -> Text {
  match self {
    :complete => "the run is complete"
    :check_failed(check) => "{check} failed"
    :interrupted => "the run was interrupted"
    :unreachable => "the instrument couldn't be reached"
    :check_unread(check) => "{check} gave no reading"
    :samples_unread => "some samples gave no reading"
  }
}
