// Chooses the vials of a resumed run. A set is a whole unbroken stretch of checks in the batch, and
// `valid` has the positions of the samples that earlier runs found valid.
import ./vials { Vial }

// Returns the opening set, each outstanding sample, the nearest set with a standard on each side of
// that sample, and the blanks between those sets.
pub fn choose(batch: [Vial], valid: Set<Text>) -> List<Vial> {
  var chosen = List<Vial>()
  for at, vial in batch {
    if is_outstanding(vial, valid) or (vial.role.is_check() and is_needed(batch, valid, at)) {
      chosen.push(vial)
    }
  }

  chosen
}

pub fn is_outstanding(vial: Vial, valid: Set<Text>) -> Bool {
  vial.role is :sample and not valid.has(vial.position)
}

// A check serves the samples on each side of its set, as far as the next standard.
fn is_needed(batch: [Vial], valid: Set<Text>, check: Size) -> Bool {
  require check < batch.size

  before = batch[..check]
  last_sample = before.find_last_where(vial => vial.role is :sample) else return true
  from = before[..last_sample].find_last_where(vial => vial.role is :standard(_, _)) else 0
  if before[from..].any(vial => is_outstanding(vial, valid)) { return true }

  next_sample = batch[check..].find_where(vial => vial.role is :sample) else return false
  after = batch[check + next_sample..]
  to = after.find_where(vial => vial.role is :standard(_, _)) else after.size
  after[..to].any(vial => is_outstanding(vial, valid))
}
