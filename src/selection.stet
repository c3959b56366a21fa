// Chooses the vials of a resumed run. A set is a whole unbroken stretch of checks in the batch, and
// `valid` has the positions of the samples that earlier runs found valid.
import ./vials { Vial, has_brackets }

// Returns the opening set, each outstanding sample, the nearest set with a standard on each side of
// that sample, and the blanks between those sets.
pub fn choose(batch: [Vial], valid: Set<Text>) -> List<Vial> {
  claim result == chosen_among(batch, valid, batch.size)

  // No valid sample is run again, and no other is left out.
  claim every vial in result { batch.has(vial) }
  claim every vial in batch {
    if vial.role is :sample { result.has(vial) == not valid.has(vial.position) }
  }

  // Each sample still has a standard on both sides.
  claim if has_brackets(batch) { has_brackets(result) }

  var chosen = List<Vial>()
  for at, vial in batch {
    if is_outstanding(vial, valid) or (vial.role.is_check() and is_needed(batch, valid, at)) {
      chosen.push(vial)
    }
  }

  proof brackets_are_kept(batch, valid, batch.size)
  chosen
}

// Those of the first `count` vials that are chosen, once each and in order.
spec fn chosen_among(batch: [Vial], valid: Set<Text>, count: Int) -> List<Vial> {
  require 0 <= count <= batch.size
  claim every vial in result {
    any at in 0..count { batch[at] == vial and is_chosen(batch, valid, at) }
  }

  claim every at in 0..count {
    if is_chosen(batch, valid, at) { result.has(batch[at]) }
  }

  if count == 0 { return [] }
  earlier = chosen_among(batch, valid, count - 1)
  if is_chosen(batch, valid, count - 1) { earlier + [batch[count - 1]] } else { earlier }
}

spec fn is_chosen(batch: [Vial], valid: Set<Text>, at: Int) -> Bool {
  require 0 <= at < batch.size

  if batch[at].role is :sample { return not valid.has(batch[at].position) }
  (every i in 0..at { batch[i].role is not :sample }) or any i, vial in batch {
    vial.role is :sample and not valid.has(vial.position) and not has_nearer_set(batch, at, i)
  }
}

// Whether another set's standard lies between this check and this sample.
spec fn has_nearer_set(batch: [Vial], check: Int, sample: Int) -> Bool {
  any standard, one in batch {
    one.role is :standard(_, _) and any gap, other in batch {
      other.role is :sample and (check < gap < standard < sample or sample < standard < gap < check)
    }
  }
}

// A sample that's been chosen has a standard before it, and one after it or still to be chosen.
proof fn brackets_are_kept(batch: [Vial], valid: Set<Text>, count: Int) {
  require 0 <= count <= batch.size

  spec chosen = chosen_among(batch, valid, count)
  claim if has_brackets(batch) {
    every i, vial in chosen {
      if vial.role is :sample {
        (any j in 0..i { chosen[j].role is :standard(_, _) })
          and ((any j in i + 1..chosen.size { chosen[j].role is :standard(_, _) })
            or any j in count..batch.size {
              batch[j].role is :standard(_, _) and is_chosen(batch, valid, j)
            })
      }
    }
  }

  if count > 0 and has_brackets(batch) {
    brackets_are_kept(batch, valid, count - 1)
    if batch[count - 1].role is :sample and is_chosen(batch, valid, count - 1) {
      left = batch[..count - 1].find_last_where(vial => vial.role is :standard(_, _)) else 0
      right = count + (batch[count..].find_where(vial => vial.role is :standard(_, _)) else 0)
      prove batch[left].role is :standard(_, _) and is_chosen(batch, valid, left)
      prove right < batch.size
        and batch[right].role is :standard(_, _)
        and is_chosen(batch, valid, right)
    }
  }
}

pub fn is_outstanding(vial: Vial, valid: Set<Text>) -> Bool {
  vial.role is :sample and not valid.has(vial.position)
}

// A check serves the samples on each side of its set, as far as the next standard.
fn is_needed(batch: [Vial], valid: Set<Text>, check: Size) -> Bool {
  require check < batch.size
  claim if batch[check].role is not :sample { result == is_chosen(batch, valid, check) }

  before = batch[..check]
  last_sample = before.find_last_where(vial => vial.role is :sample) else return true
  from = before[..last_sample].find_last_where(vial => vial.role is :standard(_, _)) else 0
  if before[from..].any(vial => is_outstanding(vial, valid)) { return true }

  next_sample = batch[check..].find_where(vial => vial.role is :sample) else return false
  after = batch[check + next_sample..]
  to = after.find_where(vial => vial.role is :standard(_, _)) else after.size
  after[..to].any(vial => is_outstanding(vial, valid))
}
