// The numbers that the instrument sends, which can have any number of decimal places.
import decimal
import ./vials { Amount }

// A count of steps of 10^-14. A limit is an amount times a percentage, so it has at most 14 places,
// and is always a whole number of steps.
pub type Steps = i128

const step_places = 14
const steps_per_unit = 100_000_000  // An Amount's unit is a millionth.

pub fn steps_in(amount: Amount) -> Steps { i128(amount.units) * steps_per_unit }

// A reading has the range of an Amount.
const lowest = steps_in(Amount.units(Int.min_value()))
const highest = steps_in(Amount.units(Int.max_value()))

// `floor` and `ceiling` are the nearest steps on each side, and are equal if it's right on one. No
// limit lies between them, so they settle a comparison just as all of its digits would.
pub type Reading {
  pub readonly written: Text,
  pub readonly floor: Steps,
  pub readonly ceiling: Steps,
}

// Returns none if the text isn't a number, or is too large.
pub fn Reading.parse(text: Str) -> Reading? {
  number = try decimal.split(text)
  (digits, scale) = number.significant()
  (below, above) = try nearest_steps(digits, scale + step_places)
  (floor, ceiling) = if number.is_negative { (-above, -below) } else { (below, above) }
  if floor < lowest or ceiling > highest { return none }
  Reading { written: text, floor, ceiling }
}

// The whole numbers on each side of digits × 10^shift, or none if it's too large for a reading.
fn nearest_steps(digits: [u8], shift: Int) -> (Steps, Steps)? {
  whole_digits = max(digits.size + shift, 0)
  var below: Steps = 0
  for at in 0..whole_digits {
    below = below * 10 + if at < digits.size { i128(digits[at] - '0') } else { 0 }
    if below > -lowest { return none }
  }

  has_fraction = digits[min(whole_digits, digits.size)..].any(digit => digit != '0')
  (below, if has_fraction { below + 1 } else { below })
}

pub fn Reading.is_within(self, low: Steps, high: Steps) -> Bool {
  low <= @floor and @ceiling <= high
}

// Returns none if it needs more than six places.
pub fn Reading.amount(self) -> Amount? {
  if @floor != @ceiling or @floor % steps_per_unit != 0 { return none }
  Amount.units(Int(@floor / steps_per_unit))
}
