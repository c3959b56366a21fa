// The readings that the instrument sends: a number with any number of decimal places, or `<` and a
// detection limit.
import decimal
import ./lines { blanks }
import ./vials { Amount }

// A count of steps of 10^-14. A limit is an amount times a percentage, so it has at most 14 places,
// and is always a whole number of steps.
pub type Steps = i128

const step_places = 14
const steps_per_unit = 100_000_000  // An Amount's unit is a millionth.

pub fn steps_in(amount: Amount) -> Steps { i128(amount.units) * steps_per_unit }

// A reading has the range of an Amount.
const lowest = steps_in(Amount.units(Int.min_value()))
const highest = steps_in(Amount.units(Int.max_value()))

// `floor` and `ceiling` are the nearest steps on each side, and are equal if it's right on one. No
// limit lies between them, so they settle a comparison just as all of its digits would.
pub type Reading {
  pub readonly written: Text,
  pub readonly floor: Steps,
  pub readonly ceiling: Steps,
  // If so, that number is a detection limit, and the concentration is from zero to just under it.
  pub readonly is_below_detection: Bool = false,
}

// Whether a number, with all of its digits, is from `low` to `high` steps.
spec fn lies_within(number: decimal.Written, low: Int, high: Int) -> Bool {
  (digits, scale) = number.significant()
  magnitude = numerator(digits, scale + 14)
  signed = if number.is_negative { -magnitude } else { magnitude }
  low * denominator(scale + 14) <= signed <= high * denominator(scale + 14)
}

// These give digits × 10^shift as a fraction.
spec fn numerator(digits: [u8], shift: Int) -> Int {
  value_of_digits(digits, 10) * 10.power(max(shift, 0))
}

spec fn denominator(shift: Int) -> Int { 10.power(max(-shift, 0)) }

// The part of a result that has to be a number.
spec fn number_in(sent: Str) -> Str {
  if sent.strip_prefix("<") is some(rest) { rest.trim_start_chars(blanks) } else { sent }
}

// Whether every concentration that a result allows is from `low` to `high` steps. After a `<`,
// those go from zero up to its number.
pub spec fn allows_only(sent: Str, low: Int, high: Int) -> Bool {
  decimal.split(number_in(sent)) is some(number)
    and lies_within(number, low, high)
    and (low <= 0 or not sent.starts_with("<"))
}

// Returns none unless the text is a number, or a `<` and a number above zero.
pub fn Reading.parse(text: Str) -> Reading? {
  claim (result is not none)
    == (decimal.split(number_in(text)) is some(number)
      and lies_within(number, Int.min_value() * 100_000_000, Int.max_value() * 100_000_000)
      and not (text.starts_with("<") and lies_within(number, Int.min_value() * 100_000_000, 0)))

  // A detection limit is never taken for a measured amount, nor the other way around. Apart from
  // that, it's kept just as any number is.
  claim if result is some(reading) {
    parse_number(number_in(text)) is some(number)
      and reading == Reading { ..number, is_below_detection: text.starts_with("<") }
  }

  claim if result is some(reading) {
    every low: Steps {
      every high: Steps { reading.is_within(low, high) == allows_only(text, low, high) }
    }
  }

  rest = text.strip_prefix("<") else return parse_number(text)
  limit = try parse_number(rest.trim_start_chars(blanks))
  if limit.ceiling <= 0 { return none }
  Reading { ..limit, is_below_detection: true }
}

// Returns none if the text isn't a number, or is too large.
fn parse_number(text: Str) -> Reading? {
  // Every number in the range is a reading, however many digits it has.
  claim (result is not none)
    == (decimal.split(text) is some(number)
      and lies_within(number, Int.min_value() * 100_000_000, Int.max_value() * 100_000_000))

  // Rounding to steps never moves it across a limit.
  claim if result is some(reading) and decimal.split(text) is some(number) {
    reading.written == text and every low: Steps {
      every high: Steps {
        reading.is_within(low, high) == lies_within(number, low, high)
      }
    }
  }

  number = try decimal.split(text)
  (digits, scale) = number.significant()
  (below, above) = try nearest_steps(digits, scale + step_places)
  (floor, ceiling) = if number.is_negative { (-above, -below) } else { (below, above) }
  if floor < lowest or ceiling > highest { return none }
  Reading { written: text, floor, ceiling }
}

// The whole numbers on each side of digits × 10^shift, or none if it's too large for a reading.
fn nearest_steps(digits: [u8], shift: Int) -> (Steps, Steps)? {
  require every digit in digits { '0' <= digit <= '9' }
  claim if result is some((below, above)) {
    below * denominator(shift) <= numerator(digits, shift) < (below + 1) * denominator(shift)
      and (above - 1) * denominator(shift) < numerator(digits, shift) <= above * denominator(shift)
  } else {
    numerator(digits, shift) > -lowest * denominator(shift)
  }

  whole_digits = max(digits.size + shift, 0)
  var below: Steps = 0
  for at in 0..whole_digits {
    invariant below == leading(digits, at)

    below = below * 10 + if at < digits.size { i128(digits[at] - '0') } else { 0 }
    if below > -lowest {
      proof leading_grows(digits, at + 1, whole_digits)
      proof cut_at_point(digits, shift)
      return none
    }
  }

  proof cut_at_point(digits, shift)  // The digits that are left come to less than one step.
  has_fraction = digits[min(whole_digits, digits.size)..].any(digit => digit != '0')
  (below, if has_fraction { below + 1 } else { below })
}

// The value of the first `count` digits, with zeros after the last.
spec fn leading(digits: [u8], count: Int) -> Int {
  claim result >= 0

  if count <= 0 { return 0 }
  leading(digits, count - 1) * 10
    + if count <= digits.size { digit_of(digits[count - 1]) } else { 0 }
}

proof fn leading_grows(digits: [u8], fewer: Int, more: Int) {
  require fewer <= more
  claim leading(digits, fewer) <= leading(digits, more)
}

proof fn leading_value(digits: [u8], count: Int) {
  require count >= 0
  claim leading(digits, count) == numerator(digits[..min(count, digits.size)], count - digits.size)

  if count > 0 { leading_value(digits, count - 1) }
}

// The last `count` digits add less than one to the rest, and add nothing only if they're zeros.
proof fn drop_digits(digits: [u8], count: Int) {
  require count >= 0, every digit in digits { '0' <= digit <= '9' }
  claim {
    kept = max(digits.size - count, 0)
    rest = value_of_digits(digits, 10) - value_of_digits(digits[..kept], 10) * 10.power(count)
    0 <= rest < 10.power(count) and (rest == 0) == every i in kept..digits.size { digits[i] == '0' }
  }

  if count > 0 and digits.size > 0 { drop_digits(digits[..digits.size - 1], count - 1) }
}

// The digits before the point give the whole part, and the others say whether there's a fraction.
proof fn cut_at_point(digits: [u8], shift: Int) {
  require every digit in digits { '0' <= digit <= '9' }
  claim {
    point = max(digits.size + shift, 0)
    rest = numerator(digits, shift) - leading(digits, point) * denominator(shift)
    0 <= rest < denominator(shift)
      and (rest == 0) == every i in point..digits.size { digits[i] == '0' }
  }

  leading_value(digits, max(digits.size + shift, 0))
  drop_digits(digits, max(-shift, 0))
}

// Whether every concentration that it allows is from `low` to `high`.
pub fn Reading.is_within(self, low: Steps, high: Steps) -> Bool {
  least = if @is_below_detection { 0 } else { @floor }
  low <= least and @ceiling <= high
}

// Its number, which may be a detection limit. Returns none if that needs more than six places.
pub fn Reading.amount(self) -> Amount? {
  claim if result is some(amount) { @floor == amount.units * 100_000_000 == @ceiling }

  if @floor != @ceiling or @floor % steps_per_unit != 0 { return none }
  Amount.units(Int(@floor / steps_per_unit))
}

// Whether the report words both the same. It gives an amount in plain form, however that was sent.
pub fn Reading.is_worded_like(self, other: Reading) -> Bool {
  amount = @amount() else return self == other
  other.amount() == amount and other.is_below_detection == @is_below_detection
}
