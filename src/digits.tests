// Sends numbers of any length and spelling, at and around the limits, and follows each from the
// instrument's line to the report. The right answer is worked out in whole numbers of any size.
// Each is also sent after a `<`, as a detection limit.
import big { Integer }
import csv
import ./fixtures { connected_run, inject }
import ./protocol
import ./report
import ./vials { Amount, Percent, Role, Vial }

// The model counts in units of 10^-places.
const places = 60

fn power(n: Size) -> Integer { Integer.from_int(10).pow(n) }
fn exactly(amount: Amount) -> Integer { Integer.from_int(amount.units).mul(power(places - 6)) }

fn is_between(number: Integer, low: Integer, high: Integer) -> Bool {
  low.compare(number) <= 0 and number.compare(high) <= 0
}

// The lowest and highest numbers that are readings at all.
fn range_of_readings() -> (Integer, Integer) {
  (exactly(Amount.units(Int.min_value())), exactly(Amount.units(Int.max_value())))
}

fn limits_of(role: Role) -> (Integer, Integer) {
  match role {
    :sample => range_of_readings()
    :blank(limit) => (exactly(limit).neg(), exactly(limit))
    :standard(expected, tolerance) => {
      margin = Integer.from_int(expected.units).mul_int(tolerance.units).mul(power(places - 14))
      (exactly(expected).sub(margin), exactly(expected).add(margin))
    }
  }
}

type Exponent = Int where -70 <= it <= 70

data Spelling {
  exponent: Exponent? = none,
  has_plus: Bool = false,
  has_capital: Bool = false,
  has_zeros: Bool = false,       // as in 5.000
  has_bare_point: Bool = false,  // as in 5. and .5
}

fn spell(number: Integer, spelling: Spelling) -> Text {
  after_point = places + (spelling.exponent else 0)
  digits = number.abs().decimal().pad_start(max(after_point, 0) + 1, '0')
    + "0".repeat(max(-after_point, 0))
  point = digits.size - max(after_point, 0)
  var text = "{digits[..point]}.{digits[point..]}"
  while text.ends_with("0") and not spelling.has_zeros { _ = text.pop() }
  if text.ends_with(".") and not spelling.has_bare_point { _ = text.pop() }
  if text.starts_with("0.") and text != "0." and spelling.has_bare_point { text = text[1..] }

  sign = if number.negative { "-" } else if spelling.has_plus { "+" } else { "" }
  letter = if spelling.has_capital { "E" } else { "e" }
  "{sign}{text}{spelling.exponent.map(exponent => "{letter}{exponent}") else ""}"
}

fn expect_exact(role: Role, number: Integer, spelling: Spelling, is_below: Bool) {
  mark = if is_below { "<" } else { "" }
  sent = mark + spell(number, spelling)
  var run = connected_run([Vial { position: "1", name: "", role }])
  injection = inject(edit run, "1")
  reply = protocol.parse_reply("ab", "RESULT ab-1-1 {sent}") else panic("it's a reply")
  expect run.hear(injection, reply.news, 0s)
  [_, _, _, status, reading, _, _, history] =
    csv.rows(report.contents(run.records, :ended, none), ',')[1] else panic("a row has eight cells")

  (lowest, highest) = range_of_readings()
  zero = exactly(0)
  if not is_between(number, lowest, highest) or (is_below and number.compare(zero) <= 0) {
    expect reading == "" and history == "not a number ({sent})"
    expect status == if role is :sample { "no_reading" } else { "failed" }
    return
  }

  plain = mark + spell(number, Spelling {})
  shown = if (plain.cut('.').1 else "").size > 6 { sent } else { plain }
  expect reading == shown and history == "read {shown}"
  expect run.start_next(1h) is none

  (low, high) = limits_of(role)
  is_good = is_between(number, low, high) and (not is_below or is_between(zero, low, high))
  verdict = if is_good { "passed" } else { "failed" }
  expect status == if role is :sample { "unverified" } else { verdict }
}

type Positive = Amount where it > 0
type Tolerance = Percent where 0 <= it < 100
type Place = Int where 0 <= it <= places

test "a number is judged on all of its digits, and reported with its value unchanged" (
  amount: Positive,
  tolerance: Tolerance,
  offset: Int,
  place: Place,
  spelling: Spelling,
) {
  roles: List<Role> = [:sample, :blank(0), :blank(amount), :standard(amount, tolerance)]
  for role in roles {
    (low, high) = limits_of(role)
    for limit in [low, high] {
      for nudge in [-1, 0, 1, offset] {
        number = limit.add(power(places - place).mul_int(nudge))
        for is_below in [false, true] { expect_exact(role, number, spelling, is_below) }
      }
    }
  }
}
