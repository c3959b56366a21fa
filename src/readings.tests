import ./vials { Role }

fn reading(text: Str) -> Reading { Reading.parse(text) else panic("{text} was refused") }

test "the largest readings are taken, and nothing beyond them" {
  expect reading("9223372036854.775807").amount() == Amount.units(Int.max_value())
  expect reading("-9223372036854.775808").amount() == Amount.units(Int.min_value())
  beyond = each(
    "9223372036854.775808",
    "9223372036854.77580700000000000001",
    "-9223372036854.77580800000000000001",
    "9".repeat(4000),
    "1e99999999999999999999",
  )
  expect Reading.parse(beyond) is none
}

test "a reading that's next to nothing still isn't zero" {
  tiny = each("1e-1000", "1e-99999999999999999999", "0.{"0".repeat(4000)}1")
  speck = reading("{each("", "-")}{tiny}")
  expect Role.blank(0.000001).accepts(speck) and not Role.blank(0).accepts(speck)
  expect speck.amount() is none
}

test "zeros and exponents of any length don't change a reading's value" {
  expect reading(each("0e99999999999999999999", "-0.0e-1000")).amount() == 0
  zeros = "0".repeat(2000)
  ten = each("1e0001", "{zeros}10.{zeros}", "0.{zeros}1e2002", "1{zeros}e-1999")
  expect reading(ten).amount() == 10
}

test "whatever reads as an amount has the same value as a reading" (text: Text, amount: Amount) {
  expect reading(amount.text()).amount() == amount
  if Amount.read(text) is some(value) { expect reading(text).amount() == value }
}
