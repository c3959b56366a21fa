import ./vials { Percent, Role }

fn reading(text: Str) -> Reading { Reading.parse(text) else panic("{text} was refused") }

test "the largest readings are taken, and nothing beyond them" {
  expect reading("9223372036854.775807").amount() == Amount.units(Int.max_value())
  expect reading("-9223372036854.775808").amount() == Amount.units(Int.min_value())
  beyond = each(
    "9223372036854.775808",
    "9223372036854.77580700000000000001",
    "-9223372036854.77580800000000000001",
    "9".repeat(4000),
    "1e99999999999999999999",
  )
  expect Reading.parse(beyond) is none
}

test "a reading that's next to nothing still isn't zero" {
  tiny = each("1e-1000", "1e-99999999999999999999", "0.{"0".repeat(4000)}1")
  speck = reading("{each("", "-")}{tiny}")
  expect Role.blank(0.000001).accepts(speck) and not Role.blank(0).accepts(speck)
  expect speck.amount() is none
}

test "zeros and exponents of any length don't change a reading's value" {
  expect reading(each("0e99999999999999999999", "-0.0e-1000")).amount() == 0
  zeros = "0".repeat(2000)
  ten = each("1e0001", "{zeros}10.{zeros}", "0.{zeros}1e2002", "1{zeros}e-1999")
  expect reading(ten).amount() == 10
}

test "whatever reads as an amount has the same value as a reading" (text: Text, amount: Amount) {
  expect reading(amount.text()).amount() == amount
  if Amount.read(text) is some(value) { expect reading(text).amount() == value }
}

test "a below-detection reading is a <, any spaces or tabs, and a limit above zero" {
  limit = each("0.01", "+.5", "5.E-17", "1e-1000", "9223372036854.775807")
  below = reading("<{each("", " ", "\t", " \t ")}{limit}")
  expect below.is_below_detection and below.written == limit
  expect not reading(limit).is_below_detection
}

test "nothing else with a < is a reading" {
  rest =
    each("", " ", "0", "0e5", "-0", "-1", "-1e-1000", "=0.01", "<0.01", " <0.01", "LOD", "1e99")
  expect Reading.parse("<{rest}") is none
  expect Reading.parse(each("ND", ">100", "0.01<", "<0.01 mg", "<\r0.01", "<\u{a0}0.01")) is none
}

test "a blank passes on a detection limit up to its tolerance, and no higher" {
  blank = Role.blank(0.05)
  expect blank.accepts(reading(each("<1e-1000", "<0.01", "<0.05")))
  expect not blank.accepts(reading(each("<0.05000000000000000001", "<0.1")))
  expect not Role.blank(0).accepts(reading("<1e-1000"))
}

test "a standard fails on any detection limit, even one that's within its tolerance" {
  standard = Role.standard(10, each(Percent(0), 5, 99.999999))
  expect not standard.accepts(reading(each("<0.01", "<9.5", "<10", "<10.5", "<100")))
}
