import ./fixtures { reading_of }

test "a standard's limits are exact, and a reading right on one passes" {
  standard = Role.standard(0.3, 10)
  expect standard.accepts(reading_of(0.27))
    and standard.accepts(reading_of(0.3))
    and standard.accepts(reading_of(0.33))
  expect not standard.accepts(reading_of(0.269999)) and not standard.accepts(reading_of(0.330001))
  expect not standard.accepts(reading_of(-0.3))
}

test "a blank has to be near zero on either side" {
  blank = Role.blank(0.05)
  expect blank.accepts(reading_of(0))
    and blank.accepts(reading_of(0.05))
    and blank.accepts(reading_of(-0.05))
  expect not blank.accepts(reading_of(0.050001)) and not blank.accepts(reading_of(-0.050001))
}

test "the wildest readings fail a check, and don't overflow" {
  wild = reading_of(Amount.units(each(Int.min_value(), Int.max_value())))
  expect not Role.standard(100, 5).accepts(wild) and not Role.blank(1).accepts(wild)
  expect Role.sample.accepts(wild)
}
