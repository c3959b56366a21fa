test "no spelling of a number is marked as a formula" {
  sign = each("", "+", "-")
  digits = each("5", "5.", ".5", "5.5", "000.1234567", "1234567890123.4567890123456789")
  exponent = each("", "e-17", "E-17", "e+00", "E+1", "e0", "e-1000", "e-99999999999999999999")
  number = "{sign}{digits}{exponent}"
  expect csv.rows(write([["a", number]], 1), ',') == [["a", number]]
}

test "each number loses its mark, and no other cell changes" (labels: List<Text>) {
  var table: List<List<Text>> = [["two\n\nlines", "-5.e-17", "valid\",\"'-5.e-17"]]
  for k, label in labels {
    table.push([label, if k % 2 == 0 { "-{k}.e-17" } else { "{k}" }, "-{k}.e-17"])
  }

  var expected = csv.rows(write_rows(table, adds_marks: true), ',')
  for k, row in table { expected[k][1] = row[1] }
  expect csv.rows(write(table, 1), ',') == expected
}

test "an unmarked number keeps its quotes, which stop it from joining the next cell" {
  expect write([["=a.exe", "-5.e-17", "b"]], 1) == "\"'=a.exe\",\"-5.e-17\",\"b\"\n"
}

test "a sheet that's read and written again is the same, down to its quotes" (labels: List<Text>) {
  var table: List<List<Text>> = [["=North, \"µ\"", "-5.e-17", "a;-5"]]
  for label in labels { table.push([label, "1", "'={label}"]) }
  text = write(table, 1)
  expect write_again(csv.rows(text, ','), 1) == text
}

test "a cell that was typed in by hand neither gains a mark nor loses one" (label: Text) {
  cell = each(label, "={label}", "'-5.e-17", "'=a.exe")
  table: List<List<Text>> = [["'=a", "1"], [cell, cell]]
  expect csv.rows(write_again(table, 1), ',') == table
}
