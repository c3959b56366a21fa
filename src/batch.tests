const header = "vial,kind,name,expected,tolerance\n"

fn refusal(rows: Str) -> Text {
  _ = parse("{header}{rows}") catch e { return e.message }
  "accepted"
}

test "a batch is read in order" {
  rows = "B1,blank,Water,,0.05\r\nS1, standard, Low, 10, 2.5%\nA1,sample,\"Well, deep\",,\n"
  expect parse("{header}{rows}S2,standard,,50,5%") == [
    Vial { position: "B1", name: "Water", role: :blank(0.05) },
    Vial { position: "S1", name: "Low", role: :standard(10, 2.5) },
    Vial { position: "A1", name: "Well, deep", role: :sample },
    Vial { position: "S2", name: "", role: :standard(50, 5) },
  ]
}

test "each sample needs a standard on both sides, and a blank won't do" {
  expect refusal("B,blank,,,1\nA,sample,,,\nS,standard,,1,5%")
    == "the sample in vial A has no standard before it"
  expect refusal("S,standard,,1,5%\nA,sample,,,\nB,blank,,,1")
    == "the sample in vial A has no standard after it"
  expect refusal("S,standard,,1,5%\nB,blank,,0,1") == "accepted"
  expect refusal("") == "the batch has no vials"
}

test "limits that make no sense are refused" {
  (row, problem) = each(
    ("A,sample,,10,5%", BadLimits.sample_limits),
    ("B,blank,,1,0.05", BadLimits.blank_expected),
    ("B,blank,,,", BadLimits.blank_tolerance),
    ("B,blank,,,5%", BadLimits.blank_tolerance),
    ("B,blank,,,-1", BadLimits.blank_tolerance),
    ("B,blank,,,<0.05", BadLimits.blank_tolerance),
    ("B,blank,,<0.01,0.05", BadLimits.blank_expected),
    ("S,standard,,<10,5%", BadLimits.concentration),
    ("S,standard,,10,<5%", BadLimits.percentage),
    ("S,standard,,,5%", BadLimits.concentration),
    ("S,standard,,0,5%", BadLimits.concentration),
    ("S,standard,,10,5", BadLimits.percentage),
    ("S,standard,,10,-5%", BadLimits.percentage),
    ("S,standard,,10,100%", BadLimits.percentage),
  )
  expect refusal(row) == "line 2: {problem.message}"
}

test "a position is listed once, and can't smuggle in a command" {
  expect refusal("B,blank,,,1\nB,blank,,,1") == "line 3: vial B is listed twice"
  position = each("", "B 1", "B\tINJECT")
  expect refusal("{position},blank,,,1").contains("has to be one word of printable ASCII")
  expect refusal("\"B\nINJECT 1 A\",blank,,,1") == "line 2: a cell has a line break in it"
}

test "a row that isn't a vial is refused with its line" {
  expect refusal(each("B,rinse,,,1", "B,blank", "\"B")).contains("line 2")
}

test "a line break in a cell is refused, with the line where its row begins" {
  (text, line) = each(
    (
      "{header.trim()},client\nS,standard,,1,5%,\nA,sample,,,,\nB,sample,,,,\"\nC,sample,,,,\"\nT,standard,,1,5%,\n",
      4,
    ),
    ("{header}S1,standard,,1,5%\nW1,sample,\"North\rwell\",,\nS2,standard,,1,5%\n", 3),
  )
  expect parse(text) fails BadBatch { message: "line {line}: a cell has a line break in it" }
}

test "a line break is named even if it leaves its row malformed" {
  next_row = each("B2,blank,,\",1", "B2,blank,\"Well, deep\",,1")
  expect refusal("\nB1,blank,\",,1\n{next_row}") == "line 3: a cell has a line break in it"
}

test "commas and quotes in names are still taken" {
  rows = "S1,standard,,1,5%\r\nW1,sample,\"North, 6\"\" pipe\",,\r\nW2,sample,\"\"\"\",,\r\n"
  batch = parse("{header.trim()}\r\n{rows}S2,standard,,1,5%\r\n")
  expect batch.map(vial => copy vial.name) == ["", "North, 6\" pipe", "\"", ""]
}

table Cell     | written: Str    | has_break: Bool {
  plain        | "North"         | false
  quoted       | `"6"" pipe, N"` | false
  ditto        | `"`             | false
  quoted_lf    | "\"a\nb\""      | true
  quoted_crlf  | "\"a\r\nb\""    | true
  quoted_cr    | "\"a\rb\""      | true
  only_a_break | "\"\n\""        | true
  bare_cr      | "a\rb"          | true
}

// A row's name, and its cell in a column that the program doesn't use.
data Typed { name: Cell?, client: Cell? }

type TypedRows = List<Typed> where 1 <= it.size <= 5

test "whatever is typed in its cells, an accepted batch has a vial for each line" (
  heading: Cell?,
  rows: TypedRows,
  is_crlf: Bool,
) {
  var lines: List<Text> = ["{header.trim()},{heading?.written else "client"}"]
  var cells: List<List<Cell?>> = [[heading]]
  for at, row in rows {
    lines.push("B{at},blank,{row.name?.written else ""},,1,{row.client?.written else ""}")
    cells.push([row.name, row.client])
  }

  has_ditto = cells.any(row => row.has(:ditto))
  first_break = cells.find_where(row => row.any(cell => cell?.has_break == true))
  batch = parse(lines.join(if is_crlf { "\r\n" } else { "\n" })) catch e {
    expect has_ditto
      or (first_break is some(at) and e.message == "line {at + 1}: a cell has a line break in it")
    return
  }

  expect batch.size == rows.size and first_break is none
}
