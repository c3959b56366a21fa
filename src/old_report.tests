const header = "vial,kind,name,status,reading,note,attempts,history"

fn refusal(text: Str) -> Text {
  _ = parse(text) catch e { return e.message }
  "accepted"
}

test "an eight-column report's rows become run 1, and keep their marks only in their cells" {
  cells: List<Text> = ["'@1", "sample", "'=North", "valid", "-5.e-17", "", "1", "read -5.e-17"]
  (start, ending) = each(("", "\n"), ("\u{feff}", "\r\n"))
  expect parse("{start}{header}{ending}{cells.join(",")}{ending}") == [
    OldRow {
      vial: "@1",
      kind: :sample,
      name: "=North",
      verdict: :valid,
      reading: Reading.parse("-5.e-17"),
      note: "",
      run: 1,
      cells: cells + ["1", ""],
    },
  ]
}

test "what isn't a report is refused" {
  expect refusal("") == "it has no headings"
  expect refusal(each("vial,kind,name,expected,tolerance", "{header},run", "{header},reason,run"))
    == "its headings aren't a report's"
  expect refusal("{header}\n\"a").contains("line 2")
  expect refusal("{header}\n{each("a", "a,sample,,pending,,,0,,1,")}")
    == "vial a's row doesn't have 8 cells"
  expect refusal("{header},run,reason\na,sample,,pending,,,0,")
    == "vial a's row doesn't have 10 cells"
}

test "only the program's own statuses are known" {
  for status in "valid invalid unverified passed failed no_reading not_run pending".words() {
    expect refusal("{header}\na,sample,,{status},,,0,") == "accepted"
  }

  for status in ["", "Valid", "valid ", "ok"] {
    expect refusal("{header}\na,sample,,{status},,,0,")
      == "vial a has the unknown status \"{status}\""
  }
}

fn with_runs(numbers: [Text]) -> Text {
  var text = "{header},run,reason\n"
  for at, number in numbers { text += "v{at},sample,,pending,,,0,,{number},\n" }
  text
}

test "runs are numbered in order from 1" {
  expect parse(with_runs(["1", "1", "2", "3", "3"])).map(row => row.run) == [1, 1, 2, 3, 3]

  numbers = each("0", "2", "", "01", "1 3", "1 2 1", "1 two").split(' ').map(word => copy word)
  last = numbers.size - 1
  expect refusal(with_runs(numbers))
    == "its runs aren't numbered in order from 1: vial v{last} is in run \"{numbers[last]}\""
}
