// Reads the report that a batch is resumed from. src/resume compares its rows with the batch.
import csv
import ./columns { Column, cell, first_headings, resumed_headings }
import ./readings { Reading }
import ./verdicts { Verdict }
import ./vials { Kind }

pub data Refusal { message: Text }

pub data OldRow {
  vial: Text,
  kind: Kind?,  // An unknown kind matches no vial, so src/resume refuses it.
  name: Text,
  verdict: Verdict?,  // A pending row has none.
  reading: Reading?,
  note: Text,
  run: Size,
  cells: List<Text>,  // For the new report. Only these keep the marks that guard a formula.
}

pub fn OldRow.is_check(self) -> Bool { @kind != :sample }
pub fn OldRow.is_standard(self) -> Bool { @kind == :standard }

// Such as "standard S2", with the kind as it was written.
pub fn OldRow.title(self) -> Text { "{value(@cells, :kind)} {@vial}" }

pub fn parse(text: Str) -> List<OldRow> {
  // No row is dropped or altered.
  claim if succeeds and csv.rows(text, ',') returns found {
    found.size == 1 + result.size and every k, row in result {
      row.is_as_written() and (row.cells == found[k + 1] or row.cells == found[k + 1] + ["1", ""])
    }
  }

  lines = csv.rows(text, ',') catch e { fail Refusal { message: "{e}" } }
  headings = lines.first() else fail Refusal { message: "it has no headings" }
  if headings != first_headings and headings != resumed_headings {
    fail Refusal { message: "its headings aren't a report's" }
  }

  var rows = List<OldRow>()
  for line in lines[1..] {
    if line.size != headings.size {
      fail Refusal { message: "vial {cell(line, :vial)}'s row doesn't have {headings.size} cells" }
    }

    cells = if headings == first_headings { line + ["1", ""] } else { line }
    rows.push(parse_row(cells, rows.last()?.run else 0))
  }

  rows
}

spec fn OldRow.is_as_written(self) -> Bool {
  @cells.size == 10
    and @vial == csv.unescape_formula(@cells[0])
    and (@verdict?.name else "pending") == csv.unescape_formula(@cells[3])
    and "{@run}" == csv.unescape_formula(@cells[8])
}

// What was put in this cell, without any mark that guards a formula.
fn value(cells: [Text], column: Column) -> Text { csv.unescape_formula(cell(cells, column)) }

// `last_run` is the run of the row above, or 0 for the first row.
fn parse_row(take cells: List<Text>, last_run: Size) -> OldRow {
  require cells.size == resumed_headings.size
  claim if succeeds { result.cells == old cells and result.is_as_written() }

  vial = value(cells, :vial)
  status = value(cells, :status)
  verdict = Verdict.from_name(status)
  if verdict is none and status != "pending" {
    fail Refusal { message: "vial {vial} has the unknown status \"{status}\"" }
  }

  number = value(cells, :run)
  run = if last_run > 0 and number == "{last_run}" { last_run } else { last_run + 1 }
  if number != "{run}" {
    fail Refusal {
      message: "its runs aren't numbered in order from 1: vial {vial} is in run \"{number}\"",
    }
  }

  OldRow {
    vial,
    kind: Kind.from_name(value(cells, :kind)),
    name: value(cells, :name),
    verdict,
    reading: Reading.parse(value(cells, :reading)),
    note: value(cells, :note),
    run,
    cells,
  }
}
