// Writes a table as CSV that's safe to open in a spreadsheet.
import csv
import system

// A cell that would run as a formula gets a ' in front. Those in `number_column` don't, so that
// column has to hold nothing but readings and its heading.
pub fn write(table: [List<Text>], number_column: Size) -> Text {
  require every row in table { number_column < row.size }

  // Whatever the cells hold, a reader finds the same table, once any such marks are taken off.
  claim is_csv(result)
  claim if csv.rows(result, ',') returns found { is_same_table(found, table) }

  marked = write_rows(table, adds_marks: true)
  unmark_numbers(marked, table, number_column) else marked
}

// Writes a table that was read from a sheet, and so has its marks already.
pub fn write_again(table: [List<Text>], number_column: Size) -> Text {
  require every row in table { number_column < row.size }
  claim is_csv(result)
  claim if csv.rows(result, ',') returns found { found == table }

  // `write` also adds quotes that guard against formulas, so it's used unless it would change a
  // cell, as it may one that was typed in by hand.
  unmarked = table.map(row => row.map(cell => csv.unescape_formula(cell)))
  text = write(unmarked, number_column)
  found = csv.rows(text, ',') catch _ { panic("`write` gives CSV") }
  if found == table { text } else { write_rows(table, adds_marks: false) }
}

// Whether a reader accepts this text.
pub spec fn is_csv(text: [u8]) -> Bool {
  csv.is_table(text.strip_prefix("\u{feff}") else text, ',', system.no_limit)
}

// Whether these rows are the table's, once any marks are taken off.
pub spec fn is_same_table(found: [List<Text>], table: [List<Text>]) -> Bool {
  found.size == table.size and every k, row in table {
    found[k].size == row.size and every j, cell in row { csv.unescape_formula(found[k][j]) == cell }
  }
}

fn write_rows(table: [List<Text>], adds_marks: Bool) -> Text {
  require every row in table { row.size > 0 }
  claim is_csv(result)
  claim if csv.rows(result, ',') returns found {
    if adds_marks { is_same_table(found, table) } else { found == table }
  }

  var writer = if adds_marks {
    csv.Writer.for_people(',', line_ending: :lf)
  } else {
    csv.Writer.for_programs(',', line_ending: :lf)
  }

  for k, row in table {
    invariant csv.is_written_table(writer.pending_text(), table[..k], ',', adds_marks)
    invariant writer.escapes_formulas() == adds_marks
      and writer.separator_byte() == ','
      and writer.is_between_rows()

    spec before = writer
    writer.write_row(row)
    proof csv.written_table_grows(writer.pending_text(), before.pending_text(), table, k, before)
  }

  text = writer.take_text()
  proof csv.written_table_reads_back(text, table, ',', adds_marks)
  text
}

// The writer takes a number such as -5.e-17 for a formula. This writes each such cell again with no
// mark, and returns none if there are none. The library proves nothing about that edit, so it's
// read back, and is dropped if it has changed the table.
fn unmark_numbers(marked: Str, table: [List<Text>], column: Size) -> Text? {
  require every row in table { column < row.size }
  claim if result is some(text) {
    is_csv(text) and if csv.rows(text, ',') returns found { is_same_table(found, table) }
  }

  var changes = List<csv.Change>()
  for k, row in table {
    number = row[column]
    if number.contains(".e") or number.contains(".E") { changes.push(:set(k + 1, column, number)) }
  }

  if changes.is_empty() { return none }
  text = csv.with_changes(marked, csv.Writer.for_programs(','), changes) catch _ { return none }
  found = csv.rows(text, ',') catch _ { return none }
  if found.size != table.size { return none }
  for k, row in table {
    if found[k].map(cell => csv.unescape_formula(cell)) != row { return none }
  }

  text
}
