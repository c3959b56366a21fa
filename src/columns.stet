// The report's columns. src/report writes its rows by them, and src/old_report reads them back.

// They're in order, and each one's name is its heading.
pub type Column = vial | kind | name | status | reading | note | attempts | history | run | reason

// A batch's first report stops short of `run`.
pub const first_columns: List<Column> = copy Column.all[..Int(Column.run)]
pub const resumed_columns: List<Column> = copy Column.all

pub const first_headings: List<Text> = first_columns.map(column => copy column.name)
pub const resumed_headings: List<Text> = resumed_columns.map(column => copy column.name)

// Reports that are already on disk have these, so the columns can't be renamed or reordered.
pub proof fn headings_stay_the_same() {
  claim first_headings
    == ["vial", "kind", "name", "status", "reading", "note", "attempts", "history"]
  claim resumed_headings == first_headings + ["run", "reason"]

  // A column's cells are found under its own heading.
  claim every column: Column { cell(resumed_headings, column) == column.name }
}

pub fn cell(row: [Text], column: Column) -> Str {
  require Int(column) < row.size

  row[Int(column)]
}
