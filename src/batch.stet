// Reads a batch file, and refuses one that couldn't give a valid result for each of its samples.
import csv
import ./vials { Amount, Kind, Percent, Position, Role, Vial, has_brackets }

pub data BadBatch { message: Text }

data BatchRow is csv.Csv { vial: Position, kind: Kind, name: Text, expected: Text, tolerance: Text }

pub fn parse(text: Str) -> List<Vial> {
  claim if succeeds {
    result.size > 0 and has_brackets(result) and is_sound(result)
  }

  // No row is hidden inside another, as it would be between two ditto marks.
  claim if succeeds and csv.rows(text, ',') returns found { has_single_lines(found) }

  check_line_breaks(text)
  batch = read_vials(text) catch e {
    fail match e {
      BadBatch(bad) => bad
      csv.ParseError(cause) => BadBatch { message: "{cause}" }
      csv.RecordError(cause) => BadBatch { message: "{cause}" }
    }
  }

  if batch.is_empty() { fail BadBatch { message: "the batch has no vials" } }
  check_sample_brackets(batch)
  batch
}

spec fn has_single_lines(rows: [List<Text>]) -> Bool {
  every row in rows {
    every cell in row { not cell.has('\r') and not cell.has('\n') }
  }
}

// Whether each position is listed once, and each check's limits make sense.
spec fn is_sound(batch: [Vial]) -> Bool {
  every i, vial in batch {
    has_sound_limits(vial.role) and every j in 0..i { batch[j].position != vial.position }
  }
}

spec fn has_sound_limits(role: Role) -> Bool {
  match role {
    :sample => true
    :blank(limit) => limit >= 0
    :standard(expected, tolerance) => expected > 0 and 0 <= tolerance < 100
  }
}

// This comes before the other checks, since a row that has swallowed others may fail any of them.
fn check_line_breaks(text: Str) {
  claim if succeeds and csv.rows(text, ',') returns found { has_single_lines(found) }

  var reader = csv.reader(text, ',')
  loop {
    has_row = reader.next() catch e {
      has_break = e.kind is :bare_cr or e.line > reader.line
      fail if has_break { line_break(reader.line) } else { BadBatch { message: "{e}" } }
    }

    if not has_row { return }
    if reader.row.any(cell => cell.has('\r') or cell.has('\n')) { fail line_break(reader.line) }
  }
}

fn line_break(line: Size) -> BadBatch {
  BadBatch { message: "line {line}: a cell has a line break in it" }
}

fn read_vials(text: Str) -> List<Vial> {
  claim if succeeds { is_sound(result) }

  var reader = csv.named_reader(text, ','), batch = List<Vial>(), positions = Set<Text>()
  while reader.next() {
    invariant is_sound(batch) and every vial in batch { positions.has(vial.position) }

    row = reader.decode<BatchRow>(csv.RecordOptions { trim_cells: true })
    role = row.role() catch problem {
      fail BadBatch { message: "line {reader.line}: {problem.message}" }
    }

    if not positions.add(row.vial) {
      fail BadBatch { message: "line {reader.line}: vial {row.vial} is listed twice" }
    }

    batch.push(Vial { position: row.vial, name: row.name, role })
  }

  batch
}

table BadLimits   | message: Str {
  sample_limits   | "a sample has no expected value or tolerance"
  blank_expected  | "a blank's expected value has to be empty or 0"
  blank_tolerance | "a blank's tolerance has to be an amount of 0 or more, such as 0.05"
  concentration   | "a standard's expected value has to be an amount above 0"
  percentage      | "a standard's tolerance has to be from 0% to under 100%, such as 5%"
}

fn BatchRow.role(self) -> Role {
  // A check's limits are the ones that the analyst wrote.
  claim if succeeds {
    has_sound_limits(result) and match result {
      :sample => @kind is :sample
      :blank(limit) => @kind is :blank and Amount.read(@tolerance) == limit
      :standard(expected, tolerance) => @kind is :standard
        and Amount.read(@expected) == expected
        and @tolerance.strip_suffix("%") is some(number)
        and Percent.read(number) == tolerance
    }
  }

  match @kind {
    :sample => {
      // This is probably a standard of the wrong kind, which would go unchecked.
      if @expected != "" or @tolerance != "" { fail BadLimits.sample_limits }
      :sample
    }
    :blank => {
      if @expected != "" and Amount.read(@expected) != 0 { fail BadLimits.blank_expected }
      limit = Amount.read(@tolerance) else fail BadLimits.blank_tolerance
      if limit < 0 { fail BadLimits.blank_tolerance }
      :blank(limit)
    }
    :standard => {
      expected = Amount.read(@expected) else fail BadLimits.concentration
      if expected <= 0 { fail BadLimits.concentration }
      :standard(expected, parse_percent(@tolerance) else fail BadLimits.percentage)
    }
  }
}

// At 100%, a dead analyzer's reading of 0 would pass.
fn parse_percent(text: Str) -> Percent? {
  percent = try Percent.read(try text.strip_suffix("%"))
  if 0 <= percent < 100 { percent } else { none }
}

// Each sample needs a standard somewhere before it and after it, so it's enough to look at the
// ends.
fn check_sample_brackets(batch: [Vial]) {
  claim succeeds == has_brackets(batch)

  if batch.first_where(vial => vial.role is not :blank(_)) is some(first)
      and first.role is :sample {
    fail BadBatch { message: "the sample in vial {first.position} has no standard before it" }
  }

  if batch.last_where(vial => vial.role is not :blank(_)) is some(last) and last.role is :sample {
    fail BadBatch { message: "the sample in vial {last.position} has no standard after it" }
  }
}
