// Checks an old report against the batch, and plans the run that follows it.
import csv
import ./columns { Column, resumed_headings }
import ./old_report { OldRow, Refusal }
import ./report { Resumption }
import ./selection
import ./sheet
import ./vials { Vial }
import ./wording

pub data Plan { vials: List<Vial>, resumption: Resumption? }

pub fn plan(batch: [Vial], rows: [OldRow], reason: Text?) -> Plan {
  // A sample that the old report calls valid isn't run again, and every other sample is.
  claim if succeeds {
    (every vial in result.vials { batch.has(vial) }) and every vial in batch {
      if vial.role is :sample {
        result.vials.has(vial) == not calls_valid(rows, vial.position)
      }
    }
  }

  // No sample is let off by a row that its own run doesn't bear out.
  claim if succeeds {
    every at in 0..rows.size { is_borne_out(rows, at) }
  }

  claim if succeeds {
    every row in rows { is_fair_pass(row, batch) }
  }

  // A failure in the last run is never passed over without a reason.
  claim if succeeds and reason is none {
    every row in rows {
      if row.verdict == :failed and row.kind != :sample { row.run != rows[rows.size - 1].run }
    }
  }

  claim if succeeds {
    result.resumption is some(next)
      and next.earlier_rows == carry_over(rows)
      and rows.last()?.run == next.run - 1
      and next.reason == (reason else "")
  }

  valid = check_runs(batch, rows)
  if not batch.any(vial => selection.is_outstanding(vial, valid)) {
    fail Refusal { message: "nothing to resume, since no sample is outstanding" }
  }

  last_run = rows.last()?.run else panic("run 1 has a row for each vial")
  if reason is none and rows.first_where(row => is_failure_in(row, last_run)) is some(check) {
    fail Refusal {
      message: "{check.title()} failed in run {last_run}, so give --reason to record what was put right",
    }
  }

  resumption = Resumption {
    earlier_rows: carry_over(rows),
    earlier_valid: batch.count(vial => valid.has(vial.position)),
    run: last_run + 1,
    reason: reason else "",
  }

  Plan { vials: selection.choose(batch, valid), resumption }
}

spec fn calls_valid(rows: [OldRow], position: Str) -> Bool {
  any row in rows { row.vial == position and row.verdict == :valid }
}

// A valid row has a reading, and lies between two standards of its own run. Those passed, as did
// every check between them.
spec fn is_borne_out(rows: [OldRow], at: Int) -> Bool {
  require 0 <= at < rows.size

  if rows[at].verdict != :valid { return true }
  rows[at].reading is not none
    and (any i in 0..at { rows[i].kind == :standard and is_clean_stretch(rows, i, at) })
    and any i in at + 1..rows.size { rows[i].kind == :standard and is_clean_stretch(rows, at, i) }
}

spec fn is_clean_stretch(rows: [OldRow], first: Int, last: Int) -> Bool {
  0 <= first <= last < rows.size and every i in first..=last {
    rows[i].run == rows[first].run and (rows[i].kind == :sample or rows[i].verdict == :passed)
  }
}

// A passed row is one of these checks, and has a reading within its limits.
spec fn is_fair_pass(row: OldRow, batch: [Vial]) -> Bool {
  if row.verdict != :passed { return true }
  row.reading is some(reading) and any vial in batch {
    vial.position == row.vial and vial.role is not :sample and vial.role.accepts(reading)
  }
}

fn is_failure_in(row: OldRow, run: Size) -> Bool {
  row.run == run and row.is_check() and row.verdict == :failed
}

fn carry_over(rows: [OldRow]) -> Text {
  claim sheet.is_csv(result)
  claim if csv.rows(result, ',') returns found {
    found.size == 1 + rows.size and every k, row in rows { found[k + 1] == row.cells }
  }

  var table: List<List<Text>> = [resumed_headings]
  for row in rows { table.push(row.cells) }
  sheet.write_again(table, Int(Column.reading))
}

// Checks each run by itself, and returns the positions of the valid samples.
fn check_runs(batch: [Vial], rows: [OldRow]) -> Set<Text> {
  claim if succeeds {
    every position: Text { result.has(position) == calls_valid(rows, position) }
  }

  claim if succeeds {
    every at in 0..rows.size { is_borne_out(rows, at) }
  }

  claim if succeeds {
    every row in rows { is_fair_pass(row, batch) }
  }

  var valid = Set<Text>(), start = 0
  loop {
    // Each run's vials are chosen by the runs before it, and no others.
    invariant every position: Text { valid.has(position) == calls_valid(rows[..start], position) }
    invariant every at in 0..start { is_borne_out(rows, at) }
    invariant every at in 0..start { is_fair_pass(rows[at], batch) }

    rest = rows[start..]
    run = rest.first()?.run else 1
    own = rest[..rest.find_where(row => row.run != run) else rest.size]
    check_run(own, if start == 0 { batch } else { selection.choose(batch, valid) }, run)
    for row in own {
      if row.verdict == :valid { valid.add(row.vial) }
    }

    start += own.size
    if start == rows.size { return valid }
  }
}

fn check_run(rows: [OldRow], chosen: [Vial], run: Size) {
  claim if succeeds {
    every row in rows { is_fair_pass(row, chosen) }
  }

  claim if succeeds and every row in rows { row.run == run } {
    every at in 0..rows.size { is_borne_out(rows, at) }
  }

  for at, vial in chosen {
    row = rows.get(at) else fail Refusal { message: "run {run} has no row for {vial.title()}" }
    check_row(row, vial)
  }

  if rows.get(chosen.size) is some(row) { fail refusal(row, "comes after that run's last vial") }
  check_valid_rows(rows)
}

fn check_row(row: OldRow, vial: Vial) {
  if row.vial != vial.position or row.kind != vial.role.kind() {
    fail refusal(row, "is where {vial.title()} should be")
  }

  if row.name != vial.name {
    fail refusal(row, "is named \"{row.name}\", but the batch has \"{vial.name}\"")
  }

  is_check = vial.role.is_check()
  limits = wording.limits_text(vial.role)
  if is_check and row.verdict is some(:passed | :failed) and row.note.cut(';').0 != limits {
    fail refusal(row, "has the note \"{row.note}\", but the batch's limits are \"{limits}\"")
  }

  has_good_reading = row.reading is some(reading) and vial.role.accepts(reading)
  if row.verdict == :passed and not (is_check and has_good_reading) {
    fail refusal(row, "is marked passed, but isn't a check with a reading within its limits")
  }

  if row.verdict == :valid and (is_check or not has_good_reading) {
    fail refusal(row, "is marked valid, but isn't a sample with a reading")
  }
}

// A run's checks are good up to the first that hasn't passed, and a valid sample has to lie between
// two standards there.
fn check_valid_rows(rows: [OldRow]) {
  claim succeeds == every at, row in rows {
    if row.verdict == :valid {
      (any i in 0..at { vouches(rows, i) }) and any i in at + 1..rows.size { vouches(rows, i) }
    }
  }

  first_doubt = rows.find_where(row => row.is_check() and row.verdict != :passed)
  good = rows[..first_doubt else rows.size]
  opening = good.find_where(row => row.is_standard()) else 0
  closing = good.find_last_where(row => row.is_standard()) else 0
  for at, row in rows {
    if row.verdict == :valid and not (opening < at < closing) {
      doubt = if first_doubt is some(k) { rows[k].title() } else { "its standards" }
      fail refusal(row, "is marked valid, but that run doesn't show {doubt} as passed")
    }
  }
}

// Whether this row is a standard that passed, as did every check before it.
spec fn vouches(rows: [OldRow], at: Int) -> Bool {
  0 <= at < rows.size
    and rows[at].kind == :standard
    and every i in 0..=at { rows[i].kind == :sample or rows[i].verdict == :passed }
}

fn refusal(row: OldRow, problem: Str) -> Refusal {
  Refusal { message: "{row.title()} in run {row.run} {problem}" }
}
