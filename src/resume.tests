import ./batch
import ./fixtures { batch_of, complete_report, connected_run, failed_report, nitrate_batch }

fn plan_from(text: Str, batch_text: Str = nitrate_batch, reason: Text? = "new lamp") -> Plan {
  plan(batch.parse(batch_text), old_report.parse(text), reason)
}

// The vials that would run, or else the refusal.
fn answer(text: Str, batch_text: Str = nitrate_batch, reason: Text? = "new lamp") -> Text {
  planned = plan_from(text, batch_text, reason) catch Refusal(e) { return e.message }
  planned.vials.map(vial => "{vial.position}").join(" ")
}

// The failed report, and a second run that was killed as it began.
fn with_second_run() -> Text {
  planned = plan_from(failed_report)
  var text = planned.resumption?.earlier_rows else panic("it's resumed")
  for vial in planned.vials {
    text += "{vial.position},{vial.role.kind().name},{vial.name},pending,,,0,,2,new lamp\n"
  }

  text
}

const ten_vials = "B0 S1 S2 B2 W3 BX W4 S3 W5 S4"

test "a reason is required only if the last run has a failed check" {
  expect answer(failed_report) == ten_vials
  expect answer(failed_report, reason: none)
    == "standard S3 failed in run 1, so give --reason to record what was put right"
  expect answer(with_second_run(), reason: none) == ten_vials
}

test "with no sample outstanding there's nothing to resume, even after a failed check" {
  nothing = "nothing to resume, since no sample is outstanding"
  expect answer(complete_report) == nothing
  dirty = "B9,blank,,failed,2,expected 0 within 1,1,read 2\n"
  expect answer(complete_report + dirty, nitrate_batch + "B9,blank,,,1\n", none) == nothing
}

test "run 1 has the batch's vials, kinds and names, in order" {
  (was, now, message) = each(
    ("W1,", "W9,", "sample W1 in run 1 is where sample W9 should be"),
    ("W1,sample,North,,\n", "", "sample W1 in run 1 is where sample W2 should be"),
    ("BX,blank,Water,,0.05", "BX,sample,Water,,", "blank BX in run 1 is where sample BX should be"),
    ("South", "East", "sample W2 in run 1 is named \"South\", but the batch has \"East\""),
  )
  expect answer(failed_report, nitrate_batch.replace(was, now)) == message
}

test "a row of an unknown kind is refused in its own words" {
  expect answer(failed_report.replace("W1,sample", "W1,Sample"))
    == "Sample W1 in run 1 is where sample W1 should be"
  expect answer(failed_report + "R1,'=rinse,,pending,,,0,\n")
    == "=rinse R1 in run 1 comes after that run's last vial"
}

test "a run has no rows missing, and none left over" {
  expect answer(failed_report.lines()[0]) == "run 1 has no row for blank B0"
  expect answer(failed_report, nitrate_batch + "B9,blank,,,1\n") == "run 1 has no row for blank B9"
  expect answer(failed_report + "W5,sample,Reservoir,valid,2,,1,read 2\n")
    == "sample W5 in run 1 comes after that run's last vial"
}

test "a later run has just the vials that the runs before it called for" {
  (was, now, message) = each(
    (
      "BX,blank,Water,pending,,,0,,2,new lamp\n",
      "",
      "sample W4 in run 2 is where blank BX should be",
    ),
    ("South,valid", "South,invalid", "standard S2 in run 2 is where sample W2 should be"),
    ("S4,standard,Nitrate,pending,,,0,,2,new lamp\n", "", "run 2 has no row for standard S4"),
  )
  expect answer(with_second_run().replace(was, now)) == message
}

test "the limits of a check that passed or failed can't change, though another's can" {
  expect answer(failed_report, nitrate_batch.replace("5%\nW5", "25%\nW5"))
    == "standard S3 in run 1 has the note \"expected 10 within 5%\", but the batch's limits are \"expected 10 within 25%\""
  expect answer(
    failed_report.replace("expected 0 within 0.05", each("expected 0 within 0.055", ""))
  ).starts_with("blank B0 in run 1 has the note ")
  expect answer(failed_report.replace("5%", "5%; conflicting replies")) == ten_vials
  expect answer(
    failed_report,
    nitrate_batch.replace("S4,standard,Nitrate,10", "S4,standard,Nitrate,20"),
  ) == ten_vials
}

test "a passed row is a check with a reading within its limits" {
  (was, now, title) = each(
    ("failed,12", "passed,12", "standard S3"),
    ("failed,12", "passed,10.50000000000000000001", "standard S3"),
    ("failed,12", "passed,", "standard S3"),
    ("North,valid", "North,passed", "sample W1"),
  )
  expect answer(failed_report.replace(was, now))
    == "{title} in run 1 is marked passed, but isn't a check with a reading within its limits"
}

test "a valid row is a sample with a reading" {
  (was, now, title) = each(
    ("North,valid,2", "North,valid,", "sample W1"),
    ("North,valid,2", "North,valid,OVER", "sample W1"),
    ("B2,blank,Water,passed", "B2,blank,Water,valid", "blank B2"),
  )
  expect answer(failed_report.replace(was, now))
    == "{title} in run 1 is marked valid, but isn't a sample with a reading"
}

test "a valid row needs the standards on both sides, and every check before them" {
  (text, sample, check) = each(
    (failed_report.replace("Inlet,invalid", "Inlet,valid"), "W3", "standard S3"),
    (complete_report.replace("B0,blank,Water,passed", "B0,blank,Water,pending"), "W1", "blank B0"),
    (complete_report.replace("BX,blank,Water,passed", "BX,blank,Water,failed"), "W3", "blank BX"),
  )
  expect answer(text)
    == "sample {sample} in run 1 is marked valid, but that run doesn't show {check} as passed"
}

test "an earlier run's checks don't vouch for a later run's sample" {
  text = with_second_run()
    .replace("Inlet,pending,,", "Inlet,valid,3,")
    .replace("Water,pending,,", "Water,passed,0,expected 0 within 0.05")
    .replace("Nitrate,pending,,", "Nitrate,passed,10.1,expected 10 within 5%")
  expect answer(text) == "B0 S1 S2 B2 BX W4 S3 W5 S4"
  expect answer(text.replace("S2,standard,Nitrate,passed,10.1", "S2,standard,Nitrate,pending,"))
    == "sample W3 in run 2 is marked valid, but that run doesn't show standard S2 as passed"
}

test "a report is accepted and kept whatever its names and reasons are" (name: Text, reason: Text) {
  start = each("", "=")
  whole = batch_of("S1 =a '-b S2").map(vial => Vial { ..vial, name: start + name })
  var text = report.contents(connected_run(whole).records, :running, none)
  for run in 2..=3 {
    rows = old_report.parse(text)
    planned = plan(whole, rows, reason)
    text = report.contents(connected_run(planned.vials).records, :running, planned.resumption)
    expect planned.vials == whole and old_report.parse(text).filter(row => row.run < run) == rows
  }
}
