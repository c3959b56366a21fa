// Runs that resume an old report, and the resumes that are refused.
import csv
import server/scenarios {
  power_loss, read_file, run_command, set_disk_fault, start_command, wait, write_file,
}
import ../batch
import ../fake_instrument { Bench, Instrument, faults, loses_result, reads, says }
import ../fixtures {
  complete_report, failed_report, nitrate_batch, two_group_batch, water_batch, water_report,
}
import ../main {
  command, expect_refusal, expect_run, resuming, unreachable, was_damaged, with_files,
}

with scenarios, Instrument = Bench.new()

const new_lamp = "--reason 'new lamp'"
const ten_vials = "B0 S1 S2 B2 W3 BX W4 S3 W5 S4"
const all_valid = "the run is complete: 3 valid, 7 passed; 5 of 5 samples valid in all"
const south_again = "blank B0\nstandard S1\nsample W2\nstandard S2"

const failed_again =
  "standard S2 failed: 2 passed, 1 failed, 7 not_run; 2 of 5 samples valid in all"

// The two-group batch's report, from a run in which S2 failed.
const halted_report = """
  vial,kind,name,status,reading,note,attempts,history
  B0,blank,Water,passed,0,expected 0 within 0.05,1,read 0
  S1,standard,Nitrate,passed,10,expected 10 within 5%,1,read 10
  W1,sample,North,invalid,2,standard S2 failed,1,read 2
  S2,standard,Nitrate,failed,12,expected 10 within 5%,1,read 12
  W2,sample,South,not_run,,standard S2 failed,0,
  S3,standard,Nitrate,not_run,,standard S2 failed,0,

  """

fn report_of(run: Int) -> Text { read_file("r{run}.csv") else panic("there's no report") }

// The rows that this run's report adds, after all of the earlier ones, which have to be unchanged.
fn added_rows(run: Int) -> List<List<Text>> {
  earlier = csv.rows(report_of(run - 1), ',')
  rows = csv.rows(report_of(run), ',')
  expect rows[0].join(",") == "vial,kind,name,status,reading,note,attempts,history,run,reason"
  for at in 1..earlier.size {
    expect rows[at] == if run == 2 { earlier[at] + ["1", ""] } else { earlier[at] }
  }

  expect rows[earlier.size..].all(row => row.size == 10 and row[8] == "{run}")
  rows[earlier.size..]
}

fn added_statuses(run: Int) -> Text { added_rows(run).map(row => copy row[3]).join(" ") }

type Trouble = high | garbled | jammed | lost | late_high | conflicting | calm

table scripts_for(trouble: Trouble) -> List<fake_instrument.Script> {
  :high        => [reads("12")]
  :garbled     => [reads("=OVER")]
  :jammed      => List.filled(3, faults("jam;-arm \"2\""))
  :lost        => List.filled(3, loses_result())
  :late_high   => [reads("12", 9m)]
  :conflicting => [says(["FAULT ID lamp\nFAULT ID door"])]
  :calm        => []
}

type Ending = unforced | interrupt | kill | power_cut
type VialIndex = Int where 0 <= it < 12
type NightMinutes = Int where 0 <= it <= 35
data Night { troubled: VialIndex, trouble: Trouble, ending: Ending, ends_after: NightMinutes }

test "a resumed run injects the outstanding samples and their checks, and adds to the report" {
  with_files(nitrate_batch, failed_report, () => {
    expect_run("{resuming(2)} {new_lamp}", 0, all_valid)
    expect Instrument.injected() == ten_vials
    expect added_rows(2).map(row => copy row[0]).join(" ") == ten_vials
    expect report_of(2).lines().filter(line => line.starts_with("W3,")) == [
      "W3,sample,Inlet,invalid,2,standard S3 failed,1,read 2,1,",
      "W3,sample,Inlet,valid,3,,1,read 3,2,new lamp",
    ]
  })
}

test "a resumed run's failure leaves earlier samples valid, and its report can be resumed" {
  with_files(nitrate_batch, failed_report, () => {
    Instrument.plan("S2", [reads("12")])
    expect_run("{resuming(2)} {new_lamp}", 1, failed_again)
    expect added_statuses(2) == "passed passed failed{" not_run".repeat(7)}"

    refused = run_command(resuming(3))
    expect refused.exit_code == 2
      and refused.stderr.contains("S2 failed in run 2, so give --reason")
    expect_run("{resuming(3)} {new_lamp}", 0, all_valid)
    expect Instrument.injected() == "B0 S1 S2 {ten_vials}"
    expect added_rows(3).size == 10 and report_of(3).lines().size == 1 + 32
  })
}

test "a resumed run that was killed is resumed with no reason" {
  with_files(nitrate_batch, failed_report, () => {
    Instrument.plan("W5", [loses_result()])
    process = start_command("{resuming(2)} {new_lamp}")
    wait(20m)
    process.signal(:kill)
    expect added_statuses(2)
      == "passed passed passed passed valid passed valid passed pending pending"

    summary = "the run is complete: 1 valid, 4 passed; 5 of 5 samples valid in all"
    expect_run(resuming(3), 0, summary)
    expect Instrument.injected() == "B0 S1 S2 B2 W3 BX W4 S3 W5 B0 S1 S3 W5 S4"
    expect added_rows(3).all(row => row[9] == "")
  })
}

test "a resumed run that reaches no instrument leaves the same vials to run" {
  unread = `"W2","sample","South","no_reading","","","3","fault (jam); fault (jam); fault (jam)"`
  old_text = complete_report.replace("W2,sample,South,valid,2,,1,read 2", unread)
  with_files(nitrate_batch, old_text, () => {
    arguments = "{resuming(2).replace("7000", "1")} --outage-timeout 1s"
    expect_run(arguments, 4, "{unreachable}: 5 not_run; 4 of 5 samples valid in all")
    expect added_statuses(2) == "not_run not_run not_run not_run not_run"
    listed = "blank B0\nstandard S1\nsample W2\nstandard S2\nblank B2"
    expect_run("{resuming(3)} --dry-run", 0, listed)
  })
}

test "a dry run of a resume lists just the vials that would run again" {
  killed = complete_report
    .replace("Reservoir,valid,2,,1,read 2", "Reservoir,pending,,the run hadn't ended,1,injected")
    .replace(complete_report.lines()[12], "S4,standard,Nitrate,pending,,the run hadn't ended,0,")
  (text, options, middle) = each(
    (failed_report, new_lamp, "standard S2\nblank B2\nsample W3\nblank BX\nsample W4\n"),
    (killed[..], "", ""),
  )
  with_files(nitrate_batch, text, () => {
    listed = "blank B0\nstandard S1\n{middle}standard S3\nsample W5\nstandard S4"
    expect_run("{resuming(2)} {options} --dry-run", 0, listed)
    expect read_file("r2.csv") is none and Instrument.injected() == ""
  })
}

test "the limits of a check that wasn't reached can be changed before a resume" {
  widened = two_group_batch.replace("S3,standard,Nitrate,10,5%", "S3,standard,Nitrate,10,10%")
  with_files(widened, halted_report, () => {
    listed = "blank B0\nstandard S1\nsample W1\nstandard S2\nsample W2\nstandard S3"
    expect_run("{resuming(2)} {new_lamp} --dry-run", 0, listed)
    expect read_file("r2.csv") is none
  })
}

test "a report of two runs is resumed only if they're numbered 1 and 2" {
  lines = halted_report.lines()
  first_run = "{lines[0]},run,reason\n" + lines[1..].map(line => "{line},1,\n").join("")
  second_run = """
    B0,blank,Water,passed,0,expected 0 within 0.05,1,read 0,2,new lamp
    S1,standard,Nitrate,passed,10,expected 10 within 5%,1,read 10,2,new lamp
    W1,sample,North,valid,2,,1,read 2,2,new lamp
    S2,standard,Nitrate,passed,10,expected 10 within 5%,1,read 10,2,new lamp
    W2,sample,South,no_reading,,,1,fault (jam),2,new lamp
    S3,standard,Nitrate,passed,10,expected 10 within 5%,1,read 10,2,new lamp

    """
  with_files(two_group_batch, first_run + second_run, () => {
    listed = "blank B0\nstandard S1\nstandard S2\nsample W2\nstandard S3"
    expect_run("{resuming(2)} --dry-run", 0, listed)
    write_file("r1.csv", first_run + second_run.replace("2,new lamp", "3,new lamp"))
    expect_refusal(resuming(2), "numbered in order")
  })
}

test "a cell keeps its one mark, or its lack of one, through any number of resumes" {
  with_files(nitrate_batch.replace("North", `"=North, ""µ"""`), () => {
    Instrument.plan("S1", [says(["RESULT ID 10\nFAULT ID lamp"])])
    Instrument.plan("W1", [reads("-5.e-17")])
    Instrument.plan("S2", [reads("10"), reads("12")])
    Instrument.plan("S3", [reads(each("12", "OVER"))])
    expect run_command(command.replace("report.csv", "r1.csv")).exit_code == 1

    expect_run("{resuming(2)} --reason '=lamp, \"B\"'", 1, failed_again)
    expect_run("{resuming(3)} {new_lamp}", 0, all_valid)
    expect added_rows(2).all(row => row[9] == "'=lamp, \"B\"") and added_rows(3).size == 10
    rows = csv.rows(report_of(3), ',')
    expect rows[2][5] == "expected 10 within 5%; conflicting replies"
    expect rows[3][2] == "'=North, \"µ\"" and rows[3][4] == "-5.e-17"
  })
}

test "a report with below-detection readings is resumed, and keeps them" {
  with_files(water_batch, water_report, () => {
    expect_run("{resuming(2)} --dry-run", 0, south_again)
    arguments = "{resuming(2).replace("7000", "1")} --outage-timeout 1s"
    expect_run(arguments, 4, "{unreachable}: 4 not_run; 1 of 2 samples valid in all")
    expect added_rows(2).map(row => "{row[0]} {row[3]}")
      == ["B0 not_run", "S1 not_run", "W2 not_run", "S2 not_run"]
    expect_run("{resuming(3)} --dry-run", 0, south_again)
  })
}

test "a report from when <0.01 wasn't a number keeps its statuses" {
  unread = water_report.replace("<0.01", "0").replace("fault (jam)", "not a number (<0.01)")
  halted = """
    vial,kind,name,status,reading,note,attempts,history
    B0,blank,Water,failed,,expected 0 within 0.05,1,not a number (<0.01)
    S1,standard,Nitrate,not_run,,blank B0 failed,0,
    W1,sample,North,not_run,,blank B0 failed,0,
    W2,sample,South,not_run,,blank B0 failed,0,
    S2,standard,Nitrate,not_run,,blank B0 failed,0,

    """
  with_files(water_batch, unread, () => {
    expect_run("{resuming(2)} --dry-run", 0, south_again)
    write_file("r1.csv", halted)
    expect_refusal(resuming(2), "blank B0 failed in run 1, so give --reason")
  })
}

test "a report whose readings differ, or whose check's result was damaged, is resumed as any other" {
  differing =
    water_report.replace("<0.01,,1,read <0.01", "<0.01,readings differ,2,read 50; read <0.01")
  halted = water_report
    .replace("valid,<0.01,,", "invalid,<0.01,standard S2 failed,")
    .replace(
      water_report.lines()[5],
      "S2,standard,Nitrate,failed,,expected 10 within 5%,1,{was_damaged}",
    )
  with_files(water_batch, differing, () => {
    expect_run("{resuming(2)} --dry-run", 0, south_again)
    write_file("r1.csv", halted)
    expect_refusal(resuming(2), "standard S2 failed in run 1, so give --reason")
  })
}

test "a reason is refused if it's missing after a failure, blank, or has no resume" {
  with_files(nitrate_batch, failed_report, () => {
    expect_refusal(resuming(2), "r1.csv: standard S3 failed in run 1, so give --reason")
    for blank in ["", " \t", "\u{a0}\u{3000}"] {
      expect_refusal("{resuming(2)} --reason '{blank}'", "can't be blank")
    }

    expect_refusal("{command.replace("report.csv", "r2.csv")} {new_lamp}", "needs --resume")

    // An empty shell variable mustn't turn a preview into a run.
    expect_refusal("{resuming(2)} --reason --dry-run", "--reason")
  })
}

test "an old report that can't be read, or doesn't fit the batch, is refused" {
  with_files(nitrate_batch, complete_report, () => {
    arguments = "{resuming(2)} {new_lamp}"
    expect_refusal(resuming(2), "nothing to resume")
    expect_refusal(arguments.replace("r1", "nowhere"), "\"nowhere.csv\": no such file or folder")
    expect_refusal(arguments.replace("r1", "batch"), "batch.csv: its headings aren't a report's")

    write_file(
      "r1.csv",
      failed_report.replace("Inlet,invalid,2,standard S3 failed", "Inlet,valid,2,"),
    )
    expect_refusal(arguments, "sample W3 in run 1 is marked valid")

    write_file("r1.csv", failed_report)
    write_file("batch.csv", nitrate_batch.replace("5%\nW5", "25%\nW5"))
    expect_refusal(arguments, "standard S3 in run 1 has the note")
  })
}

test "an old report's detection limits are judged as the instrument's are" {
  all_read = water_report
    .replace("valid,<0.01,,1,read <0.01", "valid,<5e-7,,1,read <5e-7")
    .replace(water_report.lines()[4], "W2,sample,South,valid,<2,,1,read <2")
  (text, words) = each(
    (all_read, "nothing to resume"),
    (water_report.replace("valid,<0.01", "valid,<0"), "W1 in run 1 is marked valid"),
    (water_report.replace("passed,<0.01", "passed,<0.1"), "B0 in run 1 is marked passed"),
    (water_report.replace("passed,10", "passed,<10"), "S1 in run 1 is marked passed"),
  )
  with_files(water_batch, text, () => { expect_refusal(resuming(2), words) })
}

test "of two closing standards in a row, the first alone settles the samples" {
  batch_text = two_group_batch.replace(
    "W2,sample,South,,\nS3,standard,Nitrate,10,5%",
    "S9,standard,High,50,5%",
  )
  with_files(batch_text, () => {
    Instrument.plan("W1", [reads("2")])
    Instrument.plan("S9", [reads("60")])
    summary = "standard S9 failed: 1 valid, 3 passed, 1 failed"
    expect_run(command.replace("report.csv", "r1.csv"), 1, summary)
    expect_refusal(resuming(2), "nothing to resume")
  })
}

test "the old report can't be the new one" {
  with_files(nitrate_batch, failed_report, () => {
    expect run_command("{resuming(2).replace("r2", "r1")} {new_lamp}").exit_code == 2
    expect report_of(1) == failed_report and Instrument.injected() == ""
  })
}

test "a resumed report that can't be saved is printed with its earlier rows" {
  with_files(nitrate_batch, failed_report, () => {
    process = start_command("{resuming(2)} {new_lamp}")
    wait(1m)
    set_disk_fault(:full)
    expect process.wait_for_exit(1h) == 3 and process.stderr().ends_with("{all_valid}\n")
    expect added_rows(2).all(row => row[3] == "pending")

    set_disk_fault(:ok)
    write_file("r2.csv", process.stdout())
    expect added_statuses(2).count("valid") == 3
  })
}

test "whatever fails in a resumed run, no earlier row is lost or changed" {
  with_files(nitrate_batch, failed_report, () => {
    Instrument.plan("B0", List.filled(3, reads("12")))
    _ = simulate(() => run_command("{resuming(2)} {new_lamp} --result-timeout 5m"))
    expect report_of(1) == failed_report
    if read_file("r2.csv") is none {
      expect Instrument.injected() == ""
    } else {
      expect added_rows(2).size == 10 and not added_statuses(2).words().has("valid")
    }
  })
}

test "however each run ends, its report is resumed, with just the samples that aren't valid" (
  nights: [Night; 3],
) {
  with_files(nitrate_batch, () => {
    var outstanding: List<Text> = ["W1", "W2", "W3", "W4", "W5"]
    for at, night in nights {
      run = at + 1
      if outstanding.is_empty() {
        expect run_command(resuming(run)).stderr.contains("nothing to resume")
        return
      }

      Instrument.plan(
        batch.parse(nitrate_batch)[night.troubled].position,
        scripts_for(night.trouble),
      )
      earlier_injections = Instrument.injected().size
      arguments = if run == 1 {
        command.replace("report.csv", "r1.csv")
      } else {
        "{resuming(run)} {new_lamp}"
      }

      process = start_command("{arguments} --result-timeout 5m")
      wait(1m * night.ends_after + 5s)
      match night.ending {
        :unforced => {}
        :interrupt => process.signal(:int)
        :kill => process.signal(:kill)
        :power_cut => power_loss()
      }

      expect process.wait_for_exit(2h) is some(code) and code != 2
      injected = Instrument.injected()[earlier_injections..]
      expect injected.words().all(vial => vial[0] != 'W' or outstanding.has(vial))

      rows = if run == 1 { csv.rows(report_of(1), ',') } else { added_rows(run) }
      samples = rows.filter(row => row[1] == "sample")
      expect samples.map(row => copy row[0]) == outstanding
      outstanding = samples.filter(row => row[3] != "valid").map(row => copy row[0])
      if run > 1 and night.ending is :unforced | :interrupt {
        expect process.stdout().ends_with("; {5 - outstanding.size} of 5 samples valid in all\n")
      }
    }
  })
}
