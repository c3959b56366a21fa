// What's checked before a run starts: its options, its batch and the report's path.
import tasks
import server/scenarios { CommandResult, read_file, run_command, write_file }
import ../fake_instrument { Bench, Instrument }
import ../fixtures { two_group_batch, water_report }
import ../main {
  batch_headings, command, expect_refusal, expect_run, resuming, unreachable, with_batch,
  with_files,
}

with scenarios, Instrument = Bench.new()

const ditto_batch = """
  vial,kind,name,expected,tolerance
  B0,blank,Water,,0.05
  S1,standard,Nitrate,10,5%
  W1,sample,North,,
  W2,sample,",,
  S2,standard,Nitrate,10,5%
  W3,sample,",,
  S3,standard,Nitrate,10,5%

  """

test "a wrong batch or option is refused before anything is injected" {
  with_batch("a S1", () => {
    expect run_command(command) == CommandResult {
      exit_code: 2,
      stderr: "autosampler: batch.csv: the sample in vial a has no standard before it\n",
    }

    expect run_command(command.replace("batch", "nowhere")) == CommandResult {
      exit_code: 2,
      stderr: "autosampler: \"nowhere.csv\": no such file or folder\n",
    }

    expect run_command("{command} --result-timeout 0s").stderr.contains("has to be above 0s")
    expect run_command("{command} --outage-timeout 0s").stderr.contains("has to be above 0s")
    expect run_command("{command} --outage-timeout soon").stderr.contains("--outage-timeout")
    expect run_command("{command} --retry-delay=-1s").stderr.contains("has to be a length of time")
    expect Instrument.injected() == ""
  })
}

test "a batch's numbers can have six places, and no more" {
  (row, problem) = each(
    ("S1,standard,Nitrate,10.0000001,5%", "expected"),
    ("S1,standard,Nitrate,10,5.0000001%", "tolerance"),
    ("B1,blank,Water,,0.0000001", "tolerance"),
  )
  with_files("{batch_headings}{row}\n", () => {
    result = run_command(command)
    expect result.exit_code == 2 and result.stdout == "" and result.stderr.contains(problem)
  })
}

test "a batch with six places in its limits is run" {
  rows = "S1,standard,Nitrate,10.000001,2.000001%\nA,sample,Well,,\nS2,standard,Nitrate,10,5%\n"
  with_files(batch_headings + rows, () => {
    options = "--retries 1 --retry-delay 0s --outage-timeout 1s"
    expect_run("{command.replace("7000", "1")} {options}", 4, "{unreachable}: 3 not_run")
  })
}

test "a batch with ditto marks is refused, in a dry run or a resume too" {
  with_files(ditto_batch, water_report, () => {
    arguments = each(command.replace("report.csv", "r2.csv"), resuming(2))
    expect_refusal(arguments, "batch.csv: line 5: a cell has a line break")
  })
}

test "a batch is refused for a vial that's listed twice, or a last sample with only a blank after it" {
  (last_row, words) = each(
    ("S1,standard,Nitrate,10,5%", "line 7: vial S1 is listed twice"),
    ("B3,blank,Water,,0.05", "vial W2 has no standard after it"),
  )
  with_files(two_group_batch.replace("S3,standard,Nitrate,10,5%", last_row), () => {
    expect_refusal(command.replace("report.csv", "r2.csv"), words)
  })
}

test "a batch can have a byte-order mark, padded cells, and other columns in any order" {
  lines: List<Text> = [
    "\u{feff}kind,vial,client,name,tolerance,expected",
    "blank,B0,,Water,0.05,0",
    " standard , S1 ,,Nitrate, 5% , 10 ",
    "sample,A:1,Town,North,,",
    "standard,S2,,Nitrate,5%,10",
  ]
  with_files(lines.join("\r\n"), () => {
    expect_run("{command} --dry-run", 0, "blank B0\nstandard S1\nsample A:1\nstandard S2")
    expect read_file("report.csv") is none
  })
}

test "a dry run lists the vials, and leaves the instrument and the report's path alone" {
  with_batch("B1 S1 a S2", () => {
    had: Text? = each(none, some("last night"))
    if had is some(text) { write_file("report.csv", text) }
    expect run_command("{command} --dry-run")
      == CommandResult { exit_code: 0, stdout: "blank B1\nstandard S1\nsample a\nstandard S2\n" }
    expect read_file("report.csv") == had and Instrument.injected() == ""
  })
}

test "a dry run refuses a wrong batch or option as a real one does" {
  (positions, options) = each(("a S1", ""), ("S1 a S2", "--result-timeout 0s"))
  with_batch(positions, () => {
    result = run_command("{command} {options} --dry-run")
    expect result.exit_code == 2 and result == run_command("{command} {options}")
  })
}

test "a file that's already there is never overwritten" {
  with_batch("S1 a S2", () => {
    write_file("report.csv", "last night")
    expect run_command(command.replace("report.csv", each("report.csv", "batch.csv"))).exit_code
      == 2
    expect read_file("report.csv") == "last night" and Instrument.injected() == ""
  })
}

test "of two runs that are started with one report, only one injects" {
  with_batch("S1 a S2", () => {
    codes = simulate(only: [], () => tasks.map_index(2, _ => run_command(command).exit_code))
    expect codes.sorted() == [0, 2] and Instrument.injected() == "S1 a S2"
  })
}
