// These tests run the real main on a simulated machine.
import server/scenarios { CommandResult, run_command }

test "a batch that's missing or wrong is refused" with scenarios {
  files: [(Str, [u8])] = [("bad.csv", "vial,kind,name,expected,tolerance\nA1,sample,,,\n")]
  scenarios.run(main, autostart: false, files: files, () => {
    expect run_command("nowhere.csv") == CommandResult {
      exit_code: 2,
      stderr: "autosampler: \"nowhere.csv\": no such file or folder\n",
    }

    expect run_command("bad.csv") == CommandResult {
      exit_code: 2,
      stderr: "autosampler: bad.csv: the sample in vial A1 has no standard before it\n",
    }
  })
}
