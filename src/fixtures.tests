// Batches and runs for the tests of several modules.
import ./readings { Reading }
import ./schedule { Injection, Limits, Run }
import ./vials { Amount, Role, Vial }

pub const limits = Limits {
  retries: 1,
  inject_timeout: 1m,
  result_timeout: 10m,
  retry_delay: 30s,
  outage_timeout: 5m,
}

// A vial for each word. S is a standard of 10 within 5%, B is a blank, and the rest are samples.
pub fn batch_of(positions: Str) -> List<Vial> {
  positions.words().map(position => {
    role: Role = match position[0] {
      'S' => :standard(10, 5)
      'B' => :blank(0.1)
      else => :sample
    }

    Vial { position, name: "", role }
  })
}

pub fn connected_run(batch: [Vial]) -> Run {
  var run = Run.new(batch, limits)
  run.observe(:first, 0s)
  run
}

pub fn run_of(positions: Str) -> Run { connected_run(batch_of(positions)) }

pub fn reading_of(amount: Amount) -> Reading {
  Reading.parse(amount.text()) else panic("every amount is a reading")
}

// Starts the next injection, which has to be of this vial, and has the instrument confirm it.
pub fn inject(edit run: Run, position: Str, now: Duration = 0s) -> Injection {
  injection = run.start_next(now) else panic("{position} didn't start")
  expect run.records[injection.index].vial.position == position
  expect run.hear(injection, :injected, now)
  injection
}

pub fn measure(edit run: Run, position: Str, reading: Amount, now: Duration = 0s) {
  injection = inject(edit run, position, now)
  expect run.hear(injection, :result(reading_of(reading)), now)
}

pub const nitrate_batch = """
  vial,kind,name,expected,tolerance
  B0,blank,Water,,0.05
  S1,standard,Nitrate,10,5%
  W1,sample,North,,
  W2,sample,South,,
  S2,standard,Nitrate,10,5%
  B2,blank,Water,,0.05
  W3,sample,Inlet,,
  BX,blank,Water,,0.05
  W4,sample,Outlet,,
  S3,standard,Nitrate,10,5%
  W5,sample,Reservoir,,
  S4,standard,Nitrate,10,5%

  """

// That batch's report, from a run in which S3 failed.
pub const failed_report = """
  vial,kind,name,status,reading,note,attempts,history
  B0,blank,Water,passed,0,expected 0 within 0.05,1,read 0
  S1,standard,Nitrate,passed,10,expected 10 within 5%,1,read 10
  W1,sample,North,valid,2,,1,read 2
  W2,sample,South,valid,2,,1,read 2
  S2,standard,Nitrate,passed,10,expected 10 within 5%,1,read 10
  B2,blank,Water,passed,0,expected 0 within 0.05,1,read 0
  W3,sample,Inlet,invalid,2,standard S3 failed,1,read 2
  BX,blank,Water,passed,0,expected 0 within 0.05,1,read 0
  W4,sample,Outlet,invalid,2,standard S3 failed,1,read 2
  S3,standard,Nitrate,failed,12,expected 10 within 5%,1,read 12
  W5,sample,Reservoir,not_run,,standard S3 failed,0,
  S4,standard,Nitrate,not_run,,standard S3 failed,0,

  """

// And from a run in which all went well.
pub const complete_report = failed_report
  .replace("invalid,2,standard S3 failed", "valid,2,")
  .replace("failed,12", "passed,10")
  .replace("read 12", "read 10")
  .replace("Reservoir,not_run,,standard S3 failed,0,", "Reservoir,valid,2,,1,read 2")
  .replace("not_run,,standard S3 failed,0,", "passed,10,expected 10 within 5%,1,read 10")

pub const water_batch = """
  vial,kind,name,expected,tolerance
  B0,blank,Water,,0.05
  S1,standard,Nitrate,10,5%
  W1,sample,North,,
  W2,sample,South,,
  S2,standard,Nitrate,10,5%

  """

// That batch's report, from a run in which W2 gave no reading.
pub const water_report = """
  vial,kind,name,status,reading,note,attempts,history
  B0,blank,Water,passed,<0.01,expected 0 within 0.05,1,read <0.01
  S1,standard,Nitrate,passed,10,expected 10 within 5%,1,read 10
  W1,sample,North,valid,<0.01,,1,read <0.01
  W2,sample,South,no_reading,,,3,fault (jam); fault (jam); fault (jam)
  S2,standard,Nitrate,passed,10,expected 10 within 5%,1,read 10

  """

pub const two_group_batch = """
  vial,kind,name,expected,tolerance
  B0,blank,Water,,0.05
  S1,standard,Nitrate,10,5%
  W1,sample,North,,
  S2,standard,Nitrate,10,5%
  W2,sample,South,,
  S3,standard,Nitrate,10,5%

  """
