// Batches and runs for the tests of several modules.
import ./readings { Reading }
import ./schedule { Injection, Limits, Run }
import ./vials { Amount, Role, Vial }

pub const limits = Limits {
  retries: 1,
  inject_timeout: 1m,
  result_timeout: 10m,
  retry_delay: 30s,
  outage_timeout: 5m,
}

// A vial for each word. S is a standard of 10 within 5%, B is a blank, and the rest are samples.
pub fn batch_of(positions: Str) -> List<Vial> {
  positions.words().map(position => {
    role: Role = match position[0] {
      'S' => :standard(10, 5)
      'B' => :blank(0.1)
      else => :sample
    }

    Vial { position, name: "", role }
  })
}

pub fn connected_run(batch: [Vial]) -> Run {
  var run = Run.new(batch, limits)
  run.observe(:first, 0s)
  run
}

pub fn run_of(positions: Str) -> Run { connected_run(batch_of(positions)) }

pub fn reading_of(amount: Amount) -> Reading {
  Reading.parse(amount.text()) else panic("every amount is a reading")
}

// Starts the next injection, which has to be of this vial, and has the instrument confirm it.
pub fn inject(edit run: Run, position: Str, now: Duration = 0s) -> Injection {
  injection = run.start_next(now) else panic("{position} didn't start")
  expect run.records[injection.index].vial.position == position
  expect run.hear(injection, :injected, now)
  injection
}

pub fn measure(edit run: Run, position: Str, reading: Amount, now: Duration = 0s) {
  injection = inject(edit run, position, now)
  expect run.hear(injection, :result(reading_of(reading)), now)
}
