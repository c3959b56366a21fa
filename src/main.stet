// autosampler BATCH --instrument HOST:PORT
import cli
import io
import settings
import system
import ./batch
import ./link { Link }
import ./report { Outcome }
import ./schedule { Limits, Run }
import ./supervisor { Supervisor }

// Injects a batch of vials, and reports which samples' results are valid.
data Options {
  batch: cli.File,
  instrument: settings.Peer,      // where the instrument listens
  retries: Size = 2,              // how many more attempts a vial gets after a fault or a timeout
  inject_timeout: Timeout = 5m,   // how long an injection may take
  result_timeout: Timeout = 30m,  // how long a reading may take after its injection
  retry_delay: Delay = 30s,       // how long to pause after a fault
}

Options is cli.Cli {
  batch as "BATCH"
  instrument as "--instrument HOST:PORT"
}

type Timeout = Duration where it > 0s, "has to be above 0s"
type Delay = Duration where it >= 0s, "can't be negative"

table exit_code_of(outcome: Outcome) -> u8 {
  :complete        => 0
  :check_failed(_) => 1
  :interrupted or :check_unread(_) or :samples_unread => 4
}

fn complain(exit_code: u8, message: Str) -> u8 {
  io.report(exit_code, "autosampler: {system.unquoted_line(message)}")
}

fn main() -> u8 {
  options = cli.read<Options>("autosampler") catch e { return cli.report(e) }
  text = io.read_text(options.batch.path()) catch e { return complain(2, "{e}") }
  vials = batch.parse(text) catch e { return complain(2, "{options.batch}: {e.message}") }
  limits = Limits {
    retries: options.retries,
    inject_timeout: options.inject_timeout,
    result_timeout: options.result_timeout,
    retry_delay: options.retry_delay,
  }

  var supervisor = Supervisor.new(Run.new(vials, limits), Link.new(options.instrument))
  supervisor.supervise()
  records = supervisor.run.records
  Console.print(report.summary(records, :ended))
  exit_code_of(report.outcome_of(records, :ended))
}
