// autosampler BATCH --instrument HOST:PORT --report FILE [--resume OLD] [--dry-run]
import cli
import io
import settings
import sockets
import system
import tasks
import unicode
import ./batch
import ./link { Link }
import ./old_report { Refusal }
import ./outcomes { Outcome, Stage, outcome_of }
import ./records { Record }
import ./report { Resumption }
import ./resume { Plan }
import ./schedule { Limits, Run }
import ./summary { summarize }
import ./supervisor { Supervisor }
import ./vials { Vial }

// Nothing is injected until there's a report on disk, and nothing but a report is ever written.
claim before Link.send(_, _) { io.save_new returned _ }
claim before io.save_new(_, bytes) { last report.contents returned text and bytes == text }
claim before io.save(_, bytes) { last report.contents returned text and bytes == text }
claim never uses files except [files.read, io.save_new, io.save]

// Nothing is created or connected in a dry run, or after a refusal.
claim before Link.connect(_, _) { io.save_new returned _ }
claim before io.save(_, _) { io.save_new returned _ }

claim before io.save_new(_, _) {
  any plan_run(_, options) returned _ { not options.dry_run }
}

// What runs is what was planned, and each of its reports has the plan's earlier rows.
claim before Run.new(chosen, _) { last plan_run returned plan and chosen == plan.vials }

claim before report.contents(_, _, resumption) {
  last plan_run returned plan and resumption == plan.resumption
}

// Injects a batch of vials, and reports which samples' results are valid.
data Options {
  batch: cli.File,
  instrument: settings.Peer,  // where the instrument listens
  report: cli.File,  // the CSV file to create
  retries: Size = 2,  // how many more attempts a vial gets after a fault or a timeout
  inject_timeout: Timeout = 5m,  // how long an injection may take
  result_timeout: Timeout = 30m,  // how long a reading may take after its injection
  retry_delay: Delay = 30s,  // how long to pause after a fault or a reconnection
  outage_timeout: Timeout = 30m,  // how long to wait for an instrument that can't be reached
  resume: cli.File?,  // the batch's last report, whose outstanding samples are run again
  reason: Reason?,  // what was put right since that report's last run
  dry_run: Bool,  // list the vials that would run, and do nothing else
} where reason is none or resume is not none, "--reason needs --resume"

Options is cli.Cli {
  batch as "BATCH"
  instrument as "--instrument HOST:PORT", report as "--report FILE"
  resume as "--resume OLD", reason as "--reason TEXT"
}

type Timeout = Duration where it > 0s, "has to be above 0s"
type Delay = Duration where it >= 0s, "can't be negative"
type Reason = Text where not unicode.trim(it).is_empty(), "can't be blank"

// How long the last save may take after a signal.
const last_save_limit = 30s

table exit_code_of(outcome: Outcome) -> u8 {
  :complete        => 0
  :check_failed(_) => 1
  :interrupted or :unreachable or :check_unread(_) or :samples_unread => 4
}

fn complain(exit_code: u8, message: Str) -> u8 {
  io.report(exit_code, "autosampler: {system.unquoted_line(message)}")
}

fn run_batch(
  take run: Run,
  instrument: settings.Peer,
  report_path: Path,
  resumption: Resumption?,
) -> u8 {
  // Each report has all of the run's vials, and however the run ends, there's a final one.
  claim before report.contents(records, _, _) {
    records.size == old run.records.size
      and every i, record in records { record.vial == (old run.records)[i].vial }
  }

  claim after Supervisor.supervise returned stage { finish(_, stage, _, _) called }
  claim io.save_new failed _ or (last finish returned code and result == code)

  // If anything else printed, and that was lost, the runtime would change the exit code.
  claim never uses Console except [io.write_stdout]

  // The file has to be new, so that neither last night's report nor the batch is overwritten.
  first_report = report.contents(run.records, :running, resumption)
  tasks.uncanceled(forever, () => io.save_new(report_path, first_report)) catch e {
    return complain(2, "can't create the report: {e}")
  }

  var supervisor = Supervisor.new(run, Link.new(instrument), report_path, resumption)
  stage = supervisor.supervise()
  supervisor.close()
  tasks.uncanceled(forever, () => finish(supervisor.run.records, stage, report_path, resumption))
}

fn finish(records: [Record], stage: Stage, report_path: Path, resumption: Resumption?) -> u8 {
  claim report.contents(records, stage, resumption) called and io.save called

  // The exit code is 3 if that wasn't saved, and otherwise says how the run went.
  claim (result == 3) == not (io.save returned _)
  claim if result != 3 {
    (result == 0) == (outcome_of(records, stage) is :complete)
      and (result == 1) == any record in records { record.has_failed() }
  }

  text = report.contents(records, stage, resumption)
  summary = summarize(records, stage, resumption)
  io.save(report_path, text) catch e {
    io.write_stdout(text) catch _ {
      return complain(3, "the final report was lost: {e}. {summary}")
    }

    return complain(
      3,
      "the final report is on standard output, since it can't be saved: {e}. {summary}",
    )
  }

  io.write_stdout("{summary}\n") catch e { Log.line("the summary can't be printed: {e}") }
  exit_code_of(outcome_of(records, stage))
}

fn preview(chosen: [Vial]) -> u8 {
  io.write_stdout(chosen.map(vial => "{vial.title()}\n").join("")) catch e {
    return complain(2, "the vials can't be printed: {e}")
  }

  0
}

// A batch that isn't resumed is run whole.
fn plan_run(whole: [Vial], options: Options) -> Plan {
  claim if succeeds {
    if options.resume is none {
      result.vials == whole and result.resumption is none
    } else {
      last resume.plan returned plan and result == plan
    }
  }

  claim before old_report.parse(given) { last io.read_text returned found and given == found }
  claim before resume.plan(given, rows, reason) {
    given == whole
      and reason == options.reason
      and last old_report.parse returned found
      and rows == found
  }

  file = options.resume else return Plan { vials: whole, resumption: none }
  text = io.read_text(file.path()) catch e { fail Refusal { message: "{e}" } }
  resume.plan(whole, old_report.parse(text), options.reason) catch e {
    fail Refusal { message: "{file}: {e.message}" }
  }
}

fn main() -> u8 {
  options = cli.read<Options>("autosampler") catch e { return cli.report(e) }
  text = io.read_text(options.batch.path()) catch e { return complain(2, "{e}") }
  whole = batch.parse(text) catch e { return complain(2, "{options.batch}: {e.message}") }
  plan = plan_run(whole, options) catch e { return complain(2, e.message) }
  if options.dry_run { return preview(plan.vials) }

  limits = Limits {
    retries: options.retries,
    inject_timeout: options.inject_timeout,
    result_timeout: options.result_timeout,
    retry_delay: options.retry_delay,
    outage_timeout: options.outage_timeout,
  }

  (exit_code, received) = sockets.until_signal([:int, :term, :hup, :quit], last_save_limit, () => {
    run_batch(
      Run.new(plan.vials, limits),
      options.instrument,
      options.report.path(),
      plan.resumption,
    )
  })

  if received is some(signal) { Signals.exit_with_signal(signal) }
  exit_code
}
