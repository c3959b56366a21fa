// The event loop. It drives injections, collects the results of earlier ones and watches their
// deadlines, all in one task, so that nothing can change between a decision and its action.
import clock
import system
import tasks
import ./link { Link }
import ./protocol
import ./records { News }
import ./report
import ./schedule { Injection, Run }

pub type Supervisor { pub readonly run: Run, link: Link, tag: Text, began: MonotonicTime }

pub fn Supervisor.new(take run: Run, take link: Link) -> Supervisor {
  Supervisor { run, link, tag: clock.random_id(1 << 40).hex(10), began: Clock.monotonic() }
}

fn Supervisor.now(self) -> Duration { Clock.monotonic() - @began }

// Works until the run is over.
pub fn Supervisor.supervise(edit self) {
  loop {
    // What has arrived is heard first, since it may forbid the next injection.
    @listen(0s)
    for injection in @run.expire(@now()) { @log(injection) }

    if @run.start_next(@now()) is some(injection) {
      @inject(injection)
    } else {
      wake_time = @run.wake_time() else return
      @listen(wake_time - @now())
    }
  }
}

fn Supervisor.inject(edit self, injection: Injection) {
  position = @run.records[injection.index].vial.position
  command = protocol.inject_command(@tag, injection, position)
  tasks.limit_waits(@run.limits.inject_timeout, () => @link.send(command)) catch e {
    _ = @hear(injection, :fault("can't reach the instrument: {e.reason}"))
    return
  }

  @log(injection)
}

fn Supervisor.listen(edit self, patience: Duration) {
  for line in @link.receive(patience) {
    if protocol.parse_reply(@tag, line) is some(reply) and @hear(reply.injection, reply.news) {
      continue
    }

    if not line.is_blank() { Log.line("ignored {line}") }
  }
}

fn Supervisor.hear(edit self, injection: Injection, news: News) -> Bool {
  is_new = @run.hear(injection, news, @now())
  if is_new { @log(injection) }
  is_new
}

fn Supervisor.log(self, injection: Injection) {
  record = @run.records[injection.index]
  attempt = record.attempts[injection.attempt]
  remark = if attempt.fails_check(record.vial.role) {
    ", which fails and halts the run"
  } else {
    ""
  }

  Log.line(
    system.unquoted_line(
      "{Clock.now()} {record.vial.title()}, attempt {injection.attempt + 1}: {report.describe(attempt)}{remark}"
    )
  )
}
