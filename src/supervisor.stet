// The event loop. It drives injections, collects the results of earlier ones and watches their
// deadlines, all in one task, so that each injection is decided on the latest news.
import clock
import io
import tasks
import ./lines { Line, max_line_bytes }
import ./link { Link, reconnect_interval }
import ./outcomes { Stage }
import ./protocol { Reply }
import ./records { News }
import ./report { Resumption }
import ./schedule { Injection, Run }
import ./wording

// How long after a save has failed it's tried again, if no news comes first.
const save_retry_delay = 30s

// How many rounds in a row `catch_up` goes back to read more of a backlog. At two bursts each,
// that's 64 MB, which is more than a system holds for a connection. A device that's still ahead by
// then may never stop, and mustn't keep the run from ending.
const max_rounds_behind = 32

pub type Supervisor {
  pub readonly run: Run,
  link: Link,
  report_path: Path,
  resumption: Resumption?,
  tag: Text,
  began: MonotonicTime,
  heard_until: Duration = 0s,     // What had arrived by this time has been read.
  rounds_behind: Int = 0,         // How many rounds in a row have left a backlog.
  save_time: Duration = forever,  // When the report is next saved, if it's out of date.
  unlogged: List<LogLine> = [],   // The lines that are waiting for `write_log`.
}
  // The run is never swapped for another, which could forget a failure.
  claim every method {
    @run.records.size == old @run.records.size and every i, record in old @run.records {
      @run.records[i].vial == record.vial
        and if record.has_failed() { @run.records[i].has_failed() }
    }
  }

pub fn Supervisor.new(
  take run: Run,
  take link: Link,
  take report_path: Path,
  take resumption: Resumption?,
) -> Supervisor {
  tag = clock.random_id(1 << 40).hex(10)
  Supervisor { run, link, report_path, resumption, tag, began: Clock.monotonic() }
}

fn Supervisor.now(self) -> Duration { Clock.monotonic() - @began }

// A signal cancels the task. Claims can ask about this function, but not about those in `tasks`.
fn is_interrupted() -> Bool { tasks.is_canceled() }

// Works until the run is over, the instrument is given up on or the task is canceled, and says
// which it was.
pub fn Supervisor.supervise(edit self) -> Stage {
  // Only what the schedule has just started is sent to the instrument.
  claim before Supervisor.inject(_, injection) {
    last Run.start_next returned started and started == injection
  }

  claim never uses Link.send except [Supervisor.inject]

  // And all that it starts is sent, once.
  claim Supervisor.inject.calls.size
    == Run.start_next.calls.count(call => call.result is some(some(_)))

  // The log is written in one place.
  claim never uses Log except [Supervisor.write_log]

  // The log and the disk can hold it up for any time, so it reads again between them and a command.
  claim before Supervisor.inject(_, _) {
    (after Log.line(_) returned _ { Net.read_some called })
      and (after io.save(_, _) returned _ { Net.read_some called })
      and after io.save(_, _) failed _ { Net.read_some called }
  }

  // The schedule is given the real connection, and the real time.
  claim before Run.observe(_, connection, _) {
    last Link.state returned state and connection == state
  }

  claim before Run.is_cut_off(_, time) { last Supervisor.now returned now and time == now }
  claim before Run.start_next(_, time) { last Supervisor.now returned now and time == now }
  claim before Run.expire(_, time) { last Supervisor.now returned now and time == now }
  claim before Run.hear(_, _, _, time) { last Supervisor.now returned now and time == now }

  // After its first try for a connection, it waits only until something is due.
  claim before Supervisor.listen(_, patience) {
    patience == 0s
      or (last Supervisor.wake_time returned some(time)
        and last Supervisor.now returned now
        and patience == time - now)
  }

  claim before Link.connect(_, patience) {
    Link.connect never called
      or (last Supervisor.wake_time returned some(time)
        and last Supervisor.now returned now
        and patience == time - now)
  }

  // It stops only when it's interrupted or cut off, or has no work left.
  claim (result is :interrupted and last is_interrupted returned true)
    or (result is :unreachable and last Run.is_cut_off returned true)
    or (result is :ended and @run.is_over())

  // However short the outage timeout is, the first connection gets a fair try.
  @link.connect(max(@run.limits.outage_timeout, reconnect_interval))
  loop {
    // What has arrived is heard first, since it may forbid the next injection. Nothing that can
    // block comes between the two.
    @catch_up()
    if is_interrupted() { return :interrupted }

    @expire()
    @run.observe(@link.state(), @heard_until)

    if @save_time <= @now() {
      // A save takes time, so the log doesn't wait for it, and the loop catches up again after it.
      @write_log()
      @save_progress()
      @write_log()
    } else if @run.start_next(@now()) is some(injection) {
      @inject(injection)
    } else if @run.is_cut_off(@now()) {
      return :unreachable
    } else {
      wake_time = @wake_time() else return :ended
      @write_log()
      @wait(wake_time - @now())
    }
  }
}

// Writes the log, and then hears all that has arrived, including any signal. Once a backlog has
// outlasted its limit, each call takes just one round until that backlog is gone.
fn Supervisor.catch_up(edit self) {
  loop {
    @listen(0s)
    @write_log()
    _ = tasks.sleep(1us)  // A signal that came meanwhile only arrives at a wait, and 0s won't do.
    @listen(0s)           // More may have come while the log was blocked.

    @rounds_behind = if @link.is_behind { @rounds_behind + 1 } else { 0 }
    if @rounds_behind == 0 or @rounds_behind > max_rounds_behind or is_interrupted() { return }
  }
}

// Waits up to `patience` for news, or for a connection if there's none. Only this opens one again,
// so the schedule has always seen the loss of the last.
fn Supervisor.wait(edit self, patience: Duration) {
  if @link.state() is :closed and patience > 0s {
    @link.connect(patience)
  } else {
    @listen(patience)
  }
}

// Call this once the run has ended. Hanging up cuts short any line that hadn't ended, which may be
// a check's result.
pub fn Supervisor.close(edit self) {
  @link.close()
  @listen(0s)
  @write_log()
}

// Writing the log can block, so every line waits in an `unlogged` list, here or in the link, and
// this is called where blocking does no harm. The link's lines go first, so that a lost connection
// is logged ahead of what came with it.
fn Supervisor.write_log(edit self) {
  for line in @link.take_unlogged() { Log.line(line) }
  for line in @unlogged { Log.line(line) }
  @unlogged.clear()
}

// When the schedule or the report next needs attention. It's none once the run is over.
fn Supervisor.wake_time(self) -> Duration? {
  claim (result is none) == @run.is_over()
  claim if result is some(time) {
    every now: Duration {
      (@run.has_work_at(now) or now >= @save_time) == (now >= time)
    }
  }

  min(try @run.wake_time(), @save_time)
}

// Keeps the report current, in case the process is killed or the power fails. A full disk is no
// reason to waste the night, since the log has every reading and the last save has a fallback.
fn Supervisor.save_progress(edit self) {
  @save_time = forever
  io.save(@report_path, report.contents(@run.records, :running, @resumption)) catch e {
    @save_time = @now() + save_retry_delay
    if not is_interrupted() { @unlogged.push("the report is out of date: {e}") }
  }
}

fn Supervisor.expire(edit self) {
  claim if @link.state() is not :closed { (old @link).state() is not :closed }
  claim Log.line never called

  for injection in @run.expire(@now()) {
    @note_change(injection)
    attempt = @run.records[injection.index].attempts[injection.attempt]
    if attempt.state is :unconfirmed(_) { @link.drop_if_silent() }
  }
}

fn Supervisor.inject(edit self, injection: Injection) {
  proved require @link.state() is not :closed

  // Nothing holds the command up.
  claim before Link.send(_, _) { Log.line never called and io.save never called }

  // The command names this injection, and its own vial.
  claim Link.send.calls.size == 1
  claim before Link.send(_, sent) {
    vial = (old @run.records)[injection.index].vial
    sent == protocol.inject_command(old @tag, injection, vial.position)
  }

  position = @run.records[injection.index].vial.position
  command = protocol.inject_command(@tag, injection, position)
  tasks.limit_waits(@run.limits.inject_timeout, () => @link.send(command))
  @note_change(injection)
}

fn Supervisor.listen(edit self, patience: Duration) {
  // Every line that arrives is read, in order, as a reply to this run.
  claim Link.receive.calls.size == 1
  claim last Link.receive returned lines and protocol.parse_line.calls.size == lines.size
  claim before protocol.parse_line(tag, line) {
    tag == old @tag
      and last Link.receive returned lines
      and lines.get(protocol.parse_line.calls.size) == line
  }

  // It reads a connection that's still open, and the log can't hold it up.
  claim if patience == 0s and @link.state() is not :closed { Net.read_some called }
  claim Log.line never called

  // The clock is read first, so that no grace period ends with its last moments unheard.
  claim before Link.receive(_, _) { Supervisor.now called }
  claim Supervisor.now.calls.size > 0 and Supervisor.now.calls[0].result == @heard_until

  // The schedule is told of every reply, just as it was read.
  claim after protocol.parse_line returned some(reply) {
    Run.hear(_, reply.injection, reply.news, _) called
  }

  claim Supervisor.hear_damage.calls.size == protocol.parse_line.calls.size
  claim before Run.hear(_, injection, news, _) {
    (last protocol.parse_line returned some(reply)
        and reply.injection == injection
        and reply.news == news)
      or (last protocol.damaged_results returned found
        and found.has(injection)
        and news is :damaged)
  }

  @heard_until = @now()
  for line in @link.receive(patience) {
    reply = protocol.parse_line(@tag, line)
    if not (reply is some(Reply { injection, news }) and @hear(injection, news)) { @ignore(line) }
    @hear_damage(line, reply)
  }
}

fn Supervisor.hear_damage(edit self, line: Line, reply: Reply?) {
  // The schedule is told of every damaged result that's found.
  claim last protocol.damaged_results returned found
    and every injection in found { Run.hear(_, injection, :damaged, _) called }

  for injection in protocol.damaged_results(@tag, line, reply, @run.records) {
    _ = @hear(injection, :damaged)
  }
}

fn Supervisor.ignore(edit self, line: Line) {
  match line {
    :whole(text) => if not text.is_blank() { @unlogged.push("ignored {text}") }
    :overlong(_, _) => @unlogged.push("ignored a line of over {max_line_bytes} bytes")
    :cut_short(text) => @unlogged.push("ignored {text}, which was cut short")
  }
}

fn Supervisor.hear(edit self, injection: Injection, news: News) -> Bool {
  is_new = @run.hear(injection, news, @now())
  if is_new { @note_change(injection) }
  is_new
}

// Every change to an attempt has to reach both the report and the log.
fn Supervisor.note_change(edit self, injection: Injection) {
  @save_time = 0s
  @unlogged.push(wording.log_line(@run.records[injection.index], injection.attempt, Clock.now()))
}
