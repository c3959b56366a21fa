// Plays the instrument on a scene's network. It's written from README.md's account of the protocol.
import net
import streams
import tasks

// What the instrument does with one injection: each line is sent this long after the command.
// ID stands for the injection's id, and HANGUP closes the connection.
pub type Script = List<(Duration, Text)>

pub fn reads(reading: Str, delay: Duration = 2m) -> Script {
  [(10s, "INJECTED ID"), (delay, "RESULT ID {reading}")]
}

pub fn reads_at_once(reading: Str) -> Script { says(["INJECTED ID", "RESULT ID {reading}"]) }
pub fn says(lines: [Text]) -> Script { lines.map(line => (0s, copy line)) }
pub fn faults(reason: Str) -> Script { [(1s, "FAULT ID {reason}")] }
pub fn loses_result() -> Script { [(10s, "INJECTED ID")] }
pub fn stays_silent() -> Script { [] }

// A vial whose scripts have run out reads well: 10 for a standard, 0 for a blank and 3 for a
// sample.
pub type Bench {
  scripts: Map<Text, List<Script>> = Map(),
  positions: List<Text> = [],
  times: List<MonotonicTime> = [],
}

pub shared port Instrument = Bench { plan, begin, injected, gaps }

pub fn Bench.new() -> Bench { Bench {} }

pub fn Bench.plan(edit self, position: Text, scripts: List<Script>) { @scripts[position] = scripts }

// The vials that it has been asked for, in order.
pub fn Bench.injected(self) -> Text { @positions.join(" ") }

// The time from each command to the next, to a tenth of a second.
pub fn Bench.gaps(self) -> List<Duration> {
  List.filled_by(@times.size - 1, i => (@times[i + 1] - @times[i] + 50ms).round_down(100ms))
}

pub fn Bench.begin(edit self, position: Text, now: MonotonicTime) -> Script {
  @positions.push(position)
  @times.push(now)
  if edit @scripts.get(position) is some(scripts) and not scripts.is_empty() {
    return scripts.remove(0)
  }

  reads(
    if position.starts_with("S") { "10" } else if position.starts_with("B") { "0" } else { "3" }
  )
}

// Lines that aren't due yet, or that came due with nobody connected, the soonest first.
type Outbox = List<(MonotonicTime, Text)>

pub fn serve() {
  listener = net.listen("127.0.0.1", 7000) catch e { panic("can't listen: {e}") }
  var outbox: Outbox = []
  while take Net.accept(listener) is :ok(connection) {
    talk(connection, edit outbox) catch _ {}
  }
}

fn talk(connection: net.Conn, edit outbox: Outbox) {
  var lines = streams.LineReader.new(1000)
  while not tasks.is_canceled() {
    patience = outbox.first().map(((due, _)) => due - Clock.monotonic()) else forever
    if patience <= 0s {
      (_, line) = outbox.remove(0)
      if line == "HANGUP" { return }
      connection.add("{line}\n")
      continue
    }

    is_open = tasks.limit_waits(patience, () => connection.next_line(edit lines)) catch e {
      if e.cause is :timed_out | :stopped { continue }
      return
    }

    if not is_open { return }
    command = lines.line().utf8_lossy()
    ["INJECT", id, position] = command.words().list() else panic("bad command: {command}")
    for (delay, line) in Instrument.begin(position, Clock.monotonic()) {
      outbox.push((Clock.monotonic() + delay, line.replace("ID", id)))
    }

    outbox.sort_by(((due, _)) => due)
  }
}
