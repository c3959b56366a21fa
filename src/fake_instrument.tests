// Plays the instrument on a scene's network. It's written from README.md's account of the protocol.
import net
import streams
import tasks

// What the instrument does with one injection: each line is sent this long after the command.
// ID stands for the injection's id, and HANGUP closes the connection. A line that ends in "..." is
// sent without those dots or an LF.
pub type Script = List<(Duration, Text)>

pub fn reads(reading: Str, delay: Duration = 2m) -> Script {
  [(10s, "INJECTED ID"), (delay, "RESULT ID {reading}")]
}

pub fn reads_at_once(reading: Str) -> Script { says(["INJECTED ID", "RESULT ID {reading}"]) }
pub fn says(lines: [Text]) -> Script { lines.map(line => (0s, copy line)) }
pub fn faults(reason: Str) -> Script { [(1s, "FAULT ID {reason}")] }
pub fn loses_result() -> Script { [(10s, "INJECTED ID")] }
pub fn stays_silent() -> Script { [] }

// What it does after a HANGUP. For this long it refuses connections, or else closes each at once.
pub data Outage { lasts: Duration = 0s, accepts: Bool = false }

pub fn good_reading(position: Str) -> Str {
  if position.starts_with("S") { "10" } else if position.starts_with("B") { "0" } else { "3" }
}

// A vial whose scripts have run out gives its good reading.
pub type Bench {
  scripts: Map<Text, List<Script>> = Map(),
  positions: List<Text> = [],
  times: List<MonotonicTime> = [],
  ages: List<Duration> = [],
  outage: Outage = Outage {},
}

pub shared port Instrument = Bench {
  plan,
  plan_outage,
  planned_outage,
  begin,
  injected,
  gaps,
  connection_ages,
}

pub fn Bench.new() -> Bench { Bench {} }

pub fn Bench.plan(edit self, position: Text, scripts: List<Script>) { @scripts[position] = scripts }

pub fn Bench.plan_outage(edit self, outage: Outage) { @outage = outage }
pub fn Bench.planned_outage(self) -> Outage { @outage }

// How long its connection had been open, for each command that came after a HANGUP.
pub fn Bench.connection_ages(self) -> List<Duration> { @ages }

// The vials that it has been asked for, in order.
pub fn Bench.injected(self) -> Text { @positions.join(" ") }

// The time from each command to the next, to a tenth of a second.
pub fn Bench.gaps(self) -> List<Duration> {
  List.filled_by(@times.size - 1, i => (@times[i + 1] - @times[i] + 50ms).round_down(100ms))
}

pub fn Bench.begin(
  edit self,
  position: Text,
  now: MonotonicTime,
  reopened: MonotonicTime?,
) -> Script {
  if reopened is some(time) { @ages.push(now - time) }
  @positions.push(position)
  @times.push(now)
  if edit @scripts.get(position) is some(scripts) and not scripts.is_empty() {
    return scripts.remove(0)
  }

  reads(good_reading(position))
}

// Lines that aren't due yet, or that came due with nobody connected, the soonest first.
type Outbox = List<(MonotonicTime, Text)>

pub fn serve() {
  var outbox: Outbox = [], back_at: MonotonicTime? = none
  while serve_until_refusing(edit outbox, edit back_at) {
    if tasks.sleep(Instrument.planned_outage().lasts) is not :woke { return }
  }
}

// Returns false once the scene is over.
fn serve_until_refusing(edit outbox: Outbox, edit back_at: MonotonicTime?) -> Bool {
  listener = net.listen("127.0.0.1", 7000) catch e { panic("can't listen: {e}") }
  while take Net.accept(listener) is :ok(connection) {
    now = Clock.monotonic()
    if back_at is some(time) and now < time { continue }
    has_hung_up = talk(connection, edit outbox, back_at.map(_ => now)) catch _ { false }
    if has_hung_up {
      outage = Instrument.planned_outage()
      back_at = Clock.monotonic() + outage.lasts
      if outage.lasts > 0s and not outage.accepts { return true }
    }
  }

  false
}

// Returns whether it hung up.
fn talk(connection: net.Conn, edit outbox: Outbox, reopened: MonotonicTime?) -> Bool {
  var lines = streams.LineReader.new(1000)
  while not tasks.is_canceled() {
    patience = outbox.first().map(((due, _)) => due - Clock.monotonic()) else forever
    if patience <= 0s {
      (_, line) = outbox.remove(0)
      if line == "HANGUP" { return true }
      connection.add(line.strip_suffix("...") else "{line}\n")
      continue
    }

    is_open = tasks.limit_waits(patience, () => connection.next_line(edit lines)) catch e {
      if e.cause is :timed_out | :stopped { continue }
      return false
    }

    if not is_open { return false }
    command = lines.line().utf8_lossy()
    ["INJECT", id, position] = command.words().list() else panic("bad command: {command}")
    for (delay, line) in Instrument.begin(position, Clock.monotonic(), reopened) {
      outbox.push((Clock.monotonic() + delay, line.replace("ID", id)))
    }

    outbox.sort_by(((due, _)) => due)
  }

  false
}

// A device that never stops talking, and never replies. Each read finds this piece waiting.
pub data Flood { piece: Text, bytes_read: Int = 0 }

pub Flood is Net {
  fn read_some(edit self, _c: net.Conn, edit into: List<u8>, max_bytes: Int) -> Net.read_some {
    bytes = @piece.bytes.first_items(max_bytes)
    into.extend(bytes)
    @bytes_read += bytes.size
    :ok(bytes.size)
  }

  forward connect, write, read, close, listen, listen_as, accept, connect_public, write_pieces
  forward write_counted, peek, write_some, wait_for_any, wait_for_close, bytes_written
  forward unacked_bytes, peer_key, cancel_on_close, shutdown, cancel_holder, reset_on_close
  forward is_open, keep_open, attach_to_task
}
