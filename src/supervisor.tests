import fake_net { ConnectOutcome, Network }
import net
import settings
import system { FakeDisk }
import ./fake_instrument { Flood }
import ./fixtures { batch_of, limits }
import ./schedule { Limits }

with fake_net, Fs, Disk, FileInfo, FileControl = FakeDisk.new()

fn supervisor_with(outage_timeout: Duration) -> Supervisor {
  peer = settings.parse_peer("127.0.0.1:7000") else panic("it's valid")
  run = Run.new(batch_of("S1"), Limits { ..limits, retries: 0, inject_timeout: 2s, outage_timeout })
  Supervisor.new(run, Link.new(peer), "report.csv", none)
}

test "a connection that hangs is an outage, which uses no attempt and ends on time" {
  Network.dials(7000, 0, [:silent])
  outage_timeout = each(2s, 25s)
  var supervisor = supervisor_with(outage_timeout)
  expect supervisor.supervise() is :unreachable
  expect outage_timeout <= supervisor.now() < outage_timeout + 100ms
  expect supervisor.run.records[0].attempts.is_empty()
}

test "the first connection gets a fair try and needs no pause, even after an outage" {
  _listener = net.listen("127.0.0.1", 7000)
  (refusals, outage_timeout) = each((0, 1us), (3, 1m))
  Network.dials(
    7000,
    0,
    List.filled(refusals, ConnectOutcome.refused(:not_listening)) + [:delay(200)],
  )
  var supervisor = supervisor_with(outage_timeout)
  expect supervisor.supervise() is :ended and supervisor.run.records[0].attempts.size == 1
  expect (supervisor.now() - 1s * refusals).round_down(100ms) == 2200ms
}

// An instrument and a log. S1's first reading times out, and every other injection reads 10 at
// once. After S1's retry, something arrives while each line of the log is held up: first a line of
// chatter each time, and in the end S1's failure.
type HeldLog {
  chatter: Size,  // How many lines of the log get chatter.
  backlog: Size,  // How many bytes come just ahead of the failure.
  arrived: List<u8> = [],
  read_up_to: Size = 0,
  ids: List<Text> = [],
  has_failed: Bool = false,
  late_commands: Size = 0,
}

HeldLog is Log {
  fn line(edit self, _line: LogLine) {
    if @ids.size < 2 or @has_failed { return }
    if @chatter > 0 {
      @chatter -= 1
      @arrived.extend("TRACE 1 0.0123456\n")
    } else {
      @arrived.extend("{"x".repeat(@backlog)}\nRESULT {@ids[0]} 12\n")
      @has_failed = true
    }
  }

  forward record, is_enabled
}

fn HeldLog.hand_over(edit self, edit into: List<u8>, max_bytes: Int) -> Int {
  piece = @arrived[@read_up_to..].first_items(min(max_bytes, 65_536))
  into.extend(piece)
  @read_up_to += piece.size
  piece.size
}

HeldLog is Net {
  fn write(edit self, _c: net.Conn, bytes: [u8]) -> Net.write {
    id = bytes.words().get(1)?.utf8_lossy() else panic("a command has an id")
    @arrived.extend(if @ids.is_empty() { "INJECTED {id}\n" } else { "RESULT {id} 10\n" })
    @ids.push(id)
    if @has_failed { @late_commands += 1 }
    :sent
  }

  fn read(edit self, _c: net.Conn, edit into: List<u8>, max_bytes: Int) -> Net.read {
    count = @hand_over(edit into, max_bytes)
    if count > 0 { :ok(count) } else { :timed_out }
  }

  fn read_some(edit self, _c: net.Conn, edit into: List<u8>, max_bytes: Int) -> Net.read_some {
    :ok(@hand_over(edit into, max_bytes))
  }

  forward connect, close, listen, listen_as, accept, connect_public, write_pieces, write_counted
  forward peek, write_some, wait_for_any, wait_for_close, bytes_written, unacked_bytes, peer_key
  forward cancel_on_close, shutdown, cancel_holder, reset_on_close, is_open, keep_open
  forward attach_to_task
}

fn expect_no_late_injection(chatter: Size, backlog: Size) {
  _listener = net.listen("127.0.0.1", 7000)
  peer = settings.parse_peer("127.0.0.1:7000") else panic("it's valid")
  run = Run.new(batch_of("S1 a b c d e f g h S2"), limits)
  var supervisor = Supervisor.new(run, Link.new(peer), "report.csv", none)
  var held = HeldLog { chatter, backlog }
  with Net, Log = edit held { expect supervisor.supervise() is :ended }
  expect held.has_failed and held.late_commands == 0
  expect supervisor.run.records[0].has_failed()
}

test "a failure that arrives while chatter is being logged stops the next injection" {
  expect_no_late_injection(chatter: 4, backlog: 0)
}

type Chatter = Int where 0 <= it <= 25  // The run logs more lines than this.
type Megabytes = Int where 0 <= it <= 3

test "whichever line of the log is held up, and whatever piles up, no injection follows a failure" (
  chatter: Chatter,
  megabytes: Megabytes,
) {
  expect_no_late_injection(chatter, backlog: megabytes << 20)
}

test "a backlog that never ends doesn't keep the run from ending" {
  _listener = net.listen("127.0.0.1", 7000)
  var supervisor = supervisor_with(1m)
  var flood = Flood { piece: "x".repeat(1 << 20) }
  with Net = edit flood { expect supervisor.supervise() is :ended }
  expect supervisor.run.records[0].attempts is [only] and only.state is :unconfirmed(_)

  // It tries to catch up once, and not again before each decision.
  expect 64 << 20 <= flood.bytes_read < 128 << 20
}
