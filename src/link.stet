// The TCP connection to the instrument, which is opened again whenever it's lost.
import net
import settings
import tasks
import ./contact { Connection }
import ./lines { Line, Splitter }

// How much is read at once, so that a device that never stops talking can't put off a deadline.
const max_burst_bytes = 1 << 20

// How often to try for a connection while there's none.
pub const reconnect_interval = 1s

pub type Link {
  peer: settings.Peer,
  connection: net.Conn? = none,
  splitter: Splitter,
  unreturned: List<Line> = [],  // The lines that `receive` has yet to return.
  is_unanswered: Bool = false,  // Nothing has arrived since this connection's last command.
  // The last read stopped at its limit, so more may be waiting.
  pub readonly is_behind: Bool = false,
  was_lost: Bool = false,
  last_try: MonotonicTime? = none,
  unlogged: List<LogLine> = [],  // Only the supervisor writes the log.
}

pub fn Link.new(peer: settings.Peer) -> Link { Link { peer, splitter: Splitter.new() } }

pub fn Link.state(self) -> Connection {
  if @connection is none { :closed } else if @was_lost { :reopened } else { :first }
}

pub fn Link.take_unlogged(edit self) -> List<LogLine> { replace(edit @unlogged, []) }

// Tries once for a connection, if its turn comes within `patience`.
pub fn Link.connect(edit self, patience: Duration) {
  tasks.limit_waits(patience, () => {
    if @last_try is some(time)
        and tasks.sleep(time + reconnect_interval - Clock.monotonic()) is not :woke {
      return
    }

    @last_try = Clock.monotonic()
    @connection = net.connect(@peer.host, @peer.port) catch e {
      if e.cause is not :stopped { @unlogged.push("can't reach the instrument: {e}") }
      return
    }

    @unlogged.push("connected to the instrument")
  })
}

// A write that breaks may have got through, so that's left for the injection's timeout to settle.
pub fn Link.send(edit self, command: Str) {
  proved require @state() is not :closed

  @is_unanswered = true
  connection = @connection else panic("the caller has seen to that")
  if Net.write(connection, command) is not :sent {
    @unlogged.push("a command may not have been sent")
  }
}

// Returns all the lines that have arrived. If there's a connection, it waits up to `patience` for
// the first bytes.
pub fn Link.receive(edit self, patience: Duration) -> List<Line> {
  claim if patience == 0s and @state() is not :closed { Net.read_some called }
  claim Log.line never called

  var bytes = List<u8>()
  is_lost = @connection is some(connection) and not read_burst(connection, edit bytes, patience)
  if not bytes.is_empty() { @is_unanswered = false }
  @is_behind = bytes.size >= max_burst_bytes
  @splitter.feed(bytes, edit @unreturned)
  if is_lost { @disconnect() }
  replace(edit @unreturned, [])
}

// Returns whether the connection is still open.
fn read_burst(connection: net.Conn, edit bytes: List<u8>, patience: Duration) -> Bool {
  if patience > 0s {
    answer = tasks.limit_waits(patience, () => Net.read(connection, edit bytes, max_burst_bytes))
    if answer is :closed | :malformed { return false }
  }

  while bytes.size < max_burst_bytes {
    match Net.read_some(connection, edit bytes, max_burst_bytes) {
      :ok(0) => return true
      :ok(_) => {}
      :closed | :broken => return false
    }
  }

  true
}

// Call this when a command has timed out. A connection can die without a sign, and every retry
// would then be lost on it. One that shows any life is kept, since closing it could lose a result.
pub fn Link.drop_if_silent(edit self) {
  if @is_unanswered and @connection is some(connection) {
    Net.reset_on_close(connection)  // Or the system could still deliver that command, out of turn.
    @disconnect()
    @last_try = none  // The instrument didn't turn that one away, so the next try needn't wait.
  }
}

// Half a line mustn't be lost with its connection, nor be finished by the next one. So it's cut
// short here, and `receive` returns it.
pub fn Link.close(edit self) {
  @connection = none
  if @splitter.cut() is some(line) { @unreturned.push(line) }
}

fn Link.disconnect(edit self) {
  @close()
  @is_unanswered = false
  @was_lost = true
  @unlogged.push("lost the connection to the instrument")
}
