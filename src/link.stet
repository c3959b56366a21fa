// The TCP connection to the instrument, which is opened again whenever it's lost.
import net
import settings
import tasks
import ./lines { Line, Splitter }

// How much is read at once, so that a device that never stops talking can't put off a deadline.
const max_burst_bytes = 1 << 20

// How often to try for a connection while results are awaited.
const reconnect_interval = 1s

pub data Unreachable { reason: Text }

pub type Link {
  peer: settings.Peer,
  connection: net.Conn? = none,
  splitter: Splitter,
  is_unanswered: Bool = false,  // Nothing has arrived since the last command.
}

pub fn Link.new(peer: settings.Peer) -> Link { Link { peer, splitter: Splitter.new() } }

fn Link.connect(edit self) {
  if @connection is not none { return }
  @connection = net.connect(@peer.host, @peer.port) catch e { fail Unreachable { reason: "{e}" } }

  // Half a line from the last connection mustn't be read: "RESULT x 10" may have been "RESULT x
  // 105".
  @splitter = Splitter.new()
  Log.line("connected to the instrument")
}

// Fails only if nothing was sent. A write that breaks may have got through, so that's left for the
// injection's timeout to settle.
pub fn Link.send(edit self, command: Str) {
  @connect()
  @is_unanswered = true
  connection = @connection else panic("connect leaves a connection")
  if Net.write(connection, command) is not :sent { Log.line("a command may not have been sent") }
}

// Waits up to `patience` for something to arrive, and returns all the lines that have.
pub fn Link.receive(edit self, patience: Duration) -> List<Line> {
  var bytes = List<u8>()
  if patience > 0s {
    tasks.limit_waits(patience, () => @wait_for_bytes(edit bytes))
  }

  @read_waiting_bytes(edit bytes)
  if not bytes.is_empty() { @is_unanswered = false }
  @splitter.feed(bytes)
}

fn Link.wait_for_bytes(edit self, edit bytes: List<u8>) {
  while @connection is none {
    if tasks.sleep(reconnect_interval) is not :woke { return }
    @connect() catch _ {}  // The injections that are waiting will time out if this goes on.
  }

  connection = @connection else panic("the loop ends with a connection")
  if Net.read(connection, edit bytes, max_burst_bytes) is :closed | :malformed { @disconnect() }
}

fn Link.read_waiting_bytes(edit self, edit bytes: List<u8>) {
  while @connection is some(connection) and bytes.size < max_burst_bytes {
    match Net.read_some(connection, edit bytes, max_burst_bytes) {
      :ok(0) => return
      :ok(_) => {}
      :closed | :broken => @disconnect()
    }
  }
}

// Call this when a command has timed out. A connection can die without a sign, and every retry
// would then be lost on it. One that shows any life is kept, since closing it could lose a result.
pub fn Link.drop_if_silent(edit self) {
  if @is_unanswered and @connection is some(connection) {
    Net.reset_on_close(connection)  // Or the system could still deliver that command, out of turn.
    @disconnect()
  }
}

fn Link.disconnect(edit self) {
  @connection = none
  Log.line("lost the connection to the instrument")
}
