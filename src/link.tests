import fake_net
import ./fake_instrument { Flood }
import ./lines { max_line_bytes }

with fake_net

fn new_link() -> Link {
  Link.new(settings.parse_peer("127.0.0.1:7000") else panic("it's valid"))
}

fn connected_link() -> Link {
  var link = new_link()
  link.connect(1s)
  expect link.state() is :first
  link
}

fn accept(listener: net.Conn) -> net.Conn {
  :ok(connection) = take Net.accept(listener) else panic("nobody connected")
  connection
}

test "an instrument that isn't there is tried once a second" {
  var link = new_link()
  began = Clock.monotonic()
  for _ in 0..6 {
    link.connect(1m)
    expect link.receive(0s).is_empty() and link.state() is :closed
  }

  expect Net.connect.calls.size == 6 and 5s <= Clock.monotonic() - began < 5100ms
}

test "lines are put together from pieces, and all that have arrived are returned" {
  listener = net.listen("127.0.0.1", 7000)
  var link = connected_link()
  link.send("hello\n")
  instrument = accept(listener)
  instrument.add("on")
  expect link.receive(1s).is_empty()

  for piece in ["e\r\n", "x".repeat(max_line_bytes + 1), "\ntwo\n"] { instrument.add(piece) }
  _ = tasks.sleep(1s)
  kept = "x".repeat(max_line_bytes)
  expect link.receive(0s) == [:whole("one"), :overlong(kept, kept), :whole("two")]
}

test "a lost connection is opened again, and the line that it cut short is marked as such" {
  listener = net.listen("127.0.0.1", 7000)
  var link = connected_link()
  link.send("hello\n")
  first = accept(listener)
  first.add("whole\nRESULT x 10")
  Net.shutdown(first)
  _ = tasks.sleep(1s)
  expect link.receive(1s) == [:whole("whole"), :cut_short("RESULT x 10")]

  expect link.state() is :closed
  link.connect(5s)
  expect link.receive(0s).is_empty() and link.state() is :reopened
  second = accept(listener)
  second.add("RESULT x 105\n")
  expect link.receive(1s) == [:whole("RESULT x 105")]
}

test "a connection is given up after a timeout only if it has been silent" {
  listener = net.listen("127.0.0.1", 7000)
  var link = connected_link()
  link.send("hello\n")
  instrument = accept(listener)
  instrument.add("something\n")
  _ = link.receive(1s)
  link.drop_if_silent()
  expect link.connection is not none

  link.send("hello\n")
  link.drop_if_silent()
  expect link.connection is none
}

test "a line that's cut short by dropping a silent connection isn't lost" {
  listener = net.listen("127.0.0.1", 7000)
  var link = connected_link()
  instrument = accept(listener)
  instrument.add("RESULT x 10")
  expect link.receive(1s).is_empty()

  link.send("hello\n")
  link.drop_if_silent()
  if each(false, true) { link.connect(5s) }
  expect link.receive(0s) == [:cut_short("RESULT x 10")]
}

test "a silent connection is reset, so that its command can't be delivered out of turn" {
  listener = net.listen("127.0.0.1", 7000)
  var link = connected_link()
  link.send("hello\n")
  instrument = accept(listener)
  link.drop_if_silent()
  _ = tasks.sleep(1s)

  // A clean close would end with :closed.
  var bytes = List<u8>()
  _ = Net.read_some(instrument, edit bytes, 100)
  expect Net.read_some(instrument, edit bytes, 100) is :broken
}

test "a line can have 4,096 bytes with its ending, and no more" {
  listener = net.listen("127.0.0.1", 7000)
  var link = connected_link()
  link.send("hello\n")
  instrument = accept(listener)
  ending = each("\n", "\r\n")
  longest = "x".repeat(4096 - ending.size)
  instrument.add("{longest}y{ending}{longest}{ending}")
  _ = tasks.sleep(1s)
  expect link.receive(0s) is [:overlong(_, _), :whole(text)] and text == longest
}

test "a device that never stops talking can't keep the loop from its deadlines" {
  _listener = net.listen("127.0.0.1", 7000)
  var link = connected_link()
  link.send("hello\n")
  with Net = Flood { piece: "{"x".repeat(3999)}\n" } { expect not link.receive(0s).is_empty() }
}
