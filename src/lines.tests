test "lines are the same however their bytes are cut up" (cut: Size) {
  sent = "one\r\n\nRESULT \t{" ".repeat(5000)}id 1{"0".repeat(5000)}\n\ttwo  2\nunfinished"
  at = cut % sent.size
  var splitter = Splitter.new()
  first = splitter.feed(sent[..at])
  start = "RESULT id 1".pad_end(4096, '0')
  expect first + splitter.feed(sent[at..])
    == [:whole("one"), :whole(""), :overlong(start), :whole("\ttwo  2")]
}

test "a line that never ends doesn't fill the memory" {
  var splitter = Splitter.new()
  expect splitter.feed("x ".repeat(50_000)).is_empty()
  expect splitter.text.size == 4096 and splitter.start.size == 4096
}
