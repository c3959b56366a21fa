test "lines are the same however their bytes are cut up" (cut: Size) {
  sent = "one\r\n\nRESULT \t{" ".repeat(5000)}id 1{"0".repeat(5000)}\n\ttwo  2\nunfinished"
  at = cut % sent.size
  var splitter = Splitter.new(), lines = List<Line>()
  splitter.feed(sent[..at], edit lines)
  splitter.feed(sent[at..], edit lines)
  overlong = Line.overlong("RESULT \t".pad_end(4096), "RESULT id 1".pad_end(4096, '0'))
  expect lines == [:whole("one"), :whole(""), overlong, :whole("\ttwo  2")]
  expect splitter.cut() == :cut_short("unfinished") and splitter.cut() is none
}

test "a line that never ends doesn't fill the memory" {
  var splitter = Splitter.new(), lines = List<Line>()
  splitter.feed("x ".repeat(50_000), edit lines)
  expect lines.is_empty()
  expect splitter.text.size == 4096 and splitter.start.size == 4096
}
