import ./fixtures { batch_of, reading_of }
import ./lines { Splitter }
import ./vials { Amount }

fn news_in(line: Str) -> News? { parse_reply("ab", line)?.news }

test "each kind of reply is read" {
  expect news_in("INJECTED ab-1-1") == :injected
  expect news_in("FAULT ab-1-1 needle is blocked") == :fault("needle is blocked")
  expect news_in("FAULT ab-1-1") == :fault("")
  expect news_in("RESULT ab-1-1 -0.25") is some(:result(small)) and small.amount() == -0.25
  expect news_in(" RESULT  ab-1-1  1.5e3 ") is some(:result(large)) and large.amount() == 1500
  expect news_in("RESULT ab-1-1 0.1234567") is some(:result(long)) and long.written == "0.1234567"
}

test "tabs separate words as spaces do" {
  expect news_in("INJECTED\tab-1-1\tok") == :injected
  expect news_in("\tFAULT \tab-1-1\t needle\tblocked\t") == :fault("needle\tblocked")
  expect news_in("RESULT\tab-1-1\t12") is some(:result(reading)) and reading.amount() == 12
}

test "an overlong line is a reply only if it begins as a result for this run" {
  start = each("RESULT ab-2-1 10.0", "RESULT ab-2-1 ")
  expect parse_line("ab", :overlong(start, start)) == Reply {
    injection: Injection { index: 1, attempt: 0 },
    news: :garbled("its line is too long"),
  }

  other = each("RESULT cd-2-1 10.0", "RESULT ab-2-1x", "FAULT ab-2-1 jam", "INJECTED ab-2-1 ")
  expect parse_line("ab", :overlong(other, other)) is none
}

test "a result that isn't a number is still a result" {
  text = each("", "OVER", "NaN", "1e99", "10 mg")
  expect news_in("RESULT ab-1-1 {text}") == :garbled(text)
}

test "other lines, and another run's replies, aren't ours" {
  line = each(
    "",
    "READY",
    "RESULT",
    "HELLO ab-1-1",
    "RESULT cd-1-1 10",
    "RESULT ab-0-1 10",
    "RESULT ab-1 10",
    "RESULT ab-1-1-1 10",
    "RESULT ab-99999999999999999999-1 10",
  )
  expect parse_reply("ab", line) is none
}

test "a reply goes to the injection that was asked for" (injection: Injection, reading: Amount) {
  id = inject_command("ab", injection, "A1").words().get(1) else panic("a command has an id")
  expect parse_reply("ab", "RESULT {id} {reading}")
    == Reply { injection, news: :result(reading_of(reading)) }
}

// The ids whose results this line damages, in a run whose two vials have had 10 attempts each.
fn damaged_in(sent: Str) -> Text {
  var records = batch_of("S1 S2").map(vial => Record.new(vial))
  for edit record in records {
    for _ in 0..10 { record.begin_attempt(1m) }
  }

  var splitter = Splitter.new(), lines = List<Line>()
  splitter.feed("{sent}\n", edit lines)
  [line] = lines else panic("it's one line")
  damaged_results("ab", line, parse_line("ab", line), records)
    .map(each => id_of("ab", each))
    .join(" ")
}

test damaged_in {
  "RESULTab-1-2 12"                                => "ab-1-2"
  "RESULT ab-1-212"                                => "ab-1-2"
  "x RESULT ab-1-10 12"                            => "ab-1-10"
  "RESULT ab-1-1 3RESULT \tab-2-1 12RESULT ab-2-2" => "ab-2-1 ab-2-2"
  "FAULT ab-1-1 lampRESULT ab-1-1 12"              => "ab-1-1"
  "RESULT ab-1-10 12"                              => ""
  "RESULT ab-1-1 OVER"                             => ""
  "RESULT ab-1-"                                   => ""
  "RESLT ab-1-1 12"                                => ""
  "x RESULT cd-1-1 12"                             => ""
  "x RESULT ab-3-1 12"                             => ""
}

test "a damaged result's id has to be within its line's first 4,096 bytes" {
  fill: u8 = each('x', ' ')
  expect damaged_in("{"xRESULT ab-1-1".pad_start(4096, fill)} 12") == "ab-1-1"
  expect damaged_in("{"xRESULT ab-1-1".pad_start(4097, fill)} 12") == ""
}
