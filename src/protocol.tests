import ./fixtures { reading_of }
import ./vials { Amount }

fn news_in(line: Str) -> News? { parse_reply("ab", line)?.news }

test "each kind of reply is read" {
  expect news_in("INJECTED ab-1-1") == :injected
  expect news_in("FAULT ab-1-1 needle is blocked") == :fault("needle is blocked")
  expect news_in("FAULT ab-1-1") == :fault("")
  expect news_in("RESULT ab-1-1 -0.25") is some(:result(small)) and small.amount() == -0.25
  expect news_in(" RESULT  ab-1-1  1.5e3 ") is some(:result(large)) and large.amount() == 1500
  expect news_in("RESULT ab-1-1 0.1234567") is some(:result(long)) and long.written == "0.1234567"
}

test "tabs separate words as spaces do" {
  expect news_in("INJECTED\tab-1-1\tok") == :injected
  expect news_in("\tFAULT \tab-1-1\t needle\tblocked\t") == :fault("needle\tblocked")
  expect news_in("RESULT\tab-1-1\t12") is some(:result(reading)) and reading.amount() == 12
}

test "an overlong line is a reply only if it begins as a result for this run" {
  expect parse_line("ab", :overlong(each("RESULT ab-2-1 10.0", "RESULT ab-2-1 "))) == Reply {
    injection: Injection { index: 1, attempt: 0 },
    news: :garbled("its line is too long"),
  }

  other = each("RESULT cd-2-1 10.0", "RESULT ab-2-1x", "FAULT ab-2-1 jam", "INJECTED ab-2-1 ")
  expect parse_line("ab", :overlong(other)) is none
}

test "a result that isn't a number is still a result" {
  text = each("", "OVER", "NaN", "1e99", "10 mg")
  expect news_in("RESULT ab-1-1 {text}") == :garbled(text)
}

test "other lines, and another run's replies, aren't ours" {
  line = each(
    "",
    "READY",
    "RESULT",
    "HELLO ab-1-1",
    "RESULT cd-1-1 10",
    "RESULT ab-0-1 10",
    "RESULT ab-1 10",
    "RESULT ab-1-1-1 10",
    "RESULT ab-99999999999999999999-1 10",
  )
  expect parse_reply("ab", line) is none
}

test "a reply goes to the injection that was asked for" (injection: Injection, reading: Amount) {
  id = inject_command("ab", injection, "A1").words().get(1) else panic("a command has an id")
  expect parse_reply("ab", "RESULT {id} {reading}")
    == Reply { injection, news: :result(reading_of(reading)) }
}
