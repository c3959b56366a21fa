// How limits, readings and attempts are put into words, for the report and the log.
import system
import ./readings { Reading }
import ./records { Record, State }
import ./vials { Amount, Role }

pub fn limits_text(role: Role) -> Text {
  match role {
    :sample => ""
    :blank(limit) => "expected 0 within {amount_text(limit)}"
    :standard(expected, tolerance) =>
      "expected {amount_text(expected)} within {tolerance.text().without_trailing_zeros()}%"
  }
}

fn amount_text(amount: Amount) -> Text {
  claim spells(result, amount.units)

  amount.text().without_trailing_zeros()
}

// Whether a text is this many millionths, leaving out nothing but the point and zeros after it.
spec fn spells(text: Str, millionths: Int) -> Bool {
  in_full = fixed_point_text(millionths, 6)
  left_out = in_full.size - text.size
  0 <= left_out <= 7 and text + ".000000"[7 - left_out..] == in_full
}

// Whether a text is this reading's number, after a `<` if that's a detection limit.
pub spec fn shows(text: Str, reading: Reading) -> Bool {
  if not reading.is_below_detection { return shows_number(text, reading) }
  text.strip_prefix("<") is some(limit) and shows_number(limit, reading)
}

// Whether a text has exactly this reading's number, in plain form if six places are enough.
spec fn shows_number(text: Str, reading: Reading) -> Bool {
  if reading.floor == reading.ceiling and reading.floor % 100_000_000 == 0 {
    spells(text, reading.floor / 100_000_000)
  } else {
    text == reading.written
  }
}

// A number that needs more than six places is shown as the instrument wrote it.
pub fn reading_text(reading: Reading) -> Text {
  claim shows(result, reading)

  number = if reading.amount() is some(amount) { amount_text(amount) } else { reading.written }
  if reading.is_below_detection { "<{number}" } else { number }
}

pub fn describe(state: State) -> Text {
  // Nobody who reads a history or the log can take a detection limit for a measured amount.
  claim if state is :read(reading) and reading.is_below_detection { result.starts_with("read <") }

  match state {
    :injecting(_) => "injection requested"
    :analyzing(_) | :trailing(_) => "injected"
    :unconfirmed(_) => "injection timed out"
    :overdue(_) => "reading timed out"
    :faulted(reason) => "fault ({reason})"
    :read(reading) => "read {reading_text(reading)}"
    :unreadable(text) => "not a number ({text})"
  }
}

// Says what has just happened to the attempt at this index.
pub fn log_line(record: Record, at: Size, time: Moment) -> LogLine {
  attempt = record.attempts[at]
  latest = attempt.history().last() else panic("a history is never empty")
  remark = if latest != attempt.state {
    ", which conflicts with an earlier reply"
  } else if latest.fails_check(record.vial.role) {
    ", which fails and halts the run"
  } else if latest.is_open() and attempt.is_damaged {
    ", but its result's line was damaged"
  } else {
    ""
  }

  system.unquoted_line("{time} {record.vial.title()}, attempt {at + 1}: {describe(latest)}{remark}")
}
