// The lines that are exchanged with the instrument. README.md describes them.
import ./readings { Reading }
import ./records { News }
import ./schedule { Injection }
import ./vials { Position }

pub data Reply { injection: Injection, news: News }

// The tag is new in each run, so that a late result from an earlier run can't pass for one of ours.
fn id_of(tag: Str, injection: Injection) -> Text {
  "{tag}-{injection.index + 1}-{injection.attempt + 1}"
}

fn parse_id(tag: Str, id: Str) -> Injection? {
  (row, attempt) = (try id.strip_prefix("{tag}-")).cut('-')
  Injection { index: try parse_ordinal(row), attempt: try parse_ordinal(try attempt) }
}

fn parse_ordinal(digits: Str) -> Size? { Size.of((try digits.parse_digits(10)) - 1) }

pub fn inject_command(tag: Str, injection: Injection, position: Position) -> Text {
  "INJECT {id_of(tag, injection)} {position}\n"
}

// Returns none for a line that isn't a reply to this run.
pub fn parse_reply(tag: Str, line: Str) -> Reply? {
  (verb, rest) = line.trim().cut(' ')
  (id, more) = (try rest).trim().cut(' ')
  detail = (more else "").trim()
  news: News = match verb {
    "INJECTED" => :injected
    "FAULT" => :fault(detail)
    "RESULT" => if Reading.parse(detail) is some(reading) {
      :result(reading)
    } else {
      :garbled(detail)
    }
    else => return none
  }

  Reply { injection: try parse_id(tag, id), news }
}
