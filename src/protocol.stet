// The lines that are exchanged with the instrument. README.md describes them.
import ./lines { Line, blanks }
import ./readings { Reading }
import ./records { News, Record }
import ./schedule { Injection }
import ./vials { Position }

pub data Reply { injection: Injection, news: News }

// The tag is new in each run, so that a late result from an earlier run can't pass for one of ours.
fn id_of(tag: Str, injection: Injection) -> Text {
  "{tag}-{injection.index + 1}-{injection.attempt + 1}"
}

fn parse_id(tag: Str, id: Str) -> Injection? {
  (row, attempt) = (try id.strip_prefix("{tag}-")).cut('-')
  Injection { index: try parse_ordinal(row), attempt: try parse_ordinal(try attempt) }
}

fn parse_ordinal(digits: Str) -> Size? { Size.of((try digits.parse_digits(10)) - 1) }

// A reply that quotes an injection's id is never taken for another injection's.
pub proof fn ids_read_back(tag: Str, injection: Injection) {
  claim parse_id(tag, id_of(tag, injection)) == injection
}

// Nor is a reply to another run taken for one of ours. Tags all have the same length.
pub proof fn other_runs_are_ignored(tag: Str, other: Str, injection: Injection) {
  require tag != other, tag.size == other.size
  claim parse_id(tag, id_of(other, injection)) is none
}

pub fn inject_command(tag: Str, injection: Injection, position: Position) -> Text {
  // The instrument gets the vial's whole position, and an id that leads back to this injection.
  claim {
    id = result.strip_prefix("INJECT ")?.strip_suffix(" " + position + "\n")
    id is some(quoted) and parse_id(tag, quoted) == injection
  }

  proof ids_read_back(tag, injection)
  "INJECT {id_of(tag, injection)} {position}\n"
}

// Returns none for a line that isn't a reply to this run.
pub fn parse_line(tag: Str, line: Line) -> Reply? {
  claim if line is :whole(text) { result == parse_reply(tag, text) }

  // A result that's too long is never lost, nor judged by the digits that were kept.
  claim if line is :overlong(_, start) {
    if parse_reply(tag, start) is some(begun) and begun.news is :result(_) | :garbled(_) {
      result is some(reply) and reply.injection == begun.injection and reply.news is :garbled(_)
    } else {
      result is none
    }
  }

  // Half a line is never believed: "RESULT x 10" may have been "RESULT x 105".
  claim if line is :cut_short(_) { result is none }

  match line {
    :whole(text) => parse_reply(tag, text)
    :cut_short(_) => none
    :overlong(_, start) => {
      reply = try parse_reply(tag, start)
      if reply.news is :injected | :fault(_) { return none }
      Reply { ..reply, news: :garbled("its line is too long") }
    }
  }
}

// The injections whose ids follow a RESULT anywhere in this line, apart from one whose result
// `reply` is. That's what the line was read as.
pub fn damaged_results(tag: Str, line: Line, reply: Reply?, records: [Record]) -> List<Injection> {
  taken = if reply?.news is some(:result(_) | :garbled(_)) { reply?.injection } else { none }
  line.text()
    .split_text("RESULT")[1..]
    .filter_map(rest => find_id(tag, rest.trim_start_chars(blanks), records))
    .filter(injection => injection != taken)
}

// The injection whose id begins this text. A number may have run into that id, and one id can begin
// another, so it's the longest that has been sent.
fn find_id(tag: Str, text: Str, records: [Record]) -> Injection? {
  index = try parse_ordinal((try text.strip_prefix("{tag}-")).cut('-').0)
  for attempt in reverse 0..(try records.get(index)).attempts.size {
    injection = Injection { index, attempt }
    if text.starts_with(id_of(tag, injection)) { return injection }
  }

  none
}

// Returns the first word, and what follows it.
fn cut_word(text: Str) -> (Str, Str) {
  end = text.bytes.find_in(blanks) else text.size
  (text[..end], text[end..].trim())
}

pub fn parse_reply(tag: Str, line: Str) -> Reply? {
  (verb, rest) = cut_word(line.trim())
  (id, detail) = cut_word(rest)
  news: News = match verb {
    "INJECTED" => :injected
    "FAULT" => :fault(detail)
    "RESULT" => if Reading.parse(detail) is some(reading) {
      :result(reading)
    } else {
      :garbled(detail)
    }
    else => return none
  }

  Reply { injection: try parse_id(tag, id), news }
}

// A result reaches its own injection whole, as a reading if it's a number and as garbled if not.
pub proof fn results_are_passed_on(tag: Str, id: Str, sent: Str, gap: Str, line: Str) {
  require gap == " " or gap == "\t", line == "RESULT" + gap + id + gap + sent
  require id.size > 0, every byte in id.bytes { byte > ' ' }
  require sent.size > 0, sent[0] > ' ', sent[sent.size - 1] > ' '
  claim if parse_id(tag, id) is some(injection) {
    parse_reply(tag, line) is some(reply)
      and reply.injection == injection
      and if Reading.parse(sent) is some(reading) {
        reply.news == :result(reading)
      } else {
        reply.news == :garbled(sent)
      }
  }

  // These follow the line through each trim and cut.
  rest = id + gap + sent
  prove line.trim() == line
  prove line[6] == gap[0] and cut_word(line).0 == "RESULT" and cut_word(line).1 == rest
  prove rest[id.size] == gap[0] and cut_word(rest).0 == id and cut_word(rest).1 == sent
}
