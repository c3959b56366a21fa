// Splits the instrument's bytes into lines.

// This includes the ending. It only stops a device that never ends its line from filling the
// memory.
pub const max_line_bytes = 4096

// What separates the words of a line.
pub const blanks = ascii_set(" \t")

// An overlong line may be a check's result, so its first words are kept.
pub type Line = whole(text: Text) | overlong(start: Text)

// Both fields are about the line that hasn't ended yet, and stop growing at the limit.
pub type Splitter {
  text: List<u8> = [],
  start: List<u8> = [],  // It has one blank for each run of them, so they can't crowd out a word.
}

pub fn Splitter.new() -> Splitter { Splitter {} }

// Returns the lines that these bytes complete, without their endings.
pub fn Splitter.feed(edit self, bytes: [u8]) -> List<Line> {
  var lines = List<Line>()
  for byte in bytes {
    if byte == '\n' { lines.push(@end_line()) } else { @keep(byte) }
  }

  lines
}

fn Splitter.keep(edit self, byte: u8) {
  if @text.size < max_line_bytes { @text.push(byte) }
  is_padding = blanks.has(byte) and @start.last() is some(last) and blanks.has(last)
  if @start.size < max_line_bytes and not is_padding { @start.push(byte) }
}

fn Splitter.end_line(edit self) -> Line {
  line: Line = if @text.size < max_line_bytes {
    :whole(@text.utf8_lossy().trim_suffix("\r"))
  } else {
    :overlong(@start.utf8_lossy())
  }

  @text.clear()
  @start.clear()
  line
}
