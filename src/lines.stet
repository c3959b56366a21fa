// Splits the instrument's bytes into lines.

// This includes the ending. It only stops a device that never ends its line from filling the
// memory.
pub const max_line_bytes = 4096

// What separates the words of a line.
pub const blanks = ascii_set(" \t")

// `text` is as much of the line as the limit allows. An overlong line may be a check's result, so
// its first words are kept too, however far apart they are.
pub type Line = whole(text: Text) | overlong(text: Text, start: Text) | cut_short(text: Text)

pub fn Line.text(self) -> Str {
  match self {
    :whole(text) | :overlong(text, _) | :cut_short(text) => text
  }
}

// Both fields are about the line that hasn't ended yet, and stop growing at the limit.
pub type Splitter {
  text: List<u8> = [],
  start: List<u8> = [],  // It has one blank for each run of them, so they can't crowd out a word.
}

pub fn Splitter.new() -> Splitter { Splitter {} }

// Adds the lines that these bytes complete to `lines`, without their endings.
pub fn Splitter.feed(edit self, bytes: [u8], edit lines: List<Line>) {
  for byte in bytes {
    if byte == '\n' { lines.push(@end_line()) } else { @keep(byte) }
  }
}

// Call this when no more bytes will come. It returns the line that hadn't ended, if there is one.
pub fn Splitter.cut(edit self) -> Line? {
  if @text.is_empty() { return none }
  line = Line.cut_short(@text.utf8_lossy())
  self = Splitter.new()
  line
}

fn Splitter.keep(edit self, byte: u8) {
  if @text.size < max_line_bytes { @text.push(byte) }
  is_padding = blanks.has(byte) and @start.last() is some(last) and blanks.has(last)
  if @start.size < max_line_bytes and not is_padding { @start.push(byte) }
}

fn Splitter.end_line(edit self) -> Line {
  line: Line = if @text.size < max_line_bytes {
    :whole(@text.utf8_lossy().trim_suffix("\r"))
  } else {
    :overlong(@text.utf8_lossy(), @start.utf8_lossy())
  }

  @text.clear()
  @start.clear()
  line
}
