// GEDCOM's syntax: encodings, lines, and the records that the lines' levels make.

// A line `may_be_cut` if the file stops on it, with no line ending and no TRLR.
pub data Line {
  number: Size,
  level: Int,
  id: Str?,
  tag: Text,
  value: Str,
  may_be_cut: Bool = false,
}

// A line, and all the deeper lines that follow it.
pub type Node { pub readonly lines: [Line] } where lines.size > 0

pub type Record =
  | whole(Node)
  // Nobody can tell what the lines after a bad one belong to, so only the first is given.
  | damaged(first: Node, bad_line: Size)

pub data NotGedcom {}

pub fn Node.number(self) -> Size { @lines[0].number }
pub fn Node.id(self) -> Str? { @lines[0].id }
pub fn Node.tag(self) -> Str { @lines[0].tag }

pub fn Node.children(self) -> List<Node> {
  var children = List<Node>(), start = 1
  for end in 2..=@lines.size {
    if end == @lines.size or @lines[end].level == @lines[start].level {
      children.push(Node { lines: @lines[start..end] })
      start = end
    }
  }

  children
}

pub fn Node.tagged(self, tag: Str) -> List<Node> { @children().filter(child => child.tag() == tag) }

// Returns the nodes with this tag at any depth.
pub fn Node.descendants_tagged(self, tag: Str) -> List<Node> {
  var found = List<Node>()
  for start, line in @lines {
    if line.tag != tag { continue }
    rest = @lines[start + 1..]
    below = rest.find_where(other => other.level <= line.level) else rest.size
    found.push(Node { lines: @lines[start..start + 1 + below] })
  }

  found
}

// Returns the line's value, joined with the lines that continue it.
pub fn Node.value(self) -> Text {
  var value: Text = @lines[0].value
  for child in @children() {
    if child.tag() == "CONT" { value.push(' ') }
    if child.tag() is "CONC" | "CONT" { value.add(child.lines[0].value) }
  }

  value.trim()
}

// Whether the file may end in the middle of the value, on its own line or one that continues it.
pub fn Node.may_be_cut(self) -> Bool {
  @lines[0].may_be_cut
    or @children().any(child => child.tag() is "CONC" | "CONT" and child.lines[0].may_be_cut)
}

// Returns a value that's one of a fixed set of words, whose case doesn't matter, in upper case.
pub fn Node.keyword(self) -> Text { @value().upper_ascii() }

// Whether an event didn't happen. Some programs write "1 MARR N" to say that there was no marriage.
pub fn Node.is_denied(self) -> Bool { @keyword() == "N" }

fn from_utf16(bytes: [u8], is_big_endian: Bool) -> Text {
  units =
    bytes.chunks(2).filter_map(pair => if is_big_endian { pair.be16(0) } else { pair.le16(0) })
  Text.from_utf16(units)
}

// Returns a file's text, with LF at the end of each line. Levels, tags and dates are ASCII in all
// of GEDCOM's encodings, so a byte that isn't UTF-8 only spoils a letter of a name.
pub fn decode(bytes: [u8]) -> Text {
  text = match bytes {
    [0xFF, 0xFE, ..] | ['0', 0, ..] => from_utf16(bytes, is_big_endian: false)
    [0xFE, 0xFF, ..] | [0, '0', ..] => from_utf16(bytes, is_big_endian: true)
    else => bytes.utf8_lossy()
  }

  text.trim_prefix("\u{FEFF}").replace("\r\n", "\n").replace("\n\r", "\n").replace("\r", "\n")
}

fn first_word(text: Str) -> (Str, Str) {
  (word, rest) = text.trim_start().cut(' ')
  (word, rest else "")
}

// Reads `level [@id@] TAG [value]`.
fn parse_line(text: Str, number: Size) -> Line? {
  (digits, after_level) = first_word(text)
  level = try Int.of(try digits.parse_digits(10))
  (second, after_second) = first_word(after_level)
  id: Str? = if second.starts_with("@") and second.ends_with("@") { second } else { none }
  (tag, value) = if id is none { (second, after_second) } else { first_word(after_second) }
  if tag.is_empty() or not tag.bytes.all(c => c.is_letter() or c.is_digit() or c == '_') {
    return none
  }

  Line { number, level, id, tag: tag.upper_ascii(), value }
}

fn record_of(lines: [Line], bad_line: Size?) -> Record {
  if bad_line is some(bad) {
    :damaged(Node { lines: lines[..1] }, bad)
  } else {
    :whole(Node { lines })
  }
}

// Passes on one record at a time, so that a large file's lines are never all in memory.
pub fn each_record(text: Str, handle: fn(Record)) {
  var lines = List<Line>(), bad_line: Size? = none, number: Size = 0
  for raw in text.split('\n') {
    number += 1
    if raw.is_blank() { continue }
    parsed = parse_line(raw, number)
    if parsed is some(line) and line.level == 0 {
      if not lines.is_empty() { handle(record_of(lines, bad_line)) }
      lines.clear()
      lines.push(line)
      bad_line = none
      continue
    }

    previous_level = lines.last()?.level else fail NotGedcom {}
    if parsed is some(line) and line.level <= previous_level + 1 {
      lines.push(line)
    } else if bad_line is none {
      bad_line = number
    }
  }

  if lines.is_empty() { fail NotGedcom {} }

  // If the last line had an ending, `number` has gone on to the empty line after it.
  last = lines.size - 1
  lines[last].may_be_cut = lines[last].number == number and lines[0].tag != "TRLR"
  handle(record_of(lines, bad_line))
}
