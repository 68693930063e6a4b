// Reads a report's text back, as its reader would. Days count from 1970.
import time
import ./scribe { month_word }
import ./span { Span }

// What the report says about a line of the file.
pub data Remark { line: Int, text: Text }
pub data Contradiction { facts: List<Remark> = [], has_hint: Bool = false }
pub data Row { heading: Text, noun: Text, written: Text, span: Span, remark: Text }

pub data Printed {
  contradictions: List<Contradiction> = [],
  most_cited: List<Remark> = [],
  warnings: List<Remark> = [],
  has_ages_in_doubt: Bool = false,
  rows: List<Row> = [],
}

fn number(digits: Str) -> Int { digits.to_int() else panic("a number was printed") }

fn read_day(text: Str) -> Int {
  [day, name, year] = text.words().list() else panic("a day has three words")
  month = List.filled_by(12, at => month_word(at + 1)).find(name) else panic("it has a month")
  (time.Date.of(number(year), month + 1, number(day)) else panic("the day exists")).day_number()
}

pub fn read_span(text: Str) -> Span {
  if text == "any time" { return Span {} }
  if text.strip_suffix(" or later") is some(first) { return Span { earliest: read_day(first) } }
  if text.strip_suffix(" or earlier") is some(last) { return Span { latest: read_day(last) } }
  (first, last) = text.cut_text(" to ")
  Span { earliest: read_day(first), latest: read_day(last else first) }
}

// An empty DATE line leaves its cell blank, so the cells after that one are found from the end.
fn read_row(heading: Str, line: Str) -> Row {
  var cells = line.split_text("  ").map(cell => cell.trim()).filter(cell => not cell.is_empty())
  has_remark = cells.last() is some("in doubt" | "unreadable" | "inferred" | "narrowed")
  remark: Text = if has_remark { cells.remove(cells.size - 1) } else { "" }
  span = read_span(cells.remove(cells.size - 1))
  Row { heading, noun: cells[0], written: cells[1..].join("  "), span, remark }
}

fn read_remark(line: Str) -> Remark? {
  (digits, text) = (try line.strip_prefix("  line ")).cut_text(": ")
  Remark { line: number(digits), text: try text }
}

pub fn Printed.read(report: Str) -> Printed {
  var printed = Printed {}
  for block in report.split_text("\n\n") {
    lines = block.lines()
    (heading, body) = (lines[0], lines[1..])
    facts = body.filter_map(line => read_remark(line))
    if heading.starts_with("Contradiction ") {
      count = if facts.size == 1 { "this fact" } else { "these {facts.size} facts" }
      expect heading.starts_with("Contradiction {printed.contradictions.size + 1}: {count} can't")
      has_hint = block.ends_with("See --old-style-until.")
      expect body.size == facts.size + if has_hint { 1 } else { 0 }
      printed.contradictions.push(Contradiction { facts, has_hint })
    } else if heading == "Cited most often, so check these first" {
      expect facts != [] and facts.size == body.size
      printed.most_cited = facts
    } else if heading == "Warnings" {
      printed.warnings = facts
    } else if heading.starts_with("Dates as recorded") {
      printed.has_ages_in_doubt = body.has("But where it cites ages, they ignore only those.")
    } else if not heading.starts_with("Checked ") {
      printed.rows.append(body.map(line => read_row(heading, line)))
    }
  }

  printed
}
