// The value of a DATE line, which may be exact, approximate or a range.
import ./slack { Slack, no_slack }
import ./span { Span }
import ./written_date { Unreadable, WrittenDate }

// What the user has said about how to read dates.
pub data DateStyle { about: Slack, old_style_until: Int? = none }

fn DateStyle.span(self, words: [Str], slack: Slack = no_slack) -> Span {
  WrittenDate.parse(words).span(slack, @old_style_until)
}

fn DateStyle.range(self, from: [Str], to: [Str]) -> Span {
  earliest = @span(from).earliest
  latest = @span(to).latest
  if earliest is some(first) and latest is some(last) and first > last { fail Unreadable.backward }
  Span { earliest, latest }
}

// "Before" and "after" include their own date, as GEDCOM 7 says. Someone who's known to be dead by
// a census in 1850 is often written as dying "BEF 1850".
pub fn DateStyle.read(self, value: Str) -> Span {
  text = value.trim().upper_ascii()
  if text.starts_with("(") { fail Unreadable.only_words }

  // Only an interpreted date may be followed by a phrase.
  has_phrase = text.starts_with("INT ") and text.ends_with(")")
  words = (if has_phrase { text.cut('(').0 } else { text[..] }).words().list()
  keyword = words.first() else fail Unreadable.not_a_date
  rest = words[1..]
  match keyword {
    "ABT" | "ABOUT" | "CAL" | "EST" | "INT" => @span(rest, @about)
    "BEF" | "BEFORE" | "TO" => Span { latest: @span(rest).latest }
    "AFT" | "AFTER" => Span { earliest: @span(rest).earliest }
    "BET" | "BETWEEN" => {
      at = rest.find("AND") else fail Unreadable.not_a_date
      @range(rest[..at], rest[at + 1..])
    }
    "FROM" => {
      at = rest.find("TO") else return Span { earliest: @span(rest).earliest }
      @range(rest[..at], rest[at + 1..])
    }
    else => @span(words)
  }
}
