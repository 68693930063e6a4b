// The value of a DATE line, which may be exact, approximate or a range.
import ./slack { Slack, no_slack }
import ./span { Span }
import ./written_date { Unreadable, WrittenDate, fixed_number }

pub type DateValue =
  | exact(WrittenDate)
  | about(WrittenDate)
  | before(WrittenDate)
  | after(WrittenDate)
  | between(WrittenDate, WrittenDate)

// What the user has said about how to read dates.
pub data DateStyle { about: Slack, old_style_until: Int? = none }

fn parse_range(from: [Str], to: [Str]) -> DateValue {
  :between(WrittenDate.parse(from), WrittenDate.parse(to))
}

// Returns both years of "1914-1918" or "1914-18" in full, or none for any other form.
fn two_years(text: Str) -> (Str, Text)? {
  (first, some(second)) = text.cut('-') else return none
  year = try fixed_number(first, 4)
  if fixed_number(second, 4) is not none { return (first, second) }
  if (try fixed_number(second, 2)) <= year % 100 { return none }
  (first, "{first[..2]}{second}")
}

pub fn DateValue.parse(value: Str) -> DateValue {
  text = value.trim().upper_ascii()
  if text.starts_with("(") { fail Unreadable.only_words }

  // "1901-05" could also be May 1901. The range has every day of that month, so it has to win.
  if two_years(text) is some((first, last)) { return parse_range([first], [last]) }

  // Only an interpreted date may be followed by a phrase.
  has_phrase = text.starts_with("INT ") and text.ends_with(")")
  words = (if has_phrase { text.cut('(').0 } else { text[..] }).words().list()
  keyword = words.first() else fail Unreadable.not_a_date
  rest = words[1..]
  match keyword {
    "ABT" | "ABT." | "ABOUT" | "CAL" | "CAL." | "EST" | "EST." | "INT" =>
      :about(WrittenDate.parse(rest))
    "BEF" | "BEF." | "BEFORE" | "TO" => :before(WrittenDate.parse(rest))
    "AFT" | "AFT." | "AFTER" => :after(WrittenDate.parse(rest))
    "BET" | "BET." | "BETWEEN" => {
      at = rest.find("AND") else fail Unreadable.not_a_date
      parse_range(rest[..at], rest[at + 1..])
    }
    "FROM" => {
      at = rest.find("TO") else return :after(WrittenDate.parse(rest))
      parse_range(rest[..at], rest[at + 1..])
    }
    else => :exact(WrittenDate.parse(words))
  }
}

// "Before" and "after" include their own date, as GEDCOM 7 says. Someone who's known to be dead by
// a census in 1850 is often written as dying "BEF 1850".
pub spec fn DateStyle.could_be_before(self, date: WrittenDate, day: Int) -> Bool {
  any limit: Int {
    date.could_be(limit, no_slack, @old_style_until) and day <= limit
  }
}

pub spec fn DateStyle.could_be_after(self, date: WrittenDate, day: Int) -> Bool {
  any limit: Int {
    date.could_be(limit, no_slack, @old_style_until) and day >= limit
  }
}

// Whether this value could be true of something that happened on this day.
pub spec fn DateStyle.could_be(self, value: DateValue, day: Int) -> Bool {
  match value {
    :exact(date) => date.could_be(day, no_slack, @old_style_until)
    :about(date) => date.could_be(day, @about, @old_style_until)
    :before(date) => @could_be_before(date, day)
    :after(date) => @could_be_after(date, day)
    :between(from, to) => @could_be_after(from, day) and @could_be_before(to, day)
  }
}

// Only "before" and "after" leave an end open, and only "about" may have days to spare. Even that
// has to name a real day.
spec fn DateStyle.is_no_guess(self, value: DateValue, span: Span) -> Bool {
  (span.earliest is none) == (value is :before(_))
    and (span.latest is none) == (value is :after(_))
    and if value is :about(date) {
      date.names_a_day(@old_style_until)
    } else {
      (if span.earliest is some(first) { @could_be(value, first) } else { true })
        and (if span.latest is some(last) { @could_be(value, last) } else { true })
    }
}

fn DateStyle.span(self, value: DateValue) -> Span {
  claim every day: Int {
    if @could_be(value, day) { succeeds and result.has(day) }
  }

  claim if succeeds { @is_no_guess(value, result) }

  until = @old_style_until
  match value {
    :exact(date) => date.span(no_slack, until)
    :about(date) => date.span(@about, until)
    :before(date) => Span { latest: date.span(no_slack, until).latest }
    :after(date) => Span { earliest: date.span(no_slack, until).earliest }
    :between(from, to) => {
      earliest = from.span(no_slack, until).earliest
      latest = to.span(no_slack, until).latest
      if earliest is some(first) and latest is some(last) and first > last {
        fail Unreadable.backward
      }

      Span { earliest, latest }
    }
  }
}

pub fn DateStyle.read(self, text: Str) -> Span {
  claim if DateValue.parse(text) returns value {
    every day: Int {
      if @could_be(value, day) { succeeds and result.has(day) }
    }
  }

  claim if succeeds {
    DateValue.parse(text) returns value and @is_no_guess(value, result)
  }

  @span(DateValue.parse(text))
}
