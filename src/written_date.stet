// One date as a record gives it, such as "@#DJULIAN@ FEB 1699/00", and the days that it may mean.
import ./calendar { Calendar, Date, DayOfMonth, Month, is_at_most_months_after, month_names }
import ./slack { Slack }
import ./span { Span }

part written_date_meaning, written_date_proof

pub table Unreadable | message: Str {
  not_a_date         | "it isn't in a form that GEDCOM gives for dates"
  other_calendar     | "only the Gregorian and Julian calendars are supported"
  short_year         | "a year needs three or four digits"
  bad_dual_year      | "the two parts of a dual year have to be consecutive years"
  backward           | "it ends before it begins"
  only_words         | "it's a phrase, and not a date"
  no_such_day        | "its calendar has no such day"
  cut_short          | "the file may end in the middle of it"
}

// These run from 9999 BCE to the second half of 9999/00.
type Year = Int where -9998 <= it <= 10_000

pub type WrittenDate {
  calendar: Calendar?,  // This is none if the date has no calendar mark.
  year: Year,           // Of a dual year, this is the first.
  is_dual: Bool,
  month: Month?,
  day: DayOfMonth?,
} where day is none or month is not none

// The last year that began on 25 March in Britain and its colonies.
const last_march_year = 1751

table marked_calendar(word: Str) -> Calendar? {
  "@#DGREGORIAN@" or "GREGORIAN" => :gregorian
  "@#DJULIAN@" or "JULIAN"       => :julian
  else                           => none
}

fn parse_month(word: Str) -> Month? {
  short = word.trim_suffix(".")
  if short == "SEPT" { return 9 }
  Month.of(1 + try month_names.find_where(name => word == name or short == name[..3]))
}

fn parse_number(digits: Str) -> Int {
  if digits.size > 4 { fail Unreadable.not_a_date }
  Int(digits.parse_digits(10) else fail Unreadable.not_a_date)
}

// Returns the year, and whether it's dual.
fn parse_year(word: Str, is_bce: Bool) -> (Int, Bool) {
  (digits, second) = word.cut('/')
  year = parse_number(digits)
  if year == 0 or (is_bce and second is not none) { fail Unreadable.not_a_date }
  if is_bce { return (1 - year, false) }

  // "12 MAR 85" has probably lost its century, and "MAR 12" its year.
  if digits.size < 3 { fail Unreadable.short_year }
  ending = second else return (year, false)
  if ending.is_empty() or not "{year + 1}".ends_with(ending) { fail Unreadable.bad_dual_year }
  (year, true)
}

// Returns none unless the text is just so many digits.
pub fn fixed_number(text: Str, digits: Size) -> Int? {
  if text.size == digits { text.parse_digits(10) } else { none }
}

// Turns "1850-03-04" or "1850-03" into GEDCOM's words. Returns none for any other form.
fn year_first_words(word: Str) -> List<Str>? {
  (year, rest) = word.cut('-')
  (month, day) = (try rest).cut('-')
  if fixed_number(year, 4) is none { return none }
  name = month_names[(try Month.of(try fixed_number(month, 2))) - 1]
  day_digits = day else return [name, year]
  if fixed_number(day_digits, 2) is none { return none }
  [day_digits, name, year]
}

// Reads `[calendar] [[day] month] year [BCE]` or `[calendar] year-month[-day]`, from words in upper
// case.
pub fn WrittenDate.parse(words: [Str]) -> WrittenDate {
  first = words.first() else fail Unreadable.not_a_date
  calendar = marked_calendar(first)
  if calendar is none and (first.starts_with("@#D") or first is "HEBREW" | "FRENCH_R") {
    fail Unreadable.other_calendar
  }

  rest = if calendar is none { words } else { words[1..] }
  if rest is [word] and year_first_words(word) is some(reordered) {
    return parse_year_last(calendar, reordered)
  }

  parse_year_last(calendar, rest)
}

fn parse_year_last(calendar: Calendar?, words: [Str]) -> WrittenDate {
  is_bce = words.last() is some("BCE" | "B.C." | "BC")
  rest = if is_bce { words[..words.size - 1] } else { words }
  if not (1 <= rest.size <= 3) { fail Unreadable.not_a_date }

  var month: Month? = none, day: DayOfMonth? = none
  if rest.size >= 2 {
    month = some(parse_month(rest[rest.size - 2]) else fail Unreadable.not_a_date)
  }

  (year, is_dual) = parse_year(rest[rest.size - 1], is_bce)
  if rest.size == 3 {
    day = some(DayOfMonth.of(parse_number(rest[0])) else fail Unreadable.no_such_day)
  }

  WrittenDate { calendar, year, is_dual, month, day }
}

// GEDCOM counts dual years as Gregorian, but the people who wrote them mostly kept the Julian
// calendar. So unless it's marked Julian, such a date may be in either.
fn WrittenDate.calendars(self, is_old_style: Bool) -> List<Calendar> {
  if @calendar == :julian { return [:julian] }
  if @is_dual or is_old_style { [:gregorian, :julian] } else { [:gregorian] }
}

// Whether this falls between 1 January and a new year's day of 25 March.
fn WrittenDate.is_before_march_new_year(self) -> Bool {
  month = @month else return false
  @year <= last_march_year and (month, @day else 1) < (3, 25)
}

// The years that this may be in, if years begin in January. A dual year that the March new year
// doesn't explain, as in "JUN 1699/00" or "FEB 1850/51", may be either of its two.
fn WrittenDate.years(self) -> List<Int> {
  if not @is_dual { return [@year] }
  if @is_before_march_new_year() { [@year + 1] } else { [@year, @year + 1] }
}

// Returns the number of a day in the month that's `shift` months away, or of that month's last day
// if it's too short.
fn shifted_day(calendar: Calendar, date: Date, shift: Int) -> Int {
  months = 12 * date.year + date.month - 1 + shift
  year = months.floor_div(12)
  month = months.floor_mod(12) + 1
  calendar.day_number(Date { year, month, day: min(date.day, calendar.days_in_month(year, month)) })
}

// Returns none if the day doesn't exist in that calendar.
fn WrittenDate.span_in(self, calendar: Calendar, slack: Slack) -> Span? {
  claim @is_covered(calendar, slack, result)
  claim if result is some(span) {
    @opens(calendar, slack, span) and @closes(calendar, slack, span)
  }

  first = Date { year: @year, month: @month else 1, day: @day else 1 }
  last = Date { year: @year, month: @month else 12, day: @day else 31 }
  if not calendar.has(first) { return none }

  Span {
    earliest: shifted_day(calendar, first, -slack.months()) - slack.days(),
    latest: shifted_day(calendar, last, slack.months()) + slack.days(),
  }
}

// If its year began in March, a date early in "1699" is in what's now called 1700, and that year
// as a whole ends on 24 March 1700. Returns that reading, if this date has one.
fn WrittenDate.in_march_year(self) -> WrittenDate? {
  if @is_dual or @year > last_march_year { return none }
  if @month is none {
    return WrittenDate { ..self, year: @year + 1, month: 3, day: 24 }
  }

  if @is_before_march_new_year() { WrittenDate { ..self, year: @year + 1 } } else { none }
}

// The ways to read this date: the calendars that it may be in, and what it says if years begin in
// January.
fn WrittenDate.readings(self, old_style_until: Int?) -> (List<Calendar>, List<WrittenDate>) {
  claim @is_spanned_by(result.0, result.1, old_style_until)
  claim @could_name_ends_of(result.0, result.1, old_style_until)

  is_old_style = old_style_until is some(until) and @year <= until and @calendar != :gregorian
  var readings: List<WrittenDate> = @years().map(year => WrittenDate { ..self, year })
  if is_old_style and @in_march_year() is some(later) { readings.push(later) }
  (@calendars(is_old_style), readings)
}

// Returns none if no reading exists in any of the calendars.
fn cover_readings(calendars: [Calendar], readings: [WrittenDate], slack: Slack) -> Span? {
  claim are_covered(calendars, readings, slack, result)
  claim if result is some(span) { has_ends_of(calendars, readings, slack, span) }

  var covered: Span? = none
  for done, calendar in calendars {
    for at, reading in readings {
      invariant if covered is some(span) { has_ends_of(calendars, readings, slack, span) }
      invariant are_covered(calendars[..done], readings, slack, covered)
      invariant every other in readings[..at] { other.is_covered(calendar, slack, covered) }

      span = reading.span_in(calendar, slack) else continue
      covered = span.cover(covered else span)
    }
  }

  covered
}

// Returns the span that covers every way to read this date, with the slack on either side. Up to
// the year `old_style_until`, it may be in the Old Style unless it's marked Gregorian.
pub fn WrittenDate.span(self, slack: Slack, old_style_until: Int? = none) -> Span {
  claim every day: Int {
    if @could_be(day, slack, old_style_until) { succeeds and result.has(day) }
  }

  // A day that doesn't exist isn't read as another, and a span without slack has no days to spare.
  claim if succeeds { @names_a_day(old_style_until) }
  claim if succeeds { result.earliest is not none and result.latest is not none }
  claim if succeeds and slack.is_zero() { @could_be_either_end(result, slack, old_style_until) }

  (calendars, readings) = @readings(old_style_until)
  covered = cover_readings(calendars, readings, slack)
  proof no_day_is_lost(self, calendars, readings, slack, old_style_until, covered)
  span = covered else fail Unreadable.no_such_day
  proof no_day_is_added(self, calendars, readings, slack, old_style_until, span)
  span
}
