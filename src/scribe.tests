// Writes a day as a register or a genealogist might, vaguely and in either calendar. The dates and
// ages come from the standard library, and use nothing of the program's. Days count from 1970.
import random { Rng }
import time

// A country's first Gregorian day, and whether its earlier dates may have been copied unmarked.
pub data Scribe { changeover: Int, copies_old_style: Bool }

type Manner = exact | month | year | about | before | after | between | two_years
type Style = gregorian | marked_gregorian | julian | dual_year | unmarked_julian | march_year

// An "about" is never further than this from the truth.
pub const slack_years = 1

pub fn one_of<T: Copy>(edit rng: Rng, choices: [T]) -> T { choices[rng.below(choices.size)] }

fn gregorian_of(day: Int) -> (Int, Int, Int) {
  date = time.Date.from_day_number(day)
  (date.year, date.month, date.day)
}

// This is Richards's formula for the Julian calendar.
fn julian_of(day: Int) -> (Int, Int, Int) {
  e = 4 * (day + 2_440_588 + 1401) + 3
  h = 5 * (e % 1461 / 4) + 2
  month = (h / 153 + 2) % 12 + 1
  (e / 1461 - 4716 + (14 - month) / 12, month, h % 153 / 5 + 1)
}

expect julian_of(0) == (1969, 12, 19)

fn Scribe.local_date(self, day: Int) -> (Int, Int, Int) {
  if day < @changeover { julian_of(day) } else { gregorian_of(day) }
}

// People count their age by the calendar that's in use, even if it has changed since their birth.
pub fn Scribe.age(self, born: Int, day: Int) -> Int {
  (from, to) = (@local_date(born), @local_date(day))
  to.0 - from.0 - if (to.1, to.2) < (from.1, from.2) { 1 } else { 0 }
}

// The year that `--old-style-until` needs, to read what this scribe writes.
pub fn Scribe.old_style_until(self) -> Int? {
  if @copies_old_style { julian_of(@changeover - 1).0 } else { none }
}

pub fn month_word(month: Int) -> Text { time.month_names[month - 1][..3].upper_ascii() }

fn maybe_stopped(edit rng: Rng, word: Str) -> Text {
  if rng.chance(0.3) { "{word}." } else { word }
}

// Writes the last `parts` of the day, the month and the year, sometimes with the year first.
fn words_for(edit rng: Rng, day: Int, style: Style, parts: Int) -> Text {
  is_gregorian = style is :gregorian | :marked_gregorian
  (year, month, day_of_month) = if is_gregorian { gregorian_of(day) } else { julian_of(day) }
  is_early = (month, day_of_month) < (3, 25)
  (mark, written_year) = match style {
    :marked_gregorian => ("@#DGREGORIAN@ ", "{year}")
    :dual_year if is_early => ("", "{year - 1}/{(year % 100).zero_pad(2)}")
    :julian | :dual_year => ("@#DJULIAN@ ", "{year}")
    :march_year if is_early and year <= 1752 => ("", "{year - 1}")
    :gregorian | :unmarked_julian | :march_year => ("", "{year}")
  }

  if not written_year.has('/') and rng.chance(0.25) {
    numbers: List<Text> = [written_year, month.zero_pad(2), day_of_month.zero_pad(2)]
    return mark + numbers.first_items(parts).join("-")
  }

  name: Text = if month == 9 and rng.chance(0.5) { "SEPT" } else { month_word(month) }
  words: List<Text> = ["{day_of_month}", maybe_stopped(edit rng, name), written_year]
  mark + words.last_items(parts).join(" ")
}

fn Scribe.words(self, edit rng: Rng, day: Int, parts: Int) -> Text {
  var styles: List<Style> = [:gregorian, :marked_gregorian, :julian, :dual_year]
  if @copies_old_style and day < @changeover {
    styles.extend([:unmarked_julian, :unmarked_julian, :march_year, :march_year])
  }

  style = one_of(edit rng, styles)
  words_for(edit rng, day, style, parts)
}

fn two_years(edit rng: Rng, first: Int, last: Int) -> Text {
  is_short = first < last and first / 100 == last / 100 and rng.chance(0.5)
  if is_short { "{first}-{(last % 100).zero_pad(2)}" } else { "{first}-{last}" }
}

// Returns a value for a DATE line that's true of this day.
pub fn Scribe.write(self, edit rng: Rng, day: Int) -> Text {
  wobble = one_of(edit rng, [0, 365 * slack_years, rng.below(365 * slack_years)])
  parts = one_of(edit rng, [3, 3, 2, 1])
  (earlier, later) = (@words(edit rng, day - wobble, parts), @words(edit rng, day + wobble, parts))
  match if rng.chance(0.3) { Manner.exact } else { one_of(edit rng, Manner.all) } {
    :exact => @words(edit rng, day, 3)
    :month => @words(edit rng, day, 2)
    :year => @words(edit rng, day, 1)
    :about => {
      keyword = one_of(edit rng, ["ABT", "CAL", "EST"])
      "{maybe_stopped(edit rng, keyword)} {one_of(edit rng, [earlier, later])}"
    }
    :before => "{one_of(edit rng, ["BEF", "BEF.", "TO"])} {later}"
    :after => "{one_of(edit rng, ["AFT", "AFT.", "FROM"])} {earlier}"
    :between => {
      (opening, joint) = one_of(edit rng, [("BET", "AND"), ("BET.", "AND"), ("FROM", "TO")])
      "{opening} {earlier} {joint} {later}"
    }
    :two_years => two_years(edit rng, gregorian_of(day - wobble).0, gregorian_of(day + wobble).0)
  }
}

// An AGE value, and its ends in days, before any slack or rounding.
pub data WrittenAge { text: Text, start: F64?, end: F64?, is_in_years: Bool = false }

pub const year_days = 365.25
const month_days = year_days / 12.0

fn rounded_down(take text: Text, start: F64, unit: F64) -> WrittenAge {
  WrittenAge { text, start, end: start + unit, is_in_years: unit == year_days }
}

fn under(take text: Text, years: Int) -> WrittenAge {
  WrittenAge { text, start: none, end: F64(years) * year_days, is_in_years: true }
}

// Returns an age that's true on this day. It's found by subtracting one written date from the
// other, and a month that's borrowed for that may be taken to have any length.
pub fn Scribe.write_age(self, edit rng: Rng, born: Int, day: Int) -> WrittenAge {
  (from, to, years) = (@local_date(born), @local_date(day), @age(born, day))
  is_borrowed = to.2 < from.2
  months = 12 * (to.0 - from.0) + to.1 - from.1 - if is_borrowed { 1 } else { 0 }
  days = to.2 - from.2 + if is_borrowed { max(rng.between(28, 31), from.2) } else { 0 }
  (in_years, in_months, lived) = (F64(years) * year_days, F64(months) * month_days, day - born)
  var ages: List<WrittenAge> = [
    rounded_down("{years}y", in_years, year_days),
    rounded_down("{years}", in_years, year_days),
    rounded_down("{years}y {months % 12}m", in_months, month_days),
    rounded_down("{years}y {months % 12}m {days / 7}w", in_months + F64(days / 7 * 7), 7.0),
    rounded_down("{years}Y{months % 12}M{days}D", in_months + F64(days), 1.0),
    WrittenAge { text: "> {years}y", start: in_years, end: none, is_in_years: true },
    under("<{years + 1}y", years + 1),
  ]

  if months < 1000 { ages.push(rounded_down("{months}m", in_months, month_days)) }
  if lived < 1000 { ages.push(rounded_down("{lived}d", F64(lived), 1.0)) }
  if years < 8 { ages.push(under("CHILD", 8)) }
  if years < 1 { ages.push(under("Infant", 1)) }
  if lived == 0 { ages.push(rounded_down("STILLBORN", 0.0, 1.0)) }
  one_of(edit rng, ages)
}
