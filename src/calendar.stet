// The Gregorian and Julian calendars, on one count of days.
//
// Day 1 is 1 January of the year 1 in the Gregorian calendar. Both calendars run back for ever,
// and the year before 1 is 0, which is written 1 BCE.

pub type Calendar = gregorian | julian
pub type Month = Int where 1 <= it <= 12
pub type DayOfMonth = Int where 1 <= it <= 31

// This may name a day that a calendar lacks, such as 30 February. `Calendar.has` says so.
pub data Date { year: Int, month: Month, day: DayOfMonth }

pub const month_names: [Str; 12] = [
  "JANUARY", "FEBRUARY", "MARCH", "APRIL", "MAY", "JUNE",
  "JULY", "AUGUST", "SEPTEMBER", "OCTOBER", "NOVEMBER", "DECEMBER",
]

fn Calendar.is_leap_year(self, year: Int) -> Bool {
  year.floor_mod(4) == 0
    and (self is :julian or year.floor_mod(100) != 0 or year.floor_mod(400) == 0)
}

pub fn Calendar.days_in_month(self, year: Int, month: Month) -> DayOfMonth {
  match month {
    2 => if @is_leap_year(year) { 29 } else { 28 }
    4 | 6 | 9 | 11 => 30
    else => 31
  }
}

pub fn Calendar.has(self, date: Date) -> Bool { date.day <= @days_in_month(date.year, date.month) }

fn Calendar.days_before_year(self, year: Int) -> Int {
  past = year - 1
  match self {
    :gregorian => 365 * past + past.floor_div(4) - past.floor_div(100) + past.floor_div(400)
    :julian => 365 * past + past.floor_div(4) - 2
  }
}

fn Calendar.days_before_month(self, year: Int, month: Month) -> Int {
  leap_day = if month > 2 and @is_leap_year(year) { 1 } else { 0 }
  [0, 31, 59, 90, 120, 151, 181, 212, 243, 273, 304, 334][month - 1] + leap_day
}

pub fn Calendar.day_number(self, date: Date) -> Int {
  @days_before_year(date.year) + @days_before_month(date.year, date.month) + date.day
}

// In either calendar, each day's number is one more than that of the day before.
pub proof fn days_are_consecutive(calendar: Calendar, date: Date, next: Date) {
  require calendar.has(date)
  require if date.day < calendar.days_in_month(date.year, date.month) {
    next.year == date.year and next.month == date.month and next.day == date.day + 1
  } else if date.month < 12 {
    next.year == date.year and next.month == date.month + 1 and next.day == 1
  } else {
    next.year == date.year + 1 and next.month == 1 and next.day == 1
  }

  claim calendar.day_number(next) == calendar.day_number(date) + 1
}

// A day of this calendar. The years go well past any that GEDCOM can write, with any slack.
pub spec fn Calendar.is_real(self, date: Date) -> Bool {
  -30_000 <= date.year <= 30_000 and @has(date)
}

// Whether `date` is no later than the same day of the month, so many months after `start`.
pub spec fn is_at_most_months_after(date: Date, months: Int, start: Date) -> Bool {
  elapsed = 12 * (date.year - start.year) + date.month - start.month
  elapsed < months or (elapsed == months and date.day <= start.day)
}

pub proof fn days_are_in_order(calendar: Calendar, first: Date, second: Date) {
  require calendar.is_real(first), calendar.is_real(second)
  claim is_at_most_months_after(first, 0, second)
    == (calendar.day_number(first) <= calendar.day_number(second))
}

pub fn gregorian_date(day: Int) -> Date {
  claim Calendar.gregorian.has(result) and Calendar.gregorian.day_number(result) == day

  calendar = Calendar.gregorian
  var year = (day * 400).floor_div(146_097) + 2  // There are 146,097 days in 400 years.
  while calendar.days_before_year(year) >= day { year -= 1 }
  day_of_year = day - calendar.days_before_year(year)
  var month: Month = 12
  while calendar.days_before_month(year, month) >= day_of_year { month -= 1 }
  Date { year, month, day: day_of_year - calendar.days_before_month(year, month) }
}

// Writes a day as a Gregorian date, in GEDCOM's form.
pub fn day_text(day: Int) -> Text {
  date = gregorian_date(day)
  year = if date.year > 0 { date.year.zero_pad(3) } else { "{1 - date.year} BCE" }
  "{date.day} {month_names[date.month - 1][..3]} {year}"
}

// An age in whole years. GEDCOM's years have at most four digits.
pub type Years = Int where 0 <= it <= 9999

// A birthday comes early for someone whose country left the Julian calendar, and late for someone
// who moved to a country that kept it. Until 2100, the two differ by at most this many days.
const calendar_shift = 13

// No one reaches this age in fewer days, even if the calendar changed in their life.
pub fn fewest_days_at_age(age: Years) -> Int {
  claim if age == 0 { result == 0 }
  claim every born: Int {
    every day: Int {
      if could_be_at_least(age, born, day) { day - born >= result }
    }
  }

  claim 400 * result >= 146_097 * age - 400 * 17  // It's at most 17 days short of average years.

  // A life may have one leap day fewer than this, if it takes in a year such as 1900. That's one
  // of the 2 days that are taken off, and the other is to spare.
  leap_days = age / 4 - age / 100 + age / 400
  max(365 * age + leap_days - calendar_shift - 2, 0)
}

// No one who has lived more days is still this age, even if the calendar changed in their life.
pub fn most_days_at_age(age: Years) -> Int {
  claim every born: Int {
    every day: Int {
      if could_be_at_most(age, born, day) { day - born <= result }
    }
  }

  claim 4 * result <= 1461 * (age + 1) + 4 * 14  // It's at most 14 days past the next birthday.

  // The 1 rounds up, since the years until the next birthday may begin with a leap day. The
  // birthday itself is counted too, which leaves a day to spare.
  leap_days = age / 4 + 1
  365 * (age + 1) + leap_days + calendar_shift
}

// The age that someone would give, by comparing the two dates as they're written.
spec fn age_on(born: Date, today: Date) -> Int {
  is_before_birthday =
    today.month < born.month or (today.month == born.month and today.day < born.day)
  today.year - born.year - if is_before_birthday { 1 } else { 0 }
}

// The dates by which someone counts their age, each in the calendar that was then in use.
spec data Reckoning { first: Calendar, born: Date, second: Calendar, today: Date }

spec fn Reckoning.is_of(self, born: Int, day: Int) -> Bool {
  @first.is_real(@born)
    and @second.is_real(@today)
    and @first.day_number(@born) == born
    and @second.day_number(@today) == day
    and (@first == @second or (1 <= @born.year < 2100 and 1 <= @today.year < 2100))
}

// Whether someone who was born on one day could say on another that they were at least this old.
pub spec fn could_be_at_least(age: Int, born: Int, day: Int) -> Bool {
  opaque
  born <= day and any dates: Reckoning {
    dates.is_of(born, day) and age_on(dates.born, dates.today) >= age
  }
}

pub spec fn could_be_at_most(age: Int, born: Int, day: Int) -> Bool {
  opaque
  any dates: Reckoning {
    dates.is_of(born, day) and age_on(dates.born, dates.today) <= age
  }
}

// The whole months from one date to the other, as they're written.
spec fn Reckoning.months(self) -> Int {
  is_short = @today.day < @born.day
  12 * (@today.year - @born.year) + @today.month - @born.month - if is_short { 1 } else { 0 }
}

pub spec fn could_be_months_old(months: Int, born: Int, day: Int) -> Bool {
  opaque
  any dates: Reckoning { dates.is_of(born, day) and dates.months() >= months }
}

pub spec fn could_be_under_months(months: Int, born: Int, day: Int) -> Bool {
  opaque
  any dates: Reckoning { dates.is_of(born, day) and dates.months() < months }
}

// So many months are within 20 days of as many twelfths of 365¼ days, for up to 1,100 years.
pub proof fn months_are_near_their_average(months: Int, born: Int, day: Int) {
  require 0 <= months <= 1100 * 12
  claim if could_be_months_old(months, born, day) { 48 * (day - born + 20) >= 1461 * months }
  claim if could_be_under_months(months, born, day) { 48 * (day - born - 20) <= 1461 * months }
}
