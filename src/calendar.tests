import time

fn julian(year: Int, month: Month, day: DayOfMonth) -> Text {
  day_text(Calendar.julian.day_number(Date { year, month, day }))
}

test "Julian dates fall on the Gregorian days that history gives" {
  expect julian(1582, 10, 5) == "15 OCT 1582"  // Rome changed.
  expect julian(1752, 9, 3) == "14 SEP 1752"   // Britain changed.
  expect julian(1732, 2, 11) == "22 FEB 1732"  // George Washington was born.
  expect julian(1917, 10, 25) == "7 NOV 1917"  // The October Revolution began.
  expect julian(1700, 2, 29) == "11 MAR 1700"
  expect julian(-43, 3, 15) == "13 MAR 44 BCE"
}

test "Gregorian days agree with the standard library's" (day: time.DayNumber) {
  expected = time.Date.from_day_number(day)
  expect gregorian_date(day + 719_163)
    == Date { year: expected.year, month: expected.month, day: expected.day }
}

test "1700 is a leap year only in the Julian calendar" {
  leap_day = Date { year: 1700, month: 2, day: 29 }
  expect Calendar.julian.has(leap_day) and not Calendar.gregorian.has(leap_day)
}

test "an age limit is loose by less than three weeks" {
  age = each(1..=130)
  birthday = Date { year: 1850, month: 6, day: 1 }
  born = Calendar.gregorian.day_number(birthday)
  reached = Calendar.gregorian.day_number(Date { ..birthday, year: 1850 + age }) - born
  passed = Calendar.gregorian.day_number(Date { ..birthday, year: 1851 + age }) - born
  expect 0 <= reached - fewest_days_at_age(age) < 21
  expect 0 <= most_days_at_age(age) - (passed - 1) < 21
}
