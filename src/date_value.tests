import ./calendar { Calendar, Date, gregorian_date, month_names }

pub fn days(value: Str, about: Str = "2y") -> Text {
  DateStyle { about: Slack.read(about) else panic("the slack is valid") }.read(value).text()
}

test "an approximate date has the slack on both sides" {
  expect days("{each("ABT", "CAL", "EST", "about")} 1850") == "1 JAN 1848 to 31 DEC 1852"
  expect days("INT 1850 (the year of the flood)") == "1 JAN 1848 to 31 DEC 1852"
  expect days("ABT FEB 1850", "1m") == "1 JAN 1850 to 31 MAR 1850"
  expect days("ABT 29 FEB 1852", "1y") == "28 FEB 1851 to 28 FEB 1853"
  expect days("ABT 3 JAN 1850", "10d") == "24 DEC 1849 to 13 JAN 1850"
  expect days("ABT 1850", "0y") == days("1850")
}

test "a range includes its own ends" {
  expect days("{each("BEF", "BEFORE", "TO")} 1850") == "31 DEC 1850 or earlier"
  expect days("{each("AFT", "AFTER", "FROM")} MAR 1850") == "1 MAR 1850 or later"
  expect days("{each("BET", "BETWEEN")} 1850 AND MAR 1850") == "1 JAN 1850 to 31 MAR 1850"
  expect days(" from  1850 to 1852 ") == "1 JAN 1850 to 31 DEC 1852"
  expect days("BET @#DJULIAN@ 2 SEP 1752 AND 14 SEP 1752") == "13 SEP 1752 to 14 SEP 1752"
}

test "nothing is guessed from part of a value" {
  expect days("BET 1860 AND 1850") fails :backward
  expect days("(about 1850)") fails :only_words
  expect days("BET 1850 AND 31 FEB 1860") fails :no_such_day
  expect days(
    each("", "ABT", "BET 1850", "FROM 1850 TO", "BEF ABT 1850", "1850 OR 1851")
  ) fails :not_a_date
  expect days(each("1850 (or 1860)", "INT (1850)", "c. 1850")) fails :not_a_date
}

type Day = Int where 500_000 <= it <= 740_000  // These are the years 1369 to 2027.
type Precision = day | month | year
type Qualifier = exact | about | before | after | between

// Finds the Julian date of a day, by walking back from its Gregorian one.
fn julian_date(day: Int) -> Date {
  var date = gregorian_date(day)
  while Calendar.julian.day_number(date) > day {
    (year, month) = if date.month == 1 { (date.year - 1, 12) } else { (date.year, date.month - 1) }
    date = if date.day > 1 {
      Date { ..date, day: date.day - 1 }
    } else {
      Date { year, month, day: Calendar.julian.days_in_month(year, month) }
    }
  }

  date
}

test "however a day is truthfully written, its span has that day" (
  day: Day,
  calendar: Calendar,
  precision: Precision,
  qualifier: Qualifier,
  wants_dual: Bool,
  about: Slack,
) {
  date = if calendar is :julian { julian_date(day) } else { gregorian_date(day) }
  is_dual = wants_dual and (date.month, date.day) < (3, 25)
  year = if is_dual { "{date.year - 1}/{(date.year % 100).zero_pad(2)}" } else { "{date.year}" }
  mark = if calendar is :julian and not is_dual { "@#DJULIAN@ " } else { "" }
  month = month_names[date.month - 1][..3]
  written = match precision {
    :day => "{mark}{date.day} {month} {year}"
    :month => "{mark}{month} {year}"
    :year => "{mark}{year}"
  }

  value = match qualifier {
    :exact => written
    :about => "ABT {written}"
    :before => "BEF {written}"
    :after => "AFT {written}"
    :between => "BET {written} AND {written}"
  }

  expect DateStyle { about }.read(value).has(day)
}

const fragments: [Str] = [
  "ABT", "BET", "AND", "FROM", "TO", "INT", "(", ")", "JULIAN", "29", "FEB", "1699/00", "9999", "1",
  "BC", "/", "é", "-", ".", "Bet.", "SEPT.", "1700-02-29", "9999-12", "9998-99", "é-é", "éé-05",
]

test "no mix of words makes the reader panic" (picks: List<u8>, about: Slack) {
  value = picks.map(pick => fragments[Int(pick) % fragments.size]).join(" ")
  _ = DateStyle { about }.read(value) catch _ { return }
}

const vocabulary: [Str] = [
  "ABT", "BEF", "AFT", "BET", "AND", "FROM", "TO", "OR", "JULIAN", "12", "FEB", "1700", "1699/00",
]

// Every value that GEDCOM's grammar can make from those words.
const grammatical: List<Text> = all_values()

fn all_values() -> List<Text> {
  dates: List<Text> = ["", "JULIAN "].flat_map(mark => ["", "FEB ", "12 FEB "].flat_map(start => {
    ["1700", "1699/00"].map(year => "{mark}{start}{year}")
  }))

  var values = List<Text>()
  for first in dates {
    for keyword in ["", "ABT ", "BEF ", "AFT ", "FROM ", "TO "] { values.push("{keyword}{first}") }
    for last in dates {
      values.extend(["BET {first} AND {last}", "FROM {first} TO {last}"])
    }
  }

  values
}

type Slip = add(u8, u8) | drop(u8) | change(u8, u8)

test "a value with a word added, dropped or changed is read only if it's still GEDCOM" (
  start: u16,
  slips: [Slip?; 2],
) {
  var words = grammatical[Int(start) % grammatical.size].words().list()
  for slip in slips {
    if words.is_empty() { break }
    match slip else continue {
      :add(at, word) =>
        words.insert(Int(at) % (words.size + 1), vocabulary[Int(word) % vocabulary.size])
      :drop(at) => _ = words.remove(Int(at) % words.size)
      :change(at, word) => words[Int(at) % words.size] = vocabulary[Int(word) % vocabulary.size]
    }
  }

  text = words.join(" ")
  parsed: DateValue? = some(DateValue.parse(text)) catch _ { none }
  expect (parsed is not none) == grammatical.has(text)
}
