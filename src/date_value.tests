import ./calendar { Calendar, Date, gregorian_date, month_names }

fn days(value: Str, about: Str = "2y") -> Text {
  DateStyle { about: Slack.read(about) else panic("the slack is valid") }.read(value).text()
}

test "an approximate date has the slack on both sides" {
  expect days("{each("ABT", "CAL", "EST", "about")} 1850") == "1 JAN 1848 to 31 DEC 1852"
  expect days("INT 1850 (the year of the flood)") == "1 JAN 1848 to 31 DEC 1852"
  expect days("ABT FEB 1850", "1m") == "1 JAN 1850 to 31 MAR 1850"
  expect days("ABT 29 FEB 1852", "1y") == "28 FEB 1851 to 28 FEB 1853"
  expect days("ABT 3 JAN 1850", "10d") == "24 DEC 1849 to 13 JAN 1850"
  expect days("ABT 1850", "0y") == days("1850")
}

test "a range includes its own ends" {
  expect days("{each("BEF", "BEFORE", "TO")} 1850") == "31 DEC 1850 or earlier"
  expect days("{each("AFT", "AFTER", "FROM")} MAR 1850") == "1 MAR 1850 or later"
  expect days("{each("BET", "BETWEEN")} 1850 AND MAR 1850") == "1 JAN 1850 to 31 MAR 1850"
  expect days(" from  1850 to 1852 ") == "1 JAN 1850 to 31 DEC 1852"
  expect days("BET @#DJULIAN@ 2 SEP 1752 AND 14 SEP 1752") == "13 SEP 1752 to 14 SEP 1752"
}

test "nothing is guessed from part of a value" {
  expect days("BET 1860 AND 1850") fails :backward
  expect days("(about 1850)") fails :only_words
  expect days("BET 1850 AND 31 FEB 1860") fails :no_such_day
  expect days(
    each("", "ABT", "BET 1850", "FROM 1850 TO", "BEF ABT 1850", "1850 OR 1851")
  ) fails :not_a_date
  expect days(each("1850 (or 1860)", "INT (1850)", "c. 1850")) fails :not_a_date
}

type Day = Int where 500_000 <= it <= 740_000  // These are the years 1369 to 2027.
type Precision = day | month | year
type Qualifier = exact | about | before | after | between

// Finds the Julian date of a day, by walking back from its Gregorian one.
fn julian_date(day: Int) -> Date {
  var date = gregorian_date(day)
  while Calendar.julian.day_number(date) > day {
    (year, month) = if date.month == 1 { (date.year - 1, 12) } else { (date.year, date.month - 1) }
    date = if date.day > 1 {
      Date { ..date, day: date.day - 1 }
    } else {
      Date { year, month, day: Calendar.julian.days_in_month(year, month) }
    }
  }

  date
}

test "however a day is truthfully written, its span has that day" (
  day: Day,
  calendar: Calendar,
  precision: Precision,
  qualifier: Qualifier,
  wants_dual: Bool,
  about: Slack,
) {
  date = if calendar is :julian { julian_date(day) } else { gregorian_date(day) }
  is_dual = wants_dual and (date.month, date.day) < (3, 25)
  year = if is_dual { "{date.year - 1}/{(date.year % 100).zero_pad(2)}" } else { "{date.year}" }
  mark = if calendar is :julian and not is_dual { "@#DJULIAN@ " } else { "" }
  month = month_names[date.month - 1][..3]
  written = match precision {
    :day => "{mark}{date.day} {month} {year}"
    :month => "{mark}{month} {year}"
    :year => "{mark}{year}"
  }

  value = match qualifier {
    :exact => written
    :about => "ABT {written}"
    :before => "BEF {written}"
    :after => "AFT {written}"
    :between => "BET {written} AND {written}"
  }

  expect DateStyle { about }.read(value).has(day)
}

const fragments: [Str] = [
  "ABT", "BET", "AND", "FROM", "TO", "INT", "(", ")", "JULIAN", "29", "FEB", "1699/00", "9999", "1",
  "BC", "/", "é", "-", ".", "Bet.", "SEPT.", "1700-02-29", "9999-12", "9998-99", "é-é", "éé-05",
]

test "no mix of words makes the reader panic" (picks: List<u8>, about: Slack) {
  value = picks.map(pick => fragments[Int(pick) % fragments.size]).join(" ")
  _ = DateStyle { about }.read(value) catch _ { return }
}

fn old_style(value: Str, until: Int = 1752) -> Text {
  DateStyle { about: no_slack, old_style_until: until }.read(value).text()
}

test "an Old Style date may be Julian, and its year may begin on 25 March" {
  expect old_style("25 MAR 1690") == "25 MAR 1690 to 4 APR 1690"
  expect old_style("24 MAR 1690") == "24 MAR 1690 to 3 APR 1691"
  expect old_style("1690") == "1 JAN 1690 to 3 APR 1691"
  expect old_style("JULIAN 1 FEB 1690") == "11 FEB 1690 to 11 FEB 1691"
  expect old_style("29 FEB 1699") == "11 MAR 1700"
  expect old_style("1 FEB 1900", until: 1918) == "1 FEB 1900 to 13 FEB 1900"
}

test "the Old Style leaves alone dates that are later, dual or marked Gregorian" {
  value = each("1 FEB 1753", "1 FEB 1690/91", "@#DGREGORIAN@ 1 FEB 1690", "GREGORIAN 1690")
  expect old_style(value) == days(value)
}

const vocabulary: [Str] = [
  "ABT", "BEF", "AFT", "BET", "AND", "FROM", "TO", "OR", "JULIAN", "12", "FEB", "1700", "1699/00",
]

// Every value that GEDCOM's grammar can make from those words.
const grammatical: List<Text> = all_values()

fn all_values() -> List<Text> {
  dates: List<Text> = ["", "JULIAN "].flat_map(mark => ["", "FEB ", "12 FEB "].flat_map(start => {
    ["1700", "1699/00"].map(year => "{mark}{start}{year}")
  }))

  var values = List<Text>()
  for first in dates {
    for keyword in ["", "ABT ", "BEF ", "AFT ", "FROM ", "TO "] { values.push("{keyword}{first}") }
    for last in dates {
      values.extend(["BET {first} AND {last}", "FROM {first} TO {last}"])
    }
  }

  values
}

type Slip = add(u8, u8) | drop(u8) | change(u8, u8)

test "a value with a word added, dropped or changed is read only if it's still GEDCOM" (
  start: u16,
  slips: [Slip?; 2],
) {
  var words = grammatical[Int(start) % grammatical.size].words().list()
  for slip in slips {
    if words.is_empty() { break }
    match slip else continue {
      :add(at, word) =>
        words.insert(Int(at) % (words.size + 1), vocabulary[Int(word) % vocabulary.size])
      :drop(at) => _ = words.remove(Int(at) % words.size)
      :change(at, word) => words[Int(at) % words.size] = vocabulary[Int(word) % vocabulary.size]
    }
  }

  text = words.join(" ")
  parsed: DateValue? = some(DateValue.parse(text)) catch _ { none }
  expect (parsed is not none) == grammatical.has(text)
}

// All that a user sees of how a value is read: its days, or why it has none.
fn outcome(value: Str, old_style_until: Int? = none) -> Text {
  style = DateStyle { about: Slack.read("18m") else panic("the slack is valid"), old_style_until }
  style.read(value).text() catch reason { reason.name }
}

test "a full stop after a keyword never changes what a date means" {
  keyword = each("ABT", "Bef", "aft", "CAL", "Est")
  date = each("1699/00", "JULIAN 1700", "1 MAR 44 B.C.", "30 FEB 1850", "85", "HEBREW 5600", "")
  expect outcome("{keyword}. {date}") == outcome("{keyword} {date}")
}

test "each month's three letters may end in a full stop, at either end of a range too" {
  month = month_names[each(0..12)][..3]
  (day, year, stop) = (each("", "31 "), each("1700", "1699/00", "44 B.C.", "85"), each("", "."))
  (typed, plain) = ("{day}{month.lower_ascii()}. {year}", "{day}{month} {year}")
  expect outcome(typed) == outcome(plain)
  expect outcome("Bet{stop} {typed} and {typed}") == outcome("BET {plain} AND {plain}")
}

test "SEPT is September" {
  expect days("14 {each("SEPT", "Sept.", "sep.", "September")} 1812") == "14 SEP 1812"
}

test "only a short word takes a full stop, and just one, before a space" {
  expect days(
    each(
      "ABT.. 1850",
      "ABT.1850",
      "ABT . 1850",
      "ABOUT. 1850",
      "BEFORE. 1850",
      "INT. 1850",
      "TO. 1850",
      "FROM. 1850",
      "BET 1850 AND. 1860",
      "JULIAN. 1850",
      "MAR.. 1850",
      "SEPT.. 1850",
      "MAR.1850",
      "JUNE. 1850",
      "MARCH. 1850",
      "SEPTE 1850",
      "MA. 1850",
      ". 1850",
      "4. MAR 1850",
      "1850.",
      "ABT.",
    )
  ) fails :not_a_date
}

// Each place where a date can stand, with "_" for the date.
const places: [Str] = [
  "_", "JULIAN _", "@#DGREGORIAN@ _", "Abt. _", "BEF _", "AFT @#DJULIAN@ _", "INT _ (a guess)",
  "BET _ AND 1800", "FROM 1700 TO _", "BET _ AND _", "HEBREW _",
]

test "a date with its year first means what its GEDCOM form does, wherever it stands" {
  (place, until) = (places[each(0..places.size)], each(none, some(1752)))
  year = each("0000", "0085", "1699", "1750", "1852", "9999")
  for at, name in month_names {
    (typed, plain) = ("{year}-{(at + 1).zero_pad(2)}", "{name[..3]} {year}")
    expect outcome(place.replace("_", typed), until) == outcome(place.replace("_", plain), until)
    for day in [0, 1, 24, 25, 29, 30, 31, 32] {
      expect outcome(place.replace("_", "{typed}-{day.zero_pad(2)}"), until)
        == outcome(place.replace("_", "{day} {plain}"), until)
    }
  }
}

test "what only looks like a date with its year first is unreadable, for the usual reason" {
  expect days(
    each(
      "1850-3-4",
      "1850-3",
      "1850-03-4",
      "1850-003",
      "1850-03-004",
      "850-03-04",
      "85-03-04",
      "01850-03",
      "1850-00",
      "1850-13",
      "1850-13-01",
      "1850-",
      "1850-03-",
      "1850--03",
      "-1850-03",
      "1850-03-04-05",
      "+850-03",
      "1850-+3",
      "1850-03-+4",
      "1_50-03",
      "1850-MAR-04",
      "04-03-1850",
      "1850-03-04.",
      "1850-03-04T10",
      "1850 -03",
      "4 1850-03",
      "MAR 1850-03",
      "1850-03 BC",
    )
  ) fails :not_a_date
  expect days("1699/00-02") fails :bad_dual_year
  expect days("1/02-03") fails :short_year
}

test "two years in full mean what BET and AND do" {
  years = ["0000", "0085", "1699", "1700", "1751", "1914", "9999"]
  (first, last) = (years[each(0..years.size)], years[each(0..years.size)])
  until = each(none, some(1752))
  expect outcome(" {first}-{last} ", until) == outcome("BET {first} AND {last}", until)
}

test "two digits after a year are a later year, or else a month, or else unreadable" {
  (century, until) = (each("00", "17", "19", "99"), each(none, some(1752)))
  for year in 0..100 {
    for number in 0..100 {
      (first, ending) = ("{century}{year.zero_pad(2)}", number.zero_pad(2))
      expected: Text = if number > year {
        outcome("BET {first} AND {century}{ending}", until)
      } else if 1 <= number <= 12 {
        outcome("{month_names[number - 1]} {first}", until)
      } else {
        "not_a_date"
      }

      expect outcome("{first}-{ending}", until) == expected
    }
  }
}

test "a year and a month keep every day of that month, even if they could be two years" {
  style = DateStyle { about: no_slack, old_style_until: each(none, some(1705), some(1923)) }
  for year in 1400..2100 {
    for at, name in month_names {
      typed = style.read("{year}-{(at + 1).zero_pad(2)}")
      expect typed.cover(style.read("{name} {year}")) == typed
    }
  }
}

test "two years have to be the whole date" {
  place = places[each(1..places.size - 1)]
  expect days(place.replace("_", each("1714-18", "1714-1718"))) fails :not_a_date
  expect outcome(place.replace("_", "1701-05")) == outcome(place.replace("_", "MAY 1701"))
  expect days(
    each(
      "1914 - 1918",
      "1914 -18",
      "1914- 18",
      "1914–1918",
      "1914-8",
      "1914-918",
      "914-18",
      "914-1918",
      "1914-19180",
      "1914-1918-1920",
      "1914-18 BC",
      "1914-18?",
      "1914-+918",
      "1914-é",
      "191é-18",
    )
  ) fails :not_a_date
}
