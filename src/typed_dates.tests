// Dates as people type them: with a full stop, with the year first, or as two years.
import server/scenarios { run_command }
import ./calendar { month_names }
import ./date_value { DateStyle, days }
import ./main { expect_report, with_tool }
import ./samples { file_of }
import ./slack { Slack, no_slack }

// All that a user sees of how a value is read: its days, or why it has none.
fn outcome(value: Str, old_style_until: Int? = none) -> Text {
  style = DateStyle { about: Slack.read("18m") else panic("the slack is valid"), old_style_until }
  style.read(value).text() catch reason { reason.name }
}

test "a full stop after a keyword never changes what a date means" {
  keyword = each("ABT", "Bef", "aft", "CAL", "Est")
  date = each("1699/00", "JULIAN 1700", "1 MAR 44 B.C.", "30 FEB 1850", "85", "HEBREW 5600", "")
  expect outcome("{keyword}. {date}") == outcome("{keyword} {date}")
}

test "each month's three letters may end in a full stop, at either end of a range too" {
  month = month_names[each(0..12)][..3]
  (day, year, stop) = (each("", "31 "), each("1700", "1699/00", "44 B.C.", "85"), each("", "."))
  (typed, plain) = ("{day}{month.lower_ascii()}. {year}", "{day}{month} {year}")
  expect outcome(typed) == outcome(plain)
  expect outcome("Bet{stop} {typed} and {typed}") == outcome("BET {plain} AND {plain}")
}

test "SEPT is September" {
  expect days("14 {each("SEPT", "Sept.", "sep.", "September")} 1812") == "14 SEP 1812"
}

test "only a short word takes a full stop, and just one, before a space" {
  expect days(
    each(
      "ABT.. 1850",
      "ABT.1850",
      "ABT . 1850",
      "ABOUT. 1850",
      "BEFORE. 1850",
      "INT. 1850",
      "TO. 1850",
      "FROM. 1850",
      "BET 1850 AND. 1860",
      "JULIAN. 1850",
      "MAR.. 1850",
      "SEPT.. 1850",
      "MAR.1850",
      "JUNE. 1850",
      "MARCH. 1850",
      "SEPTE 1850",
      "MA. 1850",
      ". 1850",
      "4. MAR 1850",
      "1850.",
      "ABT.",
    )
  ) fails :not_a_date
}

test "a short word may end in a full stop, and is shown as it's written" with scenarios {
  records: List<Str> = [
    "0 @A@ INDI|1 BIRT|2 DATE Abt. 1812|1 CHR|2 DATE 14 Sept 1812|1 DEAT|2 DATE Aft. 2 Apr. 1871",
    "1 BURI|2 DATE bef. SEPT. 1884",
    "0 @B@ INDI|1 BIRT|2 DATE Cal. Jan. 1815|1 EMIG|2 DATE Est. 1850",
    "1 DEAT|2 DATE Bet. May. 1851 and 7 Dec. 1853",
  ]

  report = """
    Checked 2 people and 0 families: 0 contradictions, 0 warnings.

    Dates as recorded, and the days that are possible (Gregorian)

    @A@
      birth        Abt. 1812         1 JAN 1807 to 14 SEP 1812  narrowed
      christening  14 Sept 1812      14 SEP 1812
      death        Aft. 2 Apr. 1871  2 APR 1871 to 30 SEP 1884  narrowed
      burial       bef. SEPT. 1884   2 APR 1871 to 30 SEP 1884  narrowed

    @B@
      birth       Cal. Jan. 1815                  1 JAN 1810 to 31 JAN 1820
      emigration  Est. 1850                       1 JAN 1845 to 7 DEC 1853   narrowed
      death       Bet. May. 1851 and 7 Dec. 1853  1 MAY 1851 to 7 DEC 1853
    """

  expect_report(records, 0, report)
}

// Each place where a date can stand, with "_" for the date.
const places: [Str] = [
  "_", "JULIAN _", "@#DGREGORIAN@ _", "Abt. _", "BEF _", "AFT @#DJULIAN@ _", "INT _ (a guess)",
  "BET _ AND 1800", "FROM 1700 TO _", "BET _ AND _", "HEBREW _",
]

test "a date with its year first means what its GEDCOM form does, wherever it stands" {
  (place, until) = (places[each(0..places.size)], each(none, some(1752)))
  year = each("0000", "0085", "1699", "1750", "1852", "9999")
  for at, name in month_names {
    (typed, plain) = ("{year}-{(at + 1).zero_pad(2)}", "{name[..3]} {year}")
    expect outcome(place.replace("_", typed), until) == outcome(place.replace("_", plain), until)
    for day in [0, 1, 24, 25, 29, 30, 31, 32] {
      expect outcome(place.replace("_", "{typed}-{day.zero_pad(2)}"), until)
        == outcome(place.replace("_", "{day} {plain}"), until)
    }
  }
}

test "what only looks like a date with its year first is unreadable, for the usual reason" {
  expect days(
    each(
      "1850-3-4",
      "1850-3",
      "1850-03-4",
      "1850-003",
      "1850-03-004",
      "850-03-04",
      "85-03-04",
      "01850-03",
      "1850-00",
      "1850-13",
      "1850-13-01",
      "1850-",
      "1850-03-",
      "1850--03",
      "-1850-03",
      "1850-03-04-05",
      "+850-03",
      "1850-+3",
      "1850-03-+4",
      "1_50-03",
      "1850-MAR-04",
      "04-03-1850",
      "1850-03-04.",
      "1850-03-04T10",
      "1850 -03",
      "4 1850-03",
      "MAR 1850-03",
      "1850-03 BC",
    )
  ) fails :not_a_date
  expect days("1699/00-02") fails :bad_dual_year
  expect days("1/02-03") fails :short_year
}

test "a mistake is found in dates that put the year first" with scenarios {
  records: List<Str> = [
    "0 @M@ INDI|1 SEX F|1 BURI|2 DATE 1858-05-03",
    "0 @K@ INDI|1 BIRT|2 DATE 1860-02",
    "0 @F@ FAM|1 WIFE @M@|1 CHIL @K@",
  ]

  report = """
    Checked 2 people and 1 family: 1 contradiction, 0 warnings.

    Contradiction 1: these 4 facts can't all be true.
      line 8: The birth of @K@ is dated 1860-02, which is 1 FEB 1860 to 29 FEB 1860.
      line 11: @M@ is the mother of @K@, so didn't die before that birth.
      line 4: The burial of @M@ isn't before the death of @M@.
      line 5: The burial of @M@ is dated 1858-05-03, which is 3 MAY 1858.

    Dates as recorded, and the days that are possible (Gregorian)
    These ignore the dates that a contradiction cites, or all its facts if it cites no date.

    @M@
      birth   -           any time
      death   -           any time
      burial  1858-05-03  any time  in doubt

    @K@
      birth  1860-02  any time  in doubt
      death  -        any time
    """

  expect_report(records, 1, report)
}

test "a year may come first after a calendar mark or a keyword, and in a range" with scenarios {
  records: List<Str> = [
    "0 @A@ INDI|1 BIRT|2 DATE @#DJULIAN@ 1700-02-29|1 EMIG|2 DATE Bet. 1720-05 and 1721-06-30",
    "1 RETI|2 DATE FROM 1745-12-25 TO 1748|1 DEAT|2 DATE Abt. 1760-06",
    "1 BURI|2 DATE BEF 1761-01-15",
  ]

  report = """
    Checked 1 person and 0 families: 0 contradictions, 0 warnings.

    Dates as recorded, and the days that are possible (Gregorian)

    @A@
      birth       @#DJULIAN@ 1700-02-29        11 MAR 1700
      emigration  Bet. 1720-05 and 1721-06-30  1 MAY 1720 to 30 JUN 1721
      retirement  FROM 1745-12-25 TO 1748      25 DEC 1745 to 31 DEC 1748
      death       Abt. 1760-06                 1 DEC 1758 to 15 JAN 1761   narrowed
      burial      BEF 1761-01-15               1 DEC 1758 to 15 JAN 1761   narrowed
    """

  expect_report(records, 0, report, "--about 18m")
}

test "two years in full mean what BET and AND do" {
  years = ["0000", "0085", "1699", "1700", "1751", "1914", "9999"]
  (first, last) = (years[each(0..years.size)], years[each(0..years.size)])
  until = each(none, some(1752))
  expect outcome(" {first}-{last} ", until) == outcome("BET {first} AND {last}", until)
}

test "two digits after a year are a later year, or else a month, or else unreadable" {
  (century, until) = (each("00", "17", "19", "99"), each(none, some(1752)))
  for year in 0..100 {
    for number in 0..100 {
      (first, ending) = ("{century}{year.zero_pad(2)}", number.zero_pad(2))
      expected: Text = if number > year {
        outcome("BET {first} AND {century}{ending}", until)
      } else if 1 <= number <= 12 {
        outcome("{month_names[number - 1]} {first}", until)
      } else {
        "not_a_date"
      }

      expect outcome("{first}-{ending}", until) == expected
    }
  }
}

test "a year and a month keep every day of that month, even if they could be two years" {
  style = DateStyle { about: no_slack, old_style_until: each(none, some(1705), some(1923)) }
  for year in 1400..2100 {
    for at, name in month_names {
      typed = style.read("{year}-{(at + 1).zero_pad(2)}")
      expect typed.cover(style.read("{name} {year}")) == typed
    }
  }
}

test "two years have to be the whole date" {
  place = places[each(1..places.size - 1)]
  expect days(place.replace("_", each("1714-18", "1714-1718"))) fails :not_a_date
  expect outcome(place.replace("_", "1701-05")) == outcome(place.replace("_", "MAY 1701"))
  expect days(
    each(
      "1914 - 1918",
      "1914 -18",
      "1914- 18",
      "1914–1918",
      "1914-8",
      "1914-918",
      "914-18",
      "914-1918",
      "1914-19180",
      "1914-1918-1920",
      "1914-18 BC",
      "1914-18?",
      "1914-+918",
      "1914-é",
      "191é-18",
    )
  ) fails :not_a_date
}

test "two years are a range" with scenarios {
  records: List<Str> = [
    "0 @A@ INDI|1 BIRT|2 DATE 1899-1901|1 DEAT|2 DATE 1914-18|1 BURI|2 DATE 1917-11",
    "0 @B@ INDI|1 BIRT|2 DATE 1850-1850|1 EMIG|2 DATE 1871-72|1 DEAT|2 DATE 1914-1918",
  ]

  report = """
    Checked 2 people and 0 families: 0 contradictions, 0 warnings.

    Dates as recorded, and the days that are possible (Gregorian)

    @A@
      birth   1899-1901  1 JAN 1899 to 31 DEC 1901
      death   1914-18    1 JAN 1914 to 30 NOV 1917  narrowed
      burial  1917-11    1 NOV 1917 to 30 NOV 1917

    @B@
      birth       1850-1850  1 JAN 1850 to 31 DEC 1850
      emigration  1871-72    1 JAN 1871 to 31 DEC 1872
      death       1914-1918  1 JAN 1914 to 31 DEC 1918
    """

  expect_report(records, 0, report)
}

test "a date that may be a month or two years is never blamed for either meaning" with scenarios {
  died = each("1 MAY 1901", "31 MAY 1901", "1 JAN 1901", "31 DEC 1905")
  input = file_of(["0 @A@ INDI|1 BIRT|2 DATE {died}|1 CHR|2 DATE 1901-05|1 DEAT|2 DATE {died}"])
  with_tool(() => {
    expect run_command("", input: input).exit_code == 0
    expect run_command("", input: input.replace(died, "1 JAN 1906")).exit_code == 1
  })
}

test "typed dates may be in the Old Style" with scenarios {
  records: List<Str> = [
    "0 @A@ INDI|1 BIRT|2 DATE 1699-02-12|1 CONF|2 DATE 1714-16|1 DEAT|2 DATE 3 Sept. 1750",
    "1 PROB|2 DATE 1753-01",
  ]

  report = """
    Checked 1 person and 0 families: 0 contradictions, 0 warnings.

    Dates as recorded, and the days that are possible (Gregorian)

    @A@
      birth         1699-02-12    12 FEB 1699 to 22 FEB 1700
      confirmation  1714-16       1 JAN 1714 to 4 APR 1717
      death         3 Sept. 1750  3 SEP 1750 to 14 SEP 1750
      probate       1753-01       1 JAN 1753 to 31 JAN 1753
    """

  expect_report(records, 0, report, "--old-style-until 1752")
}

test "other typed forms are reported, as are days and ranges that can't be" with scenarios {
  records: List<Str> = [
    "0 @A@ INDI|1 BIRT|2 DATE 1850-02-30|1 CHR|2 DATE 1850-3-4|1 CONF|2 DATE 1850-13",
    "1 EMIG|2 DATE Q1 1884|1 RETI|2 DATE 1914 - 1918|1 DEAT|2 DATE 1918-1914",
    "1 BURI|2 DATE ABT 1914-18|1 PROB|2 DATE 1919-02-28",
  ]

  report = """
    Checked 1 person and 0 families: 0 contradictions, 7 warnings.

    Warnings
      line 4: the date "1850-02-30" can't be read: its calendar has no such day
      line 6: the date "1850-3-4" can't be read: it isn't in a form that GEDCOM gives for dates
      line 8: the date "1850-13" can't be read: it isn't in a form that GEDCOM gives for dates
      line 10: the date "Q1 1884" can't be read: it isn't in a form that GEDCOM gives for dates
      line 12: the date "1914 - 1918" can't be read: it isn't in a form that GEDCOM gives for dates
      line 14: the date "1918-1914" can't be read: it ends before it begins
      line 16: the date "ABT 1914-18" can't be read: it isn't in a form that GEDCOM gives for dates

    Dates as recorded, and the days that are possible (Gregorian)

    @A@
      birth         1850-02-30   28 FEB 1919 or earlier  unreadable
      christening   1850-3-4     28 FEB 1919 or earlier  unreadable
      confirmation  1850-13      28 FEB 1919 or earlier  unreadable
      emigration    Q1 1884      28 FEB 1919 or earlier  unreadable
      retirement    1914 - 1918  28 FEB 1919 or earlier  unreadable
      death         1918-1914    28 FEB 1919 or earlier  unreadable
      burial        ABT 1914-18  any time                unreadable
      probate       1919-02-28   28 FEB 1919
    """

  expect_report(records, 0, report)
}

test "typed dates are cited as they're written" with scenarios {
  records: List<Str> = ["0 @A@ INDI|1 BIRT|2 DATE 1820-21|1 CENS|2 DATE 30 Mar. 1851|2 AGE 40"]

  report = """
    Checked 1 person and 0 families: 1 contradiction, 0 warnings.

    Contradiction 1: these 3 facts can't all be true.
      line 4: The birth of @A@ is dated 1820-21, which is 1 JAN 1820 to 31 DEC 1821.
      line 7: @A@ was aged 40 at the census entry of @A@, give or take 2y (--age-slack).
      line 6: The census entry of @A@ is dated 30 Mar. 1851, which is 30 MAR 1851.

    Dates as recorded, and the days that are possible (Gregorian)
    These ignore the dates that a contradiction cites, or all its facts if it cites no date.
    But where it cites ages, they ignore only those.

    @A@
      birth         1820-21       1 JAN 1820 to 31 DEC 1821
      census entry  30 Mar. 1851  30 MAR 1851
      death         -             30 MAR 1851 to 14 JAN 1945  inferred
    """

  expect_report(records, 1, report)
}
