// What --old-style-until allows, and the hint that suggests it.
import server/scenarios { run_command }
import ./chronology { Limits }
import ./date_value { DateStyle, days }
import ./main { expect_report, with_tool }
import ./model { exact_spans }
import ./report { Report }
import ./samples { file_of }
import ./slack { no_slack }
import ./transcript { Informant }
import ./trials { FamilyCount, mistaken_transcript, print, report_until }

fn old_style(value: Str, until: Int = 1752) -> Text {
  DateStyle { about: no_slack, old_style_until: until }.read(value).text()
}

test "an Old Style date may be Julian, and its year may begin on 25 March" {
  expect old_style("25 MAR 1690") == "25 MAR 1690 to 4 APR 1690"
  expect old_style("24 MAR 1690") == "24 MAR 1690 to 3 APR 1691"
  expect old_style("1690") == "1 JAN 1690 to 3 APR 1691"
  expect old_style("JULIAN 1 FEB 1690") == "11 FEB 1690 to 11 FEB 1691"
  expect old_style("29 FEB 1699") == "11 MAR 1700"
  expect old_style("1 FEB 1900", until: 1918) == "1 FEB 1900 to 13 FEB 1900"
}

test "the Old Style leaves alone dates that are later, dual or marked Gregorian" {
  value = each("1 FEB 1753", "1 FEB 1690/91", "@#DGREGORIAN@ 1 FEB 1690", "GREGORIAN 1690")
  expect old_style(value) == days(value)
}

test "a conflict that the Old Style would explain says so" with scenarios {
  baptized = each("10 FEB 1699", "12 DEC 1699")
  input = file_of(["0 @A@ INDI|1 BIRT|2 DATE 20 DEC 1699|1 CHR|2 DATE {baptized}"])
  with_tool(() => {
    plain = run_command("", input: input)
    expect plain.exit_code == 1 and plain.stdout.contains("See --old-style-until.")
    expect run_command("--old-style-until {each(1699, 1752)}", input: input).exit_code == 0
    expect run_command("--old-style-until 1698", input: input) == plain
  })
}

test "the hint follows its contradiction's facts, and a dual year needs none" with scenarios {
  records: List<Str> = [
    "0 @A@ INDI|1 BIRT|2 DATE 20 DEC 1699|1 CHR|2 DATE 10 FEB 1699",
    "0 @B@ INDI|1 BIRT|2 DATE 11 FEB 1731/32",
  ]

  report = """
    Checked 2 people and 0 families: 1 contradiction, 0 warnings.

    Contradiction 1: these 3 facts can't all be true.
      line 4: The birth of @A@ is dated 20 DEC 1699.
      line 5: The christening of @A@ isn't before the birth of @A@.
      line 6: The christening of @A@ is dated 10 FEB 1699.
      They could be, if a date is in the Old Style but doesn't say so. See --old-style-until.

    Dates as recorded, and the days that are possible (Gregorian)
    These ignore the dates that a contradiction cites, or all its facts if it cites no date.

    @A@
      birth        20 DEC 1699  any time  in doubt
      christening  10 FEB 1699  any time  in doubt
      death        -            any time

    @B@
      birth  11 FEB 1731/32  11 FEB 1732 to 22 FEB 1732
      death  -               11 FEB 1732 to 8 MAR 1855   inferred
    """

  expect_report(records, 1, report)
}

fn hints(born: Str, christened: Str, old_style_until: Int? = none) -> List<Bool> {
  file = file_of(["0 @A@ INDI|1 BIRT|2 DATE {born}|1 CHR|2 DATE {christened}"])
  checked = Report.of(file, DateStyle { about: no_slack, old_style_until }, Limits {})
  print(checked).contradictions.map(contradiction => contradiction.has_hint)
}

test "the hint goes as far as the calendars differ, and up to 1923" {
  expect hints("20 MAY 1923", "7 MAY 1923") == [true]
  expect hints("20 MAY 1923", "6 MAY 1923") == [false]
  expect hints("20 MAY 1924", "7 MAY 1924") == [false]
}

test "there's no hint for a date that's already read in the Old Style" {
  expect hints("1 JUN 1930", "BET 10 JAN 1930 AND 5 JAN 1930", 1950) == [false]
  expect hints("1 JUN 2100", "29 FEB 2100", 2100) == [false]
}

type YearOfChange = Int where 1500 <= it <= 2100

test "the Old Style hint appears just when the option would remove the contradiction" (
  seed: u64,
  families: FamilyCount,
  until: YearOfChange?,
) {
  (transcript, limits) = mistaken_transcript(seed, families, each(Informant.silent, :mistaken))
  checked = report_until(transcript, limits, until.map(year => Int(year)))
  again = report_until(transcript, limits, max(until else 0, 1923))
  for at, contradiction in print(checked).contradictions {
    // The option changes only the spans, so both runs number their facts alike.
    is_removed = exact_spans(again.built.network, checked.solution.doubts.conflicts[at]) is not none
    expect contradiction.has_hint == is_removed
  }
}
