// These tests run the real main on a simulated machine.
import tasks
import server/scenarios { CommandResult, run_command, start_command }
import ./samples { as_written, file_of }

const hale: Str = embed "../examples/hale.ged"
const hale_report: Str = embed "../examples/hale.txt"

pub fn with_tool(scene: fn()) {
  scenarios.run(main, autostart: false, files: [("hale.ged", hale)], scene)
}

// Checks the whole report on a file of just these lines, which "|" separates.
pub fn expect_report_as_written(lines: Str, exit_code: u8, report: Str, options: Str = "") {
  with_tool(() => {
    expect run_command(options, input: as_written(lines))
      == CommandResult { exit_code, stdout: report + "\n" }
  })
}

// Checks the whole report on a file of these records, which has a HEAD and a TRLR too.
pub fn expect_report(records: [Str], exit_code: u8, report: Str, options: Str = "") {
  expect_report_as_written("0 HEAD|{file_of(records)}", exit_code, report, options)
}

test "the example's whole report, from a file or from standard input" with scenarios {
  with_tool(() => {
    expect run_command("hale.ged") == CommandResult { exit_code: 1, stdout: hale_report }
    expect run_command("", input: hale) == CommandResult { exit_code: 1, stdout: hale_report }
  })
}

test "each option changes the verdict, and is named in the explanation" with scenarios {
  input = file_of([
    "0 @F@ FAM|1 HUSB @H@|1 WIFE @W@|1 CHIL @C@|1 MARR|2 DATE 1 JUN 1820",
    "0 @H@ INDI|1 BIRT|2 DATE 1 JAN 1790|1 DEAT|2 DATE 1 JUN 1860",
    "0 @W@ INDI|1 BIRT|2 DATE 1 JAN 1800|0 @C@ INDI|1 BIRT|2 DATE 1 JUN 1830",
  ])

  (option, enough, too_strict) = each(
    ("--min-parent-age", 30, 31),
    ("--max-mother-age", 30, 29),
    ("--max-father-age", 40, 39),
    ("--min-marriage-age", 20, 21),
    ("--max-age", 70, 69),
  )

  with_tool(() => {
    expect run_command("{option} {enough}", input: input).exit_code == 0
    refused = run_command("{option} {too_strict}", input: input)
    expect refused.exit_code == 1 and refused.stdout.contains("({option})")
  })
}

test "the slack decides whether an approximate date fits" with scenarios {
  input = file_of(["0 @A@ INDI|1 BIRT|2 DATE ABT 1853|1 DEAT|2 DATE 1 JAN 1850"])
  with_tool(() => {
    expect run_command(each("", "--about 3y", "--about 36m"), input: input).exit_code == 0
    expect run_command("--about 35m", input: input).exit_code == 1
  })
}

test "a warning isn't a contradiction, and a name can't control the terminal" with scenarios {
  input = file_of(["0 @A@ INDI|1 NAME A\u{1B}[2J|1 BIRT|2 DATE \u{1B}c"])
  with_tool(() => {
    ran = run_command("", input: input)
    expect ran.exit_code == 0 and not ran.stdout.contains("\u{1B}")
    expect ran.stdout.starts_with("Checked 1 person and 0 families: 0 contradictions, 1 warning.")
  })
}

test "what can't be checked exits with 2" with scenarios {
  with_tool(() => {
    expect run_command("x")
      == CommandResult { exit_code: 2, stderr: "treedates: \"x\": no such file or folder\n" }
    expect run_command("", input: "name,born\n") == CommandResult {
      exit_code: 2,
      stderr: "treedates: this isn't GEDCOM, which begins with 0 HEAD\n",
    }

    wrong = each(
      "--about 5",
      "--age-slack 2",
      "--max-age=-1",
      "--min-parent-age 61",
      "--min-marriage-age 123",
      "--max-father-age 11",
      "--max-age 11 --min-marriage-age 11",
    )
    expect run_command("{wrong} hale.ged").exit_code == 2
  })
}

test "a damaged file doesn't make it panic or hang" (changes: List<(u16, u8)>, cut: u16?) {
  var input = copy hale.bytes
  for (position, byte) in changes { input[Int(position) % input.size] = byte }
  if cut is some(size) { input.truncate(size) }
  _ = tasks.isolated(limits: tasks.Limits { cpu: :total(1s), memory: 1 << 28 }, () => {
    checked = Report.of(input, DateStyle { about: usual_slack }, usual) catch NotGedcom(_) {
      return 0
    }

    var size = 0
    checked.write(text => size += text.size)
    size
  })
}

test "a reader that goes away ends the tool with 141" with scenarios {
  with_tool(() => {
    process = start_command("hale.ged")
    process.close_output()
    expect process.wait_for_exit(1m) == 141
  })
}

test "a conflict that the Old Style would explain says so" with scenarios {
  baptized = each("10 FEB 1699", "12 DEC 1699")
  input = file_of(["0 @A@ INDI|1 BIRT|2 DATE 20 DEC 1699|1 CHR|2 DATE {baptized}"])
  with_tool(() => {
    plain = run_command("", input: input)
    expect plain.exit_code == 1 and plain.stdout.contains("See --old-style-until.")
    expect run_command("--old-style-until {each(1699, 1752)}", input: input).exit_code == 0
    expect run_command("--old-style-until 1698", input: input) == plain
  })
}

test "a short word may end in a full stop, and is shown as it's written" with scenarios {
  records: List<Str> = [
    "0 @A@ INDI|1 BIRT|2 DATE Abt. 1812|1 CHR|2 DATE 14 Sept 1812|1 DEAT|2 DATE Aft. 2 Apr. 1871",
    "1 BURI|2 DATE bef. SEPT. 1884",
    "0 @B@ INDI|1 BIRT|2 DATE Cal. Jan. 1815|1 EMIG|2 DATE Est. 1850",
    "1 DEAT|2 DATE Bet. May. 1851 and 7 Dec. 1853",
  ]

  report = """
    Checked 2 people and 0 families: 0 contradictions, 0 warnings.

    Dates as recorded, and the days that are possible (Gregorian)

    @A@
      birth        Abt. 1812         1 JAN 1807 to 14 SEP 1812  narrowed
      christening  14 Sept 1812      14 SEP 1812
      death        Aft. 2 Apr. 1871  2 APR 1871 to 30 SEP 1884  narrowed
      burial       bef. SEPT. 1884   2 APR 1871 to 30 SEP 1884  narrowed

    @B@
      birth       Cal. Jan. 1815                  1 JAN 1810 to 31 JAN 1820
      emigration  Est. 1850                       1 JAN 1845 to 7 DEC 1853   narrowed
      death       Bet. May. 1851 and 7 Dec. 1853  1 MAY 1851 to 7 DEC 1853
    """

  expect_report(records, 0, report)
}

test "a mistake is found in dates that put the year first" with scenarios {
  records: List<Str> = [
    "0 @M@ INDI|1 SEX F|1 BURI|2 DATE 1858-05-03",
    "0 @K@ INDI|1 BIRT|2 DATE 1860-02",
    "0 @F@ FAM|1 WIFE @M@|1 CHIL @K@",
  ]

  report = """
    Checked 2 people and 1 family: 1 contradiction, 0 warnings.

    Contradiction 1: these 4 facts can't all be true.
      line 8: The birth of @K@ is dated 1860-02, which is 1 FEB 1860 to 29 FEB 1860.
      line 11: @M@ is the mother of @K@, so didn't die before that birth.
      line 4: The burial of @M@ isn't before the death of @M@.
      line 5: The burial of @M@ is dated 1858-05-03, which is 3 MAY 1858.

    Dates as recorded, and the days that are possible (Gregorian)
    These ignore the dates that a contradiction cites, or all its facts if it cites no date.

    @M@
      birth   -           any time
      death   -           any time
      burial  1858-05-03  any time  in doubt

    @K@
      birth  1860-02  any time  in doubt
      death  -        any time
    """

  expect_report(records, 1, report)
}

test "a year may come first after a calendar mark or a keyword, and in a range" with scenarios {
  records: List<Str> = [
    "0 @A@ INDI|1 BIRT|2 DATE @#DJULIAN@ 1700-02-29|1 EMIG|2 DATE Bet. 1720-05 and 1721-06-30",
    "1 RETI|2 DATE FROM 1745-12-25 TO 1748|1 DEAT|2 DATE Abt. 1760-06",
    "1 BURI|2 DATE BEF 1761-01-15",
  ]

  report = """
    Checked 1 person and 0 families: 0 contradictions, 0 warnings.

    Dates as recorded, and the days that are possible (Gregorian)

    @A@
      birth       @#DJULIAN@ 1700-02-29        11 MAR 1700
      emigration  Bet. 1720-05 and 1721-06-30  1 MAY 1720 to 30 JUN 1721
      retirement  FROM 1745-12-25 TO 1748      25 DEC 1745 to 31 DEC 1748
      death       Abt. 1760-06                 1 DEC 1758 to 15 JAN 1761   narrowed
      burial      BEF 1761-01-15               1 DEC 1758 to 15 JAN 1761   narrowed
    """

  expect_report(records, 0, report, "--about 18m")
}

test "two years are a range" with scenarios {
  records: List<Str> = [
    "0 @A@ INDI|1 BIRT|2 DATE 1899-1901|1 DEAT|2 DATE 1914-18|1 BURI|2 DATE 1917-11",
    "0 @B@ INDI|1 BIRT|2 DATE 1850-1850|1 EMIG|2 DATE 1871-72|1 DEAT|2 DATE 1914-1918",
  ]

  report = """
    Checked 2 people and 0 families: 0 contradictions, 0 warnings.

    Dates as recorded, and the days that are possible (Gregorian)

    @A@
      birth   1899-1901  1 JAN 1899 to 31 DEC 1901
      death   1914-18    1 JAN 1914 to 30 NOV 1917  narrowed
      burial  1917-11    1 NOV 1917 to 30 NOV 1917

    @B@
      birth       1850-1850  1 JAN 1850 to 31 DEC 1850
      emigration  1871-72    1 JAN 1871 to 31 DEC 1872
      death       1914-1918  1 JAN 1914 to 31 DEC 1918
    """

  expect_report(records, 0, report)
}

test "typed dates may be in the Old Style" with scenarios {
  records: List<Str> = [
    "0 @A@ INDI|1 BIRT|2 DATE 1699-02-12|1 CONF|2 DATE 1714-16|1 DEAT|2 DATE 3 Sept. 1750",
    "1 PROB|2 DATE 1753-01",
  ]

  report = """
    Checked 1 person and 0 families: 0 contradictions, 0 warnings.

    Dates as recorded, and the days that are possible (Gregorian)

    @A@
      birth         1699-02-12    12 FEB 1699 to 22 FEB 1700
      confirmation  1714-16       1 JAN 1714 to 4 APR 1717
      death         3 Sept. 1750  3 SEP 1750 to 14 SEP 1750
      probate       1753-01       1 JAN 1753 to 31 JAN 1753
    """

  expect_report(records, 0, report, "--old-style-until 1752")
}

test "other typed forms are reported, as are days and ranges that can't be" with scenarios {
  records: List<Str> = [
    "0 @A@ INDI|1 BIRT|2 DATE 1850-02-30|1 CHR|2 DATE 1850-3-4|1 CONF|2 DATE 1850-13",
    "1 EMIG|2 DATE Q1 1884|1 RETI|2 DATE 1914 - 1918|1 DEAT|2 DATE 1918-1914",
    "1 BURI|2 DATE ABT 1914-18|1 PROB|2 DATE 1919-02-28",
  ]

  report = """
    Checked 1 person and 0 families: 0 contradictions, 7 warnings.

    Warnings
      line 4: the date "1850-02-30" can't be read: its calendar has no such day
      line 6: the date "1850-3-4" can't be read: it isn't in a form that GEDCOM gives for dates
      line 8: the date "1850-13" can't be read: it isn't in a form that GEDCOM gives for dates
      line 10: the date "Q1 1884" can't be read: it isn't in a form that GEDCOM gives for dates
      line 12: the date "1914 - 1918" can't be read: it isn't in a form that GEDCOM gives for dates
      line 14: the date "1918-1914" can't be read: it ends before it begins
      line 16: the date "ABT 1914-18" can't be read: it isn't in a form that GEDCOM gives for dates

    Dates as recorded, and the days that are possible (Gregorian)

    @A@
      birth         1850-02-30   28 FEB 1919 or earlier  unreadable
      christening   1850-3-4     28 FEB 1919 or earlier  unreadable
      confirmation  1850-13      28 FEB 1919 or earlier  unreadable
      emigration    Q1 1884      28 FEB 1919 or earlier  unreadable
      retirement    1914 - 1918  28 FEB 1919 or earlier  unreadable
      death         1918-1914    28 FEB 1919 or earlier  unreadable
      burial        ABT 1914-18  any time                unreadable
      probate       1919-02-28   28 FEB 1919
    """

  expect_report(records, 0, report)
}

test "typed dates are cited as they're written" with scenarios {
  records: List<Str> = ["0 @A@ INDI|1 BIRT|2 DATE 1820-21|1 CENS|2 DATE 30 Mar. 1851|2 AGE 40"]

  report = """
    Checked 1 person and 0 families: 1 contradiction, 0 warnings.

    Contradiction 1: these 3 facts can't all be true.
      line 4: The birth of @A@ is dated 1820-21, which is 1 JAN 1820 to 31 DEC 1821.
      line 7: @A@ was aged 40 at the census entry of @A@, give or take 2y (--age-slack).
      line 6: The census entry of @A@ is dated 30 Mar. 1851, which is 30 MAR 1851.

    Dates as recorded, and the days that are possible (Gregorian)
    These ignore the dates that a contradiction cites, or all its facts if it cites no date.
    But where it cites ages, they ignore only those.

    @A@
      birth         1820-21       1 JAN 1820 to 31 DEC 1821
      census entry  30 Mar. 1851  30 MAR 1851
      death         -             30 MAR 1851 to 14 JAN 1945  inferred
    """

  expect_report(records, 1, report)
}

test "a date that may be a month or two years is never blamed for either meaning" with scenarios {
  died = each("1 MAY 1901", "31 MAY 1901", "1 JAN 1901", "31 DEC 1905")
  input = file_of(["0 @A@ INDI|1 BIRT|2 DATE {died}|1 CHR|2 DATE 1901-05|1 DEAT|2 DATE {died}"])
  with_tool(() => {
    expect run_command("", input: input).exit_code == 0
    expect run_command("", input: input.replace(died, "1 JAN 1906")).exit_code == 1
  })
}
