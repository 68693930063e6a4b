// These tests run the real main on a simulated machine.
import tasks
import server/scenarios { CommandResult, run_command, start_command }
import ./samples { as_written, file_of }

const hale: Str = embed "../examples/hale.ged"
const hale_report: Str = embed "../examples/hale.txt"

pub fn with_tool(scene: fn()) {
  scenarios.run(main, autostart: false, files: [("hale.ged", hale)], scene)
}

// Checks the whole report on a file of just these lines, which "|" separates.
pub fn expect_report_as_written(lines: Str, exit_code: u8, report: Str, options: Str = "") {
  with_tool(() => {
    expect run_command(options, input: as_written(lines))
      == CommandResult { exit_code, stdout: report + "\n" }
  })
}

// Checks the whole report on a file of these records, which has a HEAD and a TRLR too.
pub fn expect_report(records: [Str], exit_code: u8, report: Str, options: Str = "") {
  expect_report_as_written("0 HEAD|{file_of(records)}", exit_code, report, options)
}

test "the example's whole report, from a file or from standard input" with scenarios {
  with_tool(() => {
    expect run_command("hale.ged") == CommandResult { exit_code: 1, stdout: hale_report }
    expect run_command("", input: hale) == CommandResult { exit_code: 1, stdout: hale_report }
  })
}

test "each option changes the verdict, and is named in the explanation" with scenarios {
  input = file_of([
    "0 @F@ FAM|1 HUSB @H@|1 WIFE @W@|1 CHIL @C@|1 MARR|2 DATE 1 JUN 1820",
    "0 @H@ INDI|1 BIRT|2 DATE 1 JAN 1790|1 DEAT|2 DATE 1 JUN 1860",
    "0 @W@ INDI|1 BIRT|2 DATE 1 JAN 1800|0 @C@ INDI|1 BIRT|2 DATE 1 JUN 1830",
  ])

  (option, enough, too_strict) = each(
    ("--min-parent-age", 30, 31),
    ("--max-mother-age", 30, 29),
    ("--max-father-age", 40, 39),
    ("--min-marriage-age", 20, 21),
    ("--max-age", 70, 69),
  )

  with_tool(() => {
    expect run_command("{option} {enough}", input: input).exit_code == 0
    refused = run_command("{option} {too_strict}", input: input)
    expect refused.exit_code == 1 and refused.stdout.contains("({option})")
  })
}

test "the slack decides whether an approximate date fits" with scenarios {
  input = file_of(["0 @A@ INDI|1 BIRT|2 DATE ABT 1853|1 DEAT|2 DATE 1 JAN 1850"])
  with_tool(() => {
    expect run_command(each("", "--about 3y", "--about 36m"), input: input).exit_code == 0
    expect run_command("--about 35m", input: input).exit_code == 1
  })
}

test "a warning isn't a contradiction, and a name can't control the terminal" with scenarios {
  input = file_of(["0 @A@ INDI|1 NAME A\u{1B}[2J|1 BIRT|2 DATE \u{1B}c"])
  with_tool(() => {
    ran = run_command("", input: input)
    expect ran.exit_code == 0 and not ran.stdout.contains("\u{1B}")
    expect ran.stdout.starts_with("Checked 1 person and 0 families: 0 contradictions, 1 warning.")
  })
}

test "what can't be checked exits with 2" with scenarios {
  with_tool(() => {
    expect run_command("x")
      == CommandResult { exit_code: 2, stderr: "treedates: \"x\": no such file or folder\n" }
    expect run_command("", input: "name,born\n") == CommandResult {
      exit_code: 2,
      stderr: "treedates: this isn't GEDCOM, which begins with 0 HEAD\n",
    }

    wrong = each(
      "--about 5",
      "--age-slack 2",
      "--max-age=-1",
      "--min-parent-age 61",
      "--min-marriage-age 123",
      "--max-father-age 11",
      "--max-age 11 --min-marriage-age 11",
    )
    expect run_command("{wrong} hale.ged").exit_code == 2
  })
}

test "a damaged file doesn't make it panic or hang" (changes: List<(u16, u8)>, cut: u16?) {
  var input = copy hale.bytes
  for (position, byte) in changes { input[Int(position) % input.size] = byte }
  if cut is some(size) { input.truncate(size) }
  _ = tasks.isolated(limits: tasks.Limits { cpu: :total(1s), memory: 1 << 28 }, () => {
    checked = Report.of(input, DateStyle { about: usual_slack }, usual) catch NotGedcom(_) {
      return 0
    }

    var size = 0
    checked.write(text => size += text.size)
    size
  })
}

test "a reader that goes away ends the tool with 141" with scenarios {
  with_tool(() => {
    process = start_command("hale.ged")
    process.close_output()
    expect process.wait_for_exit(1m) == 141
  })
}

test "a conflict that the Old Style would explain says so" with scenarios {
  baptized = each("10 FEB 1699", "12 DEC 1699")
  input = file_of(["0 @A@ INDI|1 BIRT|2 DATE 20 DEC 1699|1 CHR|2 DATE {baptized}"])
  with_tool(() => {
    plain = run_command("", input: input)
    expect plain.exit_code == 1 and plain.stdout.contains("See --old-style-until.")
    expect run_command("--old-style-until {each(1699, 1752)}", input: input).exit_code == 0
    expect run_command("--old-style-until 1698", input: input) == plain
  })
}

test "the most cited line comes between the contradictions and the warnings" with scenarios {
  records: List<Str> = [
    "0 @W@ INDI|1 SEX F|1 BIRT|2 DATE 1920",
    "0 @A@ INDI|1 BIRT|2 DATE 1845",
    "0 @B@ INDI|1 BIRT|2 DATE 1847",
    "0 @C@ INDI|1 BIRT|2 DATE 1850|1 DEAT|2 DATE 31 APR 1900",
    "0 @F@ FAM|1 WIFE @W@|1 CHIL @A@|1 CHIL @B@|1 CHIL @C@",
  ]

  report = """
    Checked 4 people and 1 family: 3 contradictions, 1 warning.

    Contradiction 1: these 3 facts can't all be true.
      line 5: The birth of @W@ is dated 1920, which is 1 JAN 1920 to 31 DEC 1920.
      line 19: @W@ is the mother of @A@, so was at least 12 at that birth (--min-parent-age).
      line 8: The birth of @A@ is dated 1845, which is 1 JAN 1845 to 31 DEC 1845.

    Contradiction 2: these 3 facts can't all be true.
      line 5: The birth of @W@ is dated 1920, which is 1 JAN 1920 to 31 DEC 1920.
      line 20: @W@ is the mother of @B@, so was at least 12 at that birth (--min-parent-age).
      line 11: The birth of @B@ is dated 1847, which is 1 JAN 1847 to 31 DEC 1847.

    Contradiction 3: these 3 facts can't all be true.
      line 5: The birth of @W@ is dated 1920, which is 1 JAN 1920 to 31 DEC 1920.
      line 21: @W@ is the mother of @C@, so was at least 12 at that birth (--min-parent-age).
      line 14: The birth of @C@ is dated 1850, which is 1 JAN 1850 to 31 DEC 1850.

    Cited most often, so check these first
      line 5: 3 contradictions

    Warnings
      line 16: the date "31 APR 1900" can't be read: its calendar has no such day

    Dates as recorded, and the days that are possible (Gregorian)
    These ignore the dates that a contradiction cites, or all its facts if it cites no date.

    @W@
      birth  1920  any time  in doubt
      death  -     any time

    @A@
      birth  1845  any time  in doubt
      death  -     any time

    @B@
      birth  1847  any time  in doubt
      death  -     any time

    @C@
      birth  1850         any time  in doubt
      death  31 APR 1900  any time  unreadable
    """

  expect_report(records, 1, report)
}

test "lines that are cited equally often are listed in the file's order" with scenarios {
  records: List<Str> = [
    "0 @H@ INDI|1 SEX M|1 BIRT|2 DATE 1820",
    "0 @W@ INDI|1 SEX F|1 BIRT|2 DATE 1825",
    "0 @C@ INDI|1 BIRT|2 DATE 1950",
    "0 @F@ FAM|1 HUSB @H@|1 WIFE @W@|1 CHIL @C@",
  ]

  report = """
    Checked 3 people and 1 family: 2 contradictions, 0 warnings.

    Contradiction 1: these 3 facts can't all be true.
      line 12: The birth of @C@ is dated 1950, which is 1 JAN 1950 to 31 DEC 1950.
      line 16: @H@ is the father of @C@, so was at most 95 at that birth (--max-father-age).
      line 5: The birth of @H@ is dated 1820, which is 1 JAN 1820 to 31 DEC 1820.

    Contradiction 2: these 3 facts can't all be true.
      line 12: The birth of @C@ is dated 1950, which is 1 JAN 1950 to 31 DEC 1950.
      line 16: @W@ is the mother of @C@, so was at most 60 at that birth (--max-mother-age).
      line 9: The birth of @W@ is dated 1825, which is 1 JAN 1825 to 31 DEC 1825.

    Cited most often, so check these first
      line 12: 2 contradictions
      line 16: 2 contradictions

    Dates as recorded, and the days that are possible (Gregorian)
    These ignore the dates that a contradiction cites, or all its facts if it cites no date.

    @H@
      birth  1820  any time  in doubt
      death  -     any time

    @W@
      birth  1825  any time  in doubt
      death  -     any time

    @C@
      birth  1950  any time  in doubt
      death  -     any time
    """

  expect_report(records, 1, report)
}

test "each age that can't be read, or isn't used, gets its warning" with scenarios {
  records: List<Str> = [
    "0 @F@ FAM|1 HUSB @A@|1 MARR|2 DATE 1825|2 WIFE|3 AGE 22y",
    "0 @A@ INDI|1 BIRT|2 DATE 1800|2 AGE 0d|1 RESI|2 AGE 90y|1 CONF|2 AGE abt 40",
    "1 RETI|2 AGE 3m 60y|1 DEAT|2 DATE 1870|2 AGE 40y|1 DEAT|2 DATE 1870",
    "1 BURI|2 DATE 1870|2 AGE 7",
  ]

  report = """
    Checked 1 person and 1 family: 0 contradictions, 8 warnings.

    Warnings
      line 7: the age "22y" isn't used
      line 8: no TRLR follows this record, so the file may have been cut short
      line 11: the age "0d" isn't used
      line 13: the age "90y" isn't used
      line 15: the age "abt 40" can't be read
      line 17: the age "3m 60y" can't be read
      line 20: the age "40y" isn't used
      line 25: the age "7" can't be read

    Dates as recorded, and the days that are possible (Gregorian)

    @A@
      birth         1800          1 JAN 1800 to 31 DEC 1800
      confirmation  -             1 JAN 1800 to 31 DEC 1870  inferred
      retirement    -             1 JAN 1800 to 31 DEC 1870  inferred
      death         1870 or 1870  1 JAN 1870 to 31 DEC 1870
      burial        1870          1 JAN 1870 to 31 DEC 1870

    @A@ in @F@
      marriage  1825  1 JAN 1825 to 31 DEC 1825
    """

  expect_report_as_written("0 HEAD|{records.join("|")}", 0, report)
}

test "the ages at two censuses narrow a birth" with scenarios {
  records: List<Str> = [
    "0 @A@ INDI|1 NAME Ann /Lee/|1 CENS|2 DATE 30 MAR 1851|2 AGE 45y",
    "1 CENS|2 DATE 7 APR 1861|2 AGE 53",
  ]

  report = """
    Checked 1 person and 0 families: 0 contradictions, 0 warnings.

    Dates as recorded, and the days that are possible (Gregorian)

    Ann Lee (@A@)
      birth         -            18 MAR 1805 to 19 APR 1808  inferred
      census entry  30 MAR 1851  30 MAR 1851
      census entry  7 APR 1861   7 APR 1861
      death         -            7 APR 1861 to 4 MAY 1931    inferred
    """

  expect_report(records, 0, report)
}

test "an age after a death is the age at it, and a burial's dates a death that has no date"
    with scenarios {
  records: List<Str> = [
    "0 @A@ INDI|1 BURI|2 DATE 12 JUN 1845|2 AGE 40y",
    "0 @B@ INDI|1 DEAT|2 DATE 3 MAY 1864|1 BURI|2 DATE 1890|2 AGE 32y",
    "0 @C@ INDI|1 PROB|2 DATE 1900|2 AGE 70y",
    "0 @D@ INDI|1 DEAT Y|1 CREM|2 DATE 1 OCT 1950|2 AGE 80y",
  ]

  report = """
    Checked 4 people and 0 families: 0 contradictions, 0 warnings.

    Dates as recorded, and the days that are possible (Gregorian)

    @A@
      birth   -            24 MAY 1801 to 3 JUL 1807   inferred
      death   -            12 JUN 1844 to 12 JUN 1845  inferred
      burial  12 JUN 1845  12 JUN 1845

    @B@
      birth   -           14 APR 1829 to 24 MAY 1834  inferred
      death   3 MAY 1864  3 MAY 1864
      burial  1890        1 JAN 1890 to 31 DEC 1890

    @C@
      birth    -     19 JAN 1833 or earlier     inferred
      death    -     31 DEC 1900 or earlier     inferred
      probate  1900  1 JAN 1900 to 31 DEC 1900

    @D@
      birth      -           11 SEP 1866 to 20 OCT 1872  inferred
      death      -           1 OCT 1949 to 1 OCT 1950    inferred
      cremation  1 OCT 1950  1 OCT 1950
    """

  expect_report(records, 0, report)
}

test "a wrong age at a burial is put in doubt, and the dates aren't" with scenarios {
  records: List<Str> = [
    "0 @A@ INDI|1 NAME Ann /Lee/|1 BIRT|2 DATE 2 FEB 1770|1 BURI|2 DATE 12 JUN 1845|2 AGE 40y",
  ]

  report = """
    Checked 1 person and 0 families: 1 contradiction, 0 warnings.

    Contradiction 1: these 4 facts can't all be true.
      line 7: The burial of Ann Lee (@A@) is dated 12 JUN 1845.
      line 8: The burial of Ann Lee (@A@) gives an age, so is at most 365 days after the death.
      line 8: Ann Lee (@A@) was aged 40y at the death of Ann Lee (@A@), give or take 2y (--age-slack).
      line 5: The birth of Ann Lee (@A@) is dated 2 FEB 1770.

    Dates as recorded, and the days that are possible (Gregorian)
    These ignore the dates that a contradiction cites, or all its facts if it cites no date.
    But where it cites ages, they ignore only those.

    Ann Lee (@A@)
      birth   2 FEB 1770   2 FEB 1770
      death   -            2 FEB 1770 to 12 JUN 1845  inferred
      burial  12 JUN 1845  12 JUN 1845
    """

  expect_report(records, 1, report)
}

test "the partners' ages at a marriage are used, here with no slack" with scenarios {
  records: List<Str> = [
    "0 @H@ INDI|1 BIRT|2 DATE BET 1820 AND 1835",
    "0 @W@ INDI|1 BIRT|2 DATE 10 MAY 1830",
    "0 @F@ FAM|1 HUSB @H@|1 WIFE @W@|1 MARR|2 DATE 1 JUN 1850|2 HUSB|3 AGE > 21y|2 WIFE|3 AGE 21y",
  ]

  report = """
    Checked 2 people and 1 family: 1 contradiction, 0 warnings.

    Contradiction 1: these 3 facts can't all be true.
      line 7: The birth of @W@ is dated 10 MAY 1830.
      line 16: @W@ was aged 21y at the marriage of @H@ and @W@ in @F@.
      line 12: The marriage of @H@ and @W@ in @F@ is dated 1 JUN 1850.

    Dates as recorded, and the days that are possible (Gregorian)
    These ignore the dates that a contradiction cites, or all its facts if it cites no date.
    But where it cites ages, they ignore only those.

    @H@
      birth  BET 1820 AND 1835  1 JAN 1820 to 21 JUN 1829  narrowed
      death  -                  1 JUN 1850 to 5 JUL 1952   inferred

    @W@
      birth  10 MAY 1830  10 MAY 1830
      death  -            1 JUN 1850 to 24 MAY 1953  inferred

    @H@ and @W@ in @F@
      marriage  1 JUN 1850  1 JUN 1850
    """

  expect_report(records, 1, report, "--age-slack 0d")
}

test "each form of age has its own days" with scenarios {
  records: List<Str> = [
    "0 @A@ INDI|1 DEAT|2 DATE 6 MAY 1889|2 AGE 71y 7m 9d",
    "0 @B@ INDI|1 DEAT|2 DATE 6 MAY 1889|2 AGE 1Y3M",
    "0 @C@ INDI|1 CHR|2 DATE @#DJULIAN@ 1 SEP 1700|2 AGE 6w",
    "0 @D@ INDI|1 DEAT|2 DATE 6 MAY 1889|2 AGE Infant",
    "0 @E@ INDI|1 DEAT|2 DATE 6 MAY 1889|2 AGE STILLBORN",
    "0 @G@ INDI|1 IMMI|2 DATE 1889|2 AGE CHILD",
  ]

  report = """
    Checked 6 people and 0 families: 0 contradictions, 0 warnings.

    Dates as recorded, and the days that are possible (Gregorian)

    @A@
      birth  -           6 SEP 1817 to 17 OCT 1817  inferred
      death  6 MAY 1889  6 MAY 1889

    @B@
      birth  -           16 DEC 1887 to 25 FEB 1888  inferred
      death  6 MAY 1889  6 MAY 1889

    @C@
      birth        -                      5 JUL 1700 to 21 AUG 1700  inferred
      christening  @#DJULIAN@ 1 SEP 1700  12 SEP 1700
      death        -                      12 SEP 1700 to 5 SEP 1823  inferred

    @D@
      birth  -           17 OCT 1887 to 6 MAY 1889  inferred
      death  6 MAY 1889  6 MAY 1889

    @E@
      birth  -           15 APR 1889 to 6 MAY 1889  inferred
      death  6 MAY 1889  6 MAY 1889

    @G@
      birth        -     13 JUN 1880 to 31 DEC 1889  inferred
      immigration  1889  1 JAN 1889 to 31 DEC 1889
      death        -     1 JAN 1889 to 14 JAN 2013   inferred
    """

  expect_report(records, 0, report, "--age-slack 6m")
}

test "the contradictions between dates come before those that ages add" with scenarios {
  records: List<Str> = [
    "0 @A@ INDI|1 BIRT|2 DATE 1800|1 CENS|2 DATE 6 JUN 1841|2 AGE 30y",
    "0 @B@ INDI|1 BIRT|2 DATE 1850|1 CHR|2 DATE 1805|1 CENS|2 DATE 7 APR 1861|2 AGE 55y",
  ]

  report = """
    Checked 2 people and 0 families: 2 contradictions, 0 warnings.

    Contradiction 1: these 3 facts can't all be true.
      line 10: The birth of @B@ is dated 1850, which is 1 JAN 1850 to 31 DEC 1850.
      line 11: The christening of @B@ isn't before the birth of @B@.
      line 12: The christening of @B@ is dated 1805, which is 1 JAN 1805 to 31 DEC 1805.

    Contradiction 2: these 3 facts can't all be true.
      line 6: The census entry of @A@ is dated 6 JUN 1841.
      line 7: @A@ was aged 30y at the census entry of @A@, give or take 2y (--age-slack).
      line 4: The birth of @A@ is dated 1800, which is 1 JAN 1800 to 31 DEC 1800.

    Dates as recorded, and the days that are possible (Gregorian)
    These ignore the dates that a contradiction cites, or all its facts if it cites no date.
    But where it cites ages, they ignore only those.

    @A@
      birth         1800        1 JAN 1800 to 31 DEC 1800
      census entry  6 JUN 1841  6 JUN 1841
      death         -           6 JUN 1841 to 15 JAN 1924  inferred

    @B@
      birth         1850        19 MAR 1803 to 27 APR 1808  in doubt
      christening   1805        19 MAR 1803 to 12 MAY 1931  in doubt
      census entry  7 APR 1861  7 APR 1861
      death         -           7 APR 1861 to 12 MAY 1931   inferred
    """

  expect_report(records, 1, report)
}

test "ages that can't both be true are a contradiction, whatever the dates" with scenarios {
  input = file_of(["0 @A@ INDI|1 CENS|2 DATE 1841|2 AGE 75y|1 BURI|2 DATE 1845|2 AGE 40y"])
  with_tool(() => {
    ran = run_command("", input: input)
    expect ran.exit_code == 1
    expect ran.stdout.lines()[2..7] == [
      "Contradiction 1: these 3 facts can't all be true.",
      "  line 4: @A@ was aged 75y at the census entry of @A@, give or take 2y (--age-slack).",
      "  line 2: The death of @A@ isn't before the census entry of @A@.",
      "  line 7: @A@ was aged 40y at the death of @A@, give or take 2y (--age-slack).",
      "",
    ]
  })
}

test "an age in the census of 1841 fits with a slack of five years" with scenarios {
  input = file_of(["0 @A@ INDI|1 BIRT|2 DATE 7 JUN 1796|1 CENS|2 DATE 6 JUN 1841|2 AGE 40"])
  with_tool(() => {
    expect run_command("", input: input).exit_code == 1
    expect run_command("--age-slack 5y", input: input).exit_code == 0
  })
}

test "a short word may end in a full stop, and is shown as it's written" with scenarios {
  records: List<Str> = [
    "0 @A@ INDI|1 BIRT|2 DATE Abt. 1812|1 CHR|2 DATE 14 Sept 1812|1 DEAT|2 DATE Aft. 2 Apr. 1871",
    "1 BURI|2 DATE bef. SEPT. 1884",
    "0 @B@ INDI|1 BIRT|2 DATE Cal. Jan. 1815|1 EMIG|2 DATE Est. 1850",
    "1 DEAT|2 DATE Bet. May. 1851 and 7 Dec. 1853",
  ]

  report = """
    Checked 2 people and 0 families: 0 contradictions, 0 warnings.

    Dates as recorded, and the days that are possible (Gregorian)

    @A@
      birth        Abt. 1812         1 JAN 1807 to 14 SEP 1812  narrowed
      christening  14 Sept 1812      14 SEP 1812
      death        Aft. 2 Apr. 1871  2 APR 1871 to 30 SEP 1884  narrowed
      burial       bef. SEPT. 1884   2 APR 1871 to 30 SEP 1884  narrowed

    @B@
      birth       Cal. Jan. 1815                  1 JAN 1810 to 31 JAN 1820
      emigration  Est. 1850                       1 JAN 1845 to 7 DEC 1853   narrowed
      death       Bet. May. 1851 and 7 Dec. 1853  1 MAY 1851 to 7 DEC 1853
    """

  expect_report(records, 0, report)
}

test "a mistake is found in dates that put the year first" with scenarios {
  records: List<Str> = [
    "0 @M@ INDI|1 SEX F|1 BURI|2 DATE 1858-05-03",
    "0 @K@ INDI|1 BIRT|2 DATE 1860-02",
    "0 @F@ FAM|1 WIFE @M@|1 CHIL @K@",
  ]

  report = """
    Checked 2 people and 1 family: 1 contradiction, 0 warnings.

    Contradiction 1: these 4 facts can't all be true.
      line 8: The birth of @K@ is dated 1860-02, which is 1 FEB 1860 to 29 FEB 1860.
      line 11: @M@ is the mother of @K@, so didn't die before that birth.
      line 4: The burial of @M@ isn't before the death of @M@.
      line 5: The burial of @M@ is dated 1858-05-03, which is 3 MAY 1858.

    Dates as recorded, and the days that are possible (Gregorian)
    These ignore the dates that a contradiction cites, or all its facts if it cites no date.

    @M@
      birth   -           any time
      death   -           any time
      burial  1858-05-03  any time  in doubt

    @K@
      birth  1860-02  any time  in doubt
      death  -        any time
    """

  expect_report(records, 1, report)
}

test "a year may come first after a calendar mark or a keyword, and in a range" with scenarios {
  records: List<Str> = [
    "0 @A@ INDI|1 BIRT|2 DATE @#DJULIAN@ 1700-02-29|1 EMIG|2 DATE Bet. 1720-05 and 1721-06-30",
    "1 RETI|2 DATE FROM 1745-12-25 TO 1748|1 DEAT|2 DATE Abt. 1760-06",
    "1 BURI|2 DATE BEF 1761-01-15",
  ]

  report = """
    Checked 1 person and 0 families: 0 contradictions, 0 warnings.

    Dates as recorded, and the days that are possible (Gregorian)

    @A@
      birth       @#DJULIAN@ 1700-02-29        11 MAR 1700
      emigration  Bet. 1720-05 and 1721-06-30  1 MAY 1720 to 30 JUN 1721
      retirement  FROM 1745-12-25 TO 1748      25 DEC 1745 to 31 DEC 1748
      death       Abt. 1760-06                 1 DEC 1758 to 15 JAN 1761   narrowed
      burial      BEF 1761-01-15               1 DEC 1758 to 15 JAN 1761   narrowed
    """

  expect_report(records, 0, report, "--about 18m")
}

test "two years are a range" with scenarios {
  records: List<Str> = [
    "0 @A@ INDI|1 BIRT|2 DATE 1899-1901|1 DEAT|2 DATE 1914-18|1 BURI|2 DATE 1917-11",
    "0 @B@ INDI|1 BIRT|2 DATE 1850-1850|1 EMIG|2 DATE 1871-72|1 DEAT|2 DATE 1914-1918",
  ]

  report = """
    Checked 2 people and 0 families: 0 contradictions, 0 warnings.

    Dates as recorded, and the days that are possible (Gregorian)

    @A@
      birth   1899-1901  1 JAN 1899 to 31 DEC 1901
      death   1914-18    1 JAN 1914 to 30 NOV 1917  narrowed
      burial  1917-11    1 NOV 1917 to 30 NOV 1917

    @B@
      birth       1850-1850  1 JAN 1850 to 31 DEC 1850
      emigration  1871-72    1 JAN 1871 to 31 DEC 1872
      death       1914-1918  1 JAN 1914 to 31 DEC 1918
    """

  expect_report(records, 0, report)
}

test "typed dates may be in the Old Style" with scenarios {
  records: List<Str> = [
    "0 @A@ INDI|1 BIRT|2 DATE 1699-02-12|1 CONF|2 DATE 1714-16|1 DEAT|2 DATE 3 Sept. 1750",
    "1 PROB|2 DATE 1753-01",
  ]

  report = """
    Checked 1 person and 0 families: 0 contradictions, 0 warnings.

    Dates as recorded, and the days that are possible (Gregorian)

    @A@
      birth         1699-02-12    12 FEB 1699 to 22 FEB 1700
      confirmation  1714-16       1 JAN 1714 to 4 APR 1717
      death         3 Sept. 1750  3 SEP 1750 to 14 SEP 1750
      probate       1753-01       1 JAN 1753 to 31 JAN 1753
    """

  expect_report(records, 0, report, "--old-style-until 1752")
}

test "other typed forms are reported, as are days and ranges that can't be" with scenarios {
  records: List<Str> = [
    "0 @A@ INDI|1 BIRT|2 DATE 1850-02-30|1 CHR|2 DATE 1850-3-4|1 CONF|2 DATE 1850-13",
    "1 EMIG|2 DATE Q1 1884|1 RETI|2 DATE 1914 - 1918|1 DEAT|2 DATE 1918-1914",
    "1 BURI|2 DATE ABT 1914-18|1 PROB|2 DATE 1919-02-28",
  ]

  report = """
    Checked 1 person and 0 families: 0 contradictions, 7 warnings.

    Warnings
      line 4: the date "1850-02-30" can't be read: its calendar has no such day
      line 6: the date "1850-3-4" can't be read: it isn't in a form that GEDCOM gives for dates
      line 8: the date "1850-13" can't be read: it isn't in a form that GEDCOM gives for dates
      line 10: the date "Q1 1884" can't be read: it isn't in a form that GEDCOM gives for dates
      line 12: the date "1914 - 1918" can't be read: it isn't in a form that GEDCOM gives for dates
      line 14: the date "1918-1914" can't be read: it ends before it begins
      line 16: the date "ABT 1914-18" can't be read: it isn't in a form that GEDCOM gives for dates

    Dates as recorded, and the days that are possible (Gregorian)

    @A@
      birth         1850-02-30   28 FEB 1919 or earlier  unreadable
      christening   1850-3-4     28 FEB 1919 or earlier  unreadable
      confirmation  1850-13      28 FEB 1919 or earlier  unreadable
      emigration    Q1 1884      28 FEB 1919 or earlier  unreadable
      retirement    1914 - 1918  28 FEB 1919 or earlier  unreadable
      death         1918-1914    28 FEB 1919 or earlier  unreadable
      burial        ABT 1914-18  any time                unreadable
      probate       1919-02-28   28 FEB 1919
    """

  expect_report(records, 0, report)
}

test "typed dates are cited as they're written" with scenarios {
  records: List<Str> = ["0 @A@ INDI|1 BIRT|2 DATE 1820-21|1 CENS|2 DATE 30 Mar. 1851|2 AGE 40"]

  report = """
    Checked 1 person and 0 families: 1 contradiction, 0 warnings.

    Contradiction 1: these 3 facts can't all be true.
      line 4: The birth of @A@ is dated 1820-21, which is 1 JAN 1820 to 31 DEC 1821.
      line 7: @A@ was aged 40 at the census entry of @A@, give or take 2y (--age-slack).
      line 6: The census entry of @A@ is dated 30 Mar. 1851, which is 30 MAR 1851.

    Dates as recorded, and the days that are possible (Gregorian)
    These ignore the dates that a contradiction cites, or all its facts if it cites no date.
    But where it cites ages, they ignore only those.

    @A@
      birth         1820-21       1 JAN 1820 to 31 DEC 1821
      census entry  30 Mar. 1851  30 MAR 1851
      death         -             30 MAR 1851 to 14 JAN 1945  inferred
    """

  expect_report(records, 1, report)
}

test "a date that may be a month or two years is never blamed for either meaning" with scenarios {
  died = each("1 MAY 1901", "31 MAY 1901", "1 JAN 1901", "31 DEC 1905")
  input = file_of(["0 @A@ INDI|1 BIRT|2 DATE {died}|1 CHR|2 DATE 1901-05|1 DEAT|2 DATE {died}"])
  with_tool(() => {
    expect run_command("", input: input).exit_code == 0
    expect run_command("", input: input.replace(died, "1 JAN 1906")).exit_code == 1
  })
}
