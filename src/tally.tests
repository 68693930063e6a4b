import server/scenarios
import ./chronology { Limits }
import ./main { expect_report }
import ./printed { Printed, Remark }
import ./samples { file_of }
import ./tangle { draw_tangle, file_of_tangle }
import ./trials { FamilyCount, mistaken_transcript, print, print_file, report_of }

fn listed(cited: [List<Size>]) -> List<Text> {
  most_cited(cited.map(lines => Set.of(lines))).map(tally => "{tally.line}: {tally.count}")
}

test "a line that only one contradiction cites isn't listed" {
  expect listed([]) == []
  expect listed([[4, 4, 7], [5]]) == []
}

test "the highest count comes first, and then the lower line" {
  expect listed([[30, 100, 9], [9, 100, 30], [30]]) == ["30: 3", "9: 2", "100: 2"]
}

test "only the first ten are listed" {
  twelve = List.filled_by(12, at => Size(12 - at))
  expect listed([twelve, twelve, [12]]) == ["12: 3"] + List.filled_by(9, at => "{at + 1}: 2")
}

test "the most cited line comes between the contradictions and the warnings" with scenarios {
  records: List<Str> = [
    "0 @W@ INDI|1 SEX F|1 BIRT|2 DATE 1920",
    "0 @A@ INDI|1 BIRT|2 DATE 1845",
    "0 @B@ INDI|1 BIRT|2 DATE 1847",
    "0 @C@ INDI|1 BIRT|2 DATE 1850|1 DEAT|2 DATE 31 APR 1900",
    "0 @F@ FAM|1 WIFE @W@|1 CHIL @A@|1 CHIL @B@|1 CHIL @C@",
  ]

  report = """
    Checked 4 people and 1 family: 3 contradictions, 1 warning.

    Contradiction 1: these 3 facts can't all be true.
      line 5: The birth of @W@ is dated 1920, which is 1 JAN 1920 to 31 DEC 1920.
      line 19: @W@ is the mother of @A@, so was at least 12 at that birth (--min-parent-age).
      line 8: The birth of @A@ is dated 1845, which is 1 JAN 1845 to 31 DEC 1845.

    Contradiction 2: these 3 facts can't all be true.
      line 5: The birth of @W@ is dated 1920, which is 1 JAN 1920 to 31 DEC 1920.
      line 20: @W@ is the mother of @B@, so was at least 12 at that birth (--min-parent-age).
      line 11: The birth of @B@ is dated 1847, which is 1 JAN 1847 to 31 DEC 1847.

    Contradiction 3: these 3 facts can't all be true.
      line 5: The birth of @W@ is dated 1920, which is 1 JAN 1920 to 31 DEC 1920.
      line 21: @W@ is the mother of @C@, so was at least 12 at that birth (--min-parent-age).
      line 14: The birth of @C@ is dated 1850, which is 1 JAN 1850 to 31 DEC 1850.

    Cited most often, so check these first
      line 5: 3 contradictions

    Warnings
      line 16: the date "31 APR 1900" can't be read: its calendar has no such day

    Dates as recorded, and the days that are possible (Gregorian)
    These ignore the dates that a contradiction cites, or all its facts if it cites no date.

    @W@
      birth  1920  any time  in doubt
      death  -     any time

    @A@
      birth  1845  any time  in doubt
      death  -     any time

    @B@
      birth  1847  any time  in doubt
      death  -     any time

    @C@
      birth  1850         any time  in doubt
      death  31 APR 1900  any time  unreadable
    """

  expect_report(records, 1, report)
}

test "lines that are cited equally often are listed in the file's order" with scenarios {
  records: List<Str> = [
    "0 @H@ INDI|1 SEX M|1 BIRT|2 DATE 1820",
    "0 @W@ INDI|1 SEX F|1 BIRT|2 DATE 1825",
    "0 @C@ INDI|1 BIRT|2 DATE 1950",
    "0 @F@ FAM|1 HUSB @H@|1 WIFE @W@|1 CHIL @C@",
  ]

  report = """
    Checked 3 people and 1 family: 2 contradictions, 0 warnings.

    Contradiction 1: these 3 facts can't all be true.
      line 12: The birth of @C@ is dated 1950, which is 1 JAN 1950 to 31 DEC 1950.
      line 16: @H@ is the father of @C@, so was at most 95 at that birth (--max-father-age).
      line 5: The birth of @H@ is dated 1820, which is 1 JAN 1820 to 31 DEC 1820.

    Contradiction 2: these 3 facts can't all be true.
      line 12: The birth of @C@ is dated 1950, which is 1 JAN 1950 to 31 DEC 1950.
      line 16: @W@ is the mother of @C@, so was at most 60 at that birth (--max-mother-age).
      line 9: The birth of @W@ is dated 1825, which is 1 JAN 1825 to 31 DEC 1825.

    Cited most often, so check these first
      line 12: 2 contradictions
      line 16: 2 contradictions

    Dates as recorded, and the days that are possible (Gregorian)
    These ignore the dates that a contradiction cites, or all its facts if it cites no date.

    @H@
      birth  1820  any time  in doubt
      death  -     any time

    @W@
      birth  1825  any time  in doubt
      death  -     any time

    @C@
      birth  1950  any time  in doubt
      death  -     any time
    """

  expect_report(records, 1, report)
}

test "a contradiction with two facts on one line counts once for it" {
  printed = print_file(file_of([
    "0 @F@ FAM|1 HUSB @H@|1 WIFE @W@|1 CHIL @C@|0 @C@ INDI",
    "0 @H@ INDI|1 BIRT|2 DATE 1900|0 @W@ INDI|1 BIRT|2 DATE 1800",
  ]))

  expect printed.contradictions.map(each => each.facts.count(fact => fact.line == 4)) == [2]
  expect printed.most_cited == []
}

// Counts the printed contradictions by hand, trying each count from the highest and each line.
pub fn expect_most_cited(printed: Printed) {
  lines = Set.of(printed.contradictions.flat_map(each => each.facts.map(fact => fact.line)))
    .keys()
    .sorted()
  var due = List<Remark>()
  for count in reverse 2..printed.contradictions.size + 1 {
    for line in lines {
      citing = printed.contradictions.count(each => each.facts.any(fact => fact.line == line))
      if citing == count and due.size < 10 {
        due.push(Remark { line, text: "{count} contradictions" })
      }
    }
  }

  expect printed.most_cited == due
}

test "the most cited lines are those that a reader would count in the report" (
  seed: u64,
  families: FamilyCount,
) {
  (transcript, limits) = mistaken_transcript(seed, families)
  expect_most_cited(print(report_of(transcript, each(limits, Limits { max_age: 20 }))))
  expect_most_cited(print_file(file_of_tangle(draw_tangle(seed))))
}
