// How the ages that records give narrow dates, and the contradictions that they add.
import server/scenarios { run_command }
import ./chronology { Limits, apply_rules }
import ./main { expect_report, with_tool }
import ./printed { Contradiction }
import ./samples { file_of, tree_of }
import ./solver { solve }
import ./tally { expect_most_cited }
import ./transcript { Transcript }
import ./trials { FamilyCount, mistaken_transcript, print, report_of }

test "the ages at two censuses narrow a birth" with scenarios {
  records: List<Str> = [
    "0 @A@ INDI|1 NAME Ann /Lee/|1 CENS|2 DATE 30 MAR 1851|2 AGE 45y",
    "1 CENS|2 DATE 7 APR 1861|2 AGE 53",
  ]

  report = """
    Checked 1 person and 0 families: 0 contradictions, 0 warnings.

    Dates as recorded, and the days that are possible (Gregorian)

    Ann Lee (@A@)
      birth         -            18 MAR 1805 to 19 APR 1808  inferred
      census entry  30 MAR 1851  30 MAR 1851
      census entry  7 APR 1861   7 APR 1861
      death         -            7 APR 1861 to 4 MAY 1931    inferred
    """

  expect_report(records, 0, report)
}

test "the partners' ages at a marriage are used, here with no slack" with scenarios {
  records: List<Str> = [
    "0 @H@ INDI|1 BIRT|2 DATE BET 1820 AND 1835",
    "0 @W@ INDI|1 BIRT|2 DATE 10 MAY 1830",
    "0 @F@ FAM|1 HUSB @H@|1 WIFE @W@|1 MARR|2 DATE 1 JUN 1850|2 HUSB|3 AGE > 21y|2 WIFE|3 AGE 21y",
  ]

  report = """
    Checked 2 people and 1 family: 1 contradiction, 0 warnings.

    Contradiction 1: these 3 facts can't all be true.
      line 7: The birth of @W@ is dated 10 MAY 1830.
      line 16: @W@ was aged 21y at the marriage of @H@ and @W@ in @F@.
      line 12: The marriage of @H@ and @W@ in @F@ is dated 1 JUN 1850.

    Dates as recorded, and the days that are possible (Gregorian)
    These ignore the dates that a contradiction cites, or all its facts if it cites no date.
    But where it cites ages, they ignore only those.

    @H@
      birth  BET 1820 AND 1835  1 JAN 1820 to 21 JUN 1829  narrowed
      death  -                  1 JUN 1850 to 5 JUL 1952   inferred

    @W@
      birth  10 MAY 1830  10 MAY 1830
      death  -            1 JUN 1850 to 24 MAY 1953  inferred

    @H@ and @W@ in @F@
      marriage  1 JUN 1850  1 JUN 1850
    """

  expect_report(records, 1, report, "--age-slack 0d")
}

test "an age after a death is the age at it, and a burial's dates a death that has no date"
    with scenarios {
  records: List<Str> = [
    "0 @A@ INDI|1 BURI|2 DATE 12 JUN 1845|2 AGE 40y",
    "0 @B@ INDI|1 DEAT|2 DATE 3 MAY 1864|1 BURI|2 DATE 1890|2 AGE 32y",
    "0 @C@ INDI|1 PROB|2 DATE 1900|2 AGE 70y",
    "0 @D@ INDI|1 DEAT Y|1 CREM|2 DATE 1 OCT 1950|2 AGE 80y",
  ]

  report = """
    Checked 4 people and 0 families: 0 contradictions, 0 warnings.

    Dates as recorded, and the days that are possible (Gregorian)

    @A@
      birth   -            24 MAY 1801 to 3 JUL 1807   inferred
      death   -            12 JUN 1844 to 12 JUN 1845  inferred
      burial  12 JUN 1845  12 JUN 1845

    @B@
      birth   -           14 APR 1829 to 24 MAY 1834  inferred
      death   3 MAY 1864  3 MAY 1864
      burial  1890        1 JAN 1890 to 31 DEC 1890

    @C@
      birth    -     19 JAN 1833 or earlier     inferred
      death    -     31 DEC 1900 or earlier     inferred
      probate  1900  1 JAN 1900 to 31 DEC 1900

    @D@
      birth      -           11 SEP 1866 to 20 OCT 1872  inferred
      death      -           1 OCT 1949 to 1 OCT 1950    inferred
      cremation  1 OCT 1950  1 OCT 1950
    """

  expect_report(records, 0, report)
}

// Returns the days that are left for a death, when an event of 1 May 1850 gives an age.
fn death_before(event: Str, death: Str, age: Str = ">1y") -> Text {
  tree = tree_of(["0 @A@ INDI|{death}|1 {event}|2 DATE 1 MAY 1850|2 AGE {age}"])
  built = apply_rules(tree, Limits {})
  solve(built).spans[tree.people[0].death].text()
}

test "a burial that gives an age is within 365 days of a death that has no DATE line" {
  undated = each("1 NOTE", "1 DEAT Y", "1 DEAT Y|1 DEAT Y", "1 DEAT N|2 DATE 1800")
  expect death_before(each("BURI", "CREM"), undated) == "1 MAY 1849 to 1 MAY 1850"
}

test "any other event may be long after the death" {
  expect death_before("PROB", "1 DEAT Y") == "1 MAY 1850 or earlier"
  expect death_before("BURI", "1 DEAT Y", "old") == "1 MAY 1850 or earlier"
  expect death_before("BURI", "1 DEAT|2 DATE {each("BEF 1900", "spring")}")
    == "1 MAY 1850 or earlier"
}

test "a wrong age at a burial is put in doubt, and the dates aren't" with scenarios {
  records: List<Str> = [
    "0 @A@ INDI|1 NAME Ann /Lee/|1 BIRT|2 DATE 2 FEB 1770|1 BURI|2 DATE 12 JUN 1845|2 AGE 40y",
  ]

  report = """
    Checked 1 person and 0 families: 1 contradiction, 0 warnings.

    Contradiction 1: these 4 facts can't all be true.
      line 7: The burial of Ann Lee (@A@) is dated 12 JUN 1845.
      line 8: The burial of Ann Lee (@A@) gives an age, so is at most 365 days after the death.
      line 8: Ann Lee (@A@) was aged 40y at the death of Ann Lee (@A@), give or take 2y (--age-slack).
      line 5: The birth of Ann Lee (@A@) is dated 2 FEB 1770.

    Dates as recorded, and the days that are possible (Gregorian)
    These ignore the dates that a contradiction cites, or all its facts if it cites no date.
    But where it cites ages, they ignore only those.

    Ann Lee (@A@)
      birth   2 FEB 1770   2 FEB 1770
      death   -            2 FEB 1770 to 12 JUN 1845  inferred
      burial  12 JUN 1845  12 JUN 1845
    """

  expect_report(records, 1, report)
}

test "ages that can't both be true are a contradiction, whatever the dates" with scenarios {
  input = file_of(["0 @A@ INDI|1 CENS|2 DATE 1841|2 AGE 75y|1 BURI|2 DATE 1845|2 AGE 40y"])
  with_tool(() => {
    ran = run_command("", input: input)
    expect ran.exit_code == 1
    expect ran.stdout.lines()[2..7] == [
      "Contradiction 1: these 3 facts can't all be true.",
      "  line 4: @A@ was aged 75y at the census entry of @A@, give or take 2y (--age-slack).",
      "  line 2: The death of @A@ isn't before the census entry of @A@.",
      "  line 7: @A@ was aged 40y at the death of @A@, give or take 2y (--age-slack).",
      "",
    ]
  })
}

test "the contradictions between dates come before those that ages add" with scenarios {
  records: List<Str> = [
    "0 @A@ INDI|1 BIRT|2 DATE 1800|1 CENS|2 DATE 6 JUN 1841|2 AGE 30y",
    "0 @B@ INDI|1 BIRT|2 DATE 1850|1 CHR|2 DATE 1805|1 CENS|2 DATE 7 APR 1861|2 AGE 55y",
  ]

  report = """
    Checked 2 people and 0 families: 2 contradictions, 0 warnings.

    Contradiction 1: these 3 facts can't all be true.
      line 10: The birth of @B@ is dated 1850, which is 1 JAN 1850 to 31 DEC 1850.
      line 11: The christening of @B@ isn't before the birth of @B@.
      line 12: The christening of @B@ is dated 1805, which is 1 JAN 1805 to 31 DEC 1805.

    Contradiction 2: these 3 facts can't all be true.
      line 6: The census entry of @A@ is dated 6 JUN 1841.
      line 7: @A@ was aged 30y at the census entry of @A@, give or take 2y (--age-slack).
      line 4: The birth of @A@ is dated 1800, which is 1 JAN 1800 to 31 DEC 1800.

    Dates as recorded, and the days that are possible (Gregorian)
    These ignore the dates that a contradiction cites, or all its facts if it cites no date.
    But where it cites ages, they ignore only those.

    @A@
      birth         1800        1 JAN 1800 to 31 DEC 1800
      census entry  6 JUN 1841  6 JUN 1841
      death         -           6 JUN 1841 to 15 JAN 1924  inferred

    @B@
      birth         1850        19 MAR 1803 to 27 APR 1808  in doubt
      christening   1805        19 MAR 1803 to 12 MAY 1931  in doubt
      census entry  7 APR 1861  7 APR 1861
      death         -           7 APR 1861 to 12 MAY 1931   inferred
    """

  expect_report(records, 1, report)
}

fn cites_an_age(transcript: Transcript, contradiction: Contradiction) -> Bool {
  contradiction.facts.any(fact => transcript.ages.any(age => age.line == fact.line))
}

test "ages only add contradictions, and put no date in doubt" (seed: u64, families: FamilyCount) {
  (transcript, limits) = mistaken_transcript(seed, families, :mistaken)
  lines = transcript.lines.map(line => line.replace(" AGE ", " NOTE "))
  ageless = print(report_of(Transcript { ..transcript, lines }, limits))
  printed = print(report_of(transcript, limits))
  count = ageless.contradictions.size
  expect printed.contradictions.first_items(count) == ageless.contradictions
  expect printed.contradictions[count..].all(added => cites_an_age(transcript, added))
  expect printed.has_ages_in_doubt == (printed.contradictions.size > count)
  for at, row in printed.rows {
    wider = ageless.rows[at]
    expect (row.remark == "in doubt") == (wider.remark == "in doubt")
    expect wider.span.cover(row.span) == wider.span
  }

  expect_most_cited(printed)
}

test "the table uses all that the file says, but for the AGE lines that are cited" (seed: u64) {
  (transcript, limits) = mistaken_transcript(seed, 2, :mistaken)
  printed = print(report_of(transcript, limits))
  var lines = copy transcript.lines
  for fact in printed.contradictions.flat_map(each => each.facts) {
    lines[fact.line - 1] = lines[fact.line - 1].replace(" AGE ", " NOTE ")
  }

  trusted = print(report_of(Transcript { ..transcript, lines }, limits))
  expect not trusted.has_ages_in_doubt and printed.rows == trusted.rows
}

test "the histories have every form of age, and their mistakes add every kind of contradiction" {
  drawn = List.filled_by(60, seed => mistaken_transcript(u64(seed), 4, :mistaken))
  files = drawn.map(((transcript, _)) => transcript.file()).join("")
  for words in ["CHILD", "Infant", "STILLBORN", "AGE <", "AGE >", "w\n", "D\n", "2 WIFE\n3 AGE"] {
    expect files.contains(words)
  }

  added = drawn.flat_map(((transcript, limits)) => {
    print(report_of(transcript, limits)).contradictions
      .filter(each => cites_an_age(transcript, each))
  })

  expect added.size >= 50 and added.any(each => not each.facts[0].text.contains(" is dated "))
  cited = added.flat_map(each => each.facts.map(fact => fact.text))
  expect cited.any(text => text.contains("give or take"))
  expect cited.any(text => text.contains("was aged") and text.contains("at the marriage"))
  expect cited.any(text => text.contains("gives an age"))
}
