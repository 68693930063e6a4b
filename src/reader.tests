import random
import server/scenarios
import ./main { expect_report }
import ./samples { tree_of, warnings_of }
import ./spoiled { Spoiled }
import ./transcript { Transcript }
import ./trials { FamilyCount, mistaken_transcript, print, report_of, row_of }

pub fn life(tree: Tree) -> List<Text> {
  tree.people[0].events.map(at => "{tree.events[at].kind.noun} {tree.events[at].span().text()}")
}

test "a person has a name, a birth, a death and any other events" {
  tree = tree_of([
    "0 @I1@ INDI|1 NAME Ann /Lee/|1 BURI|2 DATE 5 MAY 1900|1 CHR|2 DATE 1 JAN 1850|1 OCCU smith",
    "0 @I2@ INDI",
    "0 INDI",
  ])

  expect tree.people.map(person => person.label) == ["Ann Lee (@I1@)", "@I2@", "line 9"]
  expect life(tree)
    == ["birth any time", "christening 1 JAN 1850", "death any time", "burial 5 MAY 1900"]
  expect warnings_of(tree) == []
}

test "a family's census entry doesn't need both partners alive, so it isn't used" {
  expect tree_of(["0 @F@ FAM|1 CENS|2 DATE 1851"]).families[0].events == []
}

test "the date of a source isn't the date of its event" {
  tree = tree_of(["0 @I1@ INDI|1 BIRT|2 SOUR @S1@|3 DATA|4 DATE 1990"])
  expect life(tree) == ["birth any time", "death any time"]
}

test "an unreadable date is reported wherever it is, and limits nothing" {
  tree = tree_of(["0 @I1@ INDI|1 BIRT|2 DATE 31 FEB 1850|1 OCCU|2 DATE spring"])
  expect life(tree) == ["birth any time", "death any time"]
  expect warnings_of(tree) == [
    `3: the date "31 FEB 1850" can't be read: its calendar has no such day`,
    `5: the date "spring" can't be read: it isn't in a form that GEDCOM gives for dates`,
  ]
}

test "each date that can't be read is reported at its line, and limits nothing" (
  seed: u64,
  families: FamilyCount,
) {
  (transcript, limits) = mistaken_transcript(seed, families)
  var rng = random.stream(seed, 1)
  spoiled = Spoiled.of(edit rng, transcript)
  printed = print(report_of(Transcript { ..transcript, lines: spoiled.lines }, limits))
  reported = printed.warnings.filter_map(warning => {
    (start, reason) = warning.text.cut_text(" can't be read: ")
    if reason is none { none } else { "{warning.line}: {start}" }
  })

  expect reported == spoiled.unreadable.map(((line, value)) => "{line}: the date \"{value}\"")
  for entry in transcript.entries {
    expect (row_of(printed, transcript, entry).remark == "unreadable") == spoiled.entries.has(entry)
  }

  undated = print(report_of(Transcript { ..transcript, lines: spoiled.undated_lines }, limits))
  expect printed.contradictions == undated.contradictions
  expect printed.rows.map(row => row.span) == undated.rows.map(row => row.span)
}

test "rival birth dates are all allowed" {
  tree = tree_of(["0 @I1@ INDI|1 BIRT|2 DATE 1852|1 BIRT|2 PLAC York|1 BIRT|2 DATE 1850"])
  expect life(tree)[0] == "birth 1 JAN 1850 to 31 DEC 1852"
  expect warnings_of(tree)
    == ["3: this birth has 2 dates, so any day from the earliest to the latest is allowed"]
}

test "a rival date that can't be read could be any day" {
  expect life(tree_of(["0 @I1@ INDI|1 BIRT|2 DATE 1852|1 BIRT|2 DATE 18?2"]))[0] == "birth any time"
}

test "the report shows each rival date, even one that can't be read" with scenarios {
  records: List<Str> = [
    "0 @A@ INDI|1 BIRT|2 DATE 1852|1 BIRT|2 DATE 1850|1 DEAT|2 DATE 1900|1 DEAT|2 DATE 12 MAR 85",
  ]

  report = """
    Checked 1 person and 0 families: 0 contradictions, 3 warnings.

    Warnings
      line 4: this birth has 2 dates, so any day from the earliest to the latest is allowed
      line 8: this death has 2 dates, so any day from the earliest to the latest is allowed
      line 10: the date "12 MAR 85" can't be read: a year needs three or four digits

    Dates as recorded, and the days that are possible (Gregorian)

    @A@
      birth  1852 or 1850       1 JAN 1850 to 31 DEC 1852
      death  1900 or 12 MAR 85  1 JAN 1850 to 15 JAN 1976  unreadable
    """

  expect_report(records, 0, report)
}

test "a damaged record is left out, and reported" {
  tree = tree_of(["0 @I1@ INDI|1 BIRT|1BURI|2 DATE 1900", "0 @I2@ INDI"])
  expect tree.people.map(person => person.label) == ["@I2@"]
  expect warnings_of(tree)
    == ["3: this line isn't valid GEDCOM, so the record that begins at line 1 is left out"]
}
