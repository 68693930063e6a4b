// An event whose value is N, which says that it never happened.
import random
import server/scenarios
import ./household { Household }
import ./links { members }
import ./main { expect_report }
import ./reader
import ./samples { exact_style, tree_of }
import ./scribe { one_of }
import ./tree { Kind }

test "a family that says there was no marriage has none" {
  expect tree_of(["0 @F@ FAM|1 MARR N"]).families[0].events == []
}

test "a sex and a denied marriage may be in lower case" {
  tree = tree_of(["0 @F@ FAM|1 WIFE @A@|1 HUSB @B@|1 MARR n|0 @A@ INDI|1 SEX m|0 @B@ INDI|1 SEX f"])
  expect members(tree) == ["father @A@, mother @B@"]
  expect tree.families[0].events == []
}

test "a date or an age under a denied event still gets its warning" {
  tree = tree_of(["0 @A@ INDI|1 {each("BIRT", "ADOP")} N|2 DATE soon|2 AGE 3y|2 AGE young"])
  expect tree.warnings.map(warning => warning.line) == [3, 4, 5]
}

test "a denied adoption doesn't hide the mother" with scenarios {
  records: List<Str> = [
    "0 @M@ INDI|1 BURI|2 DATE 1858",
    "0 @F@ FAM|1 WIFE @M@",
    "0 @C@ INDI|1 BIRT|2 DATE 1860|1 FAMC @F@|1 ADOP N",
  ]

  report = """
    Checked 2 people and 1 family: 1 contradiction, 0 warnings.

    Contradiction 1: these 4 facts can't all be true.
      line 9: The birth of @C@ is dated 1860, which is 1 JAN 1860 to 31 DEC 1860.
      line 10: @M@ is the mother of @C@, so didn't die before that birth.
      line 3: The burial of @M@ isn't before the death of @M@.
      line 4: The burial of @M@ is dated 1858, which is 1 JAN 1858 to 31 DEC 1858.

    Dates as recorded, and the days that are possible (Gregorian)
    These ignore the dates that a contradiction cites, or all its facts if it cites no date.

    @M@
      birth   -     any time
      death   -     any time
      burial  1858  any time  in doubt

    @C@
      birth  1860  any time  in doubt
      death  -     any time
    """

  expect_report(records, 1, report)
}

test "a denied adoption doesn't rule out the family under it" with scenarios {
  records: List<Str> = [
    "0 @M@ INDI|1 BURI|2 DATE 1858",
    "0 @F@ FAM|1 WIFE @M@",
    "0 @C@ INDI|1 BIRT|2 DATE 1860|1 ADOP N|2 FAMC @F@|1 FAMC @F@",
  ]

  report = """
    Checked 2 people and 1 family: 1 contradiction, 0 warnings.

    Contradiction 1: these 4 facts can't all be true.
      line 9: The birth of @C@ is dated 1860, which is 1 JAN 1860 to 31 DEC 1860.
      line 12: @M@ is the mother of @C@, so didn't die before that birth.
      line 3: The burial of @M@ isn't before the death of @M@.
      line 4: The burial of @M@ is dated 1858, which is 1 JAN 1858 to 31 DEC 1858.

    Dates as recorded, and the days that are possible (Gregorian)
    These ignore the dates that a contradiction cites, or all its facts if it cites no date.

    @M@
      birth   -     any time
      death   -     any time
      burial  1858  any time  in doubt

    @C@
      birth  1860  any time  in doubt
      death  -     any time
    """

  expect_report(records, 1, report)
}

test "a denied birth doesn't give the child the family under it" with scenarios {
  records: List<Str> = [
    "0 @M@ INDI|1 BURI|2 DATE 1858",
    "0 @F@ FAM|1 WIFE @M@",
    "0 @C@ INDI|1 BIRT|2 DATE 1860|1 BIRT N|2 FAMC @F@",
  ]

  report = """
    Checked 2 people and 1 family: 0 contradictions, 0 warnings.

    Dates as recorded, and the days that are possible (Gregorian)

    @M@
      birth   -     31 DEC 1858 or earlier     inferred
      death   -     31 DEC 1858 or earlier     inferred
      burial  1858  1 JAN 1858 to 31 DEC 1858

    @C@
      birth  1860  1 JAN 1860 to 31 DEC 1860
      death  -     1 JAN 1860 to 15 JAN 1984  inferred
    """

  expect_report(records, 0, report)
}

// The two files have the same lines, but for a note in one wherever the other has a denied event.
test "a denied event says no more than a note does" (seeds: [u64; 20]) {
  for seed in seeds {
    var rng = random.stream(seed, 1), denied = "0 HEAD\n", noted = "0 HEAD\n"
    for line in Household.draw(seed).file().lines() {
      if not line.starts_with("2 ") and rng.chance(0.2) {
        tag = one_of(edit rng, ["BIRT", "ADOP", one_of(edit rng, Kind.all).tag])
        pointer = one_of(edit rng, ["@F0@", "@F1@", "@F2@", "@VOID@", "@MISSING@"])
        below: Text = one_of(edit rng, ["", "2 FAMC {pointer}\n"])
        denied.add("1 {tag} {one_of(edit rng, ["N", "n"])}\n{below}")
        noted.add("1 NOTE\n{below}")
      }

      denied.add("{line}\n")
      noted.add("{line}\n")
    }

    expect reader.read(denied, exact_style) == reader.read(noted, exact_style)
  }
}
