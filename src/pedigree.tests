// Whom the details of a link rule out as a parent by birth.
import server/scenarios
import ./links { couple, members }
import ./main { expect_report }
import ./samples { tree_of, warnings_of }

test "adopted, foster and disproved children weren't born to the family" {
  (in_family, in_person) = each(
    ("", "|1 FAMC @F@|2 PEDI adopted"),
    ("", "|1 FAMC @F@|2 PEDI FOSTER"),
    ("", "|1 FAMC @F@|2 PEDI birth|2 STAT {each("disproven", "challenged")}"),
    ("", "|1 FAMC @F@|1 ADOP|2 FAMC @F@"),
    ("|2 _FREL {each("Step", "Unknown")}|2 _MREL Step", "|1 FAMC @F@"),
  )

  tree = tree_of([
    "0 @F@ FAM|1 HUSB @H@|1 WIFE @W@|1 CHIL @A@{in_family}",
    "0 @A@ INDI{in_person}",
    couple,
  ])
  expect members(tree) == ["father @H@, mother @W@"] and warnings_of(tree) == []
}

test "_FREL speaks for the HUSB and _MREL for the WIFE, whatever their sex" {
  family = "0 @F@ FAM|1 HUSB @H@|1 WIFE @W@|1 CHIL @A@|2 _FREL Natural|2 _MREL Step|0 @A@ INDI"
  expect members(tree_of([family, couple])) == ["father @H@ of @A@, mother @W@"]
  expect members(tree_of([family, "0 @H@ INDI|1 SEX F|0 @W@ INDI|1 SEX M"]))
    == ["mother @H@ of @A@, father @W@"]
}

test "a link's other details leave the child in its family" {
  detail = each("2 _FREL Biological", "2 STAT proven", "2 NOTE adopted a dog")
  expect members(tree_of(["0 @F@ FAM|1 WIFE @W@|1 CHIL @A@|{detail}|0 @A@ INDI", couple]))
    == ["mother @W@ of @A@"]
}

test "a stepfather doesn't hide the mother" with scenarios {
  records: List<Str> = [
    "0 @H@ INDI|1 SEX M|1 BIRT|2 DATE 1890",
    "0 @W@ INDI|1 SEX F|1 BIRT|2 DATE 1900",
    "0 @C@ INDI|1 BIRT|2 DATE 1850",
    "0 @F@ FAM|1 HUSB @H@|1 WIFE @W@|1 CHIL @C@|2 _FREL Step|2 _MREL Natural",
  ]

  report = """
    Checked 3 people and 1 family: 1 contradiction, 0 warnings.

    Contradiction 1: these 3 facts can't all be true.
      line 9: The birth of @W@ is dated 1900, which is 1 JAN 1900 to 31 DEC 1900.
      line 16: @W@ is the mother of @C@, so was at least 12 at that birth (--min-parent-age).
      line 12: The birth of @C@ is dated 1850, which is 1 JAN 1850 to 31 DEC 1850.

    Dates as recorded, and the days that are possible (Gregorian)
    These ignore the dates that a contradiction cites, or all its facts if it cites no date.

    @H@
      birth  1890  1 JAN 1890 to 31 DEC 1890
      death  -     1 JAN 1890 to 14 JAN 2014  inferred

    @W@
      birth  1900  any time  in doubt
      death  -     any time

    @C@
      birth  1850  any time  in doubt
      death  -     any time
    """

  expect_report(records, 1, report)
}

test "a stepmother isn't checked, and her husband is" with scenarios {
  records: List<Str> = [
    "0 @H@ INDI|1 SEX M",
    "0 @W@ INDI|1 SEX F|1 BIRT|2 DATE 1845",
    "0 @C@ INDI|1 BIRT|2 DATE 1850",
    "0 @F@ FAM|1 HUSB @H@|1 WIFE @W@|1 CHIL @C@|2 _MREL Step",
  ]

  report = """
    Checked 3 people and 1 family: 0 contradictions, 0 warnings.

    Dates as recorded, and the days that are possible (Gregorian)

    @H@
      birth  -  18 DEC 1753 to 15 JAN 1839  inferred
      death  -  7 MAR 1849 to 29 JAN 1962   inferred

    @W@
      birth  1845  1 JAN 1845 to 31 DEC 1845
      death  -     1 JAN 1845 to 14 JAN 1969  inferred

    @C@
      birth  1850  1 JAN 1850 to 31 DEC 1850
      death  -     1 JAN 1850 to 14 JAN 1974  inferred
    """

  expect_report(records, 0, report)
}
