// Which of a child's possible parents are used, and the warnings where that isn't clear.
import server/scenarios
import ./chronology { Limits }
import ./explain { cite }
import ./household { Household }
import ./links { couple, members }
import ./main { expect_report }
import ./report { Report }
import ./samples { exact_style, tree_of, warnings_of }
import ./tangle { draw_tangle, file_of_tangle }

test "of two families, only the one that's known to be by birth is used" {
  families = "0 @F@ FAM|1 HUSB @H@|1 CHIL @A@|0 @G@ FAM|1 WIFE @W@|1 CHIL @A@|0 @A@ INDI"
  which = each("1 FAMC @G@|2 PEDI birth", "1 BIRT|2 FAMC @G@", "1 FAMC @F@|2 PEDI adopted")
  expect members(tree_of([families, which, couple])) == ["father @H@", "mother @W@ of @A@"]
}

test "parents aren't guessed" {
  tree = tree_of([
    "0 @F@ FAM|1 CHIL @A@|1 WIFE @W@|0 @A@ INDI",
    each("1 ADOP Y", "0 @G@ FAM|1 CHIL @A@|1 WIFE @W@"),
    couple,
  ])
  expect members(tree).all(family => family == "mother @W@")
  expect warnings_of(tree)
    == ["2: it isn't clear which family @A@ was born into, so no parents are used"]
}

test "a child's parents may be in two families, but a third with nothing ruled out comes first" {
  blended =
    "0 @F@ FAM|1 HUSB @H@|1 CHIL @A@|2 _MREL Step|0 @G@ FAM|1 WIFE @W@|1 CHIL @A@|2 _FREL Step"
  expect members(tree_of([blended, couple, "0 @A@ INDI"]))
    == ["father @H@ of @A@", "mother @W@ of @A@"]
  expect members(tree_of([blended, couple, "0 @A@ INDI|0 @X@ INDI|0 FAM|1 WIFE @X@|1 CHIL @A@"]))
    == ["father @H@ of @A@", "mother @W@", "mother @X@ of @A@"]
}

const stepfamily = "0 @A@ INDI|0 @G@ FAM|1 WIFE @W@|1 CHIL @A@|2 _FREL Step|0 @X@ INDI|0 @Y@ INDI"

test "a stepfamily gives no mother if the child's own family has two, or isn't clear" {
  own = each(
    "0 FAM|1 WIFE @X@|1 WIFE @Y@|1 CHIL @A@",
    "0 FAM|1 HUSB @X@|1 CHIL @A@|0 FAM|1 HUSB @Y@|1 CHIL @A@",
  )

  tree = tree_of([stepfamily, own, couple])
  expect members(tree)[0] == "mother @W@" and tree.warnings.size == 1
}

test "a stepfamily doesn't make the child's father its mother too" {
  expect members(tree_of([stepfamily, "0 FAM|1 HUSB @W@|1 CHIL @A@", couple]))
    == ["mother @W@", "father @W@ of @A@"]
}

test "a family that can't be found has no mother" {
  own = each("@VOID@", "@MISSING@")
  tree = tree_of(["0 @G@ FAM|1 WIFE @W@|1 CHIL @A@|2 _FREL Step|0 @A@ INDI|1 FAMC {own}", couple])
  expect members(tree) == ["mother @W@ of @A@"]
}

test "a mother whom the child's own family lacks is taken from a stepfamily" with scenarios {
  records: List<Str> = [
    "0 @C@ INDI|1 BIRT|2 DATE 1850",
    "0 @H@ INDI",
    "0 @S@ INDI",
    "0 @W@ INDI|1 BIRT|2 DATE 1900",
    "0 @F1@ FAM|1 HUSB @H@|1 CHIL @C@",
    "0 @F2@ FAM|1 HUSB @S@|1 WIFE @W@|1 CHIL @C@|2 _FREL Step|2 _MREL Natural",
  ]

  report = """
    Checked 4 people and 2 families: 1 contradiction, 0 warnings.

    Contradiction 1: these 3 facts can't all be true.
      line 9: The birth of @W@ is dated 1900, which is 1 JAN 1900 to 31 DEC 1900.
      line 16: @W@ is the mother of @C@, so was at least 12 at that birth (--min-parent-age).
      line 4: The birth of @C@ is dated 1850, which is 1 JAN 1850 to 31 DEC 1850.

    Dates as recorded, and the days that are possible (Gregorian)
    These ignore the dates that a contradiction cites, or all its facts if it cites no date.

    @C@
      birth  1850  any time  in doubt
      death  -     any time

    @H@
      birth  -  any time
      death  -  any time

    @S@
      birth  -  any time
      death  -  any time

    @W@
      birth  1900  any time  in doubt
      death  -     any time
    """

  expect_report(records, 1, report)
}

test "a mother whom two families give counts once, at the earlier link" with scenarios {
  records: List<Str> = [
    "0 @H@ INDI|1 SEX M|1 BIRT|2 DATE 1849",
    "0 @S@ INDI|1 SEX M|1 BIRT|2 DATE 1851",
    "0 @W@ INDI|1 SEX F|1 BIRT|2 DATE 1780",
    "0 @C@ INDI|1 BIRT|2 DATE 1850",
    "0 @F@ FAM|1 HUSB @H@|1 WIFE @W@|1 CHIL @C@|2 _FREL Step|2 _MREL Natural",
    "0 @G@ FAM|1 HUSB @S@|1 WIFE @W@|1 CHIL @C@|2 _FREL Adopted|2 _MREL Natural",
  ]

  report = """
    Checked 4 people and 2 families: 1 contradiction, 0 warnings.

    Contradiction 1: these 3 facts can't all be true.
      line 16: The birth of @C@ is dated 1850, which is 1 JAN 1850 to 31 DEC 1850.
      line 20: @W@ is the mother of @C@, so was at most 60 at that birth (--max-mother-age).
      line 13: The birth of @W@ is dated 1780, which is 1 JAN 1780 to 31 DEC 1780.

    Dates as recorded, and the days that are possible (Gregorian)
    These ignore the dates that a contradiction cites, or all its facts if it cites no date.

    @H@
      birth  1849  1 JAN 1849 to 31 DEC 1849
      death  -     1 JAN 1849 to 14 JAN 1973  inferred

    @S@
      birth  1851  1 JAN 1851 to 31 DEC 1851
      death  -     1 JAN 1851 to 14 JAN 1975  inferred

    @W@
      birth  1780  any time  in doubt
      death  -     any time

    @C@
      birth  1850  any time  in doubt
      death  -     any time
    """

  expect_report(records, 1, report)
}

test "with two fathers, the mother and the marriage are still used" {
  tree = tree_of([
    "0 @F@ FAM|1 HUSB @H@|1 WIFE @X@|1 CHIL @A@|2 _FREL Natural|1 WIFE @W@|1 MARR Y",
    "0 @A@ INDI|1 NAME Ann /Lee/|0 @X@ INDI|1 SEX M",
    couple,
  ])

  expect members(tree) == ["father @H@, father @X@, mother @W@ of Ann Lee (@A@)"]
  expect tree.families[0].events.size == 1
  expect warnings_of(tree)
    == ["4: it isn't clear who the father of Ann Lee (@A@) is, so no father is used"]
}

test "mothers from several families get one warning, at the earliest link" {
  tree = tree_of([
    "0 @F@ FAM|1 WIFE @W@|1 CHIL @A@|2 _FREL Step",
    "0 @G@ FAM|1 WIFE @H@|0 @A@ INDI|1 FAMC @G@|2 _FREL Step",
    couple,
  ])

  expect members(tree) == ["mother @W@", "mother @H@"]
  expect warnings_of(tree) == ["3: it isn't clear who the mother of @A@ is, so no mother is used"]
}

test "of two women, neither is taken for the mother" with scenarios {
  records: List<Str> = [
    "0 @A@ INDI|1 SEX F|1 BIRT|2 DATE 1940",
    "0 @B@ INDI|1 SEX F|1 BIRT|2 DATE 1965",
    "0 @C@ INDI|1 BIRT|2 DATE 2003",
    "0 @F@ FAM|1 HUSB @A@|1 WIFE @B@|1 CHIL @C@",
  ]

  report = """
    Checked 3 people and 1 family: 0 contradictions, 1 warning.

    Warnings
      line 16: it isn't clear who the mother of @C@ is, so no mother is used

    Dates as recorded, and the days that are possible (Gregorian)

    @A@
      birth  1940  1 JAN 1940 to 31 DEC 1940
      death  -     1 JAN 1940 to 14 JAN 2064  inferred

    @B@
      birth  1965  1 JAN 1965 to 31 DEC 1965
      death  -     1 JAN 1965 to 13 JAN 2089  inferred

    @C@
      birth  2003  1 JAN 2003 to 31 DEC 2003
      death  -     1 JAN 2003 to 14 JAN 2127  inferred
    """

  expect_report(records, 0, report)
}

const own_family = "0 @A@ INDI|0 FAM|1 HUSB @H@|1 WIFE @W@|1 CHIL @A@|0 @X@ INDI"

test "a mother who's stated in a stepfamily is a rival, from her earliest link" {
  unstated = "0 FAM|1 WIFE @X@|1 CHIL @A@|2 _FREL Step"
  tree = tree_of([unstated, own_family, unstated, "2 _MREL Natural", couple])
  expect members(tree) == ["mother @X@", "father @H@ of @A@, mother @W@", "mother @X@"]
  expect warnings_of(tree) == ["3: it isn't clear who the mother of @A@ is, so no mother is used"]
}

test "someone whom the child's own family gives is no rival" {
  stated = "0 FAM|1 WIFE {each("@W@", "@H@")}|1 CHIL @A@|2 _FREL Step|2 _MREL Natural"
  tree = tree_of([stated, own_family, couple])
  expect members(tree)[1] == "father @H@ of @A@, mother @W@ of @A@" and warnings_of(tree) == []
}

test "a stated birth mother who isn't in the file is no rival" with scenarios {
  records: List<Str> = [
    "0 @M@ INDI",
    "0 @C@ INDI|1 BIRT|2 DATE 1860",
    "0 @F@ FAM|1 WIFE @M@|1 CHIL @C@",
    "0 @G@ FAM|1 WIFE @VOID@|1 CHIL @C@|2 _MREL Natural|2 _FREL Step",
  ]

  report = """
    Checked 2 people and 2 families: 0 contradictions, 0 warnings.

    Dates as recorded, and the days that are possible (Gregorian)

    @M@
      birth  -  17 DEC 1798 to 15 JAN 1849  inferred
      death  -  1 JAN 1860 to 30 JAN 1972   inferred

    @C@
      birth  1860  1 JAN 1860 to 31 DEC 1860
      death  -     1 JAN 1860 to 15 JAN 1984  inferred
    """

  expect_report(records, 0, report)
}

test "a stepmother doesn't hide the natural father" with scenarios {
  records: List<Str> = [
    "0 @H@ INDI|1 BIRT|2 DATE 1855",
    "0 @M@ INDI|0 @N@ INDI|0 @W@ INDI",
    "0 @C@ INDI|1 BIRT|2 DATE 1860",
    "0 @F@ FAM|1 HUSB @H@|1 WIFE @M@|1 CHIL @C@",
    "0 @G@ FAM|1 HUSB @N@|1 WIFE @W@|1 CHIL @C@|2 _FREL Natural|2 _MREL Step",
  ]

  report = """
    Checked 5 people and 2 families: 0 contradictions, 1 warning.

    Warnings
      line 14: it isn't clear who the father of @C@ is, so no father is used

    Dates as recorded, and the days that are possible (Gregorian)

    @H@
      birth  1855  1 JAN 1855 to 31 DEC 1855
      death  -     1 JAN 1855 to 14 JAN 1979  inferred

    @M@
      birth  -  17 DEC 1798 to 15 JAN 1849  inferred
      death  -  1 JAN 1860 to 30 JAN 1972   inferred

    @N@
      birth  -  any time
      death  -  any time

    @W@
      birth  -  any time
      death  -  any time

    @C@
      birth  1860  1 JAN 1860 to 31 DEC 1860
      death  -     1 JAN 1860 to 15 JAN 1984  inferred
    """

  expect_report(records, 0, report)
}

test "after an adoption that names no family, a step-parent's partner has to be stated" {
  family = "0 @A@ INDI|1 ADOP Y|0 @F@ FAM|1 HUSB @H@|1 WIFE @W@|1 CHIL @A@|2 _FREL Step"
  (unstated, stated) = (tree_of([family, couple]), tree_of([family, "2 _MREL Natural", couple]))
  expect members(unstated) == ["father @H@, mother @W@"]
  expect warnings_of(unstated)
    == ["6: it isn't clear which family @A@ was born into, so no parents are used"]
  expect members(stated) == ["father @H@, mother @W@ of @A@"] and warnings_of(stated) == []
}

test "if the only stated parents are rivals, the warning says that none is used" {
  tree = tree_of([
    "0 @A@ INDI|1 ADOP Y|0 FAM|1 HUSB @H@|1 CHIL @A@|2 _MREL Step",
    "0 FAM|1 WIFE @W@|1 WIFE @X@|1 CHIL @A@|2 _MREL Natural|0 @X@ INDI",
    couple,
  ])

  expect warnings_of(tree) == [
    "5: it isn't clear which family @A@ was born into, so no parents are used",
    "10: it isn't clear who the mother of @A@ is, so no mother is used",
  ]
}

test "a warning doesn't say that no parents are used when the mother is" with scenarios {
  records: List<Str> = [
    "0 @M@ INDI|1 BURI|2 DATE 1858",
    "0 @F@ FAM|1 WIFE @M@",
    "0 @C@ INDI|1 BIRT|2 DATE 1860|1 FAMC @F@|2 PEDI birth|1 ADOP",
    "0 @H@ INDI",
    "0 @G@ FAM|1 HUSB @H@|1 CHIL @C@|2 _MREL Step",
  ]

  report = """
    Checked 3 people and 2 families: 1 contradiction, 1 warning.

    Contradiction 1: these 4 facts can't all be true.
      line 9: The birth of @C@ is dated 1860, which is 1 JAN 1860 to 31 DEC 1860.
      line 10: @M@ is the mother of @C@, so didn't die before that birth.
      line 3: The burial of @M@ isn't before the death of @M@.
      line 4: The burial of @M@ is dated 1858, which is 1 JAN 1858 to 31 DEC 1858.

    Warnings
      line 16: it isn't clear which family @C@ was born into, so some possible parents aren't used

    Dates as recorded, and the days that are possible (Gregorian)
    These ignore the dates that a contradiction cites, or all its facts if it cites no date.

    @M@
      birth   -     any time
      death   -     any time
      burial  1858  any time  in doubt

    @C@
      birth  1860  any time  in doubt
      death  -     any time

    @H@
      birth  -  any time
      death  -  any time
    """

  expect_report(records, 1, report)
}

// Each check of a child against a parent, as in "16: @W@ is the mother of @C@".
fn checked_parents(checked: Report) -> List<Text> {
  var parents = List<Text>()
  for at, reason in checked.built.reasons {
    if reason.rule is not :living_parent(_) { continue }
    citation = cite(checked.tree, checked.limits, checked.built, :gap(at))
    parents.push("{citation.line}: {citation.sentence.cut(',').0}")
  }

  parents
}

test "a child is checked against just the parents that its links give, once each" (
  seeds: [u64; 50],
) {
  for seed in seeds {
    household = Household.draw(seed)
    checked = Report.of(household.file(), exact_style, Limits {})
    due = household.due()
    expect checked_parents(checked).sorted() == due.parents.keys().sorted()
    expect warnings_of(checked.tree).sorted() == due.warnings.sorted()
  }
}

test "no child is checked against two mothers, or two fathers" (seeds: [u64; 20]) {
  for seed in seeds {
    for file in [Household.draw(seed).file(), file_of_tangle(draw_tangle(seed))] {
      checked = Report.of(file, exact_style, Limits {})
      roles = checked_parents(checked)
        .map(parent => Text(parent.cut_text(" is the ").1 else panic("a parent has a role")))
      expect Set.of(roles).size == roles.size
    }
  }
}

test "a stated birth parent is checked, or else a warning names the child" (seeds: [u64; 50]) {
  for seed in seeds {
    household = Household.draw(seed)
    checked = Report.of(household.file(), exact_style, Limits {})
    for (child, adult) in household.stated_parents() {
      expect checked_parents(checked).any(each => each.contains(adult) and each.ends_with(child))
        or warnings_of(checked.tree).any(warning => warning.contains(child))
    }
  }
}

test "what a warning says of a child's parents is true of those that are checked" (
  seeds: [u64; 50],
) {
  for seed in seeds {
    checked = Report.of(Household.draw(seed).file(), exact_style, Limits {})
    for child in checked.tree.people.map(person => person.label) {
      used = checked_parents(checked).filter(parent => parent.ends_with(child))
      for warning in warnings_of(checked.tree).filter(warning => warning.contains(child)) {
        if warning.contains("no parents") { expect used == [] }
        if warning.contains("some possible parents") { expect used != [] }
        for role in ["mother", "father"] {
          if warning.contains("no {role}") { expect not used.any(parent => parent.contains(role)) }
        }
      }
    }
  }
}
