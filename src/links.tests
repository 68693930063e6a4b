// Where pointers lead, and which of a child's links are to the same family.
import server/scenarios
import ./main { expect_report }
import ./reader
import ./samples { exact_style, tree_of, warnings_of }
import ./tangle { Sketch, draw_broken_tangle, file_of_tangle }

// Describes each family by its partners, and the children who were born to each.
pub fn members(tree: Tree) -> List<Text> {
  tree.families.map(family => {
    family.partners
      .map(partner => {
        children = partner.children.map(child => " of {tree.people[child.person].label}")
        "{partner.role.name} {tree.people[partner.person].label}{children.join("")}"
      })
      .join(", ")
  })
}

pub const couple = "0 @H@ INDI|0 @W@ INDI"

test "pointers work in either direction, and a child needs only one" {
  tree = tree_of([
    "0 @F@ FAM|1 HUSB @H@|1 WIFE @W@|1 CHIL @A@|1 CHIL @B@|1 CHIL @VOID@|1 MARR Y",
    "0 @H@ INDI|1 FAMS @F@|0 @W@ INDI|0 @A@ INDI|1 FAMC @F@|0 @B@ INDI|0 @C@ INDI|1 FAMC @F@",
  ])

  expect members(tree) == ["father @H@ of @A@ of @B@ of @C@, mother @W@ of @A@ of @B@ of @C@"]
  expect tree.name(:family(0)) == "@H@ and @W@ in @F@"
  expect tree.families[0].events.size == 1
  expect warnings_of(tree) == []
}

test "a partner's sex counts for more than HUSB or WIFE" {
  expect members(tree_of(["0 @F@ FAM|1 WIFE @A@|0 @A@ INDI|1 SEX M"])) == ["father @A@"]
  expect members(tree_of(["0 @F@ FAM|1 HUSB @A@|0 @A@ INDI|1 SEX F"])) == ["mother @A@"]
}

test "broken links are reported" {
  tree = tree_of(["0 @F@ FAM|1 HUSB @X@|1 WIFE @A@|0 @A@ INDI|0 @A@ INDI|0 @B@ INDI|1 FAMS @F@"])
  expect members(tree) == [""]
  expect warnings_of(tree) == [
    `2: "@X@" points to no record of the right kind, so this link isn't used`,
    `3: "@A@" points to more than one record, so this link isn't used`,
    `7: @F@ doesn't have this person as HUSB or WIFE, so this link isn't used`,
  ]
}

test "each kind of broken link has its own warning" with scenarios {
  records: List<Str> = [
    "0 @M@ INDI|1 BIRT|2 DATE 1790|stray words",
    "0 @H@ INDI|1 FAMS @F@",
    "0 @C@ INDI|1 BIRT|2 DATE 1860|1 FAMC|2 PEDI foster",
    "0 @F@ FAM|1 WIFE @M@|1 CHIL @C@|1 CHIL @X@",
  ]

  report = """
    Checked 2 people and 1 family: 0 contradictions, 5 warnings.

    Warnings
      line 5: this line isn't valid GEDCOM, so the record that begins at line 2 is left out
      line 7: @F@ doesn't have this person as HUSB or WIFE, so this link isn't used
      line 11: "" points to no record of the right kind, so this link isn't used
      line 14: "@M@" points to a record that's left out, so this link isn't used
      line 16: "@X@" points to no record of the right kind, so this link isn't used

    Dates as recorded, and the days that are possible (Gregorian)

    @H@
      birth  -  any time
      death  -  any time

    @C@
      birth  1860  1 JAN 1860 to 31 DEC 1860
      death  -     1 JAN 1860 to 15 JAN 1984  inferred
    """

  expect_report(records, 0, report)
}

test "an id that a damaged record shares leads to neither record" {
  tree = tree_of(["0 @F@ FAM|1 WIFE @M@|0 @M@ INDI|0 @M@ INDI|oops"])
  expect members(tree) == [""]
  expect warnings_of(tree)[0] == `2: "@M@" points to more than one record, so this link isn't used`
}

test "a pointer to a missing adoptive family is reported" {
  expect warnings_of(tree_of(["0 @A@ INDI|1 FAMC @X@|2 PEDI adopted"]))
    == [`2: "@X@" points to no record of the right kind, so this link isn't used`]
}

test "a family needs no id to list its children" {
  tree = tree_of([
    "0 FAM|1 HUSB @H@|1 CHIL @A@|0 FAM|1 WIFE @W@|1 CHIL @B@|0 @A@ INDI|0 @B@ INDI",
    couple,
  ])
  expect members(tree) == ["father @H@ of @A@", "mother @W@ of @B@"] and warnings_of(tree) == []
}

test "a foster family that's @VOID@ doesn't cancel a birth family that's @VOID@" with scenarios {
  records: List<Str> = [
    "0 @M@ INDI|1 BIRT|2 DATE 1790",
    "0 @F@ FAM|1 WIFE @M@|1 CHIL @C@",
    "0 @C@ INDI|1 BIRT|2 DATE 1860|1 FAMC @F@|1 FAMC @VOID@|2 PEDI BIRTH|1 FAMC @VOID@|2 PEDI FOSTER",
  ]

  report = """
    Checked 2 people and 1 family: 0 contradictions, 0 warnings.

    Dates as recorded, and the days that are possible (Gregorian)

    @M@
      birth  1790  1 JAN 1790 to 31 DEC 1790
      death  -     1 JAN 1790 to 15 JAN 1914  inferred

    @C@
      birth  1860  1 JAN 1860 to 31 DEC 1860
      death  -     1 JAN 1860 to 15 JAN 1984  inferred
    """

  expect_report(records, 0, report)
}

test "an adoption by @VOID@ doesn't rule out another family that's @VOID@" with scenarios {
  records: List<Str> = [
    "0 @M@ INDI|1 BIRT|2 DATE 1790",
    "0 @F@ FAM|1 WIFE @M@|1 CHIL @C@",
    "0 @C@ INDI|1 BIRT|2 DATE 1860|1 FAMC @F@|1 FAMC @VOID@|1 ADOP|2 FAMC @VOID@",
  ]

  report = """
    Checked 2 people and 1 family: 0 contradictions, 1 warning.

    Warnings
      line 11: it isn't clear which family @C@ was born into, so no parents are used

    Dates as recorded, and the days that are possible (Gregorian)

    @M@
      birth  1790  1 JAN 1790 to 31 DEC 1790
      death  -     1 JAN 1790 to 15 JAN 1914  inferred

    @C@
      birth  1860  1 JAN 1860 to 31 DEC 1860
      death  -     1 JAN 1860 to 15 JAN 1984  inferred
    """

  expect_report(records, 0, report)
}

test "a child's links to one shared id count as one" with scenarios {
  records: List<Str> = [
    "0 @M@ INDI",
    "0 @C@ INDI|1 BIRT|2 DATE 1860",
    "0 @F@ FAM|1 WIFE @M@|1 CHIL @C@",
    "0 @G@ FAM|1 CHIL @C@|2 PEDI birth",
    "0 @G@ FAM|1 CHIL @C@|2 PEDI foster",
  ]

  report = """
    Checked 2 people and 3 families: 0 contradictions, 1 warning.

    Warnings
      line 10: "@G@" points to more than one record, so this link isn't used

    Dates as recorded, and the days that are possible (Gregorian)

    @M@
      birth  -  17 DEC 1798 to 15 JAN 1849  inferred
      death  -  1 JAN 1860 to 30 JAN 1972   inferred

    @C@
      birth  1860  1 JAN 1860 to 31 DEC 1860
      death  -     1 JAN 1860 to 15 JAN 1984  inferred
    """

  expect_report(records, 0, report)
}

test "@VOID@ leads to a person who has that very id, but as a FAMC it leads to no family" {
  tree = tree_of([
    "0 @VOID@ FAM|1 WIFE @VOID@|1 CHIL @A@|1 CHIL @A@",
    "0 @VOID@ INDI|0 @A@ INDI|0 @B@ INDI|1 FAMC @VOID@",
  ])

  expect members(tree) == ["mother @VOID@ of @A@"] and warnings_of(tree) == []
}

test "an empty FAMC doesn't lead to a family that has no id" {
  tree = tree_of(["0 @A@ INDI|1 FAMC|0 FAM|1 WIFE @W@|1 CHIL @A@", couple])
  expect members(tree) == ["mother @W@"]
  expect warnings_of(tree) == [
    "2: it isn't clear which family @A@ was born into, so no parents are used",
    `2: "" points to no record of the right kind, so this link isn't used`,
  ]
}

// Whether just one record of this kind has the id, and that one isn't damaged.
fn is_sound(records: [Sketch], tag: Str, id: Str) -> Bool {
  [only] = records.filter(record => record.tag == tag and record.id == id) else return false
  not only.is_damaged
}

test "a pointer is reported and unused just when it doesn't lead to one whole record" (
  seeds: [u64; 20],
) {
  for seed in seeds {
    records = draw_broken_tangle(seed)
    tree = reader.read(file_of_tangle(records), exact_style)
    var first_line = 1
    for record in records {
      end = first_line + record.lines().size
      warnings = tree.warnings.filter(warning => first_line <= warning.line < end)
      first_line = end
      if record.is_damaged { continue }
      for detail in record.details {
        [tag, id] = detail.words().list() else continue
        if not id.starts_with("@") { continue }
        is_reported = warnings.any(warning => warning.message.starts_with("\"{id}\" points to"))
        is_used = is_sound(records, if tag == "FAMC" { "FAM" } else { "INDI" }, id)
        if not is_used { expect is_reported }
        if is_used and is_sound(records, record.tag, record.id) { expect not is_reported }
      }
    }

    for family in tree.families {
      for partner in family.partners {
        expect is_sound(records, "INDI", tree.people[partner.person].label)
      }
    }

    expect not tree.warnings.any(warning => warning.message.starts_with(`""`))
  }
}
