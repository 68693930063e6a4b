// Where pointers lead, and which of a child's links are to the same family.
import server/scenarios
import ./main { expect_report }
import ./reader
import ./samples { exact_style, tree_of, warnings_of }
import ./tangle { Sketch, draw_broken_tangle, file_of_tangle }

// Describes each family by its partners, and the children who were born to each.
pub fn members(tree: Tree) -> List<Text> {
  tree.families.map(family => {
    family.partners
      .map(partner => {
        children = partner.children.map(child => " of {tree.people[child.person].label}")
        "{partner.role.name} {tree.people[partner.person].label}{children.join("")}"
      })
      .join(", ")
  })
}

pub const couple = "0 @H@ INDI|0 @W@ INDI"

test "pointers work in either direction, and a child needs only one" {
  tree = tree_of([
    "0 @F@ FAM|1 HUSB @H@|1 WIFE @W@|1 CHIL @A@|1 CHIL @B@|1 CHIL @VOID@|1 MARR Y",
    "0 @H@ INDI|1 FAMS @F@|0 @W@ INDI|0 @A@ INDI|1 FAMC @F@|0 @B@ INDI|0 @C@ INDI|1 FAMC @F@",
  ])

  expect members(tree) == ["father @H@ of @A@ of @B@ of @C@, mother @W@ of @A@ of @B@ of @C@"]
  expect tree.name(:family(0)) == "@H@ and @W@ in @F@"
  expect tree.families[0].events.size == 1
  expect warnings_of(tree) == []
}

test "a partner's sex counts for more than HUSB or WIFE" {
  expect members(tree_of(["0 @F@ FAM|1 WIFE @A@|0 @A@ INDI|1 SEX M"])) == ["father @A@"]
  expect members(tree_of(["0 @F@ FAM|1 HUSB @A@|0 @A@ INDI|1 SEX F"])) == ["mother @A@"]
}

test "broken links are reported" {
  tree = tree_of(["0 @F@ FAM|1 HUSB @X@|1 WIFE @A@|0 @A@ INDI|0 @A@ INDI|0 @B@ INDI|1 FAMS @F@"])
  expect members(tree) == [""]
  expect warnings_of(tree) == [
    `2: "@X@" points to no record of the right kind, so this link isn't used`,
    `3: "@A@" points to more than one record, so this link isn't used`,
    `7: @F@ doesn't have this person as HUSB or WIFE, so this link isn't used`,
  ]
}

test "an id that a damaged record shares leads to neither record" {
  tree = tree_of(["0 @F@ FAM|1 WIFE @M@|0 @M@ INDI|0 @M@ INDI|oops"])
  expect members(tree) == [""]
  expect warnings_of(tree)[0] == `2: "@M@" points to more than one record, so this link isn't used`
}

test "a pointer to a missing adoptive family is reported" {
  expect warnings_of(tree_of(["0 @A@ INDI|1 FAMC @X@|2 PEDI adopted"]))
    == [`2: "@X@" points to no record of the right kind, so this link isn't used`]
}

test "a family needs no id to list its children" {
  tree = tree_of([
    "0 FAM|1 HUSB @H@|1 CHIL @A@|0 FAM|1 WIFE @W@|1 CHIL @B@|0 @A@ INDI|0 @B@ INDI",
    couple,
  ])
  expect members(tree) == ["father @H@ of @A@", "mother @W@ of @B@"] and warnings_of(tree) == []
}

test "a foster family that's @VOID@ doesn't cancel a birth family that's @VOID@" with scenarios {
  records: List<Str> = [
    "0 @M@ INDI|1 BIRT|2 DATE 1790",
    "0 @F@ FAM|1 WIFE @M@|1 CHIL @C@",
    "0 @C@ INDI|1 BIRT|2 DATE 1860|1 FAMC @F@|1 FAMC @VOID@|2 PEDI BIRTH|1 FAMC @VOID@|2 PEDI FOSTER",
  ]

  report = """
    Checked 2 people and 1 family: 0 contradictions, 0 warnings.

    Dates as recorded, and the days that are possible (Gregorian)

    @M@
      birth  1790  1 JAN 1790 to 31 DEC 1790
      death  -     1 JAN 1790 to 15 JAN 1914  inferred

    @C@
      birth  1860  1 JAN 1860 to 31 DEC 1860
      death  -     1 JAN 1860 to 15 JAN 1984  inferred
    """

  expect_report(records, 0, report)
}

test "an adoption by @VOID@ doesn't rule out another family that's @VOID@" with scenarios {
  records: List<Str> = [
    "0 @M@ INDI|1 BIRT|2 DATE 1790",
    "0 @F@ FAM|1 WIFE @M@|1 CHIL @C@",
    "0 @C@ INDI|1 BIRT|2 DATE 1860|1 FAMC @F@|1 FAMC @VOID@|1 ADOP|2 FAMC @VOID@",
  ]

  report = """
    Checked 2 people and 1 family: 0 contradictions, 1 warning.

    Warnings
      line 11: it isn't clear which family @C@ was born into, so no parents are used

    Dates as recorded, and the days that are possible (Gregorian)

    @M@
      birth  1790  1 JAN 1790 to 31 DEC 1790
      death  -     1 JAN 1790 to 15 JAN 1914  inferred

    @C@
      birth  1860  1 JAN 1860 to 31 DEC 1860
      death  -     1 JAN 1860 to 15 JAN 1984  inferred
    """

  expect_report(records, 0, report)
}

// Whether just one record of this kind has the id, and that one isn't damaged.
fn is_sound(records: [Sketch], tag: Str, id: Str) -> Bool {
  [only] = records.filter(record => record.tag == tag and record.id == id) else return false
  not only.is_damaged
}

test "a pointer is reported and unused just when it doesn't lead to one whole record" (
  seeds: [u64; 20],
) {
  for seed in seeds {
    records = draw_broken_tangle(seed)
    tree = reader.read(file_of_tangle(records), exact_style)
    var first_line = 1
    for record in records {
      end = first_line + record.lines().size
      warnings = tree.warnings.filter(warning => first_line <= warning.line < end)
      first_line = end
      if record.is_damaged { continue }
      for detail in record.details {
        [tag, id] = detail.words().list() else continue
        if not id.starts_with("@") { continue }
        is_reported = warnings.any(warning => warning.message.starts_with("\"{id}\" points to"))
        is_used = is_sound(records, if tag == "FAMC" { "FAM" } else { "INDI" }, id)
        if not is_used { expect is_reported }
        if is_used and is_sound(records, record.tag, record.id) { expect not is_reported }
      }
    }

    for family in tree.families {
      for partner in family.partners {
        expect is_sound(records, "INDI", tree.people[partner.person].label)
      }
    }

    expect not tree.warnings.any(warning => warning.message.starts_with(`""`))
  }
}
