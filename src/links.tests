import ./reader
import ./samples { exact_style, tree_of, warnings_of }
import ./tangle { Sketch, draw_broken_tangle, file_of_tangle }

// Describes each family by its partners, and the children who were born to each.
pub fn members(tree: Tree) -> List<Text> {
  tree.families.map(family => {
    family.partners
      .map(partner => {
        children = partner.children.map(child => " of {tree.people[child.person].label}")
        "{partner.role.name} {tree.people[partner.person].label}{children.join("")}"
      })
      .join(", ")
  })
}

pub const couple = "0 @H@ INDI|0 @W@ INDI"

test "pointers work in either direction, and a child needs only one" {
  tree = tree_of([
    "0 @F@ FAM|1 HUSB @H@|1 WIFE @W@|1 CHIL @A@|1 CHIL @B@|1 CHIL @VOID@|1 MARR Y",
    "0 @H@ INDI|1 FAMS @F@|0 @W@ INDI|0 @A@ INDI|1 FAMC @F@|0 @B@ INDI|0 @C@ INDI|1 FAMC @F@",
  ])

  expect members(tree) == ["father @H@ of @A@ of @B@ of @C@, mother @W@ of @A@ of @B@ of @C@"]
  expect tree.name(:family(0)) == "@H@ and @W@ in @F@"
  expect tree.families[0].events.size == 1
  expect warnings_of(tree) == []
}

test "a partner's sex counts for more than HUSB or WIFE" {
  expect members(tree_of(["0 @F@ FAM|1 WIFE @A@|0 @A@ INDI|1 SEX M"])) == ["father @A@"]
  expect members(tree_of(["0 @F@ FAM|1 HUSB @A@|0 @A@ INDI|1 SEX F"])) == ["mother @A@"]
}

test "adopted, foster and disproved children weren't born to the family" {
  (in_family, in_person) = each(
    ("", "|1 FAMC @F@|2 PEDI adopted"),
    ("", "|1 FAMC @F@|2 PEDI FOSTER"),
    ("", "|1 FAMC @F@|2 PEDI birth|2 STAT {each("disproven", "challenged")}"),
    ("", "|1 FAMC @F@|1 ADOP|2 FAMC @F@"),
    ("|2 _FREL {each("Step", "Unknown")}|2 _MREL Step", "|1 FAMC @F@"),
  )

  tree = tree_of([
    "0 @F@ FAM|1 HUSB @H@|1 WIFE @W@|1 CHIL @A@{in_family}",
    "0 @A@ INDI{in_person}",
    couple,
  ])
  expect members(tree) == ["father @H@, mother @W@"] and warnings_of(tree) == []
}

test "_FREL speaks for the HUSB and _MREL for the WIFE, whatever their sex" {
  family = "0 @F@ FAM|1 HUSB @H@|1 WIFE @W@|1 CHIL @A@|2 _FREL Natural|2 _MREL Step|0 @A@ INDI"
  expect members(tree_of([family, couple])) == ["father @H@ of @A@, mother @W@"]
  expect members(tree_of([family, "0 @H@ INDI|1 SEX F|0 @W@ INDI|1 SEX M"]))
    == ["mother @H@ of @A@, father @W@"]
}

test "a child's parents may be in two families, but a third with nothing ruled out comes first" {
  blended =
    "0 @F@ FAM|1 HUSB @H@|1 CHIL @A@|2 _MREL Step|0 @G@ FAM|1 WIFE @W@|1 CHIL @A@|2 _FREL Step"
  expect members(tree_of([blended, couple, "0 @A@ INDI"]))
    == ["father @H@ of @A@", "mother @W@ of @A@"]
  expect members(tree_of([blended, couple, "0 @A@ INDI|0 @X@ INDI|0 FAM|1 WIFE @X@|1 CHIL @A@"]))
    == ["father @H@ of @A@", "mother @W@", "mother @X@ of @A@"]
}

const stepfamily = "0 @A@ INDI|0 @G@ FAM|1 WIFE @W@|1 CHIL @A@|2 _FREL Step|0 @X@ INDI|0 @Y@ INDI"

test "a stepfamily gives no mother if the child's own family has two, or isn't clear" {
  own = each(
    "0 FAM|1 WIFE @X@|1 WIFE @Y@|1 CHIL @A@",
    "0 FAM|1 HUSB @X@|1 CHIL @A@|0 FAM|1 HUSB @Y@|1 CHIL @A@",
  )

  tree = tree_of([stepfamily, own, couple])
  expect members(tree)[0] == "mother @W@" and tree.warnings.size == 1
}

test "a stepfamily doesn't make the child's father its mother too" {
  expect members(tree_of([stepfamily, "0 FAM|1 HUSB @W@|1 CHIL @A@", couple]))
    == ["mother @W@", "father @W@ of @A@"]
}

const own_family = "0 @A@ INDI|0 FAM|1 HUSB @H@|1 WIFE @W@|1 CHIL @A@|0 @X@ INDI"

test "a mother who's stated in a stepfamily is a rival, from her earliest link" {
  unstated = "0 FAM|1 WIFE @X@|1 CHIL @A@|2 _FREL Step"
  tree = tree_of([unstated, own_family, unstated, "2 _MREL Natural", couple])
  expect members(tree) == ["mother @X@", "father @H@ of @A@, mother @W@", "mother @X@"]
  expect warnings_of(tree) == ["3: it isn't clear who the mother of @A@ is, so no mother is used"]
}

test "someone whom the child's own family gives is no rival" {
  stated = "0 FAM|1 WIFE {each("@W@", "@H@")}|1 CHIL @A@|2 _FREL Step|2 _MREL Natural"
  tree = tree_of([stated, own_family, couple])
  expect members(tree)[1] == "father @H@ of @A@, mother @W@ of @A@" and warnings_of(tree) == []
}

test "a family that can't be found has no mother" {
  own = each("@VOID@", "@MISSING@")
  tree = tree_of(["0 @G@ FAM|1 WIFE @W@|1 CHIL @A@|2 _FREL Step|0 @A@ INDI|1 FAMC {own}", couple])
  expect members(tree) == ["mother @W@ of @A@"]
}

test "after an adoption that names no family, a step-parent's partner has to be stated" {
  family = "0 @A@ INDI|1 ADOP Y|0 @F@ FAM|1 HUSB @H@|1 WIFE @W@|1 CHIL @A@|2 _FREL Step"
  (unstated, stated) = (tree_of([family, couple]), tree_of([family, "2 _MREL Natural", couple]))
  expect members(unstated) == ["father @H@, mother @W@"]
  expect warnings_of(unstated)
    == ["6: it isn't clear which family @A@ was born into, so no parents are used"]
  expect members(stated) == ["father @H@, mother @W@ of @A@"] and warnings_of(stated) == []
}

test "if the only stated parents are rivals, the warning says that none is used" {
  tree = tree_of([
    "0 @A@ INDI|1 ADOP Y|0 FAM|1 HUSB @H@|1 CHIL @A@|2 _MREL Step",
    "0 FAM|1 WIFE @W@|1 WIFE @X@|1 CHIL @A@|2 _MREL Natural|0 @X@ INDI",
    couple,
  ])

  expect warnings_of(tree) == [
    "5: it isn't clear which family @A@ was born into, so no parents are used",
    "10: it isn't clear who the mother of @A@ is, so no mother is used",
  ]
}

test "with two fathers, the mother and the marriage are still used" {
  tree = tree_of([
    "0 @F@ FAM|1 HUSB @H@|1 WIFE @X@|1 CHIL @A@|2 _FREL Natural|1 WIFE @W@|1 MARR Y",
    "0 @A@ INDI|1 NAME Ann /Lee/|0 @X@ INDI|1 SEX M",
    couple,
  ])

  expect members(tree) == ["father @H@, father @X@, mother @W@ of Ann Lee (@A@)"]
  expect tree.families[0].events.size == 1
  expect warnings_of(tree)
    == ["4: it isn't clear who the father of Ann Lee (@A@) is, so no father is used"]
}

test "mothers from several families get one warning, at the earliest link" {
  tree = tree_of([
    "0 @F@ FAM|1 WIFE @W@|1 CHIL @A@|2 _FREL Step",
    "0 @G@ FAM|1 WIFE @H@|0 @A@ INDI|1 FAMC @G@|2 _FREL Step",
    couple,
  ])

  expect members(tree) == ["mother @W@", "mother @H@"]
  expect warnings_of(tree) == ["3: it isn't clear who the mother of @A@ is, so no mother is used"]
}

test "a link's other details leave the child in its family" {
  detail = each("2 _FREL Biological", "2 STAT proven", "2 NOTE adopted a dog")
  expect members(tree_of(["0 @F@ FAM|1 WIFE @W@|1 CHIL @A@|{detail}|0 @A@ INDI", couple]))
    == ["mother @W@ of @A@"]
}

test "of two families, only the one that's known to be by birth is used" {
  families = "0 @F@ FAM|1 HUSB @H@|1 CHIL @A@|0 @G@ FAM|1 WIFE @W@|1 CHIL @A@|0 @A@ INDI"
  which = each("1 FAMC @G@|2 PEDI birth", "1 BIRT|2 FAMC @G@", "1 FAMC @F@|2 PEDI adopted")
  expect members(tree_of([families, which, couple])) == ["father @H@", "mother @W@ of @A@"]
}

test "parents aren't guessed" {
  tree = tree_of([
    "0 @F@ FAM|1 CHIL @A@|1 WIFE @W@|0 @A@ INDI",
    each("1 ADOP Y", "0 @G@ FAM|1 CHIL @A@|1 WIFE @W@"),
    couple,
  ])
  expect members(tree).all(family => family == "mother @W@")
  expect warnings_of(tree)
    == ["2: it isn't clear which family @A@ was born into, so no parents are used"]
}

test "broken links are reported" {
  tree = tree_of(["0 @F@ FAM|1 HUSB @X@|1 WIFE @A@|0 @A@ INDI|0 @A@ INDI|0 @B@ INDI|1 FAMS @F@"])
  expect members(tree) == [""]
  expect warnings_of(tree) == [
    `2: "@X@" points to no record of the right kind, so this link isn't used`,
    `3: "@A@" points to more than one record, so this link isn't used`,
    `7: @F@ doesn't have this person as HUSB or WIFE, so this link isn't used`,
  ]
}

test "an id that a damaged record shares leads to neither record" {
  tree = tree_of(["0 @F@ FAM|1 WIFE @M@|0 @M@ INDI|0 @M@ INDI|oops"])
  expect members(tree) == [""]
  expect warnings_of(tree)[0] == `2: "@M@" points to more than one record, so this link isn't used`
}

test "a pointer to a missing adoptive family is reported" {
  expect warnings_of(tree_of(["0 @A@ INDI|1 FAMC @X@|2 PEDI adopted"]))
    == [`2: "@X@" points to no record of the right kind, so this link isn't used`]
}

test "a family needs no id to list its children" {
  tree = tree_of([
    "0 FAM|1 HUSB @H@|1 CHIL @A@|0 FAM|1 WIFE @W@|1 CHIL @B@|0 @A@ INDI|0 @B@ INDI",
    couple,
  ])
  expect members(tree) == ["father @H@ of @A@", "mother @W@ of @B@"] and warnings_of(tree) == []
}

// Whether just one record of this kind has the id, and that one isn't damaged.
fn is_sound(records: [Sketch], tag: Str, id: Str) -> Bool {
  [only] = records.filter(record => record.tag == tag and record.id == id) else return false
  not only.is_damaged
}

test "a pointer is reported and unused just when it doesn't lead to one whole record" (
  seeds: [u64; 20],
) {
  for seed in seeds {
    records = draw_broken_tangle(seed)
    tree = reader.read(file_of_tangle(records), exact_style)
    var first_line = 1
    for record in records {
      end = first_line + record.lines().size
      warnings = tree.warnings.filter(warning => first_line <= warning.line < end)
      first_line = end
      if record.is_damaged { continue }
      for detail in record.details {
        [tag, id] = detail.words().list() else continue
        if not id.starts_with("@") { continue }
        is_reported = warnings.any(warning => warning.message.starts_with("\"{id}\" points to"))
        is_used = is_sound(records, if tag == "FAMC" { "FAM" } else { "INDI" }, id)
        if not is_used { expect is_reported }
        if is_used and is_sound(records, record.tag, record.id) { expect not is_reported }
      }
    }

    for family in tree.families {
      for partner in family.partners {
        expect is_sound(records, "INDI", tree.people[partner.person].label)
      }
    }

    expect not tree.warnings.any(warning => warning.message.starts_with(`""`))
  }
}
