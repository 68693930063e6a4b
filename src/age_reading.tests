// Whose age each AGE line gives and at which event, or else its warning.
import random
import server/scenarios
import ./chronology { Limits }
import ./main { expect_report_as_written }
import ./model { all_facts }
import ./report { Report }
import ./samples { exact_style, file_of, tree_of, warnings_of }
import ./scribe { one_of }
import ./tangle { draw_broken_tangle }
import ./tree { Kind, Tree }

// Describes each age that's used, as in "3: @A@ 40y at death".
pub fn ages_of(tree: Tree) -> List<Text> {
  tree.ages.map(age => {
    noun = tree.events[age.event].kind.noun
    "{age.line}: {tree.people[age.person].label} {age.text} at {noun}"
  })
}

test "an age is used under each of a person's checked events but birth" {
  kind = each(Kind.all)
  tree = tree_of(["0 @A@ INDI|1 {kind.tag}|2 age 4|3 CONC 0y"])
  if kind is :birth | :marriage | :divorce {
    expect ages_of(tree) == [] and warnings_of(tree) == [`3: the age "40y" isn't used`]
  } else {
    expect ages_of(tree) == ["3: @A@ 40y at {kind.noun}"] and warnings_of(tree) == []
  }
}

test "an age anywhere else in a person's or a family's record is reported" {
  record = each(
    "0 @A@ INDI|1 NOTE|1 SEX F|1 AGE 40",
    "0 @A@ INDI|1 NOTE|1 RESI|2 AGE 40",
    "0 @A@ INDI|1 NOTE|1 DEAT N|2 AGE 40",
    "0 @A@ INDI|1 CENS|2 SOUR|3 AGE 40",
    "0 @A@ INDI|1 CENS|2 HUSB|3 AGE 40",
    "0 @F@ FAM|1 HUSB @H@|1 MARR|2 AGE 40",
    "0 @F@ FAM|1 HUSB @H@|2 NOTE|2 AGE 40",
    "0 @F@ FAM|1 CENS|2 HUSB|3 AGE 40|1 HUSB @H@",
    "0 @F@ FAM|1 MARR N|2 HUSB|3 AGE 40|1 HUSB @H@",
  )

  tree = tree_of([record, "0 @H@ INDI"])
  expect ages_of(tree) == [] and warnings_of(tree) == [`4: the age "40" isn't used`]
}

test "in any other record, an age only has to be readable" {
  expect warnings_of(tree_of(["0 @S@ SOUR|1 AGE 40|1 AGE old|1 AGE"]))
    == [`3: the age "old" can't be read`, `4: the age "" can't be read`]
}

test "the ages of rival deaths aren't used, but a burial's still is" {
  tree = tree_of(["0 @A@ INDI|1 DEAT|2 AGE 40|1 BURI|2 AGE 41|1 DEAT Y"])
  expect ages_of(tree) == ["5: @A@ 41 at burial"]
  expect warnings_of(tree) == [`3: the age "40" isn't used`]
  expect ages_of(tree_of(["0 @A@ INDI|1 DEAT|2 AGE 40|1 DEAT N"])) == ["3: @A@ 40 at death"]
}

test "HUSB and WIFE say whose age it is, whatever their sex and wherever their records are" {
  tree = tree_of([
    "0 @W@ INDI|1 SEX M|0 @F@ FAM|1 MARR|2 HUSB|3 AGE 30|2 WIFE|3 AGE 20|1 DIV|2 WIFE|3 AGE 25",
    "1 HUSB @H@|1 WIFE @W@|1 WIFE @W@|0 @H@ INDI|1 SEX F",
  ])

  expect ages_of(tree)
    == ["6: @H@ 30 at marriage", "8: @W@ 20 at marriage", "11: @W@ 25 at divorce"]
}

test "a partner's age isn't used unless it can only be one person's" {
  husbands = each(
    "1 WIFE @A@",
    "1 HUSB @A@|1 HUSB @B@",
    "1 HUSB @A@|1 HUSB {each("@VOID@", "@MISSING@")}",
    "1 HUSB {each("@VOID@", "@MISSING@", "@TWIN@")}",
  )

  tree = tree_of([
    "0 @F@ FAM|1 MARR|2 HUSB|3 AGE 30|{husbands}",
    "0 @A@ INDI|0 @B@ INDI|0 @TWIN@ INDI|0 @TWIN@ INDI",
  ])

  expect ages_of(tree) == [] and warnings_of(tree)[0] == `4: the age "30" isn't used`
}

test "each age that can't be read, or isn't used, gets its warning" with scenarios {
  records: List<Str> = [
    "0 @F@ FAM|1 HUSB @A@|1 MARR|2 DATE 1825|2 WIFE|3 AGE 22y",
    "0 @A@ INDI|1 BIRT|2 DATE 1800|2 AGE 0d|1 RESI|2 AGE 90y|1 CONF|2 AGE abt 40",
    "1 RETI|2 AGE 3m 60y|1 DEAT|2 DATE 1870|2 AGE 40y|1 DEAT|2 DATE 1870",
    "1 BURI|2 DATE 1870|2 AGE 7",
  ]

  report = """
    Checked 1 person and 1 family: 0 contradictions, 8 warnings.

    Warnings
      line 7: the age "22y" isn't used
      line 8: no TRLR follows this record, so the file may have been cut short
      line 11: the age "0d" isn't used
      line 13: the age "90y" isn't used
      line 15: the age "abt 40" can't be read
      line 17: the age "3m 60y" can't be read
      line 20: the age "40y" isn't used
      line 25: the age "7" can't be read

    Dates as recorded, and the days that are possible (Gregorian)

    @A@
      birth         1800          1 JAN 1800 to 31 DEC 1800
      confirmation  -             1 JAN 1800 to 31 DEC 1870  inferred
      retirement    -             1 JAN 1800 to 31 DEC 1870  inferred
      death         1870 or 1870  1 JAN 1870 to 31 DEC 1870
      burial        1870          1 JAN 1870 to 31 DEC 1870

    @A@ in @F@
      marriage  1825  1 JAN 1825 to 31 DEC 1825
    """

  expect_report_as_written("0 HEAD|{records.join("|")}", 0, report)
}

test "wherever an age is put, it's either used or reported" (seeds: [u64; 20]) {
  for seed in seeds {
    var rng = random.stream(seed, 2), lines = List<Text>(), due = List<Size>()
    for record in draw_broken_tangle(seed) {
      for line in record.lines() {
        lines.push(line)
        var level = 1 + (line[..1].to_int() else continue)
        if rng.chance(0.5) { continue }
        if rng.chance(0.5) and level > 1 {
          lines.push("{level} {one_of(edit rng, ["HUSB", "WIFE"])}")
          level += 1
        }

        lines.push("{level} AGE {one_of(edit rng, ["40y", "3m", "old"])}")
        if not record.is_damaged { due.push(lines.size) }
      }
    }

    checked = Report.of(file_of([lines.join("|")]), exact_style, Limits {})
    reported = checked.tree.warnings.filter(warning => warning.message.starts_with("the age "))
    lines_of_facts =
      all_facts(checked.built.network).filter_map(fact => checked.built.age_line(fact))
    used = Set.of(lines_of_facts).keys()
    expect (used + reported.map(warning => warning.line)).sorted() == due
  }
}
