import ./samples { tree_of, warnings_of }

pub fn life(tree: Tree) -> List<Text> {
  tree.people[0].events.map(at => "{tree.events[at].kind.noun} {tree.events[at].span().text()}")
}

test "a person has a name, a birth, a death and any other events" {
  tree = tree_of([
    "0 @I1@ INDI|1 NAME Ann /Lee/|1 BURI|2 DATE 5 MAY 1900|1 CHR|2 DATE 1 JAN 1850|1 OCCU smith",
    "0 @I2@ INDI",
    "0 INDI",
  ])

  expect tree.people.map(person => person.label) == ["Ann Lee (@I1@)", "@I2@", "line 9"]
  expect life(tree)
    == ["birth any time", "christening 1 JAN 1850", "death any time", "burial 5 MAY 1900"]
  expect warnings_of(tree) == []
}

test "a family's census entry doesn't need both partners alive, so it isn't used" {
  expect tree_of(["0 @F@ FAM|1 CENS|2 DATE 1851"]).families[0].events == []
}

test "the date of a source isn't the date of its event" {
  tree = tree_of(["0 @I1@ INDI|1 BIRT|2 SOUR @S1@|3 DATA|4 DATE 1990"])
  expect life(tree) == ["birth any time", "death any time"]
}

test "an unreadable date is reported wherever it is, and limits nothing" {
  tree = tree_of(["0 @I1@ INDI|1 BIRT|2 DATE 31 FEB 1850|1 OCCU|2 DATE spring"])
  expect life(tree) == ["birth any time", "death any time"]
  expect warnings_of(tree) == [
    `3: the date "31 FEB 1850" can't be read: its calendar has no such day`,
    `5: the date "spring" can't be read: it isn't in a form that GEDCOM gives for dates`,
  ]
}

test "rival birth dates are all allowed" {
  tree = tree_of(["0 @I1@ INDI|1 BIRT|2 DATE 1852|1 BIRT|2 PLAC York|1 BIRT|2 DATE 1850"])
  expect life(tree)[0] == "birth 1 JAN 1850 to 31 DEC 1852"
  expect warnings_of(tree)
    == ["3: this birth has 2 dates, so any day from the earliest to the latest is allowed"]
}

test "a rival date that can't be read could be any day" {
  expect life(tree_of(["0 @I1@ INDI|1 BIRT|2 DATE 1852|1 BIRT|2 DATE 18?2"]))[0] == "birth any time"
}

test "a damaged record is left out, and reported" {
  tree = tree_of(["0 @I1@ INDI|1 BIRT|1BURI|2 DATE 1900", "0 @I2@ INDI"])
  expect tree.people.map(person => person.label) == ["@I2@"]
  expect warnings_of(tree)
    == ["3: this line isn't valid GEDCOM, so the record that begins at line 1 is left out"]
}

// Describes each age that's used, as in "3: @A@ 40y at death".
pub fn ages_of(tree: Tree) -> List<Text> {
  tree.ages.map(age => {
    noun = tree.events[age.event].kind.noun
    "{age.line}: {tree.people[age.person].label} {age.text} at {noun}"
  })
}

test "an age is used under each of a person's checked events but birth" {
  kind = each(Kind.all)
  tree = tree_of(["0 @A@ INDI|1 {kind.tag}|2 age 4|3 CONC 0y"])
  if kind is :birth | :marriage | :divorce {
    expect ages_of(tree) == [] and warnings_of(tree) == [`3: the age "40y" isn't used`]
  } else {
    expect ages_of(tree) == ["3: @A@ 40y at {kind.noun}"] and warnings_of(tree) == []
  }
}

test "an age anywhere else in a person's or a family's record is reported" {
  record = each(
    "0 @A@ INDI|1 NOTE|1 SEX F|1 AGE 40",
    "0 @A@ INDI|1 NOTE|1 RESI|2 AGE 40",
    "0 @A@ INDI|1 NOTE|1 DEAT N|2 AGE 40",
    "0 @A@ INDI|1 CENS|2 SOUR|3 AGE 40",
    "0 @A@ INDI|1 CENS|2 HUSB|3 AGE 40",
    "0 @F@ FAM|1 HUSB @H@|1 MARR|2 AGE 40",
    "0 @F@ FAM|1 HUSB @H@|2 NOTE|2 AGE 40",
    "0 @F@ FAM|1 CENS|2 HUSB|3 AGE 40|1 HUSB @H@",
    "0 @F@ FAM|1 MARR N|2 HUSB|3 AGE 40|1 HUSB @H@",
  )

  tree = tree_of([record, "0 @H@ INDI"])
  expect ages_of(tree) == [] and warnings_of(tree) == [`4: the age "40" isn't used`]
}

test "in any other record, an age only has to be readable" {
  expect warnings_of(tree_of(["0 @S@ SOUR|1 AGE 40|1 AGE old|1 AGE"]))
    == [`3: the age "old" can't be read`, `4: the age "" can't be read`]
}

test "the ages of rival deaths aren't used, but a burial's still is" {
  tree = tree_of(["0 @A@ INDI|1 DEAT|2 AGE 40|1 BURI|2 AGE 41|1 DEAT Y"])
  expect ages_of(tree) == ["5: @A@ 41 at burial"]
  expect warnings_of(tree) == [`3: the age "40" isn't used`]
  expect ages_of(tree_of(["0 @A@ INDI|1 DEAT|2 AGE 40|1 DEAT N"])) == ["3: @A@ 40 at death"]
}

test "HUSB and WIFE say whose age it is, whatever their sex and wherever their records are" {
  tree = tree_of([
    "0 @W@ INDI|1 SEX M|0 @F@ FAM|1 MARR|2 HUSB|3 AGE 30|2 WIFE|3 AGE 20|1 DIV|2 WIFE|3 AGE 25",
    "1 HUSB @H@|1 WIFE @W@|1 WIFE @W@|0 @H@ INDI|1 SEX F",
  ])

  expect ages_of(tree)
    == ["6: @H@ 30 at marriage", "8: @W@ 20 at marriage", "11: @W@ 25 at divorce"]
}

test "a partner's age isn't used unless it can only be one person's" {
  husbands = each(
    "1 WIFE @A@",
    "1 HUSB @A@|1 HUSB @B@",
    "1 HUSB @A@|1 HUSB {each("@VOID@", "@MISSING@")}",
    "1 HUSB {each("@VOID@", "@MISSING@", "@TWIN@")}",
  )

  tree = tree_of([
    "0 @F@ FAM|1 MARR|2 HUSB|3 AGE 30|{husbands}",
    "0 @A@ INDI|0 @B@ INDI|0 @TWIN@ INDI|0 @TWIN@ INDI",
  ])

  expect ages_of(tree) == [] and warnings_of(tree)[0] == `4: the age "30" isn't used`
}
