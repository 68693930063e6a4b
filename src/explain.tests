import ./chronology { apply_rules }
import ./samples { tree_of }
import ./slack { Slack }

const family: [Str] = [
  "0 @F@ FAM|1 HUSB @H@|1 WIFE @W@|1 CHIL @C@|1 MARR|2 DATE ABT 1840",
  "0 @H@ INDI|0 @W@ INDI|0 @C@ INDI|1 BIRT|2 DATE 3 MAY 1850",
]

fn citations(limits: Limits, records: [Str] = family) -> List<Text> {
  tree = tree_of(records)
  built = apply_rules(tree, limits)
  dated = List.filled_by(tree.events.size, at => at).filter(at => tree.events[at].dates.size > 0)
  facts = dated.map(at => Fact.date(at)) + List.filled_by(built.reasons.size, at => Fact.gap(at))
  facts.map(fact => {
    citation = cite(tree, limits, built, fact)
    "{citation.line}: {citation.sentence}"
  })
}

test "every kind of fact has its sentence and its line" {
  expect citations(Limits {}) == [
    "6: The marriage of @H@ and @W@ in @F@ is dated ABT 1840, which is 1 JAN 1838 to 31 DEC 1842.",
    "11: The birth of @C@ is dated 3 MAY 1850.",
    "7: The death of @H@ isn't before the birth of @H@.",
    "7: @H@ died aged at most 122 (--max-age).",
    "8: The death of @W@ isn't before the birth of @W@.",
    "8: @W@ died aged at most 122 (--max-age).",
    "9: The death of @C@ isn't before the birth of @C@.",
    "9: @C@ died aged at most 122 (--max-age).",
    "2: @H@ was at least 12 at the marriage of @H@ and @W@ in @F@ (--min-marriage-age).",
    "2: The death of @H@ isn't before the marriage of @H@ and @W@ in @F@.",
    "4: @H@ is the father of @C@, so was at least 12 at that birth (--min-parent-age).",
    "4: @H@ is the father of @C@, so was at most 95 at that birth (--max-father-age).",
    "4: @H@ is the father of @C@, so didn't die more than 300 days before that birth.",
    "3: @W@ was at least 12 at the marriage of @H@ and @W@ in @F@ (--min-marriage-age).",
    "3: The death of @W@ isn't before the marriage of @H@ and @W@ in @F@.",
    "4: @W@ is the mother of @C@, so was at least 12 at that birth (--min-parent-age).",
    "4: @W@ is the mother of @C@, so was at most 60 at that birth (--max-mother-age).",
    "4: @W@ is the mother of @C@, so didn't die before that birth.",
  ]
}

test "with no youngest age, a parent is still born first" {
  expect citations(Limits { min_parent_age: 0 })
    .has("4: @W@ is the mother of @C@, so was born first.")
}

test "two marriages of one family are told apart by their lines" {
  cited =
    citations(Limits {}, ["0 @F@ FAM|1 WIFE @W@|1 MARR|2 DATE 1 MAY 1800|1 MARR Y|0 @W@ INDI"])
  expect cited.filter(citation => citation.contains("marriage")) == [
    "4: The marriage (line 3) of @W@ in @F@ is dated 1 MAY 1800.",
    "2: @W@ was at least 12 at the marriage (line 3) of @W@ in @F@ (--min-marriage-age).",
    "2: The death of @W@ isn't before the marriage (line 3) of @W@ in @F@.",
    "2: @W@ was at least 12 at the marriage (line 5) of @W@ in @F@ (--min-marriage-age).",
    "2: The death of @W@ isn't before the marriage (line 5) of @W@ in @F@.",
  ]
}

test "an age is cited as written, with its slack only where there is one" {
  records: List<Str> = ["0 @A@ INDI|1 CENS|2 AGE Child|1 CENS|2 AGE > 3M|1 CREM|2 AGE <9"]
  expect citations(Limits {}, records).last_items(4) == [
    "3: @A@ was aged Child at the census entry (line 2) of @A@, give or take 2y (--age-slack).",
    "5: @A@ was aged > 3M at the census entry (line 4) of @A@.",
    "7: @A@ was aged <9 at the death of @A@, give or take 2y (--age-slack).",
    "7: The cremation of @A@ gives an age, so is at most 365 days after the death.",
  ]

  expect citations(Limits { age_slack: Slack.of_years(0) }, records)
    .has("7: @A@ was aged <9 at the death of @A@.")
}
