import server/scenarios
import ./main { expect_report }
import ./samples { file_of, tree_of }
import ./solver { solve }
import ./trials { print_file }

// Returns the rules that each conflict cites.
fn broken(records: [Str], limits: Limits = Limits {}) -> List<List<Rule>> {
  built = apply_rules(tree_of(records), limits)
  solve(built).doubts.conflicts.map(facts => facts.filter_map(fact => {
    if fact is :gap(at) { built.reasons[at].rule } else { none }
  }))
}

fn life(first: Str, first_date: Str, second: Str, second_date: Str) -> List<List<Rule>> {
  broken(["0 @A@ INDI|1 {first}|2 DATE {first_date}|1 {second}|2 DATE {second_date}"])
}

fn parent(link: Str, event: Str, date: Str, child_born: Str) -> List<List<Rule>> {
  broken([
    "0 @F@ FAM|1 {link} @P@|1 CHIL @C@",
    "0 @P@ INDI|1 {event}|2 DATE {date}",
    "0 @C@ INDI|1 BIRT|2 DATE {child_born}",
  ])
}

fn spouse(event: Str, date: Str, married: Str) -> List<List<Rule>> {
  broken(["0 @F@ FAM|1 WIFE @P@|1 MARR|2 DATE {married}", "0 @P@ INDI|1 {event}|2 DATE {date}"])
}

test "a life's events come in order, though they may share a day" {
  (first, second) = each(
    ("BIRT", "DEAT"),
    ("BIRT", each("CHR", "BAPM", "CONF", "CENS", "EMIG", "IMMI", "NATU", "RETI")),
    ("CHR", "DEAT"),
    ("DEAT", each("BURI", "CREM", "PROB")),
  )

  expect life(first, "2 MAY 1850", second, "2 MAY 1850") == []
  expect life(first, "2 MAY 1850", second, "1 MAY 1850") == [[:in_order]]
}

test "a life has a longest span" {
  expect life("BIRT", "1 MAY 1800", "DEAT", "30 APR 1923") == []
  expect life("BIRT", "1 MAY 1800", "DEAT", "1 JUN 1923") == [[:lifespan]]
  expect life("BIRT", "1 MAY 1800", "CENS", "1 JUN 1923") == [[:in_order, :lifespan]]
}

test "parents are of a plausible age" {
  expect parent(each("WIFE", "HUSB"), "BIRT", "1 MAY 1800", "1 MAY 1812") == []
  expect parent("WIFE", "BIRT", "1 MAY 1800", "1 APR 1812") == [[:old_enough_parent(:mother)]]
  expect parent("HUSB", "BIRT", "1 MAY 1800", "1 APR 1812") == [[:old_enough_parent(:father)]]
  expect parent("WIFE", "BIRT", "1 MAY 1800", "30 APR 1861") == []
  expect parent("WIFE", "BIRT", "1 MAY 1800", "1 JUN 1861") == [[:young_enough_parent(:mother)]]
  expect parent("HUSB", "BIRT", "1 MAY 1800", "30 APR 1896") == []
  expect parent("HUSB", "BIRT", "1 MAY 1800", "1 JUN 1896") == [[:young_enough_parent(:father)]]
}

test "only a father may have died before the birth" {
  expect parent("WIFE", "DEAT", "1 JAN 1850", "1 JAN 1850") == []
  expect parent("WIFE", "DEAT", "1 JAN 1850", "2 JAN 1850") == [[:living_parent(:mother)]]
  expect parent("HUSB", "DEAT", "1 JAN 1850", "28 OCT 1850") == []
  expect parent("HUSB", "DEAT", "1 JAN 1850", "29 OCT 1850") == [[:living_parent(:father)]]
}

test "a spouse is old enough, and alive" {
  expect spouse("BIRT", "1 MAY 1800", "1 MAY 1812") == []
  expect spouse("BIRT", "1 MAY 1800", "1 APR 1812") == [[:old_enough_to_marry]]
  expect spouse("DEAT", "1 MAY 1800", "1 MAY 1800") == []
  expect spouse("DEAT", "1 MAY 1800", "2 MAY 1800") == [[:in_order]]
}

test "a divorce follows the marriage, unless there's another that it could follow" {
  family = "0 @F@ FAM|1 MARR|2 DATE 1860|1 DIV|2 DATE 1850"
  expect broken([family]) == [[:in_order]]
  expect broken([family, "1 MARR|2 DATE 1840"]) == []
}

test "each of two marriages is held to the youngest age" with scenarios {
  records: List<Str> = [
    "0 @W@ INDI|1 BIRT|2 DATE 1 MAY 1800",
    "0 @F@ FAM|1 WIFE @W@|1 MARR|2 DATE 1 JUN 1815|1 MARR|2 DATE 1830|1 DIV|2 DATE 1825",
  ]

  report = """
    Checked 1 person and 1 family: 1 contradiction, 0 warnings.

    Contradiction 1: these 3 facts can't all be true.
      line 4: The birth of @W@ is dated 1 MAY 1800.
      line 6: @W@ was at least 16 at the marriage (line 7) of @W@ in @F@ (--min-marriage-age).
      line 8: The marriage (line 7) of @W@ in @F@ is dated 1 JUN 1815.

    Dates as recorded, and the days that are possible (Gregorian)
    These ignore the dates that a contradiction cites, or all its facts if it cites no date.

    @W@
      birth  1 MAY 1800  17 DEC 1728 to 15 JAN 1810  in doubt
      death  -           1 JAN 1830 to 30 JAN 1911   inferred

    @W@ in @F@
      marriage  1 JUN 1815  2 DEC 1744 to 30 JAN 1911  in doubt
      marriage  1830        1 JAN 1830 to 31 DEC 1830
      divorce   1825        1 JAN 1825 to 31 DEC 1825
    """

  expect_report(records, 1, report, "--min-marriage-age 16 --max-age 100")
}

test "a child may be born before its parents marry" {
  expect broken(["0 @F@ FAM|1 CHIL @C@|1 MARR|2 DATE 1860|0 @C@ INDI|1 BIRT|2 DATE 1850"]) == []
}

test "nobody is their own ancestor, even with no dates and no youngest age" {
  expect broken(["0 @F@ FAM|1 HUSB @A@|1 CHIL @A@|0 @A@ INDI"], Limits { min_parent_age: 0 })
    == [[:old_enough_parent(:father)]]
}

test "someone who's their own mother is told so once" {
  records = each(
    "0 @A@ INDI|1 CENS|1 CENS|1 FAMC @F@|0 @B@ INDI|1 FAMC @F@|0 @F@ FAM|1 HUSB @B@|1 WIFE @A@",
    "0 @A@ INDI|1 FAMC @F@|0 @F@ FAM|1 WIFE @A@|1 WIFE @A@",
  )

  found = print_file(file_of([records])).contradictions
  expect found != [] and Set.of(found).size == found.size
}

test "being one's own mother is a contradiction of one fact, and puts no date in doubt"
    with scenarios {
  records: List<Str> = ["0 @A@ INDI|1 BIRT|2 DATE 1850", "0 @F@ FAM|1 WIFE @A@|1 CHIL @A@"]

  report = """
    Checked 1 person and 1 family: 1 contradiction, 0 warnings.

    Contradiction 1: this fact can't be true.
      line 7: @A@ is the mother of @A@, so was at least 12 at that birth (--min-parent-age).

    Dates as recorded, and the days that are possible (Gregorian)
    These ignore the dates that a contradiction cites, or all its facts if it cites no date.

    @A@
      birth  1850  1 JAN 1850 to 31 DEC 1850
      death  -     1 JAN 1850 to 14 JAN 1974  inferred
    """

  expect_report(records, 1, report)
}

test "an explanation takes no detour through the mother's own birth" {
  expect broken([
    "0 @C@ INDI|1 BIRT|2 DATE 1890",
    "0 @W@ INDI|1 DEAT|2 DATE BEF 1880|1 BURI|2 DATE 1800",
    "0 @F@ FAM|1 WIFE @W@|1 CHIL @C@",
  ]) == [[:living_parent(:mother)], [:living_parent(:mother), :in_order]]
}
