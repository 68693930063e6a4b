import ./samples { file_of, tree_of }
import ./solver { solve }
import ./trials { print_file }

// Returns the rules that each conflict cites.
fn broken(records: [Str], limits: Limits = Limits {}) -> List<List<Rule>> {
  built = apply_rules(tree_of(records), limits)
  solve(built.network, built.age_lines).conflicts.map(facts => facts.filter_map(fact => {
    if fact is :gap(at) { built.reasons[at].rule } else { none }
  }))
}

fn life(first: Str, first_date: Str, second: Str, second_date: Str) -> List<List<Rule>> {
  broken(["0 @A@ INDI|1 {first}|2 DATE {first_date}|1 {second}|2 DATE {second_date}"])
}

fn parent(link: Str, event: Str, date: Str, child_born: Str) -> List<List<Rule>> {
  broken([
    "0 @F@ FAM|1 {link} @P@|1 CHIL @C@",
    "0 @P@ INDI|1 {event}|2 DATE {date}",
    "0 @C@ INDI|1 BIRT|2 DATE {child_born}",
  ])
}

fn spouse(event: Str, date: Str, married: Str) -> List<List<Rule>> {
  broken(["0 @F@ FAM|1 WIFE @P@|1 MARR|2 DATE {married}", "0 @P@ INDI|1 {event}|2 DATE {date}"])
}

test "a life's events come in order, though they may share a day" {
  (first, second) = each(
    ("BIRT", "DEAT"),
    ("BIRT", each("CHR", "BAPM", "CONF", "CENS", "EMIG", "IMMI", "NATU", "RETI")),
    ("CHR", "DEAT"),
    ("DEAT", each("BURI", "CREM", "PROB")),
  )

  expect life(first, "2 MAY 1850", second, "2 MAY 1850") == []
  expect life(first, "2 MAY 1850", second, "1 MAY 1850") == [[:in_order]]
}

test "a life has a longest span" {
  expect life("BIRT", "1 MAY 1800", "DEAT", "30 APR 1923") == []
  expect life("BIRT", "1 MAY 1800", "DEAT", "1 JUN 1923") == [[:lifespan]]
  expect life("BIRT", "1 MAY 1800", "CENS", "1 JUN 1923") == [[:in_order, :lifespan]]
}

test "parents are of a plausible age" {
  expect parent(each("WIFE", "HUSB"), "BIRT", "1 MAY 1800", "1 MAY 1812") == []
  expect parent("WIFE", "BIRT", "1 MAY 1800", "1 APR 1812") == [[:old_enough_parent(:mother)]]
  expect parent("HUSB", "BIRT", "1 MAY 1800", "1 APR 1812") == [[:old_enough_parent(:father)]]
  expect parent("WIFE", "BIRT", "1 MAY 1800", "30 APR 1861") == []
  expect parent("WIFE", "BIRT", "1 MAY 1800", "1 JUN 1861") == [[:young_enough_parent(:mother)]]
  expect parent("HUSB", "BIRT", "1 MAY 1800", "30 APR 1896") == []
  expect parent("HUSB", "BIRT", "1 MAY 1800", "1 JUN 1896") == [[:young_enough_parent(:father)]]
}

test "only a father may have died before the birth" {
  expect parent("WIFE", "DEAT", "1 JAN 1850", "1 JAN 1850") == []
  expect parent("WIFE", "DEAT", "1 JAN 1850", "2 JAN 1850") == [[:living_parent(:mother)]]
  expect parent("HUSB", "DEAT", "1 JAN 1850", "28 OCT 1850") == []
  expect parent("HUSB", "DEAT", "1 JAN 1850", "29 OCT 1850") == [[:living_parent(:father)]]
}

test "a spouse is old enough, and alive" {
  expect spouse("BIRT", "1 MAY 1800", "1 MAY 1812") == []
  expect spouse("BIRT", "1 MAY 1800", "1 APR 1812") == [[:old_enough_to_marry]]
  expect spouse("DEAT", "1 MAY 1800", "1 MAY 1800") == []
  expect spouse("DEAT", "1 MAY 1800", "2 MAY 1800") == [[:in_order]]
}

test "a divorce follows the marriage, unless there's another that it could follow" {
  family = "0 @F@ FAM|1 MARR|2 DATE 1860|1 DIV|2 DATE 1850"
  expect broken([family]) == [[:in_order]]
  expect broken([family, "1 MARR|2 DATE 1840"]) == []
}

test "a child may be born before its parents marry" {
  expect broken(["0 @F@ FAM|1 CHIL @C@|1 MARR|2 DATE 1860|0 @C@ INDI|1 BIRT|2 DATE 1850"]) == []
}

test "nobody is their own ancestor, even with no dates and no youngest age" {
  expect broken(["0 @F@ FAM|1 HUSB @A@|1 CHIL @A@|0 @A@ INDI"], Limits { min_parent_age: 0 })
    == [[:old_enough_parent(:father)]]
}

test "someone who's their own mother is told so once" {
  records = each(
    "0 @A@ INDI|1 CENS|1 CENS|1 FAMC @F@|0 @B@ INDI|1 FAMC @F@|0 @F@ FAM|1 HUSB @B@|1 WIFE @A@",
    "0 @A@ INDI|1 FAMC @F@|0 @F@ FAM|1 WIFE @A@|1 WIFE @A@",
  )

  found = print_file(file_of([records])).contradictions
  expect found != [] and Set.of(found).size == found.size
}

test "an explanation takes no detour through the mother's own birth" {
  expect broken([
    "0 @C@ INDI|1 BIRT|2 DATE 1890",
    "0 @W@ INDI|1 DEAT|2 DATE BEF 1880|1 BURI|2 DATE 1800",
    "0 @F@ FAM|1 WIFE @W@|1 CHIL @C@",
  ]) == [[:living_parent(:mother)], [:living_parent(:mother), :in_order]]
}
