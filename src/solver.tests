import ./model { Entry, all_facts, exact_spans, expect_minimal_conflict, network_of }

test "conflicts and spans agree with the model" (entries: List<Entry>) {
  sample = network_of(entries)
  solution = solve(sample)
  facts = all_facts(sample)
  expect solution.conflicts.is_empty() == (exact_spans(sample, facts) is not none)
  for cited in solution.conflicts { expect_minimal_conflict(sample, cited) }
  expect exact_spans(sample, facts.filter(fact => not solution.in_doubt.has(fact)))
    == solution.spans
}

test "no two conflicts have the same facts" (entries: List<Entry>) {
  conflicts = solve(network_of(entries)).conflicts.map(facts => Set.of(facts))
  for at, facts in conflicts { expect not conflicts[..at].has(facts) }
}

test "a conflict that another hides is found too" {
  solution = solve(network_of([
    :after(0, 10),
    :after(1, 8),
    :before(3, 9),
    :before(4, 5),
    :gap(0, 2, 0),
    :gap(1, 2, 0),
    :gap(2, 3, 0),
    :gap(2, 4, 0),
    :before(5, 7),
    :gap(1, 5, 0),
  ]))

  expect every event in [0, 1, 3, 4, 5] { solution.in_doubt.has(:date(event)) }
}

test "no date is blamed for a loop" {
  sample = network_of([:between(0, 0, 0), :between(1, 5, 0), :gap(0, 1, 1), :gap(1, 0, 1)])
  expect solve(sample).conflicts == [[:gap(0), :gap(1)]]
}

test "an empty network has nothing to say" {
  expect solve(Network { dates: [], gaps: [] })
    == Solution { conflicts: [], in_doubt: Set(), spans: [] }
}
