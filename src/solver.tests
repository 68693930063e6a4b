import ./chronology { Reason }
import ./model { Entry, all_facts, exact_spans, expect_minimal_conflict, network_of }

// The network's last gaps come from the AGE lines that are given, one from each.
fn solve_network(network: Network, age_lines: [Size] = []) -> Solution {
  others = List.filled(network.gaps.size - age_lines.size, Reason { rule: :in_order, line: 0 })
  ages = age_lines.map(line => Reason { rule: :stated_age(0), line })
  solve(Chronology { network, reasons: others + ages })
}

test "conflicts and spans agree with the model" (entries: List<Entry>) {
  sample = network_of(entries)
  solution = solve_network(sample)
  facts = all_facts(sample)
  expect solution.doubts.conflicts.is_empty() == (exact_spans(sample, facts) is not none)
  for cited in solution.doubts.conflicts { expect_minimal_conflict(sample, cited) }
  expect exact_spans(sample, facts.filter(fact => not solution.doubts.facts.has(fact)))
    == solution.spans
}

test "no two conflicts have the same facts" (entries: List<Entry>) {
  conflicts = solve_network(network_of(entries)).doubts.conflicts.map(facts => Set.of(facts))
  for at, facts in conflicts { expect not conflicts[..at].has(facts) }
}

test "a conflict that another hides is found too" {
  solution = solve_network(network_of([
    :after(0, 10),
    :after(1, 8),
    :before(3, 9),
    :before(4, 5),
    :gap(0, 2, 0),
    :gap(1, 2, 0),
    :gap(2, 3, 0),
    :gap(2, 4, 0),
    :before(5, 7),
    :gap(1, 5, 0),
  ]))

  expect every event in [0, 1, 3, 4, 5] { solution.doubts.facts.has(:date(event)) }
}

test "no date is blamed for a loop" {
  sample = network_of([:between(0, 0, 0), :between(1, 5, 0), :gap(0, 1, 1), :gap(1, 0, 1)])
  expect solve_network(sample).doubts.conflicts == [[:gap(0), :gap(1)]]
}

test "an empty network has nothing to say" {
  expect solve_network(Network { dates: [], gaps: [] })
    == Solution { doubts: Doubts { conflicts: [], facts: Set() }, spans: [] }
}

// With few lines, one of them often makes several gaps.
type AgeLineNumber = Size where it < 5

test "ages add conflicts after the others, and put only their own lines in doubt" (
  entries: List<Entry>,
  drawn_lines: List<AgeLineNumber>,
) {
  sample = network_of(entries)
  age_lines = drawn_lines.first_items(sample.gaps.size).map(line => Size(line))
  first_age = sample.gaps.size - age_lines.size
  dated = solve_network(Network { dates: sample.dates, gaps: sample.gaps[..first_age] })
  solution = solve_network(sample, age_lines)
  expect solution.doubts.conflicts.first_items(dated.doubts.conflicts.size)
    == dated.doubts.conflicts

  var in_doubt = copy dated.doubts.facts
  for cited in solution.doubts.conflicts[dated.doubts.conflicts.size..] {
    expect_minimal_conflict(sample, cited)
    expect not cited.any(fact => dated.doubts.facts.has(fact))
    lines =
      cited.filter_map(fact => if fact is :gap(at) { age_lines.get(at - first_age) } else { none })
    expect lines != []
    for at, line in age_lines {
      if lines.has(line) { in_doubt.add(:gap(first_age + at)) }
    }
  }

  expect solution.doubts.facts == in_doubt
  expect exact_spans(sample, all_facts(sample).filter(fact => not in_doubt.has(fact)))
    == solution.spans
}

test "no date is blamed for a loop of ages" {
  sample = network_of([:between(0, 0, 0), :between(1, 5, 0), :gap(0, 1, 6), :gap(1, 0, -4)])
  expect solve_network(sample, [7, 8]).doubts.conflicts == [[:gap(0), :gap(1)]]
}
