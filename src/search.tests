import ./conflict { is_minimal_conflict }
import ./model { Entry, all_facts, exact_spans, expect_minimal_conflict, network_of }

test "it finds minimal conflicts just when the model says that there are some" (
  entries: List<Entry>,
) {
  sample = network_of(entries)
  conflicts = search(sample).conflicts
  expect conflicts.is_empty() == (exact_spans(sample, all_facts(sample)) is not none)
  for facts in conflicts {
    expect_minimal_conflict(sample, facts)
    expect is_minimal_conflict(sample, facts)
  }
}

test "one pass finds each conflict with a bad date" {
  sample = network_of([:after(0, 10), :before(1, 5), :before(2, 5), :gap(0, 1, 0), :gap(0, 2, 0)])
  expect search(sample).conflicts == [[:date(0), :gap(0), :date(1)], [:date(0), :gap(1), :date(2)]]
}

test "the nearest date that's to blame is cited" {
  sample = network_of([:after(0, 10), :after(1, 8), :before(2, 5), :gap(0, 1, 0), :gap(1, 2, 0)])
  expect search(sample).conflicts == [[:date(1), :gap(1), :date(2)]]
}
