import ./model { Entry, all_facts, exact_spans, network_of }

test "a date narrows the events on both sides of it" {
  sample = network_of([:between(1, 0, 5), :gap(0, 1, 3), :gap(1, 2, 4), :gap(2, 1, -6)])
  expect narrow(sample)[..4] == [
    Span { latest: 2 },
    Span { earliest: 0, latest: 5 },
    Span { earliest: 4, latest: 11 },
    Span {},
  ]
}

test "the spans are exactly the model's" (entries: List<Entry>) {
  // An entry that would make a conflict is skipped, so that every case has spans to compare.
  var kept = List<Entry>()
  for entry in entries {
    sample = network_of(kept + [entry])
    expected = exact_spans(sample, all_facts(sample)) else continue
    expect narrow(sample) == expected
    kept.push(entry)
  }
}
