import ./network { Gap }
import ./span { Span }

const sample = Network {
  dates: [Span { earliest: 100, latest: 110 }, Span {}, Span { latest: 119 }, Span { latest: 120 }],
  gaps: [
    Gap { from: 0, to: 1, days: 15 },
    Gap { from: 1, to: 2, days: 5 },
    Gap { from: 1, to: 3, days: 5 },
    Gap { from: 1, to: 0, days: -14 },
    Gap { from: 1, to: 1, days: 1 },
  ],
}

test "a chain between two dates, or a ring of gaps, is a conflict" {
  expect is_minimal_conflict(sample, [:date(0), :gap(0), :gap(1), :date(2)])
  expect is_minimal_conflict(sample, [:gap(0), :gap(3)])
  expect is_minimal_conflict(sample, [:gap(4)])
}

test "facts that just fit, or don't join up, aren't a conflict" {
  expect not is_minimal_conflict(sample, [:date(0), :gap(0), :gap(2), :date(3)])
  expect not is_minimal_conflict(sample, [:date(0), :gap(0), :date(2)])
  expect not is_minimal_conflict(sample, [:gap(0), :gap(1)])
  expect not is_minimal_conflict(sample, [])
}

test "a conflict with a fact to spare isn't minimal" {
  expect not is_minimal_conflict(sample, [:date(0), :gap(0), :gap(4), :gap(1), :date(2)])
}
