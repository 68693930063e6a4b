fn listed(cited: [List<Size>]) -> List<Text> {
  most_cited(cited.map(lines => Set.of(lines))).map(tally => "{tally.line}: {tally.count}")
}

test "a line that only one contradiction cites isn't listed" {
  expect listed([]) == []
  expect listed([[4, 4, 7], [5]]) == []
}

test "the highest count comes first, and then the lower line" {
  expect listed([[30, 100, 9], [9, 100, 30], [30]]) == ["30: 3", "9: 2", "100: 2"]
}

test "only the first ten are listed" {
  twelve = List.filled_by(12, at => Size(12 - at))
  expect listed([twelve, twelve, [12]]) == ["12: 3"] + List.filled_by(9, at => "{at + 1}: 2")
}
