// Finds the lines that the most contradictions cite, since one mistake can cause many.

pub data Tally { line: Size, count: Int }

const most_listed = 10

spec fn times_cited(cited: [Set<Size>], line: Size) -> Int { cited.count(lines => lines.has(line)) }

spec fn comes_before(tally: Tally, line: Size, count: Int) -> Bool {
  tally.count > count or (tally.count == count and tally.line < line)
}

fn count_lines(cited: [Set<Size>]) -> Map<Size, Int> {
  claim every line: Size { (result.get(line) else 0) == times_cited(cited, line) }

  var counts = Map<Size, Int>()
  for at, lines in cited {
    for line in lines {
      invariant every other: Size {
        (counts.get(other) else 0)
          == times_cited(cited[..at], other)
            + if lines.has(other) and not _rest.has(other) { 1 } else { 0 }
      }

      counts.increment(line)
    }
  }

  counts
}

// `cited` has the lines that each contradiction cites.
pub fn most_cited(cited: [Set<Size>]) -> List<Tally> {
  claim every tally in result {
    tally.count >= 2 and tally.count == times_cited(cited, tally.line)
  }

  claim result.size <= 10
  claim every at in 1..result.size {
    comes_before(result[at - 1], result[at].line, result[at].count)
  }

  // A line that's cited twice is left out only if ten others come before it.
  claim every line: Size {
    count = times_cited(cited, line)
    count < 2
      or (any tally in result { tally.line == line })
      or (result.size == 10 and comes_before(result[9], line, count))
  }

  var tallies =
    count_lines(cited).map((line, count) => Tally { line, count }).filter(tally => tally.count >= 2)
  tallies.sort_by(tally => (-tally.count, tally.line))
  tallies.truncate(most_listed)
  tallies
}
