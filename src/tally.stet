// Finds the lines that the most contradictions cite, since one mistake can cause many.

pub data Tally { line: Size, count: Int }

const most_listed = 10

// `cited` has the lines that each contradiction cites.
pub fn most_cited(cited: [Set<Size>]) -> List<Tally> {
  var counts = Map<Size, Int>()
  for lines in cited {
    for line in lines { counts.increment(line) }
  }

  var tallies = counts.map((line, count) => Tally { line, count }).filter(tally => tally.count >= 2)
  tallies.sort_by(tally => (-tally.count, tally.line))
  tallies.truncate(most_listed)
  tallies
}
