// Takes the detours out of a conflict.
//
// "Born before she married, and married before she died" may be a minimal conflict, but if "born
// before she died" conflicts too, then the marriage only distracts the reader.
import ./network { Gap }

// `chain` is a path of gaps that's `excess` days too long to be true. Returns a path between the
// same events that's still too long, with one gap in place of several wherever that's enough.
pub fn shorten(gaps: [Gap], gaps_from: [List<Size>], chain: [Size], excess: Int) -> List<Size> {
  // These give the number of gaps along the chain to each event, and the days in that many gaps.
  var position_of = Map<Size, Size>(), days_to: List<Int> = [0]
  for position, at in chain {
    position_of[gaps[at].to] = position + 1
    days_to.push(days_to[position] + gaps[at].days)
  }

  var short = List<Size>(), position: Size = 0, spare = excess
  while position < chain.size {
    var best = chain[position], best_end: Size = position + 1, best_loss = 0
    for at in gaps_from[gaps[chain[position]].from] {
      end = position_of.get(gaps[at].to) else continue
      loss = days_to[end] - days_to[position] - gaps[at].days
      if end > best_end and loss < spare { (best, best_end, best_loss) = (at, end, loss) }
    }

    short.push(best)
    position = best_end
    spare -= best_loss
  }

  short
}

test "a shortcut is taken only if it still conflicts" {
  gaps = [
    Gap { from: 0, to: 1, days: 5 },
    Gap { from: 1, to: 2, days: 5 },
    Gap { from: 0, to: 2, days: 7 },
  ]
  gaps_from: List<List<Size>> = [[0, 2], [1], []]
  expect shorten(gaps, gaps_from, [0, 1], excess: 4) == [2]
  expect shorten(gaps, gaps_from, [0, 1], excess: 3) == [0, 1]
}
