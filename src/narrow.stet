// Narrows each event's date through the gaps, until no gap narrows anything more.
import ./network { Network }
import ./span { Span }

// Returns the event whose span a gap has narrowed, if there is one. Call it again for the other.
fn narrow_by_gap(network: Network, at: Size, edit spans: List<Span>) -> Size? {
  claim if network.is_covered_by(old spans) { network.is_covered_by(spans) }

  gap = network.gaps[at]
  (from, to) = (spans[gap.from], spans[gap.to])
  if from.earliest is some(day) and not (to.earliest is some(known) and known >= day + gap.days) {
    spans[gap.to] = Span { ..to, earliest: day + gap.days }
    return gap.to
  }

  if to.latest is some(day) and not (from.latest is some(known) and known <= day - gap.days) {
    spans[gap.from] = Span { ..from, latest: day - gap.days }
    return gap.from
  }

  none
}

fn gaps_by_event(network: Network) -> List<List<Size>> {
  var gaps = List.filled(network.dates.size, List<Size>())
  for at, gap in network.gaps {
    gaps[gap.from].push(at)
    gaps[gap.to].push(at)
  }

  gaps
}

// The network must have no conflicts, or this may panic or take for ever.
pub fn narrow(network: Network) -> List<Span> {
  claim network.is_covered_by(result)

  size = network.dates.size
  gaps_of = gaps_by_event(network)
  var spans = copy network.dates
  var queue = Deque.of(List.filled_by(size, event => event)), is_queued = List.filled(size, true)
  while queue.pop_front() is some(event) {
    invariant network.is_covered_by(spans)

    is_queued[event] = false
    for at in gaps_of[event] {
      while narrow_by_gap(network, at, edit spans) is some(narrowed) {
        if not is_queued[narrowed] { queue.push_back(narrowed) }
        is_queued[narrowed] = true
      }
    }
  }

  spans
}
