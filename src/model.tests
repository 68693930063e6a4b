// Small networks for tests, and a slow and obvious way to solve them.
import ./network { Fact, Gap, Network }
import ./span { Span }

const event_count = 6

type EventNumber = Int where 0 <= it < event_count
type Small = Int where -12 <= it <= 12
type Width = Int where 0 <= it <= 8

pub type Entry =
  | between(EventNumber, Small, Width)
  | after(EventNumber, Small)
  | before(EventNumber, Small)
  | gap(EventNumber, EventNumber, Small)
  | forward_gap(EventNumber, EventNumber, Width)  // These make long chains without loops.

pub fn network_of(entries: [Entry]) -> Network {
  var dates = List.filled(event_count, Span {}), gaps = List<Gap>()
  for entry in entries {
    match entry {
      :between(event, day, width) => dates[event] = Span { earliest: day, latest: day + width }
      :after(event, day) => dates[event] = Span { earliest: day }
      :before(event, day) => dates[event] = Span { latest: day }
      :gap(from, to, days) => gaps.push(Gap { from, to, days })
      :forward_gap(a, b, days) => if a != b {
        gaps.push(Gap { from: min(a, b), to: max(a, b), days })
      }
    }
  }

  Network { dates, gaps }
}

pub fn all_facts(network: Network) -> List<Fact> {
  List.filled_by(network.dates.size, event => Fact.date(event))
    + List.filled_by(network.gaps.size, at => Fact.gap(at))
}

// Returns each event's exact span under these facts, or none if they conflict. It's Floyd-Warshall,
// with one more point for day 0. `least[a][b]` is the least that b can be after a.
pub fn exact_spans(network: Network, facts: [Fact]) -> List<Span>? {
  zero = network.dates.size
  var least = List.filled(zero + 1, List.filled<Int?>(zero + 1, none))
  for fact in facts {
    match fact {
      :date(event) => {
        least[zero][event] = network.dates[event].earliest
        least[event][zero] = network.dates[event].latest.map(day => -day)
      }
      :gap(at) => {
        gap = network.gaps[at]
        least[gap.from][gap.to] = max(gap.days, least[gap.from][gap.to] else gap.days)
      }
    }
  }

  for via in 0..=zero {
    for a in 0..=zero {
      first = least[a][via] else continue
      for b in 0..=zero {
        second = least[via][b] else continue
        least[a][b] = max(first + second, least[a][b] else first + second)
      }

      if least[a][a] is some(days) and days > 0 { return none }
    }
  }

  List.filled_by(zero, event => {
    Span { earliest: least[zero][event], latest: least[event][zero].map(days => -days) }
  })
}

pub fn expect_minimal_conflict(network: Network, facts: [Fact]) {
  expect exact_spans(network, facts) is none
  for dropped in facts {
    expect exact_spans(network, facts.filter(fact => fact != dropped)) is not none
  }
}
