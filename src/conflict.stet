// Checks that some facts can't all be true, and that every one of them is needed for that.
//
// Each fact is a step from one point in time to another that's at least so many days later. If the
// steps go round in a ring and add up to more than nothing, some point comes after itself. If the
// ring never crosses itself, taking out any step leaves a plain chain, which can always be true.
import ./network { Fact, Network, Timeline }

part conflict_proof

// The points are the events, and day 0, from which dates are counted.
const day_zero = -1

data Step { from: Int, to: Int, days: Int }

// A ring with dates in it starts with one's earliest day, and ends with another's latest.
fn step_of(network: Network, fact: Fact, is_first: Bool) -> Step? {
  match fact {
    :date(event) => {
      span = try network.dates.get(event)
      if is_first {
        return Step { from: day_zero, to: event, days: try span.earliest }
      }

      Step { from: event, to: day_zero, days: try 0.checked_sub(try span.latest) }
    }
    :gap(at) => {
      gap = try network.gaps.get(at)
      Step { from: gap.from, to: gap.to, days: gap.days }
    }
  }
}

fn check_ring(steps: [Step]) -> Bool {
  claim if result { is_impossible_ring(steps) }

  var seen = Set<Int>(), days = 0
  for at, step in steps {
    invariant every j in 0..at {
      every i in 0..j { steps[i].from != steps[j].from }
    }

    if seen.has(step.from) or (at > 0 and steps[at - 1].to != step.from) { return false }
    seen.add(step.from)
    days += step.days
  }

  days > 0 and steps[steps.size - 1].to == steps[0].from
}

// The facts have to be in the order of their ring.
pub fn is_minimal_conflict(network: Network, facts: [Fact]) -> Bool {
  claim if result {
    network.really_conflict(facts) and network.are_all_needed(facts)
  }

  var steps = List<Step>()
  for at, fact in facts {
    steps.push(step_of(network, fact, at == 0) else return false)
  }

  if not check_ring(steps) { return false }
  proof ring_is_minimal_conflict(network, facts, steps)
  true
}
