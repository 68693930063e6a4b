// Finds a network's conflicts, and narrows its dates by the facts that aren't in doubt.
import ./conflict { is_minimal_conflict }
import ./narrow { narrow }
import ./network { Fact, Gap, Network, Timeline, are_within }
import ./search { Findings, search }
import ./span { Span }

// `spans` rests on the facts that aren't `in_doubt`.
pub data Solution { conflicts: List<List<Fact>>, in_doubt: Set<Fact>, spans: List<Span> }

// A conflict between two dates casts doubt on those dates. One that has no dates in it can only be
// the fault of its gaps.
fn suspects(facts: [Fact]) -> List<Fact> {
  claim every fact in result { facts.has(fact) }

  dates = facts.filter(fact => fact is :date(_))
  if dates.is_empty() { copy facts } else { dates }
}

// Puts a fact that's always true in place of each of these, so the others keep their positions.
fn without(network: Network, facts: Set<Fact>) -> Network {
  claim every timeline: Timeline {
    if network.allows_except(facts, timeline) { result.allows(timeline) }
  }

  claim if facts.is_empty() { result == network }

  Network {
    dates: List.filled_by(network.dates.size, event => {
      if facts.has(:date(event)) { Span {} } else { network.dates[event] }
    }),
    gaps: List.filled_by(network.gaps.size, at => {
      gap = network.gaps[at]
      if facts.has(:gap(at)) { Gap { from: gap.from, to: gap.from, days: 0 } } else { gap }
    }),
  }
}

// Loops come first, so that no date is blamed for a loop that would be impossible without it.
fn search_loops_first(network: Network, edit may_have_loops: Bool) -> Findings {
  if may_have_loops {
    undated = Network { dates: List.filled(network.dates.size, Span {}), gaps: network.gaps }
    findings = search(undated)
    if not findings.conflicts.is_empty() { return findings }
    may_have_loops = false
  }

  search(network)
}

fn meets_every_fact(network: Network, days: [Int]) -> Bool {
  claim if result { network.allows(Timeline { days }) }

  days.size == network.dates.size
    and (every event in 0..days.size { network.dates[event].has(days[event]) })
    and network.gaps.all(gap => days[gap.to] - days[gap.from] >= gap.days)
}

// The search's answers are checked here, on every call, and a wrong one is never returned.
pub fn solve(network: Network) -> Solution {
  claim every facts in result.conflicts {
    network.really_conflict(facts) and network.are_all_needed(facts)
  }

  // What could be true is never called impossible, and what's impossible never passes.
  claim result.conflicts.is_empty() == any timeline: Timeline { network.allows(timeline) }

  // Narrowing loses no possible day, and only cited facts are left out of it.
  claim every timeline: Timeline {
    if network.allows_except(result.in_doubt, timeline) { are_within(result.spans, timeline.days) }
  }

  claim every fact in result.in_doubt {
    any facts in result.conflicts { facts.has(fact) }
  }

  var conflicts = List<List<Fact>>(), in_doubt = Set<Fact>(), may_have_loops = true
  loop {
    rest = without(network, in_doubt)
    findings = search_loops_first(rest, edit may_have_loops)
    if findings.conflicts.is_empty() {
      if not meets_every_fact(rest, findings.days) { panic("the search missed a conflict") }
      return Solution { conflicts, in_doubt, spans: narrow(rest) }
    }

    for facts in findings.conflicts {
      invariant every found in conflicts {
        network.really_conflict(found) and network.are_all_needed(found)
      }

      invariant every fact in in_doubt {
        any found in conflicts { found.has(fact) }
      }

      if not is_minimal_conflict(network, facts) { panic("the search found a false conflict") }
      in_doubt.extend(suspects(facts))
      conflicts.push(facts)
    }
  }
}
