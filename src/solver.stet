// Finds a network's conflicts, and narrows its dates by the facts that aren't in doubt.
import ./chronology { Chronology }
import ./conflict { is_minimal_conflict }
import ./narrow { narrow }
import ./network { Fact, Gap, Network, Timeline, are_within }
import ./search { Findings, search }
import ./span { Span }

part solver_meaning

// The conflicts that have been found, and the facts that they put in doubt. The conflicts that cite
// ages come last.
pub data Doubts { conflicts: List<List<Fact>> = [], facts: Set<Fact> = Set() }

// `spans` rests on the facts that aren't in doubt.
pub data Solution { doubts: Doubts, spans: List<Span> }

// A conflict between two dates casts doubt on those dates. One that has no dates in it can only be
// the fault of its gaps.
fn suspects(facts: [Fact]) -> List<Fact> {
  claim every fact in result { facts.has(fact) }

  dates = facts.filter(fact => fact is :date(_))
  if dates.is_empty() { copy facts } else { dates }
}

// Puts a fact that's always true in place of each of these, so the others keep their positions.
fn without(network: Network, facts: Set<Fact>) -> Network {
  claim every timeline: Timeline {
    if network.allows_except(facts, timeline) { result.allows(timeline) }
  }

  claim if facts.is_empty() { result == network }

  Network {
    dates: List.filled_by(network.dates.size, event => {
      if facts.has(:date(event)) { Span {} } else { network.dates[event] }
    }),
    gaps: List.filled_by(network.gaps.size, at => {
      gap = network.gaps[at]
      if facts.has(:gap(at)) { Gap { from: gap.from, to: gap.from, days: 0 } } else { gap }
    }),
  }
}

// Loops come first, so that no date is blamed for a loop that would be impossible without it.
fn search_loops_first(edit network: Network, edit may_have_loops: Bool) -> Findings {
  claim network == old network

  if may_have_loops {
    // Setting the dates aside saves copying the gaps.
    dates = replace(edit network.dates, List.filled(network.dates.size, Span {}))
    findings = search(network)
    network.dates = dates
    if not findings.conflicts.is_empty() { return findings }
    may_have_loops = false
  }

  search(network)
}

fn meets_every_fact(network: Network, days: [Int]) -> Bool {
  claim if result { network.allows(Timeline { days }) }

  days.size == network.dates.size
    and (every event in 0..days.size { network.dates[event].has(days[event]) })
    and network.gaps.all(gap => days[gap.to] - days[gap.from] >= gap.days)
}

// Returns some conflicts among the facts that aren't in doubt, or none if those can all be true.
// The search's answers are checked here, on every call, and a wrong one is never returned.
fn find_conflicts(
  network: Network,
  in_doubt: Set<Fact>,
  edit may_have_loops: Bool,
) -> List<List<Fact>> {
  claim are_minimal(network, result)
  claim if result.is_empty() and in_doubt.is_empty() {
    any timeline: Timeline { network.allows(timeline) }
  }

  var rest = without(network, in_doubt)
  findings = search_loops_first(edit rest, edit may_have_loops)
  if findings.conflicts.is_empty() and not meets_every_fact(rest, findings.days) {
    panic("the search missed a conflict")
  }

  for facts in findings.conflicts {
    if not is_minimal_conflict(network, facts) { panic("the search found a false conflict") }
  }

  findings.conflicts
}

// The network has no ages in it.
fn check_dates(network: Network) -> Doubts {
  claim are_minimal(network, result.conflicts)
  claim if result.conflicts.is_empty() {
    any timeline: Timeline { network.allows(timeline) }
  }

  claim every timeline: Timeline {
    if network.allows(timeline) { result.conflicts.is_empty() and result.facts.is_empty() }
  }

  claim every fact in result.facts {
    any facts in result.conflicts { facts.has(fact) }
  }

  var doubts = Doubts {}, may_have_loops = true
  loop {
    found = find_conflicts(network, doubts.facts, edit may_have_loops)
    if found.is_empty() { return doubts }
    for facts in found {
      invariant every fact in doubts.facts {
        any cited in doubts.conflicts { cited.has(fact) }
      }

      doubts.facts.extend(suspects(facts))
      doubts.conflicts.push(facts)
    }
  }
}

// Returns all that the AGE lines which these conflicts cite say.
fn suspect_ages(built: Chronology, conflicts: [List<Fact>]) -> List<Fact> {
  claim every facts in conflicts { cites_an_age(built, facts) }
  claim every fact in result {
    built.age_line(fact) is some(line) and any facts in conflicts {
      any other in facts { built.age_line(other) == line }
    }
  }

  var cited = Set<Size>()
  for facts in conflicts {
    invariant every line in cited {
      any earlier in conflicts {
        any fact in earlier { built.age_line(fact) == line }
      }
    }

    lines = facts.filter_map(fact => built.age_line(fact))
    if lines.is_empty() { panic("what isn't in doubt is compatible without the ages") }
    cited.extend(lines)
  }

  var facts = List<Fact>()
  for at in 0..built.network.gaps.size {
    if built.age_line(:gap(at)) is some(line) and cited.has(line) { facts.push(:gap(at)) }
  }

  facts
}

// A date is trusted more than an age, so the ages are added only once the dates are settled.
fn check_dates_then_ages(built: Chronology) -> Doubts {
  claim are_minimal(built.network, result.conflicts)
  claim if result.conflicts.is_empty() {
    any timeline: Timeline { built.network.allows(timeline) }
  }

  claim are_cited(result.facts, result.conflicts, built)
  claim result.only_add_ages_to(check_dates(built.without_ages()), built)

  claim every timeline: Timeline {
    if built.without_ages().allows(timeline) { result.only_add_ages_to(Doubts {}, built) }
  }

  if not built.has_ages() { return check_dates(built.network) }
  var doubts = check_dates(built.without_ages()), may_have_loops = true
  loop {
    found = find_conflicts(built.network, doubts.facts, edit may_have_loops)
    if found.is_empty() { return doubts }
    doubts.facts.extend(suspect_ages(built, found))
    doubts.conflicts.append(found)
  }
}

pub fn solve(built: Chronology) -> Solution {
  claim every facts in result.doubts.conflicts {
    built.network.really_conflict(facts) and built.network.are_all_needed(facts)
  }

  // What could be true is never called impossible, and what's impossible never passes.
  claim result.doubts.conflicts.is_empty()
    == any timeline: Timeline { built.network.allows(timeline) }

  // Narrowing loses no possible day, and only cited facts are left out of it.
  claim every timeline: Timeline {
    if built.network.allows_except(result.doubts.facts, timeline) {
      are_within(result.spans, timeline.days)
    }
  }

  claim are_cited(result.doubts.facts, result.doubts.conflicts, built)

  // Ages never put a date in doubt, or hide a conflict that the network has without them.
  claim result.doubts.only_add_ages_to(check_dates(built.without_ages()), built)

  // If the rest could be true, ages that are wrong put nothing but ages in doubt.
  claim every timeline: Timeline {
    if built.without_ages().allows(timeline) { result.doubts.blame_only_ages(built) }
  }

  doubts = check_dates_then_ages(built)
  spans = narrow(without(built.network, doubts.facts))
  Solution { doubts, spans }
}
