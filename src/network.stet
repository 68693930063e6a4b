// A chronology as plain facts about numbered events, and what it means for those to be true.
import ./span { Span }

// Event `to` is at least `days` after event `from`. If `days` is negative, `to` may come that much
// before `from`, but no more.
pub data Gap { from: Size, to: Size, days: Int }

// Each event has a date, though it may be open at both ends.
pub data Network { dates: List<Span>, gaps: List<Gap> }
  where every gap in gaps { gap.from < dates.size and gap.to < dates.size }

// The date of an event, or a gap, by its position in the network.
pub type Fact = date(Size) | gap(Size)

// One way that things could have gone, with a day for each event.
pub spec data Timeline { days: List<Int> }

// Any day that a timeline could have. `every day: Int` would stop at 64 bits.
pub spec data Day { number: Int }

pub spec fn is_within(span: Span, day: Int) -> Bool {
  (span.earliest else day) <= day <= (span.latest else day)
}

pub spec fn is_met(gap: Gap, days: [Int]) -> Bool {
  gap.from < days.size and gap.to < days.size and days[gap.to] - days[gap.from] >= gap.days
}

pub spec fn Network.has(self, fact: Fact) -> Bool {
  match fact {
    :date(event) => event < @dates.size
    :gap(at) => at < @gaps.size
  }
}

pub spec fn Network.holds(self, fact: Fact, timeline: Timeline) -> Bool {
  timeline.days.size == @dates.size and match fact {
    :date(event) => event < @dates.size and is_within(@dates[event], timeline.days[event])
    :gap(at) => at < @gaps.size and is_met(@gaps[at], timeline.days)
  }
}

// These are facts of the network, and no timeline makes all of them true.
pub spec fn Network.really_conflict(self, facts: [Fact]) -> Bool {
  (every fact in facts { @has(fact) }) and every timeline: Timeline {
    not every fact in facts { @holds(fact, timeline) }
  }
}

pub spec fn Network.hold_without(self, facts: [Fact], dropped: Int, timeline: Timeline) -> Bool {
  every i in 0..facts.size { i == dropped or @holds(facts[i], timeline) }
}

// Whichever fact is dropped, some timeline makes the rest true.
pub spec fn Network.are_all_needed(self, facts: [Fact]) -> Bool {
  every dropped in 0..facts.size {
    any timeline: Timeline { @hold_without(facts, dropped, timeline) }
  }
}

pub spec fn are_within(spans: [Span], days: [Int]) -> Bool {
  days.size == spans.size and every event in 0..spans.size { is_within(spans[event], days[event]) }
}

// The timeline makes every fact true.
pub spec fn Network.allows(self, timeline: Timeline) -> Bool {
  are_within(@dates, timeline.days) and every gap in @gaps { is_met(gap, timeline.days) }
}

// The timeline makes every fact true, apart from these.
pub spec fn Network.allows_except(self, excused: Set<Fact>, timeline: Timeline) -> Bool {
  timeline.days.size == @dates.size and every fact: Fact {
    if @has(fact) and not excused.has(fact) { @holds(fact, timeline) }
  }
}

// These spans leave out no day on which an event could have happened.
pub spec fn Network.is_covered_by(self, spans: [Span]) -> Bool {
  every timeline: Timeline {
    if @allows(timeline) { are_within(spans, timeline.days) }
  }
}
