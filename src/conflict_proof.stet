// Why a ring of steps that adds up to more than nothing is a minimal conflict.
part of conflict

spec fn total(steps: [Step]) -> Int { steps.sum(step => step.days) }

spec fn is_impossible_ring(steps: [Step]) -> Bool {
  steps.size > 0
    and total(steps) > 0
    and steps[steps.size - 1].to == steps[0].from
    and (every i in 1..steps.size { steps[i - 1].to == steps[i].from })
    and every j in 0..steps.size {
      every i in 0..j { steps[i].from != steps[j].from }
    }
}

spec fn are_steps_of(network: Network, facts: [Fact], steps: [Step]) -> Bool {
  steps.size == facts.size
    and every i in 0..facts.size { step_of(network, facts[i], i == 0) == steps[i] }
}

spec fn day_of(point: Int, timeline: Timeline) -> Int { timeline.days.get(point) else 0 }

spec fn length(step: Step, timeline: Timeline) -> Int {
  day_of(step.to, timeline) - day_of(step.from, timeline)
}

proof fn ring_is_impossible(network: Network, facts: [Fact], steps: [Step], timeline: Timeline) {
  require are_steps_of(network, facts, steps), is_impossible_ring(steps)
  claim not every fact in facts { network.holds(fact, timeline) }

  if every fact in facts { network.holds(fact, timeline) } {
    prove every i in 0..steps.size { length(steps[i], timeline) >= steps[i].days }
    prove every n in 1..steps.size + 1 {
      day_of(steps[n - 1].to, timeline) - day_of(steps[0].from, timeline) >= total(steps[..n])
    }
  }
}

// Counts forward from the ring's start as far as the dropped step, and backward for the rest.
spec fn tight_day(steps: [Step], dropped: Int, at: Int) -> Int {
  total(steps.first_items(at)) - if at > dropped { total(steps) } else { 0 }
}

// Makes every step but the dropped one exactly as long as it has to be.
spec fn tight_timeline(network: Network, steps: [Step], dropped: Int) -> Timeline {
  days = range_list(0, network.dates.size).map(event => {
    tight_day(steps, dropped, steps.find_where(step => step.from == event) else 0)
  })

  Timeline { days }
}

proof fn rest_is_possible(network: Network, facts: [Fact], steps: [Step], dropped: Int) {
  require are_steps_of(network, facts, steps), is_impossible_ring(steps), 0 <= dropped < facts.size
  claim network.hold_without(facts, dropped, tight_timeline(network, steps, dropped))

  timeline = tight_timeline(network, steps, dropped)
  prove every i in 0..steps.size {
    day_of(steps[i].from, timeline) == tight_day(steps, dropped, i)
  }

  prove every i in 0..steps.size { i == dropped or length(steps[i], timeline) == steps[i].days }
}

proof fn ring_is_minimal_conflict(network: Network, facts: [Fact], steps: [Step]) {
  require are_steps_of(network, facts, steps), is_impossible_ring(steps)
  claim network.really_conflict(facts) and network.are_all_needed(facts)

  prove every timeline: Timeline {
    not every fact in facts { network.holds(fact, timeline) }
  } by {
    ring_is_impossible(network, facts, steps, timeline)
  }

  prove every dropped in 0..facts.size {
    network.hold_without(facts, dropped, tight_timeline(network, steps, dropped))
  } by {
    rest_is_possible(network, facts, steps, dropped)
  }
}
