// Terms for the solver's claims.
part of solver

spec fn are_minimal(network: Network, conflicts: [List<Fact>]) -> Bool {
  every facts in conflicts {
    network.really_conflict(facts) and network.are_all_needed(facts)
  }
}

// Each fact in doubt is cited, or comes from the same AGE line as one that is.
spec fn are_cited(in_doubt: Set<Fact>, conflicts: [List<Fact>], built: Chronology) -> Bool {
  every fact in in_doubt {
    any facts in conflicts {
      facts.has(fact)
        or (built.age_line(fact) is some(line)
          and any other in facts { built.age_line(other) == line })
    }
  }
}

spec fn cites_an_age(built: Chronology, facts: [Fact]) -> Bool {
  any fact in facts { built.age_line(fact) is not none }
}

// These begin with the conflicts that were found without the ages, and every later one cites an
// age. Apart from ages, the same facts are in doubt.
spec fn Doubts.only_add_ages_to(self, dated: Doubts, built: Chronology) -> Bool {
  @conflicts.size >= dated.conflicts.size
    and @conflicts[..dated.conflicts.size] == dated.conflicts
    and (every facts in @conflicts[dated.conflicts.size..] { cites_an_age(built, facts) })
    and every fact: Fact {
      built.age_line(fact) is not none or @facts.has(fact) == dated.facts.has(fact)
    }
}

// Every conflict cites an age, and nothing else is in doubt.
pub spec fn Doubts.blame_only_ages(self, built: Chronology) -> Bool {
  @only_add_ages_to(Doubts {}, built)
}
