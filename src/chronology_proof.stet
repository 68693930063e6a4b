// Why the gaps rule out no life that meets the limits.
part of chronology

spec fn all_fit(gaps: [Gap], days: [Int]) -> Bool {
  opaque
  every gap in gaps { day_of(gap.to, days) - day_of(gap.from, days) >= gap.days }
}

spec fn Builder.judge(self, timeline: Timeline) -> Judge {
  Judge { tree: @tree, limits: @limits, ages: :in_days, days: timeline.days }
}

// Whatever meets the limits by birthdays also meets them in days.
pub proof fn days_allow_for_birthdays(tree: Tree, limits: Limits, timeline: Timeline) {
  require is_plausible(tree, limits, :by_birthdays, timeline)
  claim is_plausible(tree, limits, :in_days, timeline)

  strict = Judge { tree, limits, ages: :by_birthdays, days: timeline.days }
  loose = Judge { ..strict, ages: :in_days }
  prove every person in tree.people { loose.allows_life(person) }
  prove every family in tree.families {
    every partner in family.partners {
      every child in family.children { loose.allows_parent(partner, child) }
    }
  }

  prove every family in tree.families {
    every partner in family.partners { loose.allows_partner(partner, family) }
  }

  prove every family in tree.families { loose.allows_family(family) }
}
