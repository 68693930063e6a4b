// Terms for the builder's claims, and why its gaps rule out no life that meets the limits.
part of chronology

spec fn all_fit(gaps: [Gap], days: [Int]) -> Bool {
  opaque
  every gap in gaps { day_of(gap.to, days) - day_of(gap.from, days) >= gap.days }
}

spec fn Builder.fits(self, timeline: Timeline) -> Bool { all_fit(@gaps, timeline.days) }

spec fn Builder.has_no_ages(self) -> Bool {
  every reason in @reasons { not reason.is_from_age() }
}

spec fn Builder.has_only_ages(self) -> Bool {
  every reason in @reasons { reason.is_from_age() }
}

spec fn Builder.may_add(self, gap: Gap, reason: Reason) -> Bool {
  reason.explains(gap, @tree, @limits)
}

spec fn Judge.days_from(self, first: Size, second: Size) -> Int { @day(second) - @day(first) }

spec fn Builder.judge(self, timeline: Timeline) -> Judge {
  Judge { tree: @tree, limits: @limits, counting: :in_days, days: timeline.days }
}

pub proof fn what_could_be_true_is_plausible(
  tree: Tree,
  style: DateStyle,
  limits: Limits,
  timeline: Timeline,
) {
  require keep_every_day(tree.events, style), could_be_true(tree, style, limits, timeline)
  claim is_plausible(tree, limits, timeline)

  true_days_are_allowed(tree, timeline.days, style)
  strict = Judge { tree, limits, counting: :by_birthdays, days: timeline.days }
  loose = Judge { ..strict, counting: :in_days }
  prove every person in tree.people { loose.allows_life(person) }
  prove every family in tree.families {
    every partner in family.partners {
      every child in partner.children { loose.allows_parent(partner, child) }
    }
  }

  prove every family in tree.families {
    every partner in family.partners { loose.allows_partner(partner, family) }
  }

  prove every family in tree.families { loose.allows_family(family) }
}

pub proof fn true_ages_are_plausible(tree: Tree, limits: Limits, timeline: Timeline) {
  require has_true_ages(tree, limits, timeline)
  claim has_plausible_ages(tree, limits, timeline)

  loose = Judge { tree, limits, counting: :in_days, days: timeline.days }
  prove every stated in tree.ages { loose.allows_age(stated) } by {
    (born, day) = (loose.born(stated.person), loose.day(event_of_age(tree, stated)))
    a_true_age_is_allowed(stated.age, limits.age_slack, born, day)
  }
}
