// The rules as README.md gives them, said of a day for each event and not of gaps.
part of chronology

// People count an age by their birthdays. The program turns it into days, with two weeks to spare.
type Counting = by_birthdays | in_days

// Asks whether a tree's events could have happened on these days.
spec data Judge { tree: Tree, limits: Limits, counting: Counting, days: List<Int> }

spec fn day_of(event: Size, days: [Int]) -> Int { days.get(event) else 0 }

spec fn Judge.day(self, event: Size) -> Int { day_of(event, @days) }
spec fn Judge.born(self, person: Size) -> Int { @day(@tree.people.get(person)?.birth else 0) }
spec fn Judge.died(self, person: Size) -> Int { @day(@tree.people.get(person)?.death else 0) }
spec fn Judge.timing(self, event: Size) -> Timing? { @tree.events.get(event)?.kind.timing }

spec fn Judge.is_at_least(self, age: Years, born: Int, day: Int) -> Bool {
  match @counting {
    :by_birthdays => could_be_at_least(age, born, day)
    :in_days => day - born >= fewest_days_at_age(age)
  }
}

spec fn Judge.is_at_most(self, age: Years, born: Int, day: Int) -> Bool {
  match @counting {
    :by_birthdays => could_be_at_most(age, born, day)
    :in_days => day - born <= most_days_at_age(age)
  }
}

spec fn Judge.allows_event(self, person: Person, event: Size) -> Bool {
  match @timing(event) {
    some(:in_life) => @day(person.birth) <= @day(event) <= @day(person.death)
    some(:after_death) => @day(person.death) <= @day(event)
    else => true
  }
}

spec fn Judge.allows_life(self, person: Person) -> Bool {
  opaque
  @day(person.birth) <= @day(person.death)
    and @is_at_most(@limits.max_age, @day(person.birth), @day(person.death))
    and every event in person.events { @allows_event(person, event) }
}

spec fn Judge.allows_parent(self, parent: Partner, child: Child) -> Bool {
  opaque
  (born, died, birth) = (@born(parent.person), @died(parent.person), @born(child.person))
  born < birth and @is_at_least(@limits.min_parent_age, born, birth) and match parent.role {
    :mother => @is_at_most(@limits.max_mother_age, born, birth) and birth <= died
    :father => @is_at_most(@limits.max_father_age, born, birth) and birth <= died + 300
  }
}

// The event is a marriage or a divorce.
spec fn Judge.allows_spouse(self, partner: Partner, event: Size) -> Bool {
  @is_at_least(@limits.min_marriage_age, @born(partner.person), @day(event))
    and @day(event) <= @died(partner.person)
}

spec fn Judge.allows_partner(self, partner: Partner, family: Family) -> Bool {
  opaque
  (every event in family.events { @allows_spouse(partner, event) })
    and every child in partner.children { @allows_parent(partner, child) }
}

spec fn Judge.allows_divorces(self, family: Family) -> Bool {
  opaque
  marriages = family.events.filter(event => @timing(event) == :marriage)
  marriages.size != 1 or every event in family.events { @day(marriages[0]) <= @day(event) }
}

spec fn Judge.allows_family(self, family: Family) -> Bool {
  opaque
  (every partner in family.partners { @allows_partner(partner, family) })
    and @allows_divorces(family)
}

spec fn Judge.allows_all(self) -> Bool {
  opaque
  (every person in @tree.people { @allows_life(person) })
    and every family in @tree.families { @allows_family(family) }
}

// At a burial, a cremation or a probate, an age is the age at death.
spec fn event_of_age(tree: Tree, stated: AgeLine) -> Size {
  match tree.events.get(stated.event)?.kind {
    some(:burial | :cremation | :probate) => tree.people.get(stated.person)?.death else 0
    else => stated.event
  }
}

// Whether an age is given at a burial or a cremation, and the death has no DATE line.
spec fn is_taken_as_prompt(tree: Tree, stated: AgeLine) -> Bool {
  tree.events.get(stated.event)?.kind is some(:burial | :cremation)
    and tree.events.get(event_of_age(tree, stated))?.dates.size == 0
}

spec fn Judge.allows_age(self, stated: AgeLine) -> Bool {
  opaque
  (born, day) = (@born(stated.person), @day(event_of_age(@tree, stated)))
  is_that_age = match @counting {
    :by_birthdays => stated.age.could_be(born, day)
    :in_days => stated.age.allows(@limits.age_slack, day - born)
  }

  is_that_age and (not is_taken_as_prompt(@tree, stated) or @day(stated.event) <= day + 365)
}

spec fn Judge.allows_ages(self) -> Bool {
  opaque
  every stated in @tree.ages { @allows_age(stated) }
}

// The events are within the spans of their dates, and every rule is met with ages in days. The
// ages that records give aren't part of this, or of `could_be_true`.
pub spec fn is_plausible(tree: Tree, limits: Limits, timeline: Timeline) -> Bool {
  opaque
  tree.allows_dates(timeline.days)
    and Judge { tree, limits, counting: :in_days, days: timeline.days }.allows_all()
}

// What could really have happened: each date means what it says, and ages go by birthdays.
pub spec fn could_be_true(
  tree: Tree,
  style: DateStyle,
  limits: Limits,
  timeline: Timeline,
) -> Bool {
  opaque
  tree.is_true_of(timeline.days, style)
    and Judge { tree, limits, counting: :by_birthdays, days: timeline.days }.allows_all()
}

// Each age that's used fits, once it's turned into days and given its slack.
pub spec fn has_plausible_ages(tree: Tree, limits: Limits, timeline: Timeline) -> Bool {
  opaque
  Judge { tree, limits, counting: :in_days, days: timeline.days }.allows_ages()
}

// Each age that's used is true by the calendar, and any burial that's taken to be prompt was.
pub spec fn has_true_ages(tree: Tree, limits: Limits, timeline: Timeline) -> Bool {
  opaque
  Judge { tree, limits, counting: :by_birthdays, days: timeline.days }.allows_ages()
}

spec fn is_birth_of(tree: Tree, person: Size, event: Size) -> Bool {
  tree.people.get(person)?.birth == event
}

spec fn is_death_of(tree: Tree, person: Size, event: Size) -> Bool {
  tree.people.get(person)?.death == event
}

// Whether a gap is just what a reason's sentence says about this parent and child.
spec fn Reason.is_about(
  self,
  gap: Gap,
  tree: Tree,
  limits: Limits,
  parent: Partner,
  child: Child,
) -> Bool {
  @line == child.line and match @rule {
    :old_enough_parent(role) => role == parent.role
      and is_birth_of(tree, parent.person, gap.from)
      and is_birth_of(tree, child.person, gap.to)
      and gap.days == max(fewest_days_at_age(limits.min_parent_age), 1)
    :young_enough_parent(role) => role == parent.role
      and is_birth_of(tree, child.person, gap.from)
      and is_birth_of(tree, parent.person, gap.to)
      and gap.days == -most_days_at_age(limits.max_parent_age(role))
    :living_parent(role) => role == parent.role
      and is_birth_of(tree, child.person, gap.from)
      and is_death_of(tree, parent.person, gap.to)
      and gap.days == -posthumous_days(role)
    :in_order | :lifespan | :old_enough_to_marry | :stated_age(_) | :prompt_burial => false
  }
}

// Whether a gap is one end of this age.
spec fn Reason.gives_age(self, gap: Gap, tree: Tree, limits: Limits, stated: AgeLine) -> Bool {
  (span, event) = (stated.age.span(limits.age_slack), event_of_age(tree, stated))
  @line == stated.line
    and ((is_birth_of(tree, stated.person, gap.from)
        and gap.to == event
        and span.earliest == gap.days)
      or (is_birth_of(tree, stated.person, gap.to)
        and gap.from == event
        and span.latest is some(days)
        and gap.days == -days))
}

// Whether a gap has the length that its reason gives, between the events that its sentence is
// about.
spec fn Reason.explains(self, gap: Gap, tree: Tree, limits: Limits) -> Bool {
  opaque
  match @rule {
    :in_order => gap.days == 0
    :lifespan => gap.days == -most_days_at_age(limits.max_age)
      and any person in tree.people { gap.from == person.death and gap.to == person.birth }
    :old_enough_to_marry => gap.days == fewest_days_at_age(limits.min_marriage_age)
      and any family in tree.families {
        family.events.has(gap.to) and any partner in family.partners {
          @line == partner.line and is_birth_of(tree, partner.person, gap.from)
        }
      }
    :old_enough_parent(_)
      | :young_enough_parent(_)
      | :living_parent(_) => any family in tree.families {
        any parent in family.partners {
          any child in parent.children { @is_about(gap, tree, limits, parent, child) }
        }
      }
    :stated_age(at) => tree.ages.get(at) is some(stated) and @gives_age(gap, tree, limits, stated)
    :prompt_burial => gap.days == -365 and any stated in tree.ages {
      @line == stated.line
        and is_taken_as_prompt(tree, stated)
        and gap.from == stated.event
        and is_death_of(tree, stated.person, gap.to)
    }
  }
}

pub spec fn each_explains(reasons: [Reason], gaps: [Gap], tree: Tree, limits: Limits) -> Bool {
  reasons.size == gaps.size and every at, gap in gaps { reasons[at].explains(gap, tree, limits) }
}

// Each span has just the days that its event's dates allow.
pub spec fn are_dates_of(spans: [Span], tree: Tree) -> Bool {
  spans.size == tree.events.size and every at, event in tree.events {
    every day: Day { is_within(spans[at], day.number) == event.allows(day.number) }
  }
}
