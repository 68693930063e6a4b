// The rules of chronology, which turn a tree into a network of dates and gaps.
import ./age { a_true_age_is_allowed }
import ./calendar {
  Years, could_be_at_least, could_be_at_most, fewest_days_at_age, most_days_at_age,
}
import ./date_value { DateStyle }
import ./network { Day, Fact, Gap, Network, Timeline, are_within, is_within }
import ./slack { Slack }
import ./span { Span }
import ./tree {
  AgeLine, Child, Family, Partner, Person, Role, Timing, Tree, keep_every_day,
  true_days_are_allowed,
}

part chronology_meaning, chronology_proof

// The ages are whole years, so a mother who's "at most 60" may be 60 and 11 months.
pub data Limits {
  min_parent_age: Years = 12,
  max_mother_age: Years = 60,
  max_father_age: Years = 95,
  min_marriage_age: Years = 12,
  max_age: Years = 122,
  age_slack: Slack = Slack.of_years(2),  // This is how far off a record's age in years may be.
}

pub fn Limits.max_parent_age(self, role: Role) -> Years {
  match role {
    :mother => @max_mother_age
    :father => @max_father_age
  }
}

// How many days after a parent's death a child may be born.
pub table posthumous_days(role: Role) -> Int {
  :mother => 0
  :father => 300
}

// A burial or a cremation that gives an age is taken to be this soon after an undated death.
pub const prompt_burial_days = 365

pub type Rule =
  | in_order
  | lifespan
  | old_enough_to_marry
  | old_enough_parent(Role)
  | young_enough_parent(Role)
  | living_parent(Role)
  | stated_age(Size)  // This has the age's position in the tree.
  | prompt_burial

// Why a gap has to hold, and the line of the file that makes the rule apply.
pub data Reason { rule: Rule, line: Size }

fn Reason.is_from_age(self) -> Bool { @rule is :stated_age(_) | :prompt_burial }

// The network's events are the tree's, and each gap has the reason at its position.
pub data Chronology { network: Network, reasons: List<Reason> }

// Returns the AGE line that a fact comes from, if it comes from one.
pub fn Chronology.age_line(self, fact: Fact) -> Size? {
  :gap(at) = fact else return none
  reason = try @reasons.get(at)
  if reason.is_from_age() { reason.line } else { none }
}

pub fn Chronology.has_ages(self) -> Bool { @reasons.any(reason => reason.is_from_age()) }

// `apply_rules` puts the gaps that ages make last, so every other fact keeps its position here.
pub fn Chronology.without_ages(self) -> Network {
  first_age = @reasons.find_where(reason => reason.is_from_age()) else return @network
  Network { dates: @network.dates, gaps: @network.gaps[..first_age] }
}

// Each method claims that its new gaps ask of a timeline just what its part of the rules does.
type Builder { tree: read Tree, limits: Limits, gaps: List<Gap> = [], reasons: List<Reason> = [] }
  claim each_explains(@reasons, @gaps, @tree, @limits)

fn Builder.at_least(edit self, days: Int, first: Size, second: Size, rule: Rule, line: Size) {
  proved require @may_add(Gap { from: first, to: second, days }, Reason { rule, line })
  claim every timeline: Timeline {
    @fits(timeline) == (old @fits(timeline) and @judge(timeline).days_from(first, second) >= days)
  }

  @gaps.push(Gap { from: first, to: second, days })
  @reasons.push(Reason { rule, line })
}

fn Builder.at_most(edit self, days: Int, first: Size, second: Size, rule: Rule, line: Size) {
  proved require @may_add(Gap { from: second, to: first, days: -days }, Reason { rule, line })

  @at_least(-days, second, first, rule, line)
}

// Two events may be on the same day.
fn Builder.in_order(edit self, first: Size, second: Size, line: Size) {
  @at_least(0, first, second, :in_order, line)
}

fn Builder.add_person(edit self, person: Person) {
  proved require @tree.people.has(person)
  claim every timeline: Timeline {
    @fits(timeline) == (old @fits(timeline) and @judge(timeline).allows_life(person))
  }

  record_line = @tree.events[person.birth].line
  @in_order(person.birth, person.death, record_line)
  @at_most(most_days_at_age(@limits.max_age), person.birth, person.death, :lifespan, record_line)
  spec before = self
  for at, event in person.events {
    invariant every timeline: Timeline {
      @fits(timeline)
        == (before.fits(timeline)
          and every done in person.events[..at] { @judge(timeline).allows_event(person, done) })
    }

    line = @tree.events[event].line
    match @tree.events[event].kind.timing {
      :in_life => {
        @in_order(person.birth, event, line)
        @in_order(event, person.death, line)
      }
      :after_death => @in_order(person.death, event, line)
      :birth | :death | :marriage | :divorce => {}
    }
  }
}

fn Builder.add_parent(edit self, partner: Partner, child: Child) {
  proved require any family in @tree.families {
    family.partners.has(partner) and partner.children.has(child)
  }

  claim every timeline: Timeline {
    @fits(timeline) == (old @fits(timeline) and @judge(timeline).allows_parent(partner, child))
  }

  parent = @tree.people[partner.person]
  (born, role, line) = (@tree.people[child.person].birth, partner.role, child.line)

  // Even with no limit, a parent is older, so that nobody can be their own ancestor.
  youngest = max(fewest_days_at_age(@limits.min_parent_age), 1)
  oldest = most_days_at_age(@limits.max_parent_age(role))
  @at_least(youngest, parent.birth, born, :old_enough_parent(role), line)
  @at_most(oldest, parent.birth, born, :young_enough_parent(role), line)
  @at_most(posthumous_days(role), parent.death, born, :living_parent(role), line)
}

fn Builder.add_partner(edit self, partner: Partner, family: Family) {
  proved require @tree.families.has(family) and family.partners.has(partner)
  claim every timeline: Timeline {
    @fits(timeline) == (old @fits(timeline) and @judge(timeline).allows_partner(partner, family))
  }

  person = @tree.people[partner.person]
  for at, event in family.events {
    invariant every timeline: Timeline {
      @fits(timeline)
        == (old @fits(timeline)
          and every done in family.events[..at] { @judge(timeline).allows_spouse(partner, done) })
    }

    youngest = fewest_days_at_age(@limits.min_marriage_age)
    @at_least(youngest, person.birth, event, :old_enough_to_marry, partner.line)
    @in_order(event, person.death, partner.line)
  }

  spec before = self
  for at, child in partner.children {
    invariant every timeline: Timeline {
      @fits(timeline)
        == (before.fits(timeline) and every done in partner.children[..at] {
          @judge(timeline).allows_parent(partner, done)
        })
    }

    @add_parent(partner, child)
  }
}

// If a couple married more than once, a divorce may come before any but the first.
fn Builder.add_divorces(edit self, family: Family) {
  claim every timeline: Timeline {
    @fits(timeline) == (old @fits(timeline) and @judge(timeline).allows_divorces(family))
  }

  [marriage] = family.events.filter(event => @tree.events[event].kind is :marriage) else return
  for at, event in family.events {
    invariant every timeline: Timeline {
      @fits(timeline)
        == (old @fits(timeline)
          and every done in family.events[..at] { @judge(timeline).days_from(marriage, done) >= 0 })
    }

    if event != marriage { @in_order(marriage, event, @tree.events[event].line) }
  }
}

fn Builder.add_family(edit self, family: Family) {
  proved require @tree.families.has(family)
  claim every timeline: Timeline {
    @fits(timeline) == (old @fits(timeline) and @judge(timeline).allows_family(family))
  }

  for at, partner in family.partners {
    invariant every timeline: Timeline {
      @fits(timeline)
        == (old @fits(timeline)
          and every done in family.partners[..at] { @judge(timeline).allows_partner(done, family) })
    }

    @add_partner(partner, family)
  }

  @add_divorces(family)
}

fn Builder.add_tree(edit self) {
  claim if old @has_no_ages() { @has_no_ages() }
  claim every timeline: Timeline {
    @fits(timeline) == (old @fits(timeline) and @judge(timeline).allows_all())
  }

  for at, person in @tree.people {
    invariant every timeline: Timeline {
      @fits(timeline)
        == (old @fits(timeline)
          and every done in @tree.people[..at] { @judge(timeline).allows_life(done) })
    }

    @add_person(person)
  }

  spec before = self
  for at, family in @tree.families {
    invariant every timeline: Timeline {
      @fits(timeline)
        == (before.fits(timeline)
          and every done in @tree.families[..at] { @judge(timeline).allows_family(done) })
    }

    @add_family(family)
  }
}

fn Builder.add_age(edit self, at: Size) {
  claim every timeline: Timeline {
    @fits(timeline) == (old @fits(timeline) and @judge(timeline).allows_age(@tree.ages[at]))
  }

  stated = @tree.ages[at]
  (person, event, line) = (@tree.people[stated.person], @tree.aged_at(stated), stated.line)
  span = stated.age.span(@limits.age_slack)
  if span.earliest is some(days) { @at_least(days, person.birth, event, :stated_age(at), line) }
  if span.latest is some(days) { @at_most(days, person.birth, event, :stated_age(at), line) }

  is_burial = @tree.events[stated.event].kind is :burial | :cremation
  if is_burial and @tree.events[person.death].dates.is_empty() {
    @at_most(prompt_burial_days, person.death, stated.event, :prompt_burial, line)
  }
}

fn Builder.add_ages(edit self) {
  claim if old @has_only_ages() { @has_only_ages() }
  claim every timeline: Timeline {
    @fits(timeline) == (old @fits(timeline) and @judge(timeline).allows_ages())
  }

  for at in 0..@tree.ages.size {
    invariant every timeline: Timeline {
      @fits(timeline)
        == (old @fits(timeline)
          and every done in @tree.ages[..at] { @judge(timeline).allows_age(done) })
    }

    @add_age(at)
  }
}

fn spans_of(tree: Tree) -> List<Span> {
  claim every timeline: Timeline {
    are_within(result, timeline.days) == tree.allows_dates(timeline.days)
  }

  claim are_dates_of(result, tree)

  tree.events.map(event => event.span())
}

pub fn apply_rules(tree: Tree, limits: Limits) -> Chronology {
  claim every timeline: Timeline {
    result.network.allows(timeline)
      == (is_plausible(tree, limits, timeline) and has_plausible_ages(tree, limits, timeline))
  }

  claim every timeline: Timeline {
    result.without_ages().allows(timeline) == is_plausible(tree, limits, timeline)
  }

  // The claims above say little of a tree that's impossible, so these say what each fact is.
  claim are_dates_of(result.network.dates, tree)
  claim each_explains(result.reasons, result.network.gaps, tree, limits)

  var rules = Builder { tree, limits }, ages = Builder { tree, limits }
  rules.add_tree()
  ages.add_ages()
  Chronology {
    network: Network { dates: spans_of(tree), gaps: (take rules.gaps) + ages.gaps },
    reasons: (take rules.reasons) + ages.reasons,
  }
}
