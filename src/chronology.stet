// The rules of chronology, which turn a tree into a network of dates and gaps.
import ./calendar { Years, fewest_days_at_age, most_days_at_age }
import ./network { Gap, Network }
import ./tree { Child, Family, Partner, Person, Role, Tree }

// These are whole years of age, so a mother who's "at most 60" may be 60 and 11 months.
pub data Limits {
  min_parent_age: Years = 12,
  max_mother_age: Years = 60,
  max_father_age: Years = 95,
  min_marriage_age: Years = 12,
  max_age: Years = 122,
}

pub fn Limits.max_parent_age(self, role: Role) -> Years {
  match role {
    :mother => @max_mother_age
    :father => @max_father_age
  }
}

// How many days after a parent's death a child may be born.
pub table posthumous_days(role: Role) -> Int {
  :mother => 0
  :father => 300
}

pub type Rule =
  | in_order
  | lifespan
  | old_enough_to_marry
  | old_enough_parent(Role)
  | young_enough_parent(Role)
  | living_parent(Role)

// Why a gap has to hold, and the line of the file that makes the rule apply.
pub data Reason { rule: Rule, line: Size }

// The network's events are the tree's, and each gap has the reason at its position.
pub data Chronology { network: Network, reasons: List<Reason> }

type Builder { tree: read Tree, limits: Limits, gaps: List<Gap> = [], reasons: List<Reason> = [] }

fn Builder.at_least(edit self, days: Int, first: Size, second: Size, rule: Rule, line: Size) {
  @gaps.push(Gap { from: first, to: second, days })
  @reasons.push(Reason { rule, line })
}

fn Builder.at_most(edit self, days: Int, first: Size, second: Size, rule: Rule, line: Size) {
  @at_least(-days, second, first, rule, line)
}

// Two events may be on the same day.
fn Builder.in_order(edit self, first: Size, second: Size, line: Size) {
  @at_least(0, first, second, :in_order, line)
}

fn Builder.add_person(edit self, person: Person) {
  record_line = @tree.events[person.birth].line
  @in_order(person.birth, person.death, record_line)
  @at_most(most_days_at_age(@limits.max_age), person.birth, person.death, :lifespan, record_line)
  for event in person.events {
    line = @tree.events[event].line
    match @tree.events[event].kind.timing {
      :in_life => {
        @in_order(person.birth, event, line)
        @in_order(event, person.death, line)
      }
      :after_death => @in_order(person.death, event, line)
      :birth | :death | :marriage | :divorce => {}
    }
  }
}

fn Builder.add_parent(edit self, partner: Partner, child: Child) {
  parent = @tree.people[partner.person]
  (born, role, line) = (@tree.people[child.person].birth, partner.role, child.line)

  // Even with no limit, a parent is older, so that nobody can be their own ancestor.
  youngest = max(fewest_days_at_age(@limits.min_parent_age), 1)
  oldest = most_days_at_age(@limits.max_parent_age(role))
  @at_least(youngest, parent.birth, born, :old_enough_parent(role), line)
  @at_most(oldest, parent.birth, born, :young_enough_parent(role), line)
  @at_most(posthumous_days(role), parent.death, born, :living_parent(role), line)
}

fn Builder.add_family(edit self, family: Family) {
  for partner in family.partners {
    person = @tree.people[partner.person]
    for event in family.events {
      youngest = fewest_days_at_age(@limits.min_marriage_age)
      @at_least(youngest, person.birth, event, :old_enough_to_marry, partner.line)
      @in_order(event, person.death, partner.line)
    }

    for child in family.children { @add_parent(partner, child) }
  }

  // If a couple married more than once, a divorce may come before any but the first.
  [marriage] = family.events.filter(event => @tree.events[event].kind is :marriage) else return
  for event in family.events {
    if event != marriage { @in_order(marriage, event, @tree.events[event].line) }
  }
}

pub fn apply_rules(tree: Tree, limits: Limits) -> Chronology {
  var builder = Builder { tree, limits }
  for person in tree.people { builder.add_person(person) }
  for family in tree.families { builder.add_family(family) }
  Chronology {
    network: Network { dates: tree.events.map(event => event.span()), gaps: take builder.gaps },
    reasons: take builder.reasons,
  }
}
