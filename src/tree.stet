// What a GEDCOM file says about people, families and events. They're named by their positions.
import ./age { Age }
import ./date_value { DateStyle, DateValue }
import ./network { Day, is_within }
import ./span { Span }

pub type Timing = birth | death | in_life | after_death | marriage | divorce

pub table Kind   | tag: Str | noun: Str        | timing: Timing {
  birth          | "BIRT"   | "birth"          | :birth
  christening    | "CHR"    | "christening"    | :in_life
  baptism        | "BAPM"   | "baptism"        | :in_life
  confirmation   | "CONF"   | "confirmation"   | :in_life
  census         | "CENS"   | "census entry"   | :in_life
  emigration     | "EMIG"   | "emigration"     | :in_life
  immigration    | "IMMI"   | "immigration"    | :in_life
  naturalization | "NATU"   | "naturalization" | :in_life
  retirement     | "RETI"   | "retirement"     | :in_life
  death          | "DEAT"   | "death"          | :death
  burial         | "BURI"   | "burial"         | :after_death
  cremation      | "CREM"   | "cremation"      | :after_death
  probate        | "PROB"   | "probate"        | :after_death
  marriage       | "MARR"   | "marriage"       | :marriage
  divorce        | "DIV"    | "divorce"        | :divorce
}

// A DATE line. Its span is none if it can't be read.
pub data DateLine { line: Size, text: Text, span: Span? }

// Whether this line could be true of a day. One that can't be read could be true of any.
spec fn DateLine.could_be(self, day: Int, style: DateStyle) -> Bool {
  opaque
  Int.min_value() <= day <= Int.max_value()
    and (@span is none or (DateValue.parse(@text) returns value and style.could_be(value, day)))
}

pub spec fn DateLine.keeps_every_day(self, style: DateStyle) -> Bool {
  opaque
  every day: Int {
    if @could_be(day, style) { is_within(@span else Span {}, day) }
  }
}

pub type Owner = person(Size) | family(Size)

// Everyone has one birth and one death, even if the file doesn't mention them. Then `line` is that
// of the person's record.
pub data Event { kind: Kind, owner: Owner, line: Size, dates: List<DateLine> }

spec fn any_starts_by(dates: [DateLine], day: Int) -> Bool {
  any date in dates { (date.span?.earliest else day) <= day }
}

spec fn any_lasts_until(dates: [DateLine], day: Int) -> Bool {
  any date in dates { day <= (date.span?.latest else day) }
}

// Whether a day is one that some opinion gives, or is between two such days.
pub spec fn Event.allows(self, day: Int) -> Bool {
  opaque
  @dates.is_empty() or (any_starts_by(@dates, day) and any_lasts_until(@dates, day))
}

// Several dates for one event are rival opinions, and any of them may be the right one. That
// includes one that can't be read, which could be any day at all.
pub fn Event.span(self) -> Span {
  claim every day: Day { is_within(result, day.number) == @allows(day.number) }

  var covered = (@dates.first() else return Span {}).span else Span {}
  for at, date in @dates {
    invariant every day: Day {
      (done, n) = (@dates[..max(at, 1)], day.number)
      ((covered.earliest else n) <= n) == any_starts_by(done, n)
        and (n <= (covered.latest else n)) == any_lasts_until(done, n)
    }

    covered = covered.cover(date.span else Span {})
  }

  covered
}

// `events` has the birth and the death too.
pub data Person { label: Text, birth: Size, death: Size, events: List<Size> }

// What a partner is to the family's children, if it has any.
pub type Role = father | mother

// Whether a family lists a partner as its HUSB, as its WIFE or as both.
pub type Side = husband | wife | both

// `line` is that of the link to the family. `children` has only those who were born to this
// partner.
pub data Partner { person: Size, role: Role, side: Side, line: Size, children: List<Child> = [] }
pub data Child { person: Size, line: Size }

pub data Family { label: Text, events: List<Size>, partners: List<Partner> = [] }

// Whether the families have a child born to this person, in this role.
pub spec fn is_parent(families: [Family], parent: Size, role: Role, child: Size) -> Bool {
  any family in families {
    any partner in family.partners {
      partner.person == parent
        and partner.role == role
        and any born in partner.children { born.person == child }
    }
  }
}

// No child has two mothers, or two fathers.
pub spec fn have_no_rival_parents(families: [Family]) -> Bool {
  every child: Size, role: Role, a: Size, b: Size {
    a == b or not (is_parent(families, a, role, child) and is_parent(families, b, role, child))
  }
}

pub spec fn are_childless(families: [Family]) -> Bool {
  every family in families {
    every partner in family.partners { partner.children.is_empty() }
  }
}

// An AGE line that's used. `event` is the one that it's written under.
pub data AgeLine { line: Size, text: Text, age: Age, person: Size, event: Size }

// Something in the file that couldn't be used as it stands.
pub data Warning { line: Size, message: Text }

pub data Tree {
  people: List<Person> = [],
  families: List<Family> = [],
  events: List<Event> = [],
  ages: List<AgeLine> = [],
  warnings: List<Warning> = [],
}

pub spec fn Tree.allows_dates(self, days: [Int]) -> Bool {
  days.size == @events.size and every at, event in @events { event.allows(days[at]) }
}

// Each event that has dates is on a day that one of them, as it's written, could mean.
pub spec fn Tree.is_true_of(self, days: [Int], style: DateStyle) -> Bool {
  days.size == @events.size and every at, event in @events {
    event.dates.is_empty() or any date in event.dates { date.could_be(days[at], style) }
  }
}

pub spec fn keep_every_day(events: [Event], style: DateStyle) -> Bool {
  every event in events {
    every date in event.dates { date.keeps_every_day(style) }
  }
}

pub proof fn true_days_are_allowed(tree: Tree, days: [Int], style: DateStyle) {
  require keep_every_day(tree.events, style), tree.is_true_of(days, style)
  claim tree.allows_dates(days)
}

pub fn Tree.warn(edit self, line: Size, take message: Text) {
  @warnings.push(Warning { line, message })
}

pub fn Tree.events_of(self, owner: Owner) -> [Size] {
  match owner {
    :person(person) => @people[person].events
    :family(family) => @families[family].events
  }
}

// Returns the event at which someone was this age. One that's given after a death is the age at it.
pub fn Tree.aged_at(self, stated: AgeLine) -> Size {
  is_after_death = @events[stated.event].kind.timing is :after_death
  if is_after_death { @people[stated.person].death } else { stated.event }
}

// Names a person, or a family by its partners.
pub fn Tree.name(self, owner: Owner) -> Text {
  match owner {
    :person(person) => @people[person].label
    :family(family) => {
      names = @families[family].partners.map(partner => @people[partner.person].label)
      label = @families[family].label
      if names.is_empty() { "family {label}" } else { "{names.join(" and ")} in {label}" }
    }
  }
}
