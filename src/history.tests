// Makes up a family history that really happened.
import random { Rng }
import ./chronology { Limits }
import ./scribe { Scribe, one_of }

pub data Happening { tag: Text, day: Int }

pub data Person {
  is_woman: Bool,
  born: Int,
  died: Int,  // Until the history is finished, this is the last day on which they must be alive.
  born_into: Size? = none,
  adopted_into: Size? = none,
  others: List<Happening> = [],
}

pub data Family { partners: List<Size>, happenings: List<Happening> = [] }
pub data History { scribe: Scribe, people: List<Person> = [], families: List<Family> = [] }

// These are in 1582, 1752 and 1923, when Rome, Britain and Greece changed their calendar.
const changeovers = [-141_427, -79_366, -17_108]

// A number of days that's often none at all, or within two weeks of a birthday.
fn interval(edit rng: Rng, most_years: Int) -> Int {
  near_birthday = rng.between(1, most_years) * 1461 / 4 + rng.between(-14, 14)
  one_of(edit rng, [0, rng.below(20), rng.below(365 * most_years), near_birthday, near_birthday])
}

fn History.add_person(edit self, is_woman: Bool, born: Int) -> Size {
  @people.push(Person { is_woman, born, died: born })
  @people.size - 1
}

fn History.keep_alive(edit self, person: Size, day: Int) {
  @people[person].died = max(@people[person].died, day)
}

// The first partner is already in the history, and may have another family or be a single parent.
fn History.add_family(edit self, edit rng: Rng) {
  first = rng.below(@people.size)
  var partners: List<Size> = [first], happenings = List<Happening>()
  if rng.chance(0.85) {
    born = @people[first].born + one_of(edit rng, [-1, 1]) * interval(edit rng, 20)
    partners.push(@add_person(not @people[first].is_woman, born))
  }

  youngest = partners.map(partner => @people[partner].born).max() else panic("there's a partner")
  start = youngest + one_of(edit rng, [0, 4400, 4400, 4400]) + interval(edit rng, 25)
  var day = start
  for tag in one_of(edit rng, ["", "MARR", "MARR", "MARR DIV", "MARR DIV MARR", "DIV"]).words() {
    day += interval(edit rng, 10)
    happenings.push(Happening { tag, day })
    for partner in partners { @keep_alive(partner, day) }
  }

  for _ in 0..rng.below(4) {
    born = start + 1 + interval(edit rng, 25)
    child = @add_person(rng.chance(0.5), born)
    @people[child].born_into = @families.size
    for partner in partners {
      days_dead = if @people[partner].is_woman { 0 } else { one_of(edit rng, [1, 150, 300]) }
      @keep_alive(partner, born - days_dead)
    }
  }

  @families.push(Family { partners, happenings })
}

fn Person.finish(edit self, edit rng: Rng, families: Size) {
  if rng.chance(0.6) { @died += interval(edit rng, 50) }
  for _ in 0..rng.below(3) {
    tag = one_of(edit rng, [
      "CHR", "CHR", "BAPM", "CONF", "CENS", "CENS", "EMIG", "IMMI", "NATU", "RETI",
    ])
    @others.push(Happening { tag, day: min(@born + interval(edit rng, 60), @died) })
  }

  if rng.chance(0.5) {
    tag = one_of(edit rng, ["BURI", "BURI", "CREM", "PROB"])
    @others.push(Happening { tag, day: @died + interval(edit rng, 2) })
  }

  // Any family will do, so one that was taken for the birth family would usually be impossible.
  adopters = rng.below(families)
  if rng.chance(0.25) and @born_into != adopters { @adopted_into = adopters }
}

pub fn History.draw(edit rng: Rng, families: Size) -> History {
  scribe = Scribe { changeover: one_of(edit rng, changeovers), copies_old_style: rng.chance(0.5) }
  var history = History { scribe }
  _ = history.add_person(rng.chance(0.5), scribe.changeover - rng.below(365 * 90))
  for _ in 0..families { history.add_family(edit rng) }
  for edit person in history.people { person.finish(edit rng, families) }
  history
}

// Mostly nothing, or else an error of days, of a year or so, or of decades.
pub fn slip(edit rng: Rng) -> Int {
  size = if rng.chance(0.8) { 0 } else { one_of(edit rng, [15, 450, 60_000]) }
  rng.between(-size, size)
}

// Puts in the mistakes that a genealogist might make: wrong days, and sometimes wrong parents.
pub fn History.garble(edit self, edit rng: Rng) {
  for edit person in @people {
    person.born += slip(edit rng)
    person.died += slip(edit rng)
    for edit happening in person.others { happening.day += slip(edit rng) }
    if person.adopted_into is none and rng.chance(0.05) {
      person.born_into = rng.below(@families.size)
    }
  }

  for edit family in @families {
    for edit happening in family.happenings { happening.day += slip(edit rng) }
  }
}

// The tightest limits that the history meets.
pub fn History.limits(self) -> Limits {
  var limits = Limits {
    min_parent_age: 9999,
    max_mother_age: 0,
    max_father_age: 0,
    min_marriage_age: 9999,
    max_age: 0,
  }

  for person in @people {
    limits.max_age = max(limits.max_age, @scribe.age(person.born, person.died))
    for partner in @families[person.born_into else continue].partners {
      age = @scribe.age(@people[partner].born, person.born)
      limits.min_parent_age = min(limits.min_parent_age, age)
      if @people[partner].is_woman {
        limits.max_mother_age = max(limits.max_mother_age, age)
      } else {
        limits.max_father_age = max(limits.max_father_age, age)
      }
    }
  }

  for family in @families {
    first = family.happenings.first() else continue
    for partner in family.partners {
      age = @scribe.age(@people[partner].born, first.day)
      limits.min_marriage_age = min(limits.min_marriage_age, age)
    }
  }

  limits
}
