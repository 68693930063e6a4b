// Works out whose age each AGE line gives, and at which event, or else warns that it isn't used.
part of reader

// A partner is known only by their id until the whole file is read.
type Subject = person(Size) | partner(Key)
data Place { subject: Subject, event: Size }

// `place` is none if no rule uses an age where this one is written.
data FoundAge { line: Size, text: Text, age: Age, place: Place? }

// Returns the owner's events by their lines. A birth and a death have the line of the whole record,
// so the line of a BIRT or a DEAT finds neither.
fn events_by_line(tree: Tree, owner: Owner) -> Map<Size, Size> {
  Map.of(tree.events_of(owner), event => (tree.events[event].line, event))
}

// Returns the place of each AGE line that's used in a person's record, by its number.
fn person_places(tree: Tree, record: Node, person: Size) -> Map<Size, Place> {
  var events = events_by_line(tree, :person(person))

  // Several deaths are rivals, so the age of any one may be wrong.
  if record.children().filter(node => event_kind(node) == :death) is [death] {
    events[death.number()] = tree.people[person].death
  }

  var places = Map<Size, Place>()
  for node in record.children() {
    event = events.get(node.number()) else continue
    for age in node.tagged("AGE") {
      places[age.number()] = Place { subject: :person(person), event }
    }
  }

  places
}

fn family_places(tree: Tree, record: Node, family: Size) -> Map<Size, Place> {
  events = events_by_line(tree, :family(family))
  var places = Map<Size, Place>()
  for side in ["HUSB", "WIFE"] {
    // A pointer that leads nowhere counts too, since the age may be that partner's.
    [key] = Set.of(record.tagged(side).map(link => Key.of_pointer(link))).keys() else continue
    for node in record.children() {
      event = events.get(node.number()) else continue
      for age in node.tagged(side).flat_map(partner => partner.tagged("AGE")) {
        places[age.number()] = Place { subject: :partner(key), event }
      }
    }
  }

  places
}

// Returns the ages that can be read in a person's or a family's record, which has to be in the tree
// already. Warns of those that can't be, in any record.
fn find_ages(edit tree: Tree, record: Node, owner: Owner?) -> List<FoundAge> {
  var found = List<FoundAge>()
  nodes = record.descendants_tagged("AGE")
  if nodes.is_empty() { return found }
  places = match owner {
    some(:person(person)) => person_places(tree, record, person)
    some(:family(family)) => family_places(tree, record, family)
    none => Map<Size, Place>()
  }

  for node in nodes {
    (line, text) = (node.number(), node.value())
    if not node.may_be_cut() and Age.parse(text) is some(age) {
      if owner is not none {
        found.push(FoundAge { line, text, age, place: places.get(line) })
      }
    } else {
      tree.warn(line, "the age \"{text}\" can't be read")
    }
  }

  found
}

fn FoundAge.used_as(self, links: Links) -> AgeLine? {
  place = try @place
  person = match place.subject {
    :person(person) => person
    :partner(key) => try links.person_with(key)
  }

  AgeLine { line: @line, text: @text, age: @age, person, event: place.event }
}

fn use_or_report(edit tree: Tree, links: Links, ages: [FoundAge]) {
  for found in ages {
    if found.used_as(links) is some(age) {
      tree.ages.push(age)
    } else {
      tree.warn(found.line, "the age \"{found.text}\" isn't used")
    }
  }
}
