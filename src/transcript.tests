// Writes a made-up history as a GEDCOM file, and remembers what it put on which line.
import random { Rng }
import ./history { Happening, History, slip }
import ./scribe { WrittenAge, one_of }

// `line` is that of the event's tag. It has a DATE line for each opinion, and may have none.
pub data Entry { owner: Text, tag: Text, day: Int, line: Size, date_lines: List<Size> }

// Whoever told the record-keepers how old people were.
pub type Informant = silent | truthful | mistaken

// An AGE line that should be used, and the position of the entry that it's written under.
pub data AgeEntry { line: Size, person: Size, entry: Size, age: WrittenAge }

pub data Transcript {
  history: History,
  informant: Informant = :silent,
  lines: List<Text> = [],
  entries: List<Entry> = [],
  ages: List<AgeEntry> = [],
  // The line of each warning that's due, and words that it has.
  warnings: List<(Size, Text)> = [],
}

pub table noun_of(tag: Str) -> Str {
  "BIRT" => "birth"
  "CHR"  => "christening"
  "BAPM" => "baptism"
  "CONF" => "confirmation"
  "CENS" => "census entry"
  "EMIG" => "emigration"
  "IMMI" => "immigration"
  "NATU" => "naturalization"
  "RETI" => "retirement"
  "DEAT" => "death"
  "BURI" => "burial"
  "CREM" => "cremation"
  "PROB" => "probate"
  "MARR" => "marriage"
  "DIV"  => "divorce"
  else   => panic("a history has no other events")
}

pub fn person_id(person: Size) -> Text { "@I{person}@" }
pub fn family_id(family: Size) -> Text { "@F{family}@" }

// Adds lines that "|" separates, and returns the number of the first.
fn Transcript.add(edit self, lines: Str) -> Size {
  first = @lines.size + 1
  for line in lines.split('|') { @lines.push(line) }
  first
}

fn Transcript.add_event(edit self, edit rng: Rng, owner: Str, happening: Happening) {
  // An age at a burial says most where the death has no date.
  undated_share = if happening.tag == "DEAT" and @informant is not :silent { 0.5 } else { 0.2 }
  var days: List<Int> = if rng.chance(undated_share) { [] } else { [happening.day] }
  if happening.tag is "BIRT" | "DEAT" and not days.is_empty() and rng.chance(0.15) {
    rival = happening.day + one_of(edit rng, [-1, 1]) * rng.between(2500, 20_000)
    days.insert(rng.below(2), rival)
  }

  line = @lines.size + 1
  var date_lines = List<Size>()
  if days.is_empty() { _ = @add("1 {happening.tag} Y") }
  for day in days {
    date_lines.push(1 + @add("1 {happening.tag}|2 DATE {@history.scribe.write(edit rng, day)}"))
  }

  if days.size > 1 { @warnings.push((date_lines[0], "has 2 dates")) }
  @entries.push(Entry { owner, tag: happening.tag, day: happening.day, line, date_lines })
}

// May add someone's age to the last entry. In a true file, only a prompt burial gives one.
fn Transcript.add_age(edit self, edit rng: Rng, at: Size) {
  if @informant is :silent or rng.chance(0.4) { return }
  (person, entry) = (@history.people[at], @entries[@entries.size - 1])
  is_late = entry.tag is "BURI" | "CREM" and entry.day > person.died + 365
  if is_late and @informant is :truthful { return }
  var day = if entry.tag is "BURI" | "CREM" | "PROB" { person.died } else { entry.day }
  if @informant is :mistaken { day += slip(edit rng) }
  age = @history.scribe.write_age(edit rng, person.born, max(day, person.born))
  line = if entry.tag is "MARR" | "DIV" {
    1 + @add("2 {if person.is_woman { "WIFE" } else { "HUSB" }}|3 AGE {age.text}")
  } else {
    @add("2 AGE {age.text}")
  }

  if entry.tag == "BIRT" or entry.date_lines.size > 1 {
    @warnings.push((line, "the age \"{age.text}\" isn't used"))
  } else {
    @ages.push(AgeEntry { line, person: at, entry: @entries.size - 1, age })
  }
}

// How a file says that a child belongs to a family: in the child's record, and in the family's.
data Link { in_person: Text = "", in_family: Text = "" }

fn birth_link(edit rng: Rng, person: Str, family: Str) -> Link {
  one_of(edit rng, [
    Link { in_person: "1 FAMC {family}" },
    Link { in_family: "1 CHIL {person}" },
    Link { in_person: "1 FAMC {family}", in_family: "1 CHIL {person}" },
    Link { in_person: "1 FAMC {family}|2 PEDI birth", in_family: "1 CHIL {person}" },
    Link { in_family: "1 CHIL {person}|2 _FREL Natural|2 _MREL Natural" },
  ])
}

fn adoption_link(edit rng: Rng, person: Str, family: Str) -> Link {
  one_of(edit rng, [
    Link { in_person: "1 FAMC {family}|2 PEDI adopted", in_family: "1 CHIL {person}" },
    Link { in_person: "1 FAMC {family}|2 PEDI foster" },
    Link { in_person: "1 FAMC {family}|1 ADOP|2 FAMC {family}", in_family: "1 CHIL {person}" },
    Link {
      in_person: "1 FAMC {family}",
      in_family: "1 CHIL {person}|2 _FREL Adopted|2 _MREL Adopted",
    },
    Link { in_person: "1 FAMC {family}|2 STAT disproven" },
  ])
}

fn Transcript.add_person(edit self, edit rng: Rng, at: Size, edit children: List<List<Text>>) {
  (person, id) = (@history.people[at], person_id(at))
  _ = @add("0 {id} INDI")
  if rng.chance(0.5) {
    _ = @add(if person.is_woman { "1 SEX F" } else { "1 SEX M" })
  }

  var links = List<(Size, Link)>()
  if person.born_into is some(family) {
    links.push((family, birth_link(edit rng, id, family_id(family))))
  }

  if person.adopted_into is some(family) {
    if person.born_into is none and rng.chance(0.5) {
      line = @add("1 FAMC {family_id(family)}|1 ADOP Y")
      @warnings.push((line, "it isn't clear which family"))
    } else {
      links.push((family, adoption_link(edit rng, id, family_id(family))))
    }
  }

  for (family, link) in links {
    if link.in_person != "" { _ = @add(link.in_person) }
    if link.in_family != "" { children[family].push(link.in_family) }
  }

  var happenings = person.others
    + [Happening { tag: "BIRT", day: person.born }, Happening { tag: "DEAT", day: person.died }]
  rng.shuffle(edit happenings)
  for happening in happenings {
    @add_event(edit rng, id, happening)
    @add_age(edit rng, at)
  }
}

fn Transcript.add_family(edit self, edit rng: Rng, at: Size, children: [Text]) {
  family = @history.families[at]
  _ = @add("0 {family_id(at)} FAM")
  for partner in family.partners {
    tag = if @history.people[partner].is_woman { "WIFE" } else { "HUSB" }
    _ = @add("1 {tag} {person_id(partner)}")
  }

  for child in children { _ = @add(child) }
  for happening in family.happenings {
    @add_event(edit rng, family_id(at), happening)
    for partner in family.partners { @add_age(edit rng, partner) }
  }
}

pub fn Transcript.of(
  edit rng: Rng,
  history: History,
  informant: Informant = :silent,
) -> Transcript {
  var transcript = Transcript { history, informant }
  var children = List.filled(history.families.size, List<Text>())
  _ = transcript.add("0 HEAD")
  for at in 0..history.people.size { transcript.add_person(edit rng, at, edit children) }
  for at in 0..history.families.size { transcript.add_family(edit rng, at, children[at]) }
  _ = transcript.add("0 TRLR")
  transcript
}

pub fn Transcript.file(self) -> Text { @lines.join("\n") + "\n" }

// An entry's DATE values, as a report quotes them.
pub fn Transcript.written(self, entry: Entry) -> Text {
  entry.date_lines.map(line => @lines[line - 1].trim_prefix("2 DATE ")).join(" or ")
}

// The entries of the same kind and owner as this one, which is among them.
pub fn Transcript.alike(self, entry: Entry) -> List<Entry> {
  @entries.filter(other => other.owner == entry.owner and other.tag == entry.tag)
}

pub fn Transcript.line_of(self, line: Str) -> Size {
  1 + (@lines.find(line) else panic("the file has the line"))
}

// The line that puts a child in its birth family, which is in the child's own record if it can be.
pub fn Transcript.birth_link_line(self, child: Size) -> Size {
  family = family_id(@history.people[child].born_into else panic("the child has parents"))
  for (record, link) in [
    ("0 {person_id(child)} INDI", "1 FAMC {family}"),
    ("0 {family} FAM", "1 CHIL {person_id(child)}"),
  ] {
    for at in @line_of(record)..@lines.size {
      if @lines[at].starts_with("0 ") { break }
      if @lines[at] == link { return at + 1 }
    }
  }

  panic("the file has the link")
}
