// Everything that a report may say about a made-up file, with its line and what it means. This is
// written from the history and the rules in README.md and NOTES.md, and doesn't look at the
// program's tree or gaps.
import ./chronology { Limits }
import ./network { Fact, Gap, Network }
import ./printed { Remark, read_span }
import ./scribe { year_days }
import ./span { Span }
import ./transcript { AgeEntry, Transcript, family_id, noun_of, person_id }

// A gap's events are the transcript's entries. An age with two ends makes two statements.
pub data Statement { remark: Remark, gap: Gap }

// The fewest days to an age, and the most at one, given up to 13 for a change of calendar.
fn days_to(age: Int) -> Int { max(age * 146_097 / 400 - 14, 0) }
fn days_through(age: Int) -> Int { (age + 1) * 1461 / 4 + 13 }

fn owner_name(transcript: Transcript, id: Str) -> Text {
  for at, family in transcript.history.families {
    if family_id(at) == id {
      return "{family.partners.map(person_id).join(" and ")} in {id}"
    }
  }

  id
}

fn event_name(transcript: Transcript, at: Size) -> Text {
  entry = transcript.entries[at]
  which = if transcript.alike(entry).size > 1 { " (line {entry.line})" } else { "" }
  "{noun_of(entry.tag)}{which} of {owner_name(transcript, entry.owner)}"
}

type Writer { transcript: read Transcript, limits: Limits, statements: List<Statement> = [] }

fn Writer.events_of(self, id: Str) -> List<Size> {
  List
    .filled_by(@transcript.entries.size, at => Size(at))
    .filter(at => @transcript.entries[at].owner == id)
}

fn Writer.birth_and_death(self, person: Size) -> (Size, Size) {
  events = @events_of(person_id(person))
  (
    events.filter(at => @transcript.entries[at].tag == "BIRT")[0],
    events.filter(at => @transcript.entries[at].tag == "DEAT")[0],
  )
}

fn Writer.say(edit self, line: Int, take text: Text, from: Size, to: Size, days: Int) {
  @statements.push(Statement { remark: Remark { line, text }, gap: Gap { from, to, days } })
}

fn Writer.in_order(edit self, line: Int, first: Size, second: Size) {
  (earlier, later) = (event_name(@transcript, first), event_name(@transcript, second))
  @say(line, "The {later} isn't before the {earlier}.", first, second, 0)
}

fn Writer.add_life(edit self, person: Size) {
  (id, (birth, death)) = (person_id(person), @birth_and_death(person))
  line = @transcript.line_of("0 {id} INDI")
  @in_order(line, birth, death)
  oldest = @limits.max_age
  @say(line, "{id} died aged at most {oldest} (--max-age).", death, birth, -days_through(oldest))
  for event in @events_of(id) {
    entry = @transcript.entries[event]
    if entry.tag is "BURI" | "CREM" | "PROB" {
      @in_order(entry.line, death, event)
    } else if entry.tag is not ("BIRT" | "DEAT") {
      @in_order(entry.line, birth, event)
      @in_order(entry.line, event, death)
    }
  }
}

fn Writer.add_parent(edit self, parent: Size, child: Size) {
  ((birth, death), (born, _)) = (@birth_and_death(parent), @birth_and_death(child))
  (role, oldest, days_dead, when) = if @transcript.history.people[parent].is_woman {
    ("mother", @limits.max_mother_age, 0, "before")
  } else {
    ("father", @limits.max_father_age, 300, "more than 300 days before")
  }

  line = @transcript.birth_link_line(child)
  since = "{person_id(parent)} is the {role} of {person_id(child)}, so"
  youngest = @limits.min_parent_age
  if youngest == 0 {
    @say(line, "{since} was born first.", birth, born, 1)
  } else {
    sentence = "{since} was at least {youngest} at that birth (--min-parent-age)."
    @say(line, sentence, birth, born, days_to(youngest))
  }

  sentence = "{since} was at most {oldest} at that birth (--max-{role}-age)."
  @say(line, sentence, born, birth, -days_through(oldest))
  @say(line, "{since} didn't die {when} that birth.", born, death, -days_dead)
}

fn Writer.add_family(edit self, family: Size) {
  events = @events_of(family_id(family))
  for position, partner in @transcript.history.families[family].partners {
    line = @transcript.line_of("0 {family_id(family)} FAM") + 1 + position
    (birth, death) = @birth_and_death(partner)
    for event in events {
      sentence = "{person_id(partner)} was at least {@limits.min_marriage_age} at the "
        + "{event_name(@transcript, event)} (--min-marriage-age)."
      @say(line, sentence, birth, event, days_to(@limits.min_marriage_age))
      @in_order(line, event, death)
    }

    for child, person in @transcript.history.people {
      if person.born_into == family { @add_parent(partner, child) }
    }
  }

  [marriage] = events.filter(at => @transcript.entries[at].tag == "MARR") else return
  for divorce in events.filter(at => @transcript.entries[at].tag == "DIV") {
    @in_order(@transcript.entries[divorce].line, marriage, divorce)
  }
}

fn whole_days(days: F64) -> Int { days.floor().to_int() else panic("an age is finite") }

fn Writer.add_age(edit self, given: AgeEntry) {
  ((birth, death), age) = (@birth_and_death(given.person), given.age)
  tag = @transcript.entries[given.entry].tag
  event = if tag is "BURI" | "CREM" | "PROB" { death } else { given.entry }
  slack = F64(@limits.age_slack.months()) * year_days / 12.0 + F64(@limits.age_slack.days())
  wider = if age.is_in_years { slack } else { 0.0 }
  leeway = if wider > 0.0 { ", give or take {@limits.age_slack} (--age-slack)" } else { "" }
  sentence =
    "{person_id(given.person)} was aged {age.text} at the {event_name(@transcript, event)}{leeway}."
  if age.start is some(start) {
    @say(given.line, sentence, birth, event, whole_days(start - wider) - 20)
  }

  if age.end is some(end) {
    @say(given.line, sentence, event, birth, -whole_days(end + wider) - 20)
  }

  if tag is "BURI" | "CREM" and @transcript.entries[death].date_lines.is_empty() {
    prompt =
      "The {event_name(@transcript, given.entry)} gives an age, so is at most 365 days after "
        + "the death."
    @say(given.line, prompt, given.entry, death, -365)
  }
}

pub fn statements_of(transcript: Transcript, limits: Limits) -> List<Statement> {
  var writer = Writer { transcript, limits }
  for person in 0..transcript.history.people.size { writer.add_life(person) }
  for family in 0..transcript.history.families.size { writer.add_family(family) }
  for age in transcript.ages { writer.add_age(age) }
  take writer.statements
}

// Returns the entry that a sentence dates, and the days that it gives, if it quotes the file truly.
fn cited_date(transcript: Transcript, remark: Remark) -> (Size, Span)? {
  at = try transcript.entries.find_where(entry => entry.date_lines.first() == remark.line)
  written = transcript.written(transcript.entries[at])
  rest = try remark.text.strip_prefix("The {event_name(transcript, at)} is dated {written}")
  meaning = if rest == "." { written[..] } else { try rest.strip_prefix(", which is ") }
  span = read_span(meaning.trim_suffix("."))
  expect span.has(transcript.entries[at].day)
  (at, span)
}

// Turns an explanation back into facts, with a list of them for each sentence. A sentence has to
// mean just one thing, at its own line, though several lines may give the same age.
pub fn read_back(
  transcript: Transcript,
  statements: [Statement],
  cited: [Remark],
) -> (Network, List<List<Fact>>) {
  var dates = List.filled(transcript.entries.size, Span {})
  var gaps = List<Gap>(), facts = List<List<Fact>>()
  for remark in cited {
    if cited_date(transcript, remark) is some((event, span)) {
      dates[event] = span
      facts.push([:date(event)])
      continue
    }

    meant = statements.filter(statement => statement.remark == remark)
    if remark.text.contains(" was aged ") {
      expect 1 <= meant.size <= 2
    } else {
      alike = statements.filter(statement => statement.remark.text == remark.text)
      expect alike.map(statement => statement.remark) == [remark]
    }

    facts.push(List.filled_by(meant.size, at => Fact.gap(gaps.size + at)))
    gaps.append(meant.map(statement => statement.gap))
  }

  (Network { dates, gaps }, facts)
}
