// Checks a tree, and writes what was found.
import printf
import unicode
import ./chronology {
  Chronology, Limits, apply_rules, are_dates_of, could_be_true, each_explains, has_plausible_ages,
  has_true_ages, is_plausible, true_ages_are_plausible, what_could_be_true_is_plausible,
}
import ./date_value { DateStyle }
import ./explain { Citation, cite, written_dates }
import ./network { Fact, Timeline, are_within }
import ./reader
import ./solver { Solution, solve }
import ./span { Span }
import ./tally { most_cited }
import ./tree { DateLine, Event, Owner, Tree, have_no_rival_parents }

pub type Report {
  pub readonly tree: Tree,
  style: DateStyle,
  pub readonly limits: Limits,
  pub readonly built: Chronology,
  pub readonly solution: Solution,
}

pub fn Report.of(file: [u8], style: DateStyle, limits: Limits) -> Report {
  // A tree that could be true isn't called impossible, and loses none of its days by narrowing.
  claim if succeeds {
    every timeline: Timeline {
      if could_be_true(result.tree, style, limits, timeline)
          and has_true_ages(result.tree, limits, timeline) {
        result.solution.doubts.conflicts.is_empty()
          and are_within(result.solution.spans, timeline.days)
      }
    }
  }

  // If it could be true but for its ages, then each contradiction cites one, and only they're in
  // doubt.
  claim if succeeds {
    every timeline: Timeline {
      if could_be_true(result.tree, style, limits, timeline) {
        result.solution.doubts.blame_only_ages(result.built)
      }
    }
  }

  // If there's no contradiction, then some days meet every date, every rule and every age.
  claim if succeeds and result.solution.doubts.conflicts.is_empty() {
    any timeline: Timeline {
      is_plausible(result.tree, limits, timeline)
        and has_plausible_ages(result.tree, limits, timeline)
    }
  }

  // No child is checked against two mothers, or two fathers.
  claim if succeeds { have_no_rival_parents(result.tree.families) }

  // These are the facts that the explanations cite, and the reasons that they're worded from.
  claim if succeeds {
    network = result.built.network
    are_dates_of(network.dates, result.tree)
      and each_explains(result.built.reasons, network.gaps, result.tree, result.limits)
      and every facts in result.solution.doubts.conflicts {
        network.really_conflict(facts) and network.are_all_needed(facts)
      }
  }

  tree = reader.read(file, style)
  built = apply_rules(tree, limits)
  solution = solve(built)
  prove every timeline: Timeline {
    if could_be_true(tree, style, limits, timeline) { is_plausible(tree, limits, timeline) }
  } by {
    what_could_be_true_is_plausible(tree, style, limits, timeline)
  }

  prove every timeline: Timeline {
    if has_true_ages(tree, limits, timeline) { has_plausible_ages(tree, limits, timeline) }
  } by {
    true_ages_are_plausible(tree, limits, timeline)
  }

  Report { tree, style, limits, built, solution }
}

// Names and dates come from the file, and mustn't be able to control a terminal.
fn line(text: Str) -> Text { printf.replace_control_chars(text) + "\n" }

fn Report.summary(self) -> Text {
  people = @tree.people.size.with_noun("person", "people")
  families = @tree.families.size.with_noun("family", "families")
  conflicts = @solution.doubts.conflicts.size.with_noun("contradiction", "contradictions")
  warnings = @tree.warnings.size.with_noun("warning", "warnings")
  line("Checked {people} and {families}: {conflicts}, {warnings}.")
}

// Greece, the last country in Europe to give up the Julian calendar, did so in this year.
const last_julian_year = 1923

fn Report.old_style_span(self, at: Size) -> Span {
  // An earlier year than the user's could make a cited date unreadable, and so seem to fit.
  until = max(@style.old_style_until else last_julian_year, last_julian_year)
  style = DateStyle { ..@style, old_style_until: until }
  event = @tree.events[at]
  dates = event.dates.map(date => {
    span = style.read(date.text) catch _ { panic("the Old Style only adds readings") }
    DateLine { ..date, span }
  })

  Event { ..event, dates }.span()
}

// Whether a conflict would go away if its dates had been copied unmarked from an old register.
fn Report.fits_old_style(self, facts: [Fact]) -> Bool {
  [:date(first), .., :date(last)] = facts else return false
  days = facts.sum(fact => if fact is :gap(at) { @built.network.gaps[at].days } else { 0 })
  earliest = @old_style_span(first).earliest else panic("the Old Style only adds readings")
  latest = @old_style_span(last).latest else panic("the Old Style only adds readings")
  earliest + days <= latest
}

fn Report.contradiction(self, number: Int, facts: [Fact], citations: [Citation]) -> Text {
  var text = if facts.size == 1 {
    "\nContradiction {number}: this fact can't be true.\n"
  } else {
    "\nContradiction {number}: these {facts.size} facts can't all be true.\n"
  }

  for citation in citations {
    text.add(line("  line {citation.line}: {citation.sentence}"))
  }

  if @fits_old_style(facts) {
    text.add(
      "  They could be, if a date is in the Old Style but doesn't say so. See --old-style-until.\n"
    )
  }

  text
}

// Says how an event's span came about, unless it's just what the file says.
fn Report.remark(self, event: Size) -> Str {
  recorded = @built.network.dates[event]
  if @solution.doubts.facts.has(:date(event)) { return "in doubt" }
  if @tree.events[event].dates.any(date => date.span is none) { return "unreadable" }
  if @solution.spans[event] == recorded { return "" }
  if recorded == Span {} { "inferred" } else { "narrowed" }
}

fn Report.dates_of(self, owner: Owner, events: [Size]) -> Text {
  rows = events.map(at => {
    event = @tree.events[at]
    written = if event.dates.is_empty() { "-" } else { written_dates(event) }
    row: List<Text> = ["  {event.kind.noun}", written, @solution.spans[at].text(), @remark(at)]
    row
  })

  "\n" + line(@tree.name(owner)) + unicode.format_table(rows, [])
}

pub fn Report.write<E>(self, add: fn([u8]) fails E) {
  add(@summary())
  var cited = List<Set<Size>>()
  for at, facts in @solution.doubts.conflicts {
    citations = facts.map(fact => cite(@tree, @limits, @built, fact))
    add(@contradiction(at + 1, facts, citations))
    cited.push(Set.of(citations.map(citation => citation.line)))
  }

  tallies = most_cited(cited)
  if not tallies.is_empty() { add("\nCited most often, so check these first\n") }
  for tally in tallies {
    add(line("  line {tally.line}: {tally.count.with_commas()} contradictions"))
  }

  if not @tree.warnings.is_empty() { add("\nWarnings\n") }
  for warning in @tree.warnings { add(line("  line {warning.line}: {warning.message}")) }

  if @tree.events.is_empty() { return }
  add("\nDates as recorded, and the days that are possible (Gregorian)\n")
  if not @solution.doubts.facts.is_empty() {
    add(
      "These ignore the dates that a contradiction cites, or all its facts if it cites no date.\n"
    )
  }

  if @solution.doubts.facts.any(fact => @built.age_line(fact) is not none) {
    add("But where it cites ages, they ignore only those.\n")
  }

  for at, person in @tree.people { add(@dates_of(:person(at), person.events)) }
  for at, family in @tree.families {
    if not family.events.is_empty() { add(@dates_of(:family(at), family.events)) }
  }
}
