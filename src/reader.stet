// Builds a tree from a GEDCOM file.
import ./age { Age }
import ./date_value { DateStyle }
import ./gedcom { Node }
import ./ids { Key }
import ./links { Links }
import ./span { Span }
import ./tree {
  AgeLine, DateLine, Event, Family, Kind, Owner, Person, Tree, are_childless, have_no_rival_parents,
  keep_every_day,
}
import ./written_date { Unreadable }

part reader_ages

fn why_unreadable(date: Node, style: DateStyle) -> Unreadable? {
  if date.may_be_cut() { return :cut_short }
  _ = style.read(date.value()) catch reason { return reason }
  none
}

// Warns of dates anywhere in the record, including those that no rule uses.
fn warn_of_unreadable_dates(edit tree: Tree, record: Node, style: DateStyle) {
  for date in record.descendants_tagged("DATE") {
    reason = why_unreadable(date, style) else continue
    tree.warn(date.number(), "the date \"{date.value()}\" can't be read: {reason.message}")
  }
}

pub fn date_line(line: Size, text: Str, style: DateStyle) -> DateLine {
  claim result.line == line and result.text == text and result.keeps_every_day(style)
  claim (result.span is none) == (style.read(text) fails)
  claim if style.read(text) returns span { result.span == span }

  span: Span? = some(style.read(text)) catch _ { none }  // It has had its warning.
  DateLine { line, text, span }
}

fn read_date(date: Node, style: DateStyle) -> DateLine {
  claim result.keeps_every_day(style)
  claim if date.may_be_cut() { result.span is none }

  // A date is left unused just when it gets a warning.
  claim (result.span is none) == (why_unreadable(date, style) is not none)

  if date.may_be_cut() {
    return DateLine { line: date.number(), text: date.value(), span: none }
  }

  date_line(date.number(), date.value(), style)
}

fn read_dates(event: Node, style: DateStyle) -> List<DateLine> {
  claim every date in result { date.keeps_every_day(style) }

  event.tagged("DATE").map(date => read_date(date, style))
}

fn event_kind(node: Node) -> Kind? {
  kind = try Kind.all.first_where(kind => kind.tag == node.tag())
  if node.is_denied() { none } else { kind }
}

fn add_event(edit tree: Tree, take event: Event) -> Size {
  tree.events.push(event)
  tree.events.size - 1
}

fn warn_of_rival_dates(edit tree: Tree, event: Size) {
  dates = tree.events[event].dates
  if dates.size < 2 or dates.all(date => date.span == dates[0].span) { return }
  message = "this {tree.events[event].kind.noun} has {dates.size} dates, so any day from the "
    + "earliest to the latest is allowed"
  tree.warn(dates[0].line, message)
}

fn record_label(record: Node) -> Text { record.id() else "line {record.number()}" }

fn person_label(record: Node) -> Text {
  name = record.tagged("NAME").first()?.value() else ""
  words = name.replace("/", " ").words().list().join(" ")
  if words.is_empty() { record_label(record) } else { "{words} ({record_label(record)})" }
}

fn add_person(edit tree: Tree, record: Node, style: DateStyle) {
  claim if keep_every_day(old tree.events, style) { keep_every_day(tree.events, style) }

  owner = Owner.person(tree.people.size)
  birth = add_event(edit tree, Event { kind: :birth, owner, line: record.number(), dates: [] })
  death = add_event(edit tree, Event { kind: :death, owner, line: record.number(), dates: [] })
  var events: List<Size> = [birth, death]
  for node in record.children() {
    kind = event_kind(node) else continue
    dates = read_dates(node, style)
    match kind.timing {
      :birth => tree.events[birth].dates.append(dates)
      :death => tree.events[death].dates.append(dates)
      :in_life | :after_death => {
        events.push(add_event(edit tree, Event { kind, owner, line: node.number(), dates }))
      }
      :marriage | :divorce => {}  // These belong in a family's record.
    }
  }

  events.sort_by(event => Int(tree.events[event].kind))
  tree.people.push(Person { label: person_label(record), birth, death, events })
}

fn add_family(edit tree: Tree, record: Node, style: DateStyle) {
  claim if keep_every_day(old tree.events, style) { keep_every_day(tree.events, style) }

  owner = Owner.family(tree.families.size)
  var events = List<Size>()
  for node in record.children() {
    kind = event_kind(node) else continue
    if kind.timing is not (:marriage | :divorce) { continue }
    dates = read_dates(node, style)
    events.push(add_event(edit tree, Event { kind, owner, line: node.number(), dates }))
  }

  tree.families.push(Family { label: record_label(record), events })
}

// Returns the record's ages, which can't be used until every id is known.
fn add_record(
  edit tree: Tree,
  edit links: Links,
  record: Node,
  style: DateStyle,
) -> List<FoundAge> {
  claim if are_childless(old tree.families) { are_childless(tree.families) }
  claim if keep_every_day(old tree.events, style) { keep_every_day(tree.events, style) }

  warn_of_unreadable_dates(edit tree, record, style)
  var owner: Owner? = none
  if record.tag() == "INDI" {
    owner = :person(tree.people.size)
    links.add_person(record)
    add_person(edit tree, record, style)
  } else if record.tag() == "FAM" {
    owner = :family(tree.families.size)
    links.add_family(record, tree.families.size)
    add_family(edit tree, record, style)
  }

  find_ages(edit tree, record, owner)
}

fn leave_out(edit tree: Tree, edit links: Links, first: Node, bad_line: Size) {
  links.add_damaged(first)
  tree.warn(
    bad_line,
    "this line isn't valid GEDCOM, so the record that begins at line {first.number()} is left out",
  )
}

pub fn read(bytes: [u8], style: DateStyle) -> Tree {
  claim if succeeds {
    keep_every_day(result.events, style) and have_no_rival_parents(result.families)
  }

  var tree = Tree {}, links = Links.new(), ages = List<FoundAge>()
  var last_line: Size = 0, has_trailer = false
  gedcom.each_record(gedcom.decode(bytes), record => {
    match record {
      :damaged(first, bad_line) => leave_out(edit tree, edit links, first, bad_line)
      :whole(node) => ages.append(add_record(edit tree, edit links, node, style))
    }

    (last_line, has_trailer) = match record {
      :damaged(first, _) => (first.number(), false)
      :whole(node) => (node.number(), node.tag() == "TRLR")
    }
  })

  if not has_trailer {
    tree.warn(last_line, "no TRLR follows this record, so the file may have been cut short")
  }

  use_or_report(edit tree, links, ages)
  links.resolve(edit tree)
  for event in 0..tree.events.size { warn_of_rival_dates(edit tree, event) }
  tree.warnings.sort_by(warning => warning.line)
  tree
}
