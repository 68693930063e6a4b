// Builds a tree from a GEDCOM file.
import ./age { Age }
import ./date_value { DateStyle }
import ./gedcom { Node }
import ./ids { Key }
import ./links { Links }
import ./span { Span }
import ./tree {
  AgeLine, DateLine, Event, Family, Kind, Owner, Person, Tree, are_childless, have_no_rival_parents,
  keep_every_day,
}
import ./written_date { Unreadable }

part reader_ages

fn span_of(date: Node, text: Str, style: DateStyle) -> Span {
  if date.may_be_cut() { fail Unreadable.cut_short }
  style.read(text)
}

fn read_date(edit tree: Tree, date: Node, style: DateStyle) -> DateLine {
  claim result.line == date.number() and result.text == date.value()
  claim result.keeps_every_day(style)
  claim (result.span is none) == (date.may_be_cut() or (style.read(result.text) fails))
  claim if not date.may_be_cut() and style.read(result.text) returns span { result.span == span }

  // A date is left unused just when it gets a warning.
  claim (result.span is none) == (tree.warnings.size > old tree.warnings.size)

  (line, text) = (date.number(), date.value())
  span: Span? = some(span_of(date, text, style)) catch reason {
    tree.warn(line, "the date \"{text}\" can't be read: {reason.message}")
    none
  }

  DateLine { line, text, span }
}

spec fn each_keeps_every_day(dates: [DateLine], style: DateStyle) -> Bool {
  every date in dates { date.keeps_every_day(style) }
}

// Reads the dates anywhere in the record, in the file's order. Even one that no rule uses gets its
// warning.
fn read_dates(edit tree: Tree, record: Node, style: DateStyle) -> List<DateLine> {
  claim each_keeps_every_day(result, style)

  record.descendants_tagged("DATE").map(date => read_date(edit tree, date, style))
}

// Picks an event's own dates out of all those in its record.
fn dates_of(event: Node, all_dates: [DateLine]) -> List<DateLine> {
  claim every date in result { all_dates.has(date) }

  event.tagged("DATE").map(node => {
    all_dates[all_dates.partition_point(date => date.line < node.number())]
  })
}

fn event_kind(node: Node) -> Kind? {
  kind = try Kind.all.first_where(kind => kind.tag == node.tag())
  if node.is_denied() { none } else { kind }
}

fn add_event(edit tree: Tree, take event: Event) -> Size {
  tree.events.push(event)
  tree.events.size - 1
}

fn warn_of_rival_dates(edit tree: Tree, event: Size) {
  dates = tree.events[event].dates
  if dates.size < 2 or dates.all(date => date.span == dates[0].span) { return }
  message = "this {tree.events[event].kind.noun} has {dates.size} dates, so any day from the "
    + "earliest to the latest is allowed"
  tree.warn(dates[0].line, message)
}

fn record_label(record: Node) -> Text { record.id() else "line {record.number()}" }

fn person_label(record: Node) -> Text {
  name = record.tagged("NAME").first()?.value() else ""
  words = name.replace("/", " ").words().list().join(" ")
  if words.is_empty() { record_label(record) } else { "{words} ({record_label(record)})" }
}

fn add_person(edit tree: Tree, record: Node, all_dates: [DateLine]) {
  claim every style: DateStyle {
    if keep_every_day(old tree.events, style) and each_keeps_every_day(all_dates, style) {
      keep_every_day(tree.events, style)
    }
  }

  owner = Owner.person(tree.people.size)
  birth = add_event(edit tree, Event { kind: :birth, owner, line: record.number(), dates: [] })
  death = add_event(edit tree, Event { kind: :death, owner, line: record.number(), dates: [] })
  var events: List<Size> = [birth, death]
  for node in record.children() {
    kind = event_kind(node) else continue
    dates = dates_of(node, all_dates)
    match kind.timing {
      :birth => tree.events[birth].dates.append(dates)
      :death => tree.events[death].dates.append(dates)
      :in_life | :after_death => {
        events.push(add_event(edit tree, Event { kind, owner, line: node.number(), dates }))
      }
      :marriage | :divorce => {}  // These belong in a family's record.
    }
  }

  events.sort_by(event => Int(tree.events[event].kind))
  tree.people.push(Person { label: person_label(record), birth, death, events })
}

fn add_family(edit tree: Tree, record: Node, all_dates: [DateLine]) {
  claim every style: DateStyle {
    if keep_every_day(old tree.events, style) and each_keeps_every_day(all_dates, style) {
      keep_every_day(tree.events, style)
    }
  }

  owner = Owner.family(tree.families.size)
  var events = List<Size>()
  for node in record.children() {
    kind = event_kind(node) else continue
    if kind.timing is not (:marriage | :divorce) { continue }
    dates = dates_of(node, all_dates)
    events.push(add_event(edit tree, Event { kind, owner, line: node.number(), dates }))
  }

  tree.families.push(Family { label: record_label(record), events })
}

// Returns the record's ages, which can't be used until every id is known.
fn add_record(
  edit tree: Tree,
  edit links: Links,
  record: Node,
  style: DateStyle,
) -> List<FoundAge> {
  claim if are_childless(old tree.families) { are_childless(tree.families) }
  claim if keep_every_day(old tree.events, style) { keep_every_day(tree.events, style) }

  dates = read_dates(edit tree, record, style)
  var owner: Owner? = none
  if record.tag() == "INDI" {
    owner = :person(tree.people.size)
    links.add_person(record)
    add_person(edit tree, record, dates)
  } else if record.tag() == "FAM" {
    owner = :family(tree.families.size)
    links.add_family(record, tree.families.size)
    add_family(edit tree, record, dates)
  }

  find_ages(edit tree, record, owner)
}

fn leave_out(edit tree: Tree, edit links: Links, first: Node, bad_line: Size) {
  links.add_damaged(first)
  tree.warn(
    bad_line,
    "this line isn't valid GEDCOM, so the record that begins at line {first.number()} is left out",
  )
}

pub fn read(bytes: [u8], style: DateStyle) -> Tree {
  claim if succeeds {
    keep_every_day(result.events, style) and have_no_rival_parents(result.families)
  }

  var tree = Tree {}, links = Links.new(), ages = List<FoundAge>()
  var last_line: Size = 0, has_trailer = false
  gedcom.each_record(gedcom.decode(bytes), record => {
    match record {
      :damaged(first, bad_line) => {
        leave_out(edit tree, edit links, first, bad_line)
        (last_line, has_trailer) = (first.number(), false)
      }
      :whole(node) => {
        ages.append(add_record(edit tree, edit links, node, style))
        (last_line, has_trailer) = (node.number(), node.tag() == "TRLR")
      }
    }
  })

  if not has_trailer {
    tree.warn(last_line, "no TRLR follows this record, so the file may have been cut short")
  }

  use_or_report(edit tree, links, ages)
  links.resolve(edit tree)
  for event in 0..tree.events.size { warn_of_rival_dates(edit tree, event) }
  tree.warnings.sort_by(warning => warning.line)
  tree
}
