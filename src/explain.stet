// Puts the facts that a conflict cites into words.
import ./chronology { Chronology, Limits, Rule, posthumous_days, prompt_burial_days }
import ./network { Fact, Gap }
import ./tree { AgeLine, Event, Tree }

// A sentence, and the line of the file that it comes from.
pub data Citation { line: Size, sentence: Text }

pub fn written_dates(event: Event) -> Text { event.dates.map(date => date.text).join(" or ") }

// If its owner has several of its kind, an event is told apart by its line. Otherwise the dates of
// two marriages would seem to conflict by themselves, and the other cited facts to be needless.
fn event_name(tree: Tree, at: Size) -> Text {
  event = tree.events[at]
  alike = tree.events_of(event.owner).count(other => tree.events[other].kind == event.kind)
  which = if alike > 1 { " (line {event.line})" } else { "" }
  "{event.kind.noun}{which} of {tree.name(event.owner)}"
}

fn cite_date(tree: Tree, at: Size) -> Citation {
  event = tree.events[at]
  written = written_dates(event)
  span = event.span().text()
  meaning = if span == written { "" } else { ", which is {span}" }
  Citation {
    line: event.dates[0].line,
    sentence: "The {event_name(tree, at)} is dated {written}{meaning}.",
  }
}

fn age_sentence(tree: Tree, limits: Limits, stated: AgeLine) -> Text {
  slack = stated.age.give_or_take(limits.age_slack)
  give_or_take = if slack.is_zero() { "" } else { ", give or take {slack} (--age-slack)" }
  "{tree.name(:person(stated.person))} was aged {stated.text} at the "
    + "{event_name(tree, tree.aged_at(stated))}{give_or_take}."
}

fn rule_sentence(tree: Tree, limits: Limits, rule: Rule, gap: Gap) -> Text {
  from = tree.name(tree.events[gap.from].owner)
  to = tree.name(tree.events[gap.to].owner)
  match rule {
    :in_order => "The {event_name(tree, gap.to)} isn't before the {event_name(tree, gap.from)}."
    :lifespan => "{from} died aged at most {limits.max_age} (--max-age)."
    :old_enough_to_marry => "{from} was at least {limits.min_marriage_age} at the "
      + "{event_name(tree, gap.to)} (--min-marriage-age)."
    :old_enough_parent(role) if limits.min_parent_age == 0 =>
      "{from} is the {role.name} of {to}, so was born first."
    :old_enough_parent(role) => "{from} is the {role.name} of {to}, so was at least "
      + "{limits.min_parent_age} at that birth (--min-parent-age)."
    :young_enough_parent(role) => "{to} is the {role.name} of {from}, so was at most "
      + "{limits.max_parent_age(role)} at that birth (--max-{role.name}-age)."
    :living_parent(role) if posthumous_days(role) == 0 =>
      "{to} is the {role.name} of {from}, so didn't die before that birth."
    :living_parent(role) => "{to} is the {role.name} of {from}, so didn't die more than "
      + "{posthumous_days(role)} days before that birth."
    :stated_age(at) => age_sentence(tree, limits, tree.ages[at])
    :prompt_burial => "The {event_name(tree, gap.from)} gives an age, so is at most "
      + "{prompt_burial_days} days after the death."
  }
}

pub fn cite(tree: Tree, limits: Limits, built: Chronology, fact: Fact) -> Citation {
  match fact {
    :date(event) => cite_date(tree, event)
    :gap(at) => {
      reason = built.reasons[at]
      sentence = rule_sentence(tree, limits, reason.rule, built.network.gaps[at])
      Citation { line: reason.line, sentence }
    }
  }
}
