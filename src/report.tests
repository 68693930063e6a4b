// Makes up a history that really happened, and writes it down vaguely and in both calendars. The
// history's dates and ages come from the standard library, and use nothing of the program's.
import time
import ./model { expect_minimal_conflict }
import ./samples { file_of }
import ./slack { Slack }

type Manner = exact | month | year | about | before | after | between | missing
type Style = gregorian | julian | dual_year
type Wobble = Int where -365 <= it <= 365
data Writing { manner: Manner, style: Style, wobble: Wobble }

type Days = Int where 0 <= it <= 14_000

// Each generation is a couple, and the husband is the son of the couple before.
data Generation {
  to_wife_birth: Days,
  to_marriage: Days,
  to_son_birth: Days,
  to_deaths: Days,
  writings: [Writing; 5],
}

// Days count from 1970 here, and from the year 1 in the program.
const days_to_1970 = 719_163

fn date_of(day: Int) -> time.Date { time.Date.from_day_number(day) }

// This is Richards's formula for the Julian calendar.
fn julian_of(day: Int) -> (Int, Int, Int) {
  e = 4 * (day + 2_440_588 + 1401) + 3
  h = 5 * (e % 1461 / 4) + 2
  month = (h / 153 + 2) % 12 + 1
  (e / 1461 - 4716 + (14 - month) / 12, month, h % 153 / 5 + 1)
}

expect julian_of(0) == (1969, 12, 19)

fn words_for(day: Int, style: Style, parts: Int) -> Text {
  date = date_of(day)
  gregorian: (Int, Int, Int) = (date.year, date.month, date.day)
  (year, month, day_of_month) = if style is :gregorian { gregorian } else { julian_of(day) }
  is_dual = style is :dual_year and (month, day_of_month) < (3, 25)
  mark = if style is :gregorian or is_dual { "" } else { "@#DJULIAN@ " }
  words: List<Text> = [
    "{day_of_month}",
    time.month_names[month - 1][..3].upper_ascii(),
    if is_dual { "{year - 1}/{(year % 100).zero_pad(2)}" } else { "{year}" },
  ]

  mark + words.last_items(parts).join(" ")
}

fn Writing.lines(self, tag: Str, day: Int) -> Text {
  before = words_for(day + @wobble.abs(), @style, 3)
  after = words_for(day - @wobble.abs(), @style, 3)
  value = match @manner {
    :exact => words_for(day, @style, 3)
    :month => words_for(day, @style, 2)
    :year => words_for(day, @style, 1)
    :about => "ABT {words_for(day + @wobble, @style, 3)}"
    :before => "BEF {before}"
    :after => "AFT {after}"
    :between => "BET {after} AND {before}"
    :missing => return "|1 {tag} Y"
  }

  "|1 {tag}|2 DATE {value}"
}

fn age(born: Int, day: Int) -> Int {
  (from, to) = (date_of(born), date_of(day))
  to.year - from.year - if (to.month, to.day) < (from.month, from.day) { 1 } else { 0 }
}

// `days` is in the order of the tree's events. The limits are the tightest that the history meets.
data History { records: List<Text>, days: List<Int>, limits: Limits }

fn history_of(generations: [Generation]) -> History {
  var records = List<Text>(), days = List<Int>(), husband = -150_000  // This is in 1559.
  var limits = Limits {
    min_parent_age: 9999,
    max_mother_age: 0,
    max_father_age: 0,
    min_marriage_age: 9999,
    max_age: 0,
  }

  for at, couple in generations.first_items(6) {
    wife = husband + couple.to_wife_birth
    marriage = wife + couple.to_marriage
    son = marriage + 1 + couple.to_son_birth
    death = son + couple.to_deaths
    ways = couple.writings
    records.push("0 @H{at}@ INDI{ways[0].lines("BIRT", husband)}{ways[1].lines("DEAT", death)}")
    records.push("0 @W{at}@ INDI{ways[2].lines("BIRT", wife)}{ways[3].lines("DEAT", death)}")
    records.push("0 @F{at}@ FAM|1 HUSB @H{at}@|1 WIFE @W{at}@{ways[4].lines("MARR", marriage)}")
    if at > 0 { records.insert(records.size - 3, "1 CHIL @H{at}@") }
    days.extend([husband, death, wife, death, marriage])
    limits = Limits {
      min_parent_age: min(limits.min_parent_age, age(wife, son)),
      max_mother_age: max(limits.max_mother_age, age(wife, son)),
      max_father_age: max(limits.max_father_age, age(husband, son)),
      min_marriage_age: min(limits.min_marriage_age, age(wife, marriage)),
      max_age: max(limits.max_age, age(husband, death)),
    }

    husband = son
  }

  History { records, days, limits }
}

fn report_of(history: History, limits: Limits) -> Report {
  file = file_of(["0 HEAD", history.records.join("|")])
  Report.of(file, DateStyle { about: Slack.of_years(1) }, limits)
}

test "a true history is never impossible, and no true day is narrowed away" (
  generations: List<Generation>,
) {
  history = history_of(generations)
  checked = report_of(history, history.limits)
  expect checked.tree.warnings == [] and checked.solution.conflicts == []
  expect checked.solution.spans.size == history.days.size
  for event, day in history.days { expect checked.solution.spans[event].has(day + days_to_1970) }
}

test "under limits that a history may break, each explanation is a minimal conflict" (
  generations: List<Generation>,
) {
  checked = report_of(history_of(generations.first_items(3)), Limits { max_age: 70 })
  for facts in checked.solution.conflicts { expect_minimal_conflict(checked.built.network, facts) }
}
