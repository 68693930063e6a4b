// The value of an AGE line, and how many days it may be since the birth.
import ./calendar { could_be_months_old, could_be_under_months, months_are_near_their_average }
import ./network { Day, is_within }
import ./slack { Slack, no_slack }
import ./span { Span }

table Unit | letter: Str | months: Int | days: Int {
  year     | "Y"         | 12          | 0
  month    | "M"         | 1           | 0
  week     | "W"         | 0           | 7
  day      | "D"         | 0           | 1
}

type Sign = plain | under | over

// These are the most that three digits in each part can add up to.
type Months = Int where 0 <= it <= 999 * (12 + 1)
type Days = Int where 0 <= it <= 999 * (7 + 1)

// An age is rounded down to its `last` unit.
pub type Age { sign: Sign, months: Months, days: Days, last: Unit }

table spelled_out(word: Str) -> Str? {
  "CHILD"     => "<8Y"
  "INFANT"    => "<1Y"
  "STILLBORN" => "0D"
  else        => none
}

const digits = ascii_set("0123456789")

// Reads a count of this unit from the start of the text, and returns what follows it too.
fn Unit.read(self, text: Str) -> (Int, Str)? {
  end = text.skip(0, digits)
  if end > 3 { return none }
  rest = try text[end..].strip_prefix(@letter)
  (try text[..end].to_int(), rest.trim_start())
}

fn parse_parts(sign: Sign, text: Str) -> Age? {
  var rest = text, months = 0, days = 0, last: Unit? = none
  for unit in Unit.all {
    (count, after) = unit.read(rest) else continue
    months += count * unit.months
    days += count * unit.days
    (rest, last) = (after, unit)
  }

  if rest.is_empty() { Age { sign, months, days, last: try last } } else { none }
}

pub fn Age.parse(value: Str) -> Age? {
  written = value.trim().upper_ascii()
  text = spelled_out(written) else written[..]
  sign: Sign = if text.starts_with("<") {
    :under
  } else if text.starts_with(">") {
    :over
  } else {
    :plain
  }

  parts = if sign is :plain { text } else { text[1..].trim_start() }

  // A number alone is years.
  if parts.bytes.all(c => c.is_digit()) {
    parse_parts(sign, "{parts}Y")
  } else {
    parse_parts(sign, parts)
  }
}

// Returns the slack that applies to this age. One that's in years alone is often misstated.
pub fn Age.give_or_take(self, slack: Slack) -> Slack {
  if @last is :year { slack } else { no_slack }
}

// Whether someone could truly give this age on a day. They count its years and months by the
// calendar, and then its weeks and days.
pub spec fn Age.could_be(self, born: Int, day: Int) -> Bool {
  opaque
  match @sign {
    :plain => could_be_months_old(@months, born, day - @days)
      and could_be_under_months(@months + @last.months, born, day - @days - @last.days)
    :under => could_be_under_months(@months, born, day - @days)
    :over => could_be_months_old(@months, born, day - @days)
  }
}

// This is in 48ths of a day, of which a month has 1,461.
spec fn length(months: Int, days: Int) -> Int { 1461 * months + 48 * days }

// Whether NOTES.md's rule allows this age to someone who has lived so many days.
pub spec fn Age.allows(self, slack: Slack, lived: Int) -> Bool {
  opaque
  wider = if @last is :year { length(slack.months(), slack.days()) } else { 0 }
  start = length(@months, @days)
  end = if @sign is :under { start } else { start + length(@last.months, @last.days) }
  (@sign is :under or start - wider < length(0, lived + 20 + 1))
    and (@sign is :over or length(0, lived - 20) <= end + wider)
}

pub proof fn a_true_age_is_allowed(age: Age, slack: Slack, born: Int, day: Int) {
  require age.could_be(born, day)
  claim age.allows(slack, day - born)

  months_are_near_their_average(age.months, born, day - age.days)
  months_are_near_their_average(age.months + age.last.months, born, day - age.days - age.last.days)
}

// This allows for short months, and for a change of calendar.
const spare_days = 20

// A year is 365¼ days, so a month is 487 sixteenths of a day.
fn whole_days(months: Int, days: Int) -> Int { (487 * months).floor_div(16) + days }

// Returns the days on which someone may have been this age, counting their birth as day 0.
pub fn Age.span(self, slack: Slack) -> Span {
  claim every lived: Day {
    is_within(result, lived.number) == @allows(slack, lived.number)
  }

  wider = @give_or_take(slack)
  (months, days) = match @sign {
    :plain => (@months + @last.months, @days + @last.days)
    :under | :over => (Int(@months), Int(@days))
  }

  earliest = whole_days(@months - wider.months(), @days - wider.days()) - spare_days
  latest = whole_days(months + wider.months(), days + wider.days()) + spare_days
  match @sign {
    :plain => Span { earliest, latest }
    :under => Span { latest }
    :over => Span { earliest }
  }
}
