// How far on either side of its date an "about" reaches, written as 5y, 18m or 30d.

table Unit | letter: Str | months: Int | days: Int {
  year     | "y"         | 12          | 0
  month    | "m"         | 1           | 0
  day      | "d"         | 0           | 1
}

type Count = Int where 0 <= it <= 9999

pub type Slack { count: Count, unit: Unit }

pub const no_slack = Slack { count: 0, unit: :day }

pub fn Slack.of_years(count: Count) -> Slack { Slack { count, unit: :year } }
pub fn Slack.months(self) -> Int { @count * @unit.months }
pub fn Slack.days(self) -> Int { @count * @unit.days }
pub fn Slack.is_zero(self) -> Bool { @months() == 0 and @days() == 0 }

pub Slack is Shown {
  fn text(self) -> Text { "{@count}{@unit.letter}" }
}

pub Slack is FromText {
  misfit = "must be up to 9999 years, months or days, as in 5y, 18m or 30d"

  fn read(text: Str) -> Slack? {
    unit = try Unit.all.first_where(unit => text.ends_with(unit.letter))
    Slack { count: try Count.of(try text.trim_suffix(unit.letter).parse_digits(10)), unit }
  }
}

test "a slack reads back as it's written" (slack: Slack) { expect Slack.read("{slack}") == slack }

test "a slack needs a count and a unit" {
  expect Slack.read(each("5", "y", "-1y", "10000d")) is none
}
