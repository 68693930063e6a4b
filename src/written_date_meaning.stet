// What a written date may mean. It starts from a real day, and asks how that could be written.
part of written_date

spec fn WrittenDate.has_month_and_day_of(self, date: Date) -> Bool {
  (@month else date.month) == date.month and (@day else date.day) == date.day
}

// Whether someone could have written this for `date`, whose own year counts from January.
spec fn WrittenDate.could_name(
  self,
  calendar: Calendar,
  date: Date,
  old_style_until: Int?,
) -> Bool {
  is_old_style = old_style_until is some(until) and @year <= until and @calendar != :gregorian
  is_its_calendar = match calendar {
    :gregorian => @calendar != :julian
    :julian => @calendar == :julian or @is_dual or is_old_style
  }

  // A year that began on 25 March ran on into the next. "MAR" alone may be all of either March.
  is_early =
    date.month < 3 or (date.month == 3 and (date.day < 25 or (@month is not none and @day is none)))
  is_in_march_year = date.year == @year + 1 and @year <= 1751 and is_early
  is_its_year = if not @is_dual {
    date.year == @year or (is_old_style and is_in_march_year)
  } else if @month is not none and @year <= 1751 and is_early {
    is_in_march_year
  } else {
    date.year == @year or date.year == @year + 1
  }

  calendar.is_real(date) and is_its_calendar and is_its_year and @has_month_and_day_of(date)
}

pub spec fn WrittenDate.names_a_day(self, old_style_until: Int?) -> Bool {
  any calendar: Calendar {
    any date: Date { @could_name(calendar, date, old_style_until) }
  }
}

// Whether a day is within the slack of a date. Months are counted by the calendar, as ages are.
spec fn is_near(calendar: Calendar, date: Date, day: Int, slack: Slack) -> Bool {
  opaque
  any near: Date {
    calendar.is_real(near)
      and is_at_most_months_after(near, slack.months(), date)
      and is_at_most_months_after(date, slack.months(), near)
      and -slack.days() <= day - calendar.day_number(near) <= slack.days()
  }
}

// Whether something that happened on this day could truthfully be given this date.
pub spec fn WrittenDate.could_be(self, day: Int, slack: Slack, old_style_until: Int?) -> Bool {
  any calendar: Calendar {
    any date: Date {
      @could_name(calendar, date, old_style_until) and is_near(calendar, date, day, slack)
    }
  }
}

pub spec fn WrittenDate.could_be_either_end(
  self,
  span: Span,
  slack: Slack,
  old_style_until: Int?,
) -> Bool {
  (span.earliest is some(first) and @could_be(first, slack, old_style_until))
    and (span.latest is some(last) and @could_be(last, slack, old_style_until))
}
