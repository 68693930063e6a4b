// Why the span that covers a date's readings is just the days that the date may mean.
part of written_date

spec fn WrittenDate.first_date(self) -> Date {
  Date { year: @year, month: @month else 1, day: @day else 1 }
}

// This may be past the end of its month.
spec fn WrittenDate.last_date(self) -> Date {
  Date { year: @year, month: @month else 12, day: @day else 31 }
}

spec fn WrittenDate.last_real_date(self, calendar: Calendar) -> Date {
  last = @last_date()
  Date { ..last, day: min(last.day, calendar.days_in_month(last.year, last.month)) }
}

spec fn WrittenDate.is_not_after(self, calendar: Calendar, date: Date) -> Bool {
  calendar.has(@first_date()) and is_at_most_months_after(@first_date(), 0, date)
}

spec fn WrittenDate.is_not_before(self, calendar: Calendar, date: Date) -> Bool {
  calendar.has(@first_date()) and is_at_most_months_after(date, 0, @last_date())
}

// A day may lie between two readings, so each end of the span is accounted for by itself.
spec fn WrittenDate.starts_by(self, calendar: Calendar, day: Int, slack: Slack) -> Bool {
  opaque
  any date: Date {
    @is_not_after(calendar, date) and is_near(calendar, date, day, slack)
  }
}

spec fn WrittenDate.lasts_until(self, calendar: Calendar, day: Int, slack: Slack) -> Bool {
  opaque
  any date: Date {
    @is_not_before(calendar, date) and is_near(calendar, date, day, slack)
  }
}

spec fn WrittenDate.is_covered(self, calendar: Calendar, slack: Slack, covered: Span?) -> Bool {
  (every day: Int {
    if @starts_by(calendar, day, slack) {
      covered is some(span) and (span.earliest else day) <= day
    }
  })
    and every day: Int {
      if @lasts_until(calendar, day, slack) {
        covered is some(span) and day <= (span.latest else day)
      }
    }
}

spec fn are_covered(
  calendars: [Calendar],
  readings: [WrittenDate],
  slack: Slack,
  covered: Span?,
) -> Bool {
  every calendar in calendars {
    every reading in readings { reading.is_covered(calendar, slack, covered) }
  }
}

spec fn WrittenDate.opens(self, calendar: Calendar, slack: Slack, span: Span) -> Bool {
  calendar.has(@first_date())
    and span.earliest is not none
    and (not slack.is_zero() or span.earliest == calendar.day_number(@first_date()))
}

spec fn WrittenDate.closes(self, calendar: Calendar, slack: Slack, span: Span) -> Bool {
  calendar.has(@first_date())
    and span.latest is not none
    and (not slack.is_zero() or span.latest == calendar.day_number(@last_real_date(calendar)))
}

spec fn has_ends_of(
  calendars: [Calendar],
  readings: [WrittenDate],
  slack: Slack,
  span: Span,
) -> Bool {
  (any calendar in calendars {
    any reading in readings { reading.opens(calendar, slack, span) }
  })
    and any calendar in calendars {
      any reading in readings { reading.closes(calendar, slack, span) }
    }
}

// Each date that this could name is in one of the calendars, and among or between the readings.
spec fn WrittenDate.is_spanned_by(
  self,
  calendars: [Calendar],
  readings: [WrittenDate],
  until: Int?,
) -> Bool {
  opaque
  every calendar: Calendar {
    every date: Date {
      if @could_name(calendar, date, until) {
        calendars.has(calendar)
          and (any reading in readings { reading.is_not_after(calendar, date) })
          and (any reading in readings { reading.is_not_before(calendar, date) })
      }
    }
  }
}

spec fn WrittenDate.could_name_ends_of(
  self,
  calendars: [Calendar],
  readings: [WrittenDate],
  until: Int?,
) -> Bool {
  opaque
  every calendar in calendars {
    every reading in readings {
      if calendar.has(reading.first_date()) {
        @could_name(calendar, reading.first_date(), until)
          and @could_name(calendar, reading.last_real_date(calendar), until)
      }
    }
  }
}

proof fn no_day_is_lost(
  written: WrittenDate,
  calendars: [Calendar],
  readings: [WrittenDate],
  slack: Slack,
  until: Int?,
  covered: Span?,
) {
  require written.is_spanned_by(calendars, readings, until)
  require are_covered(calendars, readings, slack, covered)
  claim every day: Int {
    if written.could_be(day, slack, until) { covered is some(span) and span.has(day) }
  }
}

proof fn a_date_is_near_itself(calendar: Calendar, date: Date, slack: Slack) {
  require calendar.is_real(date)
  claim is_near(calendar, date, calendar.day_number(date), slack)
}

proof fn no_day_is_added(
  written: WrittenDate,
  calendars: [Calendar],
  readings: [WrittenDate],
  slack: Slack,
  until: Int?,
  span: Span,
) {
  require written.could_name_ends_of(calendars, readings, until)
  require has_ends_of(calendars, readings, slack, span)
  claim written.names_a_day(until)
  claim if slack.is_zero() { written.could_be_either_end(span, slack, until) }

  prove every calendar: Calendar {
    every date: Date {
      if written.could_name(calendar, date, until) {
        written.could_be(calendar.day_number(date), slack, until)
      }
    }
  } by {
    a_date_is_near_itself(calendar, date, slack)
  }
}
