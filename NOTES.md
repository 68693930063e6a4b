# Notes

## Open questions about the spec
- **Is a date with no calendar mark Gregorian?** GEDCOM says so, and by default it's read that way.
  But many people copy Julian dates from old registers without marking them, or copy a year
  that began in March without making it dual. Allowing for that always would blur every exact date
  before 1923 and hide real mistakes, so it takes `--old-style-until YEAR`. A contradiction that
  `--old-style-until 1923` would remove says so. That's about the facts that it cites, and its dates
  may still conflict by way of others.

## Rules that must always hold
1. A tree that could be true is never called impossible because of a vague date or a change of
   calendar.
2. The facts that an explanation cites really conflict.
3. Dropping any one of the cited facts leaves the rest compatible.
4. A date that can't be read is reported, and is never guessed at.
5. A narrowed date never rules out a day on which the event could have happened.
6. If no contradiction is reported, the facts that were read can all be true together.

## Other rules
Dates
- BEF and AFT include their own date, so "BEF 1850" allows 31 December 1850. FROM…TO means that the
  event is somewhere in that period. A range that ends before it begins is unreadable.
- Each date in a range has its own calendar mark.
- A dual year may be in either calendar, unless it's marked Julian. From 1 January to 24 March, up
  to 1751/52, it means its second year. Any other, as in "15 APR 1699/00", may be either year.
- A year needs three or four digits unless it's BCE, so "12 MAR 85" is unreadable.
- Case doesn't matter, and months, ABOUT, BEFORE, AFTER and BETWEEN may be spelled out.
- Several dates for one birth or death are rival opinions, and not a contradiction. Any day from the
  earliest to the latest is allowed, with a warning, or any day at all if one is unreadable. Other
  events that are recorded twice happened twice, and an explanation tells them apart by their lines.

Ages and events
- Ages are whole years, so "at most 60" lasts until the 61st birthday. Each limit is loose by about
  two weeks, to allow for leap days and a change of calendar.
- A youngest age that's above the matching oldest one is refused. A parent is always at least a day
  older than the child.
- Everyone has a birth and a death, recorded or not. Today's date isn't used, so a living person's
  death is shown as a span that runs into the future.
- No marriage is assumed, and a child may be born before one. An event whose value is N is ignored.
- A divorce has the same youngest age as a marriage. It has to follow the marriage only if the
  family has exactly one.

Links and damage
- SEX decides between a mother's and a father's limits. Without it, WIFE and HUSB do.
- Only the family that a child was born into gives it parents. If the file leaves that unclear, by
  giving several families or an adoption that names none, no parents are used and there's a warning.
- CHIL or FAMC alone is enough for a child, but FAMS alone isn't for a partner. That, and a pointer
  to a missing or duplicated id, gets a warning and isn't used.
- A line that isn't valid GEDCOM leaves its whole record out, with a warning. A missing TRLR gets a
  warning too. A file whose first line doesn't begin a record is refused.
