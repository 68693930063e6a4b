# Notes

## Open questions about the spec
- **Is a date with no calendar mark Gregorian?** GEDCOM says so, and by default it's read that way.
  But many people copy Julian dates from old registers without marking them, or copy a year
  that began in March without making it dual. Allowing for that always would blur every exact date
  before 1923 and hide real mistakes, so it takes `--old-style-until YEAR`. A contradiction that
  `--old-style-until 1923` would remove says so. That's about the facts that it cites, and its dates
  may still conflict by way of others.
- **Does "each impossible chronology" mean every conflict?** Once a date is in doubt, its other
  conflicts may go unreported. A father who's buried in 1800, with children born in 1805, 1807 and
  1809, is reported for the last alone. Citing every date that conflicts would show all three, but
  would make one mistake fill many more explanations.
- **Must one of an event's rival dates be right?** Any day between them is allowed, so a birth in
  "1800 or 1900" to a mother who lived from 1830 to 1860 is no contradiction, though neither year
  fits. Trying each date in turn would find that, with explanations that branch.
- **Are a family's partners all parents by birth?** Unless the file says otherwise they are, even if
  they're two women, and a true tree can then be called impossible. If it says that only one is, or
  that the pedigree is unknown, neither is used and there's no warning. The alternative is to judge
  each parent separately, and to warn where that can't be done.
- **Should the last record of a file with no TRLR be trusted?** It's used, with a warning, so a file
  that's cut off in "12 MAR 1850" can give the year 185. Leaving that record out would lose a sound
  one from each file that only lacks its TRLR.

## Rules that must always hold
1. A tree that could be true is never called impossible because of a vague date or a change of
   calendar.
2. The facts that an explanation cites really conflict.
3. Dropping any one of the cited facts leaves the rest compatible.
4. A date that can't be read is reported, and is never guessed at.
5. A narrowed date never rules out a day on which the event could have happened.
6. If no contradiction is reported, the facts that were read can all be true together, taking an
   event's rival dates as one span.

## Other rules
Dates
- BEF and AFT include their own date, so "BEF 1850" allows 31 December 1850. FROM…TO means that the
  event is somewhere in that period. A range that ends before it begins is unreadable.
- Each date in a range has its own calendar mark.
- A dual year may be in either calendar, unless it's marked Julian. From 1 January to 24 March, up
  to 1751/52, it means its second year, as does "MAR 1699/00". Any other, as in "15 APR 1699/00",
  may be either year.
- A year needs three or four digits unless it's BCE, so "12 MAR 85" is unreadable.
- Case doesn't matter, and months, ABOUT, BEFORE, AFTER and BETWEEN may be spelled out.
- Several dates for one birth or death are rival opinions, and not a contradiction. Any day from the
  earliest to the latest is allowed, with a warning, or any day at all if one is unreadable. Other
  events that are recorded twice happened twice, and an explanation tells them apart by their lines.

Ages and events
- Ages are whole years, so "at most 60" lasts until the 61st birthday. Each limit is loose by about
  two weeks, to allow for leap days and a change of calendar.
- A youngest age that's above the matching oldest one is refused. A parent is always at least a day
  older than the child.
- Everyone has a birth and a death, recorded or not. Today's date isn't used, so a living person's
  death is shown as a span that runs into the future.
- No marriage is assumed, and a child may be born before one. An event whose value is N is ignored.
- A family's CENS isn't used, since it doesn't show that both partners were alive.
- A divorce has the same youngest age as a marriage. It has to follow the marriage only if the
  family has exactly one.

Links and damage
- The case of tags and of values such as SEX and PEDI doesn't matter, but that of ids does.
- SEX decides between a mother's and a father's limits. Without it, WIFE and HUSB do. A partner
  who's listed twice in the same role counts once.
- Only the family that a child was born into gives it parents. If the file leaves that unclear, by
  giving several families or an adoption that names none, no parents are used and there's a warning.
- CHIL or FAMC alone is enough for a child, but FAMS alone isn't for a partner. That, and a pointer
  to a missing or duplicated id or to a record that's left out, gets a warning and isn't used.
- A line that isn't valid GEDCOM leaves its whole record out, with a warning. A missing TRLR gets a
  warning too. A file whose first line doesn't begin a record is refused.
