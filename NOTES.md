# Notes

## Open questions about the spec
- **Should a family with nothing ruled out hide a parent who's stated in another?** The rule is to
  ignore the child's other families, so it does, with no warning. That's so even if it has no mother
  and the other has `_MREL Natural`, which sits badly with rule 7. The alternative is to take a
  missing parent from the other families, or to warn.
- **Does ruling someone out in one family rule them out in all?** A line speaks for its own family
  alone. A mother who's in an adoptive family with her second husband is still the birth mother by
  her first. But so is a woman with `_MREL Step` in one family, if another gives her as the mother.

## Rules that must always hold
1. A tree that could be true is never called impossible because of a vague date or a change of
   calendar.
2. The facts that an explanation cites really conflict.
3. Dropping any one of the cited facts leaves the rest compatible.
4. A date that can't be read is reported, and is never guessed at.
5. A narrowed date never rules out a day on which the event could have happened.
6. If no contradiction is reported, the facts that were read can all be true together, taking an
   event's rival dates as one span.
7. Nobody is checked as a birth parent where the file rules that out, and ruling out one partner
   never silently drops the other. Both open questions are about how far this reaches.
8. No child is checked against two mothers, or two fathers.
9. Each count under "Cited most often" is the number of printed contradictions that cite that line.

## Other rules
Dates
- A date with no calendar mark is Gregorian, with a year that begins in January, unless
  `--old-style-until` covers it. A contradiction that `--old-style-until 1923` would remove says so.
  That's about the facts that it cites, and its dates may still conflict by way of others.
- BEF and AFT include their own date, so "BEF 1850" allows 31 December 1850. FROM…TO means that the
  event is somewhere in that period. A range that ends before it begins is unreadable.
- Each date in a range has its own calendar mark.
- A dual year may be in either calendar, unless it's marked Julian. From 1 January to 24 March, up
  to 1751/52, it means its second year, as does "MAR 1699/00". Any other, as in "15 APR 1699/00",
  may be either year.
- A year needs three or four digits unless it's BCE, so "12 MAR 85" is unreadable.
- If a file gets the warning about a missing TRLR, and its last line is a DATE with no line ending,
  that date is unreadable, whatever it says. So is one that such a line continues, by CONC or CONT.
  The rest of the record is used.
- Case doesn't matter, and months, ABOUT, BEFORE, AFTER and BETWEEN may be spelled out.
- Several dates for one birth or death are rival opinions, and not a contradiction. Any day from the
  earliest to the latest is allowed, even one that none of them gives, with a warning, or any day at
  all if one is unreadable. Other events that are recorded twice happened twice, and an explanation
  tells them apart by their lines.

Ages and events
- Ages are whole years, so "at most 60" lasts until the 61st birthday. Each limit is loose by about
  two weeks, to allow for leap days and a change of calendar.
- A youngest age that's above the matching oldest one is refused. A parent is always at least a day
  older than the child.
- Everyone has a birth and a death, recorded or not. Today's date isn't used, so a living person's
  death is shown as a span that runs into the future.
- No marriage is assumed, and a child may be born before one. An event whose value is N is ignored.
- A family's CENS isn't used, since it doesn't show that both partners were alive.
- A divorce has the same youngest age as a marriage. It has to follow the marriage only if the
  family has exactly one.

Links and damage
- The case of tags and of values such as SEX and PEDI doesn't matter, but that of ids does.
- SEX decides between a mother's and a father's limits. Without it, WIFE and HUSB do. A partner
  who's listed twice in the same role counts once.
- `_FREL` speaks for the HUSB alone and `_MREL` for the WIFE alone, whatever their sex. PEDI, STAT,
  ADOP and a birth's FAMC speak for both. Where a family's lines disagree about someone, ruling them
  out wins, even if they're listed as both HUSB and WIFE.
- If a child has families in which nothing is ruled out, its others are ignored. It was born into
  the one that's stated to be by birth, for either partner, or else into the only one. If the file
  leaves that unclear, by giving several or an adoption that names none, no parents are used and
  there's a warning. A family that's missing or `@VOID@` counts among these, and one with
  `_FREL Step` and no HUSB doesn't.
- Otherwise, each partner of any of its families who isn't ruled out there is a birth parent.
  Someone who's given by several families counts once, with the role and the line of the earliest
  link. After an adoption that names no family, only those stated to be birth parents are used, and
  any others get that same warning, once.
- If those rules give a child two or more different mothers, none is used, even if one is stated to
  be by birth. There's one warning, at the earliest of their links. Fathers are treated likewise.
  The other parent is still used, and so are the partners' marriage and divorce.
- A child's link to a family is cited at its first FAMC, or else at its first CHIL.
- A pedigree of "unknown" rules out whoever it speaks for, without a warning.
- CHIL or FAMC alone is enough for a child, but FAMS alone isn't for a partner. That, and a pointer
  to a missing or duplicated id or to a record that's left out, gets a warning and isn't used.
- A line that isn't valid GEDCOM leaves its whole record out, with a warning. A missing TRLR gets a
  warning too. A file whose first line doesn't begin a record is refused.

The report
- A date in doubt may hide further conflicts until the next run.
- "Cited most often" comes after the last contradiction and before any warnings. It lists the lines
  that two or more contradictions cite, ten at most, with the highest count first and ties by the
  lower line. With no such line, it's left out.
- A contradiction cites the line that's printed before each of its facts, and counts once for a
  line, however many of its facts are there.
