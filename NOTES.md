# Notes

## Rules that must always hold
1. A tree that could be true is never called impossible, and never loses a day on which an event
   could have happened, because of a vague date, a change of calendar or a true age. For an age,
   that holds even with no slack, if any burial or cremation was prompt.
2. The facts that an explanation cites really conflict, and dropping any one of them leaves the rest
   compatible.
3. If no contradiction is reported, the facts that were read can all be true together, taking each
   date as a span that has every day between its readings, and an event's rival dates as one span.
4. A date that can't be read is reported, and every age of a person or family is used or reported.
   Neither is ever guessed at.
5. A full stop after a short word never changes what a date means.
6. Ages never put a date in doubt, or hide a contradiction that the file has without them.
7. Nobody is checked as a birth parent where the file rules that out. Ruling out one partner never
   silently drops the other, or replaces a stated birth parent who's in the file. A line speaks for
   its own family alone, but a child's links to one id count as one, even if records share that id.
8. No child is checked against two mothers, or two fathers.
9. A warning never says that no parent is used when one is.
10. An event whose value is N is ignored, and so changes nobody's parents. Any FAMC under it is
    ignored too, even a broken one, but a DATE or an AGE there still gets its warning.
11. Each count under "Cited most often" is the number of printed contradictions that cite that line.

## Other rules
Dates
- A date with no calendar mark has a year that begins in January, unless `--old-style-until` covers
  it. Each date in a range has its own mark.
- BEF and AFT include their own date, so "BEF 1850" allows 31 December 1850. FROM…TO means that the
  event is somewhere in that period. A range that ends before it begins is unreadable.
- A dual year may be in either calendar, unless it's marked Julian. From 1 January to 24 March, up
  to 1751/52, it means its second year, as does "MAR 1699/00". Any other, as in "15 APR 1699/00",
  may be either year.
- A year needs three or four digits unless it's BCE, so "12 MAR 85" is unreadable.
- Months, ABOUT, BEFORE, AFTER and BETWEEN may be spelled out.
- A whole date that could be a month or two years is read as the two years.
- Several dates for one birth or death are rival opinions, and get a warning. If one is unreadable,
  any day at all is allowed. Other events that are recorded twice happened twice, and an explanation
  tells them apart by their lines.

Age limits and events
- Limits are whole years, so "at most 60" lasts until the 61st birthday.
- A youngest age that's above the matching oldest one is refused. A parent is always at least a day
  older than the child.
- Everyone has a birth and a death, recorded or not. Today's date isn't used, so a living person's
  death is shown as a span that runs into the future.
- No marriage is assumed, and a child may be born before one.
- A family's CENS isn't used, since it doesn't show that both partners were alive.

Ages that records give
- An age runs to one more of its last unit. `>40y` begins at 40y and has no end, and `<40y` has no
  beginning and ends at 40y. `--age-slack` widens both ends of an age that's in years alone, as
  CHILD and INFANT are. A year is 365¼ days, and a month a twelfth of that. Each end is rounded down
  to whole days, slack included, and then moved outward by 20 days.
- An age under HUSB or WIFE is used only in a marriage or divorce, and if the family has exactly one
  such partner. A pointer that's broken or `@VOID@` counts as a partner.
- If there are several AGE lines in one place, each is used. But several DEAT records are rivals, so
  their own ages aren't.
- Only a readable age makes a burial or cremation prompt. A death's DATE line prevents that even if
  it's unreadable or in doubt.
- An AGE that's empty, cut off or in no known form gets "can't be read", in any kind of record. Any
  other that's unused in a person's or family's record gets "isn't used".

Links
- CHIL or FAMC alone is enough for a child, but FAMS alone isn't for a partner. That, and a pointer
  to a missing or shared id or to a record that's left out, gets a warning and isn't used.
- `@VOID@` gets no warning for leading nowhere. As a HUSB, WIFE, CHIL or FAMS, it does lead to a
  record that has that very id.
- Each FAMC that's `@VOID@` stands for a different family that has no record, also under BIRT or
  ADOP. So does each one that's empty, though that gets a warning.
- SEX decides between a mother's and a father's limits, and the last F or M counts. Without it, WIFE
  and HUSB do. A partner who's listed twice in the same role counts once.
- `_FREL` speaks for the HUSB alone and `_MREL` for the WIFE alone, whatever their sex. PEDI, STAT,
  ADOP and a birth's FAMC speak for both. Where a family's lines disagree about someone, ruling them
  out wins, even if they're listed as both HUSB and WIFE.

Choosing parents
- A *stepfamily* is any of a child's families in which something is ruled out. One with `_FREL Step`
  is a stepfamily even if it has no HUSB.
- Of its other families, the child's *own* is the one that's stated to be by birth, for either
  partner, or else the only one. If the file leaves that unclear, by giving several or an adoption
  that names none, no parents are used and there's a warning. A family that's missing, left out or
  `@VOID@` counts among these, and has no mother or father.
- The partners in the child's own family are its parents. Anyone else who's a partner in a
  stepfamily, and isn't ruled out there, counts once, with the role and line of their earliest link:
  - If any of those links states that they're a birth parent, they count even if the own family
    gives a different one.
  - If not, they count only as a mother or father that the own family lacks, or if there's no own
    family. After an adoption that names no family they aren't used, and the child gets that same
    warning, once.
- A HUSB or WIFE that leads to nobody gives no parent, and so no rival, even if it's stated to be a
  birth parent.
- Of two or more different mothers, none is used, even if one is stated to be by birth. There's one
  warning, at the earliest of their links. Fathers are treated likewise. The other parent is still
  used, and so are the partners' marriage and divorce.
- The warning that a child's family isn't clear ends "so some possible parents aren't used" if a
  parent of that child is used in the end, and otherwise "so no parents are used".

The file
- The case of letters doesn't matter, except in ids.
- A file whose first line doesn't begin a record is refused.
- A value is cut off if the file has no TRLR and stops, with no line ending, on its line or on a CONC
  or CONT that continues it. What the value says makes no difference, and the rest of the record is
  used. A STAT that's cut off gets no warning but the one about the TRLR.

The report
- The contradictions that a file has without its ages come first. Then come those that the ages add,
  with the facts in doubt still left out. Each of these puts in doubt all that its cited AGE lines
  say, and nothing else, and the table's heading says so.
- An age is cited as written, at its AGE line, with "give or take" if any slack applies to it. A
  child's link to a family is cited at its first FAMC, or else at its first CHIL.
- The Old Style hint is about the facts that a contradiction cites. Its dates may still conflict by
  way of others.
- "Cited most often" comes after the last contradiction and before any warnings. It lists the lines
  that two or more contradictions cite, ten at most, with the highest count first and ties by the
  lower line. With no such line, it's left out.
- A contradiction cites the line that's printed before each of its facts, and counts once for a
  line, however many of its facts are there.
