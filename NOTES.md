# Notes

## Rules that must always hold
1. A tree that could be true is never called impossible because of a vague date or a change of
   calendar.
2. The facts that an explanation cites really conflict.
3. Dropping any one of the cited facts leaves the rest compatible.
4. A date that can't be read is reported, and is never guessed at.
5. A narrowed date never rules out a day on which the event could have happened, taking the ages
   that are used as rule 10 does.
6. If no contradiction is reported, the facts that were read can all be true together, taking each
   date as a span that has every day between its readings, and an event's rival dates as one span.
7. Nobody is checked as a birth parent where the file rules that out, and ruling out one partner
   never silently drops the other. A line speaks for its own family alone, but a child's links to one
   id count as one link, even if several records share that id.
8. No child is checked against two mothers, or two fathers.
9. Each count under "Cited most often" is the number of printed contradictions that cite that line.
10. A true age never causes a contradiction or rules out a true day, even with no slack or across a
    change of calendar, if any burial or cremation was prompt.
11. Ages never put a date in doubt, or hide a contradiction that the file has without them.
12. Every age of a person or family is used or reported, and none is guessed at.
13. A date in one of GEDCOM's forms keeps its meaning, whatever typed forms are read too.
14. A full stop after a short word never changes what a date means.
15. A stated birth parent who's in the file is never silently replaced by someone else because their
    partner is ruled out.
16. An event whose value is N changes nobody's parents.
17. A warning never says that no parent is used when one is.

## Other rules
Dates
- A date with no calendar mark is Gregorian, with a year that begins in January, unless
  `--old-style-until` covers it. A contradiction that `--old-style-until 1923` would remove says so.
  That's about the facts that it cites, and its dates may still conflict by way of others.
- BEF and AFT include their own date, so "BEF 1850" allows 31 December 1850. FROM…TO means that the
  event is somewhere in that period. A range that ends before it begins is unreadable.
- Each date in a range has its own calendar mark.
- A dual year may be in either calendar, unless it's marked Julian. From 1 January to 24 March, up
  to 1751/52, it means its second year, as does "MAR 1699/00". Any other, as in "15 APR 1699/00",
  may be either year.
- A year needs three or four digits unless it's BCE, so "12 MAR 85" is unreadable.
- If a file gets the warning about a missing TRLR, and its last line is a DATE with no line ending,
  that date is unreadable, whatever it says. So is one that such a line continues, by CONC or CONT.
  The rest of the record is used.
- Case doesn't matter, and months, ABOUT, BEFORE, AFTER and BETWEEN may be spelled out.
- ABT, BEF, AFT, BET, CAL, EST, SEPT and a month's three letters may end in one full stop, before the
  usual space. No other word may, so "June." and "Int." are unreadable. SEPT is SEP.
- `1850-03-04` and `1850-03` have a year of four digits, a month from 01 to 12 and a day of two
  digits. They may stand wherever `4 MAR 1850` may, but take no BCE or dual year.
- `1914-1918` is `BET 1914 AND 1918`. Each year has four digits, but the second may drop its first
  two if it's a later year that shares them, so `1899-00` is unreadable. This has to be the whole
  date, so `BEF 1901-05` and `@#DJULIAN@ 1901-05` are about May.
- A whole date that fits both forms, as `1901-05` does, is read as the two years, which have every day
  of the month too.
- A typed date means what its GEDCOM form does, or is unreadable for the same reason. It's shown as
  it's written.
- Several dates for one birth or death are rival opinions, and not a contradiction. Any day from the
  earliest to the latest is allowed, even one that none of them gives, with a warning, or any day at
  all if one is unreadable. Other events that are recorded twice happened twice, and an explanation
  tells them apart by their lines.

Age limits and events
- Limits are whole years, so "at most 60" lasts until the 61st birthday. Each limit is loose by about
  two weeks, to allow for leap days and a change of calendar.
- A youngest age that's above the matching oldest one is refused. A parent is always at least a day
  older than the child.
- Everyone has a birth and a death, recorded or not. Today's date isn't used, so a living person's
  death is shown as a span that runs into the future.
- No marriage is assumed, and a child may be born before one.
- An event whose value is N is ignored, and so is any FAMC under it, even a broken one. A DATE or an
  AGE under it still gets its warning.
- A family's CENS isn't used, since it doesn't show that both partners were alive.
- A divorce has the same youngest age as a marriage. It has to follow the marriage only if the
  family has exactly one.

Ages that records give
- An AGE is used under each of a person's checked events but birth, and under HUSB or WIFE in a
  marriage or divorce, if the family has exactly one such partner. A pointer that's broken or
  `@VOID@` counts as a partner. If there are several AGE lines in one place, each is used.
- At a burial, cremation or probate it's the age at death. If the death has no DATE line, a readable
  age at a burial or cremation also puts that event at most 365 days after the death. A DATE line
  that's unreadable or in doubt is still a DATE line.
- Several DEAT records are rivals, so their own ages aren't used. `DEAT N` isn't one of them.
- An age is `72y 3m 1w 2d`, or any of those parts in that order, with up to three digits each. A
  number alone is years, and `<` or `>` may come before either form. CHILD is `<8y`, INFANT `<1y` and
  STILLBORN `0d`. Case doesn't matter, nor spaces between parts or after the sign, but `72 y` and
  `<CHILD` are unreadable.
- An age runs to one more of its last unit. `>40y` begins at 40y and has no end, and `<40y` has no
  beginning and ends at 40y. `--age-slack` widens both ends of an age that's in years alone, as
  CHILD and INFANT are. A year is 365¼ days, and a month a twelfth of that. Each end is rounded down
  to whole days, slack included, and then moved outward by 20 days.
- An AGE that's in another form, empty, or cut off as a date can be, gets "can't be read", in any
  kind of record. Any other that's unused in a person's or family's record gets "isn't used".
- An age is cited as written, at its AGE line, with "give or take" if any slack applies to it.

Links and damage
- The case of tags and of values such as SEX and PEDI doesn't matter, but that of ids does.
- SEX decides between a mother's and a father's limits. Without it, WIFE and HUSB do. A partner
  who's listed twice in the same role counts once.
- `_FREL` speaks for the HUSB alone and `_MREL` for the WIFE alone, whatever their sex. PEDI, STAT,
  ADOP and a birth's FAMC speak for both. Where a family's lines disagree about someone, ruling them
  out wins, even if they're listed as both HUSB and WIFE.
  So a woman who's `_MREL Step` in one family is still used if another gives her as the mother.
- If a child has families in which nothing is ruled out, it was born into the one that's stated to
  be by birth, for either partner, or else into the only one. If the file leaves that unclear, by
  giving several or an adoption that names none, no parents are used and there's a warning. A family
  that's missing or `@VOID@` counts among these, and one with `_FREL Step` and no HUSB doesn't.
- Otherwise, each partner of any of its families who isn't ruled out there is a birth parent.
  Someone who's given by several families counts once, with the role and the line of the earliest
  link. After an adoption that names no family, only those stated to be birth parents are used, and
  any others get that same warning, once.
- If the family that a child was born into has no mother, or no father, that parent is taken from
  its families in which something is ruled out, by the rule above. Only someone who could be that
  parent gets the warning, and nobody is taken who's already the other parent. A family that's
  missing, left out or `@VOID@` has no mother or father.
- A HUSB or WIFE that leads to nobody gives no parent, and so no rival, even if it's stated to be a
  birth parent. One that's `@VOID@` does lead to a person who has that very id.
- Someone who's stated to be a birth parent, in a family with something ruled out, counts even if the
  family that the child was born into gives a different one, unless it gives them too. They have the
  role and the line of their earliest link, even if it's a later one that states it.
- If those rules give a child two or more different mothers, none is used, even if one is stated to
  be by birth. There's one warning, at the earliest of their links. Fathers are treated likewise.
  The other parent is still used, and so are the partners' marriage and divorce.
- The warning that a child's family isn't clear ends "so some possible parents aren't used" if a
  parent of that child is used in the end, and otherwise "so no parents are used".
- Each FAMC that's `@VOID@` stands for a different family, also under BIRT or ADOP. So does each one
  that's empty, though that gets a warning.
- A child's link to a family is cited at its first FAMC, or else at its first CHIL.
- A STAT under a child's FAMC or a family's CHIL that's cut off, as a date can be, rules out both
  partners, whatever it says. It gets no warning but the one about the TRLR.
- A pedigree of "unknown" rules out whoever it speaks for, without a warning.
- CHIL or FAMC alone is enough for a child, but FAMS alone isn't for a partner. That, and a pointer
  to a missing or duplicated id or to a record that's left out, gets a warning and isn't used.
- A line that isn't valid GEDCOM leaves its whole record out, with a warning. A missing TRLR gets a
  warning too. A file whose first line doesn't begin a record is refused.

The report
- The contradictions that a file has without its ages come first. Then come those that the ages add,
  with the facts in doubt still left out. Each of these puts in doubt all that its cited AGE lines
  say, and nothing else, and the table's heading says so.
- A date in doubt may hide further conflicts until the next run.
- "Cited most often" comes after the last contradiction and before any warnings. It lists the lines
  that two or more contradictions cite, ten at most, with the highest count first and ties by the
  lower line. With no such line, it's left out.
- A contradiction cites the line that's printed before each of its facts, and counts once for a
  line, however many of its facts are there.
