# treedates

Narrows the possible dates in a GEDCOM family tree, and explains each impossible chronology with a
minimal set of conflicting facts.

    stet build -o tmp/treedates
    tmp/treedates examples/hale.ged
    tmp/treedates --about 2y --max-mother-age 50 < examples/hale.ged

The report lists contradictions, the lines that they cite most often, warnings, and then every
event's possible days, as Gregorian dates. This is from the first example, whose whole report is in
examples/hale.txt:

```
Contradiction 1: these 4 facts can't all be true.
  line 24: The birth of Tom Hale (@I4@) is dated 1703, which is 1 JAN 1703 to 31 DEC 1703.
  line 29: John Hale (@I1@) is the father of Tom Hale (@I4@), so didn't die more than 300 days before that birth.
  line 9: The burial of John Hale (@I1@) isn't before the death of John Hale (@I1@).
  line 10: The burial of John Hale (@I1@) is dated @#DJULIAN@ 3 JUN 1699, which is 13 JUN 1699.

Mary Ward (@I2@)
  birth  BET 1675 AND 1690  1 JAN 1675 to 15 JAN 1684  narrowed
  death  31 APR 1740        1 FEB 1700 to 30 JAN 1807  unreadable
```

It exits with 0 if there's no contradiction (even with warnings), 1 if there is one, 2 for a wrong
option or a file that it can't read, and 3 if the report couldn't be written. A closed pipe ends it
quietly, with 141.

| Option | Default | Meaning |
|-|-|-|
| `--about SLACK` | 5y | How far either way ABT, CAL, EST and INT reach, as in 5y, 18m or 30d |
| `--age-slack SLACK` | 2y | How far either way a record's age may be off, if it's in years alone |
| `--min-parent-age N` | 12 | The youngest age at a child's birth |
| `--max-mother-age N` | 60 | A mother's oldest age at a birth |
| `--max-father-age N` | 95 | A father's oldest age at a birth |
| `--min-marriage-age N` | 12 | The youngest age at a marriage |
| `--max-age N` | 122 | The oldest age that anyone reaches |
| `--old-style-until YEAR` | off | Up to this year, a date that isn't marked Gregorian may be Julian, and up to 1751 its year may begin on 25 March |

## The rules
Besides the age limits, a life's events come between birth and death, and burial, cremation and
probate come after death. Both partners are alive and old enough to marry at a marriage or a divorce.
A divorce follows the marriage, but that's checked only if the family records exactly one. A mother
is alive at a birth, and a father died at most 300 days before it. Events may share a day. If the
file gives a child two mothers, or two fathers, neither is used and there's a warning. If the family
that it was born into lacks one, that parent may come from a stepfamily. Someone who's stated there
to be a birth parent counts even if it has a different one, which makes two. NOTES.md has the finer
points.

A contradiction puts its two dates *in doubt*, or all its facts if it has no dates, as when someone
is their own ancestor. The check goes on without those until nothing else conflicts, and what's left
narrows the dates. So narrowed dates take the family links on trust. One wrong link can put many
dates in doubt, so the report lists up to ten lines that two or more contradictions cite:

```
Cited most often, so check these first
  line 12: 2 contradictions
  line 16: 2 contradictions
```

## Ages
An AGE at a census, a marriage, a burial or another event narrows dates as any other fact does. It
may be `72y 3m 1w 2d` or some of those parts, a number of years, `<40y`, `>21y`, CHILD, INFANT or
STILLBORN. An age is taken to be rounded down, so `40y` lasts until the 41st birthday, with 20 days
to spare at each end. One that's in years alone is widened by `--age-slack` too. **The British
census of 1841, which rounds ages down to fives, needs `--age-slack 5y`.**

At a burial, cremation or probate, it's the age at death. A partner's age at a marriage or a divorce
goes under HUSB or WIFE. Any age of a person or a family that isn't used gets a warning.

A date is trusted more than an age. The contradictions that a file has without its ages come first,
and then those that the ages add. Each of those puts just its AGE lines in doubt, and no date:

```
Contradiction 1: these 3 facts can't all be true.
  line 6: The census entry of @A@ is dated 6 JUN 1841.
  line 7: @A@ was aged 30y at the census entry of @A@, give or take 2y (--age-slack).
  line 4: The birth of @A@ is dated 1800, which is 1 JAN 1800 to 31 DEC 1800.
```

## Dates as people type them
These are read too, in upper or lower case. Each means what its GEDCOM form does, also under
`--about` and `--old-style-until`, and the report shows it as it's written.

| Typed | Read as | Rule |
|-|-|-|
| `Abt. 2 Apr. 1812` | `ABT 2 APR 1812` | ABT, BEF, AFT, BET, CAL, EST and a month's three letters may end in one full stop, before the usual space |
| `14 Sept 1812` | `14 SEP 1812` | With or without a full stop |
| `1850-03-04`, `1850-03` | `4 MAR 1850`, `MAR 1850` | The year has four digits, the month two (01 to 12) and the day two. It may follow a calendar mark or a word such as BEF, or be either end of a range |
| `1914-1918`, `1914-18` | `BET 1914 AND 1918` | Each year has four digits. The second may drop its first two if it's a later year that shares them. It has to be the whole date |

Other forms, such as `1850-3-4`, `1850-13`, `1914 - 1918`, `ABT 1914-18` and `Q1 1884`, are reported
as unreadable.

## Limits
- **A date with no calendar mark is Gregorian.** One that was copied unmarked from an old register
  can make a false contradiction, unless you give `--old-style-until`. A contradiction has a hint if
  `--old-style-until 1923` would remove it, so there's none for later dates.
- **After 1751, a year that began in March needs a dual year,** as in `10 FEB 1780/81`.
  `--old-style-until` doesn't allow for one that late.
- **`1901-05` is read as 1901 to 1905, without a warning.** It could also be May 1901, and the range
  has every day of both. So a mistake in that month may pass unless you write `MAY 1901`. This only
  affects a whole date whose last two digits are 01 to 12, and above the year's own.
- **A date in doubt may hide further conflicts until the next run.** A father who's buried in 1800,
  with children born in 1805, 1807 and 1809, is reported for the last alone. So run it again after
  a correction.
- **One mistyped year can put most dates in doubt,** so correct the most cited line first.
- **Any day between rival dates is allowed.** A birth in "1800 or 1900" to a mother who lived from
  1830 to 1860 is no contradiction, though neither year fits.
- **Any day between a date's two readings is allowed,** since a date is a span. A christening on
  `15 APR 1699/00` is no contradiction in a life from June to December 1699, though neither April
  fits. The same goes for a date that `--old-style-until` gives a second reading.
- **A burial or cremation that gives an age is taken to be prompt,** if the death has no DATE line.
  That's at most 365 days after the death, so give the death a date, even a vague one, if it wasn't.
- **A true age is put in doubt along with a wrong one that it conflicts with.** Nothing says which
  is right, though the wrong one is often the most cited.
- **A MARR or DIV in a person's record isn't checked.** Only those in a family's record are.
- **Any pedigree but birth silently rules out whoever it speaks for,** even one that's "unknown",
  empty, misspelled or a sealing. Their dates aren't checked against the child's. "Natural" and
  "biological" count as birth. `ADOP HUSB` rules out both partners.
- **A stated birth parent who isn't in the file is no rival.** If a stepfamily has `WIFE @VOID@`,
  `_MREL Natural` and `_FREL Step`, the mother in the child's plain family is still used, without a
  warning. That can give a false contradiction.
- **A child's links to one shared id count as one.** If two families have that id, a foster link to
  one cancels a birth link to the other. The id gets a warning, but a plain family's parents are
  then used, which can give a false contradiction.
- **Lines that a cut loses can't be allowed for.** A file with no TRLR gets a warning, and is checked
  as it stands. If a lost line ruled out a parent, there may be a false contradiction.

## The GEDCOM that it reads
- Versions 5.5, 5.5.1 and 7, in UTF-8, ASCII or UTF-16.
- Exact and partial dates, ABT, CAL, EST, INT, BEF, AFT, BET…AND, FROM…TO, BCE, the Gregorian and
  Julian calendars, and dual years. If a file has no TRLR and stops on a date with no line ending,
  that date is reported as unreadable.
- BIRT, CHR, BAPM, CONF, CENS, EMIG, IMMI, NATU, RETI, DEAT, BURI, CREM, PROB, MARR and DIV.
- AGE under each of those but BIRT. It's unreadable if the file stops on it, as a date is.
- HUSB, WIFE, CHIL, FAMC and SEX. PEDI, STAT and ADOP say whether a child was born to a family.
  `_FREL` says that of the HUSB alone and `_MREL` of the WIFE, so a step-parent's partner is still
  checked. If the file stops on a link's STAT, as it can on a date, both partners are ruled out.

**Left out:** Hebrew and French Republican dates and date phrases, which are reported as unreadable.
Other events and attributes, whose dates are only checked for being readable, and whose ages are
reported as unused. TIME, ASSO, ALIA, negative assertions (NO) and zipped files. Accented letters in
ANSEL or another old encoding, which show as `�` in names.

## What's proved, and what's tested
The proofs cover the reasoning, in any run that finishes. Reading the file and wording the report
are only tested, apart from the few steps that are named here. A *span* is the days from an event's
earliest to its latest, and a *fact* is a date or a rule, as a contradiction cites it.

"True" means true as the program reads the file, under your options: the links are right, "about" is
within its slack, and an unmarked date is Gregorian unless `--old-style-until` covers it.
src/written_date_meaning.stet, src/date_value.stet, src/age.stet and src/chronology_meaning.stet
have the exact meanings.

**Proved**
- A date's span has every day that it could mean: in either calendar, with a dual year, in the Old
  Style if that's asked for, and within the slack. A date that names no real day gets no span.
  Unless it's approximate, a span begins and ends on days that the date could mean.
- An event keeps every day from its earliest date to its latest, and no others. With no date, or
  with one that can't be read, it may be on any day. That's the span that an explanation cites.
- A tree is held to the rules above, with none missing and none stricter. An age limit is loose by
  about two weeks, and never rules out someone who meets it by their birthdays. That's so even if
  the calendar changed in their life, in the years 1 to 2099.
- A record's age allows just the days that NOTES.md gives it. Those have every day on which it was
  true by the calendar, with any slack or none, and across a change of calendar in those same years.
- Ages never put a date in doubt or hide a contradiction. The contradictions that a tree has without
  its ages come first, and any others put only ages in doubt.
- The fact for a rule has the number of days that the rule gives. One about a parent or an age is
  also between the right events of the right people.
- No child is checked against two mothers, or two fathers, whatever the file says.
- Three steps in choosing a child's parents are right, each taken by itself:
  - In a stepfamily, a partner who's ruled out is dropped. The others are kept, unless an adoption
    leaves them unclear.
  - Beside the child's own family, someone who's stated to be a birth parent in a stepfamily always
    counts. Anyone else there counts only as a parent that the child's own family lacks.
  - A sole mother or father is taken, at the earliest link. Of several, none is.
- Once a DATE line is seen to be cut off, it gets no span.
- Given the lines that each contradiction cites, the list of the most cited has the right lines and
  counts, in the right order.
- Narrowing never loses a day that's possible under the facts that aren't in doubt. Apart from ages,
  only facts that a contradiction cites are put in doubt.
- Each calendar numbers its days consecutively and in order, and a day's number turns back into the
  right Gregorian date.

**Checked on every run, by a check that's proved right:** the facts in an explanation really
conflict, and dropping any one leaves the rest compatible. If the tree's facts can't all be true, at
least one contradiction is reported, though maybe not all. Each one that the ages add cites an age.
The search itself is only tested, and a wrong answer from it would stop the program.

Together these prove that a tree which could be true, ages and all, gets no contradiction and loses
no true day, if any burial that's taken to be prompt was. If only its ages are wrong, only ages are
put in doubt. If there's no contradiction, some days meet every event's span, every rule and every
age that's used. Where an event has rival dates, or a date has two readings, its day may fall between
them.

**Only tested**
- Splitting the file into records, seeing that a line is cut off, parsing a date's words, and giving
  each date to its event.
- That a typed date means what its GEDCOM form does, that a full stop after a short word changes
  nothing, and that a date such as `1901-05` keeps every day of both its meanings.
- Parsing an age, whose it is and at which event, and that each one is either used or reported.
- Which ages are put in doubt: all that the cited AGE lines say, and no others.
- Whom a link rules out, which of a child's families are used, and the code that joins the steps
  above.
- That each date which can't be read, and each parent who's unclear, gets its warning, and that a
  warning is right about which parents are used.
- That the lines which are counted as cited are the ones that are printed.
- That a file isn't refused, or a run stopped, for no good reason.
- The report's sentences, line numbers and table, the Old Style hint, the options and exit codes,
  and that no contradiction is given twice.
- The lengths of the months, how the two calendars line up, the units of slacks and ages, and which
  kinds of event come during a life or after it. The proofs take those from the code.
- That an approximate date reaches no further than its slack, that narrowed spans are as tight as
  they can be, and that the program ends.

The tests compare the solver with a slow model, and run made-up histories from the file to the
printed report. Those have every kind of event, adoptions, rival dates, typed dates and a change of
calendar.
- A true history is never called impossible, and each true day is in its printed span. That's so
  with true ages of every form, and no slack for them.
- With misstated ages, the report begins with the contradictions of the same file without ages, and
  its table is that of the file without the cited AGE lines.
- In one with mistakes, each explanation is read back from its sentences and line numbers, and has
  to be a minimal conflict. It has the hint just when `--old-style-until 1923` would remove it.
- In one with spoiled dates, each is reported at its line, and the results are those with no date.
- In one that's cut off in a date, that date is reported and unused, and the others are unchanged.
- The list of the most cited lines agrees with a count of the printed contradictions.
- Line endings don't change the report, and the case of letters changes no fact.

Other drawn files have links that go anywhere, ids that are shared or missing, and damaged records.
Each pointer there has to be reported unless it leads to one whole record, and each age unless it's
used. Drawn households, with step-parents, adoptions and `@VOID@` families, have to give just the
parents and warnings that a plain model does. A denied event in one, such as `ADOP N`, has to change
nothing.

A tree of 100,000 people takes about a second, and one of a million about 16 seconds and 2 GB. With
four ages for each person, one in a hundred of them wrong, those take about 4 seconds, and 40
seconds and 4 GB. Time can grow with the square of the number of generations, of one parent's
children or of one person's ages. It also grows with the number of people times the number of loops,
such as someone who's their own ancestor. Among 100,000 people, 100 children in the wrong families
take about 6 seconds, and 1,000 about 50. If the tree has ages too, that can take several times as
long, and the report can run to gigabytes.
