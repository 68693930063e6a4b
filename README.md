# treedates

treedates checks the dates in a GEDCOM family tree. It works out the days on which each event could
have happened. Where the dates can't all be true, it explains why with a minimal set of conflicting
facts.

## Running it
Build it, and then give it a file, or a tree on standard input:

```sh
stet build -o tmp/treedates
tmp/treedates <<'END'
0 HEAD
0 @MARY@ INDI
1 BIRT
2 DATE BET 1790 AND 1830
1 DEAT
2 DATE 1858
0 @TOM@ INDI
1 BIRT
2 DATE 3 MAY 1860
0 @ANNE@ INDI
1 BIRT
2 DATE 1835
0 @F1@ FAM
1 WIFE @MARY@
1 CHIL @TOM@
1 CHIL @ANNE@
0 TRLR
END
```

This is the whole report. Tom can't have been born after his mother died, and Anne's birth narrows
her mother's.

```
Checked 3 people and 1 family: 1 contradiction, 0 warnings.

Contradiction 1: these 3 facts can't all be true.
  line 9: The birth of @TOM@ is dated 3 MAY 1860.
  line 15: @MARY@ is the mother of @TOM@, so didn't die before that birth.
  line 6: The death of @MARY@ is dated 1858, which is 1 JAN 1858 to 31 DEC 1858.

Dates as recorded, and the days that are possible (Gregorian)
These ignore the dates that a contradiction cites, or all its facts if it cites no date.

@MARY@
  birth  BET 1790 AND 1830  1 JAN 1790 to 15 JAN 1824  narrowed
  death  1858               1 JAN 1835 to 29 JAN 1947  in doubt

@TOM@
  birth  3 MAY 1860  18 DEC 1801 to 28 JAN 1885  in doubt
  death  -           18 DEC 1801 to 12 FEB 2008  inferred

@ANNE@
  birth  1835  1 JAN 1835 to 31 DEC 1835
  death  -     1 JAN 1835 to 14 JAN 1959  inferred
```

`tmp/treedates examples/hale.ged` is a longer example, and its report is in examples/hale.txt.

A contradiction puts its two dates *in doubt*, or all its facts if it has no dates, as when someone
is their own ancestor. The check goes on without those until nothing else conflicts, and what's left
narrows the dates. The report also lists the lines that several contradictions cite, and warns of
lines that it couldn't use.

The exit code is 0 if there's no contradiction, even with warnings, and 1 if there is one. It's 2
for a wrong option or a file that can't be read, 3 if the report couldn't be written, and 141 after
a closed pipe.

| Option | Default | Meaning |
|-|-|-|
| `--about SLACK` | 5y | How far either way ABT, CAL, EST and INT reach, as in 5y, 18m or 30d |
| `--age-slack SLACK` | 2y | How far either way a record's age may be off, if it's in years alone |
| `--min-parent-age N` | 12 | The youngest age at a child's birth |
| `--max-mother-age N` | 60 | A mother's oldest age at a birth |
| `--max-father-age N` | 95 | A father's oldest age at a birth |
| `--min-marriage-age N` | 12 | The youngest age at a marriage |
| `--max-age N` | 122 | The oldest age that anyone reaches |
| `--old-style-until YEAR` | off | Up to this year, a date that isn't marked Gregorian may be Julian, and up to 1751 its year may begin on 25 March |

## The rules
- Everyone meets the age limits above. Events may share a day.
- A life's events come between birth and death. Burial, cremation and probate come after death.
- Both partners are alive and old enough to marry at a marriage or a divorce. A divorce follows the
  marriage.
- A mother is alive at a birth, and a father died at most 300 days before it.
- Only parents by birth are checked. If a child has two mothers, or two fathers, neither is used and
  there's a warning.
- An age that a record gives narrows dates too. At a burial, cremation or probate, it's the age at
  death. A date is trusted more than an age, so only the age is put in doubt if they conflict.

NOTES.md has the finer points, such as how parents are chosen in a stepfamily.

## What it reads
It reads GEDCOM 5.5, 5.5.1 and 7, in UTF-8, ASCII or UTF-16.

**Events** are BIRT, CHR, BAPM, CONF, CENS, EMIG, IMMI, NATU, RETI, DEAT, BURI, CREM, PROB, MARR and
DIV. **Links** are HUSB, WIFE, CHIL and FAMC, along with SEX. PEDI, STAT, ADOP, `_FREL` and `_MREL`
say whether a child was born to a partner.

**Dates** may be exact or partial, and may use ABT, CAL, EST, INT, BEF, AFT, BET…AND, FROM…TO and
BCE. They may be Gregorian or Julian, and have dual years. These typed forms are read too. Each
means what its GEDCOM form does, or is unreadable for the same reason, and is shown as it's written.

| Typed | Read as | Rule |
|-|-|-|
| `Abt. 2 Apr. 1812` | `ABT 2 APR 1812` | Only ABT, BEF, AFT, BET, CAL, EST, SEPT and a month's three letters may end in one full stop, before the usual space. |
| `14 Sept 1812` | `14 SEP 1812` | SEPT is September. |
| `1850-03-04`, `1850-03` | `4 MAR 1850`, `MAR 1850` | The year has four digits, the month two (01 to 12) and the day two. It may stand wherever `4 MAR 1850` may, but takes no BCE or dual year. |
| `1914-1918`, `1914-18` | `BET 1914 AND 1918` | Each year has four digits. The second may drop its first two if it's a later year that shares them. It has to be the whole date. |

Other forms, such as `1850-3-4`, `1914 - 1918`, `ABT 1914-18` and `Q1 1884`, are reported as
unreadable.

**Ages** are read under each event but BIRT, and a partner's goes under HUSB or WIFE. An age is
`72y 3m 1w 2d`, or any of those parts in that order, with up to three digits each. A number alone is
years, and `<` or `>` may come before either form. CHILD is `<8y`, INFANT is `<1y` and STILLBORN is
`0d`. Spaces between the parts or after the sign don't matter, but `72 y` and `<CHILD` are
unreadable.

**It leaves out** TIME, ASSO, ALIA, negative assertions (NO) and zipped files. Hebrew dates, French
Republican dates and date phrases are reported as unreadable. The dates of other events and
attributes are only checked for being readable, and their ages are reported as unused. Accented
letters in ANSEL or another old encoding show as `�` in names.

## Limits
These can give a false contradiction:
- **A date with no calendar mark is Gregorian,** unless you give `--old-style-until`. A contradiction
  has a hint if `--old-style-until 1923` would remove it, so there's none for later dates.
- **After 1751, a year that began in March needs a dual year,** as in `10 FEB 1780/81`.
- **The British census of 1841 needs `--age-slack 5y`,** since it rounds ages down to fives.
- **A burial or cremation that gives an age is taken to be within 365 days of the death,** if that
  has no DATE line. Give the death a date, even a vague one, if it was longer.
- **`1898-02` and `BEF 1901-05` are about months,** even if their writer meant two years.
- **A stated birth parent who isn't in the file is no rival.** If a stepfamily has `WIFE @VOID@`,
  `_MREL Natural` and `_FREL Step`, the mother in the child's plain family is still used, without a
  warning.
- **A child's links to one shared id count as one.** If two families have that id, a foster link to
  one cancels a birth link to the other. The id gets a warning, but a plain family's parents can
  then be used.
- **A file with no TRLR is checked as it stands,** with a warning, though a line that it has lost may
  have ruled out a parent.

These can let a mistake pass:
- **A date in doubt may hide further conflicts,** so run it again after each correction.
- **Any day between rival dates is allowed.** A birth in "1800 or 1900" to a mother who lived from
  1830 to 1860 is no contradiction.
- **Any day between a date's two readings is allowed.** A christening on `15 APR 1699/00` fits a life
  from June to December 1699. The same goes for a second reading from `--old-style-until`.
- **`1901-05` is read as 1901 to 1905, without a warning.** Write `MAY 1901` if you mean the month.
- **A divorce has to follow the marriage only if the family records exactly one.** A MARR or DIV in a
  person's record isn't checked at all.
- **Any pedigree but birth silently rules out whoever it speaks for,** even one that's "unknown",
  empty, misspelled or a sealing. "Natural" and "biological" count as birth. `ADOP HUSB` rules out
  both partners.
- **A damaged line leaves its whole record out,** with a warning. If it should have begun a record,
  the one before is left out too. A note whose text breaks onto a line such as `0 children living`
  ends its record without a warning.
- **If a file with no TRLR stops on a date or an age, that's unreadable.** If it stops on a link's
  STAT, both partners are ruled out.

These can make a report hard to use:
- **Narrowed dates take the family links on trust.** One wrong link or mistyped year can put most
  dates in doubt, so correct the most cited line first.
- **A true age is put in doubt along with a wrong one that it conflicts with,** though the wrong one
  is often the most cited.
- **Large trees take time.** A tree of 100,000 people takes about a second, and one of a million
  about 16 seconds and 2 GB. With four ages each, one in a hundred of them wrong, those take about 4
  seconds, and 40 seconds and 4 GB. Time can grow with the square of the number of generations, of
  one parent's children or of one person's ages.
- **Wrong links make it slower still,** by the number of people times the number of loops, such as
  someone who's their own ancestor. Among 100,000 people, 100 children in the wrong families take
  about 6 seconds, and 1,000 about 50. If the tree has ages too, that can take several times as
  long, and the report can run to gigabytes.

## What's proved, and what's only tested
The proofs cover the reasoning, in any run that finishes. "True" here means true as the program
reads the file, under your options: the links are right, "about" is within its slack, an unmarked
date is in the calendar that it's read in, and any burial that's taken to be prompt was.

**These are proved:**
- A tree that could be true gets no contradiction, and loses no true day. If only its ages are
  wrong, only ages are put in doubt.
- A date keeps every day that it could mean. Unless it's approximate, it begins and ends on such
  days. One that names no real day, or is seen to be cut off, isn't used and gets a warning.
- An event keeps every day from its earliest date to its latest, and no others.
- A tree is held to the rules above, with none missing and none stricter. Each cited rule has the
  right number of days, and one about a parent or an age is between the right people's events.
- An age limit is loose by about two weeks, and a record's age allows just the days that NOTES.md
  gives it. Neither rules out a true age, even across a change of calendar in the years 1 to 2099.
- Ages never put a date in doubt or hide a contradiction.
- Narrowing never loses a day that's possible under the facts that aren't in doubt. Apart from ages,
  only facts that a contradiction cites are put in doubt.
- No child is checked against two mothers, or two fathers, and a sole one among its possible parents
  is taken.
- A stepfamily never gives a parent whom it rules out, and always gives a stated birth parent. It
  gives anyone else only as a parent that the child's own family lacks.
- Given the lines that each contradiction cites, the list of the most cited is right.
- Each calendar numbers its days in order, and a day's number turns back into the right date.

**These are checked on every run, by a check that's proved right.** The search for contradictions is
only tested, and a wrong answer from it would stop the program.
- The facts in an explanation really conflict, and dropping any one leaves the rest compatible.
- If the facts that were read can't all be true, at least one contradiction is reported.
- Each contradiction that the ages add cites an age.

**These are only tested:**
- The file is split into the right records, a cut is noticed, and each date and age is parsed and
  given to the right event. A typed date means what its GEDCOM form does.
- Links lead to the right records and rule out the right partners. The child's own family is found,
  and the proved steps in choosing its parents are joined up correctly.
- Each age is used or reported, and the ages in doubt are just those on the cited lines.
- The report's sentences, line numbers, warnings, table and hint are right, as are the options and
  exit codes. No contradiction is given twice, and the counts of cited lines match what's printed.
- The months have the right lengths, the two calendars line up, slacks and ages have the right
  units, and each kind of event comes at the right time of life. The proofs take those from the code.
- An approximate date reaches no further than its slack, and narrowed dates are as tight as they can
  be.
- The program ends, and doesn't refuse a file or stop for no good reason.

The tests compare the solver and the choice of parents with slow models, and run made-up histories
from the file to the printed report. Each test file in src/ is named for its subject, as
parentage.tests and cut_files.tests are, or for the helpers that it holds. The exact meanings behind
the proofs are in written_date_meaning.stet, date_value.stet, age.stet and chronology_meaning.stet.
