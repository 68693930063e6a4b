# treedates

Narrows the possible dates in a GEDCOM family tree, and explains each impossible chronology with a
minimal set of conflicting facts.

    stet build -o tmp/treedates
    tmp/treedates examples/hale.ged
    tmp/treedates --about 2y --max-mother-age 50 < examples/hale.ged

The report lists contradictions, then warnings, and then every event's possible days, as Gregorian
dates. This is from the first example, whose whole report is in examples/hale.txt:

```
Contradiction 1: these 4 facts can't all be true.
  line 24: The birth of Tom Hale (@I4@) is dated 1703, which is 1 JAN 1703 to 31 DEC 1703.
  line 29: John Hale (@I1@) is the father of Tom Hale (@I4@), so didn't die more than 300 days before that birth.
  line 9: The burial of John Hale (@I1@) isn't before the death of John Hale (@I1@).
  line 10: The burial of John Hale (@I1@) is dated @#DJULIAN@ 3 JUN 1699, which is 13 JUN 1699.

Mary Ward (@I2@)
  birth  BET 1675 AND 1690  1 JAN 1675 to 15 JAN 1684  narrowed
  death  31 APR 1740        1 FEB 1700 to 30 JAN 1807  unreadable
```

It exits with 0 if there's no contradiction (even with warnings), 1 if there is one, 2 for a wrong
option or a file that it can't read, and 3 if the report couldn't be written.

| Option | Default | Meaning |
|-|-|-|
| `--about SLACK` | 5y | How far either way ABT, CAL, EST and INT reach, as in 5y, 18m or 30d |
| `--min-parent-age N` | 12 | The youngest age at a child's birth |
| `--max-mother-age N` | 60 | A mother's oldest age at a birth |
| `--max-father-age N` | 95 | A father's oldest age at a birth |
| `--min-marriage-age N` | 12 | The youngest age at a marriage |
| `--max-age N` | 122 | The oldest age that anyone reaches |
| `--old-style-until YEAR` | off | Up to this year, a date that isn't marked Gregorian may be Julian, and up to 1751 its year may begin on 25 March |

## The rules
Besides the age limits, a life's events come between birth and death, and burial, cremation and
probate come after death. Both partners are alive at a marriage or a divorce, and a divorce follows
the marriage. A mother is alive at a birth, and a father died at most 300 days before it. Events may
share a day. NOTES.md has the finer points.

A contradiction puts its two dates *in doubt*, or all its facts if it has no dates, as when someone
is their own ancestor. The check goes on without those until nothing else conflicts, and what's left
narrows the dates. So narrowed dates take the family links on trust, and it's worth running again
after a correction, since a date that's in doubt may have had other conflicts.

## The GEDCOM that it reads
- Versions 5.5, 5.5.1 and 7, in UTF-8, ASCII or UTF-16.
- Exact and partial dates, ABT, CAL, EST, INT, BEF, AFT, BET…AND, FROM…TO, BCE, the Gregorian and
  Julian calendars, and dual years.
- BIRT, CHR, BAPM, CONF, CENS, EMIG, IMMI, NATU, RETI, DEAT, BURI, CREM, PROB, MARR and DIV.
- HUSB, WIFE, CHIL, FAMC and SEX. PEDI, STAT, ADOP, _FREL and _MREL say who isn't a child by birth.

**Left out:** Hebrew and French Republican dates and date phrases, which are reported as unreadable.
Other events and attributes, whose dates are only checked for being readable. AGE, TIME, ASSO, ALIA,
negative assertions (NO) and zipped files. Accented letters in ANSEL or another old encoding, which
show as `�` in names.

## What's proved, and what's tested
These are about the facts that the solver is given, which are spans of days and gaps between events.
- **Checked on every run, by a check that's proved right:** the facts in an explanation really
  conflict, and dropping any one leaves the rest compatible. A contradiction is reported if and only
  if the facts can't all be true. The search itself is only tested, and a wrong answer from it would
  stop the program.
- **Proved:** narrowing never loses a day that's possible under the facts that aren't in doubt, and
  only cited facts are put in doubt.

These are proved too:
- Each calendar numbers its days consecutively, and a day's number turns back into the right
  Gregorian date. The lengths of the months, and how the two calendars line up, are only tested.
- An age limit, turned into days, never rules out someone who meets it, even if their two dates are
  in different calendars (for the years 1 to 2099).
- An event with several dates keeps every day that any of them allows.

**Only tested:** reading the file and its dates, reporting the unreadable ones, turning the tree
into facts, the report's wording, that the narrowed spans are as tight as they can be, and that the
program ends. The tests compare the solver with a slow model, and check that made-up true histories,
written vaguely in both calendars, are never called impossible.

A tree of 100,000 people takes about a second, and one of a million about 16 seconds and 2 GB.
Time can grow with the square of the number of generations, or of one parent's children.
