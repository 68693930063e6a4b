# Reviews

## 2027-01-06, at 7e083a9
One small bug was found. No run panicked, and no narrowed date was wrong.

### What was tried
- 57,000 drawn trees with typed dates, Julian dates, dual years and ages, against a model written for
  this review. Every exit code agreed, and so did every span of the 27,000 possible trees. Each file
  was then run again with stray lines, and often cut short or with extreme options.
- About 80 odd dates, with and without `--old-style-until`, mostly at the edges of the typed forms.
- A file cut at every byte, given twice over, in UTF-16, through a link and with terminal escapes.
  The report piped back in, a full disk and wrong options.
- About 30 trees of 20,000 to 100,000 people and up to 100 generations, with few dates, misstated
  ages, wrong links, or one "Unknown" parent shared by 1,000 children.
- Most of the gaps that README.md and NOTES.md name. Each behaved as they say.

### Bug: `ADOP N` is taken for an adoption
It's minor, since few files deny an adoption.

    0 HEAD
    0 @M@ INDI
    1 BURI
    2 DATE 1858
    0 @F@ FAM
    1 WIFE @M@
    0 @C@ INDI
    1 BIRT
    2 DATE 1860
    1 FAMC @F@
    1 ADOP N
    0 TRLR

- **The right answer** is one contradiction and exit code 1, as without line 11. The mother was buried
  before the birth, and NOTES.md says "An event whose value is N is ignored."
- **The program** gives no contradiction, exits with 0 and warns that "it isn't clear which family @C@
  was born into". With `2 FAMC @F@` under the `ADOP N`, it drops the mother with no warning at all.

### For the owner to decide
These follow the rules as they're written, or no rule covers them, but each could hurt a user.

1. **Should a wrong link put so many true ages in doubt?** In 100,000 people with true birth years and
   four dated censuses each, about 100 children were put in random families. That gave 23,721
   contradictions in 4 s. With a true age at each census, it gave 318,259, in a report of 925 MB.
   With about 1,000 such children, it was 860,813 and 4.4 GB, in 46 s. Another tree of that size,
   with fewer dates and more ages, took 138 s on a busy machine.
2. **Should a divorce have to follow at least one marriage?** `DIV` in 1840 with `MARR` in 1850 is a
   contradiction. If that `MARR` is recorded twice, as after a merge, it passes with no warning.
3. **Should a pedigree that's empty or misspelled get a warning?** In the file above, put `2 PEDI` or
   `2 PEDI brith` at line 11. The mother is dropped silently. Only "unknown" is said to do that.
4. **Should `ADOP HUSB` leave the wife as the mother?** It's GEDCOM's own way to record a stepfather's
   adoption. Put `1 ADOP`, `2 FAMC @F@` and `3 ADOP HUSB` at line 11, and she's dropped silently.
   That's as the ticket on step-parents asked, but it sits badly with rule 7.
5. **Should a date that may be a month or two years get a warning?** A birth in `1901-05` and a death
   on `1901-02-03` pass, which is NOTES.md's open question. The other way round, a birth in 1900
   conflicts with a death in `1898-02`, and one in 1903 with `BEF 1901-05`. Both are read as months,
   though the writer may have meant 1898 to 1902, and 1901 to 1905.
6. **Should a second burial be taken to be prompt?** With an undated death, `BURI` in 1917 and another
   in 1921 that has `AGE 25y` are a contradiction, though the file itself shows a reburial.
7. **Should an unknown kind of record get a warning?** If a note has a raw line break and goes on
   `0 children living`, that begins a record. The rest of the person is then dropped silently, so a
   birth in 1850 above it and a death in 1840 below it pass.

## 2027-01-06, a second review, at 1f62c7a
Two more small bugs were found. No run panicked, and the slowest took 18 s.

### What was tried
- 100,000 drawn households with step-parents, adoptions and missing families, in shuffled order. The
  parents that were used agreed with a model written from NOTES.md.
- 20,000 tangled trees with ages. Each of their 65,783 explanations was read back from its words, and
  was a minimal conflict. Shuffling the records changed no exit code, and no possible tree's table.
- 115,000 drawn dates, against the program from before typed dates, with and without the Old Style.
  Each of the 25,000 that it read has kept its span.
- About 50 large files, with mistyped years, tight limits, long chains of in-laws, a note of 50 MB,
  or one "Unknown" spouse in 20,000 families.
- About 45 files by hand, with `@VOID@`, other programs' tags, GEDCOM inside a source's text, Asian
  encodings, odd spaces, and the gaps that README.md and NOTES.md name.

### Bug 1: a foster family that's `@VOID@` cancels a birth family that's `@VOID@`
It's rare, but a tree that could be true is called impossible.

    0 HEAD
    0 @M@ INDI
    1 BIRT
    2 DATE 1790
    0 @F@ FAM
    1 WIFE @M@
    1 CHIL @C@
    0 @C@ INDI
    1 BIRT
    2 DATE 1860
    1 FAMC @F@
    1 FAMC @VOID@
    2 PEDI BIRTH
    1 FAMC @VOID@
    2 PEDI FOSTER
    0 TRLR

- **The right answer** is no contradiction and exit code 0, as without lines 14 and 15. The child was
  born into one family that isn't in the file, and fostered by another. By NOTES.md, it was born into
  "the one that's stated to be by birth", even if that's `@VOID@`, and "a line speaks for its own
  family alone" (rule 7).
- **The program** says "@M@ is the mother of @C@, so was at most 60 at that birth", and exits with 1
  and no warning. It does the same with `1 ADOP` and `2 FAMC @VOID@` at lines 14 and 15. Without line
  13 it does so too, where it should warn that the family isn't clear.

### Bug 2: a date with two readings passes when neither fits

    0 HEAD
    0 @A@ INDI
    1 BIRT
    2 DATE 1 JUN 1699
    1 CHR
    2 DATE 10 FEB 1699
    1 DEAT
    2 DATE 1 DEC 1699
    0 TRLR

- **The right answer** with `--old-style-until 1752` is a contradiction and exit code 1. The
  christening is in February 1699, before the birth, or in February 1700, after the death. The
  program finds the contradiction in each of those readings alone. Rule 6 says that the facts can all
  be true if none is reported. Its one exception is for rival dates, and this event has one date.
- **The program** exits with 0 and no warning, and shows the christening as "narrowed" to "1 JUN 1699
  to 11 DEC 1699", which has no day that the date could mean. With no option, `15 APR 1699/00` at
  line 6 passes likewise.

SPEC.md does treat dates as spans. So if the owner wants every day between two readings allowed, it's
rule 6 and README.md's limits that are wrong.

**The first review's bug has a twin.** `1 BIRT N` with `2 FAMC @F@` under it isn't ignored either. In
place of lines 10 and 11 of that review's file, it makes @M@ the mother.

### For the owner to decide
These follow the rules as they're written, or no rule covers them. Their numbers go on from above.

8. **Should one mistyped year put nearly every date in doubt?** In 100,000 people with about 44,000
   true dates, one father's 1703 was typed as 2703. That gave 40,629 contradictions and 97 MB, and put
   40,630 dates in doubt. "Cited most often" did put the right line first. A year that had lost its
   last digit gave six contradictions at most. README.md warns of this only for wrong links.
9. **Should a `MARR` in a person's record be checked, or get a warning?** GEDCOM keeps it for
   families, but README.md just says that it's read. With `BIRT` in 1850 and `MARR` in 1840 in one
   INDI, there's no contradiction, no warning and no row for the marriage.
10. **Should a father who's stated to be natural beat one who isn't?** A child is a plain CHIL in one
    family, and has `_FREL Natural` and `_MREL Step` in another. The first family's HUSB is taken for
    the father, silently, and there's a contradiction if he's too young. Without the `_MREL Step`,
    there's none. So a line about the wife changes who the father is.
11. **Should `PEDI sealing` rule out the parents?** A child may be sealed to its own. With one FAMC
    that has `PEDI birth`, and another to the same family with `PEDI sealing`, they're dropped
    silently, and a mother of 70 passes.
12. **Should a record's bad first line cost the person before it?** `0 @I2@INDI` or `0 @I 2@ INDI`
    leaves out the sound record above it too, with a warning. A birth in 1850 and a death in 1840
    there then pass.
13. **Should "no parents are used" be said when one is?** Take a child with an `ADOP` that names no
    family, a stated birth family with only a mother, and a HUSB in a family with `_MREL Step`. The
    report gives that warning, and also a contradiction that cites the mother.
14. **Should two SEX lines that disagree get a warning?** The last one wins. A HUSB with `SEX M` and
    then `SEX F`, as after a merge, is called a mother who's too old at 70. The other order passes.
15. **Should `--old-style-until` allow a March new year after 1751?** Venice kept one until 1797. A
    birth on `1 DEC 1780` and a death on `10 FEB 1780`, ten weeks later there, are a contradiction
    with no hint, even with `--old-style-until 1797`.
