# Reviews

## 2027-01-06, at 7e083a9
One small bug was found. No run panicked, and no narrowed date was wrong.

### What was tried
- 57,000 drawn trees with typed dates, Julian dates, dual years and ages, against a model written for
  this review. Every exit code agreed, and so did every span of the 27,000 possible trees. Each file
  was then run again with stray lines, and often cut short or with extreme options.
- About 80 odd dates, with and without `--old-style-until`, mostly at the edges of the typed forms.
- A file cut at every byte, given twice over, in UTF-16, through a link and with terminal escapes.
  The report piped back in, a full disk and wrong options.
- About 30 trees of 20,000 to 100,000 people and up to 100 generations, with few dates, misstated
  ages, wrong links, or one "Unknown" parent shared by 1,000 children.
- Most of the gaps that README.md and NOTES.md name. Each behaved as they say.

### Bug: `ADOP N` is taken for an adoption
It's minor, since few files deny an adoption.

    0 HEAD
    0 @M@ INDI
    1 BURI
    2 DATE 1858
    0 @F@ FAM
    1 WIFE @M@
    0 @C@ INDI
    1 BIRT
    2 DATE 1860
    1 FAMC @F@
    1 ADOP N
    0 TRLR

- **The right answer** is one contradiction and exit code 1, as without line 11. The mother was buried
  before the birth, and NOTES.md says "An event whose value is N is ignored."
- **The program** gives no contradiction, exits with 0 and warns that "it isn't clear which family @C@
  was born into". With `2 FAMC @F@` under the `ADOP N`, it drops the mother with no warning at all.

### For the owner to decide
These follow the rules as they're written, or no rule covers them, but each could hurt a user.

1. **Should a wrong link put so many true ages in doubt?** In 100,000 people with true birth years and
   four dated censuses each, about 100 children were put in random families. That gave 23,721
   contradictions in 4 s. With a true age at each census, it gave 318,259, in a report of 925 MB.
   With about 1,000 such children, it was 860,813 and 4.4 GB, in 46 s. Another tree of that size,
   with fewer dates and more ages, took 138 s on a busy machine.
2. **Should a divorce have to follow at least one marriage?** `DIV` in 1840 with `MARR` in 1850 is a
   contradiction. If that `MARR` is recorded twice, as after a merge, it passes with no warning.
3. **Should a pedigree that's empty or misspelled get a warning?** In the file above, put `2 PEDI` or
   `2 PEDI brith` at line 11. The mother is dropped silently. Only "unknown" is said to do that.
4. **Should `ADOP HUSB` leave the wife as the mother?** It's GEDCOM's own way to record a stepfather's
   adoption. Put `1 ADOP`, `2 FAMC @F@` and `3 ADOP HUSB` at line 11, and she's dropped silently.
   That's as the ticket on step-parents asked, but it sits badly with rule 7.
5. **Should a date that may be a month or two years get a warning?** A birth in `1901-05` and a death
   on `1901-02-03` pass, which is NOTES.md's open question. The other way round, a birth in 1900
   conflicts with a death in `1898-02`, and one in 1903 with `BEF 1901-05`. Both are read as months,
   though the writer may have meant 1898 to 1902, and 1901 to 1905.
6. **Should a second burial be taken to be prompt?** With an undated death, `BURI` in 1917 and another
   in 1921 that has `AGE 25y` are a contradiction, though the file itself shows a reburial.
7. **Should an unknown kind of record get a warning?** If a note has a raw line break and goes on
   `0 children living`, that begins a record. The rest of the person is then dropped silently, so a
   birth in 1850 above it and a death in 1840 below it pass.
