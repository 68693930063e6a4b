# Notes

## Open questions about the spec
- **Is a date with no calendar mark Gregorian?** GEDCOM says so, and by default it's read that way.
  But many people copy Julian dates from old registers without marking them, or copy a year
  that began in March without making it dual. Allowing for that always would blur every exact date
  before 1923 and hide real mistakes, so it takes `--old-style-until YEAR`. A contradiction that it
  would remove says so.

## Rules that must always hold
1. A tree that could be true is never called impossible because of a vague date or a change of
   calendar.
2. The facts that an explanation cites really conflict.
3. Dropping any one of the cited facts leaves the rest compatible.
4. A date that can't be read is reported, and is never guessed at.
5. A narrowed date never rules out a day on which the event could have happened.
6. If no contradiction is reported, the facts that were read can all be true together.
