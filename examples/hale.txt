Checked 4 people and 1 family: 1 contradiction, 1 warning.

Contradiction 1: these 4 facts can't all be true.
  line 24: The birth of Tom Hale (@I4@) is dated 1703, which is 1 JAN 1703 to 31 DEC 1703.
  line 29: John Hale (@I1@) is the father of Tom Hale (@I4@), so didn't die more than 300 days before that birth.
  line 9: The burial of John Hale (@I1@) isn't before the death of John Hale (@I1@).
  line 10: The burial of John Hale (@I1@) is dated @#DJULIAN@ 3 JUN 1699, which is 13 JUN 1699.

Warnings
  line 16: the date "31 APR 1740" can't be read: its calendar has no such day

Dates as recorded, and the days that are possible (Gregorian)
These ignore the dates that a contradiction cites, or all its facts if it cites no date.

John Hale (@I1@)
  birth   ABT 1670               1 JAN 1665 to 31 DEC 1675
  death   -                      7 APR 1699 to 14 JAN 1799  inferred
  burial  @#DJULIAN@ 3 JUN 1699  7 APR 1699 or later        in doubt

Mary Ward (@I2@)
  birth  BET 1675 AND 1690  1 JAN 1675 to 15 JAN 1684  narrowed
  death  31 APR 1740        1 FEB 1700 to 30 JAN 1807  unreadable

Anne Hale (@I3@)
  birth  FEB 1699/00  1 FEB 1700 to 11 MAR 1700
  death  -            1 FEB 1700 to 26 MAR 1823  inferred

Tom Hale (@I4@)
  birth  1703  17 DEC 1686 to 29 JAN 1745  in doubt
  death  -     17 DEC 1686 to 13 FEB 1868  inferred

John Hale (@I1@) and Mary Ward (@I2@) in @F1@
  marriage  1695  1 JAN 1695 to 31 DEC 1695
