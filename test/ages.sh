#!/bin/sh
# Checks a tree of 100,000 people with 300,000 ages, in which every 100th census age is 30 years out.
set -eu

awk 'BEGIN {
  width = 10000
  print "0 HEAD"
  for (g = 0; g < 10; g++) {
    year = 1600 + 28 * g
    for (i = 0; i < width; i++) {
      print "0 @I" g "_" i "@ INDI"
      if (i % 3 == 0) print "1 BIRT\n2 DATE " year
      print "1 CENS\n2 DATE " year + 40 "\n2 AGE " (i % 200 == 0 ? 10 : i % 100 == 0 ? 70 : 40)
      print "1 BURI\n2 DATE " year + 60 "\n2 AGE 60y"
      if (g > 0) print "1 FAMC @F" g - 1 "_" (i * 7 + g) % (width / 2) "@"
      if (i % 2 == 0) continue
      print "0 @F" g "_" (i - 1) / 2 "@ FAM\n1 HUSB @I" g "_" i - 1 "@\n1 WIFE @I" g "_" i "@"
      print "1 MARR\n2 DATE " year + 25 "\n2 HUSB\n3 AGE 25y\n2 WIFE\n3 AGE >21y"
    }
  }
  print "0 TRLR"
}' > ages.ged

# This takes about 3 s. CPU time doesn't depend on what else is running.
code=0
(ulimit -t 30; exec "$PROGRAM" ages.ged > out) || code=$?
test "$code" = 1
head -n 1 out | grep '^Checked 100,000 people and 50,000 families: .* 0 warnings'

# Each of the 1,000 mistakes is explained, every explanation cites one, and no date is blamed.
mistake='was aged [17]0 at the census'
test "$(grep "$mistake" out | sort -u | wc -l)" -eq 1000
test "$(awk -v mistake="$mistake" '/^Contradiction/ { n++ } $0 ~ mistake { seen[n] = 1 }
  END { for (i = 1; i <= n; i++) if (!seen[i]) missing++; print missing + 0 }' out)" -eq 0
test "$(grep -c 'in doubt$' out)" -eq 0
