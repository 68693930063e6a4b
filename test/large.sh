#!/bin/sh
# Checks a tree of 200,000 people in 20 generations, in which every 1,000th birth is a century late.
set -eu

awk 'BEGIN {
  width = 10000
  print "0 HEAD"
  for (g = 19; g >= 0; g--) {
    year = 1400 + 28 * g
    for (i = 0; i < width; i++) {
      print "0 @I" g "_" i "@ INDI"
      if (i % 1000 == 0) print "1 BIRT\n2 DATE " year + 100
      else if (i % 3 == 0) print "1 BIRT\n2 DATE ABT " year
      print "1 BURI\n2 DATE @#DJULIAN@ " year + 60
      if (g > 0) print "1 FAMC @F" g - 1 "_" (i * 7 + g) % (width / 2) "@"
      if (i % 2 == 1) print "0 @F" g "_" (i - 1) / 2 "@ FAM\n1 HUSB @I" g "_" i - 1 "@\n1 WIFE @I" g "_" i "@"
    }
  }
  print "0 TRLR"
}' > large.ged

code=0
"$PROGRAM" large.ged > out || code=$?
test "$code" = 1
head -n 1 out | grep '^Checked 200,000 people and 100,000 families: .* 0 warnings'

# Each of the 200 mistakes is explained, and every explanation cites one of them.
mistake='The birth of @I[0-9]*_\(0\|[0-9]000\)@ is dated'
test "$(grep -o "$mistake" out | sort -u | wc -l)" -eq 200
test "$(awk '/^Contradiction/ { n++ } /The birth of @I[0-9]*_(0|[0-9]000)@ is dated/ { seen[n] = 1 }
  END { for (i = 1; i <= n; i++) if (!seen[i]) missing++; print missing + 0 }' out)" -eq 0

# The most cited lines are those that a count of the printed contradictions gives.
awk '/^Contradiction/ { n++ } /^Cited most often/ { exit }
  /^  line / && last[$2] != n { last[$2] = n; count[$2]++ }
  END { for (line in count) if (count[line] > 1) print "  line " line " " count[line] " contradictions" }' out |
  sort -k3,3nr -k2,2n | head -n 10 > counted
test "$(wc -l < counted)" -eq 10
sed -n '/^Cited most often/,/^$/p' out | grep '^  line ' | diff counted -
