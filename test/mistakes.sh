#!/bin/sh
# Checks that wrong links to parents don't keep the program busy for minutes.
set -eu

# There are 40,000 people in 20 generations, and one in 100 is put in any family at all.
awk 'function below(n) { seed = seed * 16807 % 2147483647; return seed % n }
BEGIN {
  seed = 1; generations = 20; width = 2000
  print "0 HEAD"
  for (g = 0; g < generations; g++) {
    for (i = 0; i < width; i++) {
      print "0 @I" g "_" i "@ INDI"
      if (below(100) == 0) print "1 FAMC @F" below(generations) "_" below(width / 2) "@"
      else if (g > 0) print "1 FAMC @F" g - 1 "_" below(width / 2) "@"
      if (i % 2 == 1) print "0 @F" g "_" (i - 1) / 2 "@ FAM\n1 HUSB @I" g "_" i - 1 "@\n1 WIFE @I" g "_" i "@"
    }
  }
  print "0 TRLR"
}' > tree.ged

code=0
(ulimit -t 30; exec "$PROGRAM" tree.ged > out) || code=$?
test "$code" = 1 || { echo "expected exit code 1 within 30 s of CPU time, but got $code"; exit 1; }
