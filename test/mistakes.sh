#!/bin/sh
# Checks that no kind of mistake keeps the program busy for long, on drawn trees of 40,000 people.
set -eu

# Prints a tree with so many generations, in which one in so many of a kind of line is wrong.
draw() {
  awk -v kind="$1" -v one_in="$2" -v generations="$3" -v seed="$4" '
  function below(n) { seed = seed * 16807 % 2147483647; return seed % n }
  function generation(g, of) { return of == kind && below(one_in) == 0 ? below(generations) : g }
  BEGIN {
    width = 40000 / generations
    print "0 HEAD"
    for (g = 0; g < generations; g++) {
      for (i = 0; i < width; i++) {
        print "0 @I" g "_" i "@ INDI"
        if (below(2) == 0) print "1 BIRT\n2 DATE " 1000 + 28 * generation(g, "date") + below(5)
        if (g > 0) print "1 FAMC @F" generation(g - 1, "parents") "_" below(width / 2) "@"
        if (i % 2 == 0) continue
        print "0 @F" g "_" (i - 1) / 2 "@ FAM\n1 HUSB @I" generation(g, "partner") "_" i - 1 "@"
        print "1 WIFE @I" g "_" i "@\n1 MARR Y"
      }
    }
    print "0 TRLR"
  }'
}

seed=0
failed=0
for kind in date parents partner; do
  for one_in in 1000 100; do
    for generations in 10 25; do
      seed=$((seed + 1))
      draw "$kind" "$one_in" "$generations" "$seed" > tree.ged

      # The slowest takes about 6 s. CPU time doesn't depend on what else is running.
      code=0
      (ulimit -t 30; exec "$PROGRAM" tree.ged > /dev/null) || code=$?
      if [ "$code" != 1 ]; then
        echo "a wrong $kind line in $one_in, with $generations generations: exit code $code"
        failed=1
      fi
    done
  done
done

exit "$failed"
