#!/bin/sh
# Checks 100,000 people whose dates are as people type them, against the same tree in GEDCOM's forms.
set -eu

tree() {
  awk -v typed="$1" 'function event(tag, as_typed, plain) {
    print "1 " tag "\n2 DATE " (typed ? as_typed : plain)
  }
  BEGIN {
    split("JAN FEB MAR APR MAY JUN JUL AUG SEP OCT NOV DEC", months)
    print "0 HEAD"
    for (i = 0; i < 100000; i++) {
      year = 1500 + i % 400; month = 1 + i % 12; day = 1 + i % 28
      died = year + (i % 1000 == 0 ? -20 : 60)
      print "0 @I" i "@ INDI"
      event("BIRT", "Abt. " year, "ABT " year)
      event("CHR", sprintf("%d-%02d-%02d", year, month, day), day " " months[month] " " year)
      event("EMIG", year + 20 "-" year + 25, "BET " year + 20 " AND " year + 25)
      event("DEAT", "Bef. " months[month] ". " died, "BEF " months[month] " " died)
    }
    print "0 TRLR"
  }'
}

# Keeps the lines that are cited, and each event's days and remark, but no date as it's written.
results() {
  code=0
  tree "$1" | "$PROGRAM" > out || code=$?
  test "$code" = 1
  head -n 1 out | grep -q '^Checked 100,000 people and 0 families: .* 0 warnings'
  awk -F '  +' '/^  line / { sub(/:.*/, "") } /^  / { print $2, $4, $5; next } { print }' out
}

results 1 > typed
results 0 > plain
cmp typed plain
test "$(grep -c '^birth .* narrowed$' typed)" -gt 99000
test "$(grep -c '^Contradiction' typed)" -ge 100
