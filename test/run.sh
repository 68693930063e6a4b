#!/bin/sh
# Tests the output and exit codes of the built program, $PROGRAM. It runs in an empty folder.
set -eu

# Runs a command, saves what it prints in the files out and err, and checks its exit code.
expect_exit() {
  expected_code=$1
  shift
  code=0
  "$@" > out 2> err || code=$?
  if [ "$code" != "$expected_code" ]; then
    echo "$*: expected exit code $expected_code, but got $code: $(cat err)"
    exit 1
  fi
}

expect_text() {
  grep -qF -- "$2" "$1" || { echo "expected '$2' in $1, but got: $(cat "$1")"; exit 1; }
}

printf '0 HEAD\n0 @I1@ INDI\n1 BIRT\n2 DATE 1850\n1 DEAT\n2 DATE 1950\n0 TRLR\n' > tree.ged
expect_exit 0 "$PROGRAM" tree.ged
expect_text out '0 contradictions'

expect_exit 1 "$PROGRAM" --max-age 90 < tree.ged
expect_text out 'died aged at most 90'

if [ -w /dev/full ]; then
  expect_exit 3 sh -c '"$PROGRAM" tree.ged > /dev/full'
  expect_text err 'the report is incomplete'
fi

expect_exit 2 "$PROGRAM" missing
expect_text err 'no such file or folder'

expect_exit 0 "$PROGRAM" --help
expect_text out usage
