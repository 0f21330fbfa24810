#!/bin/sh
# Runs the built program, $PROGRAM, on real files. It starts in an empty folder.
set -eu

# Runs the program, saves what it prints in the files out and err, and checks its exit code.
expect_exit() {
  expected=$1
  shift
  code=0
  "$PROGRAM" "$@" > out 2> err || code=$?
  [ "$code" = "$expected" ] || { echo "$*: exited with $code, not $expected: $(cat err)"; exit 1; }
}

expect_text() {
  grep -qF -- "$2" "$1" || { echo "expected '$2' in $1, but got: $(head -40 "$1")"; exit 1; }
}

printf 'from,to,rise,length\nA,B,1,100\nB,C,1,100\nA,C,2,50\n' > triangle.csv
expect_exit 0 triangle.csv
expect_text out '3 readings between 3 marks'

expect_exit 2 missing.csv
expect_text err 'no such file or folder'

# A report that can't be written isn't taken for a pass. Every write to /dev/full fails.
if [ -w /dev/full ]; then
  code=0
  "$PROGRAM" triangle.csv > /dev/full 2> err || code=$?
  [ "$code" = 3 ] || { echo "with a full disk, exited with $code, not 3"; exit 1; }
  expect_text err 'the report is incomplete'
fi
