#!/bin/sh
# Runs the built program, $PROGRAM, on surveys far larger than a site's.
set -eu

# Runs the program on survey.csv, and checks its exit code and that each pattern matches a line.
expect_report() {
  code=0
  "$PROGRAM" survey.csv > out || code=$?
  [ "$code" = "$1" ] || { echo "exited with $code, not $1"; exit 1; }
  shift
  for pattern in "$@"; do
    grep -qE -- "$pattern" out || { echo "nothing matches '$pattern' in:"; head -12 out; exit 1; }
  done
}

# A grid of 100 by 100 marks, 10 m apart, with one reading 5 mm too high and one spur.
awk 'BEGIN {
  print "from,to,rise,length"
  for (y = 0; y < 100; y++) for (x = 0; x < 100; x++) {
    if (x < 99) print x "/" y "," (x + 1) "/" y "," (x == 70 && y == 80 ? 0.255 : 0.25) ",10"
    if (y < 99) print x "/" y "," x "/" (y + 1) ",-0.5,10"
  }
  print "99/99,spur,1,10"
}' > survey.csv
expect_report 1 \
  '^Short loops \(new\) +9801 +392040 +40 +2$' \
  '^Tree loops \(old\) +9801 +[0-9]+ +2000 +0$' \
  '^Readings to repeat: 1$' \
  ' 70/80 +71/80 +rise is 2.60 to 7.40 mm too high ' \
  'on no loop: 1$' \
  '^19802 +99/99 +spur$'

# One loop of 100,000 readings, each with the greatest rise and length allowed.
awk 'BEGIN {
  print "from,to,rise,length"
  for (i = 0; i < 100000; i++) print i "," (i + 1) % 100000 ",100000,1000000"
}' > survey.csv
expect_report 1 '^Short loops \(new\) +1 +100000000000 +100000000000 +1$' '^Readings to repeat: 100000$'

# The same survey, with every reading pasted again at its end.
mv out once
tail -n +2 survey.csv > readings
cat readings >> survey.csv
expect_report 1 '^Copied rows, which are left out: 100000$' '^200001 +99999 +0 +100001$'
sed '/^Copied rows/,/^$/d' out | cmp - once
