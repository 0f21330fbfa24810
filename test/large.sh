#!/bin/sh
# Runs the built program, $PROGRAM, on surveys far larger than a site's.
set -eu
options=

# Runs the program on survey.csv, and checks its exit code and that each pattern matches a line.
expect_report() {
  code=0
  "$PROGRAM" $options survey.csv > out || code=$?
  [ "$code" = "$1" ] || { echo "exited with $code, not $1"; exit 1; }
  shift
  for pattern in "$@"; do
    grep -qE -- "$pattern" out || { echo "nothing matches '$pattern' in:"; head -12 out; exit 1; }
  done
}

# Checks that so many heights were printed, each being what the awk statement sets `exact` to.
expect_heights() {
  right=$(sed -n '/^Heights/,/^$/p' out | awk "NR > 2 && NF { $2"'
    if (sprintf("%.5f", exact) == $2 "") count++
  } END { print count + 0 }')
  [ "$right" = "$1" ] || { echo "$right heights are right, not $1"; exit 1; }
}

# A grid of 100 by 100 marks, 10 m apart, with one reading 5 mm too high and one spur.
awk 'BEGIN {
  print "from,to,rise,length"
  for (y = 0; y < 100; y++) for (x = 0; x < 100; x++) {
    if (x < 99) print x "/" y "," (x + 1) "/" y "," (x == 70 && y == 80 ? 0.255 : 0.25) ",10"
    if (y < 99) print x "/" y "," x "/" (y + 1) ",-0.5,10"
  }
  print "99/99,spur,1,10"
}' > survey.csv
expect_report 1 \
  '^Short loops \(new\) +9801 +392040 +40 +2$' \
  '^Tree loops \(old\) +9801 +[0-9]+ +2000 +0$' \
  '^Readings to repeat: 1$' \
  ' 70/80 +71/80 +rise is 2.60 to 7.40 mm too high ' \
  'on no loop: 1$' \
  '^19802 +99/99 +spur$'

# With that reading set aside, the two squares beside it are one loop, which passes.
options="--set-aside $(grep -n ',0.255,' survey.csv | cut -d: -f1)"
expect_report 0 '^Short loops \(new\) +9800 +392020 +60 +0$' '^Rows set aside: 1$'
options=

# One loop of 100,000 readings, each with the greatest rise and length allowed.
awk 'BEGIN {
  print "from,to,rise,length"
  for (i = 0; i < 100000; i++) print i "," (i + 1) % 100000 ",100000,1000000"
}' > survey.csv
expect_report 1 '^Short loops \(new\) +1 +100000000000 +100000000000 +1$' '^Readings to repeat: 100000$'

# The same survey, with every reading pasted again at its end.
mv out once
tail -n +2 survey.csv > readings
cat readings >> survey.csv
expect_report 1 '^Copied rows, which are left out: 100000$' '^200001 +99999 +0 +100001$'
sed '/^Copied rows/,/^$/d' out | cmp - once

# Half of its readings are set aside, in lists of 1,000, and none comes back as its copy.
options=$(awk 'BEGIN {
  for (i = 0; i < 50000; i++) printf "%s%d", (i % 1000 ? "," : " --set-aside "), i + 2
}')
expect_report 0 \
  '^50,000 readings between 50,001 marks' \
  '^Rows set aside: 50000$' \
  '^Copied rows, which are left out: 100000$' \
  '^100002 +0 +1 +2$'

# The grid again, tied along two sides to benchmarks that are 9.9 mm further apart than it says. So
# every reading across it is adjusted by just 0.1 mm.
awk 'BEGIN {
  print "from,to,rise,length"
  for (y = 0; y < 100; y++) for (x = 0; x < 100; x++) {
    if (x < 99) print x "/" y "," (x + 1) "/" y ",0.25,10"
    if (y < 99) print x "/" y "," x "/" (y + 1) ",-0.5,10"
  }
}' > survey.csv
awk 'BEGIN {
  print "mark,height"
  for (y = 0; y < 100; y++) printf "0/%d,%.4f\n99/%d,%.4f\n", y, 100 - y / 2, y, 124.7599 - y / 2
}' > known.csv
options='--benchmarks known.csv'
expect_report 0 '^Short loops \(new\) +10000 +[0-9]+ +990 +0$' '^Heights: 10000$'
expect_heights 10000 'split($1, at, "/"); exact = 100 + 0.2501 * at[1] - at[2] / 2'

# Every mark is a benchmark, and one is 5 mm too low.
awk 'BEGIN {
  print "mark,height"
  for (y = 0; y < 100; y++) for (x = 0; x < 100; x++) {
    print x "/" y "," 100 + x / 4 - y / 2 - (x == 70 && y == 80 ? 0.005 : 0)
  }
}' > known.csv
expect_report 1 \
  '^Short loops \(new\) +19800 +198000 +10 +4$' \
  '^Readings to repeat: none$' \
  '^Benchmarks to check: 1$' \
  '^8072 +70/80 +height is 3.80 to 6.20 mm too low ' \
  '^Heights: none, until'

# A line of 100,000 of the greatest readings, which misses by 99 km and passes at the loosest
# tolerance.
awk 'BEGIN {
  print "from,to,rise,length"
  for (i = 0; i < 100000; i++) print i "," i + 1 "," (i < 50000 ? 100000 : -100000) ",1000000"
}' > survey.csv
printf 'mark,height\n0,0\n100000,99000\n' > known.csv
options='--benchmarks known.csv --tolerance 10000'
expect_report 0 '^Heights: 100001$'
expect_heights 100001 'exact = 100000 * ($1 < 50000 ? $1 : 100000 - $1) + 0.99 * $1'
