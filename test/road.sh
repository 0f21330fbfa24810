#!/bin/bash
# Times the built program, $PROGRAM, on a long road whose rows come in different orders.
set -euo pipefail
export LC_ALL=C

# A road of so many pairs of marks: out along one edge, back along the other, and then across.
road() {
  awk -v n="$1" 'BEGIN {
    for (i = 1; i < n; i++) print "L" i ",L" i+1 ",0,20"
    for (i = n; i > 1; i--) print "R" i ",R" i-1 ",0,20"
    for (i = 1; i <= n; i++) print "L" i ",R" i ",0,10"
  }'
}

# Runs the program on the file rows, with any marks that are given as benchmarks. Sets `took` to its
# time in milliseconds. That's processor time, which other work on the machine changes least.
run() {
  { echo from,to,rise,length; cat rows; } > survey.csv
  { echo mark,height; printf '%s,100\n' "$@"; } > known.csv
  local TIMEFORMAT=%3U
  { time "$PROGRAM" ${1:+--benchmarks known.csv} survey.csv > /dev/null 2>&3; } 3>&2 2> seconds
  took=$((10#$(tr -d . < seconds)))
}

# Reversed, with both benchmarks at one end, a road is quick, though its report is as long as any.
# Others may take twice as long, and half a second more for noise.
set_limit() {
  road "$1" | tac > rows
  run "L$1" "R$1"
  limit=$((2 * took + 500))
}

expect_quick() {
  local order=$1
  shift
  run "$@"
  [ "$took" -le "$limit" ] || { echo "$order, tied to '${*:1:3}': $took ms, over $limit"; exit 1; }
}

set_limit 5000
road 5000 > rows
expect_quick 'out, back and across' L5000 R5000
