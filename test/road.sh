#!/bin/bash
# Times the built program, $PROGRAM, on a long road whose rows come in different orders.
set -euo pipefail
export LC_ALL=C

# A road of so many pairs of marks: out along one edge, back along the other, and then across.
road() {
  awk -v n="$1" 'BEGIN {
    for (i = 1; i < n; i++) print "L" i ",L" i+1 ",0,20"
    for (i = n; i > 1; i--) print "R" i ",R" i-1 ",0,20"
    for (i = 1; i <= n; i++) print "L" i ",R" i ",0,10"
  }'
}

# Runs the program on the file rows, with any marks that are given as benchmarks. Sets `took` to its
# time in milliseconds. That's processor time, which other work on the machine changes least.
run() {
  { echo from,to,rise,length; cat rows; } > survey.csv
  { echo mark,height; printf '%s,100\n' "$@"; } > known.csv
  local TIMEFORMAT=%3U
  { time "$PROGRAM" ${1:+--benchmarks known.csv} survey.csv > /dev/null 2>&3; } 3>&2 2> seconds
  took=$((10#$(tr -d . < seconds)))
}

# Reversed, with both benchmarks at one end, a road is quick, though its report is as long as any.
# Others may take twice as long, and half a second more for noise.
set_limit() {
  road "$1" | tac > rows
  run "L$1" "R$1"
  limit=$((2 * took + 500))
}

expect_quick() {
  local order=$1
  shift
  run "$@"
  [ "$took" -le "$limit" ] || { echo "$order, tied to '${*:1:3}': $took ms, over $limit"; exit 1; }
}

set_limit 5000
road 5000 > rows
expect_quick 'out, back and across' L5000 R5000

# Reorders a road by a seed. Its two edges and its ties each go forward, backward, from the middle,
# to the middle, by odds and evens or at random. They follow in any order, or are dealt together.
reorder() {
  awk -F, -v seed="$1" -v n="$2" 'BEGIN {
    srand(seed)
    is_dealt = rand() < 0.25
    for (part = 0; part < 3; part++) { way[part] = int(6 * rand()); turn[part] = rand() }
  } {
    part = $4 == 10 ? 2 : $1 ~ /^R/
    at = substr($1, 2) / n
    out = at < 0.5 ? 1 - 2 * at : 2 * at - 1
    w = way[part]
    key = w == 0 ? at : w == 1 ? 1 - at : w == 2 ? out : w == 3 ? 1 - out : w == 4 ? NR % 2 : rand()
    printf "%.6f %.6f %s\n", is_dealt ? 0 : turn[part], key, $0
  }' | sort -s -k1,1 -k2,2 | cut -d' ' -f3
}

n=2500
benchmarks=('' 'L1 R1' "L$n R$n" "L1 R$n" "R$((n / 2))" "$(seq -f 'L%g' 1 500 $n)")
set_limit $n
for seed in $(seq 36); do
  road $n | reorder "$seed" $n > rows
  expect_quick "order $seed" ${benchmarks[seed % ${#benchmarks[@]}]}
done
