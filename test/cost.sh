#!/bin/bash
# Compares the processor time that the built program, $PROGRAM, takes on pairs of scripts.
set -eu

# Runs the script on standard input, and prints how many milliseconds that took.
cost() {
  cat > script
  local TIMEFORMAT='%3U %3S'
  { time timeout 60 "$PROGRAM" run --log script > out; } 2> spent || { echo 'it failed' >&2; exit 1; }
  awk '{ printf "%d", 1000 * ($1 + $2) }' spent
}

# Takes what was run, its cost and a limit. It allows 300 ms more, since short runs are noisy.
at_most() {
  echo "$1: $2 ms, with a limit of $3"
  test "$2" -le $(($3 + 300))
}

members() { echo members $(seq -f n%g "$1"); }

# The last of 60 members has crashed, and the first writes 5,000 times.
burst() { members 60; echo "delay $1"; echo 'crash n60'; seq -f 'write n1 w%g' 5000; }

usual=$(burst '1 5' | cost)
slow=$(burst '80 80' | cost)
test "$(grep -c '^1\.[0-9]* from n1, at n1 .* n59: w' out)" = 5000
at_most 'a burst with a crash, on a slow network' "$slow" $((3 * usual))
