#!/bin/bash
# Compares the processor time that the built program, $PROGRAM, takes on pairs of scripts.
set -eu

# Runs the script on standard input, and prints how many milliseconds that took.
cost() {
  cat > script
  local TIMEFORMAT='%3U %3S'
  { time timeout 60 "$PROGRAM" run --log script > out; } 2> spent || return
  awk '{ printf "%d", 1000 * ($1 + $2) }' spent
}

# Runs a comparison up to three times, since a busy machine can slow down any one run.
check() {
  "$@" || "$@" || "$@" || { echo "too slow: $*"; exit 1; }
}

members() { echo members $(seq -f n%g "$1"); }

# Each of these takes the size of the group and the number of messages, and has a crash.
one_writer() { echo "crash n$1"; seq -f 'write n1 w%g' "$2"; }
all_send() { seq "$2" | awk -v n="$1" '{ print "send n" $1 % n + 1, "m" $1 }'; echo 'crash n1'; }
spread_out() {
  echo "crash n$1"
  seq "$2" | awk -v n="$2" '{ print "write n2 w" $1; if ($1 % (n / 100) == 0) print "wait 1" }'
}
leader_too() { echo 'crash n1 during install reaching n3'; spread_out "$@"; }

# Takes a burst, its two sizes and a delay. The last 300 ms are for the noise in short runs.
slow_network() {
  usual=$({ members "$2"; "$1" "$2" "$3"; } | cost) || return
  slow=$({ members "$2"; echo "delay $4"; "$1" "$2" "$3"; } | cost) || return
  echo "$*: $slow ms, against $usual ms with the default delays"
  grep -qx settled out && test "$slow" -le $((3 * usual + 300))
}

# On any sound network, a burst with a crash takes at most three times as long as on the usual one.
check slow_network one_writer 60 5000 '80 80'
test "$(grep -c '^1\.[0-9]* from n1, at n1 .* n59: w' out)" = 5000
for delay in '80 80' '0 80'; do
  for burst in one_writer all_send spread_out leader_too; do
    check slow_network "$burst" 5 50000 "$delay"
    check slow_network "$burst" 30 5000 "$delay"
  done
done
check slow_network one_writer 120 1000 '80 80'

# The last of five members can send but not receive, for a minute.
deaf() { for from in 1 2 3 4; do echo "cut n$from n5"; done; }

deaf_member() {
  writes=$(seq -f 'write n1 w%g' 100000; printf 'wait 60000\nheal\n')
  usual=$({ members 5; echo 'partition n5'; echo "$writes"; } | cost) || return
  mv out expected
  slow=$({ members 5; deaf; echo "$writes"; } | cost) || return
  echo "a deaf member: $slow ms, against $usual ms with a partition"
  cmp out expected && test "$slow" -le $((3 * usual + 300))
}

check deaf_member

# Each of these keeps messages on the move or unfinished for good, in a group of five.
no_majority() { printf 'crash n%s\n' 3 4 5; }
stuck_at() { echo 'crash n5'; printf "crash n%s during $1\n" 2 3 4; }
stuck_pause() { stuck_at report; }
stuck_proposal() { stuck_at accept; }
bad_links() { printf 'cut n%s n%s\n' 2 3 2 4 2 5 3 4 3 5 4 5; }
long_delay() { echo 'delay 2000 2000'; }

# n3 has been paused and n2 hasn't, so n2 keeps sending what n3 will never take.
paused_peer() {
  printf 'crash n5\ncrash n1 during pause reaching n3\nwait 80\ncrash n4\nwait 30\n'
}

# Takes a fault, a number of writes and a wait.
held_up() { members 5; echo 'delay 1 1'; "$1"; seq -f 'write n2 w%g' "$2"; echo "wait $3"; }

long_wait() {
  idle=$(held_up "$1" 0 120000 | cost) || return
  brief=$(held_up "$1" 10000 0 | cost) || return
  long=$(held_up "$1" 10000 120000 | cost) || return
  echo "$1: two minutes add $((long - brief)) ms, against $idle ms with no messages"
  test $((long - brief)) -le $((2 * idle + 300))
}

# A longer wait adds about what it adds with no messages unfinished.
for fault in deaf no_majority stuck_pause stuck_proposal bad_links long_delay paused_peer; do
  check long_wait "$fault"
done
