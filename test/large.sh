#!/bin/sh
# Runs the built program, $PROGRAM, on a large group, a large flush, many writes and many retries.
set -eu

"$PROGRAM" generate --members 60 --incidents 10 | "$PROGRAM" run > out
grep -q '^settled' out

# ann's messages reach only bob, so cy gets them all in the flush.
{
  printf 'members ann bob cy\ncut ann cy\n'
  seq -f 'send ann m%g' 1 200000
  printf 'wait 50\ncrash ann\n'
} > script
"$PROGRAM" run script > out
test "$(grep -c 'from ann, in the flush' out)" = 200000
grep -qx 'view 1 to 2: bob cy passed on with 200,000 messages' out

# Five members write 100,000 times: all at once, a few each millisecond, and into a flush.
writes() {
  echo 'members n0 n1 n2 n3 n4'
  echo "$1"
  seq 1 100000 | awk -v step="$2" '{ print "write n" $1 % 5, "w" $1; if ($1 % 4 == 0) print step }'
}

check_log() {
  timeout 60 "$PROGRAM" run --log script > out
  test "$(grep -c "^1\.[0-9]* from n[0-4], at $1: w" out)" = 100000
  grep -qx settled out
}

writes '' '' > script
check_log 'n0 n1 n2 n3 n4'
writes '' 'wait 1' > script
check_log 'n0 n1 n2 n3 n4'
{ writes 'delay 1 1' ''; echo 'crash n4'; } > script
check_log 'n0 n1 n2 n3'

# ann is cut off with 100,000 writes in doubt, of which the group has the first 1,000.
{
  printf 'members ann bob cy\ndelay 1 1\n'
  seq -f 'write ann w%g' 1 1000
  echo 'partition ann'
  seq -f 'write ann w%g' 1001 100000
  printf 'wait 500\nheal\n'
} > script
timeout 60 "$PROGRAM" run --retry --log script > out
test "$(grep -c '^1\.[0-9]* from ann, at bob cy: w' out)" = 1000
test "$(grep -c '^ann in doubt: w' out)" = 1000
test "$(grep -c '^3\.[0-9]* from ann, at ann bob cy: w' out)" = 99000
grep -qx '3.1 from ann, at ann bob cy: w1001' out
grep -qx settled out

# e can send but not receive, for ten minutes.
{
  printf 'members a b c d e\ncut a e\ncut b e\ncut c e\ncut d e\n'
  seq 1 3000 | sed 's/.*/send a x/'
  printf 'wait 600000\nheal\n'
} > script
timeout 60 "$PROGRAM" run --log script > out
printf 'settled\nevery rule held\n' | cmp - out
