#!/bin/sh
# Runs the built program, $PROGRAM, on a large group and on a large flush.
set -eu

"$PROGRAM" generate --members 60 --incidents 10 | "$PROGRAM" run > out
grep -q '^settled' out

# ann's messages reach only bob, so cy gets them all in the flush.
{
  printf 'members ann bob cy\ncut ann cy\n'
  seq -f 'send ann m%g' 1 200000
  printf 'wait 50\ncrash ann\n'
} > script
"$PROGRAM" run script > out
test "$(grep -c 'from ann, in the flush' out)" = 200000
grep -qx 'view 1 to 2: bob cy passed on with 200,000 messages' out
