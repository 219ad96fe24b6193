#!/bin/sh
# Runs the built program, $PROGRAM, on generated scripts. It starts in an empty folder.
set -eu

# The program exits with 1 if its audit finds a broken rule.
for seed in $(seq 1 200); do
  for writes in '' --writes; do
    "$PROGRAM" generate $writes --seed "$seed" --members $((3 + seed % 5)) --incidents 12 > script
    for retry in '' --retry; do
      "$PROGRAM" run $retry --seed "$seed" script > out ||
        { echo "seed $seed $writes $retry:"; tail out; exit 1; }
      grep -qx 'every rule held' out
    done
  done
done

code=0
printf 'members \377' | "$PROGRAM" run 2> err || code=$?
test "$code" = 2
grep -q "isn't UTF-8" err

code=0
echo 'members ann' | "$PROGRAM" run > /dev/full 2> err || code=$?
test "$code" = 3
grep -q 'the output is incomplete' err
