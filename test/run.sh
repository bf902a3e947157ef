#!/bin/sh
# Runs the built program on a detector of the real size, with about 5,000 sensors.
set -e

full_size() { "$PROGRAM" --width 9 --levels 60 --late-strings 9 --flash-hz 3000 "$@"; }

# Larger batches make the old module lose, split and change events. The replacement's stay the same.
full_size > out
grep -q '^  lost: ' out
grep -q '^  split: ' out
grep -q '^  changed: ' out
[ "$(grep 'replacement:' out | sort -u | wc -l)" -eq 1 ]

# If it holds pulses for the whole run, it agrees in all three trials.
full_size --hold 1s > out
[ "$(grep -c '^  [1-9][0-9]* same, 0 lost, 0 split, 0 changed, 0 extra$' out)" -eq 3 ]

code=0
"$PROGRAM" --batch 0 2> err || code=$?
[ "$code" -eq 2 ]
grep -q -- '--batch must be' err

"$PROGRAM" --help > out
grep -q '^  --rejoin ' out
