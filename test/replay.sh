#!/bin/sh
# Saves trials to real files and replays them, at the real size and with the largest times.
set -e

# The replay has to repeat the trial's lines, and not take much longer.
check_replay() {
  started=$(date +%s)
  "$PROGRAM" "$@" --events --save run.txt > simulated
  timeout $((5 * ($(date +%s) - started + 1))) "$PROGRAM" --replay run.txt --events > replayed
  grep -q '^Refused batches: 0$' replayed
  grep -q '^  event: ' replayed
  grep '^ ' simulated > expected
  grep '^ ' replayed | cmp - expected
}

check_replay --width 9 --levels 60 --flash-hz 3000 --batch 1-4
check_replay --delay 720h --batch 1

# A save that fails partway leaves the earlier recording.
cp run.txt earlier.txt
code=0
(ulimit -f 64 && "$PROGRAM" --batch 1 --save run.txt > out 2> err) || code=$?
[ "$code" -eq 2 ]
grep -q run.txt err
cmp run.txt earlier.txt

# One REACHED of 100 s costs its own batch, and none of that sensor's later ones.
"$PROGRAM" --batch 4 --duration 1s --silent-sensors 0 --save run.txt > out
awk '$1 == "clock" { zero[$2] = $3 } NR == 1000 { $4 = sprintf("%.0f", zero[$3] + 4e9) } 1' \
  run.txt > ahead.txt
"$PROGRAM" --replay ahead.txt > out
grep -q '^Refused batches: 1$' out
grep -q '^  line 1000: .* in the future$' out

# One batch may hold a whole run's pulses, latest first.
{
  printf 'detector 1 1\nclock 0:0 0 0\nbatch 0 0:0 0 '
  seq -f %.0f 1000000 -1 1 | tr '\n' ' '
  printf '\nend\n'
} > run.txt
timeout 60 "$PROGRAM" --replay run.txt --min-sensors 1 --events > out
grep -q '^  event: 25 to 25,000,300 ns, 1,000,000 pulses, waited until the end for 0:0$' out
