#!/bin/sh
# Replays large recordings whose sensors fall silent and return.
set -e

# restart SENSORS FROM_NS UNTIL_NS copies run.txt to restart.txt. Each sensor that matches the
# pattern loses the batches that arrive in that time, and is reported silent in place of the first.
restart() {
  awk -v sensors="$1" -v from="$2" -v until="$3" '
    $1 == "batch" && $3 ~ sensors && $2 >= from + 0 && $2 < until + 0 {
      if (!reported[$3]++) print $1, $2, $3, "silent"
      next
    } 1' run.txt > restart.txt
}

# In a full-size detector, string 0 is silent from 20 to 70 ms. The events have to be those of a
# replay that lacks the same batches, but waits for the string.
"$PROGRAM" --width 9 --levels 60 --flash-hz 3000 --silent-sensors 0 --batch 1-4 --save run.txt > out
restart '^0:' 20e6 70e6
grep -v silent restart.txt > gap.txt

"$PROGRAM" --replay gap.txt --hold 1s --events > waited
"$PROGRAM" --replay restart.txt --hold 1s --events --rejoin > rejoined
grep -q '^  event: ' rejoined
sed '1d; s/, waited .*//' waited > expected
sed '1d; s/, waited .*//' rejoined | cmp - expected

# Every hub restarts at once. The late strings come back behind windows that the others have closed.
"$PROGRAM" --batch 4 --duration 1s --silent-sensors 0 --save run.txt > out
restart . 200e6 250e6
"$PROGRAM" --replay restart.txt --rejoin > out
grep -q '^Refused batches: 0$' out
grep -q '^  replacement: 170 events, 343 late pulses dropped$' out
grep -q '^  old module:  169 events, ' out

# A return mustn't cost more for those before it, or for the pulses in a window that's still open.
# Here 0:1 returns 100,000 times, each time behind 100,000 such pulses.
flapping() {
  awk -v pause="$1" 'BEGIN {
    print "detector 1 2\nclock 0:0 0 0\nclock 0:1 0 0"
    for (i = 100000; i < 200000; i++) print "batch 0 0:0", i, i
    for (i = 0; i < 100000; i++) print "batch 0 0:1", (pause ? pause : i) "\nbatch 0 0:1", i, i
    print "end"
  }' > run.txt
}

flapping ""
started=$(date +%s)
"$PROGRAM" --replay run.txt --window-ns 1000000000 --min-sensors 2 --events > expected
limit=$((10 * ($(date +%s) - started + 1)))
flapping silent
timeout "$limit" "$PROGRAM" --replay run.txt --window-ns 1000000000 --min-sensors 2 --events \
  --rejoin > out
cmp out expected
