#!/bin/sh
# A long window mustn't make a run much slower.
set -e

# With the usual window, this takes under a second.
timeout 30 "$PROGRAM" --width 9 --levels 60 --batch 16 --window-ns 100000000 > out
grep -q 'replacement: 1 event$' out
