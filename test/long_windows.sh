#!/bin/sh
# A run's time has to follow its number of pulses, and not how many of them share a window.
set -e

# Tries windows from a hundredth of the run to more than all of it, with a threshold that every
# window meets, one that some may, and one that none can.
check_windows() {
  started=$(date +%s)
  "$PROGRAM" "$@" > out
  limit=$((10 * ($(date +%s) - started + 1)))

  for window_ns in 1000000 40000000 1000000000; do
    for min_sensors in 1 20 46; do
      timeout "$limit" "$PROGRAM" "$@" --window-ns $window_ns --min-sensors $min_sensors > out || {
        echo "exit $? with a limit of $limit s: $* --window-ns $window_ns --min-sensors $min_sensors"
        exit 1
      }
    done
  done
}

# A full-size detector, where few of a window's pulses are neighbors.
check_windows --width 9 --levels 60 --batch 16

# One very busy sensor. With small batches and a short hold, both builders often move on by a few
# pulses while they hold a whole window's.
check_windows --width 1 --levels 1 --noise-hz 20000000 --late-strings 0 --silent-sensors 0 \
  --batch 8 --hold 1ms
