# Notes

## Open questions
None.

## Rules that must always hold
1. No pulse belongs to two events.
2. Every event has pulses from enough distinct neighboring sensors within one window. One stream
   never counts as several sensors.
3. No flash is lost or cut: a window with enough neighbors is in one event, with all its pulses.
4. A window closes only after every active stream has passed its end, and never opens again.
5. No sensor holds up an event once its latest batch has said `silent`, even if that was refused.
6. Changing the batch sizes, or the order in which streams arrive, never changes the replacement's
   events. In a replay, that holds for the pulses that it keeps, as does every rule above.
7. A run's time follows its number of readings, and not how many pulses share a window.
8. A refused batch changes nothing for either builder, except that its report of silence counts.
9. Replaying a saved trial with the same window, threshold and hold refuses nothing, and repeats its
   indented lines exactly, waits included.
10. A save that fails leaves any earlier file intact.
11. `--rejoin` changes nothing unless a sensor sends a batch after falling silent.
12. A returning batch that's refused leaves its sensor silent.
13. No batch is refused for what other sensors have sent.
14. The old module gets every accepted pulse, and the replacement either keeps it or counts it as
    dropped. Without `--rejoin`, the replacement drops none.
15. No reading that's more than a second after its batch's arrival reaches either builder.

## Other rules
- A stream is active until its hub reports it silent, or the run ends. There's no timeout, so one
  that goes quiet with no report holds every later event until it speaks again or the run ends.
- An event holds every pulse of its time, so two flashes at once are one event, however far apart.
- Only the neighbors of the sensor that opens a window count. So pulses on levels 0, 2 and 4 of a
  string count as three if level 2 is first, but not if a particle passes them in order.
- A window includes both of its ends, so two windows that share one nanosecond are joined.
- A stream that has only reached a window's end hasn't passed it, since it may still send a tie.
- An event's pulses are ordered by time, then sensor, then id.
- Without `--rejoin`, a silent sensor stays silent for the rest of the run.
- With it, a pulse that the replacement drops opens no window, so it makes no other pulse late.
- A replay's first line counts all of the detector's sensors, but only accepted pulses and batches.
- A batch comes from one sensor, and its size counts pulses and heartbeats. A sensor has a heartbeat
  every millisecond. With a range such as `--batch 1-16`, each batch's size is random.
- A hub reports a dead sensor after 20 ms, and sends its unfinished batch with the report.
- Events are matched by the pulses that they share. Two with the same members count as the same,
  even if their starts or ends differ.
- The default faults have to fit the detector too, so `--width 1` needs a smaller `--late-strings`.
- A sensor has at most 45 neighbors. A larger `--min-sensors` is accepted, and gives no events.
- The same options always give the same output, and one trial doesn't affect another.
- `--save` writes its file before the report, so a save that fails prints no report.
- An option that `--replay` doesn't take is wrong even if it's given its default value.
- A recording's numbers are decimal digits, and only a drift may have a sign.
- Any line of a recording may be indented, even a comment. A comment can't follow a line's fields.
- Only blank lines and comments may follow `end`.
- If clocks are missing, the error names the first such sensor, and the line where the clocks stop.
