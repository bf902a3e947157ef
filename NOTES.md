# Notes

## Open questions
None.

## Rules that must always hold
Rules 1 to 5 are about the pulses that the replacement keeps.

1. No pulse belongs to two events.
2. Every event has pulses from enough distinct neighboring sensors within one window. One stream
   never counts as several sensors.
3. No flash is lost or cut: a window with enough neighbors is in one event, with all its pulses.
4. A window closes only after every active stream has passed its end, and never opens again.
5. Changing the batch sizes, or the order in which streams arrive, never changes the replacement's
   events.
6. The old module gets every accepted pulse, and the replacement either keeps it or counts it as
   dropped. Without `--rejoin`, the replacement drops none.
7. A refused batch changes nothing for either builder, so it never brings a silent sensor back. But
   a report of silence always counts: no sensor holds up an event once its latest batch has said
   `silent`, whether that was accepted or refused.
8. No batch is refused for what other sensors have sent.
9. No reading that's more than a second after its batch's arrival reaches either builder.
10. Replaying a saved trial with the same window, threshold and hold refuses nothing, and repeats
    its indented lines exactly, waits included.
11. A save that fails leaves any earlier file intact.
12. A run's time follows its number of readings, and not how many pulses share a window.

## Other rules
Events:
- A stream is active until its hub reports it silent, or the run ends. There's no timeout, so one
  that goes quiet with no report holds every later event until it speaks again or the run ends.
- A window includes both of its ends. So two windows that share one nanosecond are joined, and a
  stream that has only reached a window's end hasn't passed it.
- An event's pulses are ordered by time, then sensor, then id.
- Events are matched by the pulses that they share. Two with the same members count as the same,
  even if their starts or ends differ.

Simulations:
- A batch comes from one sensor, and its size counts pulses and heartbeats. A sensor has a heartbeat
  every millisecond. With a range such as `--batch 1-16`, each batch's size is random.
- A hub reports a dead sensor after 20 ms, and sends its unfinished batch with the report.
- The same options always give the same output, and one trial doesn't affect another.
- `--save` writes its file before the report, so a save that fails prints no report.

Options:
- The default faults have to fit the detector too, so `--width 1` needs a smaller `--late-strings`.
- A sensor has at most 45 neighbors. A larger `--min-sensors` is accepted, and gives no events.
- An option that `--replay` doesn't take is wrong even if it's given its default value.

Recordings:
- A replay's first line counts all of the detector's sensors, even those that never spoke.
- Numbers are decimal digits, and only a drift may have a sign.
- Any line may be indented, even a comment. A comment can't follow a line's fields, and only blank
  lines and comments may follow `end`.
- If clocks are missing, the error names the first such sensor, and the line where the clocks stop.
