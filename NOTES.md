# Notes

## Open questions
- **When does a stream stop being active?** SPEC.md doesn't say. Here it's when its hub reports it
  silent, after the last of its pulses, or when the run ends. There's no timeout, since a timeout
  can't tell a late stream from a dead one, and would make the events depend on batch sizes. The
  price is that a stream which goes quiet with no report holds every later window open until it
  speaks again or the run ends.
- **Does an event hold only the neighbors' pulses?** Here it holds every pulse in the detector
  during its windows, noise included. So two flashes at the same time are one event, however far
  apart they are.
- **Whose neighbors count?** Here it's those of the sensor that opens the window. So pulses on levels
  0, 2 and 4 of a string count as three if level 2 is first, but not if a particle passes them in
  order. Counting the neighbors of any sensor in the window would trigger on both, and on more noise.
- **Can a hub send a pulse twice, or a clock wrap around?** The simulation does neither, but real
  streams might. A pulse that's sent again is kept twice, unless its stream has already passed it. A
  reading from a clock that has wrapped is refused, as being from before the run.

## Rules that must always hold
1. No pulse belongs to two events.
2. Every event has pulses from enough distinct neighboring sensors within one window. One stream
   never counts as several sensors.
3. No flash is lost or cut: a window with enough neighbors is in one event, with all its pulses.
4. A window closes only after every active stream has passed its end.
5. A silent stream holds nothing up.
6. Changing the batch sizes, or the order in which streams arrive, never changes the replacement's
   events.
7. A run's time follows its number of readings, and not how many pulses share a window.

## Other rules
- A window includes both of its ends, so two windows that share one nanosecond are joined.
- A stream that has only reached a window's end hasn't passed it, since it may still send a tie.
- An event's pulses are ordered by time, then sensor, then id.
- A silent sensor stays silent for the rest of the run.
- A batch comes from one sensor, and its size counts pulses and heartbeats. A sensor has a heartbeat
  every millisecond. With a range such as `--batch 1-16`, each batch's size is random.
- A hub reports a dead sensor after 20 ms, and sends its unfinished batch with the report.
- Events are matched by the pulses that they share. Two with the same members count as the same,
  even if their starts or ends differ.
- The default faults have to fit the detector too, so `--width 1` needs a smaller `--late-strings`.
- A sensor has at most 45 neighbors. A larger `--min-sensors` is accepted, and gives no events.
- The same options always give the same output, and one trial doesn't affect another.
