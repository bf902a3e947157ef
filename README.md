# Flashes in the Ice

Buried sensors at the South Pole see bursts of light, and a trigger groups their pulses into events.
This command sends the same simulated pulses, in varied batches, to an older trigger in C and to a
replacement for its event builder. It lists the events that the old one lost, split or gave different
members. It can also replay a recording of your own streams.

## Running it

Build it with `stet build`, which needs a C compiler. That writes tmp/main, and the folder
tmp/main.foreign, which has to stay beside it. `tmp/main --help` lists the options.

    $ tmp/main --seed 38 --duration 50ms --batch 1 --batch 6
    Simulated 7,971 pulses on 320 sensors.
    Late strings: 4 8 9
    Silent sensors: 3:1 11:3 11:14 13:19

    Batches of 1
      replacement: 6 events
      old module:  6 events, 0 late pulses dropped
      6 same, 0 lost, 0 split, 0 changed, 0 extra

    Batches of 6
      replacement: 6 events
      old module:  6 events, 399 late pulses dropped
      3 same, 1 lost, 1 split, 1 changed, 0 extra
      changed: 22,552,753 to 22,553,555 ns, 15 pulses
        old event 22,552,878 to 22,553,555 ns
        missing 4:13+0 4:14+8
      lost: 24,825,666 to 24,825,966 ns, 3 pulses
        missing 9:9+0 5:7+64 5:8+141
      split: 38,934,612 to 38,936,182 ns, 28 pulses
        old event 38,934,612 to 38,935,784 ns
        old event 38,935,804 to 38,936,182 ns
        missing 9:14+1060 9:14+1185

`4:14+8` is a pulse on string 4, level 14, 8 ns after the event's start. An *extra* event is one that
only the old module built. Add `--hold 1s`, and the two agree. The exit code is 0 whether or not they
do, and 101 for a panic or lost output. It's 2 for a wrong option, an unreadable or malformed
recording, a save that failed or a missing tmp/main.foreign.

One second of a full-size detector (`--width 9 --levels 60 --duration 1s --batch 1`, 2.4 million
pulses) takes about half a minute, mostly in calls to the sandboxed C code, and 140 MB. The whole run
is held in memory, and each sensor takes about 200 bytes more. Nothing refuses a run that's too large
for the machine.

## Each event's wait

`--events` ends each trial with all the replacement's events, and their pulses:

      event: 100 to 400 ns, 3 pulses, waited 8,600 ns for 0:2
        0:0+0 0:1+25 0:2+50

It names the sensor whose batch brought the event out. The wait is that batch's arrival minus the
event's end, even if that's negative. An event that only the run's end brings out says
`waited until the end for 0:2`, and names the active stream that was then furthest behind in
corrected time. A stream with no accepted batch is at 0, and ties go to the first sensor.

## Recordings

`--save FILE` needs exactly one `--batch`, and writes that trial's recording as well as printing the
report. If it can't, any earlier FILE is left intact. `--replay FILE` sends a recording's batches to
both builders, in file order. It takes only `--window-ns`, `--min-sensors`, `--hold`, `--events` and
`--rejoin`. Those aren't saved, so give them again to repeat a trial.

A recording is text, in this order:

    detector WIDTH LEVELS
    clock SENSOR ZERO DRIFT_PPB
    batch ARRIVAL_NS SENSOR REACHED PULSE...
    end

- WIDTH and LEVELS are 1 to 1000.
- Every sensor, written like `4:14`, has exactly one clock line, in any order. ZERO is what its clock
  read when the run began. DRIFT_PPB is how much too long its 25 ns ticks are, in parts per billion,
  and is within a million either way. No other number may be negative.
- Any number of batches follow. Their arrivals are since the run began, are below 2^53, and never
  decrease.
- ZERO, REACHED and each PULSE are the sensor's own ticks, below 2^48. REACHED promises that every
  earlier pulse has now been sent, or is `silent`. A batch has any number of pulses, in any order,
  even past REACHED.
- White space separates fields. Blank lines and lines starting with `#` are skipped, but numbered.

A malformed recording gives no report. The error names the file, and the first bad line or what's
missing. But a bad batch is only listed, with the first of these reasons that fits, and the replay
goes on without it:

1. `before the run`: a pulse or REACHED is below ZERO.
2. `in the future`: a pulse or REACHED, in corrected time, is more than 1,000,000,000 ns after the
   batch's arrival.
3. `already silent`, unless `--rejoin` is given.
4. `went backward`: a pulse or REACHED is below the last accepted REACHED that its stream gave as a
   number.

A refused batch isn't counted in the report's first line, and neither builder gets its pulses. But
if its REACHED is `silent`, its sensor is silent from then on, and the events that this brings out
waited for that batch.

There are three limits:

- Equal readings that are accepted are separate pulses, so a pulse that a hub sends again is kept
  twice unless its stream has passed it.
- A clock that has wrapped is `before the run`. Its stream stays active, so it holds up later events
  until it's reported silent.
- A wrong reading up to a second ahead is believed. Until the run catches up with it, such a REACHED
  makes its sensor's good batches go backward. Such a pulse, if its window closes while every sensor
  is silent, makes all the returning pulses late.

The full-size second above makes a recording of 305 MB, which replays as fast as it simulates. The
file is read a line at a time. But besides its report and the pulses that are waiting, a replay holds
both builders' events, with all their pulses, even without `--events`. So its memory grows with its
events. A recording of `--duration 20s --batch 16 --flash-hz 20000`, replayed with `--hold 100ms`,
takes 528 MB for its 309,342 events, against 13 MB with no events.

## Letting a silent sensor rejoin

With `--rejoin`, which needs `--replay`, a sensor may fall silent and return any number of times. A
returning batch's pulses go to both builders, and its stream is active again at its REACHED, so
events wait for it as for any other. If its REACHED is `silent`, its pulses count and the sensor
stays silent. `Silent sensors:` lists those that are silent when the recording ends. If no sensor
sends a batch after falling silent, `--rejoin` makes no difference.

Nothing waits for a silent sensor, so windows close without it, and a closed window never opens
again. That goes for the window of any pulse that the replacement has kept, whether or not it
triggered. Once every sensor is silent, all of those are closed. A sensor may still return behind
them:

- The replacement drops each pulse that, in corrected time, is at or before the end of a window that
  closed before its batch came. That may be the returning batch or a later one. If it dropped any,
  its line says so, as in `replacement: 170 events, 343 late pulses dropped`. A dropped pulse opens
  no window, so it makes no other pulse late.
- The old module gets those pulses too, and the report's first line counts them.
- If REACHED is at or before the last closed window's end, the stream counts as having reached the
  nanosecond after that end, for waits too. `went backward` still goes by the number that it gave.

The limit is that batch sizes and order of arrival can change which pulses are dropped after a
return, and so can change the replacement's events.

## What an event is

Each pulse opens a window, which triggers if enough distinct neighbors of that pulse's sensor have a
pulse in it. Neighbors are at most one string away in the grid, diagonals included, and at most two
levels up or down. A sensor counts as its own neighbor. Triggered windows that overlap are joined
into one event, which holds every pulse from that time.

So two flashes at once are one event, however far apart they are. And only the neighbors of the
sensor that opens a window count: pulses on levels 0, 2 and 4 of a string count as three if level 2
is first, but not if a particle passes them in order.

Both builders follow that rule, and both use the C module's clock correction. They differ in when
they close a window:

- **The old module** (legacy/) holds pulses for a fixed time, and drops those that arrive later.
  A larger batch takes longer to fill, so batch sizes change its events.
- **The replacement** (src/builder.stet) waits until every stream has passed the window's end, or
  has been reported silent.

## What's proved

**The replacement's events** follow these rules, whatever batches it's given, with or without
`--rejoin` (src/guarantees.stet, src/builder.stet).

- No pulse belongs to two events.
- Every event has pulses from enough distinct neighboring sensors within one window.
- Every window with enough of them is in an event, with all its pulses.
- Neighbors are exactly the sensors described above, and a window starts at its pulse and lasts
  `--window-ns` (src/detector.stet, src/coincidence.stet).
- A window closes only after every active stream has passed its end, and never opens again. No
  stream is active once the run has ended.
- A silent stream holds nothing up. An event comes out with the very batch that leaves every active
  stream more than one window past the event's end. Once all are silent, every event is out.
- Two runs that keep the same pulses end with the same events, whatever their batch sizes and
  order of arrival.

Those rules cover the pulses that the replacement keeps. It drops exactly the accepted pulses that
are at or before the end of a window that had already closed, and counts them. Without `--rejoin`,
it drops none.

**Refusals** (src/builder.stet, src/bench.stet):

- After any batch that says `silent`, accepted or refused, the replacement has its sensor as silent.
- Apart from that and the events that it brings out, a refused batch changes nothing for either
  builder, so a silent sensor stays silent.
- A batch is refused exactly when one of these holds, and for the first that does:
  1. `before the run`: its clock correction fails.
  2. `in the future`: a corrected time is more than a second after its arrival.
  3. `already silent`: its sensor is silent, without `--rejoin`.
  4. `went backward`: it goes back before the last time that its stream really gave.
- The replacement also refuses a batch from an unknown sensor, or with another sensor's pulse.

**Trials and replays** (src/trial.stet, src/replay.stet, src/bench.stet, src/legacy.stet):

- Every batch that's delivered or read is tried, in order, even if it has no pulses. In a replay,
  the accepted and refused batches add up to those that were read.
- Both builders get every accepted pulse once, under its own sensor, and get no others.
- The replacement's events are returned just as it built them, with none left out, and so is its
  count of dropped pulses.
- Each event gets one wait, with the sensor and the length described above.
- In a simulated trial, the replacement gets each batch's pulses and REACHED just as the C code
  corrected them, by that sensor's clock. In a replay, that's only tested.

**The comparison**, for any two lists of events that use no pulse twice (src/comparison.stet):

- Each of the replacement's events is rightly called same, lost, split or changed, with the right old
  events, missing pulses and added pulses.
- An event is only called the same if an old one has exactly its members.
- The extra events are exactly the old ones that share no pulse with any of the replacement's.

**The command** (src/main.stet):

- Each option's number, once parsed, reaches the simulation, the trial or the replay unchanged.
- Unless a save fails, there's one trial for each `--batch`, in order, all of the same simulated run.
- A replay that fails prints no report.

## What's only tested or checked at run time

- The proofs don't show that a call finishes or never panics.
- All of the C code is only tested: clock correction against exact arithmetic, and the old builder
  against a plain model (src/model.tests) of which pulses it drops, which events it builds from the
  rest, and when. It also has to match the replacement when it drops nothing.
- A trial's proof starts at the batches that were delivered. That they hold every simulated pulse,
  and that the trial returns the old module's events and its count of dropped pulses, is tested
  against that model on drawn runs.
- Reading and writing recordings is only tested. So is that a saved trial's replay repeats its lines,
  on drawn options, and that a failed save leaves the earlier file. test/replay.sh tries those on
  real files, and times a replay.
- A replay's proof starts at the batches that were read, and compares corrected times. That its
  refusals follow the rules in ticks, and are listed with the right lines, sensors and reasons, is
  tested against a model on drawn recordings. So are its pulse count, silent sensors and old events,
  that a returning sensor is active again at its REACHED or just after the last closed window, and
  that a trial or a replay returns the waits that were worked out.
- That `--rejoin` changes nothing unless a sensor returns is only tested, on drawn recordings.
- That long windows and frequent returns don't slow a run much is only tested, by
  test/long_windows.sh and test/rejoin.sh.
- The simulation, the timing of batches, the parsing of options and the report's text are only
  tested. One test runs the whole command on drawn options, and compares it with the model.
- Every run of the command checks that all its trials gave the replacement the same events, and that
  neither builder used a pulse twice. It panics otherwise. Tests set off both checks, by faking
  wrong answers from the C code.
