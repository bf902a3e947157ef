# Flashes in the Ice

Buried sensors at the South Pole see bursts of light, and a trigger groups their pulses into events.
The older trigger, written in C, can lose pulses when a sensor's stream arrives late. This command
shows what that costs. It sends the same pulses to the old module and to a replacement for its event
builder, and lists the events that the old one lost, split or gave different members. The pulses
come from a simulation, in varied batches, or from a recording of your own streams.

## Running it

Build it with `stet build`, which needs a C compiler. That writes tmp/main, and the folder
tmp/main.foreign, which has to stay beside it. `tmp/main --help` lists the options.

This simulates 50 ms, and makes a trial with each of two batch sizes:

    $ tmp/main --seed 38 --duration 50ms --batch 1 --batch 6
    Simulated 7,971 pulses on 320 sensors.
    Late strings: 4 8 9
    Silent sensors: 3:1 11:3 11:14 13:19

    Batches of 1
      replacement: 6 events
      old module:  6 events, 0 late pulses dropped
      6 same, 0 lost, 0 split, 0 changed, 0 extra

    Batches of 6
      replacement: 6 events
      old module:  6 events, 399 late pulses dropped
      3 same, 1 lost, 1 split, 1 changed, 0 extra
      changed: 22,552,753 to 22,553,555 ns, 15 pulses
        old event 22,552,878 to 22,553,555 ns
        missing 4:13+0 4:14+8
      lost: 24,825,666 to 24,825,966 ns, 3 pulses
        missing 9:9+0 5:7+64 5:8+141
      split: 38,934,612 to 38,936,182 ns, 28 pulses
        old event 38,934,612 to 38,935,784 ns
        old event 38,935,804 to 38,936,182 ns
        missing 9:14+1060 9:14+1185

`4:14+8` is a pulse on string 4, level 14, 8 ns after the event's start. One of the replacement's
events is *lost* if no old event has any of its pulses, *split* if several do, and *changed* if one
does but has different members. An *extra* event is one that only the old module built. Add
`--hold 1s`, and the two agree. The exit code is 0 whether or not they do, and 101 for a panic or
lost output. It's 2 for a wrong option, an unreadable or malformed recording, a save that failed or
a missing tmp/main.foreign.

## What an event is

Each pulse opens a window, which triggers if enough distinct neighbors of that pulse's sensor have a
pulse in it. Neighbors are at most one string away in the grid, diagonals included, and at most two
levels up or down. A sensor counts as its own neighbor. Triggered windows that overlap are joined
into one event, which holds every pulse from that time.

So two flashes at once are one event, however far apart they are. And only the neighbors of the
sensor that opens a window count: pulses on levels 0, 2 and 4 of a string count as three if level 2
is first, but not if a particle passes them in order.

Both builders define an event in that way, and use the C module's clock correction. They differ in
when they close a window:

- **The old module** (legacy/) holds pulses for a fixed time, and drops those that arrive later.
  A larger batch takes longer to fill, so batch sizes change its events.
- **The replacement** (src/builder.stet) waits until every stream has passed the window's end, or
  has been reported silent.

## Replaying a recording

`--replay FILE` sends a recording's batches to both builders, in file order. Save this as run.txt:

    # Three sensors on one string see a flash, but 0:2 reports it late.
    detector 1 3
    clock 0:0 0 0
    clock 0:1 0 0
    clock 0:2 0 0
    batch 6000 0:0 200 4 200
    batch 6000 0:1 200 5
    batch 9000 0:2 200 6
    end

Each batch gives its arrival in nanoseconds, its sensor, the time that its stream has reached, and
then its pulses. Those times are in 25 ns ticks. If the old module holds pulses for only a
microsecond, it drops two of them, and loses the event:

    $ tmp/main --replay run.txt --hold 1us --events
    Replayed 4 pulses in 3 batches on 3 sensors.
    Silent sensors: none
    Refused batches: 0

    Recorded batches
      replacement: 1 event
      old module:  0 events, 2 late pulses dropped
      0 same, 1 lost, 0 split, 0 changed, 0 extra
      lost: 100 to 400 ns, 3 pulses
        missing 0:0+0 0:1+25 0:2+50
      event: 100 to 400 ns, 3 pulses, waited 8,600 ns for 0:2
        0:0+0 0:1+25 0:2+50

A replay takes only `--window-ns`, `--min-sensors`, `--hold`, `--events` and `--rejoin`.

To record a simulation, give it `--save FILE` and exactly one `--batch`. It still prints its report.
If it can't save, any earlier FILE is left intact. Options aren't saved, so give the same window,
threshold and hold again to repeat the trial.

### Each event's wait

`--events` ends a replay, or each simulated trial, with all the replacement's events and their
pulses. It names the sensor whose batch brought each event out. The wait is that batch's arrival
minus the event's end, even if that's negative. An event that only the run's end brings out says
`waited until the end for 0:2`, and names the active stream that was then furthest behind in
corrected time. A stream with no accepted batch is at 0, and ties go to the first sensor.

### The format

A recording is text, in this order:

    detector WIDTH LEVELS
    clock SENSOR ZERO DRIFT_PPB
    batch ARRIVAL_NS SENSOR REACHED PULSE...
    end

- WIDTH and LEVELS are 1 to 1000.
- Every sensor, written like `4:14`, has exactly one clock line, in any order. ZERO is what its
  clock read when the run began. DRIFT_PPB is how much too long its 25 ns ticks are, in parts per
  billion, and is within a million either way. No other number may be negative.
- Any number of batches follow. Their arrivals are since the run began, are below 2^53, and never
  decrease.
- ZERO, REACHED and each PULSE are the sensor's own ticks, below 2^48. REACHED promises that every
  earlier pulse has now been sent, or is `silent`. A batch has any number of pulses, in any order,
  even past REACHED.
- White space separates fields. Blank lines and lines starting with `#` are skipped, but numbered.

A malformed recording gives no report. The error names the file, and the first bad line or what's
missing.

### Refused batches

A bad batch is listed with the first of these reasons that fits, and the replay goes on without it:

1. `before the run`: a pulse or REACHED is below ZERO.
2. `in the future`: a pulse or REACHED, in corrected time, is more than 1,000,000,000 ns after the
   batch's arrival.
3. `already silent`, unless `--rejoin` is given.
4. `went backward`: a pulse or REACHED is below the last accepted REACHED that its stream gave as a
   number.

A refused batch isn't counted in the report's first line, and neither builder gets its pulses. But
if its REACHED is `silent`, its sensor is silent from then on, and the events that this brings out
waited for that batch.

Refusing batches has three limits:

- Equal readings that are accepted are separate pulses, so a pulse that a hub sends again is kept
  twice unless its stream has passed it.
- A clock that has wrapped is `before the run`. Its stream stays active, so it holds up later events
  until it's reported silent.
- A wrong reading up to a second ahead is believed. Until the run catches up with it, such a REACHED
  makes its sensor's good batches go backward. Such a pulse, if its window closes while every sensor
  is silent, makes all the returning pulses late.

### Letting a silent sensor rejoin

With `--rejoin`, which needs `--replay`, a sensor may fall silent and return any number of times. A
returning batch's pulses go to both builders, and its stream is active again at its REACHED, so
events wait for it as for any other. If its REACHED is `silent`, its pulses count and the sensor
stays silent. `Silent sensors:` lists those that are silent when the recording ends. If no sensor
sends a batch after falling silent, `--rejoin` makes no difference.

Nothing waits for a silent sensor, so windows close without it, and a closed window never opens
again. That goes for the window of any pulse that the replacement has kept, whether or not it
triggered. Once every sensor is silent, all of those are closed. A sensor may still return behind
them:

- The replacement drops each pulse that, in corrected time, is at or before the end of a window that
  closed before its batch came. That may be the returning batch or a later one. If it dropped any,
  its line says so, as in `replacement: 170 events, 343 late pulses dropped`. A dropped pulse opens
  no window, so it makes no other pulse late.
- The old module gets those pulses too, and the report's first line counts them.
- If REACHED is at or before the last closed window's end, the stream counts as having reached the
  nanosecond after that end, for waits too. `went backward` still goes by the number that it gave.

SPEC.md promises that batch sizes never change the replacement's events. **A return under `--rejoin`
is the one exception to that promise.** After a return, batch sizes and order of arrival can change
which pulses are dropped, and so can change the events.

## Time and memory

One second of a full-size detector (`--width 9 --levels 60 --duration 1s --batch 1`, 2.4 million
pulses) takes about half a minute, mostly in calls to the sandboxed C code, and 140 MB. The whole
run is held in memory, and each sensor takes about 200 bytes more. Nothing refuses a run that's too
large for the machine.

That second makes a recording of 305 MB, which replays as fast as it simulates. The file is read a
line at a time. But besides its report and the pulses that are waiting, a replay holds both
builders' events, with all their pulses, even without `--events`. So its memory grows with its
events. A recording of `--duration 20s --batch 16 --flash-hz 20000`, replayed with `--hold 100ms`,
takes 510 MB for its 309,342 events, against 13 MB with no events.

## What's proved, and what's only tested

`stet prove` checks the proofs, which hold for every input, and `stet test --scripts` runs the
tests. The proofs don't show that the program finishes or never panics.

**The replacement's events.** These rules are proved of the pulses that it keeps, with or without
`--rejoin` (src/guarantees.stet):

- No pulse belongs to two events.
- Every event has enough distinct neighbors within one window, as described above. Every window that
  has enough is in an event, with all its pulses.
- A window closes only after every active stream has passed its end, and never opens again.
- An event comes out as soon as every active stream is more than one window past its end, so a
  silent sensor holds nothing up.
- The same pulses give the same events, whatever their batch sizes and order of arrival.

**A fair comparison.** It's proved that every batch is tried, in order, and that both builders get
each accepted pulse once, and no others. The replacement drops, and counts, exactly the pulses that
are at or before the end of a window that had already closed, and without `--rejoin` it drops none.
All of its events are returned from a trial or a replay, and the comparison rightly calls each one
same, lost, split or changed. It also finds exactly the missing and added pulses, and the extra
events. The old module and the clock correction that both builders use are C code, which is only
tested. So is passing on the old module's results.

**Bad batches.** It's proved that a batch is refused exactly when one of the four reasons fits,
going by what the clock correction returned, and for the first that does. A refused batch changes
nothing for either builder, except that its report of silence counts. That the report lists it with
the right line and reason is only tested.

**Waits.** It's proved that each event's wait is worked out as described above. That a trial or a
replay passes it on to the report is only tested.

**Options.** It's proved that each number, once parsed, reaches the simulation, the trial or the
replay unchanged, and that each `--batch` gets a trial of the same simulated run, unless a save
fails. Parsing and checking options are only tested.

**Recordings.** It's proved that a replay that fails prints no report. Reading and saving recordings
are only tested. So are the times at which a replay's pulses and returning sensors reach the
replacement, and that `--rejoin` makes no difference unless a sensor returns.

**The rest is only tested:** the simulation and its batches, the report's text and totals, its list
of silent sensors, and speed. Many tests compare random runs with a slow, plain model
(src/model.tests). Two rules are also checked on every run, which panics if its trials gave the
replacement different events, or if either builder used a pulse twice.
