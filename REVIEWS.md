# Reviews

## 2027-01-07, after `--rejoin`

**No bug found.** The program did what README.md and NOTES.md say in every case tried. But the limit
that they give for `--rejoin` costs more than it seems to.

### For the owner to decide

In each case events are lost and the exit code is 0, though the report lists the refused batches.

1. **If every hub restarts at once, the late strings can be locked out for the rest of the run.**
   That happens with the default three late strings, and not just with a lone one. The prompt strings
   return first, and from then on every window closes before the late ones reach it.

       tmp/main --batch 4 --duration 1s --silent-sensors 0 --save run.txt
       awk '$1 == "batch" && $2 >= 200e6 && $2 < 250e6 {
         if (!reported[$3]++) print $1, $2, $3, "silent"
         next
       } 1' run.txt > restart.txt
       tmp/main --replay restart.txt --rejoin

   That refuses 17,207 batches as `too late`, and gives 155 events. With its `silent` lines removed,
   the same recording gives 170. Strings 0, 9 and 15 stay out until their very last batches. Seeds 1
   to 8 each lost 7 to 13% of their events. Should a returning sensor be let in from the last closed
   window on? This is NOTES.md's open question.

2. **With `--rejoin`, batch sizes can change the replacement's events,** since they change which
   pulses are accepted. SPEC.md says that they never do, and the program keeps that only for the same
   accepted pulses. The restart above, with `--batch 1`, refuses nothing and gives all 170 events.
   In a smaller case, one stale pulse takes a good one with it:

       detector 1 3
       clock 0:0 0 0
       clock 0:1 0 0
       clock 0:2 0 0
       batch 0 0:2 silent
       batch 2000 0:0 40 4
       batch 2000 0:1 40
       batch 6000 0:2 200 10 102
       batch 7000 0:0 200 100
       batch 7000 0:1 200 101
       end

   That gives no event. Cut line 8 into `batch 6000 0:2 11 10` and `batch 6000 0:2 200 102`, and it
   gives one. A batch whose pulses are all in time is lost too, if only its REACHED is stale. Should
   just the stale pulses be dropped?

3. **One reading far in the future keeps sensors out until the run reaches it.** A pulse may be any
   distance past its REACHED. If one at 100 s is waiting when every sensor falls silent at 2 µs, its
   window closes, and every sensor's return is `too late` until 100 s. Likewise, after one wrong
   REACHED of 100 s, that sensor's batches are refused as `went backward`, even after a restart.
   Should a reading that's far ahead of its batch's arrival be refused?

### What was tried

- 6,000 drawn recordings, with and without `--rejoin`, against a separate model written from
  README.md. Every report matched exactly. They had ties, the largest drifts, ticks near 2^48, windows
  from 0 to 2^53 - 1, about 49,000 accepted returns and every kind of refusal.
- 300 drawn trials, saved and replayed. Each repeated its lines.
- A recording cut at every byte, doubled, with CR LF, a byte-order mark or oversized numbers, read
  through links and pipes, and replaced or emptied while it was read. Repeated pulses, a wrapped clock
  and a stream that never speaks. Options at their limits, and in odd forms.
- Saving through links, to a pipe, to a full device and to a missing folder. A save that was killed
  left the earlier file intact, and its hidden, unfinished copy beside it. `--save /dev/stdout` can't
  be piped into a replay, since the report follows `end`, but a named pipe works.
- Up to 24 million pulses in one event, 10 million in one batch, 5.9 million events and 5 million
  sensors. Time followed size, and nothing panicked.

### What README.md called proved

It said that a replay has all of a trial's proofs. But nothing claims that a replayed batch's times
and progress reach the replacement unchanged, or that the reason listed is the one that was found. A
scratch copy that kept every returning sensor silent, and listed every refusal as `too late`, passed
`stet prove`. The replay's tests failed on it. README.md now calls those jobs only tested.

## 2027-01-08, a second look

**No bug found.** This looked at the simulation, the C code and its process, memory, and the gaps
that README.md and NOTES.md name. The three questions above are still open.

### For the owner to decide

The exit code is 0 in each case. run.txt and restart.txt are those made above.

1. **The comparison hides the events that the replacement loses by refusing batches,** since the old
   module isn't given those batches either. `--replay restart.txt --rejoin` reports 155 events for
   each builder, and `0 lost` and `0 extra`. But the old module ignores reports of silence, and from
   the same batches without them (`grep -v silent restart.txt`) it builds 169. So the report has the
   two level where the old one would be 14 events ahead. Should it say what the refusals cost?

2. **A clock that wraps loses its sensor, and holds up every later event.** Its batches are refused
   as `before the run`, but its stream stays active. With one of run.txt's clocks moved so that it
   wraps at 100 ms, 167 of the 179 events `waited until the end`. The 48 bits last 81 days, so about
   20 of a full-size detector's clocks would wrap in 8 hours, if they start at random. A clock that
   restarts below its ZERO is refused too. With string 5 silent from 200 to 250 ms and then counting
   afresh, `--rejoin` never let it back, and gave 172 events. Do real hubs' clocks wrap or restart?

3. **A report of silence is lost along with a bad pulse in its batch.**

       detector 1 4
       clock 0:0 0 0
       clock 0:1 0 0
       clock 0:2 0 0
       clock 0:3 0 0
       batch 1000 0:3 20 4
       batch 2000 0:3 silent 4
       batch 6000 0:0 200 100
       batch 6000 0:1 200 101
       batch 6000 0:2 200 102
       end

   Line 7 repeats a pulse, and `went backward`. So the report says `Silent sensors: none`, and the
   event `waited until the end for 0:3`. Without that pulse it waits 3,200 ns. Should the silence
   count even so?

4. **README.md understates a replay's memory.** It says that a replay holds only its report and the
   pulses that are waiting. But it holds both builders' events, with all their pulses, even without
   `--events`.

       tmp/main --duration 20s --batch 16 --flash-hz 20000 --save long.txt
       tmp/main --replay long.txt --hold 100ms

   That takes 528 MB for a report of 8 lines. With `--min-sensors 1` it takes 1,774 MB, and with 45,
   which gives no events, 13 MB. Should the sentence change, or the program?

5. **A batch that's sent twice can double its pulses, with no warning.** With every batch of a
   `--batch 1` recording repeated, nothing was refused, and an event of 6 pulses had 12. The number
   of events didn't change. Do real hubs send again?

6. **Counting only the first sensor's neighbors misses about one burst in twenty.**
   `--duration 10s --batch 16 --silent-sensors 0` gives 1,590 events. Another 87 bursts are in no
   event, though within one window they light a sensor and two of its neighbors. Both builders miss
   them, so the comparison can't show it. Is that the rule that the team wants?

### What was tried

- 1,200 drawn simulations, each with three batch sizes, against a separate model. Every event, total
  and count of dropped pulses matched. The saved batches kept the rules on delays, heartbeats and
  silence, and held the same pulses at every size. Runs lasted from 0 to 200 ms, with none or all of
  the strings late, and none or all of the sensors silent. Noise had the right rate from 1 Hz to 1 GHz.
- 100,000 drawn runs of legacy/ under the address and undefined-behavior sanitizers, with no finding.
- The C code's process: one core, 12 runs at once and a 15 s pause all gave the same report. Killing
  it gave exit code 101 and no trial, and killing the command left no process behind.
- Starting through a link, with no environment, with closed or full output, and without
  tmp/main.foreign. Four saves to one file at once left one whole recording.
- Control characters, odd spaces and odd numbers in recordings, and odd durations and batch sizes.
  If `--replay` or `--save` is given twice, the last is used, with no warning.
- One event of 50 million pulses (57 s and 11 GB), and one split into 500,000 old events (1 s).
