# Reviews

## 2027-01-07, after `--rejoin`

**No bug found.** The program did what README.md and NOTES.md say in every case tried. But the limit
that they give for `--rejoin` costs more than it seems to.

### For the owner to decide

In each case events are lost and the exit code is 0, though the report lists the refused batches.

1. **If every hub restarts at once, the late strings can be locked out for the rest of the run.**
   That happens with the default three late strings, and not just with a lone one. The prompt strings
   return first, and from then on every window closes before the late ones reach it.

       tmp/main --batch 4 --duration 1s --silent-sensors 0 --save run.txt
       awk '$1 == "batch" && $2 >= 200e6 && $2 < 250e6 {
         if (!reported[$3]++) print $1, $2, $3, "silent"
         next
       } 1' run.txt > restart.txt
       tmp/main --replay restart.txt --rejoin

   That refuses 17,207 batches as `too late`, and gives 155 events. With its `silent` lines removed,
   the same recording gives 170. Strings 0, 9 and 15 stay out until their very last batches. Seeds 1
   to 8 each lost 7 to 13% of their events. Should a returning sensor be let in from the last closed
   window on? This is NOTES.md's open question.

2. **With `--rejoin`, batch sizes can change the replacement's events,** since they change which
   pulses are accepted. SPEC.md says that they never do, and the program keeps that only for the same
   accepted pulses. The restart above, with `--batch 1`, refuses nothing and gives all 170 events.
   In a smaller case, one stale pulse takes a good one with it:

       detector 1 3
       clock 0:0 0 0
       clock 0:1 0 0
       clock 0:2 0 0
       batch 0 0:2 silent
       batch 2000 0:0 40 4
       batch 2000 0:1 40
       batch 6000 0:2 200 10 102
       batch 7000 0:0 200 100
       batch 7000 0:1 200 101
       end

   That gives no event. Cut line 8 into `batch 6000 0:2 11 10` and `batch 6000 0:2 200 102`, and it
   gives one. A batch whose pulses are all in time is lost too, if only its REACHED is stale. Should
   just the stale pulses be dropped?

3. **One reading far in the future keeps sensors out until the run reaches it.** A pulse may be any
   distance past its REACHED. If one at 100 s is waiting when every sensor falls silent at 2 µs, its
   window closes, and every sensor's return is `too late` until 100 s. Likewise, after one wrong
   REACHED of 100 s, that sensor's batches are refused as `went backward`, even after a restart.
   Should a reading that's far ahead of its batch's arrival be refused?

### What was tried

- 6,000 drawn recordings, with and without `--rejoin`, against a separate model written from
  README.md. Every report matched exactly. They had ties, the largest drifts, ticks near 2^48, windows
  from 0 to 2^53 - 1, about 49,000 accepted returns and every kind of refusal.
- 300 drawn trials, saved and replayed. Each repeated its lines.
- A recording cut at every byte, doubled, with CR LF, a byte-order mark or oversized numbers, read
  through links and pipes, and replaced or emptied while it was read. Repeated pulses, a wrapped clock
  and a stream that never speaks. Options at their limits, and in odd forms.
- Saving through links, to a pipe, to a full device and to a missing folder. A save that was killed
  left the earlier file intact, and its hidden, unfinished copy beside it. `--save /dev/stdout` can't
  be piped into a replay, since the report follows `end`, but a named pipe works.
- Up to 24 million pulses in one event, 10 million in one batch, 5.9 million events and 5 million
  sensors. Time followed size, and nothing panicked.

### What README.md called proved

It said that a replay has all of a trial's proofs. But nothing claims that a replayed batch's times
and progress reach the replacement unchanged, or that the reason listed is the one that was found. A
scratch copy that kept every returning sensor silent, and listed every refusal as `too late`, passed
`stet prove`. The replay's tests failed on it. README.md now calls those jobs only tested.
