// The replacement event builder. Batches of pulses with corrected times go in, and events come out.
part proofs/builder

import ./coincidence { Trigger }
import ./detector { Sensor }
import ./grouper { Event, Grouper, are_events_of }
import ./merger { Batch, Cutoff, Merger, Progress, Refusal, end_of_time, is_sorted_between }
import ./timeline { Pulse, Span, pulses_since }

pub type Builder {
  merging: Merger,
  grouping: Grouper,
  pub readonly dropped_pulses: Size = 0,
  pub readonly received: ProofOnly<List<Pulse>> = proof_only([]),  // the accepted batches' pulses
  pub readonly kept: ProofOnly<List<Pulse>> = proof_only([]),      // those that weren't dropped
}
  claim @kept.size + @dropped_pulses == @received.size
  claim every pulse in @kept { @received.has(pulse) }
  claim @merging.allows_rejoin or @kept == @received
  claim are_in_step(@merging, @grouping) and @grouping.is_up_to_date(@merging.horizon)
  claim @grouping.has_closed_windows_before(@merging.horizon, @kept)
  claim is_permutation(@grouping.seen + @merging.held(), @kept)
  claim @merging.allows_rejoin or every event in @grouping.emitted {
    event.span.end + @grouping.trigger.window_ns < @merging.horizon
  }

  claim if @merging.horizon == end_of_time {
    are_events_of(@grouping.emitted, @grouping.trigger, @grouping.seen)
  }

// Both have stopped at the same time, just after the end of the last closed window.
spec fn are_in_step(merging: Merger, grouping: Grouper) -> Bool {
  closed_until = merging.closed_until
  grouping.closed_until == closed_until
    and is_sorted_between(grouping.seen, 0, closed_until)
    and (closed_until == 0 or any opener in grouping.seen {
      opener.time + grouping.trigger.window_ns + 1 == closed_until
    })
}

pub spec fn Builder.trigger(self) -> Trigger { @grouping.trigger }
pub spec fn Builder.streams(self) -> [Progress] { @merging.streams }
pub spec fn Builder.allows_rejoin(self) -> Bool { @merging.allows_rejoin }
pub spec fn Builder.accepts(self, batch: Batch) -> Bool { @merging.accepts(batch) }
pub spec fn Builder.promised(self) -> [Cutoff] { @merging.promised }
pub spec fn Builder.merged(self) -> [Pulse] { @grouping.seen }
pub spec fn Builder.emitted(self) -> [Event] { @grouping.emitted }

// The nanosecond after the last closed window's end, or 0 if none has closed.
pub spec fn Builder.closed_until(self) -> Cutoff { @grouping.closed_until }

pub spec fn Builder.has_closed_window_of(self, opener: Pulse) -> Bool {
  opener.time + @trigger().window_ns < @closed_until()
}

// The triggered windows that have closed so far, joined.
pub spec fn Builder.closed_spans(self) -> [Span] {
  @emitted().map(event => event.span) + @grouping.open_spans
}

// Every pulse that was kept has been merged, and all their events have come out.
pub spec fn Builder.is_finished(self) -> Bool {
  is_permutation(@merged(), @kept)
    and @merged().sorted((a, b) => a < b)
    and are_events_of(@emitted(), @trigger(), @merged())
}

// Silent streams don't count, so this is true of any time once they're all silent.
pub spec fn Builder.active_streams_have_passed(self, time: Int) -> Bool {
  every stream in @streams() {
    if stream is :reached(sent_until) { time < sent_until }
  }
}

// What every step of a run guarantees, given the Builder before it and the events that it returned.
pub spec fn Builder.follows(self, earlier: Builder, events: [Event]) -> Bool {
  is_none_early = every event in events {
    @active_streams_have_passed(event.span.end + @trigger().window_ns)
  }

  stays_closed = earlier.closed_until() <= @closed_until()
  @trigger() == earlier.trigger()
    and @allows_rejoin() == earlier.allows_rejoin()
    and @emitted() == earlier.emitted() + events
    and is_none_early
    and stays_closed
}

// Every sensor's stream starts out active.
pub fn Builder.new(trigger: Trigger, allows_rejoin: Bool = false) -> Builder {
  claim result.trigger() == trigger and result.received.size == 0 and result.emitted().size == 0
  claim result.streams().size == trigger.detector.sensor_count()
  claim every stream in result.streams() { stream == :reached(0) }
  claim result.allows_rejoin() == allows_rejoin

  merging = Merger(trigger.detector.sensor_count(), allows_rejoin)
  Builder { merging, grouping: Grouper(trigger) }
}

// Says why `add` would refuse this batch, if it would.
pub fn Builder.refusal(self, batch: Batch) -> Refusal? { @merging.refusal(batch) }

// Returns the events that this batch completes. It fails with a merger.Refusal if the batch doesn't
// follow its stream's last one.
pub fn Builder.add(edit self, batch: Batch) -> List<Event> {
  claim succeeds == (old self).accepts(batch)
  claim (fails Refusal.already_silent)
    == ((old self).streams().get(batch.sensor) is some(:silent) and not @allows_rejoin())

  claim if fails { identical(self, old self) }
  claim if succeeds { @follows(old self, result) }
  claim if succeeds {
    @promised()
      == if batch.progress is :reached(time) {
        (old self).promised().with_item_at(batch.sensor, time)
      } else {
        (old self).promised()
      }
  }

  // A stream that's behind the last closed window starts just after it, without its earlier pulses.
  spec closed_until = (old self).closed_until()
  claim if succeeds {
    progress = batch.progress.at_least(closed_until)
    @streams() == (old self).streams().with_item_at(batch.sensor, progress)
  }

  claim if succeeds { @received == old @received + batch.pulses }
  claim if succeeds {
    @kept == old @kept + pulses_since(closed_until, batch.pulses)
  }

  // One stream can't count as several sensors.
  claim every pulse in @received { pulse.sensor == batch.sensor or (old @received).has(pulse) }

  @dropped_pulses += @merging.add(batch)
  @received = proof_only(@received + batch.pulses)
  @kept = proof_only(@kept + pulses_since(closed_until, batch.pulses))
  prove is_permutation(@grouping.seen + @merging.held(), @kept)
  catch_up(edit @merging, edit @grouping)
}

// Stops waiting for this sensor, and returns the events that it alone held up.
pub fn Builder.silence(edit self, sensor: Sensor) -> List<Event> {
  claim @follows(old self, result)
  claim @streams() == (old self).streams().with_item_at(sensor, :silent)
  claim @received == old @received and @kept == old @kept and @promised() == (old self).promised()

  @merging.silence(sensor)
  catch_up(edit @merging, edit @grouping)
}

// They're in order.
pub fn Builder.silent_sensors(self) -> List<Sensor> {
  var silent = List<Sensor>()
  for sensor, stream in @merging.streams {
    if stream is :silent { silent.push(sensor) }
  }

  silent
}

// The stream is active, none is behind it, and no earlier sensor's is level with it.
pub spec fn Builder.is_furthest_behind(self, sensor: Sensor) -> Bool {
  @streams().get(sensor) is some(:reached(own)) and every other, stream in @streams() {
    if stream is :reached(time) { own < time or (own == time and sensor <= other) }
  }
}

// Returns none if every stream is silent.
pub fn Builder.furthest_behind(self) -> Sensor? {
  claim if result is some(sensor) {
    @is_furthest_behind(sensor)
  } else {
    every stream in @streams() { stream is :silent }
  }

  sensor =
    try @merging.streams.find_where(stream => stream is :reached(time) and time == @merging.horizon)
  sensor
}

// Ends the run, and returns the remaining events.
pub fn Builder.finish(edit self) -> List<Event> {
  claim @follows(old self, result)
  claim @is_finished() and every stream in @streams() { stream is :silent }
  claim @received == old @received and @kept == old @kept

  @merging.finish()
  events = catch_up(edit @merging, edit @grouping)
  proof nothing_is_held_at_the_end(@merging, @grouping)
  events
}

// Once the horizon has moved, this closes the windows behind it, and returns the finished events.
inline fn catch_up(edit merging: Merger, edit grouping: Grouper) -> List<Event> {
  close_passed_windows(edit merging, edit grouping)
  grouping.take_events(merging.horizon)
}

// Closes each window that every active stream has passed. It merges no further than the last one's
// end, so a pulse from any later time can still be put in its place.
fn close_passed_windows(edit merging: Merger, edit grouping: Grouper) {
  proved require are_in_step(merging, grouping)

  spec kept = (old grouping).seen + (old merging).held()
  claim are_in_step(merging, grouping) and (old grouping).closed_until <= grouping.closed_until
  claim is_permutation(grouping.seen + merging.held(), kept)
  claim grouping.has_closed_windows_before(merging.horizon, grouping.seen + merging.held())
  claim grouping.trigger == (old grouping).trigger and grouping.emitted == (old grouping).emitted

  while (grouping.next_opener() else merging.first_waiting()) is some(opener) {
    invariant are_in_step(merging, grouping)
      and (old grouping).closed_until <= grouping.closed_until

    end = grouping.trigger.window(opener).end
    if end >= merging.horizon { return }

    spec held = merging.held()
    pulses = merging.release(end + 1)
    proof merging_loses_no_pulse(grouping.seen, held, pulses, merging.held(), kept)
    grouping.advance(pulses, end + 1)
  }
}
