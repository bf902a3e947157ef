// Holds the old module and its replacement side by side, so that a batch goes to both or neither.
import ./builder { Builder }
import ./coincidence { Trigger }
import ./detector { Sensor }
import ./grouper { Event }
import ./legacy { OldBuilder, correct_batch }
import ./merger { Batch }
import ./readout { Calibration, RawBatch, RawPulse }
import ./timeline { Pulse, Time }

// A reading is believed up to this long after its batch's arrival.
const max_lead_ns = 1_000_000_000

// What brought one of the replacement's events out.
pub type Wait =
  | for_batch(sensor: Sensor, ns: Int)  // This sensor's batch did, so long after the event's end.
  | until_end(sensor: Sensor)           // The run's end did, with this stream furthest behind.

pub data AwaitedEvent { event: Event, wait: Wait }

pub data Trial {
  awaited: List<AwaitedEvent>,  // the replacement's events
  new_dropped: Size,            // pulses that came too late for the replacement
  old_events: List<Event>,
  old_dropped: Size,  // pulses that came too late for the old module
}

// A copy of the replacement's events, without their waits.
pub fn Trial.new_events(self) -> List<Event> { @awaited.map(awaited => awaited.event) }

// Why a hub's batch is refused. The first that fits is given.
pub table BadBatch | description: Str {
  before_the_run   | "before the run"
  in_the_future    | "in the future"
  already_silent   | "already silent"
  went_backward    | "went backward"
}

// What's to be done with a hub's batch. An accepted one has had its times corrected.
type Ruling = accepted(Batch) | refused(BadBatch)

pub type Bench {
  pub readonly clocks: List<Calibration>,
  pub readonly new_builder: Builder,
  old_builder: OldBuilder,
  awaited: List<AwaitedEvent> = [],
  old_events: List<Event> = [],
  pub readonly accepted: ProofOnly<List<RawBatch>> = proof_only([]),
}
  claim are_pulses_of(@new_builder.received, @accepted)
  claim events_of(@awaited) == @new_builder.emitted()

spec fn events_of(all: [AwaitedEvent]) -> [Event] { all.map(awaited => awaited.event) }

pub spec fn are_pulses_of(pulses: [Pulse], batches: [RawBatch]) -> Bool {
  pulses.map(pulse => (pulse.sensor, pulse.id))
    == batches.flat_map(batch => batch.pulses.map(pulse => (batch.sensor, pulse.id)))
}

// What the old module should be given for these batches.
pub spec fn with_pulses(batches: [RawBatch]) -> [(Sensor, List<RawPulse>)] {
  batches.filter(batch => batch.pulses.size > 0).map(batch => (batch.sensor, batch.pulses))
}

pub fn Bench.new(
  trigger: Trigger,
  hold_ns: Time,
  clocks: [Calibration],
  allows_rejoin: Bool = false,
) -> Bench {
  claim result.clocks == clocks and result.new_builder.trigger() == trigger
  claim result.accepted.size == 0 and result.new_builder.allows_rejoin() == allows_rejoin

  old_builder = OldBuilder.open(trigger, hold_ns, clocks)
  Bench { clocks, new_builder: Builder(trigger, allows_rejoin), old_builder }
}

// The batch has to be from one of the detector's sensors. Fails with a BadBatch if it's refused.
pub fn Bench.send(edit self, batch: RawBatch) {
  // Which batches are refused, and why.
  claim (fails BadBatch.before_the_run) == (correct_batch failed _)
  claim every correct_batch returned corrected {
    due = due_refusal((old self).new_builder, corrected, batch.arrival)
    succeeds == (due is none)
      and (fails BadBatch.in_the_future) == (due is some(:in_the_future))
      and (fails BadBatch.already_silent) == (due is some(:already_silent))
  }

  // What a batch does. These terms are defined at the end of this file.
  claim if succeeds { @has_accepted(batch, old self) } else { @has_refused(batch, old self) }
  claim @has_heeded_silence(batch, old self) and have_waited_for(batch, @awaited, old @awaited)
  claim @shuts_nobody_out_for_long(batch, old self) and @has_settings_of(old self)

  ruling = @judge(batch)
  events = match ruling {
    // Both builders get an accepted batch.
    :accepted(corrected) => {
      @accepted = proof_only(@accepted + [batch])
      @old_events.append(add_to_old_module(edit @old_builder, batch))
      @new_builder.add(corrected) catch _ { panic("the replacement refused an accepted batch") }
    }

    // Neither gets anything from a refused one, except that its report of silence counts.
    :refused(_) => if batch.reached is none { @new_builder.silence(batch.sensor) } else { [] }
  }

  collect(edit @awaited, events, batch)
  if ruling is :refused(reason) { fail reason }
}

fn Bench.judge(self, batch: RawBatch) -> Ruling {
  corrected = correct_batch(@clocks[batch.sensor], batch) catch _ {
    return :refused(:before_the_run)
  }

  if is_in_the_future(corrected, batch.arrival) { return :refused(:in_the_future) }
  refusal = @new_builder.refusal(corrected) else return :accepted(corrected)
  match refusal {
    :already_silent => :refused(:already_silent)
    :went_backward => :refused(:went_backward)
    :unknown_sensor | :wrong_sensor => panic("a raw batch is from one sensor, which has a clock")
  }
}

fn is_in_the_future(batch: Batch, arrival: Time) -> Bool {
  latest = arrival + max_lead_ns
  batch.pulses.any(pulse => pulse.time > latest)
    or (batch.progress is :reached(time) and time > latest)
}

// The old module has no use for heartbeats, or for reports of silence.
fn add_to_old_module(edit old_builder: OldBuilder, batch: RawBatch) -> List<Event> {
  if batch.pulses.is_empty() { return [] }
  old_builder.add(batch.sensor, batch.pulses) catch _ {
    panic("the old module refused a batch that the replacement accepted")
  }
}

// Adds the events that this batch brought out, and how long each waited for it.
fn collect(edit awaited: List<AwaitedEvent>, take events: List<Event>, batch: RawBatch) {
  claim events_of(awaited) == events_of(old awaited) + old events
  claim have_waited_for(batch, awaited, old awaited)

  for event in take events {
    wait = Wait.for_batch(batch.sensor, batch.arrival - event.span.end)
    awaited.push(AwaitedEvent { event, wait })
  }
}

// Ends the run.
pub fn Bench.finish(take self) -> Trial {
  claim any finished: Builder {
    finished.is_finished()
      and finished.trigger() == (old self).new_builder.trigger()
      and finished.allows_rejoin() == (old self).new_builder.allows_rejoin()
      and finished.received == (old self).new_builder.received
      and finished.kept == (old self).new_builder.kept
      and finished.emitted() == result.new_events()
      and finished.dropped_pulses == result.new_dropped
  }

  claim every at, awaited in result.awaited {
    if at < (old @awaited).size {
      awaited == (old @awaited)[at]
    } else {
      awaited.wait is :until_end(sensor) and (old self).new_builder.is_furthest_behind(sensor)
    }
  }

  furthest_behind = @new_builder.furthest_behind()
  for event in take @new_builder.finish() {
    wait = Wait.until_end(furthest_behind else panic("an event waited for no stream"))
    @awaited.push(AwaitedEvent { event, wait })
  }

  new_dropped = @new_builder.dropped_pulses
  Bench { old_builder, awaited, old_events, .. } = take self
  old_dropped = old_builder.dropped_pulses()
  Trial { awaited, new_dropped, old_events: old_events + old_builder.finish(), old_dropped }
}

// The rest of this file is the terms of Bench.send's claims. `earlier` is from before the batch.

// The claims have this limit of their own, so that a slip in `max_lead_ns` can't go unnoticed.
spec fn a_second_after(arrival: Time) -> Int { arrival + 1_000_000_000 }

// The first reason that fits a batch whose times could be corrected.
spec fn due_refusal(earlier: Builder, batch: Batch, arrival: Time) -> BadBatch? {
  is_believed = (if batch.progress is :reached(time) { time <= a_second_after(arrival) })
    and every pulse in batch.pulses { pulse.time <= a_second_after(arrival) }

  was_silent = earlier.streams().get(batch.sensor) is some(:silent)
  if not is_believed { return :in_the_future }
  if was_silent and not earlier.allows_rejoin() { return :already_silent }
  if earlier.accepts(batch) { none } else { :went_backward }
}

// Both builders have its pulses. The replacement's follow from Bench's claim about `accepted`.
spec fn Bench.has_accepted(self, batch: RawBatch, earlier: Bench) -> Bool {
  @accepted == earlier.accepted + [batch]
    and OldBuilder.add.calls.map(call => (call.args.sensor, call.args.pulses))
      == with_pulses([batch])
}

// Neither builder has its pulses. Unless it reports silence, nothing has changed at all.
spec fn Bench.has_refused(self, batch: RawBatch, earlier: Bench) -> Bool {
  @accepted == earlier.accepted
    and @new_builder.kept == earlier.new_builder.kept
    and OldBuilder.add never called
    and identical(@old_builder, earlier.old_builder)
    and (batch.reached is none or identical(self, earlier))
}

// A report of silence counts whether or not its batch is refused, so no event waits for a sensor
// that's known to be dead. It changes no other stream, and no stream's promise.
spec fn Bench.has_heeded_silence(self, batch: RawBatch, earlier: Bench) -> Bool {
  if batch.reached is none {
    batch.sensor < @new_builder.streams().size
      and @new_builder.streams()
        == earlier.new_builder.streams().with_item_at(batch.sensor, :silent)
      and @new_builder.promised() == earlier.new_builder.promised()
  }
}

// The events that have just come out waited for this batch, and the others' waits are as they were.
spec fn have_waited_for(batch: RawBatch, now: [AwaitedEvent], earlier: [AwaitedEvent]) -> Bool {
  every at, awaited in now {
    if at < earlier.size {
      awaited == earlier[at]
    } else {
      awaited.wait is :for_batch(sensor, ns)
        and sensor == batch.sensor
        and awaited.event.span.end + ns == batch.arrival
    }
  }
}

// Only a stream's promise and a pulse's window can shut later pulses out, and no batch puts either
// more than a second after its arrival.
spec fn Bench.shuts_nobody_out_for_long(self, batch: RawBatch, earlier: Bench) -> Bool {
  latest = a_second_after(batch.arrival)
  every sensor, time in @new_builder.promised() {
    time <= latest or earlier.new_builder.promised().get(sensor) == time
  }
    and every pulse in @new_builder.kept {
      pulse.time <= latest or earlier.new_builder.kept.has(pulse)
    }
}

spec fn Bench.has_settings_of(self, earlier: Bench) -> Bool {
  @clocks == earlier.clocks
    and @new_builder.trigger() == earlier.new_builder.trigger()
    and @new_builder.allows_rejoin() == earlier.new_builder.allows_rejoin()
}
