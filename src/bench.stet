// Holds the old module and its replacement side by side, so that a batch goes to both or neither.
import ./builder { Builder }
import ./coincidence { Trigger }
import ./detector { Sensor }
import ./grouper { Event }
import ./legacy { OldBuilder, correct_batch }
import ./merger { Batch }
import ./readout { Calibration, RawBatch, RawPulse }
import ./timeline { Pulse, Time }

// A reading is believed up to this long after its batch's arrival.
const max_lead_ns = 1_000_000_000

// What brought one of the replacement's events out.
pub type Wait =
  | for_batch(sensor: Sensor, ns: Int)  // This sensor's batch did, so long after the event's end.
  | until_end(sensor: Sensor)           // The run's end did, with this stream furthest behind.

pub data AwaitedEvent { event: Event, wait: Wait }

pub data Trial {
  awaited: List<AwaitedEvent>,  // the replacement's events
  new_dropped: Size,            // pulses that came too late for the replacement
  old_events: List<Event>,
  old_dropped: Size,  // pulses that came too late for the old module
}

// A copy of the replacement's events, without their waits.
pub fn Trial.new_events(self) -> List<Event> { @awaited.map(awaited => awaited.event) }

// Why a hub's batch is refused. The first that fits is given.
pub table BadBatch | description: Str {
  before_the_run   | "before the run"
  in_the_future    | "in the future"
  already_silent   | "already silent"
  went_backward    | "went backward"
}

pub type Bench {
  pub readonly clocks: List<Calibration>,
  pub readonly new_builder: Builder,
  old_builder: OldBuilder,
  awaited: List<AwaitedEvent> = [],
  old_events: List<Event> = [],
  pub readonly accepted: ProofOnly<List<RawBatch>> = proof_only([]),
}
  claim are_pulses_of(@new_builder.received, @accepted)
  claim @awaited.map(awaited => awaited.event) == @new_builder.emitted()

pub spec fn are_pulses_of(pulses: [Pulse], batches: [RawBatch]) -> Bool {
  pulses.map(pulse => (pulse.sensor, pulse.id))
    == batches.flat_map(batch => batch.pulses.map(pulse => (batch.sensor, pulse.id)))
}

// What the old module should be given for these batches.
pub spec fn with_pulses(batches: [RawBatch]) -> [(Sensor, List<RawPulse>)] {
  batches.filter(batch => batch.pulses.size > 0).map(batch => (batch.sensor, batch.pulses))
}

pub fn Bench.new(
  trigger: Trigger,
  hold_ns: Time,
  clocks: [Calibration],
  allows_rejoin: Bool = false,
) -> Bench {
  claim result.clocks == clocks and result.new_builder.trigger() == trigger
  claim result.accepted.size == 0 and result.new_builder.allows_rejoin() == allows_rejoin

  old_builder = OldBuilder.open(trigger, hold_ns, clocks)
  Bench { clocks, new_builder: Builder(trigger, allows_rejoin), old_builder }
}

// The batch has to be from one of the detector's sensors. Fails with a BadBatch if it's refused.
pub fn Bench.send(edit self, batch: RawBatch) {
  // A refused batch changes nothing, unless it reports its sensor silent.
  claim if fails and batch.reached is not none { identical(self, old self) }
  claim if fails and batch.reached is none {
    earlier = (old self).new_builder
    @new_builder.streams() == earlier.streams().with_item_at(batch.sensor, :silent)
      and @new_builder.promised() == earlier.promised()
      and @new_builder.kept == earlier.kept
      and identical(@old_builder, old @old_builder)
  }

  claim if fails { @accepted == old @accepted and OldBuilder.add never called }
  claim (fails BadBatch.before_the_run) == (correct_batch failed _)

  spec latest = batch.arrival + 1_000_000_000
  claim every correct_batch returned timed {
    earlier = (old self).new_builder
    was_silent = earlier.streams().get(batch.sensor) is some(:silent)
    is_believed = (if timed.progress is :reached(time) { time <= latest })
      and every pulse in timed.pulses { pulse.time <= latest }

    succeeds == (is_believed and earlier.accepts(timed))
      and (fails BadBatch.in_the_future) == not is_believed
      and (fails BadBatch.already_silent)
        == (is_believed and was_silent and not earlier.allows_rejoin())
  }

  claim @clocks == old @clocks and @new_builder.trigger() == (old self).new_builder.trigger()
  claim @new_builder.allows_rejoin() == (old self).new_builder.allows_rejoin()
  claim if succeeds { @accepted == old @accepted + [batch] }
  claim if succeeds {
    OldBuilder.add.calls.map(call => (call.args.sensor, call.args.pulses)) == with_pulses([batch])
  }

  // Only a stream's promise and a pulse's window can shut later pulses out, and no batch puts
  // either more than a second after its arrival.
  claim every sensor, time in @new_builder.promised() {
    time <= latest or (old self).new_builder.promised().get(sensor) == time
  }

  claim every pulse in @new_builder.kept {
    pulse.time <= latest or (old self).new_builder.kept.has(pulse)
  }

  // A report of silence always counts, so no event waits for a sensor that's known to be dead.
  claim if batch.reached is none { @new_builder.streams().get(batch.sensor) is some(:silent) }

  // The events that come out now waited for this batch.
  claim every at, awaited in @awaited {
    if at < (old @awaited).size {
      awaited == (old @awaited)[at]
    } else {
      awaited.wait is :for_batch(sensor, ns)
        and sensor == batch.sensor
        and awaited.event.span.end + ns == batch.arrival
    }
  }

  // The old module can't take a pulse back, so it only gets what the replacement has accepted.
  events = correct_and_add(edit @new_builder, @clocks[batch.sensor], batch) catch reason {
    if batch.reached is none {
      collect(edit @awaited, @new_builder.silence(batch.sensor), batch)
    }

    fail reason
  }

  collect(edit @awaited, events, batch)
  @accepted = proof_only(@accepted + [batch])

  // The old module has no use for heartbeats, or for reports of silence.
  if batch.pulses.is_empty() { return }
  old_events = @old_builder.add(batch.sensor, batch.pulses) catch _ {
    panic("the old module refused a batch that the replacement accepted")
  }

  @old_events.append(old_events)
}

fn correct_and_add(edit new_builder: Builder, clock: Calibration, batch: RawBatch) -> List<Event> {
  corrected = correct_batch(clock, batch) catch _ { fail BadBatch.before_the_run }
  if is_in_the_future(corrected, batch.arrival) { fail BadBatch.in_the_future }
  new_builder.add(corrected) catch refusal {
    match refusal {
      :already_silent => fail BadBatch.already_silent
      :went_backward => fail BadBatch.went_backward
      :unknown_sensor | :wrong_sensor => panic("a raw batch is from one sensor, which has a clock")
    }
  }
}

fn is_in_the_future(batch: Batch, arrival: Time) -> Bool {
  latest = arrival + max_lead_ns
  batch.pulses.any(pulse => pulse.time > latest)
    or (batch.progress is :reached(time) and time > latest)
}

// Adds the events that this batch brought out, and how long each waited for it.
fn collect(edit awaited: List<AwaitedEvent>, take events: List<Event>, batch: RawBatch) {
  claim awaited
    == old awaited + (old events).map(event => AwaitedEvent {
      event,
      wait: :for_batch(batch.sensor, batch.arrival - event.span.end),
    })

  for event in take events {
    wait = Wait.for_batch(batch.sensor, batch.arrival - event.span.end)
    awaited.push(AwaitedEvent { event, wait })
  }
}

// Ends the run.
pub fn Bench.finish(take self) -> Trial {
  claim any finished: Builder {
    finished.is_finished()
      and finished.trigger() == (old self).new_builder.trigger()
      and finished.allows_rejoin() == (old self).new_builder.allows_rejoin()
      and finished.received == (old self).new_builder.received
      and finished.kept == (old self).new_builder.kept
      and finished.emitted() == result.new_events()
      and finished.dropped_pulses == result.new_dropped
  }

  claim every at, awaited in result.awaited {
    if at < (old @awaited).size {
      awaited == (old @awaited)[at]
    } else {
      awaited.wait is :until_end(sensor) and (old self).new_builder.is_furthest_behind(sensor)
    }
  }

  furthest_behind = @new_builder.furthest_behind()
  for event in take @new_builder.finish() {
    wait = Wait.until_end(furthest_behind else panic("an event waited for no stream"))
    @awaited.push(AwaitedEvent { event, wait })
  }

  new_dropped = @new_builder.dropped_pulses
  Bench { old_builder, awaited, old_events, .. } = take self
  old_dropped = old_builder.dropped_pulses()
  Trial { awaited, new_dropped, old_events: old_events + old_builder.finish(), old_dropped }
}
