// Sends the same batches to the old module and to its replacement.
import random { Rng }
import ./builder { Builder }
import ./coincidence { Trigger }
import ./delivery { BatchSizes, Delivery }
import ./grouper { Event }
import ./legacy { OldBuilder, correct_batch }
import ./readout { RawBatch }
import ./simulation { Run }
import ./timeline { Pulse, Time }

pub data Trial {
  new_events: List<Event>,
  old_events: List<Event>,
  dropped_pulses: Size,
  delivered: ProofOnly<List<RawBatch>> = proof_only([]),
}

// This builder was given every pulse that was delivered, and the new events are all that it built.
spec fn Trial.came_from(self, finished: Builder, trigger: Trigger) -> Bool {
  finished.is_finished()
    and finished.trigger() == trigger
    and are_pulses_of(finished.received, @delivered)
    and finished.emitted() == @new_events
}

spec fn are_pulses_of(pulses: [Pulse], batches: [RawBatch]) -> Bool {
  pulses.map(pulse => (pulse.sensor, pulse.id))
    == batches.flat_map(batch => batch.pulses.map(pulse => (batch.sensor, pulse.id)))
}

pub fn run_trial(run: Run, trigger: Trigger, hold_ns: Time, sizes: BatchSizes, rng: Rng) -> Trial {
  // This means that the rules in guarantees.stet hold of the events that this returns.
  claim any finished: Builder { result.came_from(finished, trigger) }

  // Times come from the C module, by the sensor's own clock.
  claim before correct_batch(clock, batch) { clock == run.sources[batch.sensor].clock }
  claim before Builder.add(_, batch) {
    last correct_batch returned corrected and corrected == batch
  }

  claim before OldBuilder.open(old_trigger, old_hold_ns, _) {
    old_trigger == trigger and old_hold_ns == hold_ns
  }

  clocks = run.sources.map(source => source.clock)
  var old_builder = OldBuilder.open(trigger, hold_ns, clocks), old_events = List<Event>()
  var new_builder = Builder(trigger), new_events = List<Event>()
  var delivered: ProofOnly<List<RawBatch>> = proof_only([])
  for batch in Delivery(run, sizes, rng) {
    invariant new_builder.trigger() == trigger and new_builder.emitted() == new_events
    invariant are_pulses_of(new_builder.received, delivered)

    record(edit delivered, batch)

    {
      // The old module has no use for heartbeats, or for reports of silence.
      if not batch.pulses.is_empty() {
        old_events.append(old_builder.add(batch.sensor, batch.pulses))
      }

      new_events.append(new_builder.add(correct_batch(clocks[batch.sensor], batch)))
    } catch _ {
      panic("the simulation sent a batch that a builder refused")
    }
  }

  dropped_pulses = old_builder.dropped_pulses()
  old_events.append(old_builder.finish())
  new_events.append(new_builder.finish())
  Trial { new_events, old_events, dropped_pulses, delivered: proof_only(delivered) }
}

fn record(edit delivered: ProofOnly<List<RawBatch>>, batch: RawBatch) {
  delivered = proof_only(delivered + [batch])
}
