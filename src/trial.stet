// Sends the same batches to the old module and to its replacement.
import random { Rng }
import ./bench { Bench, Trial, are_pulses_of, with_pulses }
import ./builder { Builder }
import ./coincidence { Trigger }
import ./delivery { BatchSizes, Delivery }
import ./legacy { OldBuilder, correct_batch }
import ./readout { RawBatch }
import ./simulation { Run }
import ./timeline { Time }

// The batches that have arrived so far in a trial.
spec fn delivered() -> [RawBatch] {
  Delivery.next.calls.filter_map(call => call.result else none)
}

pub fn run_trial(run: Run, trigger: Trigger, hold_ns: Time, sizes: BatchSizes, rng: Rng) -> Trial {
  // This means that the rules in guarantees.stet hold of the events that this returns.
  claim any finished: Builder {
    finished.is_finished()
      and finished.trigger() == trigger
      and are_pulses_of(finished.received, delivered())
      and finished.kept == finished.received
      and finished.emitted() == result.new_events()
  }

  claim result.new_dropped == 0

  // The delivery is of this run, in batches of these sizes, and it's read to its end.
  claim before Delivery.new(sent, sent_sizes, _) { sent == run and sent_sizes == sizes }
  claim last Delivery.next returned none

  // The replacement gets every batch, since one with no pulses may be what closes a window.
  claim Builder.add.calls.size == delivered().size
  claim before Builder.add(_, batch) {
    last correct_batch(_, raw) returned corrected
      and corrected == batch
      and delivered().get(Builder.add.calls.size) == raw
  }

  // Times come from the C module, by the sensor's own clock.
  claim before correct_batch(clock, batch) { clock == run.sources[batch.sensor].clock }

  // The old module gets the same pulses, in the same batches.
  claim OldBuilder.add.calls.map(call => (call.args.sensor, call.args.pulses))
    == with_pulses(delivered())

  claim before OldBuilder.open(old_trigger, old_hold_ns, old_clocks) {
    old_trigger == trigger
      and old_hold_ns == hold_ns
      and old_clocks == run.sources.map(source => source.clock)
  }

  var builders = Bench(trigger, hold_ns, run.clocks())
  for batch in Delivery(run, sizes, rng) {
    invariant builders.new_builder.trigger() == trigger and builders.clocks == run.clocks()
    invariant builders.accepted == delivered()
    invariant Builder.add.calls.size == delivered().size
    invariant OldBuilder.add.calls.map(call => (call.args.sensor, call.args.pulses))
      == with_pulses(delivered())

    builders.send(batch) catch _ { panic("the simulation sent a batch that a builder refused") }
  }

  builders.finish()
}
