// Sends the same batches to the old module and to its replacement.
import random { Rng }
import ./builder { Builder }
import ./coincidence { Trigger }
import ./delivery { BatchSizes, deliver }
import ./grouper { Event }
import ./legacy { OldBuilder, correct_batch }
import ./simulation { Run }
import ./timeline { Time }

pub data Trial { new_events: List<Event>, old_events: List<Event>, dropped_pulses: Size }

pub fn run_trial(
  run: Run,
  trigger: Trigger,
  hold_ns: Time,
  sizes: BatchSizes,
  edit rng: Rng,
) -> Trial {
  clocks = run.sources.map(source => source.clock)
  var old_builder = OldBuilder.open(trigger, hold_ns, clocks), old_events = List<Event>()
  var new_builder = Builder(trigger), new_events = List<Event>()
  deliver(run, sizes, edit rng, batch => {
    // The old module has no use for heartbeats, or for reports of silence.
    if not batch.pulses.is_empty() {
      old_events.append(old_builder.add(batch.sensor, batch.pulses))
    }

    new_events.append(new_builder.add(correct_batch(clocks[batch.sensor], batch)))
  }) catch _ {
    panic("the simulation sent a batch that a builder refused")
  }

  dropped_pulses = old_builder.dropped_pulses()
  old_events.append(old_builder.finish())
  new_events.append(new_builder.finish())
  Trial { new_events, old_events, dropped_pulses }
}
