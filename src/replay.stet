// Sends a recording's batches to both builders, and goes on without the bad ones.
import ./bench { BadBatch, Bench, Trial, are_pulses_of, with_pulses }
import ./builder { Builder }
import ./coincidence { Trigger }
import ./detector { Sensor }
import ./legacy { OldBuilder, correct_batch }
import ./readout { RawBatch }
import ./recording { RecordedBatch, Recording }
import ./timeline { Time }

pub data RefusedBatch { line_number: Size, sensor: Sensor, reason: BadBatch }

// What became of a recording's batches. The two counts cover only the accepted ones.
pub data Tally {
  pulses: Size = 0,
  batches: Size = 0,
  silent_sensors: List<Sensor> = [],  // those that were silent at the end, in order
  refused: List<RefusedBatch> = [],
}

// The batches that have been read so far in a replay.
spec fn recorded() -> [RecordedBatch] {
  Recording.next.calls.filter_map(call => call.result else none)
}

spec fn accepted() -> [RawBatch] {
  chosen(recorded(), Bench.send.calls.map(call => call.result is not none))
}

spec fn chosen(batches: [RecordedBatch], choices: [Bool]) -> [RawBatch] {
  latest = batches.last() else return []
  is_chosen = choices.last() else return []
  earlier = chosen(batches[..batches.size - 1], choices[..choices.size - 1])
  if is_chosen { earlier + [latest.batch] } else { earlier }
}

pub fn replay_trial(
  take source: Recording,
  trigger: Trigger,
  hold_ns: Time,
  allows_rejoin: Bool,
) -> (Tally, Trial) {
  require trigger.detector == source.detector

  // This means that the rules in guarantees.stet hold of the kept pulses' events.
  claim if succeeds {
    any finished: Builder {
      finished.is_finished()
        and finished.trigger() == trigger
        and finished.allows_rejoin() == allows_rejoin
        and are_pulses_of(finished.received, accepted())
        and finished.emitted() == result.1.new_events()
        and finished.dropped_pulses == result.1.new_dropped
    }
  }

  // The recording is read to its end, and every batch is sent, in order.
  claim if succeeds {
    last Recording.next returned none and Bench.send.calls.size == recorded().size
  }

  claim before Bench.send(_, sent) { recorded().get(Bench.send.calls.size)?.batch == sent }
  claim before Bench.send(receiver, _) { receiver.new_builder.allows_rejoin() == allows_rejoin }
  claim before correct_batch(clock, raw) { (old source).clocks.get(raw.sensor) == clock }

  // The old module gets the accepted batches' pulses, and no others.
  claim OldBuilder.add.calls.map(call => (call.args.sensor, call.args.pulses))
    == with_pulses(accepted())

  claim before OldBuilder.open(old_trigger, old_hold_ns, old_clocks) {
    old_trigger == trigger and old_hold_ns == hold_ns and old_clocks == (old source).clocks
  }

  // No batch is left out without being listed.
  claim if succeeds {
    result.0.batches == accepted().size
      and result.0.batches + result.0.refused.size == recorded().size
  }

  var builders = Bench(trigger, hold_ns, source.clocks, allows_rejoin), tally = Tally {}
  for RecordedBatch { line_number, batch } in take source {
    invariant builders.new_builder.trigger() == trigger and builders.clocks == (old source).clocks
    invariant builders.new_builder.allows_rejoin() == allows_rejoin
    invariant builders.accepted == accepted()
    invariant Bench.send.calls.size == recorded().size
    invariant tally.batches == builders.accepted.size
      and tally.batches + tally.refused.size == recorded().size
    invariant OldBuilder.add.calls.map(call => (call.args.sensor, call.args.pulses))
      == with_pulses(builders.accepted)

    builders.send(batch) catch reason {
      tally.refused.push(RefusedBatch { line_number, sensor: batch.sensor, reason })
      continue
    }

    tally.pulses += batch.pulses.size
    tally.batches += 1
  }

  tally.silent_sensors = builders.new_builder.silent_sensors()
  (tally, builders.finish())
}
