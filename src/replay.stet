// Sends a recording's batches to both builders, and goes on without the bad ones.
import ./bench { BadBatch, Bench, Trial }
import ./coincidence { Trigger }
import ./detector { Sensor }
import ./recording { RecordedBatch, Recording }
import ./timeline { Time }

pub data RefusedBatch { line_number: Size, sensor: Sensor, reason: BadBatch }

// What became of a recording's batches. All but `refused` cover only the accepted ones.
pub data Tally {
  pulses: Size = 0,
  batches: Size = 0,
  silent_sensors: List<Sensor> = [],
  refused: List<RefusedBatch> = [],
}

pub fn replay_trial(take source: Recording, trigger: Trigger, hold_ns: Time) -> (Tally, Trial) {
  require trigger.detector == source.detector

  var builders = Bench(trigger, hold_ns, source.clocks), tally = Tally {}
  for RecordedBatch { line_number, batch } in take source {
    builders.send(batch) catch reason {
      tally.refused.push(RefusedBatch { line_number, sensor: batch.sensor, reason })
      continue
    }

    tally.pulses += batch.pulses.size
    tally.batches += 1
    if batch.reached is none { tally.silent_sensors.push(batch.sensor) }
  }

  (tally, builders.finish())
}
