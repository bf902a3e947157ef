// The older trigger, which is the C code in legacy/. The glue in legacy.c answers this port.
import ./coincidence { Trigger }
import ./detector { Sensor }
import ./grouper { Event }
import ./merger { Batch }
import ./readout { Calibration, RawBatch, RawPulse, Ticks }
import ./timeline { Pulse, Time }

pub data BeforeRun { ticks: Ticks }
pub data UnknownSensor { sensor: Sensor }

// The older event builder. It knows nothing of streams' progress. It holds each pulse until it has
// seen one that's more than `hold_ns` newer, and drops any that arrives later than that.
pub foreign type OldBuilder

pub port Legacy {
  correct(clock: Calibration, readings: [Ticks]) readonly -> List<Time> fails BeforeRun
    guarded claim if succeeds { result.size == readings.size }

  OldBuilder.open(trigger: Trigger, hold_ns: Time, clocks: [Calibration]) -> OldBuilder
    require clocks.size == trigger.detector.sensor_count()

  OldBuilder.add(edit self, sensor: Sensor, pulses: [RawPulse]) -> List<Event>
    fails BeforeRun | UnknownSensor

  OldBuilder.dropped_pulses(self) readonly -> Size
  OldBuilder.finish(take self) -> List<Event>
}

// The replacement keeps the older trigger's clock correction. This takes one call for a batch.
pub fn correct_batch(clock: Calibration, batch: RawBatch) -> Batch {
  // Only the times come from the C code, so it can't lose a pulse, add one or silence a stream.
  claim if succeeds {
    result.sensor == batch.sensor
      and result.pulses.map(pulse => (pulse.sensor, pulse.id))
        == batch.pulses.map(pulse => (batch.sensor, pulse.id))
      and (result.progress is :silent) == (batch.reached is none)
  }

  // The C code is asked about the batch's own readings, and its answers are used as they are.
  claim before Legacy.correct(asked_clock, asked) {
    asked_clock == clock
      and asked.get(batch.pulses.size) == batch.reached
      and every at, pulse in batch.pulses { asked.get(at) == pulse.ticks }
  }

  claim if succeeds {
    last Legacy.correct returned answers
      and every at, pulse in result.pulses { answers.get(at) == pulse.time }
      and if result.progress is :reached(time) { answers.get(batch.pulses.size) == time }
  }

  var readings = batch.pulses.map(pulse => pulse.ticks)
  if batch.reached is some(ticks) { readings.push(ticks) }
  times = Legacy.correct(clock, readings)

  sensor = batch.sensor
  count = batch.pulses.size
  Batch {
    sensor,
    pulses: List.filled_by(count, i => Pulse { time: times[i], sensor, id: batch.pulses[i].id }),
    progress: if batch.reached is none { :silent } else { :reached(times[count]) },
  }
}
