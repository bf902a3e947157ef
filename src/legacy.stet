// The older trigger, which is the C code in legacy/. The glue in legacy.c answers this port.
import ./merger { Batch }
import ./readout { Calibration, RawBatch, Ticks }
import ./timeline { Pulse, Time }

pub data BeforeRun { ticks: Ticks }

pub port Legacy {
  correct(clock: Calibration, readings: [Ticks]) readonly -> List<Time> fails BeforeRun
    guarded claim if succeeds { result.size == readings.size }
}

// The replacement keeps the older trigger's clock correction. This takes one call for a batch.
pub fn correct_batch(clock: Calibration, batch: RawBatch) -> Batch {
  var readings = batch.pulses.map(pulse => pulse.ticks)
  if batch.reached is some(ticks) { readings.push(ticks) }
  times = Legacy.correct(clock, readings)

  sensor = batch.sensor
  count = batch.pulses.size
  Batch {
    sensor,
    pulses: List.filled_by(count, i => Pulse { time: times[i], sensor, id: batch.pulses[i].id }),
    progress: if batch.reached is none { :silent } else { :reached(times[count]) },
  }
}
