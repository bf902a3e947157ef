// Sets up a run: what each sensor sees, how wrong its clock is, and whether it's late or dies.
// None of this depends on batch sizes, so one run can be delivered in many ways.
import random { Rng }
import ./ice { Ice }
import ./readout { Calibration, Ticks, tick_ns }
import ./timeline { Pulse, Time }

// Clocks start in the lower half of their range. The upper half lasts 40 days, so none wraps.
const zero_limit = 1 << 47
pub const longest_run = 30 * 24h
const max_drift_ppb = 20_000

pub data Faults { late_strings: Size, delay_ns: Time, silent_sensors: Size }

pub data Source {
  clock: Calibration,
  pulses: List<Pulse>,  // with their true times
  delay_ns: Time = 0,
  silent_at: Time? = none,
}

pub data Run { sources: List<Source>, duration_ns: Time }

pub fn Run.new(setup: Ice, faults: Faults, edit rng: Rng) -> Run {
  require faults.late_strings <= setup.detector.string_count()
  require faults.silent_sensors <= setup.detector.sensor_count()

  detector = setup.detector
  var sources =
    setup.simulate(edit rng).map(pulses => Source { clock: random_clock(edit rng), pulses })

  late = choose(faults.late_strings, detector.string_count(), edit rng)
  for sensor, edit source in sources {
    if late.has(detector.string_of(sensor)) { source.delay_ns = faults.delay_ns }
  }

  for sensor in choose(faults.silent_sensors, detector.sensor_count(), edit rng) {
    silent_at = rng.between(0, setup.duration_ns)
    sources[sensor].silent_at = silent_at
    sources[sensor].pulses.retain(pulse => pulse.time < silent_at)
  }

  Run { sources, duration_ns: setup.duration_ns }
}

pub fn Run.pulse_count(self) -> Int { @sources.sum(source => source.pulses.size) }

pub fn Run.clocks(self) -> List<Calibration> { @sources.map(source => source.clock) }

// What this sensor's clock shows at a true time.
pub fn Source.ticks_at(self, time: Time) -> Ticks {
  billion = 1_000_000_000
  @clock.zero + Int(i128(time) * billion / (tick_ns * (billion + @clock.drift_ppb)))
}

fn random_clock(edit rng: Rng) -> Calibration {
  Calibration { zero: rng.below(zero_limit), drift_ppb: rng.between(-max_drift_ppb, max_drift_ppb) }
}

fn choose(count: Size, total: Size, edit rng: Rng) -> Set<Int> {
  Set.of(rng.sample(List.filled_by(total, index => index), count))
}
