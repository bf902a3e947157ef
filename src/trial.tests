// These tests call the real C code.
import ./detector { Detector }
import ./ice { Ice }
import ./simulation { Faults }

const small = Detector { width: 3, levels: 4 }
const bright = Ice { detector: small, duration_ns: 2_000_000, noise_hz: 500, flash_hz: 10_000 }

// Everything happens within 120 ticks, so pulses often tie, and land on the ends of windows.
const crowded = Ice { detector: small, duration_ns: 3000, noise_hz: 1_000_000, flash_hz: 0 }
const faults = Faults { late_strings: 3, delay_ns: 1_000_000, silent_sensors: 4 }
const long_hold_ns = 1_000_000_000

type WindowTicks = Int where 0 <= it <= 8
type Threshold = Int where 1 <= it <= 5

test "the builders agree if the old one holds pulses long enough" (
  seed: u64,
  is_crowded: Bool,
  ticks: WindowTicks,
  min_sensors: Threshold,
) {
  var rng = random.new(seed)
  run = Run(if is_crowded { crowded } else { bright }, faults, edit rng)
  trigger = Trigger { detector: small, window_ns: 25 * ticks, min_sensors }
  trial = run_trial(run, trigger, long_hold_ns, BatchSizes { low: 1, high: 5 }, edit rng)
  expect trial.dropped_pulses == 0
  expect trial.old_events == trial.new_events
}

test "they agree with a hold of two ticks, if no pulse is late" (
  seed: u64,
  ticks: WindowTicks,
  min_sensors: Threshold,
) {
  var rng = random.new(seed)
  run = Run(crowded, Faults { ..faults, late_strings: 0 }, edit rng)
  trigger = Trigger { detector: small, window_ns: 25 * ticks, min_sensors }
  trial = run_trial(run, trigger, 50, BatchSizes { low: 1, high: 1 }, edit rng)
  expect trial.dropped_pulses == 0
  expect trial.old_events == trial.new_events
}

test "batch sizes change the old module's events, and not the replacement's" {
  var rng = random.new(each(1..=5))

  // The run lasts many holds, so that some of the pulses that are dropped belong to events.
  run = Run(Ice { ..bright, duration_ns: 20_000_000 }, faults, edit rng)
  trigger = Trigger { detector: small, window_ns: 200, min_sensors: 2 }
  single = run_trial(run, trigger, 1_100_000, BatchSizes { low: 1, high: 1 }, edit rng)
  larger =
    run_trial(run, trigger, 1_100_000, BatchSizes { low: 4, high: each(4, 9, 1000) }, edit rng)
  expect larger.new_events == single.new_events
  expect single.old_events == single.new_events
  expect larger.old_events != single.old_events
}
