// These tests call the real C code.
import ./comparison { Verdict, compare }
import ./detector { Detector }
import ./ice { Ice }
import ./model
import ./simulation { Faults }
import ./timeline { Pulse }

const small = Detector { width: 3, levels: 4 }
const bright = Ice { detector: small, duration_ns: 2_000_000, noise_hz: 500, flash_hz: 10_000 }

// Everything happens within 120 ticks, so pulses often tie, and land on the ends of windows.
const crowded = Ice { detector: small, duration_ns: 3000, noise_hz: 1_000_000, flash_hz: 0 }
const faults = Faults { late_strings: 3, delay_ns: 1_000_000, silent_sensors: 4 }
const long_hold_ns = 1_000_000_000

type WindowTicks = Int where 0 <= it <= 8
type Threshold = Int where 1 <= it <= 5

test "the builders agree if the old one holds pulses long enough" (
  seed: u64,
  is_crowded: Bool,
  ticks: WindowTicks,
  min_sensors: Threshold,
) {
  var rng = random.new(seed)
  run = Run(if is_crowded { crowded } else { bright }, faults, edit rng)
  trigger = Trigger { detector: small, window_ns: 25 * ticks, min_sensors }
  trial = run_trial(run, trigger, long_hold_ns, BatchSizes { low: 1, high: 5 }, rng)
  expect trial.old_dropped == 0
  expect trial.old_events == trial.new_events()
}

test "they agree with a hold of two ticks, if no pulse is late" (
  seed: u64,
  ticks: WindowTicks,
  min_sensors: Threshold,
) {
  var rng = random.new(seed)
  run = Run(crowded, Faults { ..faults, late_strings: 0 }, edit rng)
  trigger = Trigger { detector: small, window_ns: 25 * ticks, min_sensors }
  trial = run_trial(run, trigger, 50, BatchSizes { low: 1, high: 1 }, rng)
  expect trial.old_dropped == 0
  expect trial.old_events == trial.new_events()
}

test "batch sizes change the old module's events, and not the replacement's" {
  var rng = random.new(each(1..=5))

  // The run lasts many holds, so that some of the pulses that are dropped belong to events.
  run = Run(Ice { ..bright, duration_ns: 20_000_000 }, faults, edit rng)
  trigger = Trigger { detector: small, window_ns: 200, min_sensors: 2 }
  single = run_trial(run, trigger, 1_100_000, BatchSizes { low: 1, high: 1 }, rng)
  larger = run_trial(run, trigger, 1_100_000, BatchSizes { low: 4, high: each(4, 9, 1000) }, rng)
  expect larger.new_events() == single.new_events()
  expect single.old_events == single.new_events()
  expect larger.old_events != single.old_events
}

// The replacement's events are worked out from what the sensors saw, with no batches at all. The
// old module's, and the waits, depend on the order of arrival, so they use the real delivery.
pub fn model_trial(
  run: Run,
  trigger: Trigger,
  hold_ns: Time,
  sizes: BatchSizes,
  rng: Rng,
) -> Trial {
  seen = run.sources.flat_map(source => source.pulses.map(pulse => Pulse {
    ..pulse,
    time: model.corrected_time(source.clock, source.ticks_at(pulse.time)),
  }))

  expected = model.trial(trigger, hold_ns, run.clocks(), Delivery(run, sizes, rng).list(), seen)
  expect expected.new_dropped == 0
  expected
}

// Runs a trial whose hold is often too short for its late strings, and compares it with the model.
fn checked_lossy_trial(seed: u64) -> Trial {
  var rng = random.new(seed)
  setup = if rng.chance(0.5) { crowded } else { bright }
  run = Run(setup, Faults { ..faults, delay_ns: rng.below(setup.duration_ns) }, edit rng)
  trigger = Trigger {
    detector: small,
    window_ns: 25 * rng.between(0, 12),
    min_sensors: rng.between(1, 5),
  }

  hold_ns = rng.below(setup.duration_ns / 2)
  sizes = BatchSizes { low: 1, high: rng.between(1, 5) }

  expected = model_trial(run, trigger, hold_ns, sizes, rng)
  trial = run_trial(run, trigger, hold_ns, sizes, rng)
  expect trial == expected
  trial
}

test "both builders match the model when the old one drops pulses" (seed: u64) {
  trial = checked_lossy_trial(seed)

  // Dropping pulses can shrink or split an event, but it can't make one up, or join two.
  for part in trial.old_events {
    expect trial.new_events().any(whole => part.pulses.all(pulse => whole.pulses.has(pulse)))
  }
}

test "the trials that are compared with the model do lose, split and change events" {
  var verdicts = Set<Verdict>()
  for seed in 0..10 {
    trial = checked_lossy_trial(u64(seed))
    verdicts.extend(compare(trial.new_events(), trial.old_events).map(finding => finding.verdict))
  }

  expect verdicts == Set.of([Verdict.same, :lost, :split, :changed])
}
