import ./detector { Detector }
import ./ice { Ice }
import ./simulation { Faults }

const noisy = Ice {
  detector: Detector { width: 2, levels: 1 },
  duration_ns: 5_000_000,
  noise_hz: 2000,
  flash_hz: 0,
}

type SmallSize = Int where 1 <= it <= 12

fn batches_of(run: Run, low: Int, high: Int, edit rng: Rng) -> List<RawBatch> {
  var batches = List<RawBatch>()
  deliver(run, BatchSizes { low, high }, edit rng, batch => batches.push(batch))
  batches
}

test "every batching delivers each sensor's pulses once, in order" (
  seed: u64,
  a: SmallSize,
  b: SmallSize,
) {
  var rng = random.new(seed)
  run = Run(noisy, Faults { late_strings: 1, delay_ns: 2_000_000, silent_sensors: 2 }, edit rng)
  batches = batches_of(run, min(a, b), max(a, b), edit rng)
  expect batches.all(batch => batch.pulses.size <= max(a, b))
  for sensor, source in run.sources {
    own = batches.filter(batch => batch.sensor == sensor)
    expect own.flat_map(batch => batch.pulses.map(pulse => (pulse.id, pulse.ticks)))
      == source.pulses.map(pulse => (pulse.id, source.ticks_at(pulse.time)))
    for at, batch in own {
      expect (batch.reached is none) == (at == own.size - 1 and source.silent_at is not none)
    }
  }
}

test "a late string's batches arrive after the others" {
  var rng = random.new(1)
  run = Run(noisy, Faults { late_strings: 1, delay_ns: 6_000_000, silent_sensors: 0 }, edit rng)
  expect batches_of(run, 1, 3, edit rng)
    .map(batch => run.sources[batch.sensor].delay_ns)
    .is_sorted()
}

test "a dark sensor's five heartbeats fill two batches of two, and a last one" {
  var rng = random.new(1)
  run = Run(
    Ice { ..noisy, noise_hz: 0 },
    Faults { late_strings: 0, delay_ns: 0, silent_sensors: 0 },
    edit rng,
  )
  expect batches_of(run, 2, 2, edit rng).count(batch => batch.sensor == 0) == 3
}

test "batch sizes are a number or a range" {
  expect BatchSizes.read("8") == BatchSizes { low: 8, high: 8 }
  expect BatchSizes.read("1-16") == BatchSizes { low: 1, high: 16 }
  expect BatchSizes.read(each("", "0", "-1", "3-", "3-2", "1-2-3", "many")) is none
}
