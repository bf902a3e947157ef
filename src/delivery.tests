import ./detector { Detector }
import ./ice { Ice }
import ./readout { Calibration }
import ./simulation { Faults }

const noisy = Ice {
  detector: Detector { width: 2, levels: 1 },
  duration_ns: 5_000_000,
  noise_hz: 2000,
  flash_hz: 0,
}

type SmallSize = Int where 1 <= it <= 12

fn batches_of(run: Run, low: Int, high: Int, rng: Rng) -> List<RawBatch> {
  Delivery(run, BatchSizes { low, high }, rng).list()
}

test "every batching delivers each sensor's pulses once, in order" (
  seed: u64,
  a: SmallSize,
  b: SmallSize,
) {
  var rng = random.new(seed)
  run = Run(noisy, Faults { late_strings: 1, delay_ns: 2_000_000, silent_sensors: 2 }, edit rng)
  batches = batches_of(run, min(a, b), max(a, b), rng)
  expect batches.all(batch => batch.pulses.size <= max(a, b))
  for sensor, source in run.sources {
    own = batches.filter(batch => batch.sensor == sensor)
    expect own.flat_map(batch => batch.pulses.map(pulse => (pulse.id, pulse.ticks)))
      == source.pulses.map(pulse => (pulse.id, source.ticks_at(pulse.time)))
    for at, batch in own {
      expect (batch.reached is none) == (at == own.size - 1 and source.silent_at is not none)
    }
  }
}

test "a late string's batches arrive after the others" {
  var rng = random.new(1)
  run = Run(noisy, Faults { late_strings: 1, delay_ns: 6_000_000, silent_sensors: 0 }, edit rng)
  expect batches_of(run, 1, 3, rng).map(batch => run.sources[batch.sensor].delay_ns).is_sorted()
}

test "a dark sensor's five heartbeats fill two batches of two, and a last one" {
  var rng = random.new(1)
  run = Run(
    Ice { ..noisy, noise_hz: 0 },
    Faults { late_strings: 0, delay_ns: 0, silent_sensors: 0 },
    edit rng,
  )
  expect batches_of(run, 2, 2, rng).count(batch => batch.sensor == 0) == 3
}

// With these clocks, a batch's `reached` is the tick of the run in which it left.
fn with_true_clocks(take run: Run) -> Run {
  for edit source in run.sources { source.clock = Calibration { zero: 0, drift_ppb: 0 } }
  run
}

test "a batch arrives after its string's delay, and a report of silence 20 ms later still" (
  seed: u64,
) {
  var rng = random.new(seed)
  delay_ticks = rng.between(1, 1_200_000)  // up to 30 ms
  faults = Faults { late_strings: 2, delay_ns: 25 * delay_ticks, silent_sensors: 2 }
  run = with_true_clocks(Run(Ice { ..noisy, duration_ns: 50_000_000 }, faults, edit rng))
  batches = batches_of(run, 1, 3, rng)
  arrivals = batches.map(batch => {
    source = run.sources[batch.sensor]
    sent = batch.reached else source.ticks_at(
      (source.silent_at else panic("only a dead sensor is reported")) + 20_000_000
    )
    sent + if source.delay_ns > 0 { delay_ticks } else { 0 }
  })

  expect arrivals.is_sorted()
  expect batches.map(batch => batch.arrival / 25) == arrivals
}

test "a dark sensor's batches take a millisecond for each reading, and have every size in the range" {
  var rng = random.new(1)
  faults = Faults { late_strings: 0, delay_ns: 0, silent_sensors: 0 }
  run = with_true_clocks(
    Run(Ice { ..noisy, duration_ns: 200_000_000, noise_hz: 0 }, faults, edit rng)
  )
  sent =
    batches_of(run, 2, 5, rng).filter(batch => batch.sensor == 0).filter_map(batch => batch.reached)

  // The last batch is cut short by the end of the run.
  gaps_ns = List.filled_by(sent.size - 2, at => 25 * (sent[at + 1] - sent[at]))
  expect Set.of(gaps_ns) == Set.of([2_000_000, 3_000_000, 4_000_000, 5_000_000])
}

test "batch sizes are a number or a range" {
  expect BatchSizes.read("8") == BatchSizes { low: 8, high: 8 }
  expect BatchSizes.read("1-16") == BatchSizes { low: 1, high: 16 }
  expect BatchSizes.read(each("", "0", "-1", "3-", "3-2", "1-2-3", "many")) is none
}
