import ./detector { Detector }
import ./legacy { Legacy }

const noisy = Ice {
  detector: Detector { width: 2, levels: 3 },
  duration_ns: 10_000,
  noise_hz: 1_000_000,
  flash_hz: 0,
}

test "whole strings are late, and a dead sensor sees nothing more" (seed: u64) {
  var rng = random.new(seed)
  run = Run(noisy, Faults { late_strings: 2, delay_ns: 7, silent_sensors: 5 }, edit rng)
  delays = run.sources.chunks(3).map(string => string.sum(source => source.delay_ns))
  expect delays.sorted() == [0, 0, 21, 21]
  expect run.sources.count(source => source.silent_at is not none) == 5
  for source in run.sources {
    if source.silent_at is some(end) { expect source.pulses.all(pulse => pulse.time < end) }
  }
}

test "the C module's correction recovers the true time to within a tick" (seed: u64) {
  var rng = random.new(seed)
  source = Source { clock: random_clock(edit rng), pulses: [] }
  longest_ns = longest_run.micros() * 1000
  for time in [0, rng.below(longest_ns), longest_ns] {
    // A slow tick is a little over 25 ns, and the result is rounded down.
    expect time - 26 <= Legacy.correct(source.clock, [source.ticks_at(time)])[0] <= time
  }
}
