const dark = Ice {
  detector: Detector { width: 3, levels: 10 },
  duration_ns: 1_000_000_000,
  noise_hz: 0,
  flash_hz: 0,
}

fn light_in(ice: Ice, seed: u64) -> List<List<Pulse>> {
  var rng = random.new(seed)
  ice.simulate(edit rng)
}

test "dark ice has no pulses" { expect light_in(dark, 1).all(pulses => pulses.is_empty()) }

test "noise comes at the rate that's asked for" {
  // That's 9,000 pulses, with a standard deviation of 95.
  expect 8600 < light_in(Ice { ..dark, noise_hz: 100 }, 1).sum(pulses => pulses.size) < 9400
}

test "noise keeps its rate from once a second to once a nanosecond" {
  noise_hz = Int(10).pow(each(0..=9))
  ice = Ice { ..dark, noise_hz, duration_ns: 100_000_000_000 / noise_hz }
  expect 8600 < light_in(ice, 1).sum(pulses => pulses.size) < 9400
}

test "flashes come at the rate that's asked for" {
  flash_hz = each(1, 30, 1000)
  ice = Ice { ..dark, flash_hz, duration_ns: 2_000_000_000_000 / flash_hz }
  times = light_in(ice, 1).flat_map(pulses => pulses.map(pulse => pulse.time)).sorted()

  // A flash is over within 3,000 ns. There are 2,000, with a standard deviation of 45, and a few
  // overlap or light no sensor.
  gaps = List.filled_by(times.size - 1, at => times[at + 1] - times[at])
  expect 1800 < gaps.count(gap => gap > 3000) < 2180
}

test "flashes reach every sensor" {
  expect light_in(Ice { ..dark, flash_hz: 1000 }, 1).all(pulses => not pulses.is_empty())
}

test "each sensor's pulses are in order and within the run, with ids of their own" (seed: u64) {
  var ids = Set<Size>()
  for sensor, pulses in light_in(
    Ice { ..dark, duration_ns: 3000, noise_hz: 100_000, flash_hz: 1_000_000 },
    seed,
  ) {
    expect pulses.is_sorted()
    for pulse in pulses {
      expect pulse.sensor == sensor and pulse.time < 3000 and ids.add(pulse.id)
    }
  }
}
