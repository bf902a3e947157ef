// One string, so that a sensor's neighbors are the two above it and the two below.
const three_in_100ns = Trigger {
  detector: Detector { width: 1, levels: 10 },
  window_ns: 100,
  min_sensors: 3,
}

// Whether a pulse on sensor 5 at 1000 ns triggers, given these other times and sensors.
fn fires_with(others: [(Time, Sensor)]) -> Bool {
  opener = Pulse { time: 1000, sensor: 5, id: 0 }
  pulses = others.map(((time, sensor)) => Pulse { time, sensor, id: 1 }) + [opener]
  var counter = Counter(three_in_100ns)
  counter.fires(opener, pulses.sorted())
}

test "three neighbors trigger, and two don't" {
  expect fires_with([(1010, 3), (1020, 7)])
  expect not fires_with([(1010, 3)])
}

test "a sensor that keeps firing counts once" {
  expect not fires_with([(1010, 5), (1020, 6), (1030, 6), (1040, 5)])
}

test "a distant sensor doesn't count" { expect not fires_with([(1010, 6), (1020, 8), (1030, 2)]) }

test "a window has its first and last nanoseconds, and no others" {
  expect fires_with([(1000, 4), (1100, 6)])
  expect not fires_with([(999, 4), (1100, 6)])
  expect not fires_with([(1000, 4), (1101, 6)])
}
