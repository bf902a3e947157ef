// These tests call the real C code.
import ./readout { Drift, RawPulse }

test "a batch's pulses and progress are corrected for offset and drift" {
  clock = Calibration { zero: 1000, drift_ppb: 500 }
  pulses: List<RawPulse> = [RawPulse { ticks: 1004, id: 7 }]
  raw = RawBatch { sensor: 3, pulses, reached: 40_001_000 }
  expected = Batch {
    sensor: 3,
    pulses: [Pulse { time: 100, sensor: 3, id: 7 }],
    progress: :reached(1_000_000_500),
  }

  expect correct_batch(clock, raw) == expected
  expect correct_batch(clock, RawBatch { ..raw, reached: none })
    == Batch { ..expected, progress: :silent }
}

test "correction is exact over the clock's whole range" (a: Ticks, b: Ticks, drift_ppb: Drift) {
  exact = i128((a - b).abs()) * 25 * (1_000_000_000 + drift_ppb) / 1_000_000_000
  expect Legacy.correct(Calibration { zero: min(a, b), drift_ppb }, [max(a, b)]) == [Int(exact)]
}

test "the slowest clock's last tick fits in a Time" {
  clock = Calibration { zero: 0, drift_ppb: 1_000_000 }
  expect Legacy.correct(clock, [(1 << 48) - 1]) == [7_043_911_292_184_141]
}

test "a reading from before the run is refused" {
  expect Legacy.correct(Calibration { zero: 9, drift_ppb: 0 }, [9, 8]) fails BeforeRun { ticks: 8 }
}
