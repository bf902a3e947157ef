// These tests call the real C code.
import random { Rng }
import ./detector { Detector }
import ./model
import ./readout { Drift }

test "a batch's pulses and progress are corrected for offset and drift" {
  clock = Calibration { zero: 1000, drift_ppb: 500 }
  pulses: List<RawPulse> = [RawPulse { ticks: 1004, id: 7 }]
  raw = RawBatch { arrival: 0, sensor: 3, pulses, reached: 40_001_000 }
  expected = Batch {
    sensor: 3,
    pulses: [Pulse { time: 100, sensor: 3, id: 7 }],
    progress: :reached(1_000_000_500),
  }

  expect correct_batch(clock, raw) == expected
  expect correct_batch(clock, RawBatch { ..raw, reached: none })
    == Batch { ..expected, progress: :silent }
}

test "correction is exact over the clock's whole range" (a: Ticks, b: Ticks, drift_ppb: Drift) {
  exact = i128((a - b).abs()) * 25 * (1_000_000_000 + drift_ppb) / 1_000_000_000
  expect Legacy.correct(Calibration { zero: min(a, b), drift_ppb }, [max(a, b)]) == [Int(exact)]
}

test "the slowest clock's last tick fits in a Time" {
  clock = Calibration { zero: 0, drift_ppb: 1_000_000 }
  expect Legacy.correct(clock, [(1 << 48) - 1]) == [7_043_911_292_184_141]
}

test "a reading from before the run is refused" {
  expect Legacy.correct(Calibration { zero: 9, drift_ppb: 0 }, [9, 8]) fails BeforeRun { ticks: 8 }
}

// Two neighbors within 4 ticks trigger it, and it holds pulses for 40 ticks.
fn old_builder() -> OldBuilder {
  trigger = Trigger { detector: Detector { width: 1, levels: 10 }, window_ns: 100, min_sensors: 2 }
  OldBuilder.open(trigger, 1000, List.filled(10, Calibration { zero: 1, drift_ppb: 0 }))
}

// Sends one pulse, and returns the times of the pulses in each event that comes out.
fn OldBuilder.send(edit self, sensor: Sensor, elapsed_ticks: Int) -> List<List<Time>> {
  events = @add(sensor, [RawPulse { ticks: 1 + elapsed_ticks, id: 0 }])
  events.map(event => event.pulses.map(pulse => pulse.time))
}

test "the old builder keeps a pulse that's as late as its hold" {
  var builder = old_builder()
  for (sensor, ticks) in [(0, 12), (9, 50), (1, 10)] {
    expect builder.send(sensor, ticks).is_empty()
  }

  expect builder.send(9, 99) == [[250, 300]]
  expect builder.dropped_pulses() == 0
}

test "the old builder drops a pulse that's any later, and loses its event" {
  var builder = old_builder()
  for (sensor, ticks) in [(0, 12), (9, 51), (1, 10)] {
    expect builder.send(sensor, ticks).is_empty()
  }

  expect builder.dropped_pulses() == 1
  expect builder.finish().is_empty()
}

test "the old builder's last event comes out when the run ends" {
  var builder = old_builder()
  for sensor in 0..2 { expect builder.send(sensor, 0).is_empty() }
  expect builder.finish().map(event => event.pulses.size) == [2]
}

test "the old builder refuses an unknown sensor, and a reading from before the run" {
  var builder = old_builder()
  expect builder.send(10, 0) fails UnknownSensor { sensor: 10 }
  expect builder.send(0, -1) fails BeforeRun { ticks: 0 }
}

// A whole number of steps, or a nanosecond more or less, so that pulses land on each side of an
// edge.
fn near_a_step(max_steps: Int, step_ticks: Int, edit rng: Rng) -> Time {
  max(25 * step_ticks * rng.between(0, max_steps) + rng.between(-1, 1), 0)
}

// Time moves on, but any pulse may be up to 20 steps late, even within its batch.
fn unruly_batches(
  clocks: [Calibration],
  step_ticks: Int,
  edit rng: Rng,
) -> List<(Sensor, List<RawPulse>)> {
  var batches = List<(Sensor, List<RawPulse>)>(), now = 0
  for number in 0..rng.below(80) {
    now += rng.below(if rng.chance(0.1) { 30 } else { 3 })
    sensor = rng.below(clocks.size)
    pulses = List.filled_by(rng.below(4), at => RawPulse {
      ticks: clocks[sensor].zero + step_ticks * rng.between(max(now - 20, 0), now),
      id: 4 * number + 3 - at,
    })

    batches.push((sensor, pulses))
  }

  batches
}

// Compares it with the model, on pulses that come a whole number of steps into the run.
fn check_old_builder(step_ticks: Int, take rng: Rng) {
  detector = Detector { width: rng.between(1, 3), levels: rng.between(1, 6) }
  trigger = Trigger {
    detector,
    window_ns: near_a_step(6, step_ticks, edit rng),
    min_sensors: rng.between(1, 4),
  }

  hold_ns = near_a_step(20, step_ticks, edit rng)

  // A fast clock's times are a few nanoseconds short of a tick.
  clocks = List.filled_by(detector.sensor_count(), _ => Calibration {
    zero: rng.below(1000),
    drift_ppb: if rng.chance(0.3) { -1_000_000 } else { 0 },
  })

  sent = unruly_batches(clocks, step_ticks, edit rng)
  batches = sent.map(((sensor, pulses)) => model.corrected_pulses(clocks[sensor], sensor, pulses))
  kept = model.kept_by_old_module(batches, hold_ns)
  expected = model.events(trigger, kept)

  var builder = OldBuilder.open(trigger, hold_ns, clocks), events = List<Event>(), newest = 0
  for at, (sensor, pulses) in sent {
    events.append(builder.add(sensor, pulses))
    for pulse in batches[at] { newest = max(newest, pulse.time) }
    expect events == expected.filter(event => event.span.end + trigger.window_ns + hold_ns < newest)
  }

  expect builder.dropped_pulses() == batches.sum(batch => batch.size) - kept.size
  expect events + builder.finish() == expected
}

test "the old builder builds the events of the pulses that it keeps, each once its hold is over" (
  seed: u64,
) {
  check_old_builder(1, random.new(seed))
}

test "it does so too when windows, holds and runs last up to days" (seed: u64) {
  var rng = random.new(seed)
  step_ticks = Int(10).pow(rng.between(1, 11))
  check_old_builder(step_ticks, rng)
}

test "the old builder keeps large sensor numbers and ids whole" {
  detector = each(Detector { width: 300, levels: 1 }, Detector { width: 9, levels: 1000 })
  trigger = Trigger { detector, window_ns: 100, min_sensors: 2 }
  clocks = List.filled(detector.sensor_count(), Calibration { zero: 0, drift_ppb: 0 })
  pulses = [2, 1].map(back => Pulse { time: 0, sensor: clocks.size - back, id: back << 50 })

  var builder = OldBuilder.open(trigger, 1000, clocks)
  for pulse in pulses {
    _ = builder.add(pulse.sensor, [RawPulse { ticks: 0, id: pulse.id }])
  }

  expect builder.finish().map(event => event.pulses) == [pulses]
}
