// These tests call the real C code.
import ./detector { Detector }
import ./readout { RawPulse, Ticks }

// Any pulse makes an event, and the old module holds none. Each clock starts at 100.
fn three_sensors(allows_rejoin: Bool = false) -> Bench {
  trigger = Trigger { detector: Detector { width: 1, levels: 3 }, window_ns: 100, min_sensors: 1 }
  Bench(trigger, 0, List.filled(3, Calibration { zero: 100, drift_ppb: 0 }), allows_rejoin)
}

fn Trial.waits(self) -> List<Wait> { @awaited.map(awaited => awaited.wait) }

fn batch_of(sensor: Int, reached: Ticks?, readings: [Ticks] = []) -> RawBatch {
  RawBatch {
    arrival: 150,
    sensor,
    pulses: readings.map(ticks => RawPulse { ticks, id: ticks }),
    reached,
  }
}

test "a bad batch gets the first reason that fits" {
  var builders = three_sensors()
  builders.send(batch_of(0, 120))
  expect builders.send(batch_of(0, 119)) fails :went_backward
  expect builders.send(batch_of(0, 99)) fails :before_the_run
  expect builders.send(batch_of(0, 119, [130, 99])) fails :before_the_run
  expect builders.send(batch_of(0, 119, [1 << 47])) fails :in_the_future
  expect builders.send(batch_of(0, 1 << 47, [99])) fails :before_the_run

  // A report of silence counts whether or not its batch is refused.
  if each(false, true) {
    expect builders.send(batch_of(0, none, [130, 119])) fails :went_backward
  } else {
    builders.send(batch_of(0, none, [120]))
  }

  expect builders.send(batch_of(0, none)) fails :already_silent
  expect builders.send(batch_of(0, 119)) fails :already_silent
  expect builders.send(batch_of(0, 1 << 47)) fails :in_the_future
  expect builders.send(batch_of(0, 99)) fails :before_the_run
}

test "a reading may be exactly a second after its batch's arrival" {
  var builders = three_sensors()
  batch = each(batch_of(0, 40_000_106), batch_of(0, 100, [40_000_106]))
  expect builders.send(RawBatch { ..batch, arrival: 149 }) fails :in_the_future
  builders.send(RawBatch { ..batch, arrival: 150 })
}

test "a refused batch's good pulse is in no event, and makes no other pulse late" {
  var builders = three_sensors()
  builders.send(batch_of(0, 120))
  builders.send(batch_of(1, none))
  bad = each(
    batch_of(0, 119, [9000]),
    batch_of(1, 120, [9000]),
    batch_of(0, none, [9000, 99]),
    batch_of(2, 1 << 47, [9000]),
  )
  expect builders.send(bad) fails _

  builders.send(batch_of(2, 120, [104]))
  trial = builders.finish()
  expect trial.new_events().map(event => event.span.start) == [100]
  expect trial.old_events == trial.new_events() and trial.old_dropped == 0
}

test "an event waits for the batch that brings it out, even one that arrives before its end" {
  var builders = three_sensors()
  builders.send(batch_of(0, none, [100, 110]))
  builders.send(batch_of(2, none))
  builders.send(batch_of(1, each(119, none)))
  expect builders.finish().waits() == [Wait.for_batch(1, 50), :for_batch(1, -200)]
}

test "at the end, an event names the first of the active streams that are furthest behind" {
  var builders = three_sensors()
  builders.send(batch_of(0, none, [100]))

  // Sensor 2 never speaks, so it's at 0.
  (reached, behind) = each((100, 1), (101, 2))
  builders.send(batch_of(1, reached))
  expect builders.finish().waits() == [Wait.until_end(behind)]
}

test "a bad returning batch gets the first reason that fits, and leaves its sensor silent" {
  var builders = three_sensors(allows_rejoin: true)
  builders.send(batch_of(0, 120))
  for sensor in 0..2 { builders.send(batch_of(sensor, none)) }
  builders.send(batch_of(2, 140, [130]))
  expect builders.send(batch_of(0, 134, [9000, 119, 99])) fails :before_the_run
  expect builders.send(batch_of(0, 134, [9000, 119])) fails :went_backward

  builders.send(batch_of(2, 160, [150]))
  trial = builders.finish()
  expect trial.waits() == [Wait.for_batch(2, -700), :for_batch(2, -1200)]
  expect trial.old_events == trial.new_events() and trial.old_dropped == 0
}
