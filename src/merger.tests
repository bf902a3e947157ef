// Sends a batch, and returns the times and sensors of the pulses that can then be released.
fn Merger.send(
  edit self,
  sensor: Sensor,
  times: [Time],
  progress: Progress,
) -> List<(Time, Sensor)> {
  pulses = times.map(time => Pulse { time, sensor, id: 0 })
  _ = @add(Batch { sensor, pulses, progress })
  @release(@horizon).map(pulse => (pulse.time, pulse.sensor))
}

test "pulses wait for a late stream, and then come out in order" {
  var merger = Merger(2)
  expect merger.send(0, [10, 30, 50], :reached(90)).is_empty()
  expect merger.send(1, [20], :reached(40)) == [(10, 0), (20, 1), (30, 0)]
}

test "a stream that has only reached a time may still tie with it" {
  var merger = Merger(2)
  expect merger.send(1, [10], :reached(90)).is_empty()
  expect merger.send(0, [], :reached(10)).is_empty()
  expect merger.send(0, [10], :reached(11)) == [(10, 0), (10, 1)]
}

test "a silent stream holds nothing up, and its last pulses are kept" {
  var merger = Merger(2)
  expect merger.send(0, [10, 30], :reached(40)).is_empty()
  expect merger.send(1, [20, 50], :silent) == [(10, 0), (20, 1), (30, 0)]
  expect merger.send(0, [], :silent) == [(50, 1)]
}

test "the end of the run releases what waited for a stream that never spoke" {
  var merger = Merger(2)
  expect merger.send(0, [30, 10], :reached(40)).is_empty()
  merger.finish()
  expect merger.release(merger.horizon).map(pulse => pulse.time) == [10, 30]
}

test "a batch that breaks its stream's promise is refused" {
  var merger = Merger(2)
  _ = merger.send(0, [], :reached(40))
  _ = merger.send(1, [], :silent)
  expect merger.send(0, [50, 39], :reached(60)) fails :went_backward
  expect merger.send(0, [], :reached(39)) fails :went_backward
  expect merger.send(1, [50], :reached(60)) fails :already_silent
  expect merger.send(2, [], :silent) fails :unknown_sensor
  merger.finish()
  expect merger.release(merger.horizon).is_empty()
}

test "pulses wait again for a stream that has rejoined" {
  var merger = Merger(2, allows_rejoin: true)
  _ = merger.send(1, [], :silent)
  expect merger.send(0, [10], :reached(40)) == [(10, 0)]
  expect merger.send(1, [40], :reached(50)).is_empty()
  expect merger.send(0, [45, 50], :reached(90)) == [(40, 1), (45, 0)]
}

test "a returning batch can't go behind its promise" {
  var merger = Merger(2, allows_rejoin: true)
  _ = merger.send(1, [], :reached(20))
  for _ in 0..2 { _ = merger.send(1, [], :silent) }
  _ = merger.send(0, [], :reached(40))
  expect merger.send(1, [19], each(:reached(60), :silent)) fails :went_backward
  expect merger.send(1, [], :reached(19)) fails :went_backward
  expect merger.streams[1] == :silent
}

test "a stream that returns behind what was released starts from there" {
  var merger = Merger(2, allows_rejoin: true)
  _ = merger.send(1, [], :silent)
  _ = merger.send(0, [], :reached(40))
  expect merger.send(1, [50, 39], :reached(each(20, 39))).is_empty()
  expect merger.streams[1] == :reached(40)

  expect merger.send(1, [19], :reached(60)) fails :went_backward
  expect merger.send(0, [], :silent).is_empty()
  expect merger.send(1, [40, 39], each(:reached(60), :silent)) == [(40, 1), (50, 1)]
}

test "a stream has one sighting, however often it rejoins" {
  var merger = Merger(2, allows_rejoin: true)
  _ = merger.send(0, [], each(:reached(0), :silent))
  for time in 1..100 {
    _ = merger.add(Batch { sensor: 1, pulses: [], progress: :silent })
    _ = merger.add(Batch { sensor: 1, pulses: [], progress: :reached(time) })
    expect merger.sightings.heap.unordered().count(sighting => sighting.sensor == 1) == 1
  }
}
