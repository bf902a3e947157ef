// With ten levels, a sensor's tens are its string, and its units are its level.
const grid = Detector { width: 3, levels: 10 }

fn neighbors_of(sensor: Sensor) -> List<Int> {
  List
    .filled_by(grid.sensor_count(), other => other)
    .filter(other => grid.are_neighbors(sensor, other))
}

test "a sensor in the middle has five levels of nine strings around it" {
  expect neighbors_of(45).size == 45
  expect neighbors_of(45).all(sensor => 3 <= sensor % 10 <= 7)
}

test "neighbors don't wrap around the end of a string or a row" {
  expect neighbors_of(0) == [0, 1, 2, 10, 11, 12, 30, 31, 32, 40, 41, 42]
  expect neighbors_of(29) == [17, 18, 19, 27, 28, 29, 47, 48, 49, 57, 58, 59]
}

test "being neighbors is mutual" (detector: Detector, a: u8, b: u8) {
  expect detector.are_neighbors(a, b) == detector.are_neighbors(b, a)
}

test "a sensor is found at its own place" (detector: Detector, sensor: Sensor) {
  expect detector.sensor_at(detector.place(sensor)) == sensor
}

test "a sensor's list of neighbors has each of them once" {
  sensor = each(0..90)
  expect grid.neighbors(sensor).map(other => Int(other)) == neighbors_of(sensor)
}

test "a sensor is found by its name, and no other name finds one" {
  detector = Detector { width: 2, levels: 3 }
  for sensor in 0..12 {
    expect detector.sensor_named(detector.sensor_name(sensor)) == sensor
  }

  expect detector.sensor_named(each("4:0", "0:3", "1", "1:", ":1", "1:1:1", "-1:4", "1:-1")) is none
  expect Detector { width: 1000, levels: 1000 }.sensor_named("999999:999") == 999_999_999
}
