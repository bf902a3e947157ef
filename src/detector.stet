// Where the sensors are. They hang on vertical strings, which stand in a square grid.

// The limits on a detector's sides keep a sensor's number within the C module's 32 bits.
pub type Side = Int where 1 <= it <= 1000

// Sensors are numbered down each string, and strings along each row.
pub type Sensor = Int where 0 <= it < 1_000_000_000

pub data Detector {
  width: Side,   // strings along each side of the grid
  levels: Side,  // sensors on each string
}

pub data Place { row: Size, column: Size, level: Size }

// Strings are much further apart than the sensors on one.
const neighbor_strings = 1
const neighbor_levels = 2

pub fn Detector.string_count(self) -> Size { @width * @width }

pub fn Detector.sensor_count(self) -> Size { @string_count() * @levels }

pub fn Detector.string_of(self, sensor: Sensor) -> Size { sensor / @levels }

pub fn Detector.place(self, sensor: Sensor) -> Place {
  string = @string_of(sensor)
  Place { row: string / @width, column: string % @width, level: sensor % @levels }
}

pub fn Detector.sensor_at(self, place: Place) -> Sensor {
  (place.row * @width + place.column) * @levels + place.level
}

// As in 4:14, which is string 4, level 14.
pub fn Detector.sensor_name(self, sensor: Sensor) -> Text {
  "{@string_of(sensor)}:{@place(sensor).level}"
}

// Returns none unless the name is that of a sensor in this detector.
pub fn Detector.sensor_named(self, name: [u8]) -> Sensor? {
  claim if result is some(sensor) { sensor < @sensor_count() }

  (first, second) = name.cut(':')
  string = try first.parse_digits(10)
  level = try (try second).parse_digits(10)
  if string < @string_count() and level < @levels { string * @levels + level } else { none }
}

// A sensor counts as one of its own neighbors.
pub fn Detector.are_neighbors(self, first: Sensor, second: Sensor) -> Bool {
  a = @place(first)
  b = @place(second)
  (a.row - b.row).abs() <= neighbor_strings
    and (a.column - b.column).abs() <= neighbor_strings
    and (a.level - b.level).abs() <= neighbor_levels
}

pub fn Detector.neighbors(self, sensor: Sensor) -> List<Sensor> {
  claim result.all_distinct(other => other)
  claim every other: Sensor {
    result.has(other) == (other < @sensor_count() and @are_neighbors(sensor, other))
  }

  home = @place(sensor)
  (first_row, end_row) = around(home.row, neighbor_strings, @width)
  (first_column, end_column) = around(home.column, neighbor_strings, @width)
  (first_level, end_level) = around(home.level, neighbor_levels, @levels)

  var found = List<Sensor>()
  for row in first_row..end_row {
    invariant @are_neighbors_before(found, sensor, row, 0, 0)

    for column in first_column..end_column {
      for level in first_level..end_level {
        invariant @are_neighbors_before(found, sensor, row, column, level)

        found.push(@sensor_at(Place { row, column, level }))
      }
    }
  }

  found
}

// The range of positions in 0..size that are within reach of this one.
fn around(position: Size, reach: Size, size: Size) -> (Size, Size) {
  (max(position - reach, 0), min(position + reach + 1, size))
}

spec fn Detector.are_neighbors_before(
  self,
  found: [Sensor],
  sensor: Sensor,
  row: Int,
  column: Int,
  level: Int,
) -> Bool {
  found.all_distinct(other => other) and every other: Sensor {
    place = @place(other)
    found.has(other)
      == (@contains(place)
        and @are_neighbors(sensor, other)
        and (place.row, place.column, place.level) < (row, column, level))
  }
}

spec fn Detector.contains(self, place: Place) -> Bool {
  place.row < @width and place.column < @width and place.level < @levels
}

// The limits are README.md's. However sensors are numbered, nothing wraps around an edge.
pub proof fn neighbors_are_the_sensors_close_by(detector: Detector, a: Place, b: Place) {
  require detector.contains(a), detector.contains(b)
  claim detector.are_neighbors(detector.sensor_at(a), detector.sensor_at(b))
    == (-1 <= a.row - b.row <= 1
      and -1 <= a.column - b.column <= 1
      and -2 <= a.level - b.level <= 2)

  each_place_has_its_own_sensor(detector, a)
  each_place_has_its_own_sensor(detector, b)
}

proof fn each_place_has_its_own_sensor(detector: Detector, place: Place) {
  require detector.contains(place)
  claim detector.sensor_at(place) < detector.sensor_count()
  claim detector.place(detector.sensor_at(place)) == place
}
