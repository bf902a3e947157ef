// Counts coincidences. Each pulse opens a window, which triggers if enough distinct sensors around
// that pulse's own see light before it ends.
import ./detector { Detector, Sensor }
import ./timeline { Pulse, Span, Time, is_in_time_order, pulses_during }

pub type SensorCount = Int where 1 <= it <= 1_000_000_000

pub data Trigger { detector: Detector, window_ns: Time, min_sensors: SensorCount }

pub fn Trigger.window(self, opener: Pulse) -> Span {
  claim result.start == opener.time and result.end - result.start == @window_ns

  Span { start: opener.time, end: opener.time + @window_ns }
}

// This counts sensors and not pulses, so a sensor that fires again and again counts once.
pub spec fn Trigger.has_enough_sensors(self, opener: Pulse, pulses: [Pulse]) -> Bool {
  nearby = pulses_during(@window(opener), pulses)
    .filter(pulse => @detector.are_neighbors(opener.sensor, pulse.sensor))
  SpecSet.of(nearby.map(pulse => pulse.sensor)).size() >= @min_sensors
}

pub fn Trigger.fires(self, opener: Pulse, pulses: [Pulse]) -> Bool {
  proved require is_in_time_order(pulses)
  claim result == @has_enough_sensors(opener, pulses)

  nearby = @window(opener)
    .select(pulses)
    .filter(pulse => @detector.are_neighbors(opener.sensor, pulse.sensor))
  count_distinct(nearby.map(pulse => pulse.sensor)) >= @min_sensors
}

fn count_distinct(sensors: [Sensor]) -> Size {
  claim result == SpecSet.of(sensors).size()

  // A sensor has few neighbors, so searching a list is quicker than hashing.
  var distinct = List<Sensor>()
  for at, sensor in sensors {
    invariant distinct.size == SpecSet.of(sensors[..at]).size()
    invariant every other: Sensor { distinct.has(other) == sensors[..at].has(other) }

    distinct.push_unique(sensor)
  }

  distinct.size
}
