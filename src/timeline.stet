// Pulses and stretches of time, on the one clock that the whole detector shares.
import ./detector { Sensor }

// Nanoseconds since the run began. This covers a sensor's whole 48-bit count of 25 ns ticks.
pub type Time = Int where 0 <= it < 1 << 53

// Pulses are ordered by time. The other fields break ties, so that arrival order never does.
pub data Pulse { time: Time, sensor: Sensor, id: Size }

pub Pulse is Ordered

// Both ends are included.
pub data Span { start: Int, end: Int }

pub spec fn is_in_time_order(pulses: [Pulse]) -> Bool {
  every j in 0..pulses.size {
    every i in 0..j { pulses[i].time <= pulses[j].time }
  }
}

pub spec fn pulses_during(span: Span, pulses: [Pulse]) -> [Pulse] {
  pulses.filter(pulse => span.start <= pulse.time <= span.end)
}

pub spec fn pulses_since(time: Int, pulses: [Pulse]) -> [Pulse] {
  pulses.filter(pulse => time <= pulse.time)
}

// Finds the pulses in this span by binary search.
pub fn Span.select(self, pulses: [Pulse]) -> [Pulse] {
  proved require is_in_time_order(pulses)
  claim result == pulses_during(self, pulses)

  rest = pulses[pulses.partition_point(pulse => pulse.time < @start)..]
  rest[..rest.partition_point(pulse => pulse.time <= @end)]
}
