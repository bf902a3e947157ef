// Counts coincidences. Each pulse opens a window, which triggers if enough distinct sensors around
// that pulse's own see light before it ends.
import ./detector { Detector, Sensor }
import ./timeline { Pulse, Span, Time, is_in_time_order, pulses_during }

pub type SensorCount = Int where 1 <= it <= 1_000_000_000

pub data Trigger { detector: Detector, window_ns: Time, min_sensors: SensorCount }

pub fn Trigger.window(self, opener: Pulse) -> Span {
  claim result.start == opener.time and result.end - result.start == @window_ns

  Span { start: opener.time, end: opener.time + @window_ns }
}

// This counts sensors and not pulses, so a sensor that fires again and again counts once.
pub spec fn Trigger.has_enough_sensors(self, opener: Pulse, pulses: [Pulse]) -> Bool {
  nearby = pulses_during(@window(opener), pulses)
    .filter(pulse => @detector.are_neighbors(opener.sensor, pulse.sensor))
  SpecSet.of(nearby.map(pulse => pulse.sensor)).size() >= @min_sensors
}

// Decides windows in time order. It remembers when each sensor last saw light, so a window takes
// one look at each neighbor, however many pulses it has.
pub type Counter {
  pub readonly trigger: Trigger,
  pub readonly until: Int = 0,  // The pulses from before this time have been counted.
  last_lit: List<Time?>,
}
  claim @last_lit.size == @trigger.detector.sensor_count()

// It can decide any window that opens from `start` on. It hasn't counted past that window's end,
// and what it remembers agrees with these pulses.
pub spec fn Counter.is_ready_from(self, start: Int, pulses: [Pulse]) -> Bool {
  @until <= start + @trigger.window_ns + 1
    and every pulse in pulses {
      if pulse.time < @until {
        @last_lit.get(pulse.sensor) is some(some(time)) and pulse.time <= time
      }
    }
    and every sensor, lit in @last_lit {
      if lit is some(time) {
        time < @until
          and (time < start
            or any pulse in pulses { pulse.sensor == sensor and pulse.time == time })
      }
    }
}

pub fn Counter.new(trigger: Trigger) -> Counter {
  Counter { trigger, last_lit: List.filled(trigger.detector.sensor_count(), none) }
}

pub fn Counter.fires(edit self, opener: Pulse, pulses: [Pulse]) -> Bool {
  proved require is_in_time_order(pulses)
  proved require @is_ready_from(opener.time, pulses)
  claim result == @trigger.has_enough_sensors(opener, pulses)
  claim @is_ready_from(opener.time, pulses) and @until == @trigger.window(opener).end + 1

  window = @trigger.window(opener)
  @count_window(window, pulses)

  // Most windows hold only a pulse or two of noise, and this is quicker for those.
  if window.select(pulses).size < @trigger.min_sensors { return false }

  neighbors = @trigger.detector.neighbors(opener.sensor)
  lit = neighbors.filter(sensor => @is_lit_since(opener.time, sensor))

  // The lit neighbors are exactly the sensors that the rule counts.
  spec nearby = pulses_during(window, pulses)
    .filter(pulse => @trigger.detector.are_neighbors(opener.sensor, pulse.sensor))
    .map(pulse => pulse.sensor)
  prove every sensor in lit { nearby.has(sensor) }
  prove every sensor in nearby { lit.has(sensor) }  // None is missed.
  proof distinct_sensors_are_counted_once(lit, nearby)
  lit.size >= @trigger.min_sensors
}

fn Counter.count_window(edit self, window: Span, pulses: [Pulse]) {
  proved require is_in_time_order(pulses) and window.end == window.start + @trigger.window_ns
  proved require @is_ready_from(window.start, pulses)
  claim @is_ready_from(window.start, pulses) and @until == window.end + 1

  uncounted = Span { start: @until, end: window.end }.select(pulses)
  for at, pulse in uncounted {
    invariant every done in uncounted[..at] {
      done.sensor < @last_lit.size and @is_lit_since(done.time, done.sensor)
    }

    invariant every sensor, lit in @last_lit {
      lit == (old @last_lit)[sensor]
        or any done in uncounted[..at] { done.sensor == sensor and lit == done.time }
    }

    @last_lit[pulse.sensor] = pulse.time
  }

  @until = window.end + 1
}

fn Counter.is_lit_since(self, start: Time, sensor: Sensor) -> Bool {
  @last_lit[sensor] is some(time) and start <= time
}

proof fn distinct_sensors_are_counted_once(distinct: [Sensor], sensors: [Sensor]) {
  require distinct.all_distinct(sensor => sensor)
  require every sensor: Sensor { distinct.has(sensor) == sensors.has(sensor) }
  claim distinct.size == SpecSet.of(sensors).size()

  pigeonhole(distinct, sensor => sensor, SpecSet.of(sensors).keys())
  pigeonhole(SpecSet.of(sensors).keys(), sensor => sensor, distinct)
}
