// Simulates the light that the sensors see: random noise, and flashes along particles' tracks.
import math { tau }
import random { Rng }
import ./detector { Detector, Place, Sensor }
import ./timeline { Pulse, Time }

// Time is in whole nanoseconds, so nothing can be more frequent than this.
pub type Hertz = Int where 0 <= it <= 1_000_000_000

pub data Ice {
  detector: Detector,
  duration_ns: Time,
  noise_hz: Hertz,  // for each sensor
  flash_hz: Hertz,  // for the whole detector
}

const string_spacing_m = 125.0
const level_spacing_m = 17.0

// A particle moves at the speed of light. At each step it may light a sensor close by.
const step_m = 15.0
const step_ns = 50
const min_steps = 4
const max_steps = 40
const chance_of_light = 0.85
const max_scatter_m = 25.0
const max_scatter_ns = 80

// Returns each sensor's pulses in order, with their true times. No two pulses share an id.
pub fn Ice.simulate(self, edit rng: Rng) -> List<List<Pulse>> {
  var light = List<(Time, Sensor)>()
  for sensor in 0..@detector.sensor_count() {
    for time in @random_times(@noise_hz, edit rng) { light.push((time, sensor)) }
  }

  for start in @random_times(@flash_hz, edit rng) { light.append(@flash(start, edit rng)) }
  light.sort()

  var by_sensor = List.filled(@detector.sensor_count(), List<Pulse>())
  for id, (time, sensor) in light { by_sensor[sensor].push(Pulse { time, sensor, id }) }
  by_sensor
}

// A Poisson process, whose gaps are exponential.
fn Ice.random_times(self, rate: Hertz, edit rng: Rng) -> List<Time> {
  if rate == 0 { return [] }

  var times = List<Time>(), now = 0.0
  loop {
    now -= (1.0 - rng.float()).ln() * 1e9 / F64(rate)
    if now >= F64(@duration_ns) { return times }
    times.push(now.floor().to_int() else panic("a time within the run fits in an Int"))
  }
}

fn Ice.flash(self, start: Time, edit rng: Rng) -> List<(Time, Sensor)> {
  width_m = F64(@detector.width) * string_spacing_m
  depth_m = F64(@detector.levels) * level_spacing_m
  (x, y, z) = (rng.float() * width_m, rng.float() * width_m, rng.float() * depth_m)
  (dx, dy, dz) = random_direction(edit rng)

  var light = List<(Time, Sensor)>()
  for step in 0..min_steps + rng.below(max_steps - min_steps + 1) {
    meters = F64(step) * step_m
    scatter_m = (2.0 * rng.float() - 1.0) * max_scatter_m
    sensor =
      @sensor_near(x + dx * meters, y + dy * meters, z + dz * meters + scatter_m) else continue
    time = start + step * step_ns + rng.below(max_scatter_ns + 1)
    if time < @duration_ns and rng.chance(chance_of_light) { light.push((time, sensor)) }
  }

  light
}

fn random_direction(edit rng: Rng) -> (F64, F64, F64) {
  down = 2.0 * rng.float() - 1.0
  across = (1.0 - down * down).sqrt()
  bearing = tau * rng.float()
  (across * bearing.cos(), across * bearing.sin(), down)
}

// Each sensor sees the cell of ice around it. This is none outside the detector.
fn Ice.sensor_near(self, x: F64, y: F64, z: F64) -> Sensor? {
  @detector.sensor_at(Place {
    row: try cell(y / string_spacing_m, @detector.width),
    column: try cell(x / string_spacing_m, @detector.width),
    level: try cell(z / level_spacing_m, @detector.levels),
  })
}

fn cell(position: F64, count: Int) -> Size? { Size.of(try position.floor().to_int(0, count - 1)) }
