// What a sensor sends, timed by its own clock.
import ./detector { Sensor }
import ./timeline { Time }

pub const tick_ns = 25

pub type Ticks = Int where 0 <= it < 1 << 48
pub type Drift = Int where -1_000_000 <= it <= 1_000_000

pub data Calibration {
  zero: Ticks,       // what the clock read when the run began
  drift_ppb: Drift,  // how much too long its ticks are, in parts per billion
}

pub data RawPulse { ticks: Ticks, id: Size }

pub data RawBatch {
  arrival: Time,  // when the builders get it, on the clock that the whole detector shares
  sensor: Sensor,
  pulses: List<RawPulse>,
  reached: Ticks?,  // Every earlier pulse has been sent. It's none if the sensor has fallen silent.
}
