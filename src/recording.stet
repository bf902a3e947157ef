// A run's clocks and batches as a text file. README.md gives the format.
import io
import system
import ./detector { Detector, Sensor, Side }
import ./readout { Calibration, Drift, RawBatch, RawPulse, Ticks }
import ./timeline { Time }

// If this fails, any earlier file is left as it was.
pub fn save<Batches: Iterator of RawBatch>(
  path: Path,
  detector: Detector,
  clocks: [Calibration],
  take batches: Batches,
) {
  io.save_or_print(path, add => {
    add("detector {detector.width} {detector.levels}\n")
    for sensor, clock in clocks {
      add("clock {detector.sensor_name(sensor)} {clock.zero} {clock.drift_ppb}\n")
    }

    while batches.next() is some(batch) { add(batch_line(batch, detector)) }
    add("end\n")
  })
}

fn batch_line(batch: RawBatch, detector: Detector) -> Text {
  var line = "batch {batch.arrival} {detector.sensor_name(batch.sensor)} "
  if batch.reached is some(ticks) { line.add_int(ticks) } else { line.add("silent") }
  for pulse in batch.pulses { line.add(" {pulse.ticks}") }
  line + "\n"
}

pub data Malformed {
  line_number: Size?,  // It's none if the file ends too soon.
  problem: Text,
}

pub Malformed is Shown {
  fn text(self) -> LogLine {
    problem = system.unquoted_line(@problem)
    if @line_number is some(number) {
      "line {number}: {problem}"
    } else {
      "ends too soon: {problem}"
    }
  }
}

// An open recording. Its batches are read as they're needed, since a second's can take 300 MB. So
// it isn't known to be well formed until they run out.
pub type Recording {
  pub readonly detector: Detector,
  pub readonly clocks: List<Calibration>,
  lines: Lines,  // They're at the line after the last batch that was read.
  last_arrival: Time = 0,
  pulses_read: Size = 0,
}

pub data RecordedBatch { line_number: Size, batch: RawBatch }

// Reads as far as the first batch.
pub fn Recording.open(path: Path) -> Recording {
  var lines = Lines { input: io.reader(path) }
  lines.advance()
  detector = lines.parse_detector()
  lines.advance()
  clocks = lines.read_clocks(detector)
  Recording { detector, clocks, lines }
}

pub Recording is Iterator {
  fn next(edit self) -> RecordedBatch? fails Malformed | io.Error {
    if @lines.text.trim() == "end" {
      @lines.advance()
      if not @lines.text.is_empty() { fail @lines.malformed("nothing may follow `end`") }
      return none
    }

    line_number = @lines.number
    batch = @lines.parse_batch(@detector, @pulses_read)
    if batch.arrival < @last_arrival { fail @lines.malformed("it arrives before the last batch") }

    @last_arrival = batch.arrival
    @pulses_read += batch.pulses.size
    @lines.advance()
    RecordedBatch { line_number, batch }
  }
}

// Steps through a file, skipping blank lines and comments.
type Lines {
  input: io.Reader,
  number: Size = 0,
  text: List<u8> = [],  // It's empty at the end of the file.
}

fn Lines.advance(edit self) {
  while @input.read_line() is some(line) {
    @number += 1
    if line.trim_start().first() is some(first) and first != '#' {
      @text = line
      return
    }
  }

  @text = []
}

fn Lines.malformed(self, problem: Str) -> Malformed {
  Malformed { line_number: if @text.is_empty() { none } else { @number }, problem }
}

fn Lines.parse_detector(self) -> Detector {
  ["detector", width, levels] =
    @text.words().list() else fail @malformed("expected `detector WIDTH LEVELS`")

  Detector { width: @parse_side(width), levels: @parse_side(levels) }
}

fn Lines.read_clocks(edit self, detector: Detector) -> List<Calibration> {
  // One line can declare a billion sensors, so no room is made for a clock until it's read.
  var clocks = Map<Sensor, Calibration>()
  while @text.words().list() is ["clock", ..] {
    [_, name, zero, drift] =
      @text.words().list() else fail @malformed("expected `clock SENSOR ZERO DRIFT_PPB`")

    sensor = @parse_sensor(name, detector)
    if clocks.has(sensor) {
      fail @malformed("{detector.sensor_name(sensor)} already has a clock")
    }

    clocks[sensor] = Calibration { zero: @parse_ticks(zero), drift_ppb: @parse_drift(drift) }
    @advance()
  }

  var in_order = List<Calibration>()
  for sensor in 0..detector.sensor_count() {
    clock = clocks.get(sensor)
      else fail @malformed("missing the clock for {detector.sensor_name(sensor)}")

    in_order.push(clock)
  }

  in_order
}

// Each pulse gets an id of its own, so equal readings are separate pulses.
fn Lines.parse_batch(self, detector: Detector, first_id: Size) -> RawBatch {
  if @text.is_empty() { fail @malformed("missing `end`") }

  fields = @text.words().list()
  ["batch", arrival, name, reached, ..] =
    fields else fail @malformed("expected `batch ARRIVAL_NS SENSOR REACHED PULSE...` or `end`")

  readings = fields[4..]
  RawBatch {
    arrival: @parse_arrival(arrival),
    sensor: @parse_sensor(name, detector),
    pulses: List.filled_by(readings.size, at => RawPulse {
      ticks: @parse_ticks(readings[at]),
      id: first_id + at,
    }),
    reached: if reached == "silent" { none } else { @parse_ticks(reached) },
  }
}

fn Lines.parse_side(self, field: [u8]) -> Side {
  if field.parse_digits(10) is some(number) and Side.of(number) is some(side) { return side }
  fail @malformed("a width or a number of levels must be from 1 to 1000")
}

fn Lines.parse_sensor(self, field: [u8], detector: Detector) -> Sensor {
  detector.sensor_named(field) else fail @malformed("the detector has no such sensor")
}

fn Lines.parse_ticks(self, field: [u8]) -> Ticks {
  if field.parse_digits(10) is some(number) and Ticks.of(number) is some(ticks) { return ticks }
  fail @malformed("ticks must be a number from 0 to below 2^48")
}

fn Lines.parse_drift(self, field: [u8]) -> Drift {
  if field.to_int() is some(number) and Drift.of(number) is some(drift) { return drift }
  fail @malformed("a drift must be a number within a million either way")
}

fn Lines.parse_arrival(self, field: [u8]) -> Time {
  if field.parse_digits(10) is some(number) and Time.of(number) is some(time) { return time }
  fail @malformed("an arrival must be a number from 0 to below 2^53")
}
