// Cuts each sensor's readings into batches, and delivers them in order of arrival. A reading is a
// pulse or a heartbeat, and a batch leaves when it's full, so larger batches make pulses later.
import random { Rng }
import ./detector { Sensor }
import ./readout { RawBatch, RawPulse }
import ./simulation { Run, Source }
import ./timeline { Time }

// Heartbeats let a sensor that sees no light show that time has passed.
const heartbeat_ns = 1_000_000

// After this long, a dead sensor's hub sends its unfinished batch and reports it silent.
const silence_report_ns = 20_000_000

// Each batch's number of readings is drawn from this range. It's written as 8, or as 1-16.
pub data BatchSizes { low: Int, high: Int } where 1 <= low <= high

pub BatchSizes is Shown, FromText {
  misfit = "must be a size from 1 up, or a range such as 1-16"

  fn text(self) -> Text {
    if @low == @high { "{@low}" } else { "{@low}-{@high}" }
  }

  fn read(text: Str) -> BatchSizes? {
    (first, second) = text.cut('-')
    low = try first.to_int()
    high = try (second else first).to_int()
    if 1 <= low <= high { BatchSizes { low, high } } else { none }
  }
}

// How far one sensor has come through its readings.
type Sender { sensor: Sensor, next_pulse: Size = 0, next_heartbeat: Time }

type InTransit { batch: RawBatch, is_last: Bool }

// A run's batches, in order of arrival.
pub type Delivery {
  run: read Run,
  sizes: BatchSizes,
  rng: Rng,
  senders: List<Sender>,

  // Each sensor has one batch here at a time, so its batches can't overtake each other.
  in_transit: Heap<InTransit>,
}

pub fn Delivery.new(run: Run, sizes: BatchSizes, take rng: Rng) -> Delivery {
  var senders = List.filled_by(run.sources.size, sensor => Sender {
    sensor,
    next_heartbeat: rng.below(heartbeat_ns),
  })

  var in_transit = Heap<InTransit>()
  for edit sender in senders {
    in_transit.push(sender.send(run, sizes.draw(edit rng)), arrives_first)
  }

  Delivery { run, sizes, rng, senders, in_transit }
}

pub Delivery is Iterator {
  fn next(edit self) -> RawBatch? {
    InTransit { batch, is_last, .. } = try @in_transit.pop(arrives_first)
    if not is_last {
      @in_transit.push(@senders[batch.sensor].send(@run, @sizes.draw(edit @rng)), arrives_first)
    }

    batch
  }
}

fn BatchSizes.draw(self, edit rng: Rng) -> Int { rng.between(@low, @high) }

fn arrives_first(a: InTransit, b: InTransit) -> Bool {
  (a.batch.arrival, a.batch.sensor) < (b.batch.arrival, b.batch.sensor)
}

fn Sender.send(edit self, run: Run, size: Int) -> InTransit {
  source = run.sources[@sensor]
  end = source.silent_at else run.duration_ns
  first_pulse = @next_pulse
  filled_at = @take_readings(source, size, end)

  is_last = filled_at is none
  is_silent = is_last and source.silent_at is not none
  now = filled_at else end
  sent_at = if is_silent { now + silence_report_ns } else { now }
  batch = RawBatch {
    arrival: sent_at + source.delay_ns,
    sensor: @sensor,
    pulses: source.pulses[first_pulse..@next_pulse].map(pulse => RawPulse {
      ticks: source.ticks_at(pulse.time),
      id: pulse.id,
    }),
    reached: if is_silent { none } else { source.ticks_at(now) },
  }

  InTransit { batch, is_last }
}

// Returns the time of the last reading, or none if the stream ended before there were enough.
fn Sender.take_readings(edit self, source: Source, count: Int, end: Time) -> Time? {
  var latest: Time? = none
  for _ in 0..count {
    if source.pulses.get(@next_pulse) is some(pulse) and pulse.time < @next_heartbeat {
      latest = pulse.time
      @next_pulse += 1
    } else if @next_heartbeat < end {
      latest = @next_heartbeat
      @next_heartbeat += heartbeat_ns
    } else {
      return none
    }
  }

  latest
}
