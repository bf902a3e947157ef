// These tests call the real C code.
import random { Rng }
import system { FakeDisk }
import ./bench { AwaitedEvent }
import ./detector { Detector }
import ./model
import ./readout { Calibration, RawBatch, RawPulse }

with Fs, Disk, FileInfo, FileControl = FakeDisk.new()

const one_string = Detector { width: 1, levels: 4 }
const first_batch_line = 6

type Case {
  trigger: Trigger,
  hold_ns: Time,
  clocks: List<Calibration>,
  batches: List<RawBatch>,
  allows_rejoin: Bool,
}

// Now and then, a reading is about a second ahead, or anything up to weeks.
fn random_leap(edit rng: Rng) -> Int {
  if not rng.chance(0.02) { return 0 }
  if rng.chance(0.5) { 40_000_000 } else { rng.below(1 << rng.between(20, 47)) }
}

// Time moves on, but any reading may be a little behind or well ahead, so many batches are bad.
fn random_case(edit rng: Rng, allows_rejoin: Bool = false) -> Case {
  clocks = List.filled_by(4, _ => Calibration {
    zero: rng.between(10, 1000),
    drift_ppb: 1_000_000 * rng.between(-1, 1),
  })

  lag_ticks = rng.between(-20, 20)  // A negative lag makes for negative waits.
  silence_chance = if allows_rejoin { rng.float() } else { 0.05 }
  var batches = List<RawBatch>(), now = 0, next_id = 0
  for _ in 0..rng.below(60) {
    now += rng.below(3)
    sensor = rng.below(4)
    ticks = clocks[sensor].zero + now
    pulses = List.filled_by(rng.below(3), at => RawPulse {
      ticks: ticks + rng.between(-4, 8) + random_leap(edit rng),
      id: next_id + at,
    })

    reached = if rng.chance(silence_chance) {
      none
    } else {
      ticks + rng.between(-4, 4) + random_leap(edit rng)
    }

    next_id += pulses.size
    batches.push(RawBatch { arrival: 25 * max(now + lag_ticks, 0), sensor, pulses, reached })
  }

  trigger = Trigger {
    detector: one_string,
    window_ns: 25 * rng.below(4),
    min_sensors: rng.between(1, 3),
  }

  Case { trigger, hold_ns: rng.below(300), clocks, batches, allows_rejoin }
}

fn Case.replay(self) -> (Tally, Trial) {
  var text = "detector 1 4\n"
  for sensor, clock in @clocks {
    text.add("clock 0:{sensor} {clock.zero} {clock.drift_ppb}\n")
  }

  for batch in @batches {
    reached = batch.reached.map(ticks => "{ticks}") else "silent"
    readings = batch.pulses.map(pulse => "{pulse.ticks}").join(" ")
    text.add("batch {batch.arrival} 0:{batch.sensor} {reached} {readings}\n")
  }

  Fs.files["run.txt"] = concat([text, "end\n"])
  replay_trial(Recording.open("run.txt"), @trigger, @hold_ns, @allows_rejoin)
}

// This compares ticks wherever README.md does, though the code only compares corrected times.
fn Case.model_refusal(self, batch: RawBatch, heard: [RawBatch]) -> BadBatch? {
  clock = @clocks[batch.sensor]
  var readings = batch.pulses.map(pulse => pulse.ticks)
  if batch.reached is some(ticks) { readings.push(ticks) }
  if readings.any(ticks => ticks < clock.zero) { return :before_the_run }

  times = readings.map(ticks => model.corrected_time(clock, ticks))
  if times.any(time => time - batch.arrival > 1_000_000_000) { return :in_the_future }

  previous = try heard.last_where(other => other.sensor == batch.sensor)
  if previous.reached is none and not @allows_rejoin { return :already_silent }

  promises = heard.filter(other => other.sensor == batch.sensor).filter_map(own => own.reached)
  if promises.last() is some(promised) and readings.any(ticks => ticks < promised) {
    return :went_backward
  }

  none
}

fn Case.model_replay(self) -> (Tally, Trial) {
  // `heard` has the accepted batches, and the reports of silence from the refused ones.
  var heard = List<RawBatch>(), refused = List<RefusedBatch>()
  for at, batch in @batches {
    if @model_refusal(batch, heard) is some(reason) {
      refused.push(RefusedBatch {
        line_number: first_batch_line + at,
        sensor: batch.sensor,
        reason,
      })

      if batch.reached is none { heard.push(RawBatch { ..batch, pulses: [] }) }
    } else {
      heard.push(batch)
    }
  }

  var streams = model.Streams(@trigger.window_ns, @clocks)
  for batch in heard { streams.accept(batch) }

  sensors: List<Sensor> = [0, 1, 2, 3]
  tally = Tally {
    pulses: heard.sum(batch => batch.pulses.size),
    batches: @batches.size - refused.size,
    silent_sensors: sensors.filter(sensor => not streams.active.has(sensor)),
    refused,
  }

  (tally, model.trial(@trigger, @hold_ns, @clocks, heard, streams.kept_by_replacement))
}

test "a replay gives what the model does, which gives no builder a bad batch's pulses" (seed: u64) {
  var rng = random.new(seed)
  case = random_case(edit rng, allows_rejoin: each(false, true))
  expect case.replay() == case.model_replay()
}

test "the drawn recordings have every kind of refusal and wait" {
  var rng = random.new(1), reasons = Set<BadBatch>(), waits = Set<Int?>()
  for _ in 0..30 {
    (tally, trial) = random_case(edit rng).replay()
    reasons.extend(tally.refused.map(refused => refused.reason))
    for AwaitedEvent { wait, .. } in trial.awaited {
      waits.add(if wait is :for_batch(_, ns) { ns.sign() } else { none })
    }
  }

  expect reasons.size == 4 and waits.size == 4
}

test "with rejoining, the drawn recordings have late pulses, and every reason but `already silent`" {
  var rng = random.new(1), reasons = Set<BadBatch>(), dropped = 0
  for _ in 0..30 {
    (tally, trial) = random_case(edit rng, allows_rejoin: true).replay()
    dropped += trial.new_dropped
    reasons.extend(tally.refused.map(refused => refused.reason))
  }

  expect reasons == Set.of([BadBatch.before_the_run, :in_the_future, :went_backward])
    and dropped > 0
}

test "allowing sensors to rejoin changes nothing if none tries" (seed: u64) {
  var rng = random.new(seed), case = random_case(edit rng)
  var silent = Set<Sensor>(), batches = List<RawBatch>()
  for batch in case.batches {
    if not silent.has(batch.sensor) { batches.push(batch) }
    if batch.reached is none { silent.add(batch.sensor) }
  }

  case.batches = batches
  expect Case { ..case, allows_rejoin: true }.replay() == case.replay()
}

test "no sensor is refused or kept silent for what the others have sent" (seed: u64) {
  var rng = random.new(seed)
  case = random_case(edit rng, allows_rejoin: true)
  (together, _) = case.replay()
  for sensor in 0..4 {
    batches = case.batches.filter(batch => batch.sensor == sensor)
    (alone, _) = Case { ..case, batches }.replay()
    refused = together.refused.filter(batch => batch.sensor == sensor)
    expect refused.map(batch => batch.reason) == alone.refused.map(batch => batch.reason)
    expect together.silent_sensors.has(sensor) == alone.silent_sensors.has(sensor)
  }
}

test "whatever they sent before, all the sensors are heard again just over a second later" (
  seed: u64,
) {
  var rng = random.new(seed), case = random_case(edit rng, allows_rejoin: true)
  (earlier_tally, earlier_trial) = case.replay()

  // The extra 2 ms cover a window, and the clocks' drift.
  arrival = (case.batches.last()?.arrival else 0) + 1_002_000_000
  for sensor in 0..4 {
    ticks = case.clocks[sensor].zero + arrival / 25
    pulses: List<RawPulse> = [RawPulse { ticks, id: 0 }]
    case.batches.push(RawBatch { arrival, sensor, pulses, reached: ticks })
  }

  (tally, trial) = case.replay()
  expect tally.pulses == earlier_tally.pulses + 4 and tally.silent_sensors.is_empty()
  expect trial.new_dropped == earlier_trial.new_dropped
}

test "no sensor holds up an event once its latest batch has said `silent`" (seed: u64) {
  var rng = random.new(seed)
  case = random_case(edit rng, allows_rejoin: each(false, true))
  (tally, trial) = case.replay()
  for sensor in 0..4 {
    latest = case.batches.last_where(batch => batch.sensor == sensor) else continue
    if latest.reached is none {
      expect tally.silent_sensors.has(sensor)
        and trial.awaited.all(awaited => awaited.wait != :until_end(sensor))
    }
  }

  // No event would come out sooner if each report were sent again, with no pulses to spoil it.
  var batches = List<RawBatch>()
  for batch in case.batches {
    batches.push(batch)
    if batch.reached is none { batches.push(RawBatch { ..batch, pulses: [] }) }
  }

  expect Case { ..case, batches }.replay().1 == trial
}
