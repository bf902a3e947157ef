// Slow, plain versions of the rules in README.md. They call none of the code that they check.
import ./bench { AwaitedEvent, Trial, Wait }
import ./coincidence { Trigger }
import ./detector { Detector }
import ./grouper { Event }
import ./readout { Calibration, RawBatch, RawPulse }
import ./timeline { Pulse, Span }

pub fn corrected_time(clock: Calibration, ticks: Int) -> Int {
  Int(i128(ticks - clock.zero) * 25 * (1_000_000_000 + clock.drift_ppb) / 1_000_000_000)
}

pub fn corrected_pulses(clock: Calibration, sensor: Int, pulses: [RawPulse]) -> List<Pulse> {
  pulses.map(pulse => Pulse { time: corrected_time(clock, pulse.ticks), sensor, id: pulse.id })
}

fn are_neighbors(detector: Detector, a: Int, b: Int) -> Bool {
  Detector { width, levels } = detector
  rows = a / (width * levels) - b / (width * levels)
  columns = a / levels % width - b / levels % width
  rows.abs() <= 1 and columns.abs() <= 1 and (a % levels - b % levels).abs() <= 2
}

// The events of a whole run, whose pulses may be in any order.
pub fn events(trigger: Trigger, pulses: [Pulse]) -> List<Event> {
  window = trigger.window_ns
  starts = pulses
    .filter(opener => {
      lit = pulses.filter(
        pulse => 0 <= pulse.time - opener.time <= window
          and are_neighbors(trigger.detector, opener.sensor, pulse.sensor)
      )
      Set.of(lit.map(pulse => pulse.sensor)).size >= trigger.min_sensors
    })
    .map(opener => opener.time)

  var spans = List<Span>()
  for start in starts.sorted() {
    if spans.all(span => span.end < start) { spans.push(Span { start, end: start }) }
    spans[spans.size - 1].end = start + window
  }

  spans.map(span => Event {
    span,
    pulses: pulses
      .filter(pulse => span.start <= pulse.time <= span.end)
      .sorted_by(pulse => (pulse.time, pulse.sensor, pulse.id)),
  })
}

// The old module keeps a pulse unless an earlier batch had one that's more than the hold newer.
pub fn kept_by_old_module(batches: [List<Pulse>], hold_ns: Int) -> List<Pulse> {
  var kept = List<Pulse>(), newest = 0
  for batch in batches {
    kept.append(batch.filter(pulse => newest - pulse.time <= hold_ns))
    for pulse in batch { newest = max(newest, pulse.time) }
  }

  kept
}

// What the replacement knows of the streams, partway through a run.
pub data Streams {
  window: Int,
  clocks: List<Calibration>,
  active: Map<Int, Int>,  // how far each active stream counts as having come
  kept_by_replacement: List<Pulse> = [],
  last_closed_end: Int = -1,
}

pub fn Streams.new(window: Int, clocks: [Calibration]) -> Streams {
  active = Map.of_pairs(List.filled_by(clocks.size, sensor => (sensor, 0)))
  Streams { window, clocks, active }
}

pub fn Streams.accept(edit self, batch: RawBatch) {
  clock = @clocks[batch.sensor]
  pulses = corrected_pulses(clock, batch.sensor, batch.pulses)
  @kept_by_replacement.append(pulses.filter(pulse => pulse.time > @last_closed_end))
  if batch.reached is some(ticks) {
    time = corrected_time(clock, ticks)
    @active[batch.sensor] = if time <= @last_closed_end { @last_closed_end + 1 } else { time }
  } else {
    @active.retain((other, _) => other != batch.sensor)
  }

  for end in @kept_by_replacement.map(pulse => pulse.time + @window) {
    if end > @last_closed_end and @have_passed(end) { @last_closed_end = end }
  }
}

fn Streams.have_passed(self, time: Int) -> Bool { @active.all((_, reached) => time < reached) }

// An event comes out once its pulses are in, and every active stream is more than a window past its
// end.
fn with_waits(
  all_events: [Event],
  window: Int,
  clocks: [Calibration],
  batches: [RawBatch],
) -> List<AwaitedEvent> {
  var streams = Streams(window, clocks), found = List<Wait>()
  for batch in batches {
    streams.accept(batch)
    while all_events.get(found.size) is some(event)
        and streams.have_passed(event.span.end + window)
        and event.pulses.all(pulse => streams.kept_by_replacement.has(pulse)) {
      found.push(:for_batch(batch.sensor, batch.arrival - event.span.end))
    }
  }

  if streams.active.map((sensor, time) => (time, sensor)).min() is some((_, sensor)) {
    found.grow_to(all_events.size, :until_end(sensor))
  }

  List.filled_by(all_events.size, at => AwaitedEvent { event: all_events[at], wait: found[at] })
}

// What both builders make of these batches, none of which is refused. The caller says which pulses
// the replacement keeps, so that a simulation can work those out with no batches at all.
pub fn trial(
  trigger: Trigger,
  hold_ns: Int,
  clocks: [Calibration],
  batches: [RawBatch],
  kept_by_replacement: [Pulse],
) -> Trial {
  sent = batches.map(batch => corrected_pulses(clocks[batch.sensor], batch.sensor, batch.pulses))
  sent_count = sent.sum(pulses => pulses.size)
  old_pulses = kept_by_old_module(sent, hold_ns)
  Trial {
    awaited: with_waits(events(trigger, kept_by_replacement), trigger.window_ns, clocks, batches),
    new_dropped: sent_count - kept_by_replacement.size,
    old_events: events(trigger, old_pulses),
    old_dropped: sent_count - old_pulses.size,
  }
}
