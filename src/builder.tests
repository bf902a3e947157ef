import random
import ./detector { Detector }
import ./timeline { Span, Time }

// The world is small, so that pulses often tie, and land on the ends of windows.
const last_time = 60
const sensor_count = 6

type Window = Int where 0 <= it <= 6
type Threshold = Int where 1 <= it <= 4

fn one_string(window_ns: Window, min_sensors: Threshold) -> Trigger {
  Trigger { detector: Detector { width: 1, levels: sensor_count }, window_ns, min_sensors }
}

fn batch_of(sensor: Sensor, times: [Time], progress: Progress) -> Batch {
  Batch { sensor, pulses: times.map(time => Pulse { time, sensor, id: time }), progress }
}

// Works out the events from all the pulses at once, a nanosecond at a time.
fn model_events(pulses: [Pulse], window: Int, threshold: Int) -> List<Event> {
  var events = List<Event>(), end = -1
  for now in 0..=last_time {
    current = pulses.filter(pulse => pulse.time == now).sorted_by(pulse => (pulse.sensor, pulse.id))
    for opener in current {
      var lit = 0
      for sensor in opener.sensor - 2..=opener.sensor + 2 {
        if pulses.any(pulse => pulse.sensor == sensor and now <= pulse.time <= now + window) {
          lit += 1
        }
      }

      if lit < threshold { continue }
      if now > end {
        events.push(Event { span: Span { start: now, end: now }, pulses: [] })
      }

      end = now + window
    }

    if now <= end {
      edit event = events[events.size - 1]
      event.span.end = end
      event.pulses.extend(current)
    }
  }

  events
}

fn random_pulses(edit rng: random.Rng) -> List<Pulse> {
  List.filled_by(rng.below(50), id => Pulse {
    time: rng.below(last_time + 1),
    sensor: rng.below(sensor_count),
    id,
  })
}

test "any batches in any order give the model's events, each as soon as it's safe" (
  seed: u64,
  window: Window,
  threshold: Threshold,
) {
  var rng = random.new(seed)
  pulses = random_pulses(edit rng)
  expected = model_events(pulses, window, threshold)

  var builder = Builder(one_string(window, threshold)), events = List<Event>()
  var active = List.filled_by(sensor_count, sensor => (sensor, 0))
  while active.any(((_, reached)) => reached <= last_time) {
    // One stream sends its next stretch of time. After its last pulse, it may fall silent.
    (sensor, from) = active.remove(rng.below(active.size))
    until = from + rng.below(25)
    is_silent = until > last_time and rng.chance(0.5)
    if not is_silent { active.push((sensor, until)) }
    events.append(builder.add(Batch {
      sensor,
      pulses: pulses.filter(pulse => pulse.sensor == sensor and from <= pulse.time < until),
      progress: if is_silent { :silent } else { :reached(until) },
    }))

    expect events
      == expected.filter(event => active.all(((_, reached)) => event.span.end + window < reached))
  }

  expect events + builder.finish() == expected
}

test "a flash waits for a distant stream until that falls silent" {
  var builder = Builder(one_string(5, 2))
  for sensor in 0..5 {
    times: List<Time> = if sensor < 2 { [10] } else { [] }
    expect builder.add(batch_of(sensor, times, :reached(1000))).is_empty()
  }

  expect builder.add(batch_of(5, [], :silent)).size == 1
  expect builder.finish().is_empty()
}

test "one stream can't trigger a window by passing as several sensors" {
  var builder = Builder(one_string(5, 2))
  other = each(1, sensor_count)
  pulses = each([0, other], [other, 0]).map(sensor => Pulse { time: 10, sensor, id: sensor })
  expect builder.add(Batch { sensor: 0, pulses, progress: :silent }) fails :wrong_sensor
  expect builder.finish().is_empty()
}

test "the longest window can open at the latest time" {
  latest = (1 << 53) - 1
  var builder = Builder(Trigger { ..one_string(0, 1), window_ns: latest })
  batch = batch_of(0, [latest], :reached(latest))
  expect builder.add(batch).is_empty()
  expect builder.finish()
    == [Event { span: Span { start: latest, end: 2 * latest }, pulses: batch.pulses }]
}

test "a pulse that's sent again is kept twice, but doesn't count as a second sensor" {
  threshold = each(1, 2)
  var builder = Builder(one_string(5, threshold))
  batch = batch_of(0, [10], :reached(10))
  for _ in 0..2 { _ = builder.add(batch) }

  events = builder.finish().map(event => event.pulses)
  expect if threshold == 1 { events == [batch.pulses + batch.pulses] } else { events.is_empty() }
}

test "pulses are merged only as far as the end of the last closed window" {
  var builder = Builder(one_string(5, 2))
  for sensor in 1..sensor_count { _ = builder.add(batch_of(sensor, [], :silent)) }

  (progress, closed_until) = each((Progress.reached(15), 0), (:reached(19), 16), (:silent, 24))
  _ = builder.add(batch_of(0, [10, 14, 18], progress))
  expect builder.merging.closed_until == closed_until
}

// Two sensors in 5 ns make an event. Only sensor 0 is active, but the others may rejoin.
fn one_active_stream() -> Builder {
  var builder = Builder(one_string(5, 2), allows_rejoin: true)
  for sensor in 1..sensor_count { _ = builder.add(batch_of(sensor, [], :silent)) }
  builder
}

test "a sensor can rejoin just after the last closed window, even once all are silent" {
  var builder = one_active_stream()
  expect builder.add(batch_of(0, [10], each(:reached(16), :reached(1000), :silent))).is_empty()

  // A pulse at 15 would have made the window trigger.
  expect builder.add(batch_of(1, [15], each(:reached(15), :reached(16), :silent))).is_empty()

  expect builder.add(batch_of(1, [16], :reached(16))).is_empty()
  expect builder.add(batch_of(2, [21], :silent)).is_empty()
  expect builder.finish().map(event => event.span) == [Span { start: 16, end: 21 }]
  expect builder.dropped_pulses == 1
}

test "a sensor can rejoin behind a window that ends after the latest time" {
  latest = (1 << 53) - 1
  var builder = Builder(Trigger { ..one_string(0, 1), window_ns: latest }, allows_rejoin: true)
  for sensor in 0..sensor_count { _ = builder.add(batch_of(sensor, [latest], :silent)) }
  expect builder.add(batch_of(1, [0, latest], :reached(0))).is_empty()
  expect builder.furthest_behind() == 1 and builder.dropped_pulses == 2
  expect builder.finish().is_empty()
}

test "a returning pulse may come before those of a window that's still open" {
  var builder = one_active_stream()
  expect builder.add(batch_of(0, [10, 12], :reached(15))).is_empty()
  expect builder.add(batch_of(1, [8], each(:reached(8), :reached(99), :silent))).is_empty()
  expect builder.finish().map(event => event.pulses.map(pulse => pulse.time)) == [[8, 10, 12]]
}
