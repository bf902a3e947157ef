import ./detector { Detector, Sensor }
import ./timeline { Time }

const two_in_10ns = Trigger {
  detector: Detector { width: 1, levels: 10 },
  window_ns: 10,
  min_sensors: 2,
}

fn pulse_at(time: Time, sensor: Sensor) -> Pulse { Pulse { time, sensor, id: 0 } }

// Closes every window that ends before the horizon, and returns the events that this finishes.
fn Grouper.send(edit self, pulses: [Pulse], horizon: Cutoff) -> List<Event> {
  @advance(pulses, horizon)
  @take_events(horizon)
}

test "an event comes out as soon as no window could join it, and no sooner" {
  var grouper = Grouper(two_in_10ns)
  pulses = [pulse_at(100, 0), pulse_at(105, 1)]
  expect grouper.send(pulses, 120).is_empty()
  expect grouper.send([], 121) == [Event { span: Span { start: 100, end: 110 }, pulses }]
}

test "a window that opens at an event's end and triggers at its own extends the event" {
  var grouper = Grouper(two_in_10ns)
  expect grouper.send([pulse_at(100, 0), pulse_at(101, 1), pulse_at(110, 8)], 120).is_empty()
  events = grouper.send([pulse_at(120, 9)], end_of_time)
  expect events.map(event => (event.span, event.pulses.size))
    == [(Span { start: 100, end: 120 }, 4)]
}

test "an event holds distant pulses from its span, even one that ties with its start" {
  var grouper = Grouper(two_in_10ns)
  pulses = [pulse_at(99, 0), pulse_at(100, 0), pulse_at(100, 8), pulse_at(101, 9), pulse_at(111, 0)]
  expect grouper.send(pulses, end_of_time).map(event => event.pulses) == [pulses[1..4]]
}

test "noise makes no events, and isn't kept" {
  var grouper = Grouper(two_in_10ns)
  for time in 0..1000 {
    expect grouper.send([pulse_at(time, 0)], time + 1).is_empty()

    // It needs one window's pulses, and may keep as many again.
    expect grouper.recent.size <= 20
  }
}

test "three sensors that are each two levels apart only trigger if the middle one is first" {
  order = each([2, 0, 4], [2, 4, 0], [0, 2, 4], [4, 2, 0], [0, 4, 2])
  var grouper = Grouper(Trigger { ..two_in_10ns, min_sensors: 3 })
  events = grouper.send(List.filled_by(3, at => pulse_at(100 + at, order[at])), end_of_time)
  expect events.size == if order[0] == 2 { 1 } else { 0 }
}
