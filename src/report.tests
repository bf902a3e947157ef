import random
import ./comparison { random_events }
import ./grouper { Event }
import ./readout { Calibration }
import ./simulation { Source }

fn event_of(pulses: [Pulse]) -> Event {
  Event { span: Span { start: pulses[0].time, end: pulses[pulses.size - 1].time + 10 }, pulses }
}

fn waiting_until_end(events: [Event]) -> List<AwaitedEvent> {
  events.map(event => AwaitedEvent { event, wait: :until_end(0) })
}

test "each kind of difference is listed, and events that are the same are only counted" {
  p = List.filled_by(10, id => Pulse { time: 500 * id, sensor: id, id })
  outcome = Trial {
    awaited: waiting_until_end([p[0..1], p[1..2], p[2..5], p[6..8]].map(event_of)),
    new_dropped: 0,
    old_events: [p[0..1], p[2..3], p[4..5], p[5..7], p[8..10]].map(event_of),
    old_dropped: 3,
  }

  expect describe_trial(outcome, Detector { width: 2, levels: 3 }, lists_events: false) == """
      replacement: 4 events
      old module:  5 events, 3 late pulses dropped
      1 same, 1 lost, 1 split, 1 changed, 1 extra
      lost: 500 to 510 ns, 1 pulse
        missing 0:1+0
      split: 1,000 to 2,010 ns, 3 pulses
        old event 1,000 to 1,010 ns
        old event 2,000 to 2,010 ns
        missing 1:0+500
      changed: 3,000 to 3,510 ns, 2 pulses
        old event 2,500 to 3,010 ns
        missing 2:1+500
        added 1:2-500
      extra: 4,000 to 4,510 ns, 2 pulses
    """
}

test "events are listed last, each with its wait and its pulses" {
  p = List.filled_by(4, id => Pulse { time: 1500 * id, sensor: id, id })
  new_events = [p[0..2], p[2..3], p[3..4]].map(event_of)
  waits: List<Wait> = [:for_batch(5, 8600), :for_batch(0, -2010), :until_end(11)]
  awaited = List.filled_by(3, at => AwaitedEvent { event: new_events[at], wait: waits[at] })
  outcome = Trial { awaited, new_dropped: 0, old_events: new_events[..2], old_dropped: 1 }
  expect describe_trial(outcome, Detector { width: 2, levels: 3 }, lists_events: true) == """
      replacement: 3 events
      old module:  2 events, 1 late pulse dropped
      2 same, 1 lost, 0 split, 0 changed, 0 extra
      lost: 4,500 to 4,510 ns, 1 pulse
        missing 1:0+0
      event: 0 to 1,510 ns, 2 pulses, waited 8,600 ns for 1:2
        0:0+0 0:1+1500
      event: 3,000 to 3,010 ns, 1 pulse, waited -2,010 ns for 0:0
        0:2+0
      event: 4,500 to 4,510 ns, 1 pulse, waited until the end for 3:2
        1:0+0
    """
}

test "the replacement's dropped pulses are only mentioned if there are any" {
  (new_dropped, ending) =
    each((0, ""), (1, ", 1 late pulse dropped"), (1000, ", 1,000 late pulses dropped"))
  outcome = Trial { awaited: [], new_dropped, old_events: [], old_dropped: 2 }
  text = describe_trial(outcome, Detector { width: 2, levels: 3 }, lists_events: false)
  expect text.lines()[0] == "  replacement: 0 events{ending}"
}

test "all five verdicts' counts have commas" {
  var new_events = List<Event>(), old_events = List<Event>()
  for first in 0..10_000 by 10 {
    p = List.filled_by(10, at => Pulse { time: 500 * (first + at), sensor: at, id: first + at })
    new_events.append([p[0..1], p[1..2], p[2..5], p[6..8]].map(event_of))
    old_events.append([p[0..1], p[2..3], p[4..5], p[5..7], p[8..10]].map(event_of))
  }

  awaited = waiting_until_end(new_events)
  outcome = Trial { awaited, new_dropped: 0, old_events, old_dropped: 0 }
  text = describe_trial(outcome, Detector { width: 2, levels: 3 }, lists_events: false)
  expect text.lines()[2] == "  1,000 same, 1,000 lost, 1,000 split, 1,000 changed, 1,000 extra"
}

fn model_span(span: Span) -> Text { "{span.start.with_commas()} to {span.end.with_commas()} ns" }

// For a detector with three levels.
fn model_pulse_line(label: Str, pulses: [Pulse], start: Int) -> Text {
  if pulses.is_empty() { return "" }
  names = pulses.map(pulse => " {pulse.sensor / 3}:{pulse.sensor % 3}+{pulse.time - start}")
  "\n    {label}{names.join("").replace("+-", "-")}"
}

test "every difference is listed in full, and the totals count them" (seed: u64) {
  var rng = random.new(seed)
  (new_events, old_events) = random_events(edit rng)

  var counts = [0; 5], listing = ""
  for Finding { verdict, event, matches, missing, added } in compare(new_events, old_events) {
    counts[Int(verdict)] += 1
    if verdict is :same { continue }

    size = event.pulses.size.with_noun("pulse", "pulses")
    listing.add("\n  {verdict.name}: {model_span(event.span)}, {size}")
    for span in matches { listing.add("\n    old event {model_span(span)}") }
    listing.add(model_pulse_line("missing", missing, event.span.start))
    listing.add(model_pulse_line("added", added, event.span.start))
  }

  [same, lost, split, changed, extra] =
    counts.map(total => total.with_commas()) else panic("there are five verdicts")
  awaited = waiting_until_end(new_events)
  outcome = Trial { awaited, new_dropped: 0, old_events, old_dropped: 0 }
  text = describe_trial(outcome, Detector { width: 2, levels: 3 }, lists_events: false)
  expect text.lines()[2..].join("\n")
    == "  {same} same, {lost} lost, {split} split, {changed} changed, {extra} extra{listing}"
}

test "the heading names each late string and silent sensor, however slight its fault" {
  detector = Detector { width: 2, levels: 3 }
  healthy = Source { clock: Calibration { zero: 0, drift_ppb: 0 }, pulses: [] }
  var run = Run { sources: List.filled(12, healthy), duration_ns: 1000 }
  expect describe_run(run, detector).lines()[1..] == ["Late strings: none", "Silent sensors: none"]

  for sensor in [0, 1, 2, 9, 10, 11] { run.sources[sensor].delay_ns = 1 }
  run.sources[0].silent_at = 0
  run.sources[5].silent_at = 1000
  expect describe_run(run, detector).lines()[1..]
    == ["Late strings: 0 3", "Silent sensors: 0:0 1:2"]
}
