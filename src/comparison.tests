import random { Rng }
import ./panics { panic_message }
import ./timeline { Time }

// A pulse's id is its time.
fn events_of(groups: [List<Time>]) -> List<Event> {
  as_events(groups.map(times => times.map(time => Pulse { time, sensor: 0, id: time })))
}

fn outcomes(new_groups: [List<Time>], old_groups: [List<Time>]) -> List<Text> {
  compare(events_of(new_groups), events_of(old_groups)).map(finding => {
    missing = finding.missing.map(pulse => " -{pulse.id}").join("")
    added = finding.added.map(pulse => " +{pulse.id}").join("")
    "{finding.verdict.name}{missing}{added}"
  })
}

test "events with the same members are the same" {
  expect outcomes([[1, 2], [5, 6]], [[1, 2], [5, 6]]) == ["same", "same"]
  expect outcomes([], []).is_empty()
}

test "a lost event doesn't put the later ones out of step" {
  expect outcomes([[1, 2], [5, 6]], [[5, 6]]) == ["lost -1 -2", "same"]
}

test "an event is split whether or not it loses pulses" {
  expect outcomes([[1, 2, 3, 4, 5]], [[1, 2], [4, 5]]) == ["split -3"]
  expect outcomes([[1, 2, 3]], [[1], [2], [3]]) == ["split"]
}

test "an event of the same size can have different members" {
  expect outcomes([[1, 2, 3]], [[2, 3, 4]]) == ["changed -1 +4"]
}

test "events that the old module ran together have each changed" {
  expect outcomes([[1, 2], [5]], [[1, 2, 5]]) == ["changed +5", "changed +1 +2"]
}

test "an event that only the old module built is extra" {
  expect outcomes([[5, 6]], [[1, 2], [5, 6]]) == ["same", "extra"]
}

// Each builder puts each pulse in one of a few events, or in none. They mostly choose the same one.
pub fn random_events(edit rng: Rng) -> (List<Event>, List<Event>) {
  groups = rng.between(2, 30)
  disagreement = rng.float() * rng.float()
  var new_groups = List.filled(groups, List<Pulse>())
  var old_groups = List.filled(groups, List<Pulse>())
  for id in 0..rng.below(100) {
    pulse = Pulse { time: 400 * (id / 2), sensor: rng.below(12), id }
    group = rng.below(groups)
    new_groups[group].push(pulse)
    old_groups[if rng.chance(disagreement) { rng.below(groups) } else { group }].push(pulse)
  }

  (as_events(new_groups[1..]), as_events(old_groups[1..]))
}

fn as_events(groups: [List<Pulse>]) -> List<Event> {
  groups.filter(pulses => not pulses.is_empty()).map(pulses => Event {
    span: Span { start: pulses[0].time, end: pulses[pulses.size - 1].time },
    pulses,
  })
}

// A finding has to be enough to work out what the old module built.
fn check_finding(finding: Finding, old_events: [Event]) {
  pulses = finding.event.pulses
  parts = old_events.filter(other => other.pulses.any(pulse => pulses.has(pulse)))
  old_pulses = parts.flat_map(other => other.pulses)
  expect finding.matches == parts.map(other => other.span)
  expect (pulses + finding.added).sorted() == (old_pulses + finding.missing).sorted()
  expect not finding.missing.any(pulse => finding.added.has(pulse))

  expect (finding.verdict is :same) == old_events.any(other => other.pulses == pulses)
  expect (finding.verdict is :lost) == (finding.missing == pulses)
  expect (finding.verdict is :split) == (parts.size > 1)
  expect finding.verdict is not :extra
}

test "the findings account for every event and pulse, however they were grouped" (seed: u64) {
  var rng = random.new(seed)
  (new_events, old_events) = random_events(edit rng)
  findings = compare(new_events, old_events)
  for at, event in new_events {
    expect findings[at].event == event
    check_finding(findings[at], old_events)
  }

  new_pulses = new_events.flat_map(event => event.pulses)
  extras = old_events.filter(event => not event.pulses.any(pulse => new_pulses.has(pulse)))
  expect findings[new_events.size..] == extras.map(event => Finding { verdict: :extra, event })
}

test "events with the same members are the same even if their ends differ" {
  events = events_of([[1, 2]])
  longer = Event { ..events[0], span: Span { start: 1, end: 9 } }
  expect compare(events, [longer]).map(finding => finding.verdict) == [:same]
}

test "it panics if either builder used a pulse twice" {
  // The repeat may be in the next event, a later one or the same one, and unknown to the other
  // builder.
  faulty = events_of(each([[1, 2], [2, 3]], [[1, 2], [3, 4], [1, 5]], [[1, 2, 2]], [[8], [8]]))
  sound = events_of(each([[1, 2]], []))
  (new_events, old_events) = each((faulty, sound), (sound, faulty), (faulty, faulty))
  expect panic_message(() => { _ = compare(new_events, old_events) })
    == "a pulse was put in events twice"
}
