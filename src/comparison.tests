import ./timeline { Time }

// A pulse's id is its time.
fn events_of(groups: [List<Time>]) -> List<Event> {
  groups.map(times => Event {
    span: Span { start: times[0], end: times[times.size - 1] },
    pulses: times.map(time => Pulse { time, sensor: 0, id: time }),
  })
}

fn outcomes(new_groups: [List<Time>], old_groups: [List<Time>]) -> List<Text> {
  compare(events_of(new_groups), events_of(old_groups)).map(finding => {
    missing = finding.missing.map(pulse => " -{pulse.id}").join("")
    added = finding.added.map(pulse => " +{pulse.id}").join("")
    "{finding.verdict.name}{missing}{added}"
  })
}

test "events with the same members are the same" {
  expect outcomes([[1, 2], [5, 6]], [[1, 2], [5, 6]]) == ["same", "same"]
  expect outcomes([], []).is_empty()
}

test "a lost event doesn't put the later ones out of step" {
  expect outcomes([[1, 2], [5, 6]], [[5, 6]]) == ["lost -1 -2", "same"]
}

test "an event is split whether or not it loses pulses" {
  expect outcomes([[1, 2, 3, 4, 5]], [[1, 2], [4, 5]]) == ["split -3"]
  expect outcomes([[1, 2, 3]], [[1], [2], [3]]) == ["split"]
}

test "an event of the same size can have different members" {
  expect outcomes([[1, 2, 3]], [[2, 3, 4]]) == ["changed -1 +4"]
}

test "events that the old module ran together have each changed" {
  expect outcomes([[1, 2], [5]], [[1, 2, 5]]) == ["changed +5", "changed +1 +2"]
}

test "an event that only the old module built is extra" {
  expect outcomes([[5, 6]], [[1, 2], [5, 6]]) == ["same", "extra"]
}
