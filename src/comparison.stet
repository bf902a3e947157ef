// Finds what the old module did with each of the replacement's events. Events are matched by the
// pulses that they share, since a missing pulse can move an event's start or end.
part proofs/comparison

import ./grouper { Event }
import ./timeline { Pulse, Span }

pub type Verdict =
  | same
  | lost     // No old event has any of its pulses.
  | split    // Several old events do.
  | changed  // One does, and its members are different.
  | extra    // This is an old event, and none of the replacement's has any of its pulses.

pub data Finding {
  verdict: Verdict,
  event: Event,
  matches: List<Span> = [],   // the old events that share its pulses
  missing: List<Pulse> = [],  // its pulses that aren't in those
  added: List<Pulse> = [],    // their pulses that aren't in it
}

spec fn holds_id(event: Event, id: Size) -> Bool {
  any pulse in event.pulses { pulse.id == id }
}

spec fn share_a_pulse(a: Event, b: Event) -> Bool {
  any pulse in a.pulses { holds_id(b, pulse.id) }
}

spec fn have_same_members(a: Event, b: Event) -> Bool {
  a.pulses.all(pulse => b.pulses.has(pulse)) and b.pulses.all(pulse => a.pulses.has(pulse))
}

// What a finding about one of the replacement's events has to say.
spec fn Finding.is_true_of(self, old_events: [Event]) -> Bool {
  sharers = old_events.filter(other => share_a_pulse(@event, other))
  old_pulses = sharers.flat_map(other => other.pulses)
  @matches == sharers.map(other => other.span)
    and @missing == @event.pulses.filter(pulse => not old_pulses.has(pulse))
    and @added == old_pulses.filter(pulse => not @event.pulses.has(pulse))
    and match @verdict {
      :same => sharers.size == 1 and @missing.size + @added.size == 0
      :lost => sharers.size == 0
      :split => sharers.size > 1
      :changed => sharers.size == 1 and @missing.size + @added.size > 0
      :extra => false
    }
}

// Returns a finding for each new event, in order, and then one for each extra old event. The
// findings take the new events over, so that a long run's aren't copied twice.
pub fn compare(take new_events: List<Event>, old_events: [Event]) -> List<Finding> {
  spec given = old new_events
  spec extras = old_events.filter(event => not given.any(other => share_a_pulse(event, other)))
  claim result.map(finding => finding.event) == given + extras
  claim every at, finding in result {
    if at < given.size {
      finding.is_true_of(old_events)
    } else {
      finding == Finding { verdict: :extra, event: finding.event }
    }
  }

  // The report leaves out events that are the same, so that verdict must never hide a difference.
  claim every finding in result {
    if finding.verdict is :same {
      any other in old_events { have_same_members(finding.event, other) }
    }
  }

  old_owners = owners(old_events)
  new_owners = owners(new_events)
  unmatched = old_events.filter(event => not event.pulses.any(pulse => new_owners.has(pulse.id)))
  prove unmatched == extras

  var findings = List<Finding>()
  for event in take new_events { findings.push(judge(event, old_events, old_owners)) }
  findings + unmatched.map(event => Finding { verdict: :extra, event })
}

// Maps each pulse's id to the index of its event.
fn owners(events: [Event]) -> Map<Size, Size> {
  claim are_owners_of(result, events)

  var by_pulse = Map<Size, Size>()
  for index, event in events {
    invariant are_owners_of(by_pulse, events[..index])

    for at, pulse in event.pulses {
      invariant every id, owner in by_pulse { owner <= index and holds_id(events[owner], id) }
      invariant every earlier in 0..index {
        every other in events[earlier].pulses {
          by_pulse.get(other.id) is some(owner) and owner == earlier
        }
      }

      invariant every other in event.pulses[..at] {
        by_pulse.get(other.id) is some(owner) and owner == index
      }

      if by_pulse.has(pulse.id) { panic("a pulse was put in events twice") }
      by_pulse[pulse.id] = index
    }
  }

  by_pulse
}

fn find_matches(event: Event, old_events: [Event], old_owners: Map<Size, Size>) -> List<Event> {
  proved require are_owners_of(old_owners, old_events)
  claim result == old_events.filter(other => share_a_pulse(event, other))

  var indexes = event.pulses.filter_map(pulse => old_owners.get(pulse.id))
  spec found = indexes
  prove every index, other in old_events { found.has(index) == share_a_pulse(event, other) }

  indexes.sort()
  indexes.dedup()
  prove every index: Size { indexes.has(index) == found.has(index) }
  proof picking_by_index(old_events, indexes, other => share_a_pulse(event, other))
  indexes.map(index => old_events[index])
}

fn judge(take event: Event, old_events: [Event], old_owners: Map<Size, Size>) -> Finding {
  proved require are_owners_of(old_owners, old_events)
  claim result.event == event and result.is_true_of(old_events)
  claim if result.verdict is :same {
    any other in old_events { have_same_members(event, other) }
  }

  matches = find_matches(event, old_events, old_owners)
  old_pulses = matches.flat_map(other => other.pulses)
  missing = without(event.pulses, old_pulses)
  added = without(old_pulses, event.pulses)
  verdict: Verdict = match matches.size {
    0 => :lost
    1 => if missing.is_empty() and added.is_empty() { :same } else { :changed }
    else => :split
  }

  prove if verdict is :same {
    old_pulses == matches[0].pulses and have_same_members(event, matches[0])
  }

  Finding { verdict, event, matches: matches.map(other => other.span), missing, added }
}

fn without(pulses: [Pulse], others: [Pulse]) -> List<Pulse> {
  claim result == pulses.filter(pulse => not others.has(pulse))

  excluded = Set.of(others)
  pulses.filter(pulse => not excluded.has(pulse))
}
