// Finds what the old module did with each of the replacement's events. Events are matched by the
// pulses that they share, since a missing pulse can move an event's start or end.
import ./grouper { Event }
import ./timeline { Pulse, Span }

pub type Verdict =
  | same
  | lost     // No old event has any of its pulses.
  | split    // Several old events do.
  | changed  // One does, and its members are different.
  | extra    // This is an old event, and none of the replacement's has any of its pulses.

pub data Finding {
  verdict: Verdict,
  event: Event,
  matches: List<Span> = [],   // the old events that share its pulses
  missing: List<Pulse> = [],  // its pulses that aren't in those
  added: List<Pulse> = [],    // their pulses that aren't in it
}

// Returns a finding for each new event, in order, and then one for each extra old event.
pub fn compare(new_events: [Event], old_events: [Event]) -> List<Finding> {
  old_owners = owners(old_events)
  var findings = new_events.map(event => {
    matches = Set.of(event.pulses.filter_map(pulse => old_owners.get(pulse.id)))
    judge(event, matches.map(index => old_events[index]))
  })

  new_owners = owners(new_events)
  for event in old_events {
    if not event.pulses.any(pulse => new_owners.has(pulse.id)) {
      findings.push(Finding { verdict: :extra, event })
    }
  }

  findings
}

// Maps each pulse's id to the index of its event.
fn owners(events: [Event]) -> Map<Size, Size> {
  var by_pulse = Map<Size, Size>()
  for index, event in events {
    for pulse in event.pulses {
      if by_pulse.has(pulse.id) { panic("a pulse was put in events twice") }
      by_pulse[pulse.id] = index
    }
  }

  by_pulse
}

fn judge(event: Event, matches: [Event]) -> Finding {
  old_pulses = matches.flat_map(other => other.pulses)
  missing = without(event.pulses, old_pulses)
  added = without(old_pulses, event.pulses)
  verdict: Verdict = match matches.size {
    0 => :lost
    1 => if missing.is_empty() and added.is_empty() { :same } else { :changed }
    else => :split
  }

  Finding { verdict, event, matches: matches.map(other => other.span), missing, added }
}

fn without(pulses: [Pulse], others: [Pulse]) -> List<Pulse> {
  excluded = Set.of(others)
  pulses.filter(pulse => not excluded.has(pulse))
}
