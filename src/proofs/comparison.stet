// Why looking up each pulse's owner finds exactly the events that share a pulse.
part of comparison

spec fn are_owners_of(by_pulse: Map<Size, Size>, events: [Event]) -> Bool {
  every id, index in by_pulse { index < events.size and holds_id(events[index], id) }
    and every index, event in events {
      every pulse in event.pulses { by_pulse.get(pulse.id) is some(owner) and owner == index }
    }
}

proof fn picking_by_index(events: [Event], indexes: [Size], is_picked: fn(Event) -> Bool) {
  require every j, index in indexes {
    index < events.size and every i in 0..j { indexes[i] < index }
  }

  require every index, event in events {
    is_picked(event) == any picked in indexes { picked == index }
  }

  claim indexes.map(index => events[index]) == events.filter(is_picked)

  if events.last() is some(last) {
    earlier = events[..events.size - 1]
    if is_picked(last) {
      picking_by_index(earlier, indexes[..indexes.size - 1], is_picked)
    } else {
      picking_by_index(earlier, indexes, is_picked)
    }
  }
}
