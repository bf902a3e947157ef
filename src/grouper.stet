// Groups a merged stream of pulses into events, and forgets those that it no longer needs.
part proofs/grouper

import ./coincidence { Counter, Trigger }
import ./joining { are_apart, are_in_start_order, joined, with_window }
import ./merger { Cutoff, end_of_time }
import ./timeline { Pulse, Span, is_in_time_order, pulses_during, pulses_since }

// A window's start and its length are each a Time.
const after_every_window = 1 << 54

pub data Event { span: Span, pulses: List<Pulse> }

pub spec fn triggered_windows(trigger: Trigger, openers: [Pulse], pulses: [Pulse]) -> [Span] {
  openers
    .filter(opener => trigger.has_enough_sensors(opener, pulses))
    .map(opener => trigger.window(opener))
}

// The pulses whose windows end before `closed_until`.
spec fn closed_openers(trigger: Trigger, pulses: [Pulse], closed_until: Int) -> [Pulse] {
  pulses.filter(pulse => pulse.time + trigger.window_ns < closed_until)
}

pub type Grouper {
  pub readonly trigger: Trigger,
  pub readonly closed_until: Cutoff = 0,     // Windows that end before this are closed.
  pub readonly open_spans: List<Span> = [],  // A later window could still join these.
  recent: List<Pulse> = [],
  recent_since: Int,
  counter: Counter,
  pub readonly seen: ProofOnly<List<Pulse>> = proof_only([]),
  pub readonly emitted: ProofOnly<List<Event>> = proof_only([]),
}
  claim is_in_time_order(@seen)
  claim @emitted.map(event => event.span) + @open_spans
    == joined(triggered_windows(@trigger, closed_openers(@trigger, @seen, @closed_until), @seen))
  claim every event in @emitted { event.pulses == pulses_during(event.span, @seen) }
  claim every event in @emitted {
    event.span.end < @closed_until and every pulse in @seen {
      if pulse.time <= event.span.end { pulse.time + @trigger.window_ns < @closed_until }
    }
  }
  claim @recent == pulses_since(@recent_since, @seen) and is_in_time_order(@recent)
  claim @recent_since <= @closed_until - @trigger.window_ns
  claim @counter.trigger == @trigger and @counter.until <= @closed_until
  claim @counter.is_ready_from(@closed_until - @trigger.window_ns, @recent)
  claim every span in @open_spans {
    @recent_since <= span.start and span.end < min(@closed_until, after_every_window)
  }

// Of these pulses' windows, each one that ends before the horizon is closed.
pub spec fn Grouper.has_closed_windows_before(self, horizon: Int, pulses: [Pulse]) -> Bool {
  every pulse in pulses {
    if pulse.time + @trigger.window_ns < horizon { pulse.time + @trigger.window_ns < @closed_until }
  }
}

// No span is kept open if the last window that could join it ends before the horizon.
pub spec fn Grouper.is_up_to_date(self, horizon: Int) -> Bool {
  every span in @open_spans { horizon <= span.end + @trigger.window_ns }
}

pub fn Grouper.new(trigger: Trigger) -> Grouper {
  claim result.trigger == trigger and result.closed_until == 0
  claim result.seen.size == 0 and result.emitted.size == 0 and result.open_spans.size == 0

  Grouper { trigger, recent_since: -trigger.window_ns, counter: Counter(trigger) }
}

// The earliest of the pulses so far whose window is still open.
pub fn Grouper.next_opener(self) -> Pulse? {
  claim if result is some(next) {
    @seen.has(next)
      and @closed_until <= next.time + @trigger.window_ns
      and @has_closed_windows_before(next.time + @trigger.window_ns, @seen)
  } else {
    @has_closed_windows_before(end_of_time, @seen)
  }

  @recent.get(@recent.partition_point(pulse => pulse.time + @trigger.window_ns < @closed_until))
}

// Takes all the pulses between the old `closed_until` and this one, and closes the windows that end
// before it.
pub fn Grouper.advance(edit self, pulses: [Pulse], closed_until: Cutoff) {
  proved require @closed_until <= closed_until
    and every pulse in pulses { @closed_until <= pulse.time }
  proved require is_in_time_order(@seen + pulses)
  claim @trigger == old @trigger and @closed_until == closed_until
  claim @seen == old @seen + pulses and @emitted == old @emitted

  @receive(pulses)
  @close_windows(closed_until)
}

// What the events of a whole run are: its triggered windows, joined, each with all of its pulses.
pub spec fn are_events_of(events: [Event], trigger: Trigger, pulses: [Pulse]) -> Bool {
  events.map(event => event.span) == joined(triggered_windows(trigger, pulses, pulses))
    and every event in events { event.pulses == pulses_during(event.span, pulses) }
}

fn Grouper.receive(edit self, pulses: [Pulse]) {
  proved require every pulse in pulses { @closed_until <= pulse.time }
  proved require is_in_time_order(@seen + pulses)
  claim @seen == old @seen + pulses

  proof later_pulses_change_no_closed_window(@trigger, @seen, pulses, @closed_until)
  prove every event in @emitted { event.pulses == pulses_during(event.span, @seen + pulses) } by {
    later_pulses_are_outside(event.span, @seen, pulses)
  }

  @recent.extend(pulses)
  @seen = proof_only(@seen + pulses)
}

fn Grouper.close_windows(edit self, closed_until: Cutoff) {
  proved require @closed_until <= closed_until
  claim @closed_until == closed_until

  window_ns = @trigger.window_ns
  opening = Span { start: @closed_until - window_ns, end: closed_until - window_ns - 1 }
  windows = find_triggered(edit @counter, opening, @recent)

  spec closed = triggered_windows(@trigger, closed_openers(@trigger, @seen, @closed_until), @seen)
  proof recent_pulses_decide_new_windows(
    @trigger, @seen, @recent_since, @closed_until, closed_until,
  )
  for at, window in windows {
    // Joining only onto the open spans gives the same result as joining the whole run's windows.
    invariant @emitted.map(event => event.span) + @open_spans == joined(closed + windows[..at])

    proof emitted_spans_stay(
      @emitted.map(event => event.span),
      @open_spans,
      closed + windows[..at],
      window,
    )
    joining.add_window(edit @open_spans, window)
  }

  @closed_until = closed_until
}

// Decides the windows that open during this span.
fn find_triggered(edit counter: Counter, opening: Span, pulses: [Pulse]) -> List<Span> {
  proved require is_in_time_order(pulses) and opening.start <= opening.end + 1
  proved require counter.is_ready_from(opening.start, pulses)
  claim counter.is_ready_from(opening.end + 1, pulses)
  claim counter.trigger == (old counter).trigger
  claim counter.until <= max((old counter).until, opening.end + counter.trigger.window_ns + 1)
  claim result == triggered_windows(counter.trigger, pulses_during(opening, pulses), pulses)
  claim every window in result {
    any opener in pulses_during(opening, pulses) { window == counter.trigger.window(opener) }
  }

  trigger = counter.trigger
  openers = opening.select(pulses)
  var windows = List<Span>()
  for at, opener in openers {
    invariant counter.is_ready_from(openers.get(at)?.time else (opening.end + 1), pulses)

    if counter.fires(opener, pulses) { windows.push(trigger.window(opener)) }
  }

  windows
}

// Returns the events that no pulse from the horizon on could change. A span is finished once a
// window that opens at its very end would have closed.
pub fn Grouper.take_events(edit self, horizon: Cutoff) -> List<Event> {
  proved require @has_closed_windows_before(horizon, @seen)
  claim @trigger == old @trigger and @closed_until == old @closed_until and @seen == old @seen
  claim @emitted == old @emitted + result
  claim @is_up_to_date(horizon)
  claim every event in result { event.span.end + @trigger.window_ns < horizon }
  claim if horizon == end_of_time { are_events_of(@emitted, @trigger, @seen) }

  proof open_spans_are_apart(self)
  finished =
    @open_spans.find_where(span => span.end + @trigger.window_ns >= horizon) else @open_spans.size
  prove every span in @open_spans {
    pulses_during(span, @recent) == pulses_during(span, @seen)
  } by {
    older_pulses_are_outside(span, @seen, @recent_since)
  }

  events = @open_spans[..finished].map(span => Event { span, pulses: span.select(@recent) })
  @open_spans.remove_range(0, finished)
  @emitted = proof_only(@emitted + events)
  @forget_old_pulses()
  prove if horizon == end_of_time { closed_openers(@trigger, @seen, @closed_until) == @seen }
  events
}

fn Grouper.forget_old_pulses(edit self) {
  var needed_since = @closed_until - @trigger.window_ns
  for span in @open_spans { needed_since = min(needed_since, span.start) }

  // The pulses that are kept have to be moved, so wait until most can go.
  stale = @recent.partition_point(pulse => pulse.time < needed_since)
  if stale <= @recent.size / 2 { return }

  @recent.remove_range(0, stale)
  prove @recent == pulses_since(needed_since, old @recent)
  proof forgetting_twice(@seen, @recent_since, needed_since)
  @recent_since = needed_since
}
