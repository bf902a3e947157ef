// Why a Grouper can decide each window from the few pulses that it holds.
part of grouper

proof fn later_pulses_are_outside(span: Span, pulses: [Pulse], later: [Pulse]) {
  require every pulse in later { span.end < pulse.time }
  claim pulses_during(span, pulses + later) == pulses_during(span, pulses)
}

proof fn older_pulses_are_outside(span: Span, pulses: [Pulse], since: Int) {
  require since <= span.start
  claim pulses_during(span, pulses_since(since, pulses)) == pulses_during(span, pulses)
}

proof fn only_pulses_in_windows_count(trigger: Trigger, openers: [Pulse], a: [Pulse], b: [Pulse]) {
  require every opener in openers {
    pulses_during(trigger.window(opener), a) == pulses_during(trigger.window(opener), b)
  }

  claim triggered_windows(trigger, openers, a) == triggered_windows(trigger, openers, b)

  filter_same(
    openers,
    opener => trigger.has_enough_sensors(opener, a),
    opener => trigger.has_enough_sensors(opener, b),
  )
}

proof fn later_pulses_change_no_closed_window(
  trigger: Trigger,
  seen: [Pulse],
  later: [Pulse],
  closed_until: Int,
) {
  require every pulse in later { closed_until <= pulse.time }
  claim triggered_windows(
    trigger,
    closed_openers(trigger, seen + later, closed_until),
    seen + later,
  ) == triggered_windows(trigger, closed_openers(trigger, seen, closed_until), seen)

  openers = closed_openers(trigger, seen, closed_until)

  only_pulses_in_windows_count(trigger, openers, seen + later, seen)
}

proof fn recent_pulses_decide_new_windows(
  trigger: Trigger,
  seen: [Pulse],
  since: Int,
  was_closed_until: Cutoff,
  closed_until: Cutoff,
) {
  require is_in_time_order(seen),
    since <= was_closed_until - trigger.window_ns,
    was_closed_until <= closed_until

  spec recent = pulses_since(since, seen)
  spec opened = Span {
    start: was_closed_until - trigger.window_ns,
    end: closed_until - trigger.window_ns - 1,
  }

  claim triggered_windows(trigger, closed_openers(trigger, seen, closed_until), seen)
    == triggered_windows(trigger, closed_openers(trigger, seen, was_closed_until), seen)
      + triggered_windows(trigger, pulses_during(opened, recent), recent)

  openers = pulses_during(opened, seen)
  older_pulses_are_outside(opened, seen, since)
  openers_close_in_order(trigger, seen, was_closed_until, closed_until)

  only_pulses_in_windows_count(trigger, openers, recent, seen)
}

proof fn openers_close_in_order(
  trigger: Trigger,
  seen: [Pulse],
  was_closed_until: Cutoff,
  closed_until: Cutoff,
) {
  require is_in_time_order(seen), was_closed_until <= closed_until

  spec opened = Span {
    start: was_closed_until - trigger.window_ns,
    end: closed_until - trigger.window_ns - 1,
  }

  claim closed_openers(trigger, seen, closed_until)
    == closed_openers(trigger, seen, was_closed_until) + pulses_during(opened, seen)

  if seen.size > 0 {
    openers_close_in_order(trigger, seen[..seen.size - 1], was_closed_until, closed_until)
  }
}

proof fn emitted_spans_stay(emitted: [Span], open: [Span], windows: [Span], window: Span) {
  require emitted + open == joined(windows), every span in emitted { span.end < window.start }
  claim emitted + with_window(open, window) == joined(windows + [window])
}

proof fn forgetting_twice(pulses: [Pulse], first: Int, second: Int) {
  require first <= second
  claim pulses_since(second, pulses_since(first, pulses)) == pulses_since(second, pulses)
}

pub proof fn windows_are_in_order(trigger: Trigger, openers: [Pulse], pulses: [Pulse]) {
  require is_in_time_order(openers)
  claim are_in_start_order(triggered_windows(trigger, openers, pulses))
}

proof fn open_spans_are_apart(grouping: Grouper) {
  claim are_apart(grouping.open_spans)

  openers = closed_openers(grouping.trigger, grouping.seen, grouping.closed_until)
  windows_are_in_order(grouping.trigger, openers, grouping.seen)
  joining.joined_spans_are_apart(triggered_windows(grouping.trigger, openers, grouping.seen))
}

// An event of the whole run is out once the streams are more than a window past its end.
pub proof fn passed_events_are_out(grouping: Grouper, horizon: Int, later: [Pulse], event: Event) {
  spec trigger = grouping.trigger
  spec pulses = grouping.seen + later

  require grouping.is_up_to_date(horizon), grouping.has_closed_windows_before(horizon, pulses)
  require every pulse in later { grouping.closed_until <= pulse.time }
  require joined(triggered_windows(trigger, pulses, pulses)).has(event.span)
  require is_in_time_order(pulses), event.pulses == pulses_during(event.span, pulses)
  require event.span.end + trigger.window_ns < horizon

  claim grouping.emitted.has(event)

  closed_until = grouping.closed_until
  closed = triggered_windows(trigger, closed_openers(trigger, pulses, closed_until), pulses)
  open = triggered_windows(trigger, pulses_since(closed_until - trigger.window_ns, pulses), pulses)
  closed_openers_come_first(trigger, pulses, closed_until)
  prove triggered_windows(trigger, pulses, pulses) == closed + open
  joining.later_windows_make_no_earlier_span(closed, open, event.span)
  later_pulses_change_no_closed_window(trigger, grouping.seen, later, closed_until)
  later_pulses_are_outside(event.span, grouping.seen, later)
}

proof fn closed_openers_come_first(trigger: Trigger, pulses: [Pulse], closed_until: Int) {
  require is_in_time_order(pulses)
  claim pulses
    == closed_openers(trigger, pulses, closed_until)
      + pulses_since(closed_until - trigger.window_ns, pulses)

  if pulses.size > 0 {
    closed_openers_come_first(trigger, pulses[..pulses.size - 1], closed_until)
  }
}
