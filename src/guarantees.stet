// The rules in NOTES.md, stated for any Builder, whatever batches it was given.
import ./builder { Builder }
import ./grouper { Event, triggered_windows, windows_are_in_order }
import ./joining { joined }
import ./timeline { Pulse, Span, is_in_time_order, pulses_during }

pub proof fn no_pulse_is_in_two_events(run: Builder, first: Size, second: Size) {
  require run.is_finished(), first < second < run.emitted().size
  claim every pulse in run.emitted()[first].pulses { not run.emitted()[second].pulses.has(pulse) }

  windows_are_in_order(run.trigger(), run.merged(), run.merged())
  joining.joined_spans_are_apart(windows_of(run))

  // An event's pulses lie within its span, and the two spans share no instant.
  prove joined(windows_of(run))[first].end < joined(windows_of(run))[second].start
}

pub proof fn each_event_has_enough_neighbors(run: Builder, index: Size) {
  require run.is_finished(), index < run.emitted().size

  spec event = run.emitted()[index]
  claim any opener in event.pulses { run.trigger().has_enough_sensors(opener, event.pulses) }

  trigger = run.trigger()
  joining.each_span_starts_with_a_window(windows_of(run))
  prove event.span == joined(windows_of(run))[index]

  if run.merged().first_where(
    pulse => trigger.has_enough_sensors(pulse, run.merged())
      and is_inside(trigger.window(pulse), event.span)
  ) is some(opener) {
    narrowing(trigger.window(opener), event.span, run.merged())
  }
}

pub proof fn no_flash_is_lost_or_cut(run: Builder, opener: Pulse) {
  require run.is_finished(), run.kept.has(opener)
  require run.trigger().has_enough_sensors(opener, run.merged())
  claim any event in run.emitted() {
    every pulse in run.kept {
      if opener.time <= pulse.time <= opener.time + run.trigger().window_ns {
        event.pulses.has(pulse)
      }
    }
  }

  window = run.trigger().window(opener)
  windows_are_in_order(run.trigger(), run.merged(), run.merged())
  joining.each_window_is_in_a_span(windows_of(run))
  prove windows_of(run).has(window)
  prove any event in run.emitted() { is_inside(window, event.span) }
}

pub proof fn windows_wait_for_every_active_stream(run: Builder) {
  claim every span in run.closed_spans() {
    every stream in run.streams() {
      if stream is :reached(time) { span.end < time }
    }
  }
}

// This covers windows that didn't trigger too, since one more pulse might have made them.
pub proof fn no_stream_is_active_behind_a_closed_window(run: Builder, opener: Pulse) {
  require run.has_closed_window_of(opener)
  claim run.active_streams_have_passed(opener.time + run.trigger().window_ns)
}

// Builder.add drops the pulses from before `closed_until`. So silence alone never costs a pulse,
// even if every stream is silent.
pub proof fn only_a_closed_window_makes_a_pulse_late(run: Builder, pulse: Pulse) {
  claim (pulse.time < run.closed_until()) == any opener in run.kept {
    run.has_closed_window_of(opener) and pulse.time <= opener.time + run.trigger().window_ns
  }
}

// `run` is partway through a run, and `whole` is how that ends, once the active streams have sent
// the `later` pulses. Each event is out exactly when those streams have passed the last window that
// could join it. So it never waits for a silent stream, or for the end of the run.
pub proof fn events_wait_only_for_active_streams(
  run: Builder,
  later: [Pulse],
  whole: Builder,
  event: Event,
) {
  require whole.is_finished(), whole.trigger() == run.trigger(), whole.emitted().has(event)
  require is_permutation(whole.kept, run.kept + later)
  require every pulse in later {
    run.streams().get(pulse.sensor) is some(:reached(time)) and time <= pulse.time
  }

  spec is_due = every stream in run.streams() {
    if stream is :reached(time) { event.span.end + run.trigger().window_ns < time }
  }

  // A stream may rejoin less than a window after an event that's out. Builder.add claims that the
  // event was due when it came out.
  claim if is_due or not run.allows_rejoin() { run.emitted().has(event) == is_due }

  if is_due { builder.passed_events_are_out(run, later, whole, event) }
}

// This holds with no call of `finish`.
pub proof fn nothing_waits_once_every_stream_is_silent(run: Builder) {
  require every stream in run.streams() { stream is :silent }
  claim run.is_finished()
}

pub proof fn batching_never_changes_events(a: Builder, b: Builder) {
  require a.is_finished(), b.is_finished(), a.trigger() == b.trigger()
  require is_permutation(a.kept, b.kept)
  claim a.emitted() == b.emitted()

  permutation_sorted(a.merged(), b.merged(), (x, y) => x < y)
  prove a.emitted().map(event => event.span) == b.emitted().map(event => event.span)
}

spec fn windows_of(run: Builder) -> [Span] {
  triggered_windows(run.trigger(), run.merged(), run.merged())
}

spec fn is_inside(inner: Span, outer: Span) -> Bool {
  outer.start <= inner.start and inner.end <= outer.end
}

proof fn narrowing(inner: Span, outer: Span, pulses: [Pulse]) {
  require is_inside(inner, outer)
  claim pulses_during(inner, pulses_during(outer, pulses)) == pulses_during(inner, pulses)
}
