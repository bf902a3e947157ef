// Why the pulses that a Builder has yet to merge can't hold up an earlier event.
part of builder

pub proof fn passed_events_are_out(run: Builder, later: [Pulse], whole: Builder, event: Event) {
  require whole.is_finished(), whole.trigger() == run.trigger(), whole.emitted().has(event)
  require is_permutation(whole.kept, run.kept + later)
  require every pulse in later { not run.active_streams_have_passed(pulse.time) }
  require run.active_streams_have_passed(event.span.end + run.trigger().window_ns)
  claim run.emitted().has(event)

  closed_until = run.grouping.closed_until
  prove every pulse in later { closed_until <= pulse.time }
  unmerged = run.merging.held() + later
  prove is_permutation(whole.merged(), run.merged() + unmerged)
  merged_pulses_come_first(whole.merged(), run.merged(), unmerged, closed_until)
  grouper.passed_events_are_out(
    run.grouping,
    run.merging.horizon,
    whole.merged().filter(pulse => closed_until <= pulse.time),
    event,
  )
}

proof fn merged_pulses_come_first(
  whole: [Pulse],
  merged: [Pulse],
  rest: [Pulse],
  closed_until: Int,
) {
  require whole.sorted((a, b) => a < b), is_permutation(whole, merged + rest)
  require is_sorted_between(merged, 0, closed_until),
    every pulse in rest { closed_until <= pulse.time }

  spec sorted_rest = whole.filter(pulse => closed_until <= pulse.time)
  claim whole == merged + sorted_rest

  prove is_permutation(merged + rest, merged + sorted_rest)
  permutation_transitive(whole, merged + rest, merged + sorted_rest)
  permutation_sorted(whole, merged + sorted_rest, (a, b) => a < b)
}

proof fn merging_loses_no_pulse(
  merged: [Pulse],
  held: [Pulse],
  moved: [Pulse],
  left: [Pulse],
  kept: [Pulse],
) {
  require is_permutation(merged + held, kept), is_permutation(moved + left, held)
  claim is_permutation(merged + moved + left, kept)
}

proof fn nothing_is_held_at_the_end(merging: Merger, grouping: Grouper) {
  require grouping.closed_until == merging.closed_until
  require grouping.has_closed_windows_before(end_of_time, merging.held())
  claim merging.held().size == 0
}
