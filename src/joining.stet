// Joins windows that overlap. Two overlap if they share an instant, even just an end.
import ./timeline { Span }

pub spec fn with_window(spans: [Span], window: Span) -> [Span] {
  if spans.last() is some(last) and window.start <= last.end {
    spans[..spans.size - 1] + [Span { start: last.start, end: max(last.end, window.end) }]
  } else {
    spans + [window]
  }
}

pub spec fn joined(windows: [Span]) -> [Span] {
  last = windows.last() else return []
  with_window(joined(windows[..windows.size - 1]), last)
}

// Windows have to be added in order of their starts.
pub fn add_window(edit spans: List<Span>, window: Span) {
  claim spans == with_window(old spans, window)

  if edit spans.last() is some(last) and window.start <= last.end {
    last.end = max(last.end, window.end)
  } else {
    spans.push(window)
  }
}

pub spec fn are_in_start_order(windows: [Span]) -> Bool {
  every j, window in windows {
    window.start <= window.end and every i in 0..j { windows[i].start <= window.start }
  }
}

pub spec fn are_apart(spans: [Span]) -> Bool {
  every j, span in spans {
    span.start <= span.end and every i in 0..j { spans[i].end < span.start }
  }
}

pub proof fn joined_spans_are_apart(windows: [Span]) {
  require are_in_start_order(windows)
  claim are_apart(joined(windows))

  if windows.size > 0 { joined_spans_are_apart(windows[..windows.size - 1]) }
}

pub proof fn each_span_starts_with_a_window(windows: [Span]) {
  claim every span in joined(windows) {
    any window in windows { window.start == span.start and window.end <= span.end }
  }

  if windows.size > 0 { each_span_starts_with_a_window(windows[..windows.size - 1]) }
}

pub proof fn each_window_is_in_a_span(windows: [Span]) {
  require are_in_start_order(windows)
  claim every window in windows {
    any span in joined(windows) { span.start <= window.start and window.end <= span.end }
  }

  if windows.size > 0 {
    each_window_is_in_a_span(windows[..windows.size - 1])
    each_span_starts_with_a_window(windows[..windows.size - 1])
  }
}

pub proof fn spans_have_no_gaps(windows: [Span], time: Int) {
  claim if any span in joined(windows) { span.start <= time <= span.end } {
    any window in windows { window.start <= time <= window.end }
  }

  if windows.size > 0 { spans_have_no_gaps(windows[..windows.size - 1], time) }
}

pub proof fn later_windows_make_no_earlier_span(windows: [Span], later: [Span], span: Span) {
  require every window in later { span.end < window.end }
  claim if joined(windows + later).has(span) { joined(windows).has(span) }

  if later.size > 0 {
    later_windows_make_no_earlier_span(windows, later[..later.size - 1], span)
  }
}
