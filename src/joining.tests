fn join_all(windows: [(Int, Int)]) -> List<(Int, Int)> {
  var spans = List<Span>()
  for (start, end) in windows { add_window(edit spans, Span { start, end }) }
  spans.map(span => (span.start, span.end))
}

test "a chain of overlapping windows becomes one span" {
  expect join_all([(0, 10), (8, 18), (16, 26), (40, 50)]) == [(0, 26), (40, 50)]
}

test "windows that share an end are joined, and ones a nanosecond apart aren't" {
  expect join_all([(0, 10), (10, 20)]) == [(0, 20)]
  expect join_all([(0, 10), (11, 21)]) == [(0, 10), (11, 21)]
}

test "a window inside a span doesn't shorten it" { expect join_all([(0, 10), (2, 4)]) == [(0, 10)] }
