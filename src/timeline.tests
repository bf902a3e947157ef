fn selected(start: Int, end: Int, times: [Time]) -> List<Time> {
  pulses = times.map(time => Pulse { time, sensor: 0, id: 0 })
  Span { start, end }.select(pulses).map(pulse => pulse.time)
}

test "a span includes both of its ends, and every tie" {
  expect selected(2, 4, [1, 2, 2, 3, 4, 4, 5]) == [2, 2, 3, 4, 4]
  expect selected(2, 4, [1, 5]).is_empty()
  expect selected(2, 4, []).is_empty()
}
