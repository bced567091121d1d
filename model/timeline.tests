type Day = Int where 0 <= it <= 12

test "it finds what a plain search does" (events: List<(Day, Day)>, from: Day, to: Day) {
  timeline = Timeline(events.map(((start, end)) => Interval { start: F64(start), end: F64(end) }))

  var expected = List<Int>()
  for at, (start, end) in events {
    if start < to and from < end { expected.push(at) }
  }

  expect timeline.overlapping(Interval { start: F64(from), end: F64(to) }) == expected
}
