type Day = Int where 0 <= it <= 12

test "it finds what a plain search does" (events: List<(Day, Day)>, from: Day, to: Day) {
  timeline = Timeline(events.map(((start, end)) => Interval { start: F64(start), end: F64(end) }))

  var expected = List<Int>()
  for at, (start, end) in events {
    if start < to and from < end { expected.push(at) }
  }

  expect timeline.overlapping(Interval { start: F64(from), end: F64(to) }) == expected
}

test "an event that outlives many others is found for all of its life" {
  long = each(0, 1, 63, 64, 65, 200)
  events = List.filled_by(300, at => Interval {
    start: F64(at),
    end: if at == long { 250.0 } else { F64(at + 1) },
  })

  timeline = Timeline(events)
  for day in 0..300 {
    expected: List<Int> = if long < day < 250 { [long, day] } else { [day] }
    expect timeline.overlapping(Interval { start: F64(day), end: F64(day + 1) }) == expected
  }
}
