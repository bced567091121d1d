import ./orbit { Orbit }

// Each crossing lasts from 0.07 days before conjunction to 0.07 after.
const planet = Planet {
  radius: 0.1,
  orbit: Orbit { period: 4.0, transit_time: 1.0, semi_major_axis: 10.0 },
}

fn during(start: F64, end: F64) -> List<Crossing> {
  crossings_during(planet, :transit(0), Interval { start, end })
}

test "crossings are numbered from the transit time, in both directions" {
  expect during(-8.0, 10.0).map(crossing => crossing.number) == [-2, -1, 0, 1, 2]
  expect during(4_000_000.0, 4_000_004.0).map(crossing => crossing.number) == [1_000_000]
}

test "a crossing is listed whole, even if the span has only part of it" {
  expect during(1.06, 4.94).map(crossing => crossing.number) == [0, 1]
  expect during(1.06, 1.061)[0].time == during(0.0, 2.0)[0].time
  expect during(1.08, 4.92).is_empty()
}

test "an exposure that only touches a crossing doesn't observe it" {
  crossings = during(0.0, 2.0)
  time = crossings[0].time
  before = Interval { start: 0.0, end: time.start }
  after = Interval { start: time.end, end: 2.0 }

  expect not mark_observed(crossings, [after, before])[0].is_observed
  expect mark_observed(crossings, [
    Interval { ..before, end: time.start.nextafter(9.0) },
  ])[0].is_observed
  expect mark_observed(crossings, [
    Interval { ..after, start: time.end.nextafter(0.0) },
  ])[0].is_observed
}

test "a crossing in a gap isn't observed, and one inside a long exposure is" {
  exposures = [Interval { start: 8.0, end: 10.0 }, Interval { start: 1.0, end: 1.001 }]
  marked = mark_observed(during(0.0, 10.0), exposures)
  expect marked.map(crossing => crossing.is_observed) == [true, false, true]
}
