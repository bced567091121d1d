const active = SpotActivity {
  count: 12.0,
  lifetime: 8.0,
  radius: Range { low: 1.0, high: 9.0 },
  latitude: Range { low: 10.0, high: 40.0 },
}

test "a spot grows to its peak and then decays" {
  spot = Spot {
    life: Interval { start: 0.0, end: 10.0 },
    peak_time: 2.0,
    latitude: 0.0,
    longitude: 0.0,
    radius: 5.0,
  }

  expect [-1.0, 0.0, 1.0, 2.0, 6.0, 10.0].map(time => spot.growth(time))
    == [0.0, 0.0, 0.5, 1.0, 0.5, 0.0]

  // A peak may be at either end of the life.
  expect Spot { ..spot, peak_time: 0.0 }.growth(0.0) == 1.0
  expect Spot { ..spot, peak_time: 10.0 }.growth(5.0) == 0.5
}

test "spots are as many, as large and as placed as was asked" {
  spots = active.spots_during(7, Interval { start: -2000.0, end: 2000.0 })
  count = F64(spots.size)

  // There are about 6,000, and each margin is some four standard errors.
  expect (spots.sum(spot => spot.life.length()) / 4000.0).is_near(12.0, 0.7)
  expect (F64(spots.count(spot => spot.radius < 3.0)) / count).is_near(0.5, 0.026)
  expect (F64(spots.count(spot => spot.latitude < 0.0)) / count).is_near(0.5, 0.026)
  expect (F64(spots.count(spot => spot.longitude.abs() < 90.0)) / count).is_near(0.5, 0.026)
  expect spots.all(spot => 1.0 <= spot.radius <= 9.0 and 10.0 <= spot.latitude.abs() <= 40.0)
  expect spots.all(spot => 4.0 <= spot.life.length() <= 12.0)
  expect (F64(spots.count(spot => spot.life.length() < 6.0)) / count).is_near(0.25, 0.023)
  expect spots.all(
    spot => (spot.peak_time - spot.life.start).is_near(spot.life.length() / 5.0, 1e-9)
  )
}

test "spots are spread evenly over their belts' area" {
  anywhere = SpotActivity { ..active, latitude: Range { low: 0.0, high: 90.0 } }
  spots = anywhere.spots_during(7, Interval { start: -2000.0, end: 2000.0 })
  expect (F64(spots.count(spot => spot.latitude.abs() < 30.0)) / F64(spots.size)).is_near(
    0.5,
    0.026,
  )
}

test "another seed makes another star" {
  span = Interval { start: 0.0, end: 10.0 }
  others = active.spots_during(2, span)
  expect not active.spots_during(1, span).any(spot => others.has(spot))
}

type HalfDays = Int where -80 <= it <= 80

test "a short look finds the same spots as a long one" (
  seed: u64,
  start: HalfDays,
  length: HalfDays,
) {
  offset = each(0.0, 2_457_000.0)
  from = offset + F64(start) / 2.0
  short = Interval { start: from, end: from + F64(length.abs()) / 2.0 + 0.001 }
  long = active.spots_during(seed, Interval { start: offset - 100.0, end: offset + 100.0 })
  expect active.spots_during(seed, short) == long.filter(spot => spot.life.overlaps(short))
}
