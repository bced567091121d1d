const turning = Rotation { period: 10.0 }

const active = FlareActivity {
  per_day: 4.0,
  amplitude: Range { low: 0.001, high: 1.0 },
  width: 0.01,
}

fn spot_at(latitude: F64, radius: F64) -> Spot {
  Spot {
    life: Interval { start: -1e6, end: 1e6 },
    peak_time: 0.0,
    latitude,
    longitude: 0.0,
    radius,
  }
}

fn during(seed: u64, start: F64, end: F64, spots: [Spot]) -> List<Flare> {
  active.eruptions_during(seed, Interval { start, end }).map(each => each.flare(spots, turning))
}

test "a flare rises fast and fades slowly, and is above half its height for about 0.9 widths" {
  flare = Flare { peak_time: 0.0, width: 2.0, amplitude: 3.0, latitude: 0.0, longitude: 0.0 }
  expect 0.0 < flare.brightness(-2.0) < 0.02 and 0.0 < flare.brightness(80.0) < 2e-5
  expect flare.brightness(0.0).is_near(3.0, 0.03)
  expect flare.brightness(-0.55).is_near(1.5, 0.03) and flare.brightness(1.25).is_near(1.5, 0.03)
}

test "flares come at their rate, and bright ones are rarer and wider" {
  flares = during(3, 0.0, 1000.0, [])

  // Each margin is some four standard errors.
  expect F64(flares.size).is_near(4000.0, 250.0)
  expect F64(flares.count(flare => flare.amplitude > 0.002)).is_near(2000.0, 180.0)
  expect F64(flares.count(flare => flare.amplitude > 0.008)).is_near(500.0, 90.0)
  expect flares.all(flare => (flare.width > 0.02) == (flare.amplitude > 0.008))
  expect F64(flares.count(flare => flare.latitude.abs() < 30.0)).is_near(2000.0, 180.0)
  expect F64(flares.count(flare => flare.latitude < 0.0)).is_near(2000.0, 180.0)
  expect F64(flares.count(flare => flare.longitude.abs() < 90.0)).is_near(2000.0, 180.0)
}

test "flares erupt from spots, and more often from large ones" {
  flares = during(3, 0.0, 1000.0, [spot_at(20.0, 3.0), spot_at(-40.0, 6.0)])
  expect flares.all(flare => flare.latitude == 20.0 or flare.latitude == -40.0)
  expect flares.all(
    flare => (flare.longitude - 36.0 * flare.peak_time).to_radians().cos() > 1.0 - 1e-12
  )
  expect F64(flares.count(flare => flare.latitude == 20.0)).is_near(800.0, 110.0)
}

test "a spot flares by the area that it has just then" {
  grown = spot_at(20.0, 3.0)
  quarter_grown = Spot {
    ..spot_at(-40.0, 6.0),
    life: Interval { start: -1e6, end: 4e6 },
    peak_time: 3e6,
  }

  flares = during(3, 0.0, 1000.0, [grown, quarter_grown])
  expect F64(flares.count(flare => flare.latitude == 20.0)).is_near(2000.0, 180.0)
}

test "another seed makes other flares" {
  others = during(2, 0.0, 10.0, []).map(flare => flare.peak_time)
  expect not during(1, 0.0, 10.0, []).any(flare => others.has(flare.peak_time))
}

test "a short look finds the same flares as a long one" (seed: u64, eighths: i8) {
  short = Interval { start: F64(eighths) / 8.0, end: F64(eighths) / 8.0 + 0.125 }
  spots = [spot_at(20.0, 3.0), spot_at(-40.0, 6.0)]
  long = during(seed, -30.0, 30.0, spots)
  expect during(seed, short.start, short.end, spots)
    == long.filter(flare => flare.time().overlaps(short))
}
