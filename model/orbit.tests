const circular = Orbit { period: 4.0, transit_time: 1.0, semi_major_axis: 10.0 }

fn is_at(orbit: Orbit, time: F64, x: F64, y: F64, z: F64) -> Bool {
  (orbit.position(time) - vec3(x, y, z)).length() < 1e-9
}

test "an aligned planet crosses toward +x, and goes round behind" {
  expect is_at(circular, 1.0, 0.0, 0.0, 10.0)
  expect is_at(circular, 2.0, 10.0, 0.0, 0.0)
  expect is_at(circular, -1.0, 0.0, 0.0, -10.0)
}

test "inclination takes it south, and obliquity turns it counterclockwise" {
  expect is_at(Orbit { ..circular, inclination: 60.0 }, 1.0, 0.0, -5.0, 75.0.sqrt())
  expect is_at(Orbit { ..circular, obliquity: 90.0 }, 2.0, 0.0, 10.0, 0.0)
}

test "with periastron at 90, the planet is closest as it crosses" {
  eccentric = Orbit { ..circular, eccentricity: 0.5, periastron: 90.0 }
  expect is_at(eccentric, 1.0, 0.0, 0.0, 5.0)
  expect is_at(eccentric, 3.0, 0.0, 0.0, -15.0)
}

test "Kepler's equation is solved up to the highest eccentricity" {
  e = each(0.0, 0.3, 0.9, 0.99)
  for step in -2000..=2000 {
    mean = pi * (F64(step) / 2000.0).powi(3)
    angle = eccentric_anomaly(mean, e)
    expect (angle - e * angle.sin()).is_near(mean, 1e-14)
  }
}

test "a planet behind the star has no silhouette" {
  planet = Planet { radius: 0.1, orbit: circular }
  expect planet.silhouette(1.0) is not none
  expect planet.silhouette(3.0) is none
}

test "a circular orbit's crossing lasts as long as the textbook says" {
  impact = each(0.0, 0.5, 1.09)
  tilt = (impact / 10.0).acos()
  planet = Planet { radius: 0.1, orbit: Orbit { ..circular, inclination: tilt.to_degrees() } }
  duration = 4.0 / pi * ((1.21 - impact * impact).sqrt() / 10.0 / tilt.sin()).asin()

  contacts = planet.contacts() else panic("it crosses")
  expect contacts.start.is_near(-duration / 2.0, 1e-12)
    and contacts.end.is_near(duration / 2.0, 1e-12)
}

test "a tilted orbit misses the star" {
  inclination = each(0.0, 83.0, 97.0, 180.0)
  expect Planet { radius: 0.1, orbit: Orbit { ..circular, inclination } }.contacts() is none
}

test "an eccentric orbit can graze the star and miss it at conjunction" {
  orbit = Orbit { ..circular, semi_major_axis: 6.0, eccentricity: 0.8, inclination: 58.0 }
  contacts = Planet { radius: 0.1, orbit }.contacts() else panic("it grazes")
  expect contacts.start < contacts.end < 0.0
}

type Percent = Int where 0 <= it <= 99
type Degrees = Int where 0 <= it <= 360

test "the contacts hold every time that a scan finds the planet on the star" (
  eccentricity: Percent,
  clearance: Percent,
  inclination: Degrees,
  periastron: Degrees,
) {
  e = F64(eccentricity) / 100.0
  semi_major_axis = (1.11 + F64(clearance) / 50.0) / (1.0 - e)
  orbit = Orbit {
    ..circular,
    semi_major_axis,
    eccentricity: e,
    inclination: F64(inclination) / 2.0,
    periastron: F64(periastron),
  }

  planet = Planet { radius: 0.1, orbit }
  contacts = planet.contacts()

  // The scan is finest near conjunction, where an eccentric orbit may be very quick.
  for step in -300..300 {
    offset = 2.0 * (F64(step) / 300.0).powi(3)
    is_on_star = planet.silhouette(1.0 + offset) is some(body) and body.distance_to(0.0, 0.0) < 1.1
    expect is_on_star
      == (contacts is some(times) and [-4.0, 0.0, 4.0].any(shift => times.has(offset + shift)))
  }
}

test "swapped with its planet, the star is always opposite" (
  eccentricity: Percent,
  periastron: Degrees,
  time: Percent,
) {
  orbit = Orbit {
    ..circular,
    eccentricity: F64(eccentricity) / 100.0,
    periastron: F64(periastron),
    inclination: 80.0,
    obliquity: 25.0,
  }

  swapped = Planet { radius: 0.5, orbit }.swapped_with_star()
  place = orbit.position(F64(time) / 10.0)
  expect is_at(swapped.orbit, F64(time) / 10.0, -2.0 * place.x, -2.0 * place.y, -2.0 * place.z)
  expect swapped.radius == 2.0 and 1.0 < swapped.orbit.transit_time < 5.0
}
