import ./model/limb { LimbDarkening }
import ./model/orbit { Orbit, Planet }

const even = LimbDarkening { linear: 0.0, quadratic: 0.0 }

// It hides 1% of an evenly lit star, for 0.07 days on each side of days 1, 5, 9 and so on.
const jupiter = Planet {
  radius: 0.1,
  orbit: Orbit { period: 4.0, transit_time: 1.0, semi_major_axis: 10.0 },
}

const plain = Setup { limb: even, planets: [jupiter] }

fn exposure(start: F64, end: F64) -> Exposure { Exposure { time: Interval { start, end } } }

fn around(time: F64) -> Exposure { exposure(time - 0.001, time + 0.001) }

test "a transit is a dip, and the truth says whose" {
  seen = System(plain).observe([around(9.0), around(0.5)])
  expect seen.samples[0].time == 9.0 and seen.samples[0].flux.is_near(0.99, 1e-9)
  expect seen.truth.shares[0].map(share => share.cause) == [:crossing(2)]
  expect seen.samples[1].flux == 1.0 and seen.truth.shares[1].is_empty()
  expect seen.truth.crossings.map(crossing => (crossing.number, crossing.is_observed))
    == [(0, false), (1, false), (2, true)]
}

test "a planet behind the star hides nothing" {
  seen = System(plain).observe([around(3.0), exposure(1.1, 4.9)])
  expect seen.samples.all(sample => sample.flux == 1.0) and seen.truth.crossings.is_empty()
}

test "a patch hidden by two planets is darkened only once" {
  outer = Planet {
    radius: 0.05,
    orbit: Orbit { ..jupiter.orbit, period: 8.0, semi_major_axis: 16.0 },
  }

  seen = System(Setup { ..plain, planets: [jupiter, outer] }).observe([around(1.0)])
  expect seen.samples[0].flux.is_near(0.99, 1e-8) and seen.truth.shares[0].size == 2
}

test "an empty schedule sees nothing" {
  seen = System(plain).observe([])
  expect seen.samples.is_empty() and seen.truth.crossings.is_empty()
}

// Returns the field that's refused.
fn refusal(setup: Setup, schedule: [Exposure] = []) -> Text {
  _ = System(setup).observe(schedule) catch problem { return problem.field }
  "nothing"
}

test "an impossible planet is refused by name" {
  orbit = jupiter.orbit
  (bad, field) = each(
    (Orbit { ..orbit, period: 0.0 }, "orbit.period"),
    (Orbit { ..orbit, transit_time: F64.nan() }, "orbit.transit_time"),
    (Orbit { ..orbit, semi_major_axis: F64.infinity() }, "orbit.semi_major_axis"),
    (Orbit { ..orbit, inclination: -1.0 }, "orbit.inclination"),
    (Orbit { ..orbit, eccentricity: 1.0 }, "orbit.eccentricity"),
    (Orbit { ..orbit, periastron: 361.0 }, "orbit.periastron"),
    (Orbit { ..orbit, obliquity: F64.nan() }, "orbit.obliquity"),
    (Orbit { ..orbit, eccentricity: 0.9 }, "orbit"),
  )

  expect refusal(Setup { ..plain, planets: [jupiter, Planet { ..jupiter, orbit: bad }] })
    == "planets[1].{field}"
}

test "the disk has to dim toward its edge, and no further than black" {
  (linear, quadratic, field) = each(
    (-0.1, 0.0, "limb.linear"),
    (0.4, -0.3, "limb.quadratic"),
    (0.7, 0.4, "limb.quadratic"),
    (0.9, 0.1, "nothing"),
  )
  expect refusal(Setup { limb: LimbDarkening { linear, quadratic } }) == field
}

test "an exposure has to have a length" {
  end = each(2.0, 1.0, F64.nan(), 2e7)
  expect refusal(plain, [around(1.0), exposure(2.0, end)]) == "schedule[1].time.end"
}
