import ./model/chance { Range }
import ./model/face { Star }
import ./model/flares { FlareActivity }
import ./model/granulation { Granulation }
import ./model/helpers { even_limb, even_star }
import ./model/limb { LimbDarkening }
import ./model/neighbor { Companion, Neighbor }
import ./model/orbit { Orbit, Planet }
import ./model/pulsation { Pulsation }
import ./model/rotation { Rotation }
import ./model/spots { SpotActivity }
import ./tests/systems { around, exposure }

// Its spots keep a quarter of their light.
const gray_spotted = Star { ..even_star, spot_contrast: 0.25 }

// It hides 1% of an evenly lit star, for 0.07 days on each side of days 1, 5, 9 and so on.
const jupiter = Planet {
  radius: 0.1,
  orbit: Orbit { period: 4.0, transit_time: 1.0, semi_major_axis: 10.0 },
}

const plain = Setup { star: gray_spotted, planets: [jupiter] }

test "a transit is a dip, and the truth says whose" {
  seen = System(plain).observe([around(9.0), around(0.5)])
  expect seen.samples[0].time == 9.0 and seen.samples[0].flux.is_near(0.99, 1e-9)
  expect seen.truth.shares[0].map(share => share.cause) == [:crossing(2)]
  expect seen.samples[1].flux == 1.0 and seen.truth.shares[1].is_empty()
  expect seen.truth.crossings.map(crossing => (crossing.number, crossing.is_observed))
    == [(0, false), (1, false), (2, true)]
}

test "a planet behind the star hides nothing" {
  seen = System(plain).observe([around(3.0), exposure(1.1, 4.9)])
  expect seen.samples.all(sample => sample.flux == 1.0) and seen.truth.crossings.is_empty()
}

test "a patch hidden by two planets is darkened only once" {
  outer = Planet {
    radius: 0.05,
    orbit: Orbit { ..jupiter.orbit, period: 8.0, semi_major_axis: 16.0 },
  }

  seen = System(Setup { ..plain, planets: [jupiter, outer] }).observe([around(1.0)])
  expect seen.samples[0].flux.is_near(0.99, 1e-8) and seen.truth.shares[0].size == 2
}

// It faces the observer on day 1, and hardly changes for weeks.
const steady_spot = Spot {
  life: Interval { start: -1e6, end: 1e6 },
  peak_time: 1.0,
  latitude: 0.0,
  longitude: 0.0,
  radius: 10.0,
}

test "a spot dims the star once a turn, and makes a bump in a transit" {
  seen = System(Setup { ..plain, placed_spots: [steady_spot] })
    .observe([around(1.0), around(6.0), around(11.0)])
  spot_loss = 0.75 * 10.0.to_radians().sin().powi(2)

  expect seen.truth.shares[0].map(share => share.cause) == [:spot(0), :crossing(0)]
  expect seen.samples[0].flux.is_near(1.0 - spot_loss - 0.25 * 0.01, 1e-8)
  expect seen.samples[1].flux == 1.0
  expect seen.samples[2].flux.is_near(1.0 - spot_loss, 1e-6)
}

test "where spots overlap, the oldest is charged, whichever peaks first or is placed first" {
  older = Spot { ..steady_spot, peak_time: 1.0001, radius: 5.0 }
  younger = Spot { ..steady_spot, life: Interval { start: -9e5, end: 2e5 } }
  placed_spots = if each(true, false) { [older, younger] } else { [younger, older] }
  seen = System(Setup { star: gray_spotted, placed_spots }).observe([around(1.0)])
  (inner, outer) = (5.0.to_radians().sin().powi(2), 10.0.to_radians().sin().powi(2))

  expect seen.truth.spots == [older, younger]
  expect seen.truth.shares[0].map(share => share.cause) == [:spot(0), :spot(1)]
  expect seen.truth.shares[0][0].change.is_near(-0.75 * inner, 1e-8)
  expect seen.truth.shares[0][1].change.is_near(-0.75 * (outer - inner), 1e-8)
}

test "a spot whose whole life is inside an exposure still dims it" {
  brief = Spot { ..steady_spot, life: Interval { start: 0.9999, end: 1.0003 }, radius: 1.0 }
  seen = System(Setup { star: gray_spotted, placed_spots: [brief] }).observe([exposure(0.0, 2.0)])
  expect (1.0 - seen.samples[0].flux).is_near(
    0.75 * 1.0.to_radians().sin().powi(2) * 0.0002 / 2.0,
    1e-11,
  )
}

test "a spot that vanishes in an instant during a total eclipse is darkened only once" {
  date = 2_457_000.0
  fleeting = Spot {
    life: Interval { start: date - 1.0, end: date + 4e-9 },
    peak_time: date,
    latitude: 0.0,
    longitude: 60.0,
    radius: 45.0,
  }

  giant = Planet {
    radius: 2.0,
    orbit: Orbit { period: 1.0, transit_time: date, semi_major_axis: 1e6 },
  }

  seen = System(Setup { star: gray_spotted, placed_spots: [fleeting], planets: [giant] })
    .observe([exposure(date, date + 4e-9)])
  expect seen.samples[0].flux.is_near(0.0, 1e-7)
}

const brief_flare = Flare {
  peak_time: 2.0,
  width: 0.001,
  amplitude: 0.5,
  latitude: 0.0,
  longitude: 0.0,
}

test "a flare brightens the exposures that it overlaps" {
  seen = System(Setup { ..plain, placed_flares: [brief_flare] })
    .observe([around(1.9), exposure(1.95, 2.05)])
  expect seen.truth.flares == [brief_flare] and seen.samples[0].flux == 1.0
  expect seen.truth.shares[1].map(share => share.cause) == [:flare(0)]
  expect seen.samples[1].flux.is_near(1.0 + 0.5 * 0.001 * 1.827 / 0.1, 1e-5)
}

test "a flare is above half its height for 0.913 widths" {
  star = Star { ..gray_spotted, rotation: Rotation { period: 1e7 } }
  flare = Flare { ..brief_flare, peak_time: 0.0, width: 1.0, amplitude: 1.0 }
  schedule = [-0.272, -0.27, 0.641, 0.643].map(day => exposure(day - 1e-6, day + 1e-6))
  seen = System(Setup { star, placed_flares: [flare] }).observe(schedule)
  expect seen.samples.map(sample => sample.flux > 1.5) == [false, true, true, false]
}

// It's over before a planet that's at the star's center at its peak has moved off it.
fn flash(peak_time: F64, latitude: F64) -> Flare {
  Flare { ..brief_flare, peak_time, latitude, width: 1e-4 }
}

test "a flare doesn't shine through a planet" {
  date = each(1.0, 2_457_001.0)
  seen = System(Setup { ..plain, placed_flares: [flash(date, 0.0)] }).observe([around(date)])
  expect seen.truth.flares.size == 1
  expect seen.truth.shares[0].map(share => share.cause) == [:crossing(0)]
}

test "a planet hides nothing of a flare that it's beside or behind" {
  flare = each(flash(1.0, 7.0), flash(3.0, 0.0))
  schedule = [around(flare.peak_time)]
  alone =
    System(Setup { star: gray_spotted, placed_flares: [flare] }).observe(schedule).truth.shares[0]
  shares = System(Setup { ..plain, placed_flares: [flare] }).observe(schedule).truth.shares[0]

  share = shares.first_where(share => share.cause is :flare(0)) else panic("the flare is seen")
  expect share.change > 0.04 and share.change.is_near(alone[0].change, 1e-8)
}

test "a neighbor's light makes every dip and flare shallower" {
  setup = Setup { ..plain, placed_spots: [steady_spot], placed_flares: [brief_flare] }
  schedule = [around(each(1.0, 2.0, 6.0, 11.0))]
  alone = System(setup).observe(schedule).samples[0].flux
  blended = System(Setup { ..setup, neighbor: Neighbor { brightness: 3.0 } }).observe(schedule)
  expect blended.samples[0].flux.is_near((alone + 3.0) / 4.0, 1e-15)
}

const companion = Companion {
  brightness: 0.002,
  limb: even_limb,
  body: Planet { ..jupiter, radius: 0.5 },
}

const binary = Neighbor { brightness: 0.04, companion }

test "a faint eclipsing binary looks like a planet, but for its secondary eclipse" {
  seen = System(Setup { star: gray_spotted, neighbor: binary })
    .observe([around(1.0), around(2.0), around(3.0)])
  expect seen.samples[0].flux.is_near(1.0 - 0.25 * 0.04 / 1.042, 1e-10)
  expect seen.samples[1].flux == 1.0
  expect seen.samples[2].flux.is_near(1.0 - 0.002 / 1.042, 1e-10)
  expect seen.truth.crossings.map(crossing => (crossing.kind, crossing.number))
    == [(:primary_eclipse, 0), (:secondary_eclipse, 0)]
  expect seen.truth.shares[2].map(share => share.cause) == [:crossing(1)]
}

// Returns the part of a star's light that's within half its radius, under a linear darkening law.
fn central_light(linear: F64) -> F64 {
  mu = 0.75.sqrt()
  ((1.0 - linear) * (1.0 - mu.powi(2)) / 2.0 + linear * (1.0 - mu.powi(3)) / 3.0)
    / ((1.0 - linear) / 2.0 + linear / 3.0)
}

test "an eclipse goes by the limb darkening of the star that's eclipsed" {
  // In each case, the star in front is half the size of the one behind.
  (radius, time, lost) =
    each((0.5, 1.0, 0.04 * central_light(0.3)), (2.0, 3.0, 0.002 * central_light(0.9)))

  neighbor = Neighbor {
    ..binary,
    limb: LimbDarkening { linear: 0.3, quadratic: 0.0 },
    companion: Companion {
      ..companion,
      limb: LimbDarkening { linear: 0.9, quadratic: 0.0 },
      body: Planet { ..jupiter, radius },
    },
  }

  seen =
    System(Setup { star: gray_spotted, neighbor }).observe([exposure(time - 1e-6, time + 1e-6)])
  expect seen.samples[0].flux.is_near(1.0 - lost / 1.042, 1e-10)
}

test "the neighbor's eclipse hides nothing of the star's flare" {
  setup = Setup { star: gray_spotted, placed_flares: [flash(1.0, 0.0)], neighbor: binary }
  seen = System(setup).observe([around(1.0)])
  expect seen.truth.shares[0].map(share => share.cause) == [:crossing(0), :flare(0)]
}

test "a neighbor's planet has no secondary eclipse" {
  neighbor = Neighbor { ..binary, companion: Companion { ..companion, brightness: 0.0 } }
  seen = System(Setup { star: gray_spotted, neighbor }).observe([around(3.0)])
  expect seen.samples[0].flux == 1.0 and seen.truth.crossings.is_empty()
}

test "no cause is too faint for the truth" {
  neighbor = Neighbor { brightness: 1e-20, companion: Companion { ..companion, brightness: 0.0 } }
  shares = System(Setup { star: gray_spotted, neighbor }).observe([around(1.0)]).truth.shares[0]
  expect shares.size == 1 and shares[0].change.is_near(-0.25e-20, 1e-28)
}

test "a transit and an eclipse at once are on different stars, so both count in full" {
  seen = System(Setup { ..plain, neighbor: binary }).observe([around(1.0)])
  expect seen.samples[0].flux.is_near(1.0 - (0.01 + 0.25 * 0.04) / 1.042, 1e-10)
}

test "noise is a cause of its own, and its seed changes nothing else" {
  schedule = [Exposure { ..around(1.0), noise: 0.001 }]
  (one, other) = (System(plain).observe(schedule, 1), System(plain).observe(schedule, 2))
  expect one.truth.shares[0].map(share => share.cause) == [:crossing(0), :noise]
  expect one.truth.shares[0][0] == other.truth.shares[0][0]
  expect one.samples[0].flux != other.samples[0].flux
  expect refusal(plain, [Exposure { ..around(1.0), noise: -0.001 }]) == "schedule[0].noise"
}

test "noise differs from star to star, and a neighbor doesn't dilute it" {
  schedule = [Exposure { ..around(2.0), noise: 0.001 }]
  flux = System(plain).observe(schedule).samples[0].flux
  expect System(Setup { ..plain, seed: 1 }).observe(schedule).samples[0].flux != flux
  expect System(Setup { ..plain, neighbor: binary }).observe(schedule).samples[0].flux == flux
}

test "an impossible photon noise is refused by name" {
  bad = Exposure { ..around(2.0), photon_noise: each(-0.001, 1001.0, F64.nan(), F64.infinity()) }
  expect refusal(plain, [Exposure { ..around(1.0), photon_noise: 1000.0 }]) == "nothing"
  expect System(plain).observe([around(1.0), bad]) fails Problem {
    field: "schedule[1].photon_noise",
    reason: "must be from 0 to 1000, but is {bad.photon_noise}",
  }
}

test "an empty schedule sees nothing" {
  seen = System(plain).observe([])
  expect seen.samples.is_empty() and seen.truth.crossings.is_empty()
}

// Returns the field that's refused.
fn refusal(setup: Setup, schedule: [Exposure] = []) -> Text {
  _ = System(setup).observe(schedule) catch problem { return problem.field }
  "nothing"
}

test "an impossible planet is refused by name" {
  orbit = jupiter.orbit
  (bad, field) = each(
    (Orbit { ..orbit, period: 0.0 }, "orbit.period"),
    (Orbit { ..orbit, transit_time: F64.nan() }, "orbit.transit_time"),
    (Orbit { ..orbit, semi_major_axis: F64.infinity() }, "orbit.semi_major_axis"),
    (Orbit { ..orbit, inclination: -1.0 }, "orbit.inclination"),
    (Orbit { ..orbit, eccentricity: 1.0 }, "orbit.eccentricity"),
    (Orbit { ..orbit, periastron: 361.0 }, "orbit.periastron"),
    (Orbit { ..orbit, obliquity: F64.nan() }, "orbit.obliquity"),
    (Orbit { ..orbit, eccentricity: 0.9 }, "orbit"),
  )

  expect refusal(Setup { ..plain, planets: [jupiter, Planet { ..jupiter, orbit: bad }] })
    == "planets[1].{field}"
}

test "an impossible star is refused by name" {
  (star, field) = each(
    (Star { ..gray_spotted, rotation: Rotation { period: 0.0 } }, "rotation.period"),
    (Star { ..gray_spotted, rotation: Rotation { period: F64.nan() } }, "rotation.period"),
    (
      Star { ..gray_spotted, rotation: Rotation { period: 1.0, inclination: 181.0 } },
      "rotation.inclination",
    ),
    (Star { ..gray_spotted, rotation: Rotation { period: 1.0, shear: 1.1 } }, "rotation.shear"),
    (Star { ..gray_spotted, spot_contrast: -0.1 }, "spot_contrast"),
    (Star { ..gray_spotted, spot_contrast: 1.1 }, "spot_contrast"),
  )

  expect refusal(Setup { star }) == "star.{field}"
}

test "the disk has to dim toward its edge, and no further than black" {
  (linear, quadratic, field) = each(
    (-0.1, 0.0, "star.limb.linear"),
    (0.4, -0.3, "star.limb.quadratic"),
    (0.7, 0.4, "star.limb.quadratic"),
    (0.9, 0.1, "nothing"),
  )
  expect refusal(Setup { star: Star { ..gray_spotted, limb: LimbDarkening { linear, quadratic } } })
    == field
}

fn with_limb(linear: F64, quadratic: F64) -> Setup {
  Setup { star: Star { ..gray_spotted, limb: LimbDarkening { linear, quadratic } } }
}

test "a limit that's worked out from the input is written without rounding dust" {
  (quadratic, text) = each((0.5, "0.5"), (0.2000001, "0.2000001"))
  expect System(with_limb(0.8, quadratic)) fails Problem {
    field: "star.limb.quadratic",
    reason: "must be from -0.4 to 0.2, but is {text}",
  }

  expect refusal(with_limb(0.8, 0.2)) == "nothing"
}

test "an exposure has to have a length" {
  end = each(2.0, 1.0, F64.nan(), 2e7)
  expect refusal(plain, [around(1.0), exposure(2.0, end)]) == "schedule[1].time.end"
}

test "an impossible spot is refused by name" {
  (bad, field) = each(
    (Spot { ..steady_spot, life: Interval { start: 1.0, end: 1.0 } }, "life.end"),
    (Spot { ..steady_spot, peak_time: 2e6 }, "peak_time"),
    (Spot { ..steady_spot, latitude: 91.0 }, "latitude"),
    (Spot { ..steady_spot, longitude: F64.nan() }, "longitude"),
    (Spot { ..steady_spot, radius: 0.0 }, "radius"),
  )

  expect refusal(Setup { ..plain, placed_spots: [bad] }) == "placed_spots[0].{field}"
}

const spotty = SpotActivity {
  count: 6.0,
  lifetime: 5.0,
  radius: Range { low: 3.0, high: 15.0 },
  latitude: Range { low: 0.0, high: 30.0 },
}

test "impossible spot activity is refused by name" {
  (bad, field) = each(
    (SpotActivity { ..spotty, count: -1.0 }, "count"),
    (SpotActivity { ..spotty, lifetime: 0.0 }, "lifetime"),
    (SpotActivity { ..spotty, radius: Range { low: 5.0, high: 4.0 } }, "radius.high"),
    (SpotActivity { ..spotty, latitude: Range { low: -5.0, high: 4.0 } }, "latitude.low"),
  )

  expect refusal(Setup { ..plain, spot_activity: bad }) == "spot_activity.{field}"
}

test "a spot that shear would wind up without end is refused" {
  star = Star { ..gray_spotted, rotation: Rotation { period: 10.0, shear: -0.2 } }
  expect refusal(Setup { star, placed_spots: [steady_spot] }) == "placed_spots[0].life"
  expect refusal(Setup { star, spot_activity: SpotActivity { ..spotty, lifetime: 1e5 } })
    == "spot_activity.lifetime"
}

const flaring = FlareActivity {
  per_day: 3.0,
  amplitude: Range { low: 0.001, high: 0.1 },
  width: 0.01,
}

test "impossible flares are refused by name" {
  expect refusal(Setup { ..plain, placed_flares: [Flare { ..brief_flare, width: 0.0 }] })
    == "placed_flares[0].width"
  expect refusal(Setup { ..plain, placed_flares: [Flare { ..brief_flare, amplitude: -1.0 }] })
    == "placed_flares[0].amplitude"
  expect refusal(Setup { ..plain, placed_flares: [Flare { ..brief_flare, peak_time: 2e7 }] })
    == "placed_flares[0].peak_time"
  expect refusal(Setup { ..plain, placed_flares: [Flare { ..brief_flare, latitude: 91.0 }] })
    == "placed_flares[0].latitude"
  expect refusal(Setup { ..plain, placed_flares: [Flare { ..brief_flare, longitude: 361.0 }] })
    == "placed_flares[0].longitude"
  expect refusal(Setup { ..plain, flare_activity: FlareActivity { ..flaring, width: 0.0 } })
    == "flare_activity.width"
  expect refusal(Setup { ..plain, flare_activity: FlareActivity { ..flaring, per_day: F64.nan() } })
    == "flare_activity.per_day"
  expect refusal(Setup { ..plain, flare_activity: FlareActivity { per_day: 1.0 } })
    == "flare_activity.amplitude.low"
}

test "an impossible neighbor is refused by name" {
  bright_edge = LimbDarkening { linear: -0.1, quadratic: 0.0 }
  (neighbor, field) = each(
    (Neighbor { ..binary, limb: bright_edge }, "limb.linear"),
    (
      Neighbor { ..binary, companion: Companion { ..companion, limb: bright_edge } },
      "companion.limb.linear",
    ),
    (
      Neighbor {
        ..binary,
        companion: Companion { ..companion, body: Planet { ..jupiter, radius: 0.0 } },
      },
      "companion.body.radius",
    ),
    (Neighbor { brightness: -1.0 }, "brightness"),
    (Neighbor { ..binary, brightness: 0.0 }, "brightness"),
    (
      Neighbor { ..binary, companion: Companion { ..companion, brightness: F64.nan() } },
      "companion.brightness",
    ),
    (
      Neighbor {
        ..binary,
        companion: Companion { ..companion, body: Planet { ..jupiter, radius: 9.0 } },
      },
      "companion.body.orbit",
    ),
  )

  expect refusal(Setup { ..plain, neighbor }) == "neighbor.{field}"
}

fn grain(amplitude: F64) -> Granulation { Granulation { amplitude, timescale: 0.01 } }

test "an impossible granulation is refused by name" {
  (bad, field) = each(
    (grain(-1e-9), "amplitude"),
    (grain(F64.nan()), "amplitude"),
    (grain(0.03), "amplitude"),
    (Granulation { amplitude: 0.001, timescale: 0.0 }, "timescale"),
    (Granulation { amplitude: 0.0, timescale: 10_001.0 }, "timescale"),
    (Granulation { amplitude: 0.001, timescale: F64.nan() }, "timescale"),
  )

  expect refusal(Setup { ..plain, granulations: [bad] }) == "granulations[0].{field}"
  expect refusal(Setup { ..plain, granulations: [grain(0.015), grain(0.006), grain(0.001)] })
    == "granulations[1].amplitude"
}

fn wave(amplitude: F64) -> Pulsation { Pulsation { amplitude, period: 1.0, peak_time: 0.0 } }

test "an impossible pulsation is refused by name" {
  (bad, field) = each(
    (wave(-1e-9), "amplitude"),
    (wave(F64.nan()), "amplitude"),
    (wave(F64.infinity()), "amplitude"),
    (Pulsation { ..wave(0.0), period: 0.00009 }, "period"),
    (Pulsation { ..wave(0.1), period: 10_001.0 }, "period"),
    (Pulsation { ..wave(0.1), period: F64.nan() }, "period"),
    (Pulsation { ..wave(0.1), peak_time: -2e7 }, "peak_time"),
    (Pulsation { ..wave(0.1), peak_time: F64.nan() }, "peak_time"),
  )

  expect refusal(Setup { ..plain, pulsations: [wave(0.1), bad] }) == "pulsations[1].{field}"
}

test "the pulsation that takes the amplitudes over a half is refused" {
  expect refusal(Setup { ..plain, pulsations: [wave(0.25), wave(0.25), wave(0.0)] }) == "nothing"
  expect refusal(Setup { ..plain, pulsations: [wave(0.25), wave(0.25), wave(1e-12)] })
    == "pulsations[2].amplitude"
  expect System(Setup { ..plain, pulsations: [wave(0.3), wave(0.3), wave(0.1)] }) fails Problem {
    field: "pulsations[1].amplitude",
    reason: "takes the sum of the amplitudes to 0.6, which is more than 0.5",
  }
}

test "decimals that add up to the limit are accepted, however they round" {
  count = each(1, 2, 5, 10, 20, 25, 50, 100, 1000)
  expect refusal(Setup { ..plain, granulations: List.filled(count, grain(0.02 / F64(count))) })
    == "nothing"
  expect refusal(Setup { ..plain, pulsations: List.filled(count, wave(0.5 / F64(count))) })
    == "nothing"
}

test "a sum is written without rounding dust" {
  (second, sum) = each((0.011, "0.021"), (0.010000001, "0.020000001"))
  expect System(Setup { ..plain, granulations: [grain(0.01), grain(second)] }) fails Problem {
    field: "granulations[1].amplitude",
    reason: "takes the sum of the amplitudes to {sum}, which is more than 0.02",
  }

  expect System(Setup { ..plain, pulsations: [wave(0.1), wave(0.2), wave(0.3)] }) fails Problem {
    field: "pulsations[2].amplitude",
    reason: "takes the sum of the amplitudes to 0.6, which is more than 0.5",
  }
}
