// Tries each kind of event on a whole system. tests/ has the longer tests, and those of refusals.

import ./model/face { Star }
import ./model/limb { LimbDarkening }
import ./model/neighbor { Companion, Neighbor }
import ./model/orbit { Orbit, Planet }
import ./model/rotation { Rotation }
import ./tests/systems {
  around, binary, brief_flare, companion, exposure, gray_spotted, jupiter, steady_spot,
  with_jupiter,
}

test "a transit is a dip, and the truth says whose" {
  seen = System(with_jupiter).observe([around(9.0), around(0.5)])
  expect seen.samples[0].time == 9.0 and seen.samples[0].flux.is_near(0.99, 1e-9)
  expect seen.truth.shares[0].map(share => share.cause) == [:crossing(2)]
  expect seen.samples[1].flux == 1.0 and seen.truth.shares[1].is_empty()
  expect seen.truth.crossings.map(crossing => (crossing.number, crossing.is_observed))
    == [(0, false), (1, false), (2, true)]
}

test "a planet behind the star hides nothing" {
  seen = System(with_jupiter).observe([around(3.0), exposure(1.1, 4.9)])
  expect seen.samples.all(sample => sample.flux == 1.0) and seen.truth.crossings.is_empty()
}

test "a patch hidden by two planets is darkened only once" {
  outer = Planet {
    radius: 0.05,
    orbit: Orbit { ..jupiter.orbit, period: 8.0, semi_major_axis: 16.0 },
  }

  seen = System(Setup { ..with_jupiter, planets: [jupiter, outer] }).observe([around(1.0)])
  expect seen.samples[0].flux.is_near(0.99, 1e-8) and seen.truth.shares[0].size == 2
}

test "a spot dims the star once a turn, and makes a bump in a transit" {
  seen = System(Setup { ..with_jupiter, placed_spots: [steady_spot] })
    .observe([around(1.0), around(6.0), around(11.0)])
  spot_loss = 0.75 * 10.0.to_radians().sin().powi(2)

  expect seen.truth.shares[0].map(share => share.cause) == [:spot(0), :crossing(0)]
  expect seen.samples[0].flux.is_near(1.0 - spot_loss - 0.25 * 0.01, 1e-8)
  expect seen.samples[1].flux == 1.0
  expect seen.samples[2].flux.is_near(1.0 - spot_loss, 1e-6)
}

test "where spots overlap, the oldest is charged, whichever peaks first or is placed first" {
  older = Spot { ..steady_spot, peak_time: 1.0001, radius: 5.0 }
  younger = Spot { ..steady_spot, life: Interval { start: -9e5, end: 2e5 } }
  placed_spots = if each(true, false) { [older, younger] } else { [younger, older] }
  seen = System(Setup { star: gray_spotted, placed_spots }).observe([around(1.0)])
  (inner, outer) = (5.0.to_radians().sin().powi(2), 10.0.to_radians().sin().powi(2))

  expect seen.truth.spots == [older, younger]
  expect seen.truth.shares[0].map(share => share.cause) == [:spot(0), :spot(1)]
  expect seen.truth.shares[0][0].change.is_near(-0.75 * inner, 1e-8)
  expect seen.truth.shares[0][1].change.is_near(-0.75 * (outer - inner), 1e-8)
}

test "a spot whose whole life is inside an exposure still dims it" {
  brief = Spot { ..steady_spot, life: Interval { start: 0.9999, end: 1.0003 }, radius: 1.0 }
  seen = System(Setup { star: gray_spotted, placed_spots: [brief] }).observe([exposure(0.0, 2.0)])
  expect (1.0 - seen.samples[0].flux).is_near(
    0.75 * 1.0.to_radians().sin().powi(2) * 0.0002 / 2.0,
    1e-11,
  )
}

test "a spot that vanishes in an instant during a total eclipse is darkened only once" {
  date = 2_457_000.0
  fleeting = Spot {
    life: Interval { start: date - 1.0, end: date + 4e-9 },
    peak_time: date,
    latitude: 0.0,
    longitude: 60.0,
    radius: 45.0,
  }

  giant = Planet {
    radius: 2.0,
    orbit: Orbit { period: 1.0, transit_time: date, semi_major_axis: 1e6 },
  }

  seen = System(Setup { star: gray_spotted, placed_spots: [fleeting], planets: [giant] })
    .observe([exposure(date, date + 4e-9)])
  expect seen.samples[0].flux.is_near(0.0, 1e-7)
}

test "a flare brightens the exposures that it overlaps" {
  seen = System(Setup { ..with_jupiter, placed_flares: [brief_flare] })
    .observe([around(1.9), exposure(1.95, 2.05)])
  expect seen.truth.flares == [brief_flare] and seen.samples[0].flux == 1.0
  expect seen.truth.shares[1].map(share => share.cause) == [:flare(0)]
  expect seen.samples[1].flux.is_near(1.0 + 0.5 * 0.001 * 1.827 / 0.1, 1e-5)
}

test "a flare is above half its height for 0.913 widths" {
  star = Star { ..gray_spotted, rotation: Rotation { period: 1e7 } }
  flare = Flare { ..brief_flare, peak_time: 0.0, width: 1.0, amplitude: 1.0 }
  schedule = [-0.272, -0.27, 0.641, 0.643].map(day => exposure(day - 1e-6, day + 1e-6))
  seen = System(Setup { star, placed_flares: [flare] }).observe(schedule)
  expect seen.samples.map(sample => sample.flux > 1.5) == [false, true, true, false]
}

// It's over before a planet that's at the star's center at its peak has moved off it.
fn flash(peak_time: F64, latitude: F64) -> Flare {
  Flare { ..brief_flare, peak_time, latitude, width: 1e-4 }
}

test "a flare doesn't shine through a planet" {
  date = each(1.0, 2_457_001.0)
  seen = System(Setup { ..with_jupiter, placed_flares: [flash(date, 0.0)] }).observe([around(date)])
  expect seen.truth.flares.size == 1
  expect seen.truth.shares[0].map(share => share.cause) == [:crossing(0)]
}

test "a planet hides nothing of a flare that it's beside or behind" {
  flare = each(flash(1.0, 7.0), flash(3.0, 0.0))
  schedule = [around(flare.peak_time)]
  alone =
    System(Setup { star: gray_spotted, placed_flares: [flare] }).observe(schedule).truth.shares[0]
  shares =
    System(Setup { ..with_jupiter, placed_flares: [flare] }).observe(schedule).truth.shares[0]

  share = shares.first_where(share => share.cause is :flare(0)) else panic("the flare is seen")
  expect share.change > 0.04 and share.change.is_near(alone[0].change, 1e-8)
}

test "a neighbor's light makes every dip and flare shallower" {
  setup = Setup { ..with_jupiter, placed_spots: [steady_spot], placed_flares: [brief_flare] }
  schedule = [around(each(1.0, 2.0, 6.0, 11.0))]
  alone = System(setup).observe(schedule).samples[0].flux
  blended = System(Setup { ..setup, neighbor: Neighbor { brightness: 3.0 } }).observe(schedule)
  expect blended.samples[0].flux.is_near((alone + 3.0) / 4.0, 1e-15)
}

test "a faint eclipsing binary looks like a planet, but for its secondary eclipse" {
  seen = System(Setup { star: gray_spotted, neighbor: binary })
    .observe([around(1.0), around(2.0), around(3.0)])
  expect seen.samples[0].flux.is_near(1.0 - 0.25 * 0.04 / 1.042, 1e-10)
  expect seen.samples[1].flux == 1.0
  expect seen.samples[2].flux.is_near(1.0 - 0.002 / 1.042, 1e-10)
  expect seen.truth.crossings.map(crossing => (crossing.kind, crossing.number))
    == [(:primary_eclipse, 0), (:secondary_eclipse, 0)]
  expect seen.truth.shares[2].map(share => share.cause) == [:crossing(1)]
}

// Returns the part of a star's light that's within half its radius, under a linear darkening law.
fn central_light(linear: F64) -> F64 {
  mu = 0.75.sqrt()
  ((1.0 - linear) * (1.0 - mu.powi(2)) / 2.0 + linear * (1.0 - mu.powi(3)) / 3.0)
    / ((1.0 - linear) / 2.0 + linear / 3.0)
}

test "an eclipse goes by the limb darkening of the star that's eclipsed" {
  // In each case, the star in front is half the size of the one behind.
  (radius, time, lost) =
    each((0.5, 1.0, 0.04 * central_light(0.3)), (2.0, 3.0, 0.002 * central_light(0.9)))

  neighbor = Neighbor {
    ..binary,
    limb: LimbDarkening { linear: 0.3, quadratic: 0.0 },
    companion: Companion {
      ..companion,
      limb: LimbDarkening { linear: 0.9, quadratic: 0.0 },
      body: Planet { ..jupiter, radius },
    },
  }

  seen =
    System(Setup { star: gray_spotted, neighbor }).observe([exposure(time - 1e-6, time + 1e-6)])
  expect seen.samples[0].flux.is_near(1.0 - lost / 1.042, 1e-10)
}

test "the neighbor's eclipse hides nothing of the star's flare" {
  setup = Setup { star: gray_spotted, placed_flares: [flash(1.0, 0.0)], neighbor: binary }
  seen = System(setup).observe([around(1.0)])
  expect seen.truth.shares[0].map(share => share.cause) == [:crossing(0), :flare(0)]
}

test "a neighbor's planet has no secondary eclipse" {
  neighbor = Neighbor { ..binary, companion: Companion { ..companion, brightness: 0.0 } }
  seen = System(Setup { star: gray_spotted, neighbor }).observe([around(3.0)])
  expect seen.samples[0].flux == 1.0 and seen.truth.crossings.is_empty()
}

test "no cause is too faint for the truth" {
  neighbor = Neighbor { brightness: 1e-20, companion: Companion { ..companion, brightness: 0.0 } }
  shares = System(Setup { star: gray_spotted, neighbor }).observe([around(1.0)]).truth.shares[0]
  expect shares.size == 1 and shares[0].change.is_near(-0.25e-20, 1e-28)
}

test "a transit and an eclipse at once are on different stars, so both count in full" {
  seen = System(Setup { ..with_jupiter, neighbor: binary }).observe([around(1.0)])
  expect seen.samples[0].flux.is_near(1.0 - (0.01 + 0.25 * 0.04) / 1.042, 1e-10)
}

test "noise is a cause of its own, and its seed changes nothing else" {
  schedule = [Exposure { ..around(1.0), noise: 0.001 }]
  (one, other) =
    (System(with_jupiter).observe(schedule, 1), System(with_jupiter).observe(schedule, 2))
  expect one.truth.shares[0].map(share => share.cause) == [:crossing(0), :noise]
  expect one.truth.shares[0][0] == other.truth.shares[0][0]
  expect one.samples[0].flux != other.samples[0].flux
}

test "noise differs from star to star, and a neighbor doesn't dilute it" {
  schedule = [Exposure { ..around(2.0), noise: 0.001 }]
  flux = System(with_jupiter).observe(schedule).samples[0].flux
  expect System(Setup { ..with_jupiter, seed: 1 }).observe(schedule).samples[0].flux != flux
  expect System(Setup { ..with_jupiter, neighbor: binary }).observe(schedule).samples[0].flux
    == flux
}

test "an empty schedule sees nothing" {
  seen = System(with_jupiter).observe([])
  expect seen.samples.is_empty() and seen.truth.crossings.is_empty()
}
