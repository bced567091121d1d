// Tries edges that only just overlap, and planets that are equally near, where a patch is easiest
// to darken twice or not at all.

import math { pi }
import random { Rng }
import ../model/face { Star }
import ../model/helpers { between, by_ratio, even_limb, sunlike_limb }
import ../model/interval { Interval }
import ../model/orbit { Orbit, Planet }
import ../model/plain { lens_area, place_on }
import ../model/rotation { Rotation }
import ../model/setup { Setup }
import ../model/spots { Spot }
import ./systems { observe }

const still = Star { limb: even_limb, rotation: Rotation { period: 1e7 } }

const margin = 2e-6

// It faces the observer at its peak, on day 0.
fn spot_at(latitude: F64, radius: F64, half_life: F64) -> Spot {
  life = Interval { start: -half_life, end: half_life }
  Spot { life, peak_time: 0.0, latitude, longitude: 0.0, radius }
}

fn circle(period: F64, distance: F64, obliquity: F64 = 0.0) -> Orbit {
  Orbit { period, transit_time: 0.0, semi_major_axis: distance, obliquity }
}

// A sample's flux, and what the spots and each of the planets add to it.
data Seen { flux: F64, spots: F64, planets: List<F64> }

fn look(setup: Setup, start: F64, end: F64) -> Seen {
  seen = observe(setup, start, end)
  shares = seen.truth.shares[0]
  Seen {
    flux: seen.samples[0].flux,
    spots: shares.filter(share => share.cause is :spot(_)).sum(share => share.change),
    planets: List.filled_by(setup.planets.size, planet => {
      shares
        .filter(
          share => share.cause is :crossing(at)
            and seen.truth.crossings[at].kind == :transit(planet)
        )
        .sum(share => share.change)
    }),
  }
}

test "the edge of a spot behind a planet is darkened once, at any obliquity" {
  obliquity = each(9.0, 0.0, 8.0, 45.0, 90.0, -171.0)
  spotted = Setup { star: still, placed_spots: [spot_at(0.0, 30.0, 1e5)] }

  large = Planet { radius: 1.0, orbit: circle(365.0, 215.0, obliquity) }
  seen = look(Setup { ..spotted, planets: [large] }, 0.4028, 0.4042)
  expect seen.flux.is_near(0.603095, margin)
  expect seen.spots.is_near(-0.249999, margin) and seen.planets[0].is_near(-0.146906, margin)

  small = Planet { radius: 0.3, orbit: circle(100.0, 90.0, obliquity) }
  expect look(Setup { ..spotted, planets: [small] }, 0.1404, 0.1418).flux.is_near(0.670970, margin)
}

test "the edge of a spot behind a planet is darkened once on an ordinary star" {
  star = Star { limb: sunlike_limb, rotation: Rotation { period: 25.0 }, spot_contrast: 0.3 }

  planet = Planet { radius: 1.0, orbit: circle(20.0, 30.0) }
  setup = Setup { star, placed_spots: [spot_at(10.0, 30.0, 100.0)], planets: [planet] }
  seen = look(setup, 0.1606, 0.162)
  expect seen.flux.is_near(0.675, margin) and seen.planets[0].is_near(-0.123193, margin)
}

test "a corner of a spot that only the further of two planets hides is darkened once" {
  setup = Setup {
    star: Star { limb: even_limb, rotation: Rotation { period: 12.0, inclination: 30.0 } },
    placed_spots: [spot_at(30.0, 60.0, 12.0)],
    planets: [
      Planet { radius: 1.0, orbit: Orbit { ..circle(4.0, 10.0, 90.0), inclination: 87.134 } },
      Planet { radius: 0.5, orbit: Orbit { ..circle(4.0, 5.0), inclination: 95.739 } },
    ],
  }

  seen = look(setup, -0.0007, 0.0007)
  expect seen.flux.is_near(0.106642, margin) and seen.spots.is_near(-0.649506, margin)
  expect seen.planets[0].is_near(-0.198301, margin) and seen.planets[1].is_near(-0.04555, margin)
}

test "a patch that two planets at the same distance hide is darkened once" {
  large = Planet { radius: 0.5, orbit: Orbit { ..circle(4.0, 10.0), transit_time: 1.0 } }
  small = Planet {
    radius: 0.3,
    orbit: Orbit { ..circle(4.0, 10.0, 30.0), transit_time: each(13.0, 1.0) },
  }

  planets = if each(true, false) { [large, small] } else { [small, large] }

  seen = look(Setup { star: still, planets }, 4.9644, 4.9658)
  expect seen.flux.is_near(0.74551, margin) and seen.planets.sum().is_near(-0.25449, margin)
}

fn twins(one: Orbit, other: Orbit) -> Setup {
  Setup { star: still, planets: [one, other].map(orbit => Planet { radius: 0.1, orbit }) }
}

test "twins hide what one does, though their periastrons or their transit times differ" {
  orbit = circle(4.0, 10.0)
  turned = twins(orbit, Orbit { ..orbit, periastron: 60.0 })
  expect look(turned, 19.9416, 19.943).flux.is_near(0.990117, margin)

  first = Orbit { ..circle(3.7, 10.0), transit_time: 1.0 }
  later = twins(first, Orbit { ..first, transit_time: 12.1 })
  expect look(later, 15.7458, 15.7472).flux.is_near(0.990166, margin)
}

// Returns the same orbit, in other words.
fn rewritten(edit rng: Rng, orbit: Orbit) -> Orbit {
  orbits = F64(rng.below(9) - 4) * [0.0, 1.0, 1.0, 1000.0][rng.below(4)]
  turn = if orbit.eccentricity == 0.0 { between(edit rng, 0.0, 360.0) } else { 360.0 }
  Orbit {
    ..orbit,
    transit_time: orbit.transit_time + orbits * orbit.period,
    periastron: orbit.periastron - turn * F64(rng.below(2)),
    obliquity: orbit.obliquity - 360.0 * F64(rng.below(2)),
  }
}

// Returns the shares of two planets that are wholly in front of an evenly lit star.
fn plain_shares(planets: [Planet], time: Interval) -> List<F64> {
  var shares = List.filled(2, 0.0)
  for step in 0..5000 {
    places = planets.map(
      planet => place_on(planet.orbit, time.start + time.length() * (F64(step) + 0.5) / 5000.0)
    )

    apart = (places[0].x - places[1].x).hypot(places[0].y - places[1].y)
    further = Int(places[1].z < places[0].z)
    shares[further] += lens_area(planets[0].radius, planets[1].radius, apart) / pi / 5000.0
  }

  List.filled_by(2, at => shares[at] - planets[at].radius.powi(2))
}

test "planets at the same distance hide the same light, however their orbits are written" (
  seed: u64,
) {
  set_time_limit(120s)
  var rng = random.new(seed)
  orbit = Orbit {
    ..circle(between(edit rng, 2.0, 5.0), between(edit rng, 8.0, 12.0)),
    inclination: between(edit rng, 88.0, 92.0),
    eccentricity: if rng.chance(0.5) { 0.0 } else { between(edit rng, 0.0, 0.3) },
    periastron: between(edit rng, 0.0, 360.0),
  }

  planets = List.filled_by(2 + rng.below(2), _ => Planet {
    radius: [0.1, 0.3, 0.5][rng.below(3)],
    orbit: Orbit { ..orbit, obliquity: [0.0, 10.0, 30.0][rng.below(3)] },
  })

  star = Star { ..still, limb: sunlike_limb }
  spots = List.filled(rng.below(2), spot_at(between(edit rng, -30.0, 30.0), 20.0, 1e5))
  start = between(edit rng, -0.06, 0.06)

  // Orbits that are written alike tie exactly, so the first planet is always the one charged.
  alike = Setup { star, placed_spots: spots, planets }
  unlike = Setup {
    ..alike,
    planets: planets.map(planet => Planet { ..planet, orbit: rewritten(edit rng, planet.orbit) }),
  }

  seen = look(unlike, start, start + 0.0014)
  expect seen.flux.is_near(look(alike, start, start + 0.0014).flux, 1e-6)
  expect seen.planets.all(share => share <= 0.0)
}

fn expect_passing_planets_to_be_charged_in_turn(seed: u64) {
  var rng = random.new(seed)

  // The first is nearer, except for a moment in the middle that may be much shorter than a step.
  moment = 0.004 * by_ratio(edit rng, 0.01, 1.0)
  lead = 10.0 * ((pi / 2.0).powi(2) - (pi / 4.0).powi(2)) / 2.0 * (moment / 2.0).powi(2)
  planets = [
    Planet { radius: 0.1, orbit: circle(8.0, 10.0) },
    Planet { radius: 0.05, orbit: rewritten(edit rng, circle(4.0, 10.0 + lead)) },
  ]

  time = Interval { start: between(edit rng, -0.004, -0.002), end: between(edit rng, 0.0, 0.004) }
  seen = look(Setup { star: still, planets }, time.start, time.end)
  expect seen.flux.is_near(0.99, 1e-7)
  for at, share in plain_shares(planets, time) { expect seen.planets[at].is_near(share, margin) }
}

test "of two planets that pass each other, each is charged just while it's nearer" (seed: u64) {
  expect_passing_planets_to_be_charged_in_turn(seed)
}

test "a slight lead isn't taken for rounding, though the transit time is thousands of orbits away" {
  expect_passing_planets_to_be_charged_in_turn(262_156)
}
