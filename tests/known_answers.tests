// Pins answers that a caller may have saved: the order of the shares and of the crossings, and what
// a seed draws.

import ../starspot { System }
import ../model/chance { Range }
import ../model/face { Star }
import ../model/flares { Flare, FlareActivity }
import ../model/granulation { Granulation }
import ../model/helpers { even_limb, even_star, sunlike_limb }
import ../model/neighbor { Companion, Neighbor }
import ../model/orbit { Orbit, Planet }
import ../model/pulsation { Pulsation }
import ../model/rotation { Rotation }
import ../model/setup { Exposure, Setup }
import ../model/share { Cause }
import ../model/spots { SpotActivity }
import ./systems { around, change_by, exposure, planet, spotted_pole }

const margin = 1e-6

// It's as bright as the main star, and a dark body crosses it on day 0.
fn eclipsed_neighbor(radius: F64) -> Neighbor {
  companion = Companion { brightness: 0.0, limb: even_limb, body: planet(radius) }
  Neighbor { brightness: 1.0, companion }
}

test "when every kind of cause meets in one sample, the shares come in a fixed order" {
  setup = Setup {
    ..spotted_pole,
    seed: 1,
    star: Star { ..spotted_pole.star, spot_contrast: 0.5 },
    placed_flares: [
      Flare { peak_time: 0.0, width: 0.01, amplitude: 0.1, latitude: 30.0, longitude: 0.0 },
    ],
    planets: [planet(0.1)],
    neighbor: eclipsed_neighbor(0.5),
    granulations: [Granulation { amplitude: 0.001, timescale: 0.01 }],
    pulsations: [Pulsation { amplitude: 0.01, period: 0.1, peak_time: 0.0 }],
  }

  noisy = Exposure { ..exposure(-0.025, 0.025), noise: 0.001, photon_noise: 0.002 }
  seen = System(setup).observe([noisy], noise_seed: 2)
  expected: List<(Cause, F64)> = [
    (:spot(0), -0.0625),
    (:crossing(0), -0.125),
    (:crossing(1), -0.0025),
    (:flare(0), 0.006381),
    (:granulation(0), 0.000059),
    (:pulsation(0), 0.002769),
    (:noise, 0.003295),
  ]

  shares = seen.truth.shares[0]
  expect seen.truth.crossings.map(crossing => crossing.kind) == [:primary_eclipse, :transit(0)]
  expect shares.map(share => share.cause) == expected.map(((cause, _)) => cause)
  for at, (_, change) in expected { expect shares[at].change.is_near(change, margin) }
  expect seen.samples[0].flux.is_near(0.822505, margin)
}

test "an eclipse's share comes before a transit's, even if the transit began first" {
  setup = Setup { star: even_star, planets: [planet(0.5)], neighbor: eclipsed_neighbor(0.1) }
  truth = System(setup).observe([around(0.0)]).truth
  expect truth.crossings.map(crossing => crossing.kind) == [:transit(0), :primary_eclipse]
  expect truth.shares[0].map(share => share.cause) == [:crossing(1), :crossing(0)]
}

test "three planets, one inside another, are charged by their distances in any order of the list" {
  // Each has a radius, a period, a distance and its share.
  rows = [(0.3, 4.0, 10.0, -0.05), (0.2, 8.0, 20.0, -0.03), (0.1, 12.0, 30.0, -0.01)]
  listed =
    each([0, 1, 2], [0, 2, 1], [1, 0, 2], [1, 2, 0], [2, 0, 1], [2, 1, 0]).map(at => rows[at])
  planets = listed.map(((radius, period, semi_major_axis, _)) => {
    Planet { radius, orbit: Orbit { period, transit_time: 0.0, semi_major_axis } }
  })

  seen = System(Setup { star: even_star, planets }).observe([around(0.0)])
  expect seen.samples[0].flux.is_near(0.91, margin) and seen.truth.crossings.size == 3
  for at, crossing in seen.truth.crossings {
    :transit(position) = crossing.kind else panic("there's no neighbor")
    expect change_by(seen.truth.shares[0], :crossing(at)).is_near(listed[position].3, margin)
  }
}

test "of crossings that begin together, the eclipse is listed first, and then each planet's" {
  twins = [planet(0.1), planet(0.1)]
  seen = System(Setup { star: even_star, planets: twins, neighbor: eclipsed_neighbor(0.1) })
    .observe([around(0.0)])

  crossings = seen.truth.crossings
  expect crossings.map(crossing => crossing.kind) == [:primary_eclipse, :transit(0), :transit(1)]
  expect crossings.all(each => each.is_observed and each.time.start.is_near(-0.07017, margin))
  expect seen.samples[0].flux.is_near(0.99, margin)
}

const active = Setup {
  seed: 1,
  star: Star { limb: sunlike_limb, rotation: Rotation { period: 12.0 }, spot_contrast: 0.3 },
  spot_activity: SpotActivity {
    count: 10.0,
    lifetime: 10.0,
    radius: Range { low: 2.0, high: 8.0 },
    latitude: Range { low: 5.0, high: 35.0 },
  },
  flare_activity: FlareActivity {
    per_day: 2.0,
    amplitude: Range { low: 0.001, high: 0.1 },
    width: 0.005,
  },
}

const daily: List<Exposure> = List.filled_by(100, day => exposure(F64(day), F64(day) + 0.02))

test "a seed draws the spots and flares that it always has" {
  seen = System(active).observe(daily)
  expect seen.truth.spots.size == 112 and seen.truth.flares.size == 200

  (spot, flare) = (seen.truth.spots[0], seen.truth.flares[0])
  expect spot.life.start.is_near(-13.630744, margin)
  expect spot.latitude.is_near(-29.913503, margin) and spot.radius.is_near(2.069911, margin)
  expect flare.peak_time.is_near(0.158519, margin) and flare.latitude.is_near(31.380719, margin)
  expect seen.samples[0].flux.is_near(0.986491, margin)
  expect seen.samples[99].flux.is_near(0.998976, margin)
}

test "placing a truth's spots, even in reverse order, gives the same samples and the same truth" {
  seen = System(active).observe(daily)
  replay = Setup {
    ..active,
    spot_activity: SpotActivity {},
    placed_spots: seen.truth.spots.reversed(),
  }

  expect System(replay).observe(daily) == seen
}
