// Tries exposures that are long beside what happens in them, where a coarse integral would be
// wrong.

import math { pi }
import random { Rng }
import ../starspot { System }
import ../model/face { Star }
import ../model/flares { Flare }
import ../model/granulation { Granulation }
import ../model/helpers { between, by_ratio, even_limb, even_star, sunlike_limb }
import ../model/interval { Interval }
import ../model/neighbor { Companion, Neighbor }
import ../model/orbit { Orbit, Planet }
import ../model/plain { lens_area, place_of_flare, place_on }
import ../model/pulsation { Pulsation }
import ../model/rotation { Rotation }
import ../model/setup { Exposure, Setup }
import ../model/share { Cause }
import ../model/spots { Spot }
import ./systems { change_by, exposure, flux, in_pieces }

fn star_with(period: F64) -> Star { Star { limb: sunlike_limb, rotation: Rotation { period } } }

// Averages many instants, so it doesn't depend on the library's steps of time.
fn mean_of_instants(setup: Setup, start: F64, end: F64) -> F64 {
  instants = List.filled_by(4000, at => start + (end - start) * (F64(at) + 0.5) / 4000.0)
  schedule = instants.map(time => exposure(time - 1e-9, time + 1e-9))
  System(setup).observe(schedule).samples.sum(sample => sample.flux) / 4000.0
}

test "a long exposure follows a spot as it turns, and as it grows and decays" {
  (period, half_life) = each((0.6, 1e3), (1e3, 0.4))
  spot = Spot {
    life: Interval { start: -half_life, end: half_life },
    peak_time: -0.1,
    latitude: 20.0,
    longitude: 80.0,
    radius: 70.0,
  }

  setup = Setup { star: star_with(period), placed_spots: [spot] }
  expect flux(setup, -0.5, 0.5).is_near(mean_of_instants(setup, -0.5, 0.5), 1e-6)
}

test "a long exposure follows a flare through many turns" {
  flare = Flare { peak_time: 0.0, width: 1.0, amplitude: 1.0, latitude: 0.0, longitude: 0.0 }
  setup = Setup { star: star_with(0.004), placed_flares: [flare] }

  // Over a turn, a point on the equator shows 1 / pi of its light.
  faded = 0.689 / 1.6 * (1.0 - (-1.6).exp()) + 0.303 / 0.2783 * (1.0 - (-0.2783).exp())
  expect flux(setup, 0.0, 1.0).is_near(1.0 + faded / pi, 1e-6)
}

test "a long exposure notices a small planet pass over a flare" {
  flare = Flare { peak_time: -0.5, width: 1.0, amplitude: 1.0, latitude: 0.0, longitude: 17.0 }
  orbit = Orbit { period: 2.0 * pi * 1e3, transit_time: 0.0, semi_major_axis: 1e4 }
  alone = Setup { star: star_with(1e7), placed_flares: [flare] }
  dark = Setup { star: alone.star, planets: [Planet { radius: 0.005, orbit }] }

  // At 10 radii a day, the planet takes 0.001 days to pass.
  (x, mu) = (17.0.to_radians().sin(), 17.0.to_radians().cos())
  hidden = 0.001 * mu * flare.brightness(0.5 + x / 10.0)
  expected = flux(alone, -0.5, 0.5) + flux(dark, -0.5, 0.5) - 1.0 - hidden
  expect flux(Setup { ..alone, planets: dark.planets }, -0.5, 0.5).is_near(expected, 1e-6)
}

test "a quick planet and a slow one that never meet are each charged as if they were alone" {
  quick = Planet {
    radius: 0.2,
    orbit: Orbit { period: 10.0, transit_time: 0.1, semi_major_axis: 100.0, inclination: 89.8 },
  }

  slow = Planet {
    radius: 0.1,
    orbit: Orbit { period: 1e4, transit_time: 0.0, semi_major_axis: 100.0, inclination: 90.2 },
  }

  (start, end) = (-0.5, 0.5)

  // The quick one's transit is inside the slow one's, but begins and ends before the late one's.
  late = Planet { ..slow, orbit: Orbit { ..slow.orbit, period: 100.0, transit_time: 0.26 } }
  planets: List<Planet> = [quick, each(slow, late)]

  star = star_with(1e7)
  truth = System(Setup { star, planets }).observe([exposure(start, end)]).truth
  expect truth.shares[0].size == 2
  for share in truth.shares[0] {
    :crossing(at) = share.cause else panic("there are only planets")
    :transit(planet) = truth.crossings[at].kind else panic("there's no neighbor")
    expect (1.0 + share.change).is_near(
      flux(Setup { star, planets: [planets[planet]] }, start, end),
      1e-7,
    )
  }
}

test "an exposure follows an eclipse by a body that's as large as the star, or far larger" {
  // A twin passes dead center, and the others finish covering the star.
  (radius, start) = each((1.0, -0.0003), (7.3, -0.0485), (100.0, -0.0629), (1000.0, -0.06378))
  orbit = Orbit { period: 4.0, transit_time: 0.0, semi_major_axis: 10.0 * (1.0 + radius) }
  setup = Setup { star: star_with(10.0), planets: [Planet { radius, orbit }] }

  end = start + 0.000625
  expect flux(setup, start, end).is_near(mean_of_instants(setup, start, end), 1e-6)
}

// It's at conjunction on day 0, and often passes close to the star's center.
fn crossing_body(edit rng: Rng, radius: F64) -> Planet {
  distance = (1.0 + radius) * between(edit rng, 4.0, 20.0)
  impact = max(radius, 1.0) * between(edit rng, -1.0, 1.0).powi(5)
  orbit = Orbit {
    period: 4.0,
    transit_time: 0.0,
    semi_major_axis: distance,
    inclination: (impact / distance).acos().to_degrees(),
    eccentricity: between(edit rng, 0.0, 0.3),
    periastron: between(edit rng, -180.0, 180.0),
    obliquity: between(edit rng, -180.0, 180.0),
  }

  Planet { radius, orbit }
}

fn any_radius(edit rng: Rng) -> F64 {
  if rng.chance(0.2) { 1.0 } else { by_ratio(edit rng, 1e-3, 1e3) }
}

// Returns an exposure that has a moment when the body's edge is on the star's.
fn during_ingress_or_egress(edit rng: Rng, body: Planet, crossing: Interval) -> Interval {
  partial = crossing.length() * min(body.radius, 1.0) / (1.0 + body.radius)
  inward = partial * [0.0, rng.float(), 1.0][rng.below(3)]
  moment = if rng.chance(0.5) { crossing.start + inward } else { crossing.end - inward }
  length = crossing.length() * by_ratio(edit rng, 1e-4, 0.1)
  start = moment - length * rng.float()
  Interval { start, end: start + length }
}

fn mean_over(time: Interval, f: fn(F64) -> F64) -> F64 {
  List.filled_by(2000, at => f(time.start + time.length() * (F64(at) + 0.5) / 2000.0)).sum()
    / 2000.0
}

test "an exposure loses the mean area that's covered, whatever the body's size" (seed: u64) {
  var rng = random.new(seed)
  body = crossing_body(edit rng, any_radius(edit rng))
  companion = Companion { brightness: 1.0, limb: even_limb, body }
  binary = Setup { star: even_star, neighbor: Neighbor { brightness: 1.0, companion } }

  // These are a transit, and the neighbor's two eclipses.
  (setup, in_front, lights) = each(
    (Setup { star: even_star, planets: [body] }, body, 1.0),
    (binary, body, 3.0),
    (binary, body.swapped_with_star(), 3.0),
  )

  contacts = in_front.contacts() else return
  time = during_ingress_or_egress(
    edit rng,
    in_front,
    contacts.counted_from(-in_front.orbit.transit_time),
  )
  covered = mean_over(time, instant => {
    place = place_on(body.orbit, instant)
    behind = if place.z > 0.0 { 1.0 } else { body.radius }
    lens_area(1.0, body.radius, place.x.hypot(place.y)) / (pi * behind * behind)
  })

  expect ((1.0 - flux(setup, time.start, time.end)) * lights).is_near(covered, 1e-6)
}

test "each share is the mean of its parts, when bodies of any size cross a spot together" (
  seed: u64,
) {
  set_time_limit(120s)
  var rng = random.new(seed)
  planets = List.filled_by(2, _ => crossing_body(edit rng, any_radius(edit rng)))
  spot = Spot {
    life: Interval { start: -10.0, end: 10.0 },
    peak_time: 0.0,
    latitude: between(edit rng, -40.0, 40.0),
    longitude: between(edit rng, -70.0, 70.0),
    radius: between(edit rng, 2.0, 30.0),
  }

  time = during_ingress_or_egress(edit rng, planets[0], planets[0].contacts() else return)
  shares = System(Setup { star: star_with(10.0), placed_spots: [spot], planets })
    .observe([Exposure { time }] + in_pieces(time, 7)).truth.shares

  in_parts = shares[1..].join([])
  for share in shares[0] + in_parts {
    expect change_by(shares[0], share.cause).is_near(change_by(in_parts, share.cause) / 7.0, 2e-6)
  }
}

// Its period and timescale may be anything from a small part of an exposure to much more.
fn with_flicker(edit rng: Rng, setup: Setup, time: Interval) -> Setup {
  days = max(time.length() * by_ratio(edit rng, 0.01, 10.0), 1e-4)
  Setup {
    ..setup,
    seed: rng.next(),
    granulations: [Granulation { amplitude: 0.01, timescale: days }],
    pulsations: [Pulsation { amplitude: 0.01, period: days, peak_time: rng.float() }],
  }
}

// The next two tests allow a quarter of the thousandth of the amplitude that NOTES.md does.
const flicker_margin = 2.5e-6

test "the flicker arrives through the area that's uncovered, whatever the body's size" (seed: u64) {
  set_time_limit(120s)
  var rng = random.new(seed)
  body = crossing_body(edit rng, any_radius(edit rng))
  time = during_ingress_or_egress(edit rng, body, body.contacts() else return)
  bare = with_flicker(edit rng, Setup { star: even_star }, time)
  shares = System(Setup { ..bare, planets: [body] }).observe([Exposure { time }]).truth.shares[0]

  // A piece has to be long enough to be accepted.
  count = (time.length() / 2e-9).to_int_clamped(1, 4000)
  pieces = in_pieces(time, count)
  unhidden = System(bare).observe(pieces).truth.shares
  uncovered = pieces.map(piece => {
    place = place_on(body.orbit, piece.time.middle())
    1.0 - lens_area(1.0, body.radius, place.x.hypot(place.y)) / pi
  })

  for cause in [Cause.granulation(0), Cause.pulsation(0)] {
    mean =
      List.filled_by(count, at => change_by(unhidden[at], cause) * uncovered[at]).sum() / F64(count)
    expect change_by(shares, cause).is_near(mean, flicker_margin)
  }
}

test "the flicker is the mean of its parts, as large spots turn and grow behind planets" (
  seed: u64,
) {
  set_time_limit(120s)
  var rng = random.new(seed)
  planets = List.filled_by(2, _ => crossing_body(edit rng, any_radius(edit rng)))
  time = during_ingress_or_egress(edit rng, planets[0], planets[0].contacts() else return)
  spot = Spot {
    life: Interval {
      start: time.start - time.length() * by_ratio(edit rng, 0.01, 100.0),
      end: time.start + time.length() * by_ratio(edit rng, 0.5, 100.0),
    },
    peak_time: time.start,
    latitude: between(edit rng, -40.0, 40.0),
    longitude: between(edit rng, -120.0, 120.0),
    radius: between(edit rng, 10.0, 90.0),
  }

  star = star_with(max(time.length() * by_ratio(edit rng, 3.0, 300.0), 1e-3))
  setup = with_flicker(edit rng, Setup { star, placed_spots: [spot], planets }, time)
  shares = System(setup).observe([Exposure { time }] + in_pieces(time, 7)).truth.shares
  for cause in [Cause.granulation(0), Cause.pulsation(0)] {
    expect change_by(shares[0], cause)
      .is_near(change_by(shares[1..].join([]), cause) / 7.0, flicker_margin)
  }
}

// Returns a flare that's at this point of the sky at this time, on a star that's seen edge on.
fn flare_at(star: Star, time: F64, x: F64, y: F64) -> Flare {
  longitude = x.atan2(max(1.0 - x * x - y * y, 0.0).sqrt()).to_degrees()
  Flare {
    peak_time: time - 0.1,
    width: 0.2,
    amplitude: 3.0,
    latitude: y.asin().to_degrees(),
    longitude: longitude - 360.0 * 0.1 / star.rotation.period,
  }
}

// Whether the star is in a flare's way, and then whether each planet is.
fn in_the_way(setup: Setup, flare: Flare, time: F64) -> List<Bool> {
  point = place_of_flare(setup.star, flare, time)
  [point.z < 0.0] + setup.planets.map(planet => {
    place = place_on(planet.orbit, time)
    place.z > 0.0 and (place.x - point.x).hypot(place.y - point.y) < planet.radius
  })
}

// Adds up a flare's light in short steps, which are shorter still where the view of it changes.
fn plain_light(setup: Setup, flare: Flare, start: F64, end: F64) -> F64 {
  (middle, blockers) = ((start + end) / 2.0, in_the_way(setup, flare, start))
  if end - start > 4e-5 or (end - start > 1e-13 and blockers != in_the_way(setup, flare, end)) {
    return plain_light(setup, flare, start, middle) + plain_light(setup, flare, middle, end)
  }

  if blockers.has(true) { return 0.0 }
  flare.brightness(middle - flare.peak_time) * place_of_flare(setup.star, flare, middle).z
    * (end - start)
}

test "a flare's light arrives just while it's in view, however brief the change" (seed: u64) {
  var rng = random.new(seed)
  star = star_with(by_ratio(edit rng, 0.5, 30.0))
  planets = [by_ratio(edit rng, 1e-3, 0.3), 0.2].map(radius => crossing_body(edit rng, radius))

  // At this moment, the flare is just inside the star's edge, or the planet's front, back or side.
  moment = between(edit rng, -0.02, 0.02)
  (place, next) = (place_on(planets[0].orbit, moment), place_on(planets[0].orbit, moment + 1e-6))
  angle = (next.y - place.y).atan2(next.x - place.x) + F64(each(0..4)) * pi / 2.0
  (from_x, from_y, radius) = each((place.x, place.y, planets[0].radius), (0.0, 0.0, 1.0))
  inside = radius * (1.0 - by_ratio(edit rng, 1e-6, 0.1))
  (x, y) = (from_x + inside * angle.cos(), from_y + inside * angle.sin())
  if x.hypot(y) >= 1.0 { return }

  flare = flare_at(star, moment, x, y)
  setup = Setup { star, placed_flares: [flare], planets }
  (start, end) = (moment - by_ratio(edit rng, 1e-7, 3e-3), moment + by_ratio(edit rng, 1e-7, 3e-3))
  shares = System(setup).observe([exposure(start, end)]).truth.shares[0]

  light = plain_light(setup, flare, start, moment) + plain_light(setup, flare, moment, end)
  expect change_by(shares, :flare(0)).is_near(light / (end - start), 1e-6)
}
