// Compares what the truth says of each cause with a plain picture of the whole system.

import random { Rng }
import ../starspot { System, Truth }
import ../model/crossing { CrossingKind }
import ../model/face { Star }
import ../model/flares { Flare }
import ../model/helpers { between }
import ../model/interval { Interval }
import ../model/limb { LimbDarkening }
import ../model/neighbor { Companion, Neighbor }
import ../model/orbit { Orbit, Planet }
import ../model/plain { brightness_at, clear_brightness, place_of_flare, place_on, sum_over_disk }
import ../model/rotation { Rotation }
import ../model/setup { Setup }
import ../model/share { Cause }
import ../model/spots { Spot }
import ./systems { exposure }

fn any_limb(edit rng: Rng) -> LimbDarkening {
  LimbDarkening { linear: between(edit rng, 0.0, 0.7), quadratic: between(edit rng, 0.0, 0.3) }
}

// It's at conjunction close to the date.
fn any_planet(edit rng: Rng, date: F64, radius: F64) -> Planet {
  orbit = Orbit {
    period: between(edit rng, 2.0, 3.0),
    transit_time: date + between(edit rng, -0.02, 0.02),
    semi_major_axis: between(edit rng, 4.0, 6.0),
    inclination: between(edit rng, 86.0, 94.0),
    eccentricity: between(edit rng, 0.0, 0.4),
    periastron: between(edit rng, -360.0, 360.0),
    obliquity: between(edit rng, -360.0, 360.0),
  }

  Planet { radius, orbit }
}

// Around the date, everything crowds into the middle of the star's face.
fn crowded(edit rng: Rng, date: F64) -> Setup {
  rotation = Rotation {
    period: between(edit rng, 5.0, 10.0),
    inclination: between(edit rng, 70.0, 110.0),
    shear: between(edit rng, -0.3, 0.3),
  }

  Setup {
    star: Star { limb: any_limb(edit rng), rotation, spot_contrast: between(edit rng, 0.0, 0.6) },
    placed_spots: List.filled_by(3, _ => Spot {
      life: Interval { start: date - between(edit rng, 2.0, 5.0), end: date + 5.0 },
      peak_time: date + between(edit rng, -0.5, 0.5),
      latitude: between(edit rng, -20.0, 20.0),
      longitude: between(edit rng, -20.0, 20.0),
      radius: between(edit rng, 10.0, 25.0),
    }),
    placed_flares: List.filled_by(3, _ => Flare {
      peak_time: date + between(edit rng, -0.1, 0.05),
      width: 0.05,
      amplitude: between(edit rng, 0.01, 0.1),
      latitude: between(edit rng, -30.0, 30.0),
      longitude: between(edit rng, -30.0, 30.0),
    }),
    planets: List.filled_by(3, _ => any_planet(edit rng, date, between(edit rng, 0.1, 0.3))),
    neighbor: Neighbor {
      brightness: between(edit rng, 0.2, 0.6),
      limb: any_limb(edit rng),
      companion: Companion {
        brightness: between(edit rng, 0.2, 0.6),
        limb: any_limb(edit rng),
        body: any_planet(edit rng, date, between(edit rng, 0.5, 1.3)),
      },
    },
  }
}

const points = 20_000

// Whether a planet that's nearer than `z` is in front of a point of the sky.
fn is_hidden(planets: [Planet], time: F64, x: F64, y: F64, z: F64) -> Bool {
  planets.any(planet => {
    place = place_on(planet.orbit, time)
    place.z > z and (place.x - x).hypot(place.y - y) < planet.radius
  })
}

fn spot_change(setup: Setup, spot: Spot, time: F64) -> F64 {
  older = setup.placed_spots.filter(other => other.life.start < spot.life.start)
  with_it = older + [spot]
  sum_over_disk(0.0, 0.0, 1.0, points, (x, y) => {
    brightness_at(setup.star, with_it, time, x, y) - brightness_at(setup.star, older, time, x, y)
  })
}

fn flare_change(setup: Setup, flare: Flare, time: F64) -> F64 {
  place = place_of_flare(setup.star, flare, time)
  if place.z < 0.0 or is_hidden(setup.planets, time, place.x, place.y, 0.0) { return 0.0 }
  flare.brightness(time - flare.peak_time) * place.z
}

fn transit_change(setup: Setup, planet: Planet, time: F64) -> F64 {
  place = place_on(planet.orbit, time)
  if place.z < 0.0 { return 0.0 }

  nearer = setup.planets
    .map(other => (place_on(other.orbit, time), other.radius))
    .filter(((theirs, _)) => theirs.z > place.z)
  sum_over_disk(place.x, place.y, planet.radius, points, (x, y) => {
    if nearer.any(((theirs, radius)) => (theirs.x - x).hypot(theirs.y - y) < radius) { return 0.0 }
    -brightness_at(setup.star, setup.placed_spots, time, x, y)
  })
}

// Returns what the neighbor loses, and what its companion does.
fn eclipse_changes(neighbor: Neighbor, companion: Companion, time: F64) -> (F64, F64) {
  (place, radius) = (place_on(companion.body.orbit, time), companion.body.radius)
  lost = sum_over_disk(place.x, place.y, radius, 10 * points, (x, y) => {
    if place.z > 0.0 {
      return neighbor.brightness * clear_brightness(neighbor.limb, x, y)
    }

    if x.hypot(y) >= 1.0 { return 0.0 }
    companion.brightness / (radius * radius)
      * clear_brightness(companion.limb, (x - place.x) / radius, (y - place.y) / radius)
  })

  if place.z > 0.0 { (-lost, 0.0) } else { (0.0, -lost) }
}

fn charged(truth: Truth, is_meant: fn(Cause) -> Bool) -> F64 {
  truth.shares[0].filter(share => is_meant(share.cause)).sum(share => share.change)
}

fn charged_to(truth: Truth, kind: CrossingKind) -> F64 {
  charged(truth, cause => cause is :crossing(at) and truth.crossings[at].kind == kind)
}

test "each cause is charged what a plain picture says" {
  var rng = random.new(each(0..24))
  date = if rng.chance(0.5) { 0.0 } else { 2_457_000.0 }
  setup = crowded(edit rng, date)
  companion = setup.neighbor.companion else panic("it has one")
  all_light = 1.0 + setup.neighbor.brightness + companion.brightness

  // A look at the crowd, or at the neighbor in front of its companion.
  middle = each(date, companion.body.swapped_with_star().orbit.transit_time)
  time = middle + between(edit rng, -0.04, 0.04)

  // The second exposure fills the truth with events that the first has no share of.
  schedule = [time, date - 7.0].map(at => exposure(at - 1e-8, at + 1e-8))
  truth = System(setup).observe(schedule).truth

  // The margins are for the picture's coarse points.
  for spot in setup.placed_spots {
    change = charged(truth, cause => cause is :spot(at) and truth.spots[at] == spot)
    expect (change * all_light).is_near(spot_change(setup, spot, time), 5e-4)
  }

  for flare in setup.placed_flares {
    change = charged(truth, cause => cause is :flare(at) and truth.flares[at] == flare)
    is_alight = -1.0 < (time - flare.peak_time) / flare.width < 40.0
    expect (change * all_light).is_near(
      if is_alight { flare_change(setup, flare, time) } else { 0.0 },
      1e-8,
    )
  }

  for at, planet in setup.planets {
    expect (charged_to(truth, :transit(at)) * all_light).is_near(
      transit_change(setup, planet, time),
      1e-4,
    )
  }

  (primary, secondary) = eclipse_changes(setup.neighbor, companion, time)
  expect (charged_to(truth, :primary_eclipse) * all_light).is_near(primary, 1e-4)
  expect (charged_to(truth, :secondary_eclipse) * all_light).is_near(secondary, 1e-4)
}

// Whether a body's disk overlaps its star's, on the near side for a `side` of 1, or the far for -1.
fn is_crossing(body: Planet, side: F64, time: F64) -> Bool {
  place = place_on(body.orbit, time)
  side * place.z > 0.0 and place.x.hypot(place.y) < 1.0 + body.radius
}

test "the truth lists each crossing that a plain scan finds, once and in order" (seed: u64) {
  var rng = random.new(seed)
  date = if rng.chance(0.5) { 0.0 } else { 2_457_000.0 }
  setup = Setup { ..crowded(edit rng, date), placed_spots: [] }
  binary = (setup.neighbor.companion else panic("it has one")).body

  // The schedule often begins or ends partway through a crossing.
  (start, end) = (date + between(edit rng, -3.0, 0.1), date + between(edit rng, 2.0, 6.0))
  schedule = [exposure(end - 1e-6, end), exposure(start, start + 1e-6)]
  crossings = System(setup).observe(schedule).truth.crossings
  expect crossings.map(crossing => crossing.time.start).is_sorted()

  var bodies = List.filled_by(3, at => (CrossingKind.transit(at), setup.planets[at], 1.0))
  bodies.extend([(:primary_eclipse, binary, 1.0), (:secondary_eclipse, binary, -1.0)])
  for (kind, body, side) in bodies {
    own = crossings.filter(crossing => crossing.kind == kind)
    for step in 0..=200 {
      time = start + (end - start) * F64(step) / 200.0
      expect own.count(crossing => crossing.time.has(time)) == Int(is_crossing(body, side, time))
    }

    for crossing in own {
      expect crossing.time.start < end and start < crossing.time.end
      for (contact, inward) in [(crossing.time.start, 1e-7), (crossing.time.end, -1e-7)] {
        expect is_crossing(body, side, contact + inward)
        expect not is_crossing(body, side, contact - inward)
      }

      // Its number counts the whole orbits since the one at the transit time.
      orbits = (crossing.time.middle() - body.orbit.transit_time) / body.orbit.period
      expect F64(crossing.number) == if side > 0.0 { orbits.round() } else { orbits.floor() }
    }
  }
}
