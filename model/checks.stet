// Refuses impossible input. Each range also keeps out NaN, and possible.stet has to agree with it.

import ./chance { Range }
import ./face { Star }
import ./flares { Flare, FlareActivity }
import ./granulation { Granulation }
import ./interval { Interval }
import ./limb { LimbDarkening }
import ./neighbor { Neighbor }
import ./orbit { Planet }
import ./possible
import ./pulsation { Pulsation }
import ./rotation { Rotation }
import ./setup { Exposure, Setup }
import ./spots { Spot, SpotActivity }

// Why some input was refused, such as "planets[1].orbit.period" and "must be from 0.001 to
// 10000000".
pub data Problem { field: Text, reason: Text }

// There's room for Julian dates, and a double still tells times apart to a fraction of a
// millisecond.
const max_days = 1e7

fn check_range(field: Str, value: F64, low: F64, high: F64) fails Problem {
  claim succeeds == (low <= value <= high)

  if not low <= value <= high { fail out_of_range(field, value, low, high) }
}

fn out_of_range(field: Str, value: F64, low: F64, high: F64) -> Problem {
  Problem { field, reason: "must be from {low} to {high}, but is {value}" }
}

// Tidies a number that was worked out from the input, and that rounding may have moved by `error`.
// Returns the shortest decimal that's so close, among those that keep the refusal true.
fn without_dust(number: F64, error: F64, keeps_refusal: fn(F64) -> Bool) -> F64 {
  for places in 0..=17 {
    rounded = number.to_fixed(places).to_float() else panic("a number reads back")
    if rounded.is_near(number, error) and keeps_refusal(rounded) { return rounded }
  }

  number
}

fn check_time(field: Str, time: F64) fails Problem { check_range(field, time, -max_days, max_days) }

fn check_angle(field: Str, degrees: F64) fails Problem {
  check_range(field, degrees, -360.0, 360.0)
}

fn check_interval(time: Interval) fails Problem {
  check_time("start", time.start)
  check_time("end", time.end)
  if not time.length() >= 1e-9 {
    fail Problem { field: "end", reason: "must be at least 1e-9 days after the start" }
  }
}

fn check_bounds(range: Range, low: F64, high: F64) fails Problem {
  check_range("low", range.low, low, high)
  check_range("high", range.high, range.low, high)
}

// Runs the checks of a part of the input, and names that part in a refusal.
fn check_part(name: Str, check: fn() fails Problem) fails Problem {
  check() catch problem { fail Problem { ..problem, field: "{name}.{problem.field}" } }
}

fn check_each<T>(name: Str, items: [T], check: fn(T) fails Problem) fails Problem {
  claim succeeds == every item in items { check(item) succeeds }

  for at, item in items {
    check(item) catch problem {
      fail Problem { ..problem, field: "{name}[{at}].{problem.field}" }
    }
  }
}

// The disk has to dim all the way from its center to its edge, and not go below zero.
fn check_limb(limb: LimbDarkening) fails Problem {
  check_range("linear", limb.linear, 0.0, 2.0)

  // Two decimals that add up to 1 may come to a little more as doubles.
  (low, high) = (-limb.linear / 2.0, 1.0 - limb.linear + F64.epsilon())
  if not low <= limb.quadratic <= high {
    limit = without_dust(1.0 - limb.linear, F64.epsilon(), rounded => low <= rounded <= high)
    fail out_of_range("quadratic", limb.quadratic, low, limit)
  }
}

fn check_star(star: Star) fails Problem {
  claim succeeds == possible.is_possible_star(star)

  check_part("limb", () => check_limb(star.limb))
  check_range("rotation.period", star.rotation.period, 1e-3, max_days)
  check_range("rotation.inclination", star.rotation.inclination, 0.0, 180.0)
  check_range("rotation.shear", star.rotation.shear, -1.0, 1.0)
  check_range("spot_contrast", star.spot_contrast, 0.0, 1.0)
}

// The work of following a spot grows with how far shear has wound it up. On the Sun, the equator
// doesn't gain even one lap on the poles in a spot's life.
const max_laps = 1000.0

fn check_winding(field: Str, lifetime: F64, rotation: Rotation) fails Problem {
  if lifetime * rotation.shear.abs() / rotation.period > max_laps {
    fail Problem { field, reason: "lets the equator lap the poles more than {max_laps} times" }
  }
}

fn check_spot(spot: Spot, rotation: Rotation) fails Problem {
  claim succeeds == possible.is_possible_spot(spot, rotation)

  check_part("life", () => check_interval(spot.life))
  check_winding("life", spot.life.length(), rotation)
  check_range("peak_time", spot.peak_time, spot.life.start, spot.life.end)
  check_range("latitude", spot.latitude, -90.0, 90.0)
  check_angle("longitude", spot.longitude)
  check_range("radius", spot.radius, 0.01, 90.0)
}

fn check_spot_activity(activity: SpotActivity, rotation: Rotation) fails Problem {
  claim succeeds == possible.is_possible_spot_activity(activity, rotation)

  check_range("count", activity.count, 0.0, 1000.0)
  if activity.count == 0.0 { return }

  check_range("lifetime", activity.lifetime, 1e-3, max_days)
  check_winding("lifetime", activity.lifetimes().high, rotation)
  check_part("radius", () => check_bounds(activity.radius, 0.01, 90.0))
  check_part("latitude", () => check_bounds(activity.latitude, 0.0, 90.0))
}

const min_amplitude = 1e-6
const max_amplitude = 1e3

fn check_width(days: F64) fails Problem { check_range("width", days, 1e-5, 1.0) }

fn check_flare(flare: Flare) fails Problem {
  claim succeeds == possible.is_possible_flare(flare)

  check_time("peak_time", flare.peak_time)
  check_width(flare.width)
  check_range("amplitude", flare.amplitude, min_amplitude, max_amplitude)
  check_range("latitude", flare.latitude, -90.0, 90.0)
  check_angle("longitude", flare.longitude)
}

fn check_flare_activity(activity: FlareActivity) fails Problem {
  claim succeeds == possible.is_possible_flare_activity(activity)

  check_range("per_day", activity.per_day, 0.0, 1000.0)
  if activity.per_day == 0.0 { return }

  check_part("amplitude", () => check_bounds(activity.amplitude, min_amplitude, max_amplitude))
  check_width(activity.width)
}

fn check_planet(planet: Planet) fails Problem {
  claim succeeds == possible.is_possible_planet(planet)

  orbit = planet.orbit
  check_range("radius", planet.radius, 1e-3, 1e3)
  check_range("orbit.period", orbit.period, 1e-3, max_days)
  check_time("orbit.transit_time", orbit.transit_time)
  check_range("orbit.semi_major_axis", orbit.semi_major_axis, 1.0, 1e6)
  check_range("orbit.inclination", orbit.inclination, 0.0, 180.0)
  check_range("orbit.eccentricity", orbit.eccentricity, 0.0, 0.99)
  check_angle("orbit.periastron", orbit.periastron)
  check_angle("orbit.obliquity", orbit.obliquity)

  if not orbit.semi_major_axis * (1.0 - orbit.eccentricity) > 1.0 + planet.radius {
    fail Problem { field: "orbit", reason: "runs into the star" }
  }
}

fn check_brightness(brightness: F64) fails Problem {
  check_range("brightness", brightness, 0.0, 1e6)
}

fn check_neighbor(neighbor: Neighbor) fails Problem {
  claim succeeds == possible.is_possible_neighbor(neighbor)

  check_brightness(neighbor.brightness)
  check_part("limb", () => check_limb(neighbor.limb))
  companion = neighbor.companion else return
  if neighbor.brightness == 0.0 {
    fail Problem { field: "brightness", reason: "must be above 0, since there's a companion" }
  }

  check_part("companion", () => {
    check_brightness(companion.brightness)
    check_part("limb", () => check_limb(companion.limb))
    check_part("body", () => check_planet(companion.body))
  })
}

const max_granulation = 0.02
const max_pulsation = 0.5

fn check_flicker_days(field: Str, days: F64) fails Problem { check_range(field, days, 1e-4, 1e4) }

fn check_granulation(granulation: Granulation) fails Problem {
  claim succeeds == possible.is_possible_granulation(granulation)

  check_range("amplitude", granulation.amplitude, 0.0, max_granulation)
  check_flicker_days("timescale", granulation.timescale)
}

fn check_pulsation(pulsation: Pulsation) fails Problem {
  claim succeeds == possible.is_possible_pulsation(pulsation)

  check_range("amplitude", pulsation.amplitude, 0.0, max_pulsation)
  check_flicker_days("period", pulsation.period)
  check_time("peak_time", pulsation.peak_time)
}

// Names the first entry of a list that takes the sum of its amplitudes over the limit.
fn check_total(name: Str, amplitudes: [F64], limit: F64) fails Problem {
  claim succeeds == possible.stays_within(amplitudes, limit)

  var total = 0.0
  for at, amplitude in amplitudes {
    invariant identical(total, amplitudes[..at].sum())

    total += amplitude

    // Decimals that add up to the limit may come to a little more as doubles, with each addition.
    if not total <= limit * (1.0 + F64(at) * F64.epsilon()) {
      // Each rounding is up to half an epsilon of the total. There's one for each of the `at`
      // additions, one for all of the caller's decimals together, and one for the tidied decimal.
      roundings = at + 2
      error = total * F64(roundings) * F64.epsilon() / 2.0
      sum = without_dust(total, error, rounded => rounded > limit)
      fail Problem {
        field: "{name}[{at}].amplitude",
        reason: "takes the sum of the amplitudes to {sum}, which is more than {limit}",
      }
    }
  }
}

pub fn check_setup(setup: Setup) fails Problem {
  claim succeeds == possible.is_possible(setup)

  rotation = setup.star.rotation
  check_part("star", () => check_star(setup.star))
  check_part("spot_activity", () => check_spot_activity(setup.spot_activity, rotation))
  check_each("placed_spots", setup.placed_spots, spot => check_spot(spot, rotation))
  check_part("flare_activity", () => check_flare_activity(setup.flare_activity))
  check_each("placed_flares", setup.placed_flares, check_flare)
  check_each("planets", setup.planets, check_planet)
  check_part("neighbor", () => check_neighbor(setup.neighbor))
  check_each("granulations", setup.granulations, check_granulation)
  check_total("granulations", setup.granulations.map(each => each.amplitude), max_granulation)
  check_each("pulsations", setup.pulsations, check_pulsation)
  check_total("pulsations", setup.pulsations.map(each => each.amplitude), max_pulsation)
}

fn check_exposure(exposure: Exposure) fails Problem {
  check_part("time", () => check_interval(exposure.time))
  check_range("noise", exposure.noise, 0.0, 1e3)
  check_range("photon_noise", exposure.photon_noise, 0.0, 1e3)
}

pub fn check_schedule(schedule: [Exposure]) fails Problem {
  check_each("schedule", schedule, check_exposure)
}
