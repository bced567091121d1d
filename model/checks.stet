// Refuses impossible input. All the ranges are here, and each of them also keeps out NaN.

import ./limb { LimbDarkening }
import ./orbit { Planet }
import ./setup { Exposure, Setup }

// Why some input was refused, such as "planets[1].orbit.period" and "must be from 0.001 to
// 10000000".
pub data Problem { field: Text, reason: Text }

// There's room for Julian dates, and a double still tells times apart to a fraction of a
// millisecond.
const max_days = 1e7

fn check_range(field: Str, value: F64, low: F64, high: F64) fails Problem {
  claim succeeds == (low <= value <= high)

  if not low <= value <= high {
    fail Problem { field, reason: "must be from {low} to {high}, but is {value}" }
  }
}

fn check_time(field: Str, time: F64) fails Problem { check_range(field, time, -max_days, max_days) }

fn check_angle(field: Str, degrees: F64) fails Problem {
  check_range(field, degrees, -360.0, 360.0)
}

// Runs the checks of a part of the input, and names that part in a refusal.
fn check_part(name: Str, check: fn() fails Problem) fails Problem {
  check() catch problem { fail Problem { ..problem, field: "{name}.{problem.field}" } }
}

fn check_each<T>(name: Str, items: [T], check: fn(T) fails Problem) fails Problem {
  for at, item in items {
    check(item) catch problem {
      fail Problem { ..problem, field: "{name}[{at}].{problem.field}" }
    }
  }
}

// The disk has to dim all the way from its center to its edge, and not go below zero.
fn check_limb(limb: LimbDarkening) fails Problem {
  check_range("linear", limb.linear, 0.0, 2.0)

  // Two decimals that add up to 1 may come to a little more as doubles.
  check_range("quadratic", limb.quadratic, -limb.linear / 2.0, 1.0 - limb.linear + F64.epsilon())
}

fn check_planet(planet: Planet) fails Problem {
  orbit = planet.orbit
  check_range("radius", planet.radius, 1e-3, 1e3)
  check_range("orbit.period", orbit.period, 1e-3, max_days)
  check_time("orbit.transit_time", orbit.transit_time)
  check_range("orbit.semi_major_axis", orbit.semi_major_axis, 1.0, 1e6)
  check_range("orbit.inclination", orbit.inclination, 0.0, 180.0)
  check_range("orbit.eccentricity", orbit.eccentricity, 0.0, 0.99)
  check_angle("orbit.periastron", orbit.periastron)
  check_angle("orbit.obliquity", orbit.obliquity)

  if orbit.semi_major_axis * (1.0 - orbit.eccentricity) <= 1.0 + planet.radius {
    fail Problem { field: "orbit", reason: "runs into the star" }
  }
}

pub fn check_setup(setup: Setup) fails Problem {
  check_part("limb", () => check_limb(setup.limb))
  check_each("planets", setup.planets, check_planet)
}

fn check_exposure(exposure: Exposure) fails Problem {
  check_time("time.start", exposure.time.start)
  check_time("time.end", exposure.time.end)
  if exposure.time.length() < 1e-9 {
    fail Problem { field: "time.end", reason: "must be at least 1e-9 days after the start" }
  }
}

pub fn check_schedule(schedule: [Exposure]) fails Problem {
  check_each("schedule", schedule, check_exposure)
}
