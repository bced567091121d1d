// A slow, plain picture of the star for tests to compare with. It asks what's at each point of the
// sky, and uses none of the library's geometry.

import math { pi }
import ./face { Star }
import ./flares { Flare }
import ./limb { LimbDarkening }
import ./orbit { Orbit }
import ./spots { Spot }

// Whether the point that's now at this latitude and longitude is in the spot. It's carried back to
// the spot's birth, when the spot was round.
fn is_in_spot(star: Star, spot: Spot, time: F64, latitude: F64, longitude: F64) -> Bool {
  if not spot.life.start < time < spot.life.end { return false }

  center = spot.latitude.to_radians()
  then = longitude - rate(star, latitude) * (time - spot.life.start)
  center_then =
    spot.longitude.to_radians() - rate(star, center) * (spot.peak_time - spot.life.start)
  cos_apart =
    latitude.sin() * center.sin() + latitude.cos() * center.cos() * (then - center_then).cos()

  grown = (time - spot.life.start) / (spot.peak_time - spot.life.start)
  left = (spot.life.end - time) / (spot.life.end - spot.peak_time)
  1.0 - cos_apart < min(grown, left) * (1.0 - spot.radius.to_radians().cos())
}

fn rate(star: Star, latitude: F64) -> F64 {
  2.0 * pi * (1.0 - star.rotation.shear * latitude.sin() * latitude.sin()) / star.rotation.period
}

// Returns the light from a unit of the sky's area at a point.
pub fn brightness_at(star: Star, spots: [Spot], time: F64, x: F64, y: F64) -> F64 {
  if x * x + y * y >= 1.0 { return 0.0 }

  z = (1.0 - x * x - y * y).sqrt()
  tilt = star.rotation.inclination.to_radians()
  north = y * tilt.sin() + z * tilt.cos()
  forward = z * tilt.sin() - y * tilt.cos()
  (latitude, longitude) = (north.atan2(x.hypot(forward)), x.atan2(forward))
  is_dark = spots.any(spot => is_in_spot(star, spot, time, latitude, longitude))

  clear_brightness(star.limb, x, y) * if is_dark { star.spot_contrast } else { 1.0 }
}

// The same, for a star without spots.
pub fn clear_brightness(limb: LimbDarkening, x: F64, y: F64) -> F64 {
  if x * x + y * y >= 1.0 { return 0.0 }

  (u1, u2, slant) = (limb.linear, limb.quadratic, 1.0 - (1.0 - x * x - y * y).sqrt())
  (1.0 - u1 * slant - u2 * slant * slant) / (pi * (1.0 - u1 / 3.0 - u2 / 6.0))
}

// A place on the sky. Its z points at the observer.
pub data Place { x: F64, y: F64, z: F64 }

// Follows an orbit by its true anomaly, and solves Kepler's equation by halving.
pub fn place_on(orbit: Orbit, time: F64) -> Place {
  (e, periastron) = (orbit.eccentricity, orbit.periastron.to_radians())
  stretch = ((1.0 + e) / (1.0 - e)).sqrt()
  at_transit = 2.0 * (((pi / 2.0 - periastron) / 2.0).tan() / stretch).atan()
  mean = at_transit - e * at_transit.sin() + 2.0 * pi * (time - orbit.transit_time) / orbit.period

  var low = mean - 1.0, high = mean + 1.0
  for _ in 0..50 {
    middle = (low + high) / 2.0
    if middle - e * middle.sin() < mean { low = middle } else { high = middle }
  }

  phase = periastron + 2.0 * (stretch * (low / 2.0).tan()).atan()
  distance = orbit.semi_major_axis * (1.0 - e * low.cos())
  (tilt, turn) = (orbit.inclination.to_radians(), orbit.obliquity.to_radians())
  (x, y) = (-distance * phase.cos(), -distance * phase.sin() * tilt.cos())
  Place {
    x: x * turn.cos() - y * turn.sin(),
    y: x * turn.sin() + y * turn.cos(),
    z: distance * phase.sin() * tilt.sin(),
  }
}

pub fn place_of_flare(star: Star, flare: Flare, time: F64) -> Place {
  (latitude, tilt) = (flare.latitude.to_radians(), star.rotation.inclination.to_radians())
  longitude = flare.longitude.to_radians() + rate(star, latitude) * (time - flare.peak_time)
  forward = latitude.cos() * longitude.cos()
  Place {
    x: latitude.cos() * longitude.sin(),
    y: latitude.sin() * tilt.sin() - forward * tilt.cos(),
    z: latitude.sin() * tilt.cos() + forward * tilt.sin(),
  }
}

// Adds up f over a disk, at points that are spread like a sunflower's seeds.
pub fn sum_over_disk(x: F64, y: F64, radius: F64, points: Size, f: fn(F64, F64) -> F64) -> F64 {
  var total = 0.0
  for at in 0..points {
    distance = radius * ((F64(at) + 0.5) / F64(points)).sqrt()
    angle = F64(at) * pi * (3.0 - 5.0.sqrt())
    total += f(x + distance * angle.cos(), y + distance * angle.sin())
  }

  total * pi * radius * radius / F64(points)
}

// The textbook area that two circles share.
pub fn lens_area(a: F64, b: F64, apart: F64) -> F64 {
  if apart >= a + b { return 0.0 }
  if apart <= (a - b).abs() { return pi * min(a, b).powi(2) }
  angle_a = ((apart * apart + a * a - b * b) / (2.0 * apart * a)).acos()
  angle_b = ((apart * apart + b * b - a * a) / (2.0 * apart * b)).acos()
  a * a * (angle_a - angle_a.sin() * angle_a.cos())
    + b * b * (angle_b - angle_b.sin() * angle_b.cos())
}
