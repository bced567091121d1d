// A slow, plain picture of the star for tests to compare with. It asks what's at each point of the
// sky, and uses none of the library's geometry.

import math { pi }
import ./face { Star }
import ./spots { Spot }

// Whether the point that's now at this latitude and longitude is in the spot. It's carried back to
// the spot's birth, when the spot was round.
fn is_in_spot(star: Star, spot: Spot, time: F64, latitude: F64, longitude: F64) -> Bool {
  if not spot.life.start < time < spot.life.end { return false }

  center = spot.latitude.to_radians()
  then = longitude - rate(star, latitude) * (time - spot.life.start)
  center_then =
    spot.longitude.to_radians() - rate(star, center) * (spot.peak_time - spot.life.start)
  cos_apart =
    latitude.sin() * center.sin() + latitude.cos() * center.cos() * (then - center_then).cos()

  grown = (time - spot.life.start) / (spot.peak_time - spot.life.start)
  left = (spot.life.end - time) / (spot.life.end - spot.peak_time)
  1.0 - cos_apart < min(grown, left) * (1.0 - spot.radius.to_radians().cos())
}

fn rate(star: Star, latitude: F64) -> F64 {
  2.0 * pi * (1.0 - star.rotation.shear * latitude.sin() * latitude.sin()) / star.rotation.period
}

// Returns the light from a unit of the sky's area at a point.
pub fn brightness_at(star: Star, spots: [Spot], time: F64, x: F64, y: F64) -> F64 {
  if x * x + y * y >= 1.0 { return 0.0 }

  z = (1.0 - x * x - y * y).sqrt()
  tilt = star.rotation.inclination.to_radians()
  north = y * tilt.sin() + z * tilt.cos()
  forward = z * tilt.sin() - y * tilt.cos()
  (latitude, longitude) = (north.atan2(x.hypot(forward)), x.atan2(forward))
  is_dark = spots.any(spot => is_in_spot(star, spot, time, latitude, longitude))

  (u1, u2) = (star.limb.linear, star.limb.quadratic)
  clear = (1.0 - u1 * (1.0 - z) - u2 * (1.0 - z) * (1.0 - z)) / (pi * (1.0 - u1 / 3.0 - u2 / 6.0))
  if is_dark { clear * star.spot_contrast } else { clear }
}

// Adds up f over a disk, at points that are spread like a sunflower's seeds.
pub fn sum_over_disk(x: F64, y: F64, radius: F64, points: Size, f: fn(F64, F64) -> F64) -> F64 {
  var total = 0.0
  for at in 0..points {
    distance = radius * ((F64(at) + 0.5) / F64(points)).sqrt()
    angle = F64(at) * pi * (3.0 - 5.0.sqrt())
    total += f(x + distance * angle.cos(), y + distance * angle.sin())
  }

  total * pi * radius * radius / F64(points)
}
