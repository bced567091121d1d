// A slow, plain picture of the star for tests to compare with. It asks what's at each point of the
// sky, and uses none of the library's geometry.

import math { pi }
import ./face { Star }
import ./flares { Flare }
import ./limb { LimbDarkening }
import ./orbit { Orbit }
import ./spots { Spot }

// Whether the point that's now at this latitude and longitude is in the spot. It's carried back to
// the spot's birth, when the spot was round.
fn is_in_spot(star: Star, spot: Spot, time: F64, latitude: F64, longitude: F64) -> Bool {
  if not spot.life.start < time < spot.life.end { return false }

  center = spot.latitude.to_radians()
  then = longitude - rate(star, latitude) * (time - spot.life.start)
  center_then =
    spot.longitude.to_radians() - rate(star, center) * (spot.peak_time - spot.life.start)
  cos_apart =
    latitude.sin() * center.sin() + latitude.cos() * center.cos() * (then - center_then).cos()

  grown = (time - spot.life.start) / (spot.peak_time - spot.life.start)
  left = (spot.life.end - time) / (spot.life.end - spot.peak_time)
  1.0 - cos_apart < min(grown, left) * (1.0 - spot.radius.to_radians().cos())
}

fn rate(star: Star, latitude: F64) -> F64 {
  2.0 * pi * (1.0 - star.rotation.shear * latitude.sin() * latitude.sin()) / star.rotation.period
}

// Returns the light from a unit of the sky's area at a point.
pub fn brightness_at(star: Star, spots: [Spot], time: F64, x: F64, y: F64) -> F64 {
  if x * x + y * y >= 1.0 { return 0.0 }

  z = (1.0 - x * x - y * y).sqrt()
  tilt = star.rotation.inclination.to_radians()
  north = y * tilt.sin() + z * tilt.cos()
  forward = z * tilt.sin() - y * tilt.cos()
  (latitude, longitude) = (north.atan2(x.hypot(forward)), x.atan2(forward))
  is_dark = spots.any(spot => is_in_spot(star, spot, time, latitude, longitude))

  clear_brightness(star.limb, x, y) * if is_dark { star.spot_contrast } else { 1.0 }
}

// The same, for a star without spots.
pub fn clear_brightness(limb: LimbDarkening, x: F64, y: F64) -> F64 {
  if x * x + y * y >= 1.0 { return 0.0 }

  (u1, u2, slant) = (limb.linear, limb.quadratic, 1.0 - (1.0 - x * x - y * y).sqrt())
  (1.0 - u1 * slant - u2 * slant * slant) / (pi * (1.0 - u1 / 3.0 - u2 / 6.0))
}

// A place on the sky. Its z points at the observer.
pub data Place { x: F64, y: F64, z: F64 }

// Follows an orbit by its true anomaly, and solves Kepler's equation by halving.
pub fn place_on(orbit: Orbit, time: F64) -> Place {
  (e, periastron) = (orbit.eccentricity, orbit.periastron.to_radians())
  stretch = ((1.0 + e) / (1.0 - e)).sqrt()
  at_transit = 2.0 * (((pi / 2.0 - periastron) / 2.0).tan() / stretch).atan()
  mean = at_transit - e * at_transit.sin() + 2.0 * pi * (time - orbit.transit_time) / orbit.period

  var low = mean - 1.0, high = mean + 1.0
  for _ in 0..50 {
    middle = (low + high) / 2.0
    if middle - e * middle.sin() < mean { low = middle } else { high = middle }
  }

  phase = periastron + 2.0 * (stretch * (low / 2.0).tan()).atan()
  distance = orbit.semi_major_axis * (1.0 - e * low.cos())
  (tilt, turn) = (orbit.inclination.to_radians(), orbit.obliquity.to_radians())
  (x, y) = (-distance * phase.cos(), -distance * phase.sin() * tilt.cos())
  Place {
    x: x * turn.cos() - y * turn.sin(),
    y: x * turn.sin() + y * turn.cos(),
    z: distance * phase.sin() * tilt.sin(),
  }
}

pub fn place_of_flare(star: Star, flare: Flare, time: F64) -> Place {
  (latitude, tilt) = (flare.latitude.to_radians(), star.rotation.inclination.to_radians())
  longitude = flare.longitude.to_radians() + rate(star, latitude) * (time - flare.peak_time)
  forward = latitude.cos() * longitude.cos()
  Place {
    x: latitude.cos() * longitude.sin(),
    y: latitude.sin() * tilt.sin() - forward * tilt.cos(),
    z: latitude.sin() * tilt.cos() + forward * tilt.sin(),
  }
}

// Adds up f over a disk, at points that are spread like a sunflower's seeds.
pub fn sum_over_disk(x: F64, y: F64, radius: F64, points: Size, f: fn(F64, F64) -> F64) -> F64 {
  var total = 0.0
  for at in 0..points {
    distance = radius * ((F64(at) + 0.5) / F64(points)).sqrt()
    angle = F64(at) * pi * (3.0 - 5.0.sqrt())
    total += f(x + distance * angle.cos(), y + distance * angle.sin())
  }

  total * pi * radius * radius / F64(points)
}

// The textbook area that two circles share.
pub fn lens_area(a: F64, b: F64, apart: F64) -> F64 {
  if apart >= a + b { return 0.0 }
  if apart <= (a - b).abs() { return pi * min(a, b).powi(2) }
  angle_a = ((apart * apart + a * a - b * b) / (2.0 * apart * a)).acos()
  angle_b = ((apart * apart + b * b - a * a) / (2.0 * apart * b)).acos()
  a * a * (angle_a - angle_a.sin() * angle_a.cos())
    + b * b * (angle_b - angle_b.sin() * angle_b.cos())
}

// Something round that darkens the star: a body's disk, or a spot that shear hasn't stretched,
// which is given by its center and its radius in radians.
pub type Round = disk(Place, F64) | cap(Place, F64)

// The shape covers the points of the surface where `toward` dotted with (x, y) is above `level`,
// among those that are this angle from the middle of the star's face.
fn Round.on_ring(self, angle: F64) -> (Place, F64) {
  match self {
    :disk(toward, radius) => (
      toward,
      (angle.sin().powi(2) + toward.x * toward.x + toward.y * toward.y - radius * radius) / 2.0,
    )
    :cap(toward, radius) => (toward, radius.cos() - toward.z * angle.cos())
  }
}

// The angles from the middle of the face at which its edge is nearest and furthest.
fn Round.extremes(self) -> List<F64> {
  match self {
    :disk(center, radius) =>
      [radius, -radius].map(side => min((center.x.hypot(center.y) + side).abs(), 1.0).asin())
    :cap(center, radius) => [radius, -radius].map(
      side => max((center.x.hypot(center.y).atan2(center.z) + side).cos(), 0.0).acos()
    )
  }
}

// Returns the clear star's light that each shape covers and no earlier one does. It goes round so
// many rings of the sky that it's good to a part in ten million, however thin a sliver is.
pub fn light_under(limb: LimbDarkening, shapes: [Round]) -> List<F64> {
  stops = (shapes.flat_map(shape => shape.extremes()) + [0.0, pi / 2.0]).sorted()
  var light = List.filled(shapes.size, 0.0)
  for band in 1..stops.size {
    half = (stops[band] - stops[band - 1]) / 2.0
    if half == 0.0 { continue }

    // The rings crowd toward the ends of the band, where a shape's width changes fastest.
    for step in 0..1500 {
      turn = pi * (F64(step) + 0.5) / 1500.0
      angle = stops[band] - half * (1.0 + turn.cos())
      area = angle.sin() * angle.cos() * half * turn.sin() * 2.0 * (pi / 3000.0).sin()
      for at, covered in angles_under(shapes.map(shape => shape.on_ring(angle)), angle.sin()) {
        light[at] += covered * area * clear_brightness(limb, angle.sin(), 0.0)
      }
    }
  }

  light
}

// Cuts a ring at every shape's edge, and gives each piece to the first shape that covers it.
fn angles_under(shapes: [(Place, F64)], ring: F64) -> List<F64> {
  var cuts: List<F64> = [0.0, 2.0 * pi]
  for (toward, level) in shapes {
    half = (level / (ring * toward.x.hypot(toward.y))).acos()
    if half.is_nan() { continue }
    cuts.extend([half, -half].map(side => (toward.y.atan2(toward.x) + side).floor_mod(2.0 * pi)))
  }

  cuts.sort()
  var angles = List.filled(shapes.size, 0.0)
  for at in 1..cuts.size {
    middle = (cuts[at - 1] + cuts[at]) / 2.0
    (x, y) = (ring * middle.cos(), ring * middle.sin())
    first =
      shapes.find_where(((toward, level)) => toward.x * x + toward.y * y > level) else continue
    angles[first] += cuts[at] - cuts[at - 1]
  }

  angles
}

// Returns many places around a spot's edge, in order. Those on the far side are moved out to the
// star's edge. The spot mustn't cover a pole, or the middle of the far side.
pub fn outline_at_peak(star: Star, spot: Spot) -> List<Place> {
  (center, radius) = (spot.latitude.to_radians(), spot.radius.to_radians())
  tilt = star.rotation.inclination.to_radians()
  List.filled_by(40_000, step => {
    bearing = 2.0 * pi * F64(step) / 40_000.0
    latitude = (center.sin() * radius.cos() + center.cos() * radius.sin() * bearing.cos()).asin()
    longitude = spot.longitude.to_radians()
      + (bearing.sin() * radius.sin() * center.cos()).atan2(
        radius.cos() - center.sin() * latitude.sin()
      )
      + (rate(star, latitude) - rate(star, center)) * (spot.peak_time - spot.life.start)

    forward = latitude.cos() * longitude.cos()
    (x, y) = (latitude.cos() * longitude.sin(), latitude.sin() * tilt.sin() - forward * tilt.cos())
    z = latitude.sin() * tilt.cos() + forward * tilt.sin()
    if z >= 0.0 {
      Place { x, y, z }
    } else {
      Place { x: x / x.hypot(y), y: y / x.hypot(y), z: 0.0 }
    }
  })
}

// Returns the area of the sky that's inside both an outline and a circle. It pulls the outline in
// to the circle wherever it's outside, and adds up triangles.
pub fn area_within(outline: [Place], x: F64, y: F64, radius: F64) -> F64 {
  pulled = outline.map(place => {
    scale = min(radius / (place.x - x).hypot(place.y - y), 1.0)
    ((place.x - x) * scale, (place.y - y) * scale)
  })

  var twice = 0.0
  for at, (from_x, from_y) in pulled {
    (to_x, to_y) = pulled[(at + 1) % pulled.size]
    twice += from_x * to_y - from_y * to_x
  }

  twice.abs() / 2.0
}
