// How the star turns, and how its circles of latitude look from the observer. Apart from the fields
// of Rotation, angles are in radians. Longitude 0 faces the observer.

import math { pi, tau }
import vectors { Vec3, vec3 }
import ./accuracy { steps_per_turn }
import ./interval { Interval }
import ./limb { LimbDarkening }
import ./ring { Arc, half_width_above }

pub data Rotation {
  // At the equator, in days.
  period: F64,
  // Of the spin axis, in degrees. At 90 the equator faces the observer, and at 0 the north pole.
  inclination: F64 = 90.0,
  // A latitude turns at 1 - shear sin(latitude)^2 of the equator's rate. The Sun's is about 0.2.
  shear: F64 = 0.0,
}

// In radians a day.
pub fn Rotation.rate(self, latitude: F64) -> F64 {
  tau / @period * (1.0 - @shear * latitude.sin().powi(2))
}

// Returns the longest step of time that follows the turning closely.
pub fn Rotation.step(self) -> F64 { @period / max(1.0, 1.0 - @shear) / steps_per_turn }

// The star's inclination, in the form that the geometry uses.
pub data Tilt { angle: F64, sin: F64, cos: F64 }

pub fn Rotation.tilt(self) -> Tilt {
  angle = @inclination.to_radians()
  Tilt { angle, sin: angle.sin(), cos: angle.cos() }
}

// Nearer to a pole than this latitude, the surface is always in view, or never.
pub fn Tilt.polar_latitude(self) -> F64 { min(@angle, pi - @angle) }

// Turns a point that's counted toward longitude 90, toward the north pole and toward longitude 0
// into its place on the sky.
pub fn Tilt.to_sky(self, point: Vec3<F64>) -> Vec3<F64> {
  vec3(point.x, point.y * @sin - point.z * @cos, point.y * @cos + point.z * @sin)
}

pub fn Tilt.from_sky(self, place: Vec3<F64>) -> Vec3<F64> {
  vec3(place.x, place.y * @sin + place.z * @cos, place.z * @sin - place.y * @cos)
}

pub fn Tilt.latitude_of(self, place: Vec3<F64>) -> F64 {
  point = @from_sky(place)
  point.y.atan2(point.x.hypot(point.z))
}

// A circle of latitude. Its height above the equator's plane and its radius are in radii of the
// star.
pub data Parallel { height: F64, radius: F64, tilt: Tilt }

pub fn Tilt.parallel(self, latitude: F64) -> Parallel {
  Parallel { height: latitude.sin(), radius: latitude.cos(), tilt: self }
}

// Returns a point's place on the sky. Its z is its mu, which is negative on the far side.
pub fn Parallel.point(self, longitude: F64) -> Vec3<F64> {
  @tilt.to_sky(vec3(@radius * longitude.sin(), @height, @radius * longitude.cos()))
}

pub fn Parallel.far_side(self) -> Arc {
  Arc { middle: pi, half_width: half_width_above(@height * @tilt.cos, @radius * @tilt.sin) }
}

// Returns the light from some longitudes on the near side, for each radian of latitude.
pub fn Parallel.light(self, limb: LimbDarkening, longitudes: Interval) -> F64 {
  // Light is a cubic in mu, which is a + b cos(longitude). So it's a cubic in that cosine.
  (a, b) = (@height * @tilt.cos, @radius * @tilt.sin)
  (c1, c2, c3) = limb.surface_cubic()
  p0 = a * (c1 + a * (c2 + a * c3))
  p1 = b * (c1 + a * (2.0 * c2 + 3.0 * a * c3))
  p2 = b * b * (c2 + 3.0 * a * c3)
  p3 = b * b * b * c3

  var total = (p0 + p2 / 2.0) * longitudes.length()
  for (longitude, sign) in [(longitudes.end, 1.0), (longitudes.start, -1.0)] {
    (sin, cos) = (longitude.sin(), longitude.cos())
    total += sign * sin * (p1 + p2 * cos / 2.0 + p3 * (1.0 - sin * sin / 3.0))
  }

  total * @radius
}
