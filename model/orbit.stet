// Where an orbiting body is, and when it crosses its star.
//
// On the sky, y points along the star's spin axis toward its north pole, and the near side of the
// star turns toward +x. z points at the observer. Lengths are in radii of the star.

import math { pi, tau }
import vectors { Vec3, vec3 }
import ./interval { Interval }
import ./ring { wrap_angle }
import ./roots { boundary }
import ./silhouette { Silhouette }

// A fixed Kepler orbit. Times are in days, and angles in degrees.
pub data Orbit {
  period: F64,
  // Any one of the times when it's at conjunction, on the near side of the star.
  transit_time: F64,
  // In radii of the star.
  semi_major_axis: F64,
  // 90 is edge on. Below that, the body passes south of the star's center.
  inclination: F64 = 90.0,
  eccentricity: F64 = 0.0,
  // The argument of periastron. At 90, the body is closest to the star as it crosses.
  periastron: F64 = 0.0,
  // How far the orbit is turned counterclockwise on the sky. At 0, the body crosses the way that
  // the spots do.
  obliquity: F64 = 0.0,
}

// In what follows, a phase is an angle around the orbit, in radians. The body comes to the near
// side at 0, is at conjunction at pi / 2, and goes to the far side at pi.

// This form rises steadily with the phase, and never jumps by a turn.
fn Orbit.mean_anomaly(self, phase: F64) -> F64 {
  e = @eccentricity
  true_anomaly = phase - @periastron.to_radians()
  beta = e / (1.0 + (1.0 - e * e).sqrt())
  eccentric =
    true_anomaly - 2.0 * (beta * true_anomaly.sin()).atan2(1.0 + beta * true_anomaly.cos())
  eccentric - e * eccentric.sin()
}

// Returns the time from conjunction to a phase, which is negative for an earlier one.
fn Orbit.time_from_transit(self, phase: F64) -> F64 {
  (@mean_anomaly(phase) - @mean_anomaly(pi / 2.0)) / tau * @period
}

// Solves Kepler's equation by Newton's method, from Danby's first guess, which always converges.
fn eccentric_anomaly(mean: F64, e: F64) -> F64 {
  var angle = mean + 0.85 * e.copysign(mean)
  for _ in 0..50 {
    step = (angle - e * angle.sin() - mean) / (1.0 - e * angle.cos())
    angle -= step
    if step.abs() < 1e-12 { return angle }
  }

  panic("Kepler's equation didn't converge")
}

pub fn Orbit.position(self, time: F64) -> Vec3<F64> {
  e = @eccentricity
  turns = (time - @transit_time) / @period
  angle = eccentric_anomaly(wrap_angle(@mean_anomaly(pi / 2.0) + tau * (turns - turns.round())), e)

  // These are measured toward periastron, and at right angles to that.
  toward = @semi_major_axis * (angle.cos() - e)
  across = @semi_major_axis * (1.0 - e * e).sqrt() * angle.sin()

  (periastron, tilt, turn) =
    (@periastron.to_radians(), @inclination.to_radians(), @obliquity.to_radians())
  forward = toward * periastron.sin() + across * periastron.cos()
  x = across * periastron.sin() - toward * periastron.cos()
  y = -forward * tilt.cos()
  vec3(x * turn.cos() - y * turn.sin(), x * turn.sin() + y * turn.cos(), forward * tilt.sin())
}

// How far rounding may move a body along its orbit, in radians of mean anomaly. The arithmetic of
// `position` leaves about 1e-15. This is a hundred times that, so that twins aren't taken to
// pass each other, which would only waste time.
const rounding_in_position = 1e-13

// Each turn from the transit time adds about this, since the count of turns is a double too, and a
// turn is 2 pi radians. It has no such margin, because over thousands of turns that would hide a
// real lead of one planet over another.
const rounding_per_turn = 1e-15

// Returns about how far rounding may move the position, in radii of the star.
pub fn Orbit.rounding(self, time: F64) -> F64 {
  turns = (time - @transit_time).abs() / @period

  // Even at its top speed, the body goes no further than this in a radian of mean anomaly.
  per_radian = @semi_major_axis / (1.0 - @eccentricity)
  per_radian * (rounding_in_position + rounding_per_turn * turns)
}

// A dark body on an orbit, which has to stay clear of the star's surface.
pub data Planet {
  // In radii of the star.
  radius: F64,
  orbit: Orbit,
}

// Returns the star as a body that orbits this one, with lengths in this one's radii. Its transit
// time is the next time after this one's that this one is directly behind.
pub fn Planet.swapped_with_star(self) -> Planet {
  orbit = Orbit {
    ..@orbit,
    transit_time: @orbit.transit_time + @orbit.time_from_transit(1.5 * pi),
    semi_major_axis: @orbit.semi_major_axis / @radius,
    periastron: @orbit.periastron - 180.0,
  }

  Planet { radius: 1.0 / @radius, orbit }
}

// Returns the outline that the planet puts between the star and the observer, if any.
pub fn Planet.silhouette(self, time: F64) -> Silhouette? {
  // **Nothing from behind.**
  claim (result is not none) == (@orbit.position(time).z > 0.0)
  claim if result is some(outline) {
    place = @orbit.position(time)
    identical(outline, Silhouette { x: place.x, y: place.y, radius: @radius })
  }

  place = @orbit.position(time)
  if place.z > 0.0 { Silhouette { x: place.x, y: place.y, radius: @radius } } else { none }
}

// The planet's distance from the star on the sky, as a part of its true distance.
fn Orbit.foreshortening(self, phase: F64) -> F64 {
  phase.cos().hypot(phase.sin() * @inclination.to_radians().cos())
}

// The distance at which the disks touch, as a part of the orbit's semi-latus rectum.
fn Planet.reach(self) -> F64 {
  (1.0 + @radius) / (@orbit.semi_major_axis * (1.0 - @orbit.eccentricity * @orbit.eccentricity))
}

// Positive when the disks overlap, and negative when they don't, as at phases 0 and pi.
fn Planet.overlap(self, phase: F64) -> F64 {
  true_anomaly = phase - @orbit.periastron.to_radians()
  @reach() * (1.0 + @orbit.eccentricity * true_anomaly.cos()) - @orbit.foreshortening(phase)
}

// Whether overlap / sin(phase) is rising. Unlike the overlap itself, that has a single peak on the
// near side. So an orbit has at most one crossing, which includes the peak.
fn Planet.is_before_peak(self, phase: F64) -> Bool {
  lean = phase.cos() + @orbit.eccentricity * @orbit.periastron.to_radians().cos()
  phase.cos() > @reach() * lean * @orbit.foreshortening(phase)
}

// Enough to pin a phase to the last bit.
const phase_halvings = 60

// Returns the times of first and last contact, counted from `transit_time`, or none if the planet
// misses the star. An eccentric orbit may graze the star away from conjunction, and not at it.
pub fn Planet.contacts(self) -> Interval? {
  peak = boundary(0.0, pi, phase_halvings, phase => @is_before_peak(phase))
  if @overlap(peak) <= 0.0 { return none }

  first = boundary(peak, 0.0, phase_halvings, phase => @overlap(phase) > 0.0)
  last = boundary(peak, pi, phase_halvings, phase => @overlap(phase) > 0.0)
  Interval { start: @orbit.time_from_transit(first), end: @orbit.time_from_transit(last) }
}
