// A spot's shape at one instant. Angles are in radians.

import math { pi, tau }
import vectors { Vec3, vec3 }
import ./accuracy { edge_tolerance }
import ./interval { Interval }
import ./ring { Arc, half_width_above, wrap_angle }
import ./roots { zeros }
import ./rotation { Parallel, Rotation }
import ./silhouette { Silhouette }
import ./spots { Spot }

// A round cap, with each of its latitudes slid sideways.
pub type Patch {
  latitude: F64,
  longitude: F64,
  middle_parallel: Parallel,
  radius: F64,
  sin_radius: F64,
  cos_radius: F64,
  // How far a pole has fallen behind the equator since the spot was born.
  pub readonly lag: F64,
  // All of the patch is within `reach` of `center`, which is a place on the sky.
  pub readonly center: Vec3<F64>,
  pub readonly reach: F64,
}

// Returns the longitude of the spot's center.
pub fn longitude_of(spot: Spot, rotation: Rotation, time: F64) -> F64 {
  wrap_angle(
    spot.longitude.to_radians()
      + rotation.rate(spot.latitude.to_radians()) * (time - spot.peak_time)
  )
}

pub fn Patch.new(spot: Spot, rotation: Rotation, time: F64) -> Patch {
  latitude = spot.latitude.to_radians()
  longitude = longitude_of(spot, rotation, time)
  middle_parallel = rotation.tilt().parallel(latitude)

  // A cap's area goes as the square of the sine of half its radius.
  radius = 2.0 * (spot.growth(time).sqrt() * (spot.radius.to_radians() / 2.0).sin()).asin()
  lag = tau / rotation.period * rotation.shear * (time - spot.life.start)

  Patch {
    latitude,
    longitude,
    middle_parallel,
    radius,
    sin_radius: radius.sin(),
    cos_radius: radius.cos(),
    lag,
    center: middle_parallel.point(longitude),
    reach: radius + furthest_slide(lag, latitude, radius),
  }
}

// Returns a limit on how far a lag slides any of a cap's latitudes from its middle one.
fn furthest_slide(lag: F64, latitude: F64, radius: F64) -> F64 {
  lag.abs() * radius * ((2.0 * latitude).sin().abs() + radius)
}

pub fn Patch.latitudes(self) -> Interval {
  Interval { start: max(@latitude - @radius, -pi / 2.0), end: min(@latitude + @radius, pi / 2.0) }
}

// Returns the longitude of its middle, at a height above the equator's plane.
fn Patch.longitude_at(self, height: F64) -> F64 {
  @longitude - @lag * (height - @middle_parallel.height) * (height + @middle_parallel.height)
}

// Returns what it covers of a circle of latitude.
pub fn Patch.arc(self, parallel: Parallel) -> Arc {
  middle = @middle_parallel
  Arc {
    middle: wrap_angle(@longitude_at(parallel.height)),
    half_width: half_width_above(
      @cos_radius - parallel.height * middle.height,
      parallel.radius * middle.radius,
    ),
  }
}

// Says how far inside it a point of the surface is, given the point's place on the sky. It's
// smooth, and negative outside, but it isn't a distance.
pub fn Patch.depth(self, place: Vec3<F64>) -> F64 {
  middle = @middle_parallel
  point = middle.tilt.from_sky(place)
  longitude = @longitude_at(point.y)
  forward = point.x * longitude.sin() + point.z * longitude.cos()
  point.y * middle.height + forward * middle.radius - @cos_radius
}

// Returns the places on the sky where a measure of another shape changes sign along its edge. `lag`
// is that shape's, which is 0 unless it's sheared too.
pub fn Patch.edge_zeros(self, lag: F64, measure: fn(Vec3<F64>) -> F64) -> List<Vec3<F64>> {
  // The measure has up to three waves around the edge, and more as one shape winds past the other.
  waves = 3.0 + 4.0 * furthest_slide(@lag - lag, @latitude, @radius)
  steps = (4.0 * waves).ceil().to_int() else panic("a spot's winding is limited")
  zeros(Interval { start: 0.0, end: tau }, steps, edge_tolerance, angle => measure(@edge_at(angle)))
    .map(angle => @edge_at(angle))
}

// Returns the places on the sky where its edge is furthest north and south. It begins and ends
// there, or else closes around a pole.
pub fn Patch.tips(self) -> List<Vec3<F64>> { [@edge_at(0.0), @edge_at(pi)] }

// Returns the place on the sky of the point of its edge that was born at this angle from north.
fn Patch.edge_at(self, angle: F64) -> Vec3<F64> {
  middle = @middle_parallel
  (north, aside) = (@sin_radius * angle.cos(), @sin_radius * angle.sin())
  height = @cos_radius * middle.height + north * middle.radius
  forward = @cos_radius * middle.radius - north * middle.height
  longitude = @longitude_at(height)
  (sin, cos) = (longitude.sin(), longitude.cos())
  middle.tilt.to_sky(vec3(forward * sin + aside * cos, height, forward * cos - aside * sin))
}

// These four are only for skipping work, so they may say yes when the truth is no.

pub fn Patch.may_be_visible(self) -> Bool { @center.z > -@reach }

pub fn Patch.may_reach_far_side(self) -> Bool { @center.z < @reach }

pub fn Patch.may_touch(self, other: Patch) -> Bool {
  @latitudes().overlaps(other.latitudes())
    and (@center - other.center).length() < @reach + other.reach
}

pub fn Patch.may_be_behind(self, body: Silhouette) -> Bool {
  @may_be_visible() and body.distance_to(@center.x, @center.y) < body.radius + @reach
}
