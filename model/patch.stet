// A spot's shape at one instant. Angles are in radians.

import math { pi, tau }
import vectors { Vec3 }
import ./interval { Interval }
import ./ring { Arc, half_width_above, wrap_angle }
import ./rotation { Parallel, Rotation }
import ./silhouette { Silhouette }
import ./spots { Spot }

// A round cap, with each of its latitudes slid sideways.
pub type Patch {
  latitude: F64,
  longitude: F64,
  middle_parallel: Parallel,
  radius: F64,
  cos_radius: F64,
  // How far a pole has fallen behind the equator since the spot was born.
  pub readonly lag: F64,
  // All of the patch is within `reach` of `center`, which is a place on the sky.
  pub readonly center: Vec3<F64>,
  pub readonly reach: F64,
}

// Returns the longitude of the spot's center.
pub fn longitude_of(spot: Spot, rotation: Rotation, time: F64) -> F64 {
  wrap_angle(
    spot.longitude.to_radians()
      + rotation.rate(spot.latitude.to_radians()) * (time - spot.peak_time)
  )
}

pub fn Patch.new(spot: Spot, rotation: Rotation, time: F64) -> Patch {
  latitude = spot.latitude.to_radians()
  longitude = longitude_of(spot, rotation, time)
  middle_parallel = rotation.tilt().parallel(latitude)

  // A cap's area goes as the square of the sine of half its radius.
  radius = 2.0 * (spot.growth(time).sqrt() * (spot.radius.to_radians() / 2.0).sin()).asin()
  lag = tau / rotation.period * rotation.shear * (time - spot.life.start)
  furthest_slide = lag.abs() * radius * ((2.0 * latitude).sin().abs() + radius)

  Patch {
    latitude,
    longitude,
    middle_parallel,
    radius,
    cos_radius: radius.cos(),
    lag,
    center: middle_parallel.point(longitude),
    reach: radius + furthest_slide,
  }
}

pub fn Patch.latitudes(self) -> Interval {
  Interval { start: max(@latitude - @radius, -pi / 2.0), end: min(@latitude + @radius, pi / 2.0) }
}

// Returns the latitudes where it begins and ends, and where it closes around a pole, if it does.
pub fn Patch.abrupt_latitudes(self) -> [F64; 4] {
  [@latitude - @radius, @latitude + @radius, pi - @latitude - @radius, -pi - @latitude + @radius]
}

// Returns what it covers of a circle of latitude.
pub fn Patch.arc(self, parallel: Parallel) -> Arc {
  middle = @middle_parallel
  slide = @lag * (parallel.height - middle.height) * (parallel.height + middle.height)
  Arc {
    middle: wrap_angle(@longitude - slide),
    half_width: half_width_above(
      @cos_radius - parallel.height * middle.height,
      parallel.radius * middle.radius,
    ),
  }
}

// These three are only for skipping work, so they may say yes when the truth is no.

pub fn Patch.may_be_visible(self) -> Bool { @center.z > -@reach }

pub fn Patch.may_touch(self, other: Patch) -> Bool {
  @latitudes().overlaps(other.latitudes())
    and (@center - other.center).length() < @reach + other.reach
}

pub fn Patch.may_be_behind(self, body: Silhouette) -> Bool {
  @may_be_visible() and body.distance_to(@center.x, @center.y) < body.radius + @reach
}
