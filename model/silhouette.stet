// The light that round, dark bodies hide from a star without spots. Lengths are in radii of the
// star, and measured on the sky from its center.

import ./accuracy { least_band, light_tolerance }
import ./cuts { split_into_bands }
import ./integrals { integrate_rounded }
import ./interval { Interval, times_counted }
import ./limb { LimbDarkening }
import ./ring { Arc, half_width_above, uncovered }

// A body's outline on the sky.
pub data Silhouette { x: F64, y: F64, radius: F64 }

pub fn Silhouette.distance_to(self, x: F64, y: F64) -> F64 {
  ((@x - x) * (@x - x) + (@y - y) * (@y - y)).sqrt()
}

pub fn Silhouette.touches(self, other: Silhouette) -> Bool {
  @distance_to(other.x, other.y) < @radius + other.radius
}

// Returns the two points where the outlines cross, if they do.
pub fn Silhouette.intersections_with(self, other: Silhouette) -> List<(F64, F64)> {
  apart = @distance_to(other.x, other.y)
  if not (@radius - other.radius).abs() < apart < @radius + other.radius { return [] }

  // They're `along` the line between the centers, and `aside` from it.
  (dx, dy) = ((other.x - @x) / apart, (other.y - @y) / apart)
  along = (apart + (@radius - other.radius) * (@radius + other.radius) / apart) / 2.0
  aside = max(@radius * @radius - along * along, 0.0).sqrt()
  [aside, -aside].map(side => (@x + along * dx - side * dy, @y + along * dy + side * dx))
}

// A silhouette in polar coordinates.
data Polar { distance: F64, direction: F64, radius: F64 }

fn Silhouette.polar(self) -> Polar {
  Polar { distance: @distance_to(0.0, 0.0), direction: @y.atan2(@x), radius: @radius }
}

// Returns what it covers of the ring with this radius around the star's center.
fn Polar.arc(self, ring: F64) -> Arc {
  level = ring * ring + (@distance - @radius) * (@distance + @radius)
  Arc { middle: @direction, half_width: half_width_above(level, 2.0 * ring * @distance) }
}

// Returns the parts of a ring whose light this body is the one to hide.
fn hidden_parts(body: Polar, nearer: [Polar], ring: F64) -> List<Interval> {
  // **Darkened once.** A point is counted once if this body covers it and no nearer one does, and
  // otherwise not at all.
  claim every angle: F64 {
    times_counted(result, angle) == Int(
      body.arc(ring).angles().has(angle) and not nearer.any(other => other.arc(ring).covers(angle))
    )
  }

  uncovered(body.arc(ring), nearer.map(other => other.arc(ring)))
}

// Returns the rings on which the covered angle changes abruptly, because the ring grazes an outline
// or passes through a point where two cross. An integral could step over those without noticing.
fn abrupt_rings(bodies: [Silhouette]) -> List<F64> {
  var rings = List<F64>()
  for at, a in bodies {
    distance = a.distance_to(0.0, 0.0)
    rings.extend([(distance - a.radius).abs(), distance + a.radius])

    for b in bodies[..at] {
      rings.extend(a.intersections_with(b).map(((x, y)) => x.hypot(y)))
    }
  }

  rings
}

// Returns the part of the star's light that a body hides, apart from what the nearer ones do, if
// the surface is clear of spots. `Face.spotted_light_behind` allows for those.
pub fn clear_light_behind(limb: LimbDarkening, body: Silhouette, nearer: [Silhouette]) -> F64 {
  own = body.polar()
  rings = Interval {
    start: max(own.distance - own.radius, 0.0),
    end: min(own.distance + own.radius, 1.0),
  }

  if rings.start >= rings.end { return 0.0 }

  touching = nearer.filter(other => other.touches(body))
  others = touching.map(other => other.polar())
  bands = split_into_bands(rings, abrupt_rings(touching + [body]), least_band)
  bands.sum(band => integrate_rounded(band, light_tolerance, ring => {
    angle = hidden_parts(own, others, ring).sum(part => part.length())
    angle * ring * limb.brightness((1.0 - ring * ring).sqrt())
  }))
}
