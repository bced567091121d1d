// Where the edges of spots, of bodies and of the star itself meet or turn back.
//
// What a spot darkens is added up by latitude, and an integral can step over a sliver without
// noticing. But a sliver begins and ends at such places, so none is lost if the integral is cut at
// them all.

import vectors { Vec3, vec3 }
import ./accuracy { edge_tolerance }
import ./patch { Patch }
import ./ring { Arc, half_width_above }
import ./roots { zeros }
import ./rotation { Tilt }
import ./silhouette { Silhouette }

// Returns the latitudes at which there may be an abrupt change in what a patch covers, outside the
// earlier ones, and on either side of each body's outline.
pub fn abrupt_latitudes(
  patch: Patch,
  earlier: [Patch],
  bodies: [Silhouette],
  tilt: Tilt,
) -> List<F64> {
  var points = corners(patch, earlier, bodies)
  for at, other in earlier { points.append(corners(other, earlier[..at], bodies)) }

  for at, body in bodies {
    points.append(outline_extremes(body, tilt))
    for other in bodies[..at] {
      points.extend(body.intersections_with(other).map(((x, y)) => surface_at(x, y)))
    }
  }

  var latitudes: List<F64> = [tilt.polar_latitude(), -tilt.polar_latitude()]
  for point in points {
    if may_border(patch, earlier, point) { latitudes.push(tilt.latitude_of(point)) }
  }

  latitudes
}

// Returns a patch's tips, and the points where its edge crosses the star's, another patch's or a
// body's.
fn corners(patch: Patch, others: [Patch], bodies: [Silhouette]) -> List<Vec3<F64>> {
  var points = patch.tips()
  if patch.may_reach_far_side() { points.append(patch.edge_zeros(0.0, point => point.z)) }

  for other in others {
    if patch.may_touch(other) {
      points.append(patch.edge_zeros(other.lag, point => other.depth(point)))
    }
  }

  for body in bodies {
    if not patch.may_be_behind(body) { continue }
    points.append(patch.edge_zeros(0.0, point => {
      body.distance_to(point.x, point.y).powi(2) - body.radius * body.radius
    }))
  }

  points
}

// An outline only turns north or south a few times.
const outline_steps = 16

// Returns the points where the part of a body's outline that's on the star ends, or is furthest
// north or south of its neighbors.
fn outline_extremes(body: Silhouette, tilt: Tilt) -> List<Vec3<F64>> {
  distance = body.distance_to(0.0, 0.0)
  level = distance * distance + body.radius * body.radius - 1.0
  on_star = Arc {
    middle: (-body.y).atan2(-body.x),
    half_width: half_width_above(level, 2.0 * body.radius * distance),
  }

  if on_star.half_width == 0.0 { return [] }

  angles = on_star.angles()
  turns = zeros(angles, outline_steps, edge_tolerance, angle => {
    // This is how fast the outline climbs along the star's axis, times mu over the body's radius.
    outline_point(body, angle).z * angle.cos() * tilt.sin
      - (body.y * angle.cos() - body.x * angle.sin()) * tilt.cos
  })

  (turns + [angles.start, angles.end]).map(angle => outline_point(body, angle))
}

fn outline_point(body: Silhouette, angle: F64) -> Vec3<F64> {
  surface_at(body.x + body.radius * angle.cos(), body.y + body.radius * angle.sin())
}

// Returns the point of the near side that's at a place on the sky. Off the star, its z is 0.
fn surface_at(x: F64, y: F64) -> Vec3<F64> { vec3(x, y, max(1.0 - x * x - y * y, 0.0).sqrt()) }

// Well over how far a corner can be found from the edges that make it.
const corner_margin = 1e-5

// In a crowd, most corners are buried in other spots, and cutting at those would only waste time.
fn may_border(patch: Patch, earlier: [Patch], point: Vec3<F64>) -> Bool {
  point.z > -corner_margin
    and patch.depth(point) > -corner_margin
    and not earlier.any(other => other.depth(point) > corner_margin)
}
