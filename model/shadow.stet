// Where a planet's silhouette falls on the star's circles of latitude. That's what decides how much
// of a spot is behind it.

import math { pi }
import ./interval { Interval }
import ./ring { Arc }
import ./roots { boundary }
import ./rotation { Parallel, Tilt }
import ./silhouette { Silhouette }

// The arcs of a circle of latitude that a silhouette hides, and the rest of its near side.
pub data Shadow { inside: List<Arc> = [], outside: List<Arc> = [] }

// The least step along the circle, in radians, which is also how closely an edge is found.
const least_step = 1e-9

pub fn Shadow.new(body: Silhouette, parallel: Parallel) -> Shadow {
  // The circle is seen as an ellipse. A point's squared distance from the body's center, less the
  // squared radius, is `level + a sin(longitude) + b cos(longitude) + c cos(2 longitude)`.
  (wide, high) = (parallel.radius, parallel.radius * parallel.tilt.cos)
  above = parallel.height * parallel.tilt.sin - body.y
  level =
    (wide * wide + high * high) / 2.0 + body.x * body.x + above * above - body.radius * body.radius
  (a, b, c) = (-2.0 * wide * body.x, -2.0 * above * high, (high * high - wide * wide) / 2.0)

  swing = (a * a + b * b).sqrt()
  end = pi - parallel.far_side().half_width
  var shadow = Shadow {}
  if level.abs() >= swing + c.abs() {
    shadow.add(level < 0.0, -end, end)
    return shadow
  }

  // Its second derivative is at most `bend`, so each step goes as far as it can be sure that
  // there's no edge. The steps shrink quickly toward one, and no arc is too thin to be found.
  bend = swing + 4.0 * c.abs()
  var start = -end, longitude = -end, is_inside = false
  while longitude < end {
    (sin, cos) = (longitude.sin(), longitude.cos())
    excess = level + a * sin + b * cos + c * (cos * cos - sin * sin)
    if (excess < 0.0) != is_inside {
      shadow.add(is_inside, start, longitude)
      (start, is_inside) = (longitude, not is_inside)
    }

    slope = a * cos - b * sin - 4.0 * c * sin * cos
    retreat = if is_inside { -slope } else { slope }
    longitude += max(
      (retreat + (slope * slope + 2.0 * bend * excess.abs()).sqrt()) / bend,
      least_step,
    )
  }

  shadow.add(is_inside, start, end)
  shadow
}

fn Shadow.add(edit self, is_inside: Bool, start: F64, end: F64) {
  if start == end { return }
  edit arcs = if is_inside { @inside } else { @outside }
  arcs.push(Arc { middle: (start + end) / 2.0, half_width: (end - start) / 2.0 })
}

fn hides_part_of(body: Silhouette, parallel: Parallel) -> Bool {
  not Shadow(body, parallel).inside.is_empty()
}

// This finds a latitude to within 1e-6 radians, and a round edge has next to no area in that.
const latitude_halvings = 22

// Returns the latitudes that a body hides part of, if it's on the star at all.
pub fn hidden_latitudes(body: Silhouette, tilt: Tilt) -> Interval? {
  distance = body.distance_to(0.0, 0.0)
  if distance - body.radius >= 1.0 { return none }

  // The hidden surface is all in one piece, so its latitudes spread out from any point of it.
  ring = (max(distance - body.radius, -1.0) + min(distance + body.radius, 1.0)) / 2.0
  y = ring * body.y.atan2(body.x).sin()
  height = y * tilt.sin + (1.0 - ring * ring).sqrt() * tilt.cos
  within = height.clamp(-1.0, 1.0).asin()  // Rounding can put a pole's height past 1.

  Interval {
    start: boundary(
      within,
      -pi / 2.0,
      latitude_halvings,
      latitude => hides_part_of(body, tilt.parallel(latitude)),
    ),
    end: boundary(
      within,
      pi / 2.0,
      latitude_halvings,
      latitude => hides_part_of(body, tilt.parallel(latitude)),
    ),
  }
}
