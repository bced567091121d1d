// How much of a flare's light reaches the observer.

import vectors { Vec2, vec2 }
import ./accuracy { light_tolerance }
import ./cuts { each_step, split_at }
import ./flares { Flare }
import ./integrals { integrate }
import ./interval { Interval }
import ./orbit { Planet }
import ./roots { boundary }
import ./rotation { Rotation }
import ./transit { Transit, split_at_contacts, transit_step }

fn is_behind(flare: Flare, rotation: Rotation, planet: Planet, days: F64) -> Bool {
  body = planet.silhouette(flare.peak_time + days) else return false
  point = flare.point(rotation, days)
  body.distance_to(point.x, point.y) < body.radius
}

// Returns the light some days after the peak. It's foreshortened toward the star's edge, and gone
// on the far side or behind a planet.
fn light_at(flare: Flare, rotation: Rotation, transits: [Transit], days: F64) -> F64 {
  mu = flare.point(rotation, days).z
  is_hidden = transits.any(transit => is_behind(flare, rotation, transit.planet, days))
  if mu <= 0.0 or is_hidden { 0.0 } else { flare.brightness(days) * mu }
}

// Returns a planet's place on the sky, counted from the flare's.
fn offset(flare: Flare, rotation: Rotation, planet: Planet, days: F64) -> Vec2<F64> {
  apart = planet.orbit.position(flare.peak_time + days) - flare.point(rotation, days)
  vec2(apart.x, apart.y)
}

// Returns when a planet is closest to the flare on the sky, if both move straight for a step. That
// may be outside the step, and is NaN if they keep pace.
fn closest_approach(flare: Flare, rotation: Rotation, planet: Planet, step: Interval) -> F64 {
  from = offset(flare, rotation, planet, step.start)
  to = offset(flare, rotation, planet, step.end)
  step.start - step.length() * from.dot(to - from) / (to - from).length_squared()
}

// Enough to pin a moment to a trillionth of a step.
const moment_halvings = 40

// Returns a moment when the answer changes, if it differs at the two ends.
fn change_in(time: Interval, answer: fn(F64) -> Bool) -> F64? {
  first = answer(time.start)
  if answer(time.end) == first { return none }
  boundary(time.start, time.end, moment_halvings, days => answer(days) == first)
}

// Returns the moments in a step when the flare goes behind the star or a planet, or comes out. An
// integral could step over those without noticing.
fn changes_of_view(
  flare: Flare,
  rotation: Rotation,
  transits: [Transit],
  step: Interval,
) -> List<F64> {
  var moments = List<F64>()
  if change_in(step, days => flare.point(rotation, days).z > 0.0) is some(moment) {
    moments.push(moment)
  }

  // A planet that only clips the flare may cover and uncover it in one step.
  for transit in transits {
    for part in split_at(step, [closest_approach(flare, rotation, transit.planet, step)]) {
      if change_in(part, days => is_behind(flare, rotation, transit.planet, days)) is some(moment) {
        moments.push(moment)
      }
    }
  }

  moments
}

// Returns the light that arrives during an exposure that overlaps the flare, in days of the star's
// full light.
pub fn light_received(
  flare: Flare,
  rotation: Rotation,
  transits: [Transit],
  exposure: Interval,
) -> F64 {
  var total = 0.0
  for part in split_at_contacts(exposure.shared_with(flare.time()), transits) {
    under_way = transits.filter(transit => transit.time.overlaps(part))
    longest = min(rotation.step(), transit_step(under_way))

    for side in split_at(part.counted_from(flare.peak_time), [0.0]) {
      each_step(side, longest, step => {
        for piece in split_at(step, changes_of_view(flare, rotation, under_way, step)) {
          total += integrate(
            piece,
            light_tolerance * piece.length(),
            days => light_at(flare, rotation, under_way, days),
          )
        }
      })
    }
  }

  total
}
