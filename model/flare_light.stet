// How much of a flare's light reaches the observer.

import ./calculus { each_step, integrate, split_at }
import ./flares { Flare }
import ./interval { Interval }
import ./rotation { Rotation }
import ./silhouette { light_tolerance }
import ./transit { Transit, split_at_contacts, transit_step }

// Returns the light some days after the peak. It's foreshortened toward the star's edge, and gone
// on the far side or behind a planet.
fn light_at(flare: Flare, rotation: Rotation, transits: [Transit], days: F64) -> F64 {
  point = flare.point(rotation, days)
  is_hidden = transits.any(transit => {
    transit.planet.silhouette(flare.peak_time + days) is some(body)
      and body.distance_to(point.x, point.y) < body.radius
  })

  if point.z <= 0.0 or is_hidden { 0.0 } else { flare.brightness(days) * point.z }
}

// Returns the light that arrives during an exposure that overlaps the flare, in days of the star's
// full light.
pub fn light_received(
  flare: Flare,
  rotation: Rotation,
  transits: [Transit],
  exposure: Interval,
) -> F64 {
  var total = 0.0
  for part in split_at_contacts(exposure.shared_with(flare.time()), transits) {
    under_way = transits.filter(transit => transit.time.overlaps(part))
    longest = min(rotation.step(), transit_step(under_way))

    for side in split_at(part.counted_from(flare.peak_time), [0.0]) {
      each_step(side, longest, step => {
        total += integrate(
          step,
          light_tolerance * step.length(),
          days => light_at(flare, rotation, under_way, days),
        )
      })
    }
  }

  total
}
