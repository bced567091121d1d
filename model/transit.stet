// Adds up the light that crossing bodies hide over time.

import ./accuracy { mean_tolerance, steps_per_transit }
import ./cuts { each_step, split_at }
import ./integrals { integrate_abrupt }
import ./interval { Interval }
import ./layers { hidden_by, layers_in }
import ./limb { LimbDarkening }
import ./orbit { Orbit, Planet }
import ./ramp { Ramp }
import ./roots { zeros }
import ./silhouette { Silhouette, clear_light_behind }

// A body, and the time of one of its crossings.
pub data Transit {
  // The crossing's position among the exposure's, which is what its share names.
  crossing: Int,
  planet: Planet,
  time: Interval,
}

pub fn Transit.counted_from(self, origin: F64) -> Transit {
  orbit = Orbit { ..@planet.orbit, transit_time: @planet.orbit.transit_time - origin }
  Transit { ..self, planet: Planet { ..@planet, orbit }, time: @time.counted_from(origin) }
}

// Whether the body hides the whole star for all of a time. That can only begin and end once in a
// crossing, so it's enough to look at the ends.
pub fn Transit.covers_star(self, time: Interval) -> Bool {
  [time.start, time.end].all(instant => {
    @time.has(instant)
      and @planet.silhouette(instant) is some(body)
      and body.distance_to(0.0, 0.0) + 1.0 <= body.radius
  })
}

// Returns the longest step of time that follows all of these transits.
pub fn transit_step(transits: [Transit]) -> F64 {
  (transits.map(transit => transit.time.length()).min() else F64.infinity()) / steps_per_transit
}

// Cuts an exposure at every contact, so that no transit can slip between two steps.
pub fn split_at_contacts(exposure: Interval, transits: [Transit]) -> List<Interval> {
  split_at(exposure, transits.flat_map(transit => [transit.time.start, transit.time.end]))
}

// Cuts a step wherever one planet becomes nearer than another, by more than rounding.
fn split_at_passings(step: Interval, transits: [Transit]) -> List<Interval> {
  var moments = List<F64>()
  for at, transit in transits {
    for earlier in transits[..at] {
      (one, other) = (transit.planet.orbit, earlier.planet.orbit)
      rounding = one.rounding(step.end) + other.rounding(step.end)
      moments.append(
        zeros(step, 2, rounding, time => one.position(time).z - other.position(time).z)
      )
    }
  }

  split_at(step, moments)
}

// Visits the time that the transits take, in short pieces in which none begins or ends and no
// planet passes another. With each piece come the positions of the transits that are under way in
// it.
fn each_piece(transits: [Transit], span: Interval, longest_step: F64, visit: fn(Interval, [Int])) {
  for part in split_at_contacts(span, transits) {
    positions =
      List.filled_by(transits.size, at => at).filter(at => transits[at].time.overlaps(part))
    if positions.is_empty() { continue }

    under_way = positions.map(at => transits[at])
    each_step(part, min(longest_step, transit_step(under_way)), step => {
      for piece in split_at_passings(step, under_way) { visit(piece, positions) }
    })
  }
}

// Returns the light that each transit hides in all of this time, in days of the star's full light.
// The star's face has to change smoothly throughout, on the scale of `longest_step`. `follow` gets
// ramps of what each transit hides, which overlap where the transits do.
pub fn total_hidden(
  transits: [Transit],
  span: Interval,
  longest_step: F64,
  light_behind: fn(F64, Silhouette, [Silhouette]) -> F64,
  follow: fn(Ramp),
) -> List<F64> {
  var totals = List.filled(transits.size, 0.0)
  each_piece(transits, span, longest_step, (piece, positions) => {
    layers = layers_in(piece, positions.map(at => transits[at].planet))
    for at, position in positions {
      totals[position] += integrate_abrupt(
        piece,
        mean_tolerance * piece.length(),
        time => hidden_by(layers, at, time, light_behind),
        follow,
      )
    }
  })

  totals
}

// Returns what one transit hides of a star that has no spots and doesn't flicker, as the neighbor
// and its companion don't. Such a face never changes, so it sets no limit on the step, and nothing
// needs to follow the ramps.
pub fn hidden_from_steady_star(transit: Transit, limb: LimbDarkening, span: Interval) -> F64 {
  total_hidden(
    [transit],
    span,
    longest_step: F64.infinity(),
    light_behind: (_, body, nearer) => clear_light_behind(limb, body, nearer),
    follow: _ => {},
  )[0]
}
