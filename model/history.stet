// What happens in a system over a span of time. Nothing here knows of the observing schedule.

import ./crossing { Crossing, crossings_during }
import ./flares { Flare }
import ./interval { Interval }
import ./setup { Setup }
import ./spots { Spot }

// Each list is in order of the events' starts.
pub data History { spots: List<Spot>, flares: List<Flare>, crossings: List<Crossing> }

// Returns every event that overlaps the span. An event is the same whichever span it's found by.
pub fn history_during(setup: Setup, span: Interval) -> History {
  var crossings = setup.neighbor.eclipses_during(span)
  for at, planet in setup.planets {
    crossings.append(crossings_during(planet, :transit(at), span))
  }

  crossings.sort_by(crossing => crossing.time.start)

  History { spots: spots_during(setup, span), flares: flares_during(setup, span), crossings }
}

fn spots_during(setup: Setup, span: Interval) -> List<Spot> {
  placed = setup.placed_spots.filter(spot => spot.life.overlaps(span))
  (placed + setup.spot_activity.spots_during(setup.seed, span)).sorted_by(spot => spot.life.start)
}

fn flares_during(setup: Setup, span: Interval) -> List<Flare> {
  placed = setup.placed_flares.filter(flare => flare.time().overlaps(span))

  // A flare that peaked before the span may have come from a spot that's gone by then.
  drawn = setup.flare_activity.flares_during(
    setup.seed,
    span,
    setup.star.rotation,
    time => spots_during(setup, Interval { start: time, end: time }),
  )
  (placed + drawn).sorted_by(flare => flare.time().start)
}
