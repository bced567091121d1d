// What happens in a system over a span of time. Nothing here knows of the observing schedule.

import ./crossing { Crossing, crossings_during }
import ./interval { Interval }
import ./setup { Setup }
import ./spots { Spot }

// Each list is in order of the events' starts.
pub data History { spots: List<Spot>, crossings: List<Crossing> }

// Returns every event that overlaps the span. An event is the same whichever span it's found by.
pub fn history_during(setup: Setup, span: Interval) -> History {
  var spots = setup.placed_spots.filter(spot => spot.life.overlaps(span))
  spots.append(setup.spot_activity.spots_during(setup.seed, span))
  spots.sort_by(spot => spot.life.start)

  var crossings = List<Crossing>()
  for at, planet in setup.planets {
    crossings.append(crossings_during(planet, :transit(at), span))
  }

  crossings.sort_by(crossing => crossing.time.start)

  History { spots, crossings }
}
