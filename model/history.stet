// What happens in a system over a span of time. Nothing here knows of the observing schedule.

import ./crossing { Crossing, crossings_during }
import ./interval { Interval }
import ./setup { Setup }

// Each list is in order of the events' starts.
pub data History { crossings: List<Crossing> }

// Returns every event that overlaps the span. An event is the same whichever span it's found by.
pub fn history_during(setup: Setup, span: Interval) -> History {
  var crossings = List<Crossing>()
  for at, planet in setup.planets {
    crossings.append(crossings_during(planet, :transit(at), span))
  }

  crossings.sort_by(crossing => crossing.time.start)

  History { crossings }
}
