// The events that overlap one exposure, made ready for adding up their light.

import ./crossing { CrossingKind }
import ./cuts { split_at }
import ./face { Star }
import ./flares { Flare }
import ./history { History }
import ./interval { Interval }
import ./limb { LimbDarkening }
import ./neighbor { Eclipse, Neighbor }
import ./setup { Setup }
import ./spots { Spot }
import ./transit { Transit }

// All of its times are counted from the exposure's start, which keeps the digits that a Julian date
// would lose. Each list is in the history's order.
pub data Scene {
  star: Star,
  time: Interval,
  spots: List<Spot>,
  flares: List<Flare>,
  // The crossings of the main star.
  transits: List<Transit>,
  // The crossings of the neighbor and of its companion.
  eclipses: List<EclipsedStar>,
}

// The neighbor or its companion, with the other's transit of it.
pub data EclipsedStar { limb: LimbDarkening, brightness: F64, transit: Transit }

pub fn Scene.new(setup: Setup, events: History, exposure: Interval) -> Scene {
  origin = exposure.start

  var transits = List<Transit>(), eclipses = List<EclipsedStar>()
  for at, crossing in events.crossings {
    match crossing.kind {
      :transit(position) => {
        transit = Transit { crossing: at, planet: setup.planets[position], time: crossing.time }
        transits.push(transit.counted_from(origin))
      }
      :primary_eclipse | :secondary_eclipse => {
        Eclipse { in_front, limb, brightness } = eclipse_of(setup.neighbor, crossing.kind)
        transit = Transit { crossing: at, planet: in_front, time: crossing.time }
        eclipses.push(EclipsedStar { limb, brightness, transit: transit.counted_from(origin) })
      }
    }
  }

  Scene {
    star: setup.star,
    time: exposure.counted_from(origin),
    spots: events.spots.map(spot => spot.counted_from(origin)),
    flares: events.flares.map(flare => flare.counted_from(origin)),
    transits,
    eclipses,
  }
}

fn eclipse_of(neighbor: Neighbor, kind: CrossingKind) -> Eclipse {
  found = if kind is :primary_eclipse {
    neighbor.primary_eclipse()
  } else {
    neighbor.secondary_eclipse()
  }

  found else panic("the history only has the eclipses that the neighbor does")
}

// Cuts the time wherever a spot's growth changes, so that no spot can slip between two steps.
// Visits each part with the longest step that follows the star's face closely in it, and the
// positions of the spots that are alive in it.
pub fn Scene.each_smooth_part(self, visit: fn(Interval, F64, [Int])) {
  for part in split_at(@time, @spots.flat_map(spot => spot.stage_times())) {
    positions = List.filled_by(@spots.size, at => at).filter(at => @spots[at].life.overlaps(part))
    step = positions.map(at => min(@spots[at].step(part), @star.rotation.step())).min()
    visit(part, step else F64.infinity(), positions)
  }
}
