// What happens in a system over a span of time. Nothing here knows of the observing schedule.

part proofs/history

import ./crossing { Crossing, crossings_during, crossings_of }
import ./flares { Eruption, Flare }
import ./interval { Interval }
import ./orbit { Planet }
import ./order { during, put_in_order }
import ./setup { Setup }
import ./spots { Spot }
import ./timeline { Timeline }

// Each list is in order of the events' starts.
pub data History { spots: List<Spot>, flares: List<Flare>, crossings: List<Crossing> }

// Whether these are all of the system's events that overlap the span, and no others.
pub spec fn History.is_during(self, setup: Setup, span: Interval) -> Bool {
  identical(@spots, during(all_spots(setup), life_of, span))
    and identical(@flares, during(all_flares(setup), flare => flare.time(), span))
    and identical(@crossings, during(all_crossings(setup), time_of, span))
}

// Whether these are the events of a longer history that overlap a time.
pub spec fn History.is_part_of(self, whole: History, time: Interval) -> Bool {
  identical(@spots, whole.spots.filter(spot => spot.life.overlaps(time)))
    and identical(@flares, whole.flares.filter(flare => flare.time().overlaps(time)))
    and identical(@crossings, whole.crossings.filter(crossing => crossing.time.overlaps(time)))
}

// Returns every event that overlaps the span. An event is the same whichever span it's found by.
pub fn history_during(setup: Setup, span: Interval) -> History {
  claim result.is_during(setup, span)

  History {
    spots: spots_during(setup, span),
    flares: flares_during(setup, span),
    crossings: all_crossings_during(setup, span),
  }
}

// Every crossing that there ever is.
pub spec fn all_crossings(setup: Setup) -> List<Crossing> {
  claim every crossing in result { not crossing.is_observed }

  setup.neighbor.all_eclipses() + all_transits(setup.planets)
}

spec fn all_transits(planets: [Planet]) -> List<Crossing> {
  claim every crossing in result { not crossing.is_observed }

  last = planets.last() else return []
  at = planets.size - 1
  all_transits(planets[..at]) + crossings_of(last, :transit(at))
}

fn all_crossings_during(setup: Setup, span: Interval) -> List<Crossing> {
  claim identical(result, during(all_crossings(setup), time_of, span))

  var crossings = setup.neighbor.eclipses_during(span)
  for at, planet in setup.planets {
    invariant identical(
      crossings,
      (setup.neighbor.all_eclipses() + all_transits(setup.planets[..at])).filter(
        crossing => crossing.time.overlaps(span)
      ),
    )

    crossings.append(crossings_during(planet, :transit(at), span))
  }

  put_in_order(crossings, time_of)
}

// Every spot that the star ever has.
pub spec fn all_spots(setup: Setup) -> List<Spot> {
  setup.placed_spots + setup.spot_activity.all_spots(setup.seed)
}

fn spots_during(setup: Setup, span: Interval) -> List<Spot> {
  claim identical(result, during(all_spots(setup), life_of, span))

  placed = setup.placed_spots.filter(spot => spot.life.overlaps(span))
  drawn = setup.spot_activity.spots_during(setup.seed, span)
  put_in_order(placed + drawn, life_of)
}

// Every flare that the star ever has.
pub spec fn all_flares(setup: Setup) -> List<Flare> {
  setup.placed_flares
    + setup.flare_activity.all_eruptions(setup.seed).map(each => sited(setup, each))
}

fn flares_during(setup: Setup, span: Interval) -> List<Flare> {
  claim identical(result, during(all_flares(setup), flare => flare.time(), span))

  placed = setup.placed_flares.filter(flare => flare.time().overlaps(span))
  eruptions = setup.flare_activity.eruptions_during(setup.seed, span)
  drawn = flares_of(setup, eruptions)
  proof siting_keeps_times(setup, setup.flare_activity.all_eruptions(setup.seed), span)
  put_in_order(placed + drawn, flare => flare.time())
}

// Gives each eruption a site. A flare that peaked before a span may have come from a spot that's
// gone by then, so this looks up spots of its own.
fn flares_of(setup: Setup, eruptions: [Eruption]) -> List<Flare> {
  proved require every eruption in eruptions { not eruption.peak_time.is_nan() }
  claim identical(result, eruptions.map(each => sited(setup, each)))

  peaks = Interval {
    start: eruptions.map(eruption => eruption.peak_time).min() else return [],
    end: eruptions.map(eruption => eruption.peak_time).max() else return [],
  }

  // The random spots are drawn for each peak, since there may be far too many to list between.
  placed = put_in_order(setup.placed_spots.filter(spot => spot.life.overlaps(peaks)), life_of)
  lives = Timeline(placed.map(life_of))
  eruptions.map(eruption => {
    peak = peak_of(eruption)
    alive = lives.overlapping(peak).map(at => placed[at])
    drawn = setup.spot_activity.spots_during(setup.seed, peak)
    proof finds_the_spots(setup, peaks, peak)
    eruption.flare(put_in_order(alive + drawn, life_of), setup.star.rotation)
  })
}

fn peak_of(eruption: Eruption) -> Interval {
  Interval { start: eruption.peak_time, end: eruption.peak_time }
}

// These have names because the prover doesn't match up two closures that only read a field.

pub fn life_of(spot: Spot) -> Interval { spot.life }

pub fn time_of(crossing: Crossing) -> Interval { crossing.time }
