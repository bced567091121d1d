part of history

import ../order { in_order, part_may_be_in_order, shorter_span_agrees }
import ../rotation { Rotation }
import ../timeline { picks, positions_in }

// To a proof, this is none if the call wouldn't return.
fn try_flare(eruption: Eruption, spots: [Spot], rotation: Rotation) -> Flare? {
  eruption.flare(spots, rotation)
}

// The flare that an eruption makes among all the spots that are alive at its peak.
spec fn sited(setup: Setup, eruption: Eruption) -> Flare {
  claim identical(result.time(), eruption.time())

  spots = during(all_spots(setup), life_of, peak_of(eruption))
  fits_in_code = spots.size <= 1 << 48
  flare = if fits_in_code { try_flare(eruption, spots, setup.star.rotation) } else { none }
  flare else Flare {
    peak_time: eruption.peak_time,
    width: eruption.width,
    amplitude: eruption.amplitude,
    latitude: 0.0,
    longitude: 0.0,
  }
}

// Looking up the placed spots that are alive at a peak gives what searching all of them would.
proof fn finds_the_spots(setup: Setup, peaks: Interval, peak: Interval) {
  require peaks.start <= peak.start, peak.end <= peaks.end

  placed = during(setup.placed_spots, life_of, peaks)
  alive = positions_in(placed.map(life_of), peak).map(at => placed[at])
  drawn = setup.spot_activity.all_spots(setup.seed).filter(spot => spot.life.overlaps(peak))
  claim identical(alive, during(setup.placed_spots, life_of, peak))
  claim identical(in_order(alive + drawn, life_of), during(all_spots(setup), life_of, peak))

  picks(placed, life_of, placed.map(life_of), peak, placed.size)
  shorter_span_agrees(setup.placed_spots, life_of, peak, peaks)
  part_may_be_in_order(setup.placed_spots.filter(spot => spot.life.overlaps(peak)), drawn, life_of)
}

proof fn siting_keeps_times(setup: Setup, eruptions: [Eruption], span: Interval) {
  claim identical(
    eruptions.map(each => sited(setup, each)).filter(flare => flare.time().overlaps(span)),
    eruptions.filter(eruption => eruption.time().overlaps(span)).map(each => sited(setup, each)),
  )
}

// A short span's events are those of a long one that overlap it.
pub proof fn history_narrows(setup: Setup, short: Interval, long: Interval) {
  claim if long.start <= short.start and short.end <= long.end {
    identical(
      during(all_spots(setup), life_of, long).filter(spot => spot.life.overlaps(short)),
      during(all_spots(setup), life_of, short),
    )
      and identical(
        during(all_flares(setup), flare => flare.time(), long)
          .filter(flare => flare.time().overlaps(short)),
        during(all_flares(setup), flare => flare.time(), short),
      )
      and identical(
        during(all_crossings(setup), time_of, long)
          .filter(crossing => crossing.time.overlaps(short)),
        during(all_crossings(setup), time_of, short),
      )
  }

  if long.start <= short.start and short.end <= long.end {
    shorter_span_agrees(all_spots(setup), life_of, short, long)
    shorter_span_agrees(all_flares(setup), flare => flare.time(), short, long)
    shorter_span_agrees(all_crossings(setup), time_of, short, long)
  }
}

pub proof fn history_ignores_flicker(one: Setup, other: Setup) {
  require one.differs_only_in_flicker(other)
  claim identical(all_spots(one), all_spots(other))
  claim identical(all_flares(one), all_flares(other))
  claim identical(all_crossings(one), all_crossings(other))
}
