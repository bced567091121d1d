part of history

import ../order { shorter_span_agrees }

// To a proof, this is none if the call wouldn't return.
fn try_flare_of(setup: Setup, eruption: Eruption) -> Flare? { flare_of(setup, eruption) }

spec fn sited(setup: Setup, eruption: Eruption) -> Flare {
  claim identical(result.time(), eruption.time())

  try_flare_of(setup, eruption) else Flare {
    peak_time: eruption.peak_time,
    width: eruption.width,
    amplitude: eruption.amplitude,
    latitude: 0.0,
    longitude: 0.0,
  }
}

proof fn siting_keeps_times(setup: Setup, eruptions: [Eruption], span: Interval) {
  claim identical(
    eruptions.map(each => sited(setup, each)).filter(flare => flare.time().overlaps(span)),
    eruptions.filter(eruption => eruption.time().overlaps(span)).map(each => sited(setup, each)),
  )
}

// A short span's events are those of a long one that overlap it.
pub proof fn history_narrows(setup: Setup, short: Interval, long: Interval) {
  claim if long.start <= short.start and short.end <= long.end {
    identical(
      during(all_spots(setup), life_of, long).filter(spot => spot.life.overlaps(short)),
      during(all_spots(setup), life_of, short),
    )
      and identical(
        during(all_flares(setup), flare => flare.time(), long)
          .filter(flare => flare.time().overlaps(short)),
        during(all_flares(setup), flare => flare.time(), short),
      )
      and identical(
        during(all_crossings(setup), time_of, long)
          .filter(crossing => crossing.time.overlaps(short)),
        during(all_crossings(setup), time_of, short),
      )
  }

  if long.start <= short.start and short.end <= long.end {
    shorter_span_agrees(all_spots(setup), life_of, short, long)
    shorter_span_agrees(all_flares(setup), flare => flare.time(), short, long)
    shorter_span_agrees(all_crossings(setup), time_of, short, long)
  }
}

pub proof fn history_ignores_flicker(one: Setup, other: Setup) {
  require one.differs_only_in_flicker(other)
  claim identical(all_spots(one), all_spots(other))
  claim identical(all_flares(one), all_flares(other))
  claim identical(all_crossings(one), all_crossings(other))
}
