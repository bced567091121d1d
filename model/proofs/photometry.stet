part of photometry

import ../timeline { picks, positions_in }

proof fn picks_its_part(photometer: Photometer, time: Interval, events: History) {
  history = photometer.history

  require identical(
    events.spots,
    positions_in(photometer.spots.events, time).map(at => history.spots[at]),
  )
  require identical(
    events.flares,
    positions_in(photometer.flares.events, time).map(at => history.flares[at]),
  )
  require identical(
    events.crossings,
    positions_in(photometer.crossings.events, time).map(at => history.crossings[at]),
  )

  claim events.is_part_of(history, time)

  picks(history.spots, life_of, photometer.spots.events, time, history.spots.size)
  picks(history.flares, flare => flare.time(), photometer.flares.events, time, history.flares.size)
  picks(history.crossings, time_of, photometer.crossings.events, time, history.crossings.size)
}

proof fn names_the_same_events(shares: [Share], history: History, own: [Share], events: History) {
  require shares.size == own.size
  require every at, share in shares {
    event = event_of(own[at].cause, events.spots, events.flares, events.crossings)
    event is not none
      and identical(event_of(share.cause, history.spots, history.flares, history.crossings), event)
      and identical(share.change, own[at].change)
  }

  effects = by_event(shares, history.spots, history.flares, history.crossings)
  claim identical(effects, by_event(own, events.spots, events.flares, events.crossings))
  claim every (event, _) in effects { event is not none }
}

// To a proof, this is none if the call wouldn't return.
fn try_shares_among(
  setup: Setup,
  events: History,
  exposure: Exposure,
  noise_seed: u64,
) -> List<Share>? {
  shares_among(setup, events, exposure, noise_seed)
}

// The effects that the system has, and the telescope doesn't.
pub spec fn without_noise(effects: [(Event?, F64)]) -> List<(Event?, F64)> {
  effects.filter(((event, _)) => event is not some(:noise))
}

pub proof fn noise_changes_nothing_else(
  setup: Setup,
  events: History,
  one: Exposure,
  one_seed: u64,
  one_effects: [(Event?, F64)],
  other: Exposure,
  other_seed: u64,
  other_effects: [(Event?, F64)],
) {
  require identical(one.time, other.time)
  require are_effects(one_effects, setup, events, one, one_seed)
  require are_effects(other_effects, setup, events, other, other_seed)
  claim identical(without_noise(one_effects), without_noise(other_effects))
}
