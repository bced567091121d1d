part of photometer

import ../timeline { picks, positions_in }

proof fn picks_its_part(photometer: Photometer, time: Interval, events: History) {
  history = photometer.history

  require identical(
    events.spots,
    positions_in(photometer.spots.events, time).map(at => history.spots[at]),
  )
  require identical(
    events.flares,
    positions_in(photometer.flares.events, time).map(at => history.flares[at]),
  )
  require identical(
    events.crossings,
    positions_in(photometer.crossings.events, time).map(at => history.crossings[at]),
  )

  claim events.is_part_of(history, time)

  picks(history.spots, life_of, photometer.spots.events, time, history.spots.size)
  picks(history.flares, flare => flare.time(), photometer.flares.events, time, history.flares.size)
  picks(history.crossings, time_of, photometer.crossings.events, time, history.crossings.size)
}

proof fn names_the_same_events(shares: [Share], history: History, own: [Share], events: History) {
  require shares.size == own.size
  require every at, share in shares {
    event = event_of(own[at].cause, events.spots, events.flares, events.crossings)
    event is not none
      and identical(event_of(share.cause, history.spots, history.flares, history.crossings), event)
      and identical(share.change, own[at].change)
  }

  effects = by_event(shares, history.spots, history.flares, history.crossings)
  claim identical(effects, by_event(own, events.spots, events.flares, events.crossings))
  claim every (event, _) in effects { event is not none }
}
