// Looks up the events that overlap each exposure, and hands just those to photometry.stet.

part proofs/photometer

import ./effects { are_effects, by_event, event_of }
import ./history { History, life_of, time_of }
import ./interval { Interval }
import ./photometry { shares_among }
import ./setup { Exposure, Setup }
import ./share { Cause, Share }
import ./timeline { Timeline }

// A history, made ready for many exposures.
pub type Photometer {
  pub readonly setup: read Setup,
  pub readonly history: read History,
  spots: Timeline,
  flares: Timeline,
  crossings: Timeline,
}
  claim identical(@spots.events, @history.spots.map(life_of))
  claim identical(@flares.events, @history.flares.map(flare => flare.time()))
  claim identical(@crossings.events, @history.crossings.map(time_of))

pub fn Photometer.new(setup: Setup, history: History) -> Photometer {
  claim identical(result.setup, setup) and identical(result.history, history)

  Photometer {
    setup,
    history,
    spots: Timeline(history.spots.map(life_of)),
    flares: Timeline(history.flares.map(flare => flare.time())),
    crossings: Timeline(history.crossings.map(time_of)),
  }
}

// Returns a share for each cause that changes the exposure's light. Only the events that overlap it
// are looked at, so the answer doesn't depend on what else the history has.
pub fn Photometer.shares(self, exposure: Exposure, noise_seed: u64) -> List<Share> {
  claim any events: History {
    events.is_part_of(@history, exposure.time)
      and are_effects(
        by_event(result, @history.spots, @history.flares, @history.crossings),
        @setup,
        events,
        exposure,
        noise_seed,
      )
  }

  spots = @spots.overlapping(exposure.time)
  flares = @flares.overlapping(exposure.time)
  crossings = @crossings.overlapping(exposure.time)
  events = History {
    spots: spots.map(at => @history.spots[at]),
    flares: flares.map(at => @history.flares[at]),
    crossings: crossings.map(at => @history.crossings[at]),
  }

  proof picks_its_part(self, exposure.time, events)

  own = shares_among(@setup, events, exposure, noise_seed)
  shares =
    own.map(share => Share { ..share, cause: renumbered(share.cause, spots, flares, crossings) })
  proof names_the_same_events(shares, @history, own, events)
  shares
}

// Turns a position among some of the events into one among all of them, given where those are.
fn renumbered(cause: Cause, spots: [Int], flares: [Int], crossings: [Int]) -> Cause {
  match cause {
    :spot(at) => :spot(spots[at])
    :flare(at) => :flare(flares[at])
    :crossing(at) => :crossing(crossings[at])
    :noise | :granulation(_) | :pulsation(_) => cause
  }
}
