// The words in which claims compare one exposure's shares in two schedules. An effect is a share
// that names the event itself, and not its position in a list. None of this runs.

import ./crossing { Crossing }
import ./flares { Flare }
import ./history { History }
import ./photometry { shares_among }
import ./setup { Exposure, Setup }
import ./share { Cause, Share }
import ./spots { Spot }

// A cause by what it is, since its position depends on the schedule.
pub spec type Event =
  | spot(Spot)
  | flare(Flare)
  | crossing(Crossing)
  | noise
  | granulation(Int)
  | pulsation(Int)

pub spec fn event_of(
  cause: Cause,
  spots: [Spot],
  flares: [Flare],
  crossings: [Crossing],
) -> Event? {
  match cause {
    :spot(at) => :spot(try spots.get(at))
    :flare(at) => :flare(try flares.get(at))
    :crossing(at) => :crossing(try crossings.get(at))
    :noise => :noise
    :granulation(at) => :granulation(at)
    :pulsation(at) => :pulsation(at)
  }
}

pub spec fn by_event(
  shares: [Share],
  spots: [Spot],
  flares: [Flare],
  crossings: [Crossing],
) -> List<(Event?, F64)> {
  shares.map(share => (event_of(share.cause, spots, flares, crossings), share.change))
}

// Whether these are what the events that overlap an exposure do to it.
pub spec fn are_effects(
  effects: [(Event?, F64)],
  setup: Setup,
  events: History,
  exposure: Exposure,
  noise_seed: u64,
) -> Bool {
  try_shares_among(setup, events, exposure, noise_seed) is some(shares)
    and identical(effects, by_event(shares, events.spots, events.flares, events.crossings))
    and every (event, _) in effects { event is not none }
}

// To a proof, this is none if the call wouldn't return.
fn try_shares_among(
  setup: Setup,
  events: History,
  exposure: Exposure,
  noise_seed: u64,
) -> List<Share>? {
  shares_among(setup, events, exposure, noise_seed)
}

// The effects that the system has, and the telescope doesn't.
pub spec fn without_noise(effects: [(Event?, F64)]) -> List<(Event?, F64)> {
  effects.filter(((event, _)) => event is not some(:noise))
}

pub proof fn noise_changes_nothing_else(
  setup: Setup,
  events: History,
  one: Exposure,
  one_seed: u64,
  one_effects: [(Event?, F64)],
  other: Exposure,
  other_seed: u64,
  other_effects: [(Event?, F64)],
) {
  require identical(one.time, other.time)
  require are_effects(one_effects, setup, events, one, one_seed)
  require are_effects(other_effects, setup, events, other, other_seed)
  claim identical(without_noise(one_effects), without_noise(other_effects))
}
