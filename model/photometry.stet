// Works out what each event does to the light of one exposure.

part proofs/photometry

import ./calculus { Ramp, each_point, split_at }
import ./crossing { Crossing }
import ./face { Face, Star }
import ./flare_light { light_received }
import ./flares { Flare }
import ./flicker { Flicker }
import ./history { History, life_of, time_of }
import ./interval { Interval }
import ./neighbor { Neighbor }
import ./noise { noise_of }
import ./setup { Exposure, Setup }
import ./silhouette { hidden_light }
import ./spots { Spot }
import ./timeline { Timeline }
import ./transit { Transit, total_hidden }

// Each number is a position in the truth's list of that kind of event, or for the flicker, in the
// setup's list. Callers in C keep the cases' numbers, so a new one goes at the end.
pub type Cause =
  // What the spot takes, whether or not a planet is in front of it.
  | spot(Int)
  // What arrives of the flare's light.
  | flare(Int)
  // What the crossing hides of the light that the spots have left.
  | crossing(Int)
  | noise
  // What arrives of the granulation, in the light that spots and planets leave.
  | granulation(Int)
  // Likewise, what arrives of the pulsation.
  | pulsation(Int)

// What one cause adds to a sample's flux. It's negative if the cause takes light away.
pub data Share { cause: Cause, change: F64 }

// A cause by what it is, since its position depends on the schedule.
pub spec type Event =
  | spot(Spot)
  | flare(Flare)
  | crossing(Crossing)
  | noise
  | granulation(Int)
  | pulsation(Int)

pub spec fn event_of(
  cause: Cause,
  spots: [Spot],
  flares: [Flare],
  crossings: [Crossing],
) -> Event? {
  match cause {
    :spot(at) => :spot(try spots.get(at))
    :flare(at) => :flare(try flares.get(at))
    :crossing(at) => :crossing(try crossings.get(at))
    :noise => :noise
    :granulation(at) => :granulation(at)
    :pulsation(at) => :pulsation(at)
  }
}

pub spec fn by_event(
  shares: [Share],
  spots: [Spot],
  flares: [Flare],
  crossings: [Crossing],
) -> List<(Event?, F64)> {
  shares.map(share => (event_of(share.cause, spots, flares, crossings), share.change))
}

// Whether these are what the events that overlap an exposure do to it.
pub spec fn are_effects(
  effects: [(Event?, F64)],
  setup: Setup,
  events: History,
  exposure: Exposure,
  noise_seed: u64,
) -> Bool {
  try_shares_among(setup, events, exposure, noise_seed) is some(shares)
    and identical(effects, by_event(shares, events.spots, events.flares, events.crossings))
    and every (event, _) in effects { event is not none }
}

// A history, made ready for many exposures.
pub type Photometer {
  pub readonly setup: read Setup,
  pub readonly history: read History,
  spots: Timeline,
  flares: Timeline,
  crossings: Timeline,
}
  claim identical(@spots.events, @history.spots.map(life_of))
  claim identical(@flares.events, @history.flares.map(flare => flare.time()))
  claim identical(@crossings.events, @history.crossings.map(time_of))

pub fn Photometer.new(setup: Setup, history: History) -> Photometer {
  claim identical(result.setup, setup) and identical(result.history, history)

  Photometer {
    setup,
    history,
    spots: Timeline(history.spots.map(life_of)),
    flares: Timeline(history.flares.map(flare => flare.time())),
    crossings: Timeline(history.crossings.map(time_of)),
  }
}

// Returns a share for each cause that changes the exposure's light. Only the events that overlap it
// are looked at, so the answer doesn't depend on what else the history has.
pub fn Photometer.shares(self, exposure: Exposure, noise_seed: u64) -> List<Share> {
  claim any events: History {
    events.is_part_of(@history, exposure.time)
      and are_effects(
        by_event(result, @history.spots, @history.flares, @history.crossings),
        @setup,
        events,
        exposure,
        noise_seed,
      )
  }

  spots = @spots.overlapping(exposure.time)
  flares = @flares.overlapping(exposure.time)
  crossings = @crossings.overlapping(exposure.time)
  events = History {
    spots: spots.map(at => @history.spots[at]),
    flares: flares.map(at => @history.flares[at]),
    crossings: crossings.map(at => @history.crossings[at]),
  }

  proof picks_its_part(self, exposure.time, events)

  own = shares_among(@setup, events, exposure, noise_seed)
  shares =
    own.map(share => Share { ..share, cause: share.cause.renumbered(spots, flares, crossings) })
  proof names_the_same_events(shares, @history, own, events)
  shares
}

// Turns a position among some of the events into one among all of them, given where those are.
fn Cause.renumbered(self, spots: [Int], flares: [Int], crossings: [Int]) -> Cause {
  match self {
    :spot(at) => :spot(spots[at])
    :flare(at) => :flare(flares[at])
    :crossing(at) => :crossing(crossings[at])
    :noise | :granulation(_) | :pulsation(_) => self
  }
}

// Returns an exposure's shares, given just the events that overlap it. Each names a position in
// those.
fn shares_among(setup: Setup, events: History, exposure: Exposure, noise_seed: u64) -> List<Share> {
  collected = exposure.time.length() * setup.neighbor.blended_light()
  var shares = totals_of(setup, events, exposure.time)
    .map(((cause, total)) => Share { cause, change: total / collected })
  noise = noise_of(exposure, light_without_flicker(shares), setup.seed, noise_seed)
  shares.push(Share { cause: :noise, change: noise })
  shares.filter(share => share.change != 0.0)
}

// Returns the light that sizes the photon noise. The flicker is left out because turning it on may
// change no other share, and that includes the noise's. See rule 8 in NOTES.md.
fn light_without_flicker(shares: [Share]) -> F64 {
  1.0 + shares.sum(share => if share.cause.is_flicker() { 0.0 } else { share.change })
}

fn Cause.is_flicker(self) -> Bool { self is :granulation(_) | :pulsation(_) }

// Returns the light that each event adds. Here and below, that's a total over the time, in days of
// the main star's full light.
fn totals_of(setup: Setup, events: History, exposure: Interval) -> List<(Cause, F64)> {
  // Counting from the exposure's start keeps the digits that a Julian date would lose.
  origin = exposure.start
  time = exposure.counted_from(origin)
  var totals = List<(Cause, F64)>(), flicker = Flicker(setup, exposure)

  spots = events.spots.map(spot => spot.counted_from(origin))
  for at, loss in spot_losses(setup.star, spots, time, left => flicker.add(left)) {
    totals.push((:spot(at), -loss))
  }

  var transit_positions = List<Int>(), transits = List<Transit>()
  for at, crossing in events.crossings {
    match crossing.kind {
      :transit(planet) => {
        transit_positions.push(at)
        transits.push(
          Transit { planet: setup.planets[planet], time: crossing.time }.counted_from(origin)
        )
      }
      :primary_eclipse | :secondary_eclipse => {
        totals.push((:crossing(at), -eclipse_loss(setup.neighbor, crossing, exposure)))
      }
    }
  }

  for at, loss in transit_losses(
    setup.star,
    transits,
    spots,
    time,
    hidden => flicker.subtract(hidden),
  ) {
    totals.push((:crossing(transit_positions[at]), -loss))
  }

  for at, flare in events.flares {
    light = light_received(flare.counted_from(origin), setup.star.rotation, transits, time)
    totals.push((:flare(at), light))
  }

  // What's added and subtracted wouldn't cancel exactly.
  if transits.any(transit => transit.covers_star(time)) { return totals }
  for at, total in flicker.granulation_totals { totals.push((:granulation(at), total)) }
  for at, total in flicker.pulsation_totals { totals.push((:pulsation(at), total)) }

  totals
}

// Cuts a time wherever a spot's growth changes, so that no spot can slip between two steps. Visits
// each part with the longest step that follows the star's face closely in it, and the positions of
// the spots that are alive in it.
fn each_smooth_part(star: Star, spots: [Spot], time: Interval, visit: fn(Interval, F64, [Int])) {
  for part in split_at(time, spots.flat_map(spot => spot.turning_points())) {
    positions = List.filled_by(spots.size, at => at).filter(at => spots[at].life.overlaps(part))
    step = positions.map(at => min(spots[at].step(part), star.rotation.step())).min()
    visit(part, step else F64.infinity(), positions)
  }
}

// `follow` gets ramps of the light that the spots leave, which cover all of the time.
fn spot_losses(star: Star, spots: [Spot], time: Interval, follow: fn(Ramp)) -> List<F64> {
  if spots.is_empty() {
    follow(Ramp { over: time, mean: 1.0, rise: 0.0 })
    return []
  }

  var losses = List.filled(spots.size, 0.0)
  each_smooth_part(star, spots, time, (part, step, positions) => {
    alive = positions.map(at => spots[at])
    each_point(part, step, (instant, weight) => {
      face = Face(star, alive, instant)
      var left = 1.0
      for at, position in positions {
        loss = face.spot_loss(at)
        losses[position] += weight * loss
        left -= loss
      }

      left
    }, follow)
  })

  losses
}

// `follow` gets ramps of what each transit hides of that light.
fn transit_losses(
  star: Star,
  transits: [Transit],
  spots: [Spot],
  time: Interval,
  follow: fn(Ramp),
) -> List<F64> {
  if transits.is_empty() { return [] }

  var losses = List.filled(transits.size, 0.0)
  each_smooth_part(star, spots, time, (part, step, positions) => {
    alive = positions.map(at => spots[at])
    hidden = total_hidden(
      transits,
      part,
      step,
      (instant, body, nearer) => Face(star, alive, instant).hidden_light(body, nearer),
      follow,
    )
    for at in 0..transits.size { losses[at] += hidden[at] }
  })

  losses
}

fn eclipse_loss(neighbor: Neighbor, crossing: Crossing, exposure: Interval) -> F64 {
  found = if crossing.kind is :primary_eclipse {
    neighbor.primary_eclipse()
  } else {
    neighbor.secondary_eclipse()
  }

  eclipse = found else panic("the history only has the eclipses that the neighbor does")
  transit = Transit { planet: eclipse.in_front, time: crossing.time }.counted_from(exposure.start)
  hidden = total_hidden(
    [transit],
    exposure.counted_from(exposure.start),
    F64.infinity(),
    (_, body, nearer) => hidden_light(eclipse.limb, body, nearer),
    _ => {},
  )
  eclipse.brightness * hidden[0]
}
