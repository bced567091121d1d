// Works out what each event does to the light of one exposure.

import ./calculus { Ramp, each_point, split_at }
import ./crossing { Crossing }
import ./face { Face, Star }
import ./flare_light { light_received }
import ./flicker { Flicker }
import ./history { History }
import ./interval { Interval }
import ./neighbor { Neighbor }
import ./noise { noise_of }
import ./setup { Exposure, Setup }
import ./share { Cause, Share }
import ./silhouette { hidden_light }
import ./spots { Spot }
import ./transit { Transit, total_hidden }

// Returns an exposure's shares, given just the events that overlap it. Each names a position in
// those.
pub fn shares_among(
  setup: Setup,
  events: History,
  exposure: Exposure,
  noise_seed: u64,
) -> List<Share> {
  collected = exposure.time.length() * setup.neighbor.blended_light()
  var shares = totals_of(setup, events, exposure.time)
    .map(((cause, total)) => Share { cause, change: total / collected })
  noise = noise_of(exposure, light_without_flicker(shares), setup.seed, noise_seed)
  shares.push(Share { cause: :noise, change: noise })
  shares.filter(share => share.change != 0.0)
}

// Returns the light that sizes the photon noise. The flicker is left out because turning it on may
// change no other share, and that includes the noise's. See rule 8 in NOTES.md.
fn light_without_flicker(shares: [Share]) -> F64 {
  1.0 + shares.sum(share => if share.cause.is_flicker() { 0.0 } else { share.change })
}

// Returns the light that each event adds. Here and below, that's a total over the time, in days of
// the main star's full light.
fn totals_of(setup: Setup, events: History, exposure: Interval) -> List<(Cause, F64)> {
  // Counting from the exposure's start keeps the digits that a Julian date would lose.
  origin = exposure.start
  time = exposure.counted_from(origin)
  var totals = List<(Cause, F64)>(), flicker = Flicker(setup, exposure)

  spots = events.spots.map(spot => spot.counted_from(origin))
  for at, loss in spot_losses(setup.star, spots, time, left => flicker.add(left)) {
    totals.push((:spot(at), -loss))
  }

  var transit_positions = List<Int>(), transits = List<Transit>()
  for at, crossing in events.crossings {
    match crossing.kind {
      :transit(planet) => {
        transit_positions.push(at)
        transits.push(
          Transit { planet: setup.planets[planet], time: crossing.time }.counted_from(origin)
        )
      }
      :primary_eclipse | :secondary_eclipse => {
        totals.push((:crossing(at), -eclipse_loss(setup.neighbor, crossing, exposure)))
      }
    }
  }

  for at, loss in transit_losses(
    setup.star,
    transits,
    spots,
    time,
    hidden => flicker.subtract(hidden),
  ) {
    totals.push((:crossing(transit_positions[at]), -loss))
  }

  for at, flare in events.flares {
    light = light_received(flare.counted_from(origin), setup.star.rotation, transits, time)
    totals.push((:flare(at), light))
  }

  // What's added and subtracted wouldn't cancel exactly.
  if transits.any(transit => transit.covers_star(time)) { return totals }
  for at, total in flicker.granulation_totals { totals.push((:granulation(at), total)) }
  for at, total in flicker.pulsation_totals { totals.push((:pulsation(at), total)) }

  totals
}

// Cuts a time wherever a spot's growth changes, so that no spot can slip between two steps. Visits
// each part with the longest step that follows the star's face closely in it, and the positions of
// the spots that are alive in it.
fn each_smooth_part(star: Star, spots: [Spot], time: Interval, visit: fn(Interval, F64, [Int])) {
  for part in split_at(time, spots.flat_map(spot => spot.turning_points())) {
    positions = List.filled_by(spots.size, at => at).filter(at => spots[at].life.overlaps(part))
    step = positions.map(at => min(spots[at].step(part), star.rotation.step())).min()
    visit(part, step else F64.infinity(), positions)
  }
}

// `follow` gets ramps of the light that the spots leave, which cover all of the time.
fn spot_losses(star: Star, spots: [Spot], time: Interval, follow: fn(Ramp)) -> List<F64> {
  if spots.is_empty() {
    follow(Ramp { over: time, mean: 1.0, rise: 0.0 })
    return []
  }

  var losses = List.filled(spots.size, 0.0)
  each_smooth_part(star, spots, time, (part, step, positions) => {
    alive = positions.map(at => spots[at])
    each_point(part, step, (instant, weight) => {
      face = Face(star, alive, instant)
      var left = 1.0
      for at, position in positions {
        loss = face.spot_loss(at)
        losses[position] += weight * loss
        left -= loss
      }

      left
    }, follow)
  })

  losses
}

// `follow` gets ramps of what each transit hides of that light.
fn transit_losses(
  star: Star,
  transits: [Transit],
  spots: [Spot],
  time: Interval,
  follow: fn(Ramp),
) -> List<F64> {
  if transits.is_empty() { return [] }

  var losses = List.filled(transits.size, 0.0)
  each_smooth_part(star, spots, time, (part, step, positions) => {
    alive = positions.map(at => spots[at])
    hidden = total_hidden(
      transits,
      part,
      step,
      (instant, body, nearer) => Face(star, alive, instant).hidden_light(body, nearer),
      follow,
    )
    for at in 0..transits.size { losses[at] += hidden[at] }
  })

  losses
}

fn eclipse_loss(neighbor: Neighbor, crossing: Crossing, exposure: Interval) -> F64 {
  found = if crossing.kind is :primary_eclipse {
    neighbor.primary_eclipse()
  } else {
    neighbor.secondary_eclipse()
  }

  eclipse = found else panic("the history only has the eclipses that the neighbor does")
  transit = Transit { planet: eclipse.in_front, time: crossing.time }.counted_from(exposure.start)
  hidden = total_hidden(
    [transit],
    exposure.counted_from(exposure.start),
    F64.infinity(),
    (_, body, nearer) => hidden_light(eclipse.limb, body, nearer),
    _ => {},
  )
  eclipse.brightness * hidden[0]
}
