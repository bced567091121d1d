// Works out what each event does to the light of one exposure.

import ./calculus { each_point, split_at }
import ./crossing { Crossing }
import ./face { Face, Star }
import ./flare_light { light_received }
import ./history { History }
import ./interval { Interval }
import ./neighbor { Neighbor }
import ./noise { noise_of }
import ./setup { Exposure, Setup }
import ./silhouette { hidden_light }
import ./spots { Spot }
import ./timeline { Timeline }
import ./transit { Transit, total_hidden }

// Each number is a position in the truth's list of that kind of event.
pub type Cause =
  // What the spot takes, whether or not a planet is in front of it.
  | spot(Int)
  // What arrives of the flare's light.
  | flare(Int)
  // What the crossing hides of the light that the spots have left.
  | crossing(Int)
  | noise

// What one cause adds to a sample's flux. It's negative if the cause takes light away.
pub data Share { cause: Cause, change: F64 }

// A history, made ready for many exposures.
pub type Photometer {
  setup: read Setup,
  history: read History,
  spots: Timeline,
  flares: Timeline,
  crossings: Timeline,
}

pub fn Photometer.new(setup: Setup, history: History) -> Photometer {
  Photometer {
    setup,
    history,
    spots: Timeline(history.spots.map(spot => spot.life)),
    flares: Timeline(history.flares.map(flare => flare.time())),
    crossings: Timeline(history.crossings.map(crossing => crossing.time)),
  }
}

// Returns a share for each cause that changes the exposure's light. Only the events that overlap it
// are looked at, so the answer doesn't depend on what else the history has.
pub fn Photometer.shares(self, exposure: Exposure, noise_seed: u64) -> List<Share> {
  collected = exposure.time.length() * @setup.neighbor.blended_light()
  var shares =
    @totals(exposure.time).map(((cause, total)) => Share { cause, change: total / collected })
  shares.push(Share { cause: :noise, change: noise_of(exposure, @setup.seed, noise_seed) })
  shares.filter(share => share.change != 0.0)
}

// Returns the light that each event adds. Here and below, that's a total over the time, in days of
// the main star's full light.
fn Photometer.totals(self, exposure: Interval) -> List<(Cause, F64)> {
  // Counting from the exposure's start keeps the digits that a Julian date would lose.
  origin = exposure.start
  time = exposure.counted_from(origin)
  var totals = List<(Cause, F64)>()

  spot_positions = @spots.overlapping(exposure)
  spots = spot_positions.map(at => @history.spots[at].counted_from(origin))
  for at, loss in spot_losses(@setup.star, spots, time) {
    totals.push((:spot(spot_positions[at]), -loss))
  }

  var transit_positions = List<Int>(), transits = List<Transit>()
  for at in @crossings.overlapping(exposure) {
    crossing = @history.crossings[at]
    match crossing.kind {
      :transit(planet) => {
        transit_positions.push(at)
        transits.push(
          Transit { planet: @setup.planets[planet], time: crossing.time }.counted_from(origin)
        )
      }
      :primary_eclipse | :secondary_eclipse => {
        totals.push((:crossing(at), -eclipse_loss(@setup.neighbor, crossing, exposure)))
      }
    }
  }

  for at, loss in transit_losses(@setup.star, transits, spots, time) {
    totals.push((:crossing(transit_positions[at]), -loss))
  }

  for at in @flares.overlapping(exposure) {
    flare = @history.flares[at].counted_from(origin)
    totals.push((:flare(at), light_received(flare, @setup.star.rotation, transits, time)))
  }

  totals
}

// Cuts a time wherever a spot's growth changes, so that no spot can slip between two steps, and
// visits each part with the longest step that follows the star's face closely in it.
fn each_smooth_part(star: Star, spots: [Spot], time: Interval, visit: fn(Interval, F64)) {
  for part in split_at(time, spots.flat_map(spot => spot.turning_points())) {
    step = spots.map(spot => min(spot.step(part), star.rotation.step())).min()
    visit(part, step else F64.infinity())
  }
}

fn spot_losses(star: Star, spots: [Spot], time: Interval) -> List<F64> {
  var losses = List.filled(spots.size, 0.0)
  each_smooth_part(star, spots, time, (part, step) => each_point(part, step, (instant, weight) => {
    face = Face(star, spots, instant)
    for at in 0..spots.size { losses[at] += weight * face.spot_loss(at) }
  }))

  losses
}

fn transit_losses(star: Star, transits: [Transit], spots: [Spot], time: Interval) -> List<F64> {
  if transits.is_empty() { return [] }

  var losses = List.filled(transits.size, 0.0)
  each_smooth_part(star, spots, time, (part, step) => {
    hidden = total_hidden(
      transits,
      part,
      step,
      (instant, body, nearer) => Face(star, spots, instant).hidden_light(body, nearer),
    )
    for at in 0..transits.size { losses[at] += hidden[at] }
  })

  losses
}

fn eclipse_loss(neighbor: Neighbor, crossing: Crossing, exposure: Interval) -> F64 {
  found = if crossing.kind is :primary_eclipse {
    neighbor.primary_eclipse()
  } else {
    neighbor.secondary_eclipse()
  }

  eclipse = found else panic("the history only has the eclipses that the neighbor does")
  transit = Transit { planet: eclipse.in_front, time: crossing.time }.counted_from(exposure.start)
  hidden = total_hidden(
    [transit],
    exposure.counted_from(exposure.start),
    F64.infinity(),
    (_, body, nearer) => hidden_light(eclipse.limb, body, nearer),
  )
  eclipse.brightness * hidden[0]
}
