// Works out what each event does to the light of one exposure.

import ./calculus { each_point, split_at }
import ./face { Face }
import ./flare_light { light_received }
import ./history { History }
import ./interval { Interval }
import ./neighbor { Eclipse }
import ./noise { noise_of }
import ./setup { Exposure, Setup }
import ./silhouette { hidden_light }
import ./spots { Spot }
import ./timeline { Timeline }
import ./transit { Transit, total_hidden }

// Each number is a position in the truth's list of that kind of event.
pub type Cause =
  // What the spot takes, whether or not a planet is in front of it.
  | spot(Int)
  // What arrives of the flare's light.
  | flare(Int)
  // What the crossing hides of the light that the spots have left.
  | crossing(Int)
  | noise

// What one cause adds to a sample's flux. It's negative if the cause takes light away.
pub data Share { cause: Cause, change: F64 }

// A history, made ready for many exposures.
pub type Photometer {
  setup: read Setup,
  history: read History,
  spots: Timeline,
  flares: Timeline,
  crossings: Timeline,
}

pub fn Photometer.new(setup: Setup, history: History) -> Photometer {
  Photometer {
    setup,
    history,
    spots: Timeline(history.spots.map(spot => spot.life)),
    flares: Timeline(history.flares.map(flare => flare.time())),
    crossings: Timeline(history.crossings.map(crossing => crossing.time)),
  }
}

// Returns a share for each cause that changes the exposure's light. Only the events that overlap it
// are looked at, so the answer doesn't depend on what else the history has.
pub fn Photometer.shares(self, exposure: Exposure, noise_seed: u64) -> List<Share> {
  collected = exposure.time.length() * @setup.neighbor.blended_light()
  var shares =
    @totals(exposure.time).map(((cause, total)) => Share { cause, change: total / collected })
  shares.push(Share { cause: :noise, change: noise_of(exposure, @setup.seed, noise_seed) })
  shares.filter(share => share.change != 0.0)
}

// Returns the light that each event adds. Here and below, that's a total over the time, in days of
// the main star's full light.
fn Photometer.totals(self, time: Interval) -> List<(Cause, F64)> {
  spot_positions = @spots.overlapping(time)
  spots = spot_positions.map(at => @history.spots[at])

  var totals = List<(Cause, F64)>()
  for at, loss in @spot_losses(spots, time) { totals.push((:spot(spot_positions[at]), -loss)) }

  neighbor = @setup.neighbor
  var transit_positions = List<Int>(), transits = List<Transit>()
  for at in @crossings.overlapping(time) {
    crossing = @history.crossings[at]
    match crossing.kind {
      :transit(planet) => {
        transit_positions.push(at)
        transits.push(Transit { planet: @setup.planets[planet], time: crossing.time })
      }
      :primary_eclipse =>
        totals.push((:crossing(at), -eclipse_loss(neighbor.primary_eclipse(), crossing.time, time)))
      :secondary_eclipse => totals.push(
        (:crossing(at), -eclipse_loss(neighbor.secondary_eclipse(), crossing.time, time))
      )
    }
  }

  for at, loss in @transit_losses(transits, spots, time) {
    totals.push((:crossing(transit_positions[at]), -loss))
  }

  for at in @flares.overlapping(time) {
    totals.push(
      (:flare(at), light_received(@history.flares[at], @setup.star.rotation, transits, time))
    )
  }

  totals
}

// Cuts a time wherever a spot's growth changes, so that no spot can slip between two steps.
fn split_at_turning_points(time: Interval, spots: [Spot]) -> List<Interval> {
  split_at(time, spots.flat_map(spot => spot.turning_points()))
}

fn Photometer.spot_losses(self, spots: [Spot], time: Interval) -> List<F64> {
  if spots.is_empty() { return [] }

  star = @setup.star
  var losses = List.filled(spots.size, 0.0)
  for part in split_at_turning_points(time, spots) {
    each_point(part, star.rotation.step(), (instant, weight) => {
      face = Face(star, spots, instant)
      for at in 0..spots.size { losses[at] += weight * face.spot_loss(at) }
    })
  }

  losses
}

fn Photometer.transit_losses(
  self,
  transits: [Transit],
  spots: [Spot],
  time: Interval,
) -> List<F64> {
  if transits.is_empty() { return [] }

  star = @setup.star
  step = if spots.is_empty() { F64.infinity() } else { star.rotation.step() }
  var losses = List.filled(transits.size, 0.0)
  for part in split_at_turning_points(time, spots) {
    hidden = total_hidden(
      transits,
      part,
      step,
      (instant, body, nearer) => Face(star, spots, instant).hidden_light(body, nearer),
    )
    for at in 0..transits.size { losses[at] += hidden[at] }
  }

  losses
}

fn eclipse_loss(found: Eclipse?, contacts: Interval, time: Interval) -> F64 {
  eclipse = found else panic("the history only has the eclipses that the neighbor does")
  transit = Transit { planet: eclipse.in_front, time: contacts }
  hidden = total_hidden(
    [transit],
    time,
    F64.infinity(),
    (_, body, nearer) => hidden_light(eclipse.limb, body, nearer),
  )
  eclipse.brightness * hidden[0]
}
