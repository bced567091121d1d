// Works out what each event does to the light of one exposure.

import ./cuts { each_step }
import ./face { Face }
import ./flare_light { light_received }
import ./flicker { Flicker }
import ./history { History }
import ./integrals { TwoPoints }
import ./interval { Interval }
import ./noise { noise_of }
import ./ramp { Ramp }
import ./scene { Scene }
import ./setup { Exposure, Setup }
import ./share { Cause, Share }
import ./transit { hidden_from_steady_star, total_hidden }

// Returns an exposure's shares, given just the events that overlap it. Each names a position in
// those.
pub fn shares_among(
  setup: Setup,
  events: History,
  exposure: Exposure,
  noise_seed: u64,
) -> List<Share> {
  collected = exposure.time.length() * setup.neighbor.blended_light()
  var shares = totals_of(setup, events, exposure.time)
    .map(((cause, total)) => Share { cause, change: total / collected })
  noise = noise_of(exposure, light_without_flicker(shares), setup.seed, noise_seed)

  // A cause that changes nothing gets no share.
  shares.retain(share => share.change != 0.0)
  if noise != 0.0 { shares.push(Share { cause: :noise, change: noise }) }
  shares
}

// Returns the light that sizes the photon noise. The flicker is left out because turning it on may
// change no other share, and that includes the noise's. See rule 8 in NOTES.md.
fn light_without_flicker(shares: [Share]) -> F64 {
  1.0 + shares.sum(share => if share.cause.is_flicker() { 0.0 } else { share.change })
}

// The light that each cause adds over the exposure, in days of the main star's full light.
type Totals = List<(Cause, F64)>

// The order here is the order of the shares, and the flux is their sum in that order. So changing
// it would change the flux's last bit.
fn totals_of(setup: Setup, events: History, exposure: Interval) -> Totals {
  scene = Scene(setup, events, exposure)
  var totals = Totals(), flicker = Flicker(setup, exposure)

  add_spots(edit totals, edit flicker, scene)
  add_eclipses(edit totals, scene)
  add_transits(edit totals, edit flicker, scene)
  add_flares(edit totals, scene)
  add_flicker(edit totals, flicker, scene)
  totals
}

// Adds what each spot takes, and counts the flicker in the light that they leave.
fn add_spots(edit totals: Totals, edit flicker: Flicker, scene: Scene) {
  if scene.spots.is_empty() {
    flicker.add(Ramp { over: scene.time, mean: 1.0, rise: 0.0 })
    return
  }

  var losses = List.filled(scene.spots.size, 0.0)
  scene.each_smooth_part((part, longest_step, positions) => {
    alive = positions.map(at => scene.spots[at])
    each_step(part, longest_step, step => {
      points = TwoPoints(step)
      (early, late) = (Face(scene.star, alive, points.early), Face(scene.star, alive, points.late))

      var left_early = 1.0, left_late = 1.0
      for at, position in positions {
        (early_loss, late_loss) = (early.spot_loss(at), late.spot_loss(at))
        losses[position] += points.weight * early_loss
        losses[position] += points.weight * late_loss
        left_early -= early_loss
        left_late -= late_loss
      }

      flicker.add(points.ramp(left_early, left_late))
    })
  })

  for at, loss in losses { totals.push((:spot(at), -loss)) }
}

fn add_eclipses(edit totals: Totals, scene: Scene) {
  for star in scene.eclipses {
    loss = star.brightness * hidden_from_steady_star(star.transit, star.limb, scene.time)
    totals.push((:crossing(star.transit.crossing), -loss))
  }
}

// Adds what each transit hides of the light that the spots leave, and takes back the flicker in it.
fn add_transits(edit totals: Totals, edit flicker: Flicker, scene: Scene) {
  if scene.transits.is_empty() { return }

  var losses = List.filled(scene.transits.size, 0.0)
  scene.each_smooth_part((part, longest_step, positions) => {
    alive = positions.map(at => scene.spots[at])
    hidden = total_hidden(
      scene.transits,
      part,
      longest_step,
      (instant, body, nearer) => Face(scene.star, alive, instant)
        .spotted_light_behind(body, nearer),
      ramp => flicker.subtract(ramp),
    )
    for at, loss in hidden { losses[at] += loss }
  })

  for at, transit in scene.transits { totals.push((:crossing(transit.crossing), -losses[at])) }
}

fn add_flares(edit totals: Totals, scene: Scene) {
  for at, flare in scene.flares {
    light = light_received(flare, scene.star.rotation, scene.transits, scene.time)
    totals.push((:flare(at), light))
  }
}

// Adds what's left of the flicker once the spots and the transits have been counted.
fn add_flicker(edit totals: Totals, flicker: Flicker, scene: Scene) {
  // On a covered star, the flicker that the transits took back should cancel what was counted in
  // the light that the spots leave. But those come from two integrals with different steps, so
  // their errors would be left as a share, on a star that has no light to flicker.
  is_covered = scene.transits.any(transit => transit.covers_star(scene.time))
  if not is_covered {
    for at, total in flicker.granulation_totals { totals.push((:granulation(at), total)) }
    for at, total in flicker.pulsation_totals { totals.push((:pulsation(at), total)) }
  }
}
