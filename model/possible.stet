// Which setups are possible, for the claim that `System.new` accepts just those. The limits are
// written out again on purpose, so that a slip in checks.stet can't change both. NaN is in no
// range.

import ./face { Star }
import ./flares { Flare, FlareActivity }
import ./granulation { Granulation }
import ./limb { LimbDarkening }
import ./neighbor { Neighbor }
import ./orbit { Planet }
import ./pulsation { Pulsation }
import ./rotation { Rotation }
import ./setup { Setup }
import ./spots { Spot, SpotActivity }

pub spec fn is_possible(setup: Setup) -> Bool {
  is_possible_star(setup.star)
    and is_possible_spot_activity(setup.spot_activity, setup.star.rotation)
    and setup.placed_spots.all(spot => is_possible_spot(spot, setup.star.rotation))
    and is_possible_flare_activity(setup.flare_activity)
    and setup.placed_flares.all(flare => is_possible_flare(flare))
    and setup.planets.all(planet => is_possible_planet(planet))
    and is_possible_neighbor(setup.neighbor)
    and setup.granulations.all(granulation => is_possible_granulation(granulation))
    and stays_within(setup.granulations.map(each => each.amplitude), 0.02)
    and setup.pulsations.all(pulsation => is_possible_pulsation(pulsation))
    and stays_within(setup.pulsations.map(each => each.amplitude), 0.5)
}

spec fn is_possible_limb(limb: LimbDarkening) -> Bool {
  0.0 <= limb.linear <= 2.0
    and -limb.linear / 2.0 <= limb.quadratic <= 1.0 - limb.linear + F64.epsilon()
}

pub spec fn is_possible_star(star: Star) -> Bool {
  is_possible_limb(star.limb)
    and 1e-3 <= star.rotation.period <= 1e7
    and 0.0 <= star.rotation.inclination <= 180.0
    and -1.0 <= star.rotation.shear <= 1.0
    and 0.0 <= star.spot_contrast <= 1.0
}

spec fn winds_too_far(lifetime: F64, rotation: Rotation) -> Bool {
  lifetime * rotation.shear.abs() / rotation.period > 1000.0
}

pub spec fn is_possible_spot(spot: Spot, rotation: Rotation) -> Bool {
  -1e7 <= spot.life.start <= 1e7
    and -1e7 <= spot.life.end <= 1e7
    and spot.life.end - spot.life.start >= 1e-9
    and not winds_too_far(spot.life.end - spot.life.start, rotation)
    and spot.life.start <= spot.peak_time <= spot.life.end
    and -90.0 <= spot.latitude <= 90.0
    and -360.0 <= spot.longitude <= 360.0
    and 0.01 <= spot.radius <= 90.0
}

pub spec fn is_possible_spot_activity(activity: SpotActivity, rotation: Rotation) -> Bool {
  if activity.count == 0.0 { return true }

  0.0 <= activity.count <= 1000.0
    and 1e-3 <= activity.lifetime <= 1e7
    and not winds_too_far(1.5 * activity.lifetime, rotation)
    and 0.01 <= activity.radius.low <= activity.radius.high <= 90.0
    and 0.0 <= activity.latitude.low <= activity.latitude.high <= 90.0
}

pub spec fn is_possible_flare(flare: Flare) -> Bool {
  -1e7 <= flare.peak_time <= 1e7
    and 1e-5 <= flare.width <= 1.0
    and 1e-6 <= flare.amplitude <= 1e3
    and -90.0 <= flare.latitude <= 90.0
    and -360.0 <= flare.longitude <= 360.0
}

pub spec fn is_possible_flare_activity(activity: FlareActivity) -> Bool {
  if activity.per_day == 0.0 { return true }

  0.0 <= activity.per_day <= 1000.0
    and 1e-6 <= activity.amplitude.low <= activity.amplitude.high <= 1e3
    and 1e-5 <= activity.width <= 1.0
}

pub spec fn is_possible_planet(planet: Planet) -> Bool {
  orbit = planet.orbit
  1e-3 <= planet.radius <= 1e3
    and 1e-3 <= orbit.period <= 1e7
    and -1e7 <= orbit.transit_time <= 1e7
    and 1.0 <= orbit.semi_major_axis <= 1e6
    and 0.0 <= orbit.inclination <= 180.0
    and 0.0 <= orbit.eccentricity <= 0.99
    and -360.0 <= orbit.periastron <= 360.0
    and -360.0 <= orbit.obliquity <= 360.0
    and orbit.semi_major_axis * (1.0 - orbit.eccentricity) > 1.0 + planet.radius
}

pub spec fn is_possible_neighbor(neighbor: Neighbor) -> Bool {
  0.0 <= neighbor.brightness <= 1e6
    and is_possible_limb(neighbor.limb)
    and if neighbor.companion is some(companion) {
      neighbor.brightness != 0.0
        and 0.0 <= companion.brightness <= 1e6
        and is_possible_limb(companion.limb)
        and is_possible_planet(companion.body)
    }
}

pub spec fn is_possible_granulation(granulation: Granulation) -> Bool {
  0.0 <= granulation.amplitude <= 0.02 and 1e-4 <= granulation.timescale <= 1e4
}

pub spec fn is_possible_pulsation(pulsation: Pulsation) -> Bool {
  0.0 <= pulsation.amplitude <= 0.5
    and 1e-4 <= pulsation.period <= 1e4
    and -1e7 <= pulsation.peak_time <= 1e7
}

// Whether the running sum never passes the limit by more than a rounding for each addition.
pub spec fn stays_within(amplitudes: [F64], limit: F64) -> Bool {
  every at in 0..amplitudes.size {
    amplitudes[..at + 1].sum() <= limit * (1.0 + F64(at) * F64.epsilon())
  }
}
