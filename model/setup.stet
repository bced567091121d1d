// What the caller supplies. Times are in days, on any scale, such as Julian dates. Angles are in
// degrees.

import ./face { Star }
import ./flares { Flare, FlareActivity }
import ./granulation { Granulation }
import ./interval { Interval }
import ./neighbor { Neighbor }
import ./orbit { Planet }
import ./pulsation { Pulsation }
import ./spots { Spot, SpotActivity }

// Everything that decides a system's history.
pub data Setup {
  // Decides the random spots and flares, and the granulations.
  seed: u64 = 0,
  star: Star,
  spot_activity: SpotActivity = SpotActivity {},
  // Spots to have as well as the random ones, such as one in a planet's path.
  placed_spots: List<Spot> = [],
  flare_activity: FlareActivity = FlareActivity {},
  // Flares to have as well as the random ones.
  placed_flares: List<Flare> = [],
  planets: List<Planet> = [],
  neighbor: Neighbor = Neighbor {},
  // Their amplitudes may add up to 0.02.
  granulations: List<Granulation> = [],
  // Their amplitudes may add up to 0.5.
  pulsations: List<Pulsation> = [],
}

pub spec fn Setup.differs_only_in_flicker(self, other: Setup) -> Bool {
  identical(self, Setup { ..other, granulations: @granulations, pulsations: @pulsations })
}

// One opening of the shutter.
pub data Exposure {
  time: Interval,
  // The standard deviation of the noise in its flux that doesn't depend on the light.
  noise: F64 = 0.0,
  // The standard deviation that counting photons gives to a flux of 1. If that flux is N photons,
  // it's 1 / sqrt(N).
  photon_noise: F64 = 0.0,
}
