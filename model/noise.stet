// The telescope's white noise.

import random
import splitmix
import ./setup { Exposure }

// Returns an exposure's noise. It's drawn from the exposure's times and not from its place in the
// schedule, so adding or dropping other exposures doesn't change it. The star's seed is mixed in so
// that a survey's stars don't all share their noise.
pub fn noise_of(exposure: Exposure, light: F64, star_seed: u64, noise_seed: u64) -> F64 {
  // Adding 0 turns -0 into 0, which is the same time.
  var seed = star_seed
  for word in [noise_seed, (exposure.time.start + 0.0).bits(), (exposure.time.end + 0.0).bits()] {
    seed = splitmix.mix(seed +% splitmix.increment) ^ word
  }

  var rng = random.new(seed)
  deviation_of(exposure, light) * rng.normal()
}

// Returns the standard deviation of an exposure's noise, when this much light arrives.
fn deviation_of(exposure: Exposure, light: F64) -> F64 {
  // Without photon noise, the light makes no difference, even to the last bit.
  claim if exposure.photon_noise == 0.0 { identical(result, exposure.noise) }

  // The shares of a star that's all dark can add up to a little more than all of its light.
  if exposure.photon_noise == 0.0 or light <= 0.0 { return exposure.noise }

  exposure.noise.hypot(exposure.photon_noise * light.sqrt())
}
