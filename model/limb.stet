// How a star's disk dims toward its edge.

import math { pi }

// The quadratic law: brightness is 1 - linear (1 - mu) - quadratic (1 - mu)^2, where mu is 1 at the
// center of the disk and 0 at its edge. Zeros give an evenly lit disk.
pub data LimbDarkening { linear: F64, quadratic: F64 }

// Returns the light from a unit of area on the sky. The disk's radius is 1, and so is all its
// light.
pub fn LimbDarkening.brightness(self, mu: F64) -> F64 {
  slant = 1.0 - mu
  (1.0 - @linear * slant - @quadratic * slant * slant) / @unscaled_total()
}

// The light from a unit of the star's curved surface is mu times the brightness. Returns its
// coefficients of mu, mu^2 and mu^3.
pub fn LimbDarkening.surface_cubic(self) -> (F64, F64, F64) {
  scale = 1.0 / @unscaled_total()
  (scale * (1.0 - @linear - @quadratic), scale * (@linear + 2.0 * @quadratic), -scale * @quadratic)
}

fn LimbDarkening.unscaled_total(self) -> F64 { pi * (1.0 - @linear / 3.0 - @quadratic / 6.0) }
