// Small values and helpers that the tests of several modules share. Those that make or observe a
// whole system are in tests/systems.tests.

import random { Rng }
import ./chance { Range }
import ./face { Star }
import ./interval { Interval }
import ./limb { LimbDarkening }
import ./rotation { Rotation, Tilt }
import ./silhouette { Silhouette }

pub const unit = Interval { start: 0.0, end: 1.0 }

pub const even_limb = LimbDarkening { linear: 0.0, quadratic: 0.0 }
pub const sunlike_limb = LimbDarkening { linear: 0.4, quadratic: 0.26 }

// It's evenly lit and seen edge on, has black spots, and turns in 10 days without shear.
pub const even_star = Star { limb: even_limb, rotation: Rotation { period: 10.0 } }

pub fn disk(x: F64, y: F64, radius: F64) -> Silhouette { Silhouette { x, y, radius } }

pub fn tilted(inclination: F64) -> Tilt { Rotation { period: 1.0, inclination }.tilt() }

// Draws a number evenly from a range.
pub fn between(edit rng: Rng, low: F64, high: F64) -> F64 {
  Range { low, high }.draw_evenly(edit rng)
}

// Draws a number from a range, with each doubling as likely as any other.
pub fn by_ratio(edit rng: Rng, low: F64, high: F64) -> F64 {
  Range { low, high }.draw_by_ratio(edit rng)
}

// The second list may be the longer.
pub fn mean_product(a: [F64], b: [F64]) -> F64 {
  List.filled_by(a.size, at => a[at] * b[at]).sum() / F64(a.size)
}
