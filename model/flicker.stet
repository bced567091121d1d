// Adds up what arrives of the star's flicker during one exposure.

import ./calculus { Ramp }
import ./interval { Interval }
import ./pulsation { Pulsation }
import ./setup { Setup }

// Its times are counted from the exposure's start. Each total is in days of the star's full light,
// and they're in the setup's order.
pub type Flicker { pulsations: List<Pulsation>, pub readonly pulsation_totals: List<F64> }

pub fn Flicker.new(setup: Setup, exposure: Interval) -> Flicker {
  Flicker {
    pulsations: setup.pulsations.map(pulsation => pulsation.counted_from(exposure.start)),
    pulsation_totals: List.filled(setup.pulsations.size, 0.0),
  }
}

// Counts the flicker in some of the surface's light.
pub fn Flicker.add(edit self, light: Ramp) {
  // A step can be too short for its ends to differ.
  if light.over.length() <= 0.0 { return }

  for at, pulsation in @pulsations { @pulsation_totals[at] += pulsation.total(light) }
}

// Takes back the flicker in light that's hidden.
pub fn Flicker.subtract(edit self, hidden: Ramp) {
  @add(Ramp { ..hidden, mean: -hidden.mean, rise: -hidden.rise })
}
