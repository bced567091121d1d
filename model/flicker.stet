// Adds up what arrives of the star's flicker during one exposure.

import ./granulation { Granules }
import ./interval { Interval }
import ./pulsation { Pulsation }
import ./ramp { Ramp }
import ./setup { Setup }

// Its times are counted from the exposure's start. Each total is in days of the star's full light,
// and they're in the setup's order.
pub type Flicker {
  granules: List<Granules>,
  pulsations: List<Pulsation>,
  pub readonly granulation_totals: List<F64>,
  pub readonly pulsation_totals: List<F64>,
}

pub fn Flicker.new(setup: Setup, exposure: Interval) -> Flicker {
  Flicker {
    granules: List.filled_by(
      setup.granulations.size,
      at => Granules(setup.granulations[at], setup.seed, at, exposure),
    ),
    pulsations: setup.pulsations.map(pulsation => pulsation.counted_from(exposure.start)),
    granulation_totals: List.filled(setup.granulations.size, 0.0),
    pulsation_totals: List.filled(setup.pulsations.size, 0.0),
  }
}

// Counts the flicker in some of the surface's light.
pub fn Flicker.add(edit self, light: Ramp) {
  // A step can be too short for its ends to differ.
  if light.over.length() <= 0.0 { return }

  for at, granules in @granules { @granulation_totals[at] += granules.total(light) }
  for at, pulsation in @pulsations { @pulsation_totals[at] += pulsation.total(light) }
}

// Takes back the flicker in light that's hidden.
pub fn Flicker.subtract(edit self, hidden: Ramp) {
  @add(Ramp { ..hidden, mean: -hidden.mean, rise: -hidden.rise })
}
