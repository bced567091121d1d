// A regular swing in the star's brightness.

import math { pi, tau }
import ./ramp { Ramp }

// At time t, it adds amplitude * cos(2 pi (t - peak_time) / period) of the surface's light.
pub data Pulsation {
  amplitude: F64,
  // In days.
  period: F64,
  // Any one of the times when it's brightest.
  peak_time: F64,
}

// Remainders are exact, so a peak that's many periods away loses no digits.
pub fn Pulsation.counted_from(self, origin: F64) -> Pulsation {
  Pulsation { ..self, peak_time: @peak_time % @period - origin % @period }
}

// Returns the integral of its value times the light. It's exact, however many periods that takes.
pub fn Pulsation.total(self, light: Ramp) -> F64 {
  length = light.over.length()
  turns = (light.over.middle() - @peak_time) / @period
  phase = tau * (turns - turns.round())

  // These are the means of cos(angle x) and x sin(angle x), for x from -1 to 1.
  angle = pi * length / @period
  (even, odd) = if angle < 1e-6 {
    (1.0, angle / 3.0)
  } else {
    sinc = angle.sin() / angle
    (sinc, (sinc - angle.cos()) / angle)
  }

  @amplitude * length * (light.mean * even * phase.cos() - light.rise / 2.0 * odd * phase.sin())
}
