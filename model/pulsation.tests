import ./interval { Interval }

test "a pulsation's total is what many instants add up to, whatever its period" {
  pulsation = Pulsation { amplitude: 0.5, period: each(0.013, 0.3, 1.0, 7.0, 1e4), peak_time: 0.37 }
  over = Interval { start: 2.0, end: 2.0 + each(1e-9, 1e-3, 0.8) }
  light = Ramp { over, mean: 0.6, rise: each(0.0, -0.7) }

  mean = List
      .filled_by(20_000, at => {
        part = (F64(at) + 0.5) / 20_000.0
        time = over.start + part * over.length()
        0.5 * (tau * (time - 0.37) / pulsation.period).cos() * (0.6 + light.rise * (part - 0.5))
      })
      .sum()
    / 20_000.0
  expect (pulsation.total(light) / over.length()).is_near(mean, 1e-6)
}

test "a peak that's a hundred billion periods away keeps its phase" {
  period = 1.0.ldexp(-13)
  far = Pulsation { amplitude: 0.5, period, peak_time: -1e7 }.counted_from(1e7 - period / 8.0)
  light = Ramp { over: Interval { start: 0.0, end: period / 4.0 }, mean: 1.0, rise: 0.0 }
  expect (far.total(light) / light.over.length()).is_near(2.0.sqrt() / pi, 1e-14)
}
