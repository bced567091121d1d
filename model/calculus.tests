import math { pi }

const unit = Interval { start: 0.0, end: 1.0 }

test "one panel is exact for a polynomial" {
  power = each(0..=13)
  found = panel(unit, x => x.powi(power))
  expect found.area.is_near(1.0 / F64(power + 1), 1e-15) and found.error < 1e-15
}

test "a corner and a jump are closed in on" {
  expect integrate(unit, 1e-10, x => (x - 0.3).abs()).is_near(0.29, 1e-10)
  expect integrate(unit, 1e-10, x => if x < 0.3 { 1.0 } else { 0.0 }).is_near(0.3, 1e-9)
}

test "a corner or a jump is found wherever it is, even beside an end" {
  for step in 0..=1000 {
    at = F64(step) / 1000.0
    expect integrate_abrupt(unit, 1e-7, x => max(at - x, 0.0), _ => {}).is_near(at * at / 2.0, 1e-7)
    expect integrate_abrupt(unit, 1e-7, x => if x < at { 1.0 } else { 0.0 }, _ => {})
      .is_near(at, 1e-7)
  }
}

test "a tolerance that can't be met still gives an answer" {
  expect integrate(unit, 0.0, x => x.sqrt()).is_near(2.0 / 3.0, 1e-14)
}

test "half a circle takes one panel" {
  var calls = 0
  area = integrate_rounded(unit, 1e-6, x => {
    calls += 1
    (x * (1.0 - x)).sqrt()
  })

  expect area.is_near(pi / 8.0, 1e-12) and calls == 15
}

test "a boundary is found from either side" {
  expect boundary(0.0, 2.0, 60, x => x * x < 2.0).is_near(2.0.sqrt(), 1e-15)
  expect boundary(2.0, 0.0, 60, x => x * x > 2.0).is_near(2.0.sqrt(), 1e-15)
}

test "marks may be unsorted, repeated or outside" {
  parts = split_at(unit, [0.5, 7.0, 0.25, 0.5, 0.0])
  expect parts.map(part => (part.start, part.end)) == [(0.0, 0.25), (0.25, 0.5), (0.5, 1.0)]
}

test "steps are equal, and cover the interval" {
  var steps = List<(F64, F64)>()
  each_step(unit, 0.3, step => steps.push((step.start, step.end)))
  expect steps == [(0.0, 0.25), (0.25, 0.5), (0.5, 0.75), (0.75, 1.0)]
}

test "the points of each step are exact for a cubic" {
  var total = 0.0
  each_point(
    unit,
    each(0.3, 1.0, F64.infinity()),
    (x, weight) => {
      total += weight * x.powi(3)
      x.powi(3)
    },
    _ => {},
  )
  expect total.is_near(0.25, 1e-15)
}

// Checks that the ramps go end to end across the unit interval, and keep close to f.
fn expect_to_follow(ramps: [Ramp], f: fn(F64) -> F64, tolerance: F64) {
  var reached = 0.0
  for ramp in ramps {
    expect ramp.over.start == reached
    reached = ramp.over.end
    for x in [ramp.over.start, ramp.over.middle(), ramp.over.end] {
      expect ramp.at(x).is_near(f(x), tolerance)
    }
  }

  expect reached == 1.0
}

test "the ramps of even steps follow a curve, and have its integral" {
  var ramps = List<Ramp>()
  each_point(unit, 0.01, (x, _) => x * x, ramp => ramps.push(ramp))
  expect_to_follow(ramps, x => x * x, 2e-5)
  expect ramps.sum(ramp => ramp.mean * ramp.over.length()).is_near(1.0 / 3.0, 1e-15)
}

test "the ramps of panels follow a corner, and have its integral" {
  var ramps = List<Ramp>()
  area = integrate_abrupt(unit, 1e-9, x => (x - 0.3).abs(), ramp => ramps.push(ramp))
  expect_to_follow(ramps, x => (x - 0.3).abs(), 1e-4)
  expect ramps.sum(ramp => ramp.mean * ramp.over.length()).is_near(area, 1e-15)
}

test "two zeros are found wherever they are, however close together" {
  apart = each(0.3, 0.01, 1e-4)
  for step in 0..100 {
    first = 0.003 + F64(step) / 150.0
    found = zeros(unit, 4, 1e-12, x => (x - first).sin() * (x - first - apart).sin())
    expect found.size == 2
    expect found[0].is_near(first, 1e-7) and found[1].is_near(first + apart, 1e-7)
  }
}

test "rounding noise has no zeros" {
  expect zeros(unit, 4, 1e-12, x => x.sin().powi(2) + x.cos().powi(2) - 1.0 + 1e-17).is_empty()
}

test "marks that only rounding tells apart make no band of their own" {
  bands = split_into_bands(unit, [0.5 + 1e-15, 1.0 - 1e-15, 0.5, 1e-15, 0.500001, 7.0])
  expect bands.map(band => (band.start, band.end)) == [(0.0, 0.5), (0.5, 0.500001), (0.500001, 1.0)]
}
