import math { pi }
import ./cuts { each_step }
import ./helpers { unit }

test "one panel is exact for a polynomial" {
  power = each(0..=13)
  found = panel(unit, x => x.powi(power))
  expect found.area.is_near(1.0 / F64(power + 1), 1e-15) and found.error < 1e-15
}

test "a corner and a jump are closed in on" {
  expect integrate(unit, 1e-10, x => (x - 0.3).abs()).is_near(0.29, 1e-10)
  expect integrate(unit, 1e-10, x => if x < 0.3 { 1.0 } else { 0.0 }).is_near(0.3, 1e-9)
}

test "a corner or a jump is found wherever it is, even beside an end" {
  for step in 0..=1000 {
    at = F64(step) / 1000.0
    expect integrate_abrupt(unit, 1e-7, x => max(at - x, 0.0), _ => {}).is_near(at * at / 2.0, 1e-7)
    expect integrate_abrupt(unit, 1e-7, x => if x < at { 1.0 } else { 0.0 }, _ => {})
      .is_near(at, 1e-7)
  }
}

test "a tolerance that can't be met still gives an answer" {
  expect integrate(unit, 0.0, x => x.sqrt()).is_near(2.0 / 3.0, 1e-14)
}

test "half a circle takes one panel" {
  var calls = 0
  area = integrate_rounded(unit, 1e-6, x => {
    calls += 1
    (x * (1.0 - x)).sqrt()
  })

  expect area.is_near(pi / 8.0, 1e-12) and calls == 15
}

test "the points of each step are exact for a cubic" {
  var total = 0.0
  each_step(unit, each(0.3, 1.0, F64.infinity()), step => {
    points = TwoPoints(step)
    total += points.weight * (points.early.powi(3) + points.late.powi(3))
  })

  expect total.is_near(0.25, 1e-15)
}

// Checks that the ramps go end to end across the unit interval, and keep close to f.
fn expect_to_follow(ramps: [Ramp], f: fn(F64) -> F64, tolerance: F64) {
  var reached = 0.0
  for ramp in ramps {
    expect ramp.over.start == reached
    reached = ramp.over.end
    for x in [ramp.over.start, ramp.over.middle(), ramp.over.end] {
      expect ramp.at(x).is_near(f(x), tolerance)
    }
  }

  expect reached == 1.0
}

test "the ramps of even steps follow a curve, and have its integral" {
  var ramps = List<Ramp>()
  each_step(unit, 0.01, step => {
    points = TwoPoints(step)
    ramps.push(points.ramp(points.early * points.early, points.late * points.late))
  })

  expect_to_follow(ramps, x => x * x, 2e-5)
  expect ramps.sum(ramp => ramp.mean * ramp.over.length()).is_near(1.0 / 3.0, 1e-15)
}

test "the ramps of panels follow a corner, and have its integral" {
  var ramps = List<Ramp>()
  area = integrate_abrupt(unit, 1e-9, x => (x - 0.3).abs(), ramp => ramps.push(ramp))
  expect_to_follow(ramps, x => (x - 0.3).abs(), 1e-4)
  expect ramps.sum(ramp => ramp.mean * ramp.over.length()).is_near(area, 1e-15)
}
