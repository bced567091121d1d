// The margins are the 3% and 0.03 that NOTES.md allows, which are over four standard errors.

import ./helpers { mean_product }

const count = 20_000

fn mean_of(timescale: F64, seed: u64, position: Size, start: F64, end: F64) -> F64 {
  exposure = Interval { start, end }
  light = Ramp { over: exposure.counted_from(start), mean: 1.0, rise: 0.0 }
  Granules(Granulation { amplitude: 1.0, timescale }, seed, position, exposure).total(light)
    / exposure.length()
}

// The same exposure of many stars.
fn across_stars(timescale: F64, start: F64, end: F64) -> List<F64> {
  List.filled_by(count, seed => mean_of(timescale, u64(seed), 0, start, end))
}

// Exposures of one star, back to back, that each last 1/64 of a day and three timescales.
fn series(seed: u64, position: Size) -> List<F64> {
  List.filled_by(
    count,
    at => mean_of(1.0 / 192.0, seed, position, F64(at) / 64.0, F64(at + 1) / 64.0),
  )
}

fn correlation(a: [F64], b: [F64]) -> F64 {
  mean_product(a, b) / (mean_product(a, a) * mean_product(b, b)).sqrt()
}

// The mean of exp(-d) over all pairs of instants in an exposure of this many timescales.
fn lawful_variance(length: F64) -> F64 {
  if length < 1e-6 { 1.0 } else { 2.0 * (length + (-length).expm1()) / (length * length) }
}

// The same, for an instant in it and one in the next.
fn lawful_covariance(length: F64) -> F64 { ((-length).expm1() / length).powi(2) }

test "exposures of any length and date scatter, and resemble the next, as the law says" {
  (timescale, start, length) = each(
    (1e4, 0.0, 1e-9),
    (1e4, -1e7, 1e7),
    (1e-4, -1e7, 1e7),
    (1e-4, 1e7 - 1e-8, 4e-9),
    (1e-4, 2_459_000.0, 1e-4),
    (1.0, -1e-4, 1e-4),
    (1.0, -0.5, 0.5),
    (1.0, -0.5, 1.0),
    (1.0, 0.0, 2.0),
    (0.01, 7.003, 0.0013),
    (0.01, -7.003, 0.07),
    (0.01, 3.0, 30.0),
  )

  one = across_stars(timescale, start, start + length)
  next = across_stars(timescale, start + length, start + 2.0 * length)
  variance = lawful_variance(length / timescale)
  for means in [one, next] {
    expect (means.sum() / F64(count) / variance.sqrt()).is_near(0.0, 0.03)
    expect (mean_product(means, means) / variance).sqrt().is_near(1.0, 0.03)
  }

  expect correlation(one, next).is_near(lawful_covariance(length / timescale) / variance, 0.03)
}

test "instants are correlated by their distance alone, even across a cell's edge" {
  (start, apart) = (each(-0.004, 0.0, 2.3), each(0.01, 0.5, 1.0, 4.0))
  (one, other) =
    (across_stars(1.0, start, start + 1e-9), across_stars(1.0, start + apart, start + apart + 1e-9))
  expect correlation(one, other).is_near((-apart).exp(), 0.03)

  // Close instants are so alike that only their difference shows a fault.
  differences = List.filled_by(count, at => one[at] - other[at])
  expect (mean_product(differences, differences) / (2.0 - 2.0 * (-apart).exp())).sqrt()
    .is_near(1.0, 0.03)
}

test "granulation is Gaussian" {
  values = across_stars(1.0, 0.3, 0.3 + 1e-9)
  expect F64(values.count(each => each.abs() < 1.0)).is_near(13_654.0, 270.0)
  expect F64(values.count(each => each.abs() > 2.0)).is_near(910.0, 120.0)
}

test "granulation doesn't come back, after a cell's length or any other" {
  means = series(1, 0)
  for lag in [3, 4, 5, 8, 16, 32, 64, 100, 128, 256, 512, 1000, 1024] {
    expect correlation(means[lag..], means[..count - lag]).is_near(0.0, 0.03)
  }
}

test "each star, and each position in its list, has a granulation of its own" {
  all = [series(0, 0), series(0, 1), series(1, 0), series(1, 1)]
  for at, one in all {
    for other in all[..at] { expect correlation(one, other).is_near(0.0, 0.03) }
  }
}

test "a ramp's total is what many short exposures add up to" (seed: u64) {
  var rng = random.new(seed)
  timescale = 1e-4 * 1e8.pow(rng.float())
  start = [0.0, -0.3 * timescale, 2_459_000.0][rng.below(3)]
  exposure = Interval { start, end: start + min(timescale * 1e-2 * 1e5.pow(rng.float()), 1e6) }
  light = Ramp {
    over: exposure.counted_from(start),
    mean: 0.5,
    rise: [0.0, 2e-4, -0.01, 0.3][rng.below(4)],
  }

  var total = 0.0
  for at in 0..500 {
    (from, to) =
      (start + exposure.length() * F64(at) / 500.0, start + exposure.length() * F64(at + 1) / 500.0)
    total += mean_of(timescale, seed, 0, from, to) * (to - from)
      * light.at((from - start + (to - start)) / 2.0)
  }

  found = Granules(Granulation { amplitude: 1.0, timescale }, seed, 0, exposure).total(light)
  expect (found / exposure.length()).is_near(
    total / exposure.length(),
    if light.rise == 0.0 { 1e-9 } else { 2e-4 },
  )
}
