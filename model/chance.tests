fn times_in(arrivals: Arrivals, cell: Int) -> List<F64> {
  var times = List<F64>()
  arrivals.each_in(cell, (time, edit _) => times.push(time - F64(cell) * arrivals.cell_days))
  times
}

test "no two cells, streams or seeds share their events" {
  var firsts = List<F64>()
  for seed in [u64(0), 1] {
    for stream in Stream.all {
      arrivals = Arrivals { seed, stream, per_day: 20.0, cell_days: 1.0 }
      for cell in -70..=70 { firsts.push(times_in(arrivals, cell)[0]) }
    }
  }

  firsts.sort()
  expect List.filled_by(firsts.size - 1, at => firsts[at + 1] - firsts[at]).all(gap => gap > 1e-12)
}

test "events come independently, at their rate" {
  arrivals = Arrivals { seed: 1, stream: :spots, per_day: 0.5, cell_days: 4.0 }
  counts = List.filled_by(10_000, cell => F64(times_in(arrivals, cell).size))

  // The counts are Poisson's, with a mean of 2. Each margin is some four standard errors.
  expect (counts.sum() / 10_000.0).is_near(2.0, 0.06)
  expect (F64(counts.count(count => count == 0.0)) / 10_000.0).is_near((-2.0).exp(), 0.014)
}
