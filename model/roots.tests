import ./helpers { unit }

test "a boundary is found from either side" {
  expect boundary(0.0, 2.0, 60, x => x * x < 2.0).is_near(2.0.sqrt(), 1e-15)
  expect boundary(2.0, 0.0, 60, x => x * x > 2.0).is_near(2.0.sqrt(), 1e-15)
}

test "two zeros are found wherever they are, however close together" {
  apart = each(0.3, 0.01, 1e-4)
  for step in 0..100 {
    first = 0.003 + F64(step) / 150.0
    found = zeros(unit, 4, 1e-12, x => (x - first).sin() * (x - first - apart).sin())
    expect found.size == 2
    expect found[0].is_near(first, 1e-7) and found[1].is_near(first + apart, 1e-7)
  }
}

test "rounding noise has no zeros" {
  expect zeros(unit, 4, 1e-12, x => x.sin().powi(2) + x.cos().powi(2) - 1.0 + 1e-17).is_empty()
}
