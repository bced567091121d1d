import ./accuracy { least_band }
import ./helpers { unit }

test "marks may be unsorted, repeated or outside" {
  parts = split_at(unit, [0.5, 7.0, 0.25, 0.5, 0.0])
  expect parts.map(part => (part.start, part.end)) == [(0.0, 0.25), (0.25, 0.5), (0.5, 1.0)]
}

test "marks that only rounding tells apart make no band of their own" {
  bands = split_into_bands(unit, [0.5 + 1e-15, 1.0 - 1e-15, 0.5, 1e-15, 0.500001, 7.0], least_band)
  expect bands.map(band => (band.start, band.end)) == [(0.0, 0.5), (0.5, 0.500001), (0.500001, 1.0)]
}

test "steps are equal, and cover the interval" {
  var steps = List<(F64, F64)>()
  each_step(unit, 0.3, step => steps.push((step.start, step.end)))
  expect steps == [(0.0, 0.25), (0.25, 0.5), (0.5, 0.75), (0.75, 1.0)]
}
