import ./helpers { disk, tilted }

type Tenths = Int where -9 <= it <= 9

test "a point is in the shadow just when it's on the near side, behind the body" (
  x: Tenths,
  y: Tenths,
  size: Tenths,
  tilt: Tenths,
  north: Tenths,
) {
  body = disk(F64(x) / 10.0, F64(y) / 10.0, F64(size + 10) / 20.0)
  parallel = tilted(F64(tilt + 9) * 10.0).parallel(F64(north) * pi / 18.0)
  shadow = Shadow(body, parallel)

  for step in 0..100 {
    longitude = F64(step) / 16.0 - 3.1
    point = parallel.point(longitude)
    excess = body.distance_to(point.x, point.y) - body.radius
    is_inside = shadow.inside.any(arc => arc.angles().has(longitude))
    is_outside = shadow.outside.any(arc => arc.angles().has(longitude))
    if excess.abs() < 1e-9 or point.z.abs() < 1e-9 { continue }  // It's on an edge.
    expect is_inside == (point.z > 0.0 and excess < 0.0)
    expect is_outside == (point.z > 0.0 and excess > 0.0)
  }
}

test "a very thin arc is found" {
  shadow = Shadow(disk(0.0, 0.000999999, 0.001), tilted(90.0).parallel(0.0))
  expect shadow.inside.size == 1
  expect shadow.inside.sum(arc => arc.half_width).is_near(2e-12.sqrt(), 1e-8)
}

test "the hidden latitudes reach the body's edges, or a pole" {
  side = hidden_latitudes(disk(0.3, 0.4, 0.1), tilted(90.0)) else panic("it's on the star")
  expect side.start.is_near(0.3.asin(), 1e-6) and side.end.is_near(0.5.asin(), 1e-6)

  above = hidden_latitudes(disk(0.0, 0.0, 0.1), tilted(0.0)) else panic("it's on the star")
  expect above.start.is_near(0.1.acos(), 1e-6) and above.end.is_near(pi / 2.0, 1e-6)

  expect hidden_latitudes(disk(1.2, 0.0, 0.1), tilted(90.0)) is none
}

test "a circle that only touches the body at its seam is outside it" {
  expect Shadow(disk(0.0, 0.75, 0.25), tilted(0.0).parallel(pi / 3.0)).inside
    .all(arc => arc.half_width < 1e-7)
  expect Shadow(disk(0.0, -0.9, 0.9), tilted(100.0).parallel(pi / 18.0)).inside.is_empty()
}
