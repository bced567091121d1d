import ./helpers { sunlike_limb, tilted }
import ./integrals { integrate }
import ./ring { uncovered }

test "the poles lag behind the equator" {
  rotation = Rotation { period: 25.0, shear: 0.2 }
  expect rotation.rate(0.0).is_near(tau / 25.0, 1e-15)
  expect rotation.rate(-pi / 6.0).is_near(0.95 * tau / 25.0, 1e-15)
}

test "the near side turns toward +x, and a low inclination shows the north pole" {
  expect (tilted(90.0).parallel(0.0).point(pi / 2.0) - vec3(1.0, 0.0, 0.0)).length() < 1e-15
  expect (tilted(30.0).parallel(pi / 2.0).point(0.0) - vec3(0.0, 0.5, 0.75.sqrt())).length() < 1e-15
}

test "an arc's light is the sum of its points'" {
  parallel = tilted(50.0).parallel(0.4)
  longitudes = Interval { start: -0.3, end: 1.2 }
  expected = integrate(longitudes, 1e-14, longitude => {
    mu = parallel.point(longitude).z
    mu * sunlike_limb.brightness(mu) * 0.4.cos()
  })

  expect parallel.light(sunlike_limb, longitudes).is_near(expected, 1e-14)
}

test "the near side of all the parallels gives all of the light" {
  tilt = tilted(each(0.0, 25.0, 90.0, 140.0, 180.0))
  total = integrate(Interval { start: -pi / 2.0, end: pi / 2.0 }, 1e-11, latitude => {
    parallel = tilt.parallel(latitude)
    near_side = uncovered(Arc { middle: 0.0, half_width: pi }, [parallel.far_side()])
    near_side.sum(part => parallel.light(sunlike_limb, part))
  })

  expect total.is_near(1.0, 1e-9)
}
