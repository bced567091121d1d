import math { pi }
import ./helpers { disk, even_limb, sunlike_limb }
import ./plain { lens_area }

fn hidden_by_all(limb: LimbDarkening, bodies: [Silhouette]) -> F64 {
  var total = 0.0
  for at, body in bodies { total += clear_light_behind(limb, body, bodies[..at]) }
  total
}

test "an evenly lit disk loses the area that's covered" {
  radius = each(0.01, 0.1, 0.5, 1.0, 3.0)
  apart = each(0.0, 0.1, 0.5, 0.9, 0.995, 1.0, 1.05, 2.5, 5.0)
  hidden = clear_light_behind(even_limb, disk(0.6 * apart, -0.8 * apart, radius), [])
  expect hidden.is_near(lens_area(1.0, radius, apart) / pi, 1e-9)
}

test "a body at the center hides what the darkening law says" {
  radius = each(0.1, 0.7, 1.0)
  mu = (1.0 - radius * radius).sqrt()

  // Brightness is 0.34 + 0.92 mu - 0.26 mu^2, and a ring's area goes as mu.
  inside = 0.34 * (1.0 - mu.powi(2)) / 2.0
    + 0.92 * (1.0 - mu.powi(3)) / 3.0
    - 0.26 * (1.0 - mu.powi(4)) / 4.0
  whole = 0.34 / 2.0 + 0.92 / 3.0 - 0.26 / 4.0
  expect clear_light_behind(sunlike_limb, disk(0.0, 0.0, radius), []).is_near(inside / whole, 1e-9)
}

test "a patch hidden by two planets is darkened only once" {
  apart = each(0.0, 0.02, 0.1, 0.17, 0.3)
  x = each(-0.5, 0.0, 0.3)
  bodies = [disk(x, -apart / 2.0, 0.1), disk(x, apart / 2.0, 0.08)]
  expected = 0.1 * 0.1 + 0.08 * 0.08 - lens_area(0.1, 0.08, apart) / pi
  expect hidden_by_all(even_limb, bodies).is_near(expected, 2e-8)
}

test "a planet exactly behind its twin hides nothing more" {
  twin = disk(-0.7, 0.65, 0.1)
  expect clear_light_behind(sunlike_limb, twin, [twin]) == 0.0
}

test "bodies that cover the whole star hide exactly all of its light" {
  bodies = [disk(0.5, 0.0, 1.2), disk(-0.5, 0.0, 1.2), disk(0.0, 0.3, 0.4)]
  expect hidden_by_all(sunlike_limb, bodies).is_near(1.0, 1e-7)
}

type Tenths = Int where -12 <= it <= 12
type Crowd = List<(Tenths, Tenths, Tenths)> where it.size <= 4

test "the light that's lost doesn't depend on which body is nearest" (crowd: Crowd) {
  bodies = crowd.map(((x, y, size)) => disk(F64(x) / 10.0, F64(y) / 10.0, F64(size + 13) / 20.0))
  total = hidden_by_all(sunlike_limb, bodies)
  expect total.is_near(hidden_by_all(sunlike_limb, bodies.reversed()), 1e-6)
  expect total <= 1.0 + 1e-6
}
