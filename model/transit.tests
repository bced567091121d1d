import math { pi }
import ./helpers { even_limb }

// A transit at time 0, on an orbit so wide that the planet moves straight, at `speed` radii a day.
fn straight(radius: F64, speed: F64, distance: F64) -> Transit {
  orbit = Orbit {
    period: 2.0 * pi * distance / speed,
    transit_time: 0.0,
    semi_major_axis: distance,
  }

  planet = Planet { radius, orbit }
  Transit { crossing: 0, planet, time: planet.contacts() else panic("it's edge on") }
}

fn means(transits: [Transit], start: F64, end: F64) -> List<F64> {
  total_hidden(
    transits,
    Interval { start, end },
    F64.infinity(),
    (_, body, nearer) => clear_light_behind(even_limb, body, nearer),
    _ => {},
  ).map(total => total / (end - start))
}

test "a short transit isn't lost in a long exposure" {
  // It hides 1% for about two radii of travel. Averaging the chord over the planet takes off 1/800.
  [mean] = means([straight(0.1, 200.0, 1e4)], -3.0, 7.0) else panic("there's one")
  expect (mean * 10.0).is_near(0.01 * 2.0 / 200.0 * (1.0 - 1.0 / 800.0), 2e-10)
}

test "an exposure is the average of its parts" {
  transits = [straight(0.1, 1.0, 1e4), straight(0.05, 1.3, 2e4)]
  (start, length) = (each(-1.2, -1.1, -0.91, -0.3, 0.95), each(0.01, 0.05, 0.4))

  var average = 0.0
  for at in 0..50 {
    average += means(transits, start + length * F64(at) / 50.0, start + length * F64(at + 1) / 50.0)
        .sum()
      / 50.0
  }

  expect means(transits, start, start + length).sum().is_near(average, 1e-6)
}

test "the nearer planet is charged for a patch that two hide" {
  [inner, outer] = means([straight(0.1, 1.0, 1e4), straight(0.05, 1.0, 2e4)], -0.01, 0.01)
    else panic("there are two")
  expect outer.is_near(0.0025, 1e-9) and inner.is_near(0.0075, 1e-9)
}

test "of two planets in the same place, only one is charged" {
  twin = straight(0.1, 1.0, 1e4)
  [first, second] = means([twin, twin], -0.01, 0.01) else panic("there are two")
  expect first.is_near(0.01, 1e-9) and second == 0.0
}
