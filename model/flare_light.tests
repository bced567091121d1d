import ./orbit { Orbit, Planet }

const still = Rotation { period: 1e7 }
const flare = Flare { peak_time: 0.0, width: 0.01, amplitude: 2.0, latitude: 0.0, longitude: 0.0 }
const all_day = Interval { start: -0.5, end: 0.5 }

// The template's integrals, in widths, over its rise, and from its peak for this many widths.
const rise = 1.0 - 1.941 / 2.0 - 0.175 / 3.0 + 2.246 / 4.0 - 1.125 / 5.0

fn decay(widths: F64) -> F64 {
  0.689 / 1.6 * (1.0 - (-1.6 * widths).exp()) + 0.303 / 0.2783 * (1.0 - (-0.2783 * widths).exp())
}

test "all of a flare's light arrives, whatever the date" {
  date = each(0.0, 2_457_000.0)
  exposure = Interval { start: date - 100.0, end: date + 100.0 }
  received = light_received(Flare { ..flare, peak_time: date }, still, [], exposure)
  expect received.is_near(0.02 * (rise + decay(40.0)), 1e-10)
}

test "a flare is foreshortened, and unseen on the far side" {
  full = light_received(flare, still, [], all_day)
  expect light_received(Flare { ..flare, latitude: 60.0 }, still, [], all_day)
    .is_near(full / 2.0, 1e-10)
  expect light_received(Flare { ..flare, longitude: 100.0 }, still, [], all_day) == 0.0
}

test "a flare on the far side can be carried into view" {
  rising = Flare { ..flare, longitude: -100.0 }
  expect light_received(rising, Rotation { period: 1.0 }, [], Interval { start: -0.5, end: 0.027 })
    == 0.0
  expect light_received(rising, Rotation { period: 1.0 }, [], all_day) > 0.001
}

test "a planet hides a flare while it's in front of it" {
  planet = Planet {
    radius: 0.1,
    orbit: Orbit { period: 4.0, transit_time: 0.0, semi_major_axis: 5.0 },
  }

  transit = Transit { planet, time: planet.contacts() else panic("it's edge on") }

  // It covers the star's center for the whole of the rise, and this far into the decay.
  widths = (0.1 / 5.0).asin() / 90.0.to_radians() / 0.01
  expected = 0.02 * (decay(40.0) - decay(widths))
  expect light_received(flare, still, [transit, transit], all_day).is_near(expected, 1e-8)
}
