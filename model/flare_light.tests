import ./orbit { Orbit, Planet }

const still = Rotation { period: 1e7 }
const flare = Flare { peak_time: 0.0, width: 0.01, amplitude: 2.0, latitude: 0.0, longitude: 0.0 }
const all_day = Interval { start: -0.5, end: 0.5 }

// The template's integrals, in widths, over its rise, and from its peak for this many widths.
const rise = 1.0 - 1.941 / 2.0 - 0.175 / 3.0 + 2.246 / 4.0 - 1.125 / 5.0

fn decay(widths: F64) -> F64 {
  0.689 / 1.6 * (1.0 - (-1.6 * widths).exp()) + 0.303 / 0.2783 * (1.0 - (-0.2783 * widths).exp())
}

test "all of a flare's light arrives, whatever the date" {
  date = each(0.0, 2_457_000.0)
  exposure = Interval { start: date - 100.0, end: date + 100.0 }
  received = light_received(Flare { ..flare, peak_time: date }, still, [], exposure)
  expect received.is_near(0.02 * (rise + decay(40.0)), 1e-10)
}

test "a flare is foreshortened, and unseen on the far side" {
  full = light_received(flare, still, [], all_day)
  expect light_received(Flare { ..flare, latitude: 60.0 }, still, [], all_day)
    .is_near(full / 2.0, 1e-10)
  expect light_received(Flare { ..flare, longitude: 100.0 }, still, [], all_day) == 0.0
}

test "a flare on the far side can be carried into view" {
  rising = Flare { ..flare, longitude: -100.0 }
  expect light_received(rising, Rotation { period: 1.0 }, [], Interval { start: -0.5, end: 0.027 })
    == 0.0
  expect light_received(rising, Rotation { period: 1.0 }, [], all_day) > 0.001
}

fn central_transit(radius: F64) -> Transit {
  planet = Planet { radius, orbit: Orbit { period: 4.0, transit_time: 0.0, semi_major_axis: 5.0 } }
  Transit { crossing: 0, planet, time: planet.contacts() else panic("it's edge on") }
}

test "a planet hides a flare while it's in front of it" {
  transit = central_transit(0.1)

  // It covers the star's center for the whole of the rise, and this far into the decay.
  widths = (0.1 / 5.0).asin() / 90.0.to_radians() / 0.01
  expected = 0.02 * (decay(40.0) - decay(widths))
  expect light_received(flare, still, [transit, transit], all_day).is_near(expected, 1e-8)
}

test "a flare is seen when a planet uncovers it just before the shutter closes" {
  uncovered = (0.1 / 5.0).asin() / 90.0.to_radians()
  exposure = Interval { start: uncovered - 0.001, end: uncovered + 0.000002 }
  expected = 0.02 * (decay(exposure.end / 0.01) - decay(uncovered / 0.01))

  // Even the slowest accepted star would carry the flare far enough to matter.
  frozen = Rotation { period: 1e15 }
  expect light_received(flare, frozen, [central_transit(0.1)], exposure).is_near(expected, 1e-11)
}

test "a flare is hidden by a planet that only just clips it" {
  // It's covered while the planet moves 0.0002 radii.
  clipped = Flare { ..flare, peak_time: -0.01, latitude: (1e-4 - 1e-8).sqrt().asin().to_degrees() }
  exposure = Interval { start: -0.0004, end: 0.0005 }
  hidden = flare.brightness(0.01) * 0.0002 / (5.0 * 90.0.to_radians())
  expect light_received(clipped, still, [central_transit(0.01)], exposure)
    .is_near(light_received(clipped, still, [], exposure) - hidden, 1e-8)
}
