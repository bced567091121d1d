// Tries photon noise on whole systems.

import ../starspot { System }
import ../model/flares { Flare }
import ../model/granulation { Granulation }
import ../model/helpers { even_limb, even_star }
import ../model/interval { Interval }
import ../model/neighbor { Companion, Neighbor }
import ../model/pulsation { Pulsation }
import ../model/setup { Exposure, Setup }
import ../model/share { Share }
import ./systems { change_by, flux, planet, spotted_pole }

const in_transit = Exposure { time: Interval { start: -0.025, end: 0.025 }, photon_noise: 0.001 }
const out_of_transit = Exposure { ..in_transit, time: Interval { start: 1.975, end: 2.025 } }

fn shares_of(setup: Setup, exposure: Exposure) -> List<Share> {
  System(setup).observe([exposure]).truth.shares[0]
}

// Returns the exposure's noise, over what it gets with a noise of 0.001 and no photon noise.
fn ratio(setup: Setup, exposure: Exposure = in_transit) -> F64 {
  change_by(shares_of(setup, exposure), :noise)
    / change_by(shares_of(setup, Exposure { time: exposure.time, noise: 0.001 }), :noise)
}

fn light(setup: Setup) -> F64 { flux(setup, in_transit.time.start, in_transit.time.end) }

test "the two noises add in quadrature, and are one share" {
  both = Exposure { ..in_transit, noise: 0.003, photon_noise: 0.004 }
  expect ratio(Setup { star: even_star }).is_near(1.0, 1e-4)
  expect ratio(Setup { star: even_star }, both).is_near(5.0, 1e-4)
  expect shares_of(Setup { star: even_star }, both).map(share => share.cause) == [:noise]
}

test "photon noise shrinks in a transit, and less so beside a neighbor" {
  alone = Setup { star: even_star, planets: [planet(0.5)] }
  blended = Setup { ..alone, neighbor: Neighbor { brightness: 1.0 } }
  expect light(alone).is_near(0.75, 1e-4)
  expect ratio(alone).is_near(0.8660, 1e-4) and ratio(blended).is_near(0.9354, 1e-4)
  expect [alone, blended].all(setup => ratio(setup, out_of_transit).is_near(1.0, 1e-4))

  crossing = change_by(shares_of(alone, in_transit), :crossing(0))
  expect crossing.is_near(-0.25, 1e-6)
  expect crossing == change_by(shares_of(alone, Exposure { time: in_transit.time }), :crossing(0))
}

test "a star that's wholly covered has only the noise that doesn't depend on the light" {
  setup = Setup { star: even_star, planets: [planet(3.0)] }
  expect ratio(setup).is_near(0.0, 1e-4)
  expect ratio(setup, Exposure { ..in_transit, noise: 0.001, photon_noise: 0.004 })
    .is_near(1.0, 1e-4)
}

test "photon noise shrinks in the neighbor's eclipse" {
  companion = Companion { brightness: 0.0, limb: even_limb, body: planet(0.5) }
  setup = Setup { star: even_star, neighbor: Neighbor { brightness: 3.0, companion } }
  expect light(setup).is_near(0.8125, 1e-4) and ratio(setup).is_near(0.9014, 1e-4)
}

test "a covered star's flux is a number, whichever side of zero the arithmetic leaves its light" {
  system = System(Setup { ..spotted_pole, planets: [planet(3.0)] })
  times = List.filled_by(200, at => Interval { start: -0.025, end: F64(at) * 1e-4 })
  lights = system.observe(times.map(time => Exposure { time })).samples
  expect lights.any(sample => sample.flux < 0.0)

  seen = system.observe(times.map(time => Exposure { time, photon_noise: 0.001 }))
  expect seen.samples.all(sample => sample.flux.is_near(0.0, 1e-7))
}

const flaring = Setup {
  ..spotted_pole,
  placed_flares: [
    Flare { peak_time: 0.0, width: 0.01, amplitude: 10.0, latitude: 30.0, longitude: 0.0 },
  ],
}

test "photon noise grows in a flare" {
  expect light(flaring).is_near(2.0262, 1e-4) and ratio(flaring).is_near(1.4234, 1e-4)
}

test "the noise of a spotted star scatters as the two noises say" {
  set_time_limit(120s)
  schedule = List.filled_by(100_000, at => Exposure {
    time: Interval { start: F64(at) * 1e-4, end: F64(at + 1) * 1e-4 },
    noise: 0.0005,
    photon_noise: 0.001,
  })

  noises =
    System(spotted_pole).observe(schedule).truth.shares.map(shares => change_by(shares, :noise))
  mean = noises.sum() / 100_000.0
  expect (noises.sum(noise => (noise - mean).powi(2)) / 100_000.0).sqrt().is_near(0.001, 1e-5)
}

test "turning the flicker on doesn't change the photon noise" {
  steady = Setup { ..flaring, planets: [planet(0.5)] }
  flickering = Setup {
    ..steady,
    granulations: [Granulation { amplitude: 0.02, timescale: 0.01 }],
    pulsations: [Pulsation { amplitude: 0.5, period: 1.0, peak_time: 0.0 }],
  }

  expect light(flickering) > light(steady) + 0.1
  expect change_by(shares_of(flickering, in_transit), :noise)
    == change_by(shares_of(steady, in_transit), :noise)
}
