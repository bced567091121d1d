// Tries granulations and pulsations on whole systems.

import ../starspot { Observation, System }
import ../model/face { Star }
import ../model/flares { Flare }
import ../model/interval { Interval }
import ../model/limb { LimbDarkening }
import ../model/neighbor { Companion, Neighbor }
import ../model/orbit { Orbit, Planet }
import ../model/photometry { Cause, Share }
import ../model/pulsation { Pulsation }
import ../model/rotation { Rotation }
import ../model/setup { Exposure, Setup }
import ../model/spots { Spot }

const even = Star {
  limb: LimbDarkening { linear: 0.0, quadratic: 0.0 },
  rotation: Rotation { period: 10.0 },
}

const wave = Pulsation { amplitude: 0.01, period: 0.1, peak_time: 0.0 }
const pulsing = Setup { star: even, pulsations: [wave] }

fn planet(radius: F64) -> Planet {
  Planet { radius, orbit: Orbit { period: 4.0, transit_time: 0.0, semi_major_axis: 10.0 } }
}

fn exposure(start: F64, end: F64) -> Exposure { Exposure { time: Interval { start, end } } }

fn observe(setup: Setup, start: F64, end: F64) -> Observation {
  System(setup).observe([exposure(start, end)])
}

fn flux(setup: Setup, start: F64, end: F64) -> F64 { observe(setup, start, end).samples[0].flux }

fn change_by(shares: [Share], cause: Cause) -> F64 {
  shares.filter(share => share.cause == cause).sum(share => share.change)
}

test "a pulsation is averaged over the exposure, at any date" {
  date = each(0.0, 2_459_000.0)
  setup = Setup { star: even, pulsations: [Pulsation { ..wave, peak_time: date }] }
  (start, end, expected) =
    each((-0.025, 0.025, 1.006366), (0.025, 0.075, 0.993634), (0.0, 0.1, 1.0))
  expect flux(setup, date + start, date + end).is_near(expected, 1e-6)
}

test "a neighbor dilutes a pulsation" {
  setup = Setup { ..pulsing, neighbor: Neighbor { brightness: 1.0 } }
  expect flux(setup, -0.025, 0.025).is_near(1.003183, 1e-6)
}

test "pulsations add, and each is named by its position" {
  (silent, opposite) = (
    Pulsation { ..wave, amplitude: 0.0 },
    Pulsation { amplitude: 0.03, period: 0.1, peak_time: 0.05 },
  )
  seen = observe(Setup { star: even, pulsations: [wave, silent, opposite] }, -0.025, 0.025)
  expect seen.truth.shares[0].map(share => share.cause) == [:pulsation(0), :pulsation(2)]
  expect seen.samples[0].flux.is_near(1.0 + 0.006366 - 0.019099, 1e-6)
}

test "what planets hide of the surface doesn't pulsate" {
  setup = Setup { ..pulsing, planets: List.filled(each(1, 2), planet(0.5)) }
  seen = observe(setup, -0.025, 0.025)
  expect change_by(seen.truth.shares[0], :crossing(0)).is_near(-0.25, 1e-6)
  expect change_by(seen.truth.shares[0], :pulsation(0)).is_near(0.004775, 1e-6)
  expect seen.samples[0].flux.is_near(0.754775, 1e-6)
  expect flux(setup, 1.975, 2.025).is_near(1.006366, 1e-6)
}

test "a star that's wholly covered doesn't pulsate" {
  setup = Setup { ..pulsing, planets: [planet(3.0)] }
  seen = observe(setup, -0.025, 0.025)
  expect seen.truth.shares[0].map(share => share.cause) == [:crossing(0)]
  expect seen.samples[0].flux.is_near(0.0, 1e-9)
  expect flux(setup, 1.975, 2.025).is_near(1.006366, 1e-6)
}

test "a star that's covered at both ends of an exposure still pulsates between them" {
  slow = Pulsation { amplitude: 0.01, period: 1e4, peak_time: 0.0 }
  shares = observe(
    Setup { star: even, pulsations: [slow], planets: [planet(3.0)] },
    0.0,
    4.0,
  ).truth.shares[0]
  left = 1.0 + change_by(shares, :crossing(0)) + change_by(shares, :crossing(1))
  expect change_by(shares, :pulsation(0)).is_near(0.01 * left, 1e-7)
}

test "a pulsation is weighed by the light at each instant, and not by its mean" {
  strong = Pulsation { amplitude: 0.1, period: 0.2, peak_time: 0.05 }
  seen = observe(Setup { star: even, pulsations: [strong], planets: [planet(3.0)] }, 0.1, 0.3)
  expect change_by(seen.truth.shares[0], :pulsation(0)).is_near(0.02413, 1e-5)
  expect change_by(seen.truth.shares[0], :crossing(0)).is_near(-0.45715, 1e-5)
  expect seen.samples[0].flux.is_near(0.56698, 1e-5)
}

test "a pulsation scales what a spot leaves, and not a flare" {
  spot = Spot {
    life: Interval { start: -1e5, end: 1e5 },
    peak_time: 0.0,
    latitude: 90.0,
    longitude: 0.0,
    radius: 30.0,
  }

  setup = Setup {
    ..pulsing,
    star: Star { ..even, rotation: Rotation { period: 10.0, inclination: 0.0 } },
    placed_spots: [spot],
    placed_flares: [
      Flare { peak_time: 0.0, width: 0.01, amplitude: 0.1, latitude: 30.0, longitude: 0.0 },
    ],
  }

  shares = observe(setup, -0.025, 0.025).truth.shares[0]
  expect change_by(shares, :spot(0)).is_near(-0.25, 1e-6)
  expect change_by(shares, :flare(0)).is_near(0.012762, 1e-6)
  expect change_by(shares, :pulsation(0)).is_near(0.004775, 1e-6)
  expect shares[..2] == observe(Setup { ..setup, pulsations: [] }, -0.025, 0.025).truth.shares[0]
}

test "the neighbor's eclipse hides none of a pulsation" {
  companion = Companion { brightness: 1.0, limb: even.limb, body: planet(3.0) }
  setup = Setup { ..pulsing, neighbor: Neighbor { brightness: 2.0, companion } }
  expect flux(setup, -0.025, 0.025).is_near((1.006366 + 1.0) / 4.0, 1e-6)
}
