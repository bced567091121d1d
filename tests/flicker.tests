// Tries granulations and pulsations on whole systems.

import ../starspot { Observation, System }
import ../model/chance { Range }
import ../model/flares { Flare, FlareActivity }
import ../model/granulation { Granulation }
import ../model/helpers { even_limb, even_star }
import ../model/interval { Interval }
import ../model/neighbor { Companion, Neighbor }
import ../model/pulsation { Pulsation }
import ../model/setup { Exposure, Setup }
import ../model/spots { SpotActivity }
import ./systems { change_by, exposure, flux, observe, planet, spotted_pole }

const wave = Pulsation { amplitude: 0.01, period: 0.1, peak_time: 0.0 }
const pulsing = Setup { star: even_star, pulsations: [wave] }

test "a pulsation is averaged over the exposure, at any date" {
  date = each(0.0, 2_459_000.0)
  setup = Setup { star: even_star, pulsations: [Pulsation { ..wave, peak_time: date }] }
  (start, end, expected) =
    each((-0.025, 0.025, 1.006366), (0.025, 0.075, 0.993634), (0.0, 0.1, 1.0))
  expect flux(setup, date + start, date + end).is_near(expected, 1e-6)
}

test "a neighbor dilutes a pulsation" {
  setup = Setup { ..pulsing, neighbor: Neighbor { brightness: 1.0 } }
  expect flux(setup, -0.025, 0.025).is_near(1.003183, 1e-6)
}

test "pulsations add, and each is named by its position" {
  (silent, opposite) = (
    Pulsation { ..wave, amplitude: 0.0 },
    Pulsation { amplitude: 0.03, period: 0.1, peak_time: 0.05 },
  )
  seen = observe(Setup { star: even_star, pulsations: [wave, silent, opposite] }, -0.025, 0.025)
  expect seen.truth.shares[0].map(share => share.cause) == [:pulsation(0), :pulsation(2)]
  expect seen.samples[0].flux.is_near(1.0 + 0.006366 - 0.019099, 1e-6)
}

test "what planets hide of the surface doesn't pulsate" {
  setup = Setup { ..pulsing, planets: List.filled(each(1, 2), planet(0.5)) }
  seen = observe(setup, -0.025, 0.025)
  expect change_by(seen.truth.shares[0], :crossing(0)).is_near(-0.25, 1e-6)
  expect change_by(seen.truth.shares[0], :pulsation(0)).is_near(0.004775, 1e-6)
  expect seen.samples[0].flux.is_near(0.754775, 1e-6)
  expect flux(setup, 1.975, 2.025).is_near(1.006366, 1e-6)
}

test "a star that's wholly covered doesn't pulsate" {
  setup = Setup { ..pulsing, planets: [planet(3.0)] }
  seen = observe(setup, -0.025, 0.025)
  expect seen.truth.shares[0].map(share => share.cause) == [:crossing(0)]
  expect seen.samples[0].flux.is_near(0.0, 1e-9)
  expect flux(setup, 1.975, 2.025).is_near(1.006366, 1e-6)
}

test "a star that's covered at both ends of an exposure still pulsates between them" {
  slow = Pulsation { amplitude: 0.01, period: 1e4, peak_time: 0.0 }
  shares = observe(
    Setup { star: even_star, pulsations: [slow], planets: [planet(3.0)] },
    0.0,
    4.0,
  ).truth.shares[0]
  left = 1.0 + change_by(shares, :crossing(0)) + change_by(shares, :crossing(1))
  expect change_by(shares, :pulsation(0)).is_near(0.01 * left, 1e-7)
}

test "a pulsation is weighed by the light at each instant, and not by its mean" {
  strong = Pulsation { amplitude: 0.1, period: 0.2, peak_time: 0.05 }
  seen = observe(Setup { star: even_star, pulsations: [strong], planets: [planet(3.0)] }, 0.1, 0.3)
  expect change_by(seen.truth.shares[0], :pulsation(0)).is_near(0.02413, 1e-5)
  expect change_by(seen.truth.shares[0], :crossing(0)).is_near(-0.45715, 1e-5)
  expect seen.samples[0].flux.is_near(0.56698, 1e-5)
}

test "a pulsation scales what a spot leaves, and not a flare" {
  setup = Setup {
    ..spotted_pole,
    pulsations: [wave],
    placed_flares: [
      Flare { peak_time: 0.0, width: 0.01, amplitude: 0.1, latitude: 30.0, longitude: 0.0 },
    ],
  }

  shares = observe(setup, -0.025, 0.025).truth.shares[0]
  expect change_by(shares, :spot(0)).is_near(-0.25, 1e-6)
  expect change_by(shares, :flare(0)).is_near(0.012762, 1e-6)
  expect change_by(shares, :pulsation(0)).is_near(0.004775, 1e-6)
  expect shares[..2] == observe(Setup { ..setup, pulsations: [] }, -0.025, 0.025).truth.shares[0]
}

test "the neighbor's eclipse hides none of a pulsation" {
  companion = Companion { brightness: 1.0, limb: even_limb, body: planet(3.0) }
  setup = Setup { ..pulsing, neighbor: Neighbor { brightness: 2.0, companion } }
  expect flux(setup, -0.025, 0.025).is_near((1.006366 + 1.0) / 4.0, 1e-6)
}

const grain = Granulation { amplitude: 1e-4, timescale: 0.01 }
const boiling = Setup { star: even_star, granulations: [grain] }

fn back_to_back(setup: Setup, length: F64, count: Size = 100_000) -> Observation {
  System(setup)
    .observe(List.filled_by(count, at => exposure(F64(at) * length, F64(at + 1) * length)))
}

// In parts per million, squared.
fn covariance(seen: Observation, lag: Size) -> F64 {
  mean = seen.samples.sum(sample => sample.flux - 1.0) / F64(seen.samples.size)
  offsets = seen.samples.map(sample => (sample.flux - 1.0 - mean) * 1e6)
  List.filled_by(offsets.size - lag, at => offsets[at] * offsets[at + lag]).sum()
    / F64(offsets.size - lag)
}

test "longer exposures of a granulation scatter less, and are less like the next" {
  (length, scatter, likeness) =
    each((0.001, 98.4, 0.94), (0.01, 85.8, 0.54), (0.1, 42.4, 0.06), (1.0, 14.1, 0.01))
  seen = back_to_back(boiling, length)
  expect covariance(seen, 0).sqrt().is_near(scatter, 0.03 * scatter)
  expect (covariance(seen, 1) / covariance(seen, 0)).is_near(likeness, 0.03)
}

test "a second granulation is independent of the first, and leaves it as it was" {
  (one, two) = (
    back_to_back(boiling, 0.01),
    back_to_back(Setup { ..boiling, granulations: [grain, grain] }, 0.01),
  )
  expect covariance(two, 0).sqrt().is_near(121.3, 0.03 * 121.3)
  expect two.truth.shares.all(
    shares => shares.map(share => share.cause) == [:granulation(0), :granulation(1)]
  )
  expect two.truth.shares.map(shares => shares[0]) == one.truth.shares.map(shares => shares[0])
}

test "an amplitude only scales a granulation, and a neighbor dilutes it" {
  setup = Setup { ..boiling, planets: [planet(0.5)] }
  changes = [
    setup,
    Setup { ..setup, granulations: [Granulation { ..grain, amplitude: 3e-4 }] },
    Setup { ..setup, neighbor: Neighbor { brightness: 1.0 } },
  ].map(each => change_by(observe(each, -0.1, 0.0).truth.shares[0], :granulation(0)))
  expect changes[0] != 0.0
    and changes[1].is_near(3.0 * changes[0], 1e-18)
    and changes[2] == changes[0] / 2.0
}

test "a granulation has no share without an amplitude, or when the star is wholly covered" {
  silent = Setup { star: even_star, granulations: [Granulation { ..grain, amplitude: 0.0 }] }
  expect observe(silent, -0.025, 0.025).truth.shares[0].is_empty()
  covered = observe(Setup { ..boiling, planets: [planet(3.0)] }, -0.025, 0.025)
  expect covered.truth.shares[0].map(share => share.cause) == [:crossing(0)]
}

const active = Setup {
  ..boiling,
  spot_activity: SpotActivity {
    count: 8.0,
    lifetime: 10.0,
    radius: Range { low: 3.0, high: 15.0 },
    latitude: Range { low: 0.0, high: 30.0 },
  },
  flare_activity: FlareActivity {
    per_day: 30.0,
    amplitude: Range { low: 0.001, high: 0.1 },
    width: 0.01,
  },
  planets: [planet(0.1)],
}

// A transit begins in it.
const ingress = Exposure { time: Interval { start: 3.92, end: 3.96 }, noise: 1e-4 }

fn granulation_at_ingress(setup: Setup, noise_seed: u64) -> F64 {
  change_by(System(setup).observe([ingress], noise_seed).truth.shares[0], :granulation(0))
}

test "an active star's granulation is the mean of a thousand pieces" {
  pieces = List.filled_by(1000, at => exposure(3.92 + F64(at) * 4e-5, 3.92 + F64(at + 1) * 4e-5))
  mean = System(active)
      .observe(pieces).truth.shares
      .sum(shares => change_by(shares, :granulation(0)))
    / 1000.0
  expect granulation_at_ingress(active, 0).is_near(mean, 1e-7)
}

test "the star's seed decides a granulation, and the noise seed doesn't" {
  expect granulation_at_ingress(active, 1) == granulation_at_ingress(active, 0)
  expect granulation_at_ingress(Setup { ..boiling, seed: 1 }, 0)
    != granulation_at_ingress(boiling, 0)
  expect granulation_at_ingress(Setup { ..active, seed: 1 }, 0) != granulation_at_ingress(active, 0)
}

test "a granulation changes nothing else in the truth" {
  with_it = System(active).observe([ingress]).truth
  without = System(Setup { ..active, granulations: [] }).observe([ingress]).truth
  expect not without.spots.is_empty() and not without.flares.is_empty()
  expect (with_it.spots, with_it.flares, with_it.crossings)
    == (without.spots, without.flares, without.crossings)
  expect with_it.shares[0].filter(share => share.cause != :granulation(0)) == without.shares[0]
}

test "the README's Sun-like star scatters by 12 parts per million over 6.5 hours" {
  setup = Setup {
    star: even_star,
    granulations: [Granulation { amplitude: 8e-5, timescale: 0.003 }],
    pulsations: [Pulsation { amplitude: 4e-6, period: 0.0035, peak_time: 0.0 }],
  }

  expect covariance(back_to_back(setup, 6.5 / 24.0, 20_000), 0).sqrt().is_near(12.0, 0.5)
}
