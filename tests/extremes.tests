// Tries systems at the ends of the accepted ranges, where rounding and degenerate geometry live.

import random { Rng }
import ../starspot { System }
import ../model/chance { Range }
import ../model/face { Star }
import ../model/flares { Flare, FlareActivity }
import ../model/granulation { Granulation }
import ../model/helpers { even_limb }
import ../model/interval { Interval }
import ../model/limb { LimbDarkening }
import ../model/neighbor { Companion, Neighbor }
import ../model/orbit { Orbit, Planet }
import ../model/pulsation { Pulsation }
import ../model/rotation { Rotation }
import ../model/setup { Exposure, Setup }
import ../model/share { Cause }
import ../model/spots { Spot, SpotActivity }
import ./systems { change_by, exposure, observe }

fn pick(edit rng: Rng, choices: [F64]) -> F64 { choices[rng.below(choices.size)] }

fn odd_limb(edit rng: Rng) -> LimbDarkening {
  (linear, quadratic) = [(0.0, 0.0), (1.0, 0.0), (0.0, 1.0), (2.0, -1.0)][rng.below(4)]
  LimbDarkening { linear, quadratic }
}

fn odd_planet(edit rng: Rng, date: F64) -> Planet {
  radius = pick(edit rng, [1e-3, 0.1, 1.0, 1e3])
  eccentricity = pick(edit rng, [0.0, 0.5, 0.99])
  orbit = Orbit {
    period: pick(edit rng, [1e-3, 1.0, 1e7]),
    transit_time: date,
    semi_major_axis: pick(edit rng, [1e6, (1.0 + radius) * 1.000001 / (1.0 - eccentricity)]),
    inclination: pick(edit rng, [0.0, 45.0, 90.0, 90.0, 180.0]),
    eccentricity,
    periastron: pick(edit rng, [-360.0, 0.0, 90.0, 270.0]),
    obliquity: pick(edit rng, [0.0, 90.0, 360.0]),
  }

  Planet { radius, orbit }
}

fn odd_spot(edit rng: Rng, date: F64) -> Spot {
  life = Interval {
    start: date - pick(edit rng, [0.0, 0.002]),
    end: date + pick(edit rng, [4e-9, 0.002]),
  }

  Spot {
    life,
    peak_time: pick(edit rng, [life.start, life.start.nextafter(life.end), date, life.end]),
    latitude: pick(edit rng, [-90.0, 0.0, 45.0, 90.0]),
    longitude: pick(edit rng, [-360.0, 0.0, 90.0, 180.0]),
    radius: pick(edit rng, [0.01, 45.0, 90.0]),
  }
}

fn odd_setup(edit rng: Rng, date: F64) -> Setup {
  rotation = Rotation {
    period: pick(edit rng, [1e-3, 1.0, 1e7]),
    inclination: pick(edit rng, [0.0, 45.0, 90.0, 180.0]),
    shear: pick(edit rng, [-1.0, 0.0, 1.0]),
  }

  flare = Flare {
    peak_time: date,
    width: pick(edit rng, [1e-5, 1.0]),
    amplitude: pick(edit rng, [1e-6, 1e3]),
    latitude: pick(edit rng, [0.0, 90.0]),
    longitude: 0.0,
  }

  companion = Companion {
    brightness: pick(edit rng, [0.0, 1e-9, 1e6]),
    limb: odd_limb(edit rng),
    body: odd_planet(edit rng, date),
  }

  Setup {
    seed: rng.next(),
    star: Star {
      limb: odd_limb(edit rng),
      rotation,
      spot_contrast: pick(edit rng, [0.0, 0.0, 1.0]),
    },
    spot_activity: SpotActivity {
      count: pick(edit rng, [0.0, 5e-324, 1.0]),
      lifetime: 1e-3,
      radius: Range { low: 0.01, high: 90.0 },
      latitude: Range { low: 90.0, high: 90.0 },
    },
    placed_spots: List.filled_by(rng.below(3), _ => odd_spot(edit rng, date)),
    flare_activity: FlareActivity {
      per_day: pick(edit rng, [0.0, 5e-324, 10.0]),
      amplitude: Range { low: 1e-6, high: 1e3 },
      width: 1e-5,
    },
    placed_flares: [flare],
    planets: List.filled_by(rng.below(3), _ => odd_planet(edit rng, date)),
    neighbor: Neighbor {
      brightness: pick(edit rng, [1e-9, 1e-9, 1e6]),
      limb: odd_limb(edit rng),
      companion,
    },
  }
}

test "no accepted system panics, or loses more light than it has" (seed: u64) {
  set_time_limit(120s)
  var rng = random.new(seed)
  date = pick(edit rng, [0.0, 2_457_000.0, -9_999_999.0])
  system = System(odd_setup(edit rng, date))
  start = date - pick(edit rng, [0.0, 2e-9, 1e-5])
  seen = system.observe([exposure(start, start + pick(edit rng, [4e-9, 2e-5]))])

  left = 1.0
    + seen.truth.shares[0].sum(share => if share.cause is :flare(_) { 0.0 } else { share.change })
  expect seen.samples[0].flux.is_finite()
  expect -1e-5 <= left <= 1.0
}

test "the photon noise of any accepted system is a number, of the size that its light gives" (
  seed: u64,
) {
  set_time_limit(120s)
  var rng = random.new(seed)
  date = pick(edit rng, [0.0, 2_457_000.0, -9_999_999.0])
  setup = odd_setup(edit rng, date)

  // Without the flare and the neighbor, the star is often all dark.
  system = System(
    if rng.below(2) == 0 {
      setup
    } else {
      Setup { ..setup, placed_flares: [], neighbor: Neighbor {} }
    }
  )
  time = Interval { start: date, end: date + pick(edit rng, [4e-9, 2e-5]) }
  seen = system.observe([
    Exposure { time },
    Exposure { time, noise: 1.0 },
    Exposure { time, photon_noise: 1e3 },
  ])

  noises = seen.truth.shares.map(own => change_by(own, :noise))
  expect seen.samples[2].flux.is_finite()
  expect (noises[2] / noises[1]).is_near(1e3 * max(seen.samples[0].flux, 0.0).sqrt(), 1e-9)
}

fn with_odd_flicker(edit rng: Rng, setup: Setup) -> Setup {
  Setup {
    ..setup,
    granulations: [Granulation { amplitude: 0.02, timescale: pick(edit rng, [1e-4, 1.0, 1e4]) }],
    pulsations: [
      Pulsation {
        amplitude: 0.5,
        period: pick(edit rng, [1e-4, 1.0, 1e4]),
        peak_time: pick(edit rng, [-1e7, 0.0, 1e7]),
      },
    ],
  }
}

// Checks that each share of the flicker is the mean of two pieces', to a thousandth of its
// amplitude.
fn expect_flicker_to_add_up(setup: Setup, start: F64, cut: F64, end: F64) {
  times = [Interval { start, end }, Interval { start, end: cut }, Interval { start: cut, end }]
  shares = System(setup).observe(times.map(time => Exposure { time })).truth.shares
  for (cause, amplitude) in [(Cause.granulation(0), 0.02), (Cause.pulsation(0), 0.5)] {
    means = shares.map(own => change_by(own, cause))
    expect means[0].is_near(
      (means[1] * (cut - start) + means[2] * (end - cut)) / (end - start),
      amplitude / 1000.0,
    )
  }
}

test "the flicker of any accepted system is the mean of its pieces" (seed: u64) {
  set_time_limit(120s)
  var rng = random.new(seed)
  date = pick(edit rng, [0.0, 2_457_000.0, -9_999_999.0])
  quiet = Setup { ..odd_setup(edit rng, date), neighbor: Neighbor {} }
  start = date - pick(edit rng, [0.0, 2e-9, 1e-5])
  cut = start + pick(edit rng, [2e-9, 1e-5])
  expect_flicker_to_add_up(
    with_odd_flicker(edit rng, quiet),
    start,
    cut,
    cut + pick(edit rng, [2e-9, 1e-5]),
  )
}

test "an exposure of all the accepted times flickers as its pieces do" (seed: u64) {
  var rng = random.new(seed)
  setup = with_odd_flicker(edit rng, Setup { seed, star: odd_setup(edit rng, 0.0).star })
  expect_flicker_to_add_up(setup, -1e7, pick(edit rng, [-1e7 + 2e-9, 0.0, 1234.5, 1e7 - 2e-9]), 1e7)
}

// The history's proofs rest on limits that are checked as it runs, which no accepted input may
// break.
test "the longest and shortest events are found at the first and last accepted times" {
  start = each(-1e7, 1e7 - 1e-5)
  setup = Setup {
    star: Star { limb: even_limb, rotation: Rotation { period: 1.0 } },
    spot_activity: SpotActivity {
      count: 8.0,
      lifetime: each(1e-3, 1e7),
      radius: Range { low: 1.0, high: 1.0 },
    },
    flare_activity: FlareActivity {
      per_day: 1.0,
      amplitude: Range { low: each(1e-6, 1e3), high: 1e3 },
      width: 1.0,
    },
  }

  truth = observe(setup, start, start + 1e-5).truth
  expect not truth.spots.is_empty() and not truth.flares.is_empty()
}
