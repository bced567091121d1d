// Tries impossible setups and schedules, and reads the field, the reason and the numbers that each
// refusal gives.

import ../starspot { System }
import ../model/chance { Range }
import ../model/checks { Problem }
import ../model/face { Star }
import ../model/flares { Flare, FlareActivity }
import ../model/granulation { Granulation }
import ../model/helpers { even_star }
import ../model/interval { Interval }
import ../model/limb { LimbDarkening }
import ../model/neighbor { Companion, Neighbor }
import ../model/orbit { Orbit, Planet }
import ../model/pulsation { Pulsation }
import ../model/rotation { Rotation }
import ../model/setup { Exposure, Setup }
import ../model/spots { Spot, SpotActivity }
import ./systems {
  around, binary, brief_flare, companion, exposure, gray_spotted, jupiter, observe, planet,
  steady_spot, with_jupiter,
}

// Returns the field that's refused.
fn refusal(setup: Setup, schedule: [Exposure] = []) -> Text {
  _ = System(setup).observe(schedule) catch problem { return problem.field }
  "nothing"
}

test "an impossible planet is refused by name" {
  orbit = jupiter.orbit
  (bad, field) = each(
    (Orbit { ..orbit, period: 0.0 }, "orbit.period"),
    (Orbit { ..orbit, transit_time: F64.nan() }, "orbit.transit_time"),
    (Orbit { ..orbit, semi_major_axis: F64.infinity() }, "orbit.semi_major_axis"),
    (Orbit { ..orbit, inclination: -1.0 }, "orbit.inclination"),
    (Orbit { ..orbit, eccentricity: 1.0 }, "orbit.eccentricity"),
    (Orbit { ..orbit, periastron: 361.0 }, "orbit.periastron"),
    (Orbit { ..orbit, obliquity: F64.nan() }, "orbit.obliquity"),
    (Orbit { ..orbit, eccentricity: 0.9 }, "orbit"),
  )

  expect refusal(Setup { ..with_jupiter, planets: [jupiter, Planet { ..jupiter, orbit: bad }] })
    == "planets[1].{field}"
}

test "an impossible star is refused by name" {
  (star, field) = each(
    (Star { ..gray_spotted, rotation: Rotation { period: 0.0 } }, "rotation.period"),
    (Star { ..gray_spotted, rotation: Rotation { period: F64.nan() } }, "rotation.period"),
    (
      Star { ..gray_spotted, rotation: Rotation { period: 1.0, inclination: 181.0 } },
      "rotation.inclination",
    ),
    (Star { ..gray_spotted, rotation: Rotation { period: 1.0, shear: 1.1 } }, "rotation.shear"),
    (Star { ..gray_spotted, spot_contrast: -0.1 }, "spot_contrast"),
    (Star { ..gray_spotted, spot_contrast: 1.1 }, "spot_contrast"),
  )

  expect refusal(Setup { star }) == "star.{field}"
}

fn with_limb(linear: F64, quadratic: F64) -> Setup {
  Setup { star: Star { ..gray_spotted, limb: LimbDarkening { linear, quadratic } } }
}

test "the disk has to dim toward its edge, and no further than black" {
  (linear, quadratic, field) = each(
    (-0.1, 0.0, "star.limb.linear"),
    (0.4, -0.3, "star.limb.quadratic"),
    (0.7, 0.4, "star.limb.quadratic"),
    (0.9, 0.1, "nothing"),
  )
  expect refusal(with_limb(linear, quadratic)) == field
}

test "a limit that's worked out from the input is written without rounding dust" {
  (quadratic, text) = each((0.5, "0.5"), (0.2000001, "0.2000001"))
  expect System(with_limb(0.8, quadratic)) fails Problem {
    field: "star.limb.quadratic",
    reason: "must be from -0.4 to 0.2, but is {text}",
  }

  expect refusal(with_limb(0.8, 0.2)) == "nothing"
}

test "an exposure has to have a length" {
  end = each(2.0, 1.0, F64.nan(), 2e7)
  expect refusal(with_jupiter, [around(1.0), exposure(2.0, end)]) == "schedule[1].time.end"
}

test "a negative noise is refused by name" {
  expect refusal(with_jupiter, [Exposure { ..around(1.0), noise: -0.001 }]) == "schedule[0].noise"
}

test "an impossible photon noise is refused by name" {
  bad = Exposure { ..around(2.0), photon_noise: each(-0.001, 1001.0, F64.nan(), F64.infinity()) }
  expect refusal(with_jupiter, [Exposure { ..around(1.0), photon_noise: 1000.0 }]) == "nothing"
  expect System(with_jupiter).observe([around(1.0), bad]) fails Problem {
    field: "schedule[1].photon_noise",
    reason: "must be from 0 to 1000, but is {bad.photon_noise}",
  }
}

test "an impossible spot is refused by name" {
  (bad, field) = each(
    (Spot { ..steady_spot, life: Interval { start: 1.0, end: 1.0 } }, "life.end"),
    (Spot { ..steady_spot, peak_time: 2e6 }, "peak_time"),
    (Spot { ..steady_spot, latitude: 91.0 }, "latitude"),
    (Spot { ..steady_spot, longitude: F64.nan() }, "longitude"),
    (Spot { ..steady_spot, radius: 0.0 }, "radius"),
  )

  expect refusal(Setup { ..with_jupiter, placed_spots: [bad] }) == "placed_spots[0].{field}"
}

const spotty = SpotActivity {
  count: 6.0,
  lifetime: 5.0,
  radius: Range { low: 3.0, high: 15.0 },
  latitude: Range { low: 0.0, high: 30.0 },
}

test "impossible spot activity is refused by name" {
  (bad, field) = each(
    (SpotActivity { ..spotty, count: -1.0 }, "count"),
    (SpotActivity { ..spotty, lifetime: 0.0 }, "lifetime"),
    (SpotActivity { ..spotty, radius: Range { low: 5.0, high: 4.0 } }, "radius.high"),
    (SpotActivity { ..spotty, latitude: Range { low: -5.0, high: 4.0 } }, "latitude.low"),
  )

  expect refusal(Setup { ..with_jupiter, spot_activity: bad }) == "spot_activity.{field}"
}

test "a spot that shear would wind up without end is refused" {
  star = Star { ..gray_spotted, rotation: Rotation { period: 10.0, shear: -0.2 } }
  expect refusal(Setup { star, placed_spots: [steady_spot] }) == "placed_spots[0].life"
  expect refusal(Setup { star, spot_activity: SpotActivity { ..spotty, lifetime: 1e5 } })
    == "spot_activity.lifetime"
}

test "an impossible flare is refused by name" {
  (bad, field) = each(
    (Flare { ..brief_flare, width: 0.0 }, "width"),
    (Flare { ..brief_flare, amplitude: -1.0 }, "amplitude"),
    (Flare { ..brief_flare, peak_time: 2e7 }, "peak_time"),
    (Flare { ..brief_flare, latitude: 91.0 }, "latitude"),
    (Flare { ..brief_flare, longitude: 361.0 }, "longitude"),
  )

  expect refusal(Setup { ..with_jupiter, placed_flares: [bad] }) == "placed_flares[0].{field}"
}

const flaring = FlareActivity {
  per_day: 3.0,
  amplitude: Range { low: 0.001, high: 0.1 },
  width: 0.01,
}

test "impossible flare activity is refused by name" {
  (bad, field) = each(
    (FlareActivity { ..flaring, width: 0.0 }, "width"),
    (FlareActivity { ..flaring, per_day: F64.nan() }, "per_day"),
    (FlareActivity { per_day: 1.0 }, "amplitude.low"),
  )

  expect refusal(Setup { ..with_jupiter, flare_activity: bad }) == "flare_activity.{field}"
}

test "an impossible neighbor is refused by name" {
  bright_edge = LimbDarkening { linear: -0.1, quadratic: 0.0 }
  (neighbor, field) = each(
    (Neighbor { ..binary, limb: bright_edge }, "limb.linear"),
    (
      Neighbor { ..binary, companion: Companion { ..companion, limb: bright_edge } },
      "companion.limb.linear",
    ),
    (
      Neighbor {
        ..binary,
        companion: Companion { ..companion, body: Planet { ..jupiter, radius: 0.0 } },
      },
      "companion.body.radius",
    ),
    (Neighbor { brightness: -1.0 }, "brightness"),
    (Neighbor { ..binary, brightness: 0.0 }, "brightness"),
    (
      Neighbor { ..binary, companion: Companion { ..companion, brightness: F64.nan() } },
      "companion.brightness",
    ),
    (
      Neighbor {
        ..binary,
        companion: Companion { ..companion, body: Planet { ..jupiter, radius: 9.0 } },
      },
      "companion.body.orbit",
    ),
  )

  expect refusal(Setup { ..with_jupiter, neighbor }) == "neighbor.{field}"
}

fn grain(amplitude: F64) -> Granulation { Granulation { amplitude, timescale: 0.01 } }

fn with_granulations(amplitudes: [F64]) -> Setup {
  Setup { ..with_jupiter, granulations: amplitudes.map(grain) }
}

test "an impossible granulation is refused by name" {
  (bad, field) = each(
    (grain(-1e-9), "amplitude"),
    (grain(F64.nan()), "amplitude"),
    (grain(0.03), "amplitude"),
    (Granulation { amplitude: 0.001, timescale: 0.0 }, "timescale"),
    (Granulation { amplitude: 0.0, timescale: 10_001.0 }, "timescale"),
    (Granulation { amplitude: 0.001, timescale: F64.nan() }, "timescale"),
  )

  expect refusal(Setup { ..with_jupiter, granulations: [bad] }) == "granulations[0].{field}"
  expect refusal(with_granulations([0.015, 0.006, 0.001])) == "granulations[1].amplitude"
}

fn wave(amplitude: F64) -> Pulsation { Pulsation { amplitude, period: 1.0, peak_time: 0.0 } }

fn with_pulsations(amplitudes: [F64]) -> Setup {
  Setup { ..with_jupiter, pulsations: amplitudes.map(wave) }
}

test "an impossible pulsation is refused by name" {
  (bad, field) = each(
    (wave(-1e-9), "amplitude"),
    (wave(F64.nan()), "amplitude"),
    (wave(F64.infinity()), "amplitude"),
    (Pulsation { ..wave(0.0), period: 0.00009 }, "period"),
    (Pulsation { ..wave(0.1), period: 10_001.0 }, "period"),
    (Pulsation { ..wave(0.1), period: F64.nan() }, "period"),
    (Pulsation { ..wave(0.1), peak_time: -2e7 }, "peak_time"),
    (Pulsation { ..wave(0.1), peak_time: F64.nan() }, "peak_time"),
  )

  expect refusal(Setup { ..with_jupiter, pulsations: [wave(0.1), bad] }) == "pulsations[1].{field}"
}

test "the pulsation that takes the amplitudes over a half is refused" {
  expect refusal(with_pulsations([0.25, 0.25, 0.0])) == "nothing"
  expect refusal(with_pulsations([0.25, 0.25, 1e-12])) == "pulsations[2].amplitude"
  expect System(with_pulsations([0.3, 0.3, 0.1])) fails Problem {
    field: "pulsations[1].amplitude",
    reason: "takes the sum of the amplitudes to 0.6, which is more than 0.5",
  }
}

test "decimals that add up to the limit are accepted, however they round" {
  count = each(1, 2, 5, 10, 20, 25, 50, 100, 1000)
  expect refusal(with_granulations(List.filled(count, 0.02 / F64(count)))) == "nothing"
  expect refusal(with_pulsations(List.filled(count, 0.5 / F64(count)))) == "nothing"
}

test "a sum is written without rounding dust" {
  (second, sum) = each((0.011, "0.021"), (0.010000001, "0.020000001"))
  expect System(with_granulations([0.01, second])) fails Problem {
    field: "granulations[1].amplitude",
    reason: "takes the sum of the amplitudes to {sum}, which is more than 0.02",
  }

  expect System(with_pulsations([0.1, 0.2, 0.3])) fails Problem {
    field: "pulsations[2].amplitude",
    reason: "takes the sum of the amplitudes to 0.6, which is more than 0.5",
  }
}

test "of many mistakes, the first in the setup is named" {
  // The mistakes before this one have been mended.
  first = each(0..=9)
  setup = Setup {
    star: Star { ..even_star, rotation: Rotation { period: if first > 0 { 10.0 } else { 0.0 } } },
    spot_activity: SpotActivity { count: if first > 1 { 0.0 } else { -1.0 } },
    placed_spots: [Spot { ..steady_spot, latitude: if first > 2 { 0.0 } else { 91.0 } }],
    flare_activity: FlareActivity { per_day: if first > 3 { 0.0 } else { -1.0 } },
    placed_flares: [Flare { ..brief_flare, width: if first > 4 { 0.01 } else { 0.0 } }],
    planets: [planet(if first > 5 { 0.1 } else { 0.0 })],
    neighbor: Neighbor { brightness: if first > 6 { 1.0 } else { -1.0 } },
    granulations: [Granulation { ..grain(0.001), timescale: if first > 7 { 0.01 } else { 0.0 } }],
    pulsations: [Pulsation { ..wave(0.01), period: if first > 8 { 0.1 } else { 0.0 } }],
  }

  fields = [
    "star.rotation.period",
    "spot_activity.count",
    "placed_spots[0].latitude",
    "flare_activity.per_day",
    "placed_flares[0].width",
    "planets[0].radius",
    "neighbor.brightness",
    "granulations[0].timescale",
    "pulsations[0].period",
    "nothing",
  ]

  expect refusal(setup) == fields[first]
}

test "the other numbers of an activity that's turned off aren't looked at" {
  unset = Range { low: F64.nan(), high: F64.nan() }
  setup = Setup {
    star: even_star,
    spot_activity: SpotActivity { count: 0.0, lifetime: F64.nan(), radius: unset, latitude: unset },
    flare_activity: FlareActivity { per_day: 0.0, amplitude: unset, width: F64.nan() },
  }

  seen = observe(setup, 0.0, 100.0)
  expect seen.samples[0].flux == 1.0 and seen.truth.shares[0].is_empty()
  expect seen.truth.spots.is_empty() and seen.truth.flares.is_empty()
}

// Returns the numbers in the reason that a setup is refused for, or nothing if it's accepted.
fn numbers_in_refusal(setup: Setup) -> List<F64> {
  _ = System(setup) catch problem {
    return problem.reason.words().filter_map(word => word.trim_suffix(",").to_float())
  }

  []
}

type Places = Int where 0 <= it <= 12

test "a limit is what the caller's decimals make" (draw: u64, places: Places) {
  one = 10.pow(places)
  digits = Int(draw % u64(2 * one + 1))
  expect numbers_in_refusal(with_limb(F64.from_decimal(digits, -places), 1.3000000000000003)) == [
    F64.from_decimal(-5 * digits, -places - 1),
    F64.from_decimal(one - digits, -places),
    1.3000000000000003,
  ]
}

test "a sum is what the caller's decimals make" (draws: List<u64>, places: Places) {
  // The last takes the sum over the limit, if the others haven't.
  (limit, exponent) = (2 * 10.pow(places), -places - 2)
  digits = draws.map(draw => Int(draw % u64(limit.ceil_div(draws.size))) + 1) + [1, limit]
  var sum = 0
  for part in digits {
    if sum <= limit { sum += part }
  }

  amplitudes = digits.map(each => F64.from_decimal(each, exponent))
  expect numbers_in_refusal(with_granulations(amplitudes))
    == [F64.from_decimal(sum, exponent), 0.02]
}

test "a thousand small amplitudes leave no dust either" {
  expect numbers_in_refusal(with_pulsations(List.filled(1000, 0.000501))) == [0.500499, 0.5]
}

// Returns the number that's this many doubles above another.
fn nudged(number: F64, steps: Int) -> F64 {
  F64.from_ordered_bits(u64(i128(number.ordered_bits()) + steps))
}

type Nudge = Int where -8 <= it <= 8
type Hundredths = Int where 1 <= it <= 199

test "a number that's just past a limit never seems to be within it" (
  hundredths: Hundredths,
  nudge: Nudge,
) {
  linear = nudged(F64(hundredths) / 100.0, nudge)
  for steps in 0..40 {
    for quadratic in [1.0 - linear + F64(steps) * 3e-17, nudged(-linear / 2.0, -steps)] {
      [low, high, given] = numbers_in_refusal(with_limb(linear, quadratic)) else continue
      expect given == quadratic and not low <= given <= high
    }
  }
}

test "a sum that's just past its limit never seems to be within it" (count: Hundredths) {
  for steps in 0..40 {
    amplitudes = List.filled(count + 1, nudged(0.5 / F64(count + 1), steps * (1 + count / 20)))
    [sum, limit] = numbers_in_refusal(with_pulsations(amplitudes)) else continue
    expect limit == 0.5 and 0.5 < sum < 0.5 + 1e-12
  }
}
