// Reads the numbers that a refusal works out from the input.

import ../starspot { System }
import ../model/face { Star }
import ../model/granulation { Granulation }
import ../model/limb { LimbDarkening }
import ../model/pulsation { Pulsation }
import ../model/rotation { Rotation }
import ../model/setup { Setup }

fn with_limb(linear: F64, quadratic: F64) -> Setup {
  Setup {
    star: Star { limb: LimbDarkening { linear, quadratic }, rotation: Rotation { period: 1.0 } },
  }
}

fn with_granulations(amplitudes: [F64]) -> Setup {
  granulations = amplitudes.map(amplitude => Granulation { amplitude, timescale: 1.0 })
  Setup { ..with_limb(0.0, 0.0), granulations }
}

fn with_pulsations(amplitudes: [F64]) -> Setup {
  pulsations = amplitudes.map(amplitude => Pulsation { amplitude, period: 1.0, peak_time: 0.0 })
  Setup { ..with_limb(0.0, 0.0), pulsations }
}

// Returns the numbers in the reason that a setup is refused for, or nothing if it's accepted.
fn numbers_in_refusal(setup: Setup) -> List<F64> {
  _ = System(setup) catch problem {
    return problem.reason.words().filter_map(word => word.trim_suffix(",").to_float())
  }

  []
}

type Places = Int where 0 <= it <= 12

test "a limit is what the caller's decimals make" (draw: u64, places: Places) {
  one = 10.pow(places)
  digits = Int(draw % u64(2 * one + 1))
  expect numbers_in_refusal(with_limb(F64.from_decimal(digits, -places), 1.3000000000000003)) == [
    F64.from_decimal(-5 * digits, -places - 1),
    F64.from_decimal(one - digits, -places),
    1.3000000000000003,
  ]
}

test "a sum is what the caller's decimals make" (draws: List<u64>, places: Places) {
  // The last takes the sum over the limit, if the others haven't.
  (limit, exponent) = (2 * 10.pow(places), -places - 2)
  digits = draws.map(draw => Int(draw % u64(limit.ceil_div(draws.size))) + 1) + [1, limit]
  var sum = 0
  for part in digits {
    if sum <= limit { sum += part }
  }

  amplitudes = digits.map(each => F64.from_decimal(each, exponent))
  expect numbers_in_refusal(with_granulations(amplitudes))
    == [F64.from_decimal(sum, exponent), 0.02]
}

test "a thousand small amplitudes leave no dust either" {
  expect numbers_in_refusal(with_pulsations(List.filled(1000, 0.000501))) == [0.500499, 0.5]
}

// Returns the number that's this many doubles above another.
fn nudged(number: F64, steps: Int) -> F64 {
  F64.from_ordered_bits(u64(i128(number.ordered_bits()) + steps))
}

type Nudge = Int where -8 <= it <= 8
type Hundredths = Int where 1 <= it <= 199

test "a number that's just past a limit never seems to be within it" (
  hundredths: Hundredths,
  nudge: Nudge,
) {
  linear = nudged(F64(hundredths) / 100.0, nudge)
  for steps in 0..40 {
    for quadratic in [1.0 - linear + F64(steps) * 3e-17, nudged(-linear / 2.0, -steps)] {
      [low, high, given] = numbers_in_refusal(with_limb(linear, quadratic)) else continue
      expect given == quadratic and not low <= given <= high
    }
  }
}

test "a sum that's just past its limit never seems to be within it" (count: Hundredths) {
  for steps in 0..40 {
    amplitudes = List.filled(count + 1, nudged(0.5 / F64(count + 1), steps * (1 + count / 20)))
    [sum, limit] = numbers_in_refusal(with_pulsations(amplitudes)) else continue
    expect limit == 0.5 and 0.5 < sum < 0.5 + 1e-12
  }
}
