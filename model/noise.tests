import ./helpers { mean_product }
import ./interval { Interval }

fn series(star_seed: u64, noise_seed: u64) -> List<F64> {
  List.filled_by(10_000, at => {
    time = Interval { start: F64(at), end: F64(at + 1) }
    noise_of(Exposure { time, noise: 2.0 }, 1.0, star_seed, noise_seed)
  })
}

// Each margin is some four standard errors.
test "noise is as strong as was asked, and unrelated between exposures, stars and seeds" {
  noise = series(0, 1)
  expect (noise.sum() / 10_000.0).is_near(0.0, 0.08)
  expect mean_product(noise, noise).is_near(4.0, 0.23)
  expect mean_product(noise[1..], noise).is_near(0.0, 0.16)
  for other in [series(1, 1), series(0, 0), series(1, 0)] {
    expect mean_product(noise, other).is_near(0.0, 0.16)
  }
}

test "noise is Gaussian" {
  noise = series(0, 1)
  expect F64(noise.count(each => each.abs() < 2.0)).is_near(6827.0, 190.0)
  expect F64(noise.count(each => each.abs() > 4.0)).is_near(455.0, 85.0)
}

fn noise_from(start: F64, end: F64) -> F64 {
  noise_of(Exposure { time: Interval { start, end }, noise: 1.0 }, 1.0, 0, 0)
}

test "exposures get the same draw just when both of their times are the same" {
  expect noise_from(-0.0, 1.0) == noise_from(0.0, 1.0)
  expect noise_from(-1.0, -0.0) == noise_from(-1.0, 0.0)
  expect noise_from(0.0, 1.0) != noise_from(0.0, 2.0)
  expect noise_from(0.0, 2.0) != noise_from(1.0, 2.0)
}

const moment = Exposure { time: Interval { start: 0.0, end: 1.0 } }

test "without photon noise, the noise is just its size times the draw, whatever the light" {
  (noise, light) = (each(0.0, 5e-324, 1e-200, 0.1, 1e3), each(-1e-9, 0.0, 0.3, 1e3))
  expect noise_of(Exposure { ..moment, noise }, light, 0, 0) == noise * noise_from(0.0, 1.0)
}

test "light that rounding has left below zero gives no photon noise" {
  exposure = Exposure { ..moment, noise: each(0.0, 0.1), photon_noise: 1e3 }
  expect deviation_of(exposure, each(-1e-5, -1e-16, -0.0, 0.0)) == exposure.noise
}

test "noises whose squares are too small for a double still combine" {
  exposure = Exposure { ..moment, noise: 3e-200, photon_noise: 2e-200 }
  expect (deviation_of(exposure, 4.0) * 1e200).is_near(5.0, 1e-12)
}
