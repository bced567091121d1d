// Four ways to integrate a function that has no closed form. Choose by what the function may do.
//
// - `TwoPoints` is for one that's smooth over a step whose length is known beforehand, as the
//   spots' light is over time. It's the cheapest, at two values a step, but it doesn't check its
//   error.
// - `integrate` is for one that's smooth, but on a scale that isn't known, as a flare's light is.
//   It takes 15 values or more, and refines until it's within a tolerance.
// - `integrate_rounded` is `integrate` for one that rises like a square root at its ends, as the
//   width of a spot or of a planet does across the star's face.
// - `integrate_abrupt` is for one that may have a corner or a steep rise anywhere, as the light
//   that a planet hides does over time. It takes 5 values or more.
//
// Any of them can step over a narrow feature without noticing. So callers first cut the interval
// wherever they know of one, by cuts.stet. The tolerances that they pass are in accuracy.stet.

import ./interval { Interval }
import ./ramp { Ramp }

// The two-point Gauss rule for one step, which is exact for a cubic. The integral is the weight
// times the value at `early`, plus the weight times the value at `late`.
pub data TwoPoints { step: Interval, early: F64, late: F64, weight: F64 }

pub fn TwoPoints.new(step: Interval) -> TwoPoints {
  half = step.length() / 2.0
  offset = half / 3.0.sqrt()
  TwoPoints { step, early: step.middle() - offset, late: step.middle() + offset, weight: half }
}

// Returns the ramp that has these values at the two points.
pub fn TwoPoints.ramp(self, at_early: F64, at_late: F64) -> Ramp {
  Ramp { over: @step, mean: (at_early + at_late) / 2.0, rise: (at_late - at_early) * 3.0.sqrt() }
}

// The 15-point Kronrod rule on -1 to 1, and the 7-point Gauss rule that shares its points. Each row
// is a point, which is also used with its sign changed, and its weight in each rule. So the weights
// of 0 are halved.
const kronrod_rule: [(F64, F64, F64); 8] = [
  (0.9914553711208126, 0.022935322010529225, 0.0),
  (0.9491079123427585, 0.06309209262997855, 0.1294849661688697),
  (0.8648644233597691, 0.10479001032225018, 0.0),
  (0.7415311855993944, 0.14065325971552592, 0.27970539148927667),
  (0.5860872354676911, 0.1690047266392679, 0.0),
  (0.4058451513773972, 0.19035057806478541, 0.3818300505051189),
  (0.20778495500789847, 0.20443294007529889, 0.0),
  (0.0, 0.20948214108472783 / 2.0, 0.4179591836734694 / 2.0),
]

// Rounding can keep an estimate of the error from ever falling, so the refinement has to end. This
// is enough to close in on several corners or jumps.
const max_splits = 100

data Panel { extent: Interval, area: F64, error: F64 }

fn panel(extent: Interval, f: fn(F64) -> F64) -> Panel {
  middle = extent.middle()
  half = extent.length() / 2.0
  var fine = 0.0, coarse = 0.0
  for (point, fine_weight, coarse_weight) in kronrod_rule {
    pair = if point == 0.0 {
      2.0 * f(middle)
    } else {
      f(middle - half * point) + f(middle + half * point)
    }

    fine += fine_weight * pair
    coarse += coarse_weight * pair
  }

  Panel { extent, area: fine * half, error: ((fine - coarse) * half).abs() }
}

// Integrates f, by splitting the worst panel until the estimated error is within the tolerance.
pub fn integrate(over: Interval, tolerance: F64, f: fn(F64) -> F64) -> F64 {
  first = panel(over, f)
  if first.error <= tolerance { return first.area }

  var panels: List<Panel> = [first]
  for _ in 0..max_splits {
    at = panels.find_max_by(each => each.error) else panic("there's always a panel")
    worst = panels[at].extent
    panels[at] = panel(Interval { ..worst, end: worst.middle() }, f)
    panels.push(panel(Interval { ..worst, start: worst.middle() }, f))
    if panels.sum(each => each.error) <= tolerance { break }
  }

  panels.sum(each => each.area)
}

// Integrates a function that may rise like a square root at either end, as the width of a round
// shape does. A change of variable crowds the points toward the ends, which makes it smooth.
pub fn integrate_rounded(over: Interval, tolerance: F64, f: fn(F64) -> F64) -> F64 {
  length = over.length()
  integrate(Interval { start: 0.0, end: 1.0 }, tolerance, u => {
    f(over.start + length * u * u * (3.0 - 2.0 * u)) * length * 6.0 * u * (1.0 - u)
  })
}

// Enough to pin a jump to a ten-millionth of the interval.
const max_halvings = 24

// Integrates a function that may have a corner or a steep rise anywhere. Unlike `integrate`, it
// looks at the ends of each panel, so it can only miss a change that's undone within a quarter of
// the interval. The tolerance is for each such place. `follow` gets a ramp for each panel.
pub fn integrate_abrupt(
  over: Interval,
  tolerance: F64,
  f: fn(F64) -> F64,
  follow: fn(Ramp),
) -> F64 {
  close_in(over, (f(over.start), f(over.middle()), f(over.end)), tolerance, max_halvings, f, follow)
}

// Uses Boole's rule on five even points, given the values at the ends and the middle. It judges the
// error by how far they are from a parabola, since two rules may agree by chance at a corner.
fn close_in(
  over: Interval,
  known: (F64, F64, F64),
  tolerance: F64,
  halvings: Size,
  f: fn(F64) -> F64,
  follow: fn(Ramp),
) -> F64 {
  require halvings <= max_halvings
  decreases halvings

  (left, right) =
    (Interval { ..over, end: over.middle() }, Interval { ..over, start: over.middle() })
  (a, c, e) = known
  (b, d) = (f(left.middle()), f(right.middle()))

  // A jump between two points can be misjudged by up to a fifth of its height.
  error = max((d - a - 3.0 * (c - b)).abs(), (e - b - 3.0 * (d - c)).abs()) / 5.0 * over.length()
  if halvings > 0 and error > tolerance {
    return close_in(left, (a, b, c), tolerance, halvings - 1, f, follow)
      + close_in(right, (c, d, e), tolerance, halvings - 1, f, follow)
  }

  mean = (7.0 * (a + e) + 32.0 * (b + d) + 12.0 * c) / 90.0
  follow(Ramp { over, mean, rise: e - a })
  mean * over.length()
}
