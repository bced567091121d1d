// Integrals and roots of functions that have no closed form.

import ./interval { Interval }

// Returns the point between `inside` and `outside` where `is_inside` stops being true. It's never
// asked about those two.
pub fn boundary(inside: F64, outside: F64, halvings: Int, is_inside: fn(F64) -> Bool) -> F64 {
  var yes = inside, no = outside
  for _ in 0..halvings {
    middle = (yes + no) / 2.0
    if is_inside(middle) { yes = middle } else { no = middle }
  }

  (yes + no) / 2.0
}

// Returns the places where a smooth function changes sign, however close together they are. It only
// overlooks a dip that's within the tolerance of zero. There have to be at least four steps to each
// of the function's waves, so that they show how sharply it can bend.
pub fn zeros(over: Interval, steps: Size, tolerance: F64, f: fn(F64) -> F64) -> List<F64> {
  places = List.filled_by(steps + 1, at => over.start + over.length() * F64(at) / F64(steps))
  values = places.map(place => f(place))
  if values.all(value => value.abs() <= tolerance) { return [] }

  // A parabola strays from a straight line across a step by an eighth of its second difference.
  // Twice that allows for sharper bends between the places.
  var sag = 0.0
  for at in 1..steps {
    sag = max(sag, (values[at - 1] - 2.0 * values[at] + values[at + 1]).abs() / 4.0)
  }

  var found = List<F64>()
  for at in 0..steps {
    step = Interval { start: places[at], end: places[at + 1] }
    add_zeros(edit found, step, (values[at], values[at + 1]), sag, tolerance, f)
  }

  found
}

// Halves a step until the function is straight in it, or can't reach zero. `sag` is how far it may
// stray from the straight line between its values at the ends.
fn add_zeros(
  edit found: List<F64>,
  step: Interval,
  ends: (F64, F64),
  sag: F64,
  tolerance: F64,
  f: fn(F64) -> F64,
) {
  (first, last) = ends
  changes_sign = (first < 0.0) != (last < 0.0)
  if sag > tolerance and (changes_sign or min(first.abs(), last.abs()) <= sag) {
    (middle, value) = (step.middle(), f(step.middle()))

    // allow(may-not-terminate): each halving quarters the sag, which soon falls to the tolerance.
    add_zeros(edit found, Interval { ..step, end: middle }, (first, value), sag / 4.0, tolerance, f)
    add_zeros(
      edit found,
      Interval { ..step, start: middle },
      (value, last),
      sag / 4.0,
      tolerance,
      f,
    )
  } else if changes_sign {
    found.push(step.start + step.length() * first / (first - last))
  }
}

// Cuts an interval at those of the marks that are inside it.
pub fn split_at(whole: Interval, marks: [F64]) -> List<Interval> {
  var ends = marks.filter(mark => whole.start < mark < whole.end)
  ends.sort()
  ends.dedup()
  ends.push(whole.end)
  List.filled_by(ends.size, at => Interval {
    start: if at == 0 { whole.start } else { ends[at - 1] },
    end: ends[at],
  })
}

// A band this thin has no more than a hundred-millionth of the star's light.
const least_band = 5e-9

// Cuts an interval of latitudes or radii into bands for an integral. Marks that only rounding
// tells apart count as one, since the thinnest band costs as much as any other.
pub fn split_into_bands(whole: Interval, marks: [F64]) -> List<Interval> {
  var kept = List<F64>()
  for mark in marks.sorted() {
    if (kept.last() else whole.start) + least_band < mark < whole.end - least_band {
      kept.push(mark)
    }
  }

  split_at(whole, kept)
}

// Visits an interval in equal steps, none of them longer than `longest`.
pub fn each_step(whole: Interval, longest: F64, visit: fn(Interval)) {
  count = max((whole.length() / longest).ceil(), 1.0).to_int() else panic("a step has no length")
  var start = whole.start
  for done in 1..=count {
    end = if done == count {
      whole.end
    } else {
      whole.start + whole.length() * F64(done) / F64(count)
    }

    visit(Interval { start, end })
    start = end
  }
}

// A straight line that stands in for a function over a short stretch, and has the same integral.
// It's `rise` higher at the end than at the start.
pub data Ramp { over: Interval, mean: F64, rise: F64 }

pub fn Ramp.at(self, x: F64) -> F64 { @mean + @rise * ((x - @over.middle()) / @over.length()) }

// Visits points and weights for integrating something that's smooth over each step, by the
// two-point Gauss rule. The weights add up to the interval's length. `follow` gets a ramp for each
// step, through the values that `visit` returned.
pub fn each_point(
  whole: Interval,
  longest_step: F64,
  visit: fn(F64, F64) -> F64,
  follow: fn(Ramp),
) {
  each_step(whole, longest_step, step => {
    half = step.length() / 2.0
    early = visit(step.middle() - half / 3.0.sqrt(), half)
    late = visit(step.middle() + half / 3.0.sqrt(), half)
    follow(Ramp { over: step, mean: (early + late) / 2.0, rise: (late - early) * 3.0.sqrt() })
  })
}

// The 15-point Kronrod rule on -1 to 1, and the 7-point Gauss rule that shares its points. Each row
// is a point, which is also used with its sign changed, and its weight in each rule. So the weights
// of 0 are halved.
const kronrod_rule: [(F64, F64, F64); 8] = [
  (0.9914553711208126, 0.022935322010529225, 0.0),
  (0.9491079123427585, 0.06309209262997855, 0.1294849661688697),
  (0.8648644233597691, 0.10479001032225018, 0.0),
  (0.7415311855993944, 0.14065325971552592, 0.27970539148927667),
  (0.5860872354676911, 0.1690047266392679, 0.0),
  (0.4058451513773972, 0.19035057806478541, 0.3818300505051189),
  (0.20778495500789847, 0.20443294007529889, 0.0),
  (0.0, 0.20948214108472783 / 2.0, 0.4179591836734694 / 2.0),
]

// Rounding can keep an estimate of the error from ever falling, so the refinement has to end. This
// is enough to close in on several corners or jumps.
const max_splits = 100

data Panel { extent: Interval, area: F64, error: F64 }

fn panel(extent: Interval, f: fn(F64) -> F64) -> Panel {
  middle = extent.middle()
  half = extent.length() / 2.0
  var fine = 0.0, coarse = 0.0
  for (point, fine_weight, coarse_weight) in kronrod_rule {
    pair = if point == 0.0 {
      2.0 * f(middle)
    } else {
      f(middle - half * point) + f(middle + half * point)
    }

    fine += fine_weight * pair
    coarse += coarse_weight * pair
  }

  Panel { extent, area: fine * half, error: ((fine - coarse) * half).abs() }
}

// Integrates f, by splitting the worst panel until the estimated error is within the tolerance.
pub fn integrate(over: Interval, tolerance: F64, f: fn(F64) -> F64) -> F64 {
  first = panel(over, f)
  if first.error <= tolerance { return first.area }

  var panels: List<Panel> = [first]
  for _ in 0..max_splits {
    at = panels.find_max_by(each => each.error) else panic("there's always a panel")
    worst = panels[at].extent
    panels[at] = panel(Interval { ..worst, end: worst.middle() }, f)
    panels.push(panel(Interval { ..worst, start: worst.middle() }, f))
    if panels.sum(each => each.error) <= tolerance { break }
  }

  panels.sum(each => each.area)
}

// Integrates a function that may rise like a square root at either end, as the width of a round
// shape does. A change of variable crowds the points toward the ends, which makes it smooth.
pub fn integrate_rounded(over: Interval, tolerance: F64, f: fn(F64) -> F64) -> F64 {
  length = over.length()
  integrate(Interval { start: 0.0, end: 1.0 }, tolerance, u => {
    f(over.start + length * u * u * (3.0 - 2.0 * u)) * length * 6.0 * u * (1.0 - u)
  })
}

// Enough to pin a jump to a ten-millionth of the interval.
const max_halvings = 24

// Integrates a function that may have a corner or a steep rise anywhere. Unlike `integrate`, it
// looks at the ends of each panel, so it can only miss a change that's undone within a quarter of
// the interval. The tolerance is for each such place. `follow` gets a ramp for each panel.
pub fn integrate_abrupt(
  over: Interval,
  tolerance: F64,
  f: fn(F64) -> F64,
  follow: fn(Ramp),
) -> F64 {
  close_in(over, (f(over.start), f(over.middle()), f(over.end)), tolerance, max_halvings, f, follow)
}

// Uses Boole's rule on five even points, given the values at the ends and the middle. It judges the
// error by how far they are from a parabola, since two rules may agree by chance at a corner.
fn close_in(
  over: Interval,
  known: (F64, F64, F64),
  tolerance: F64,
  halvings: Size,
  f: fn(F64) -> F64,
  follow: fn(Ramp),
) -> F64 {
  require halvings <= max_halvings
  decreases halvings

  (left, right) =
    (Interval { ..over, end: over.middle() }, Interval { ..over, start: over.middle() })
  (a, c, e) = known
  (b, d) = (f(left.middle()), f(right.middle()))

  // A jump between two points can be misjudged by up to a fifth of its height.
  error = max((d - a - 3.0 * (c - b)).abs(), (e - b - 3.0 * (d - c)).abs()) / 5.0 * over.length()
  if halvings > 0 and error > tolerance {
    return close_in(left, (a, b, c), tolerance, halvings - 1, f, follow)
      + close_in(right, (c, d, e), tolerance, halvings - 1, f, follow)
  }

  mean = (7.0 * (a + e) + 32.0 * (b + d) + 12.0 * c) / 90.0
  follow(Ramp { over, mean, rise: e - a })
  mean * over.length()
}
