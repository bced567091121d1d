// Finds where a yes turns to a no, and where a smooth function changes sign.

import ./interval { Interval }

// Returns the point between `inside` and `outside` where `is_inside` stops being true. It's never
// asked about those two.
pub fn boundary(inside: F64, outside: F64, halvings: Int, is_inside: fn(F64) -> Bool) -> F64 {
  var yes = inside, no = outside
  for _ in 0..halvings {
    middle = (yes + no) / 2.0
    if is_inside(middle) { yes = middle } else { no = middle }
  }

  (yes + no) / 2.0
}

// Returns the places where a smooth function changes sign, however close together they are. It only
// overlooks a dip that's within the tolerance of zero. There have to be at least four steps to each
// of the function's waves, so that they show how sharply it can bend.
pub fn zeros(over: Interval, steps: Size, tolerance: F64, f: fn(F64) -> F64) -> List<F64> {
  places = List.filled_by(steps + 1, at => over.start + over.length() * F64(at) / F64(steps))
  values = places.map(place => f(place))
  if values.all(value => value.abs() <= tolerance) { return [] }

  // A parabola strays from a straight line across a step by an eighth of its second difference.
  // Twice that allows for sharper bends between the places.
  var sag = 0.0
  for at in 1..steps {
    sag = max(sag, (values[at - 1] - 2.0 * values[at] + values[at + 1]).abs() / 4.0)
  }

  var found = List<F64>()
  for at in 0..steps {
    step = Interval { start: places[at], end: places[at + 1] }
    add_zeros(edit found, step, (values[at], values[at + 1]), sag, tolerance, f)
  }

  found
}

// Halves a step until the function is straight in it, or can't reach zero. `sag` is how far it may
// stray from the straight line between its values at the ends.
fn add_zeros(
  edit found: List<F64>,
  step: Interval,
  ends: (F64, F64),
  sag: F64,
  tolerance: F64,
  f: fn(F64) -> F64,
) {
  (first, last) = ends
  changes_sign = (first < 0.0) != (last < 0.0)
  if sag > tolerance and (changes_sign or min(first.abs(), last.abs()) <= sag) {
    (middle, value) = (step.middle(), f(step.middle()))

    // allow(may-not-terminate): each halving quarters the sag, which soon falls to the tolerance.
    add_zeros(edit found, Interval { ..step, end: middle }, (first, value), sag / 4.0, tolerance, f)
    add_zeros(
      edit found,
      Interval { ..step, start: middle },
      (value, last),
      sag / 4.0,
      tolerance,
      f,
    )
  } else if changes_sign {
    found.push(step.start + step.length() * first / (first - last))
  }
}
