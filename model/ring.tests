// Arcs are measured in twelfths of a turn.
type Middle = Int where -6 <= it <= 6
type HalfWidth = Int where 0 <= it <= 6

fn arc_of(middle: Middle, half_width: HalfWidth) -> Arc {
  Arc { middle: F64(middle) * pi / 6.0, half_width: F64(half_width) * pi / 6.0 }
}

fn has_twelfth(middle: Middle, half_width: HalfWidth, twelfth: Int) -> Bool {
  (twelfth - middle + half_width).floor_mod(12) < 2 * half_width
}

test "arcs cover each other across the ring's seam" (
  middle: Middle,
  half_width: HalfWidth,
  others: List<(Middle, HalfWidth)>,
) {
  parts = uncovered(arc_of(middle, half_width), others.map(((m, h)) => arc_of(m, h)))

  var twelfths = 0
  for twelfth in 0..12 {
    is_covered = others.any(((m, h)) => has_twelfth(m, h, twelfth))
    twelfths += Int(has_twelfth(middle, half_width, twelfth) and not is_covered)
  }

  expect parts.sum(part => part.length()).is_near(F64(twelfths) * pi / 6.0, 1e-12)
}
