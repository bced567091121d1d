type Mark = Int where 0 <= it <= 8

fn between(start: Mark, end: Mark) -> Interval { Interval { start: F64(start), end: F64(end) } }

test "intervals that only touch don't overlap" {
  expect not between(1, 2).overlaps(between(2, 3))
  expect not between(2, 3).overlaps(between(1, 2))
  expect between(1, 3).overlaps(between(2, 4))
  expect between(1, 8).overlaps(between(2, 3))
}

test "what's left has each point outside the holes once" (holes: List<(Mark, Mark)>) {
  var parts: List<Interval> = [between(1, 7)]
  for (start, end) in holes { cut_out(edit parts, between(start, end)) }

  for x in 0..=8 {
    is_left = 1 <= x < 7 and not holes.any(((start, end)) => start <= x < end)
    expect parts.count(part => part.has(F64(x))) == Int(is_left)
  }
}
