type Mark = Int where 0 <= it <= 8

fn from_to(start: Mark, end: Mark) -> Interval { Interval { start: F64(start), end: F64(end) } }

test "intervals that only touch don't overlap" {
  expect not from_to(1, 2).overlaps(from_to(2, 3))
  expect not from_to(2, 3).overlaps(from_to(1, 2))
  expect from_to(1, 3).overlaps(from_to(2, 4))
  expect from_to(1, 8).overlaps(from_to(2, 3))
}

test "what's left has each point outside the holes once" (holes: List<(Mark, Mark)>) {
  var parts: List<Interval> = [from_to(1, 7)]
  for (start, end) in holes { cut_out(edit parts, from_to(start, end)) }

  for x in 0..=8 {
    is_left = 1 <= x < 7 and not holes.any(((start, end)) => start <= x < end)
    expect parts.count(part => part.has(F64(x))) == Int(is_left)
  }
}
