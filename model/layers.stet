// Decides which of several planets is charged for a patch that they all hide. Each planet has an
// outline, or none if it's behind the star, and a nearness, which is larger toward the observer.

import ./silhouette { Silhouette }

// Of two at the same distance, the first counts as nearer.
spec fn is_nearer(nearness: [F64], one: Int, other: Int) -> Bool {
  nearness.get(one) is some(a)
    and nearness.get(other) is some(b)
    and (a > b or (a == b and one < other))
}

// Returns the outlines that are in front of one of them.
pub fn nearer_than(outlines: [Silhouette?], nearness: [F64], at: Size) -> List<Silhouette> {
  require at < outlines.size, nearness.size == outlines.size

  claim every outline in result {
    any other in 0..outlines.size {
      is_nearer(nearness, other, at) and identical(outlines[other], some(outline))
    }
  }

  claim every other in 0..outlines.size {
    if is_nearer(nearness, other, at) and outlines[other] is not none {
      any outline in result { identical(outlines[other], some(outline)) }
    }
  }

  var nearer = List<Silhouette>()
  for other_at, outline in outlines {
    other = outline else continue
    if nearness[other_at] > nearness[at] or (nearness[other_at] == nearness[at] and other_at < at) {
      nearer.push(other)
    }
  }

  nearer
}

spec fn hides(outline: Silhouette?, x: F64, y: F64) -> Bool {
  outline is some(body) and body.distance_to(x, y) < body.radius
}

// Returns the nearest of the first `count` outlines that hide a point, if any of them do.
spec fn nearest_hiding(
  outlines: [Silhouette?],
  nearness: [F64],
  count: Int,
  x: F64,
  y: F64,
) -> Int? {
  require 0 <= count <= outlines.size
  require nearness.size == outlines.size, every each in nearness { not each.is_nan() }

  claim if result is some(at) { 0 <= at < count and hides(outlines[at], x, y) }
  claim every other in 0..count {
    if hides(outlines[other], x, y) { result is some(at) and not is_nearer(nearness, other, at) }
  }

  if count == 0 { return none }
  (so_far, last) = (nearest_hiding(outlines, nearness, count - 1, x, y), count - 1)
  if not hides(outlines[last], x, y) { return so_far }
  if so_far is some(at) and is_nearer(nearness, at, last) { at } else { last }
}

// **Darkened once.** If any planets hide a point, exactly one of them finds no nearer one there.
// That's so whatever their nearnesses are, so it doesn't matter how a tie is rounded.
pub proof fn one_planet_is_charged(outlines: [Silhouette?], nearness: [F64], x: F64, y: F64) {
  require nearness.size == outlines.size, every each in nearness { not each.is_nan() }

  claim if outlines.any(outline => hides(outline, x, y)) {
    any at in 0..outlines.size {
      hides(outlines[at], x, y)
        and not nearer_than(outlines, nearness, at).any(other => hides(other, x, y))
    }
  }

  claim every at in 0..outlines.size {
    every earlier in 0..at {
      if hides(outlines[at], x, y) and hides(outlines[earlier], x, y) {
        nearer_than(outlines, nearness, at).any(other => hides(other, x, y))
          or nearer_than(outlines, nearness, earlier).any(other => hides(other, x, y))
      }
    }
  }

  if nearest_hiding(outlines, nearness, outlines.size, x, y) is some(at) {
    prove not nearer_than(outlines, nearness, at).any(other => hides(other, x, y))
  }
}
