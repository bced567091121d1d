// Stretches of time, or of angle around a ring.

// The numbers from `start` up to, but not including, `end`.
pub data Interval { start: F64, end: F64 }

pub fn Interval.length(self) -> F64 { @end - @start }

pub fn Interval.middle(self) -> F64 { @start + @length() / 2.0 }

pub fn Interval.counted_from(self, origin: F64) -> Interval {
  Interval { start: @start - origin, end: @end - origin }
}

pub fn Interval.has(self, x: F64) -> Bool { @start <= x < @end }

// Intervals that only touch don't overlap.
pub fn Interval.overlaps(self, other: Interval) -> Bool {
  @start < other.end and other.start < @end
}

// Returns the part that both have, which is only meaningful if they overlap.
pub fn Interval.shared_with(self, other: Interval) -> Interval {
  Interval { start: max(@start, other.start), end: min(@end, other.end) }
}

// How many of the parts have this point.
pub spec fn times_counted(parts: [Interval], x: F64) -> Int {
  parts.count(part => part.start <= x < part.end)
}

// Takes the hole out of each part. This is how a patch that's already dark is kept from being
// darkened again.
pub fn cut_out(edit parts: List<Interval>, hole: Interval) {
  claim every x: F64 {
    times_counted(parts, x)
      == if hole.start <= x < hole.end { 0 } else { times_counted(old parts, x) }
  }

  if not (hole.start < hole.end and parts.any(part => part.overlaps(hole))) { return }

  var kept = List<Interval>()
  for at, part in parts {
    invariant every x: F64 {
      times_counted(kept, x)
        == if hole.start <= x < hole.end { 0 } else { times_counted(parts[..at], x) }
    }

    if part.overlaps(hole) {
      if part.start < hole.start { kept.push(Interval { start: part.start, end: hole.start }) }
      if hole.end < part.end { kept.push(Interval { start: hole.end, end: part.end }) }
    } else {
      kept.push(part)
    }
  }

  parts = kept
}
