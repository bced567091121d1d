// Light is added up ring by ring. Each shape covers arcs of a ring, so on one ring, counting a
// patch only once comes down to taking arcs away from an arc.

import math { pi, tau }
import ./interval { Interval, cut_out, times_counted }

// Both are in radians. The middle is from -pi to pi, and the half width from 0 to pi.
pub data Arc { middle: F64, half_width: F64 }

// Returns the angle from -pi to pi that points the same way.
pub fn wrap_angle(angle: F64) -> F64 { angle - tau * (angle / tau).round() }

// Returns the half width of the arc where `scale * cos(angle)` is above `level`. The scale can't be
// negative.
pub fn half_width_above(level: F64, scale: F64) -> F64 {
  if level >= scale { 0.0 } else if level <= -scale { pi } else { (level / scale).acos() }
}

// The arc's angles, counted from `shift`, which is a whole number of turns.
pub fn Arc.angles(self, shift: F64 = 0.0) -> Interval {
  Interval { start: @middle + shift - @half_width, end: @middle + shift + @half_width }
}

// Whether the arc has this angle, or one that's a turn away.
pub spec fn Arc.covers(self, angle: F64) -> Bool {
  @angles(-tau).has(angle) or @angles().has(angle) or @angles(tau).has(angle)
}

// Returns the parts of an arc that none of the others cover.
pub fn uncovered(arc: Arc, others: [Arc]) -> List<Interval> {
  claim every angle: F64 {
    times_counted(result, angle)
      == Int(arc.angles().has(angle) and not others.any(other => other.covers(angle)))
  }

  var parts: List<Interval> = [arc.angles()]
  for at, other in others {
    invariant every angle: F64 {
      times_counted(parts, angle)
        == Int(arc.angles().has(angle) and not others[..at].any(each => each.covers(angle)))
    }

    cut_out(edit parts, other.angles(-tau))
    cut_out(edit parts, other.angles())
    cut_out(edit parts, other.angles(tau))
  }

  parts
}
