// Lists the times when one body is in front of another, and which of those were observed.

import ./interval { Interval }
import ./orbit { Planet }
import ./timeline { Timeline }

pub type CrossingKind =
  // The planet at this position in the setup crosses the star.
  | transit(Int)
  // The neighbor's companion crosses the neighbor.
  | primary_eclipse
  // The neighbor crosses its companion.
  | secondary_eclipse

pub data Crossing {
  kind: CrossingKind,
  // How many orbits it comes after the one at the orbit's `transit_time`. A secondary
  // eclipse has the number of the primary before it.
  number: Int,
  // From first contact to last.
  time: Interval,
  // Whether any exposure overlaps it.
  is_observed: Bool,
}

// Returns a body's crossings that overlap a span of time, with none of them marked as observed.
pub fn crossings_during(body: Planet, kind: CrossingKind, span: Interval) -> List<Crossing> {
  contacts = body.contacts() else return []
  orbit = body.orbit
  first = ((span.start - orbit.transit_time - contacts.end) / orbit.period).floor().to_int()
    else panic("times are in range")
  last = ((span.end - orbit.transit_time - contacts.start) / orbit.period).ceil().to_int()
    else panic("times are in range")

  var found = List<Crossing>()
  for number in first..=last {
    conjunction = orbit.transit_time + F64(number) * orbit.period
    time = Interval { start: conjunction + contacts.start, end: conjunction + contacts.end }

    // The barest graze can round to no time at all.
    if time.start < time.end and time.overlaps(span) {
      found.push(Crossing { kind, number, time, is_observed: false })
    }
  }

  found
}

// Returns the crossings, with each one marked as observed or not.
pub fn mark_observed(crossings: [Crossing], exposures: [Interval]) -> List<Crossing> {
  claim result.size == crossings.size
  claim every at, crossing in crossings {
    identical(result[at], Crossing {
      ..crossing,
      is_observed: exposures.any(exposure => crossing.time.overlaps(exposure)),
    })
  }

  timeline = Timeline(crossings.map(crossing => crossing.time))
  var is_observed = List.filled(crossings.size, false)
  for done, exposure in exposures {
    invariant every at, crossing in crossings {
      is_observed[at] == exposures[..done].any(each => crossing.time.overlaps(each))
    }

    set_flags(edit is_observed, timeline.overlapping(exposure))
  }

  List.filled_by(crossings.size, at => Crossing { ..crossings[at], is_observed: is_observed[at] })
}

fn set_flags(edit flags: [Bool], positions: [Int]) {
  claim every at in 0..flags.size { flags[at] == ((old flags)[at] or positions.has(at)) }

  for position in positions { flags[position] = true }
}
