// Lists the times when one body is in front of another, and which of those were observed.

part proofs/crossing

import ./all_time { in_all_time }
import ./interval { Interval }
import ./orbit { Orbit, Planet }
import ./timeline { Timeline }

pub type CrossingKind =
  // The planet at this position in the setup crosses the star.
  | transit(Int)
  // The neighbor's companion crosses the neighbor.
  | primary_eclipse
  // The neighbor crosses its companion.
  | secondary_eclipse

pub data Crossing {
  kind: CrossingKind,
  // How many orbits it comes after the one at the orbit's `transit_time`. A secondary
  // eclipse has the number of the primary before it.
  number: Int,
  // From first contact to last.
  time: Interval,
  // Whether any exposure overlaps it.
  is_observed: Bool,
}

// Every crossing that a body ever makes, with none of them marked as observed.
pub spec fn crossings_of(body: Planet, kind: CrossingKind) -> List<Crossing> {
  claim every crossing in result { not crossing.is_observed }

  contacts = body.contacts() else return []
  in_all_time(number => crossings_in(body.orbit, kind, contacts, number))
}

// Each orbit has one, at the same contacts, unless it's so brief that it rounds to no time at all.
spec fn crossings_in(
  orbit: Orbit,
  kind: CrossingKind,
  contacts: Interval,
  number: Int,
) -> List<Crossing> {
  if not Int.min_value() <= number <= Int.max_value() { return [] }

  conjunction = orbit.transit_time + F64(number) * orbit.period
  time = Interval { start: conjunction + contacts.start, end: conjunction + contacts.end }
  if time.start < time.end { [Crossing { kind, number, time, is_observed: false }] } else { [] }
}

// Returns a body's crossings that overlap a span of time, with none of them marked as observed.
pub fn crossings_during(body: Planet, kind: CrossingKind, span: Interval) -> List<Crossing> {
  claim identical(result, crossings_of(body, kind).filter(crossing => crossing.time.overlaps(span)))

  contacts = body.contacts() else return []
  orbit = body.orbit
  (first, last) = orbits_around(orbit, contacts, span)

  var found = List<Crossing>()
  for number in first..last + 1 {
    invariant identical(found, found_in(orbit, kind, contacts, span, first, number))

    conjunction = orbit.transit_time + F64(number) * orbit.period
    time = Interval { start: conjunction + contacts.start, end: conjunction + contacts.end }

    // The barest graze can round to no time at all.
    if time.start < time.end and time.overlaps(span) {
      found.push(Crossing { kind, number, time, is_observed: false })
    }
  }

  proof finds_all(orbit, kind, contacts, span, first, last)
  found
}

// Returns the numbers of the first and last orbits whose crossings may overlap the span.
fn orbits_around(orbit: Orbit, contacts: Interval, span: Interval) -> (Int, Int) {
  // The contacts and a secondary eclipse's transit time come from sines, which a proof can't
  // follow.
  require 1e-3 <= orbit.period <= 1e7
  require is_in_range(orbit.transit_time), is_in_range(contacts.start), is_in_range(contacts.end)
  require is_in_range(span.start), is_in_range(span.end)
  claim are_orbits_around(result.0, result.1, orbit, contacts, span)

  first = ((span.start - orbit.transit_time - contacts.end) / orbit.period).floor().to_int()
    else panic("times are in range")
  last = ((span.end - orbit.transit_time - contacts.start) / orbit.period).ceil().to_int()
    else panic("times are in range")
  (first, last)
}

fn is_in_range(days: F64) -> Bool { -5e7 <= days <= 5e7 }

// Returns the crossings, with each one marked as observed or not.
pub fn mark_observed(crossings: [Crossing], exposures: [Interval]) -> List<Crossing> {
  claim result.size == crossings.size
  claim every at, crossing in crossings {
    identical(result[at], Crossing {
      ..crossing,
      is_observed: exposures.any(exposure => crossing.time.overlaps(exposure)),
    })
  }

  timeline = Timeline(crossings.map(crossing => crossing.time))
  var is_observed = List.filled(crossings.size, false)
  for done, exposure in exposures {
    invariant every at, crossing in crossings {
      is_observed[at] == exposures[..done].any(each => crossing.time.overlaps(each))
    }

    set_flags(edit is_observed, timeline.overlapping(exposure))
  }

  List.filled_by(crossings.size, at => Crossing { ..crossings[at], is_observed: is_observed[at] })
}

fn set_flags(edit flags: [Bool], positions: [Int]) {
  claim every at in 0..flags.size { flags[at] == ((old flags)[at] or positions.has(at)) }

  for position in positions { flags[position] = true }
}
