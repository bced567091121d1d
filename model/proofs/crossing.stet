part of crossing

import ../all_time { max_cell, other_cells_add_nothing }

// Whether the crossings of all the other orbits are clear of the span.
spec fn are_orbits_around(
  first: Int,
  last: Int,
  orbit: Orbit,
  contacts: Interval,
  span: Interval,
) -> Bool {
  -max_cell < first < max_cell
    and -max_cell < last < max_cell
    and (every number in -max_cell..first {
      orbit.transit_time + F64(number) * orbit.period + contacts.end <= span.start
    })
    and every number in last + 1..max_cell {
      orbit.transit_time + F64(number) * orbit.period + contacts.start >= span.end
    }
}

spec fn found_in(
  orbit: Orbit,
  kind: CrossingKind,
  contacts: Interval,
  span: Interval,
  first: Int,
  end: Int,
) -> List<Crossing> {
  range_list(first, end)
    .flat_map(number => crossings_in(orbit, kind, contacts, number))
    .filter(crossing => crossing.time.overlaps(span))
}

proof fn finds_all(
  orbit: Orbit,
  kind: CrossingKind,
  contacts: Interval,
  span: Interval,
  first: Int,
  last: Int,
) {
  require are_orbits_around(first, last, orbit, contacts, span)
  claim identical(
    in_all_time(number => crossings_in(orbit, kind, contacts, number))
      .filter(crossing => crossing.time.overlaps(span)),
    found_in(orbit, kind, contacts, span, first, last + 1),
  )

  other_cells_add_nothing(
    first,
    last,
    number => crossings_in(orbit, kind, contacts, number),
    crossing => crossing.time.overlaps(span),
  )
}
