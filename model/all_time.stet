// Lets a claim speak of everything that ever happens, which no code could list. Events come in
// numbered cells of time, such as a planet's orbits.

// Even the shortest cells reach far past the accepted times by this number.
pub const max_cell = 1_000_000_000_000

pub spec fn in_all_time<T: Exact>(events_in: fn(Int) -> List<T>) -> List<T> {
  opaque

  claim every event in result {
    any cell in -max_cell..max_cell {
      any each in events_in(cell) { identical(each, event) }
    }
  }

  range_list(-max_cell, max_cell).flat_map(events_in)
}

// To find some of the events, it's enough to look in the cells that may have them.
pub proof fn other_cells_add_nothing<T: Exact>(
  first: Int,
  last: Int,
  events_in: fn(Int) -> List<T>,
  is_wanted: fn(T) -> Bool,
) {
  require -max_cell <= first <= max_cell, -max_cell <= last < max_cell
  require every cell in -max_cell..max_cell {
    first <= cell <= last or every event in events_in(cell) { not is_wanted(event) }
  }

  claim identical(
    in_all_time(events_in).filter(is_wanted),
    range_list(first, last + 1).flat_map(events_in).filter(is_wanted),
  )

  up_to(-max_cell, max_cell, first, last, events_in, is_wanted)
}

proof fn up_to<T: Exact>(
  start: Int,
  end: Int,
  first: Int,
  last: Int,
  events_in: fn(Int) -> List<T>,
  is_wanted: fn(T) -> Bool,
) {
  decreases end - start
  require start <= first
  require every cell in start..end {
    first <= cell <= last or every event in events_in(cell) { not is_wanted(event) }
  }

  claim identical(
    range_list(start, end).flat_map(events_in).filter(is_wanted),
    range_list(first, min(last + 1, end)).flat_map(events_in).filter(is_wanted),
  )

  if start < end {
    up_to(start, end - 1, first, last, events_in, is_wanted)
    one_more_cell(start, end - 1, events_in, is_wanted)
    if not first <= end - 1 <= last { filter_none(events_in(end - 1), is_wanted) }
  }
}

proof fn one_more_cell<T: Exact>(
  first: Int,
  cell: Int,
  events_in: fn(Int) -> List<T>,
  is_wanted: fn(T) -> Bool,
) {
  require first <= cell
  claim identical(
    range_list(first, cell + 1).flat_map(events_in).filter(is_wanted),
    range_list(first, cell).flat_map(events_in).filter(is_wanted)
      + events_in(cell).filter(is_wanted),
  )
}
