part of spots

import ../all_time { other_cells_add_nothing }
import ../chance { is_in_cell, are_cells_around }

spec fn SpotActivity.is_from_cell(self, spot: Spot, cell: Int) -> Bool {
  is_in_cell(spot.life.start, cell, @lifetime / 4.0)
    and spot.life.end <= spot.life.start + 1.6 * @lifetime
}

// To a proof, this is none if the call wouldn't return.
fn SpotActivity.try_born_in(self, seed: u64, cell: Int) -> List<Spot>? { @born_in(seed, cell) }

spec fn SpotActivity.spots_in(self, seed: u64, cell: Int) -> List<Spot> {
  if -max_cell <= cell < max_cell { @try_born_in(seed, cell) else [] } else { [] }
}

spec fn SpotActivity.found(self, seed: u64, span: Interval, first: Int, end: Int) -> List<Spot> {
  range_list(first, end)
    .flat_map(cell => @spots_in(seed, cell))
    .filter(spot => spot.life.overlaps(span))
}

proof fn finds_all(activity: SpotActivity, seed: u64, span: Interval, first: Int, last: Int) {
  require 1e-3 <= activity.lifetime <= 1e7, activity.count != 0.0
  require are_cells_around(
    first,
    last,
    activity.lifetime / 4.0,
    span.start - 1.5 * activity.lifetime,
    span.end,
  )
  claim identical(
    activity.all_spots(seed).filter(spot => spot.life.overlaps(span)),
    activity.found(seed, span, first, last + 1),
  )

  prove every cell in -max_cell..max_cell {
    every spot in activity.spots_in(seed, cell) {
      first <= cell <= last or not spot.life.overlaps(span)
    }
  } by {
    is_out_of_reach(activity, spot, cell, span, first, last)
  }

  other_cells_add_nothing(
    first,
    last,
    cell => activity.spots_in(seed, cell),
    spot => spot.life.overlaps(span),
  )
}

proof fn is_out_of_reach(
  activity: SpotActivity,
  spot: Spot,
  cell: Int,
  span: Interval,
  first: Int,
  last: Int,
) {
  require 1e-3 <= activity.lifetime <= 1e7, -max_cell <= cell < max_cell
  require are_cells_around(
    first,
    last,
    activity.lifetime / 4.0,
    span.start - 1.5 * activity.lifetime,
    span.end,
  )
  require activity.is_from_cell(spot, cell)
  claim if cell < first { spot.life.end <= span.start }
  claim if cell > last { spot.life.start >= span.end }
}

proof fn ends_in_time(activity: SpotActivity, cell: Int, birth: F64, lifetime: F64) {
  require 1e-3 <= activity.lifetime <= 1e7, -max_cell <= cell < max_cell
  require is_in_cell(birth, cell, activity.lifetime / 4.0),
    0.0 <= lifetime <= 1.51 * activity.lifetime
  claim birth + lifetime <= birth + 1.6 * activity.lifetime
}
