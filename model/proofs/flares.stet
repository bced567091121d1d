part of flares

import ../all_time { other_cells_add_nothing }
import ../chance { is_in_cell, are_cells_around }

spec fn is_from_cell(eruption: Eruption, cell: Int, widest: F64) -> Bool {
  is_in_cell(eruption.peak_time, cell, 1.0) and 0.0 <= eruption.width <= widest + 0.001
}

// To a proof, this is none if the call wouldn't return.
fn FlareActivity.try_peaking_in(self, seed: u64, cell: Int) -> List<Eruption>? {
  @peaking_in(seed, cell)
}

spec fn FlareActivity.eruptions_in(self, seed: u64, cell: Int) -> List<Eruption> {
  if -max_cell <= cell < max_cell { @try_peaking_in(seed, cell) else [] } else { [] }
}

spec fn FlareActivity.found(
  self,
  seed: u64,
  span: Interval,
  first: Int,
  end: Int,
) -> List<Eruption> {
  range_list(first, end)
    .flat_map(cell => @eruptions_in(seed, cell))
    .filter(eruption => eruption.time().overlaps(span))
}

proof fn finds_all(activity: FlareActivity, seed: u64, span: Interval, first: Int, last: Int) {
  widest = activity.widest()

  require 0.0 <= widest <= 1e4, activity.per_day != 0.0
  require are_cells_around(
    first,
    last,
    1.0,
    span.start - widths_to_fade * widest,
    span.end + widest,
  )

  claim identical(
    activity.all_eruptions(seed).filter(eruption => eruption.time().overlaps(span)),
    activity.found(seed, span, first, last + 1),
  )

  prove every cell in -max_cell..max_cell {
    every eruption in activity.eruptions_in(seed, cell) {
      first <= cell <= last or not eruption.time().overlaps(span)
    }
  } by {
    is_out_of_reach(widest, eruption, cell, span, first, last)
  }

  other_cells_add_nothing(
    first,
    last,
    cell => activity.eruptions_in(seed, cell),
    eruption => eruption.time().overlaps(span),
  )
}

proof fn is_out_of_reach(
  widest: F64,
  eruption: Eruption,
  cell: Int,
  span: Interval,
  first: Int,
  last: Int,
) {
  require 0.0 <= widest <= 1e4, -max_cell <= cell < max_cell
  require are_cells_around(
    first,
    last,
    1.0,
    span.start - widths_to_fade * widest,
    span.end + widest,
  )
  require is_from_cell(eruption, cell, widest)
  claim if cell < first { eruption.time().end <= span.start }
  claim if cell > last { eruption.time().start >= span.end }
}
