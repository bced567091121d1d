// Random events that are fixed by the seed and the time alone.
//
// Time is cut into cells, counted from day 0, and each cell draws its events from a generator of
// its own. So looking at other times, or at none, can't change what happens in it.

import random { Rng }
import ./all_time { max_cell }
import ./interval { Interval }

// Both ends are included, and they may be equal.
pub data Range { low: F64, high: F64 }

pub fn Range.draw_evenly(self, edit rng: Rng) -> F64 { @low + (@high - @low) * rng.float() }

// Each doubling is as likely as any other.
pub fn Range.draw_by_ratio(self, edit rng: Rng) -> F64 { @low * (@high / @low).pow(rng.float()) }

// Each kind of event has its own numbers, so that turning one on doesn't change another.
pub type Stream = spots | flares

// Events that come independently, at a steady average rate.
pub data Arrivals { seed: u64, stream: Stream, per_day: F64, cell_days: F64 }

// Calls `draw` with the time of each event in a cell, in order.
pub fn Arrivals.each_in(self, cell: Int, draw: fn(F64, edit Rng)) {
  var rng = random.stream(@seed, cell * Stream.all.size + Int(@stream)), days = 0.0
  loop {
    days -= (1.0 - rng.float()).ln() / @per_day
    if not days < @cell_days { break }
    draw(time_in_cell(cell, @cell_days, days), edit rng)
  }
}

fn time_in_cell(cell: Int, cell_days: F64, days: F64) -> F64 {
  // The days come from a logarithm, which a proof can't follow.
  require 0.0 <= days < cell_days, 2e-4 <= cell_days <= 1e7, -max_cell <= cell < max_cell
  claim is_in_cell(result, cell, cell_days)

  F64(cell) * cell_days + days
}

// This leaves room for rounding.
pub spec fn is_in_cell(time: F64, cell: Int, cell_days: F64) -> Bool {
  F64(cell) * cell_days - 0.1 * cell_days <= time <= F64(cell) * cell_days + 1.1 * cell_days
}

// Whether all the other cells are clear of a span by most of a cell.
pub spec fn are_cells_around(first: Int, last: Int, cell_days: F64, start: F64, end: F64) -> Bool {
  -5e7 <= start <= 5e7
    and -5e7 <= end <= 5e7
    and -max_cell < first < max_cell
    and -max_cell < last < max_cell
    and (every cell in -max_cell..first {
      F64(cell) * cell_days + cell_days <= start - 0.9 * cell_days
    })
    and every cell in last + 1..max_cell { F64(cell) * cell_days >= end + 0.9 * cell_days }
}

// Returns the first and last cells that the span touches, and one on each side to allow for
// rounding.
pub fn Arrivals.cells_around(self, span: Interval) -> (Int, Int) {
  require 2e-4 <= @cell_days <= 1e7, -5e7 <= span.start <= 5e7, -5e7 <= span.end <= 5e7

  claim are_cells_around(result.0, result.1, @cell_days, span.start, span.end)

  (@cell_of(span.start) - 1, @cell_of(span.end) + 1)
}

fn Arrivals.cell_of(self, time: F64) -> Int {
  (time / @cell_days).floor().to_int() else panic("times are in range")
}
