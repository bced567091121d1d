// Random events that are fixed by the seed and the time alone.
//
// Time is cut into cells, counted from day 0, and each cell draws its events from a generator of
// its own. So looking at other times, or at none, can't change what happens in it.

import random { Rng }
import ./interval { Interval }

// Both ends are included, and they may be equal.
pub data Range { low: F64, high: F64 }

pub fn Range.draw_evenly(self, edit rng: Rng) -> F64 { @low + (@high - @low) * rng.float() }

// Each doubling is as likely as any other.
pub fn Range.draw_by_ratio(self, edit rng: Rng) -> F64 { @low * (@high / @low).pow(rng.float()) }

// Each kind of event has its own numbers, so that turning one on doesn't change another.
pub type Stream = spots | flares

// Events that come independently, at a steady average rate.
pub data Arrivals { seed: u64, stream: Stream, per_day: F64, cell_days: F64 }

// Calls `draw` with the time of each event in the cells that the span touches, in order. It has to
// draw the same numbers whether or not it keeps the event, since the later ones depend on that.
pub fn Arrivals.each(self, span: Interval, draw: fn(F64, edit Rng)) {
  // The cell on each side allows for rounding at a cell's edge.
  for cell in @cell_of(span.start) - 1..=@cell_of(span.end) + 1 {
    var rng = random.stream(@seed, cell * Stream.all.size + Int(@stream)), days = 0.0
    loop {
      days -= (1.0 - rng.float()).ln() / @per_day
      if not days < @cell_days { break }
      draw(F64(cell) * @cell_days + days, edit rng)
    }
  }
}

fn Arrivals.cell_of(self, time: F64) -> Int {
  (time / @cell_days).floor().to_int() else panic("times are in range")
}
