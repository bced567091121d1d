// Where and when spots are born, and how they grow and decay.

part proofs/spots

import ./accuracy { steps_per_stage }
import ./all_time { in_all_time, max_cell }
import ./chance { Arrivals, Range }
import ./interval { Interval }

// A spot is born round. Its area grows steadily from nothing until its peak, and then shrinks
// steadily to nothing, while each of its latitudes is carried along at that latitude's own rate.
pub data Spot {
  life: Interval,
  peak_time: F64,
  // Of its center, in degrees north.
  latitude: F64,
  // Of its center at its peak, in degrees. 0 faces the observer, and it rises as the star turns.
  longitude: F64,
  // At its peak, in degrees of the star's surface, as if it were still round.
  radius: F64,
}

// Returns the spot's area, as a part of what it is at its peak.
pub fn Spot.growth(self, time: F64) -> F64 {
  if not @life.has(time) { return 0.0 }
  if time < @peak_time {
    (time - @life.start) / (@peak_time - @life.start)
  } else {
    (@life.end - time) / (@life.end - @peak_time)
  }
}

// Returns the times that begin and end its two stages, growth and decay.
pub fn Spot.stage_times(self) -> List<F64> { [@life.start, @peak_time, @life.end] }

// Returns the longest step that follows its growth closely, in a time within one stage.
pub fn Spot.step(self, time: Interval) -> F64 {
  stage = if time.start < @peak_time { @peak_time - @life.start } else { @life.end - @peak_time }

  // A peak may be so close to the start that dividing would leave no step at all.
  max(stage / steps_per_stage, F64.smallest_normal())
}

pub fn Spot.counted_from(self, origin: F64) -> Spot {
  Spot { ..self, life: @life.counted_from(origin), peak_time: @peak_time - origin }
}

// How spots appear at random.
pub data SpotActivity {
  // How many there are at a time, on average, over the whole star. If it's 0, the rest is ignored.
  count: F64 = 0.0,
  // The average, in days. Each spot lives from half as long to half as long again.
  lifetime: F64 = 0.0,
  // In degrees. Each doubling of the radius is as common as any other.
  radius: Range = Range { low: 0.0, high: 0.0 },
  // In degrees from the equator. There's a belt on each side of it.
  latitude: Range = Range { low: 0.0, high: 0.0 },
}

// As on the Sun, a spot emerges much faster than it decays.
const growing_part_of_life = 0.2

pub fn SpotActivity.lifetimes(self) -> Range {
  Range { low: 0.5 * @lifetime, high: 1.5 * @lifetime }
}

fn SpotActivity.births(self, seed: u64) -> Arrivals {
  Arrivals { seed, stream: :spots, per_day: @count / @lifetime, cell_days: @lifetime / 4.0 }
}

// Returns the random spots that are born in a cell of time.
fn SpotActivity.born_in(self, seed: u64, cell: Int) -> List<Spot> {
  require 1e-3 <= @lifetime <= 1e7, -max_cell <= cell < max_cell

  claim every spot in result { @is_from_cell(spot, cell) }

  // An even spread in the sine of the latitude is an even spread over the belt's area.
  heights = Range { low: @latitude.low.to_radians().sin(), high: @latitude.high.to_radians().sin() }

  var spots = List<Spot>()
  @births(seed).each_in(cell, (birth, edit rng) => {
    invariant every spot in spots { @is_from_cell(spot, cell) }

    lifetime = @lifetimes().draw_evenly(edit rng)
    proof ends_in_time(self, cell, birth, lifetime)
    hemisphere = if rng.float() < 0.5 { 1.0 } else { -1.0 }
    spots.push(Spot {
      life: Interval { start: birth, end: birth + lifetime },
      peak_time: birth + growing_part_of_life * lifetime,
      latitude: hemisphere * heights.draw_evenly(edit rng).asin().to_degrees(),
      longitude: 360.0 * rng.float() - 180.0,
      radius: @radius.draw_by_ratio(edit rng),
    })
  })

  spots
}

// Every random spot that the star ever has.
pub spec fn SpotActivity.all_spots(self, seed: u64) -> List<Spot> {
  if @count == 0.0 { [] } else { in_all_time(cell => @spots_in(seed, cell)) }
}

// Returns the random spots that are alive at some time in the span.
pub fn SpotActivity.spots_during(self, seed: u64, span: Interval) -> List<Spot> {
  require @count == 0.0 or 1e-3 <= @lifetime <= 1e7
  claim identical(result, @all_spots(seed).filter(spot => spot.life.overlaps(span)))

  if @count == 0.0 { return [] }

  (first, last) =
    @births(seed).cells_around(Interval { ..span, start: span.start - @lifetimes().high })
  var spots = List<Spot>()
  for cell in first..last + 1 {
    invariant identical(spots, @found(seed, span, first, cell))

    spots.append(@born_in(seed, cell).filter(spot => spot.life.overlaps(span)))
  }

  proof finds_all(self, seed, span, first, last)
  spots
}
