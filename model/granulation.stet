// The random flicker of a boiling surface, which is an Ornstein-Uhlenbeck process.
//
// All of time is one cell, which is halved again and again. A cell knows the flicker at its two
// ends, and its integral. It draws the same for its halves, given its own, from a generator that
// only its place decides. So any time can be reached in a few dozen halvings, nothing depends on
// what else was looked at, and the parts of a time always add up to the whole. Each draw is from
// the process's exact law, so the cells leave no mark on it.

import random
import splitmix
import ./interval { Interval }
import ./ramp { Ramp }

// A Gaussian variation with mean 0. Two instants d days apart are correlated by
// exp(-d / timescale).
pub data Granulation {
  // The standard deviation at an instant, as a part of the surface's light.
  amplitude: F64,
  // In days.
  timescale: F64,
}

// Cells are measured in timescales, and have an amplitude of 1. The first is 2^38 long, which holds
// all the accepted times at the shortest timescale.
const first_length = 274_877_906_944.0

// The last cells are 1/4096 of a timescale. The flicker is smooth inside those, which takes at most
// 1/24,000 off its variance. Much shorter ones would vanish in the rounding of a long exposure.
const max_depth = 50

type Cell {
  // The first is 1, and the halves of n are 2n and 2n + 1.
  number: Int,
  depth: Size,
  start: F64,
  // The flicker at its ends.
  first: F64,
  last: F64,
  // How much more its integral is than those two would lead one to expect.
  excess: F64,
}

// Given a cell's ends, its integral is expected to be their sum times this.
fn end_weight(length: F64) -> F64 { (length / 2.0).tanh() }

fn excess_variance(length: F64) -> F64 { 2.0 * length - 4.0 * end_weight(length) }

// What all the cells of one depth share.
data Level {
  length: F64,
  end_weight: F64,
  // The flicker in the middle is expected to be these multiples of the ends' sum and of the excess.
  middle_by_ends: F64,
  middle_by_excess: F64,
  // The standard deviations of that, and of how unevenly the halves share their excess.
  middle_spread: F64,
  excess_spread: F64,
}

// Given only the ends, the middle's surprise has a variance of tanh(half). The cell's excess is
// that surprise times twice a half's end weight, plus the halves' excesses, which are independent.
fn Level.new(length: F64) -> Level {
  half = length / 2.0
  Level {
    length,
    end_weight: end_weight(length),
    middle_by_ends: 0.5 / half.cosh(),
    middle_by_excess: 2.0 * end_weight(half) * half.tanh() / excess_variance(length),
    middle_spread: (half.tanh() * 2.0 * excess_variance(half) / excess_variance(length)).sqrt(),
    excess_spread: (excess_variance(half) / 2.0).sqrt(),
  }
}

const levels: List<Level> =
  List.filled_by(max_depth + 1, depth => Level(first_length.ldexp(-depth)))

// Its ends are too far apart to be correlated.
fn first_cell(seed: u64, middle: F64) -> Cell {
  var rng = random.stream(seed, 0)
  Cell {
    number: 1,
    depth: 0,
    start: middle - first_length / 2.0,
    first: rng.normal(),
    last: rng.normal(),
    excess: rng.normal() * excess_variance(first_length).sqrt(),
  }
}

fn Cell.halves(self, seed: u64) -> (Cell, Cell) {
  (level, half) = (levels[@depth], levels[@depth + 1])
  var rng = random.stream(seed, @number)
  surprise = level.middle_by_excess * @excess + level.middle_spread * rng.normal()
  middle = level.middle_by_ends * (@first + @last) + surprise
  even_share = @excess / 2.0 - half.end_weight * surprise
  lean = level.excess_spread * rng.normal()

  early = Cell {
    ..self,
    number: 2 * @number,
    depth: @depth + 1,
    last: middle,
    excess: even_share + lean,
  }

  late = Cell {
    number: early.number + 1,
    depth: early.depth,
    start: @start + half.length,
    first: middle,
    last: @last,
    excess: even_share - lean,
  }

  (early, late)
}

fn Cell.mean(self) -> F64 {
  level = levels[@depth]
  (level.end_weight * (@first + @last) + @excess) / level.length
}

// Follows the parabola that has the cell's ends and mean, from 0 at its start to 1 at its end.
fn Cell.smoothed(self, part: F64) -> F64 {
  bulge = @mean() - (@first + @last) / 2.0
  @first + (@last - @first) * part + 6.0 * bulge * part * (1.0 - part)
}

// One of a star's granulations during one exposure. Its times are in days from the exposure's
// start.
pub type Granules {
  granulation: Granulation,
  seed: u64,
  // The cells' starts are counted from a whole number of timescales, which keeps them exact. The
  // exposure starts this many days after that.
  lead: F64,
  // The shortest that holds all of the exposure.
  cell: Cell,
}

// `position` is the granulation's place in the setup's list.
pub fn Granules.new(
  granulation: Granulation,
  star_seed: u64,
  position: Size,
  exposure: Interval,
) -> Granules {
  seed = splitmix.mix(splitmix.mix(star_seed +% splitmix.increment) +% u64(position))
  lead = exposure.start % granulation.timescale
  passed = ((exposure.start - lead) / granulation.timescale).round()
  var granules = Granules { granulation, seed, lead, cell: first_cell(seed, -passed) }

  while granules.cell.depth < max_depth {
    (early, late) = granules.cell.halves(seed)
    middle = granules.time_of(late).start
    if 0.0 < middle < exposure.length() { break }
    granules.cell = if middle <= 0.0 { late } else { early }
  }

  granules
}

fn Granules.time_of(self, cell: Cell) -> Interval {
  Interval {
    start: cell.start * @granulation.timescale - @lead,
    end: (cell.start + levels[cell.depth].length) * @granulation.timescale - @lead,
  }
}

// Returns the integral of its value times the light, which has to be within the exposure.
pub fn Granules.total(self, light: Ramp) -> F64 { @granulation.amplitude * @total_in(@cell, light) }

// Light that changes by no more than this across a cell is taken as steady. The error's standard
// deviation is then under a sixth of this, as a part of the amplitude.
const max_rise = 2e-4

fn Granules.total_in(self, cell: Cell, light: Ramp) -> F64 {
  time = @time_of(cell)
  if not time.overlaps(light.over) { return 0.0 }

  part = time.shared_with(light.over)
  if part == time and light.rise.abs() * time.length() <= max_rise * light.over.length() {
    return light.at(time.middle()) * cell.mean() * time.length()
  }

  if cell.depth < max_depth {
    (early, late) = cell.halves(@seed)
    return @total_in(early, light) + @total_in(late, light)
  }

  // Simpson's rule is exact for a parabola times a ramp.
  [(part.start, 1.0), (part.middle(), 4.0), (part.end, 1.0)].sum(((instant, weight)) => {
    weight * light.at(instant) * cell.smoothed((instant - time.start) / time.length())
  }) / 6.0 * part.length()
}
