// When and where flares erupt, and how bright they are.

part proofs/flares

import random
import vectors { Vec3 }
import ./all_time { in_all_time, max_cell }
import ./chance { Arrivals, Range }
import ./interval { Interval }
import ./patch { longitude_of }
import ./rotation { Rotation }
import ./spots { Spot }

// A bright point that turns with the surface. It lasts from one width before its peak to 40 after.
pub data Flare {
  peak_time: F64,
  // The time scale of the template of Davenport and others (2014), in days. A flare is above half
  // its height for 0.913 widths.
  width: F64,
  // The light that it adds at its peak, as a part of the star's, if it faces the observer.
  amplitude: F64,
  // In degrees, at its peak, as for a spot.
  latitude: F64,
  longitude: F64,
}

// By now it has faded to 4 millionths of its peak.
const widths_to_fade = 40.0

fn time_alight(peak_time: F64, width: F64) -> Interval {
  Interval { start: peak_time - width, end: peak_time + widths_to_fade * width }
}

pub fn Flare.time(self) -> Interval { time_alight(@peak_time, @width) }

pub fn Flare.counted_from(self, origin: F64) -> Flare {
  Flare { ..self, peak_time: @peak_time - origin }
}

// Returns its brightness some days after its peak, by the template that Davenport and others (2014)
// fitted to Kepler's flares.
pub fn Flare.brightness(self, days: F64) -> F64 {
  t = days / @width
  rise = 1.0 + t * (1.941 + t * (-0.175 + t * (-2.246 - 1.125 * t)))
  @amplitude * if t < 0.0 { rise } else { 0.689 * (-1.6 * t).exp() + 0.303 * (-0.2783 * t).exp() }
}

// Returns its place on the sky some days after its peak.
pub fn Flare.point(self, rotation: Rotation, days: F64) -> Vec3<F64> {
  latitude = @latitude.to_radians()
  rotation.tilt().parallel(latitude).point(@longitude.to_radians() + rotation.rate(latitude) * days)
}

// How flares erupt at random.
pub data FlareActivity {
  // On average, over the whole star. If it's 0, the rest is ignored.
  per_day: F64 = 0.0,
  // Flares that are twice as bright are half as common.
  amplitude: Range = Range { low: 0.0, high: 0.0 },
  // The faintest flare's `width`, in days. Widths grow as the cube root of the amplitude.
  width: F64 = 0.0,
}

fn FlareActivity.width_of(self, amplitude: F64) -> F64 {
  @width * (amplitude / @amplitude.low).cbrt()
}

// A random flare that has no site yet. Finding one takes the spots, so it waits until it's needed.
pub data Eruption { peak_time: F64, width: F64, amplitude: F64, site_seed: u64 }

// Returns the flare, given the spots that are alive at its peak.
pub fn Eruption.flare(self, spots: [Spot], rotation: Rotation) -> Flare {
  (latitude, longitude) = draw_site(@site_seed, spots, rotation, @peak_time)
  Flare { peak_time: @peak_time, width: @width, amplitude: @amplitude, latitude, longitude }
}

pub fn Eruption.time(self) -> Interval { time_alight(@peak_time, @width) }

fn FlareActivity.peaks(self, seed: u64) -> Arrivals {
  Arrivals { seed, stream: :flares, per_day: @per_day, cell_days: 1.0 }
}

fn FlareActivity.widest(self) -> F64 { @width_of(@amplitude.high) }

// Returns the eruptions that peak in a cell of time.
fn FlareActivity.peaking_in(self, seed: u64, cell: Int) -> List<Eruption> {
  require -max_cell <= cell < max_cell

  claim every eruption in result { is_from_cell(eruption, cell, @widest()) }

  inverses = Range { low: 1.0 / @amplitude.high, high: 1.0 / @amplitude.low }
  widest = @widest()

  var eruptions = List<Eruption>()
  @peaks(seed).each_in(cell, (peak_time, edit rng) => {
    amplitude = 1.0 / inverses.draw_evenly(edit rng)
    width = @width_of(amplitude)

    // A wider one could be missed by a span that it reaches. A proof can't follow a cube root.
    if not 0.0 <= width <= widest + 0.001 { panic("no flare is wider than the brightest") }
    eruptions.push(Eruption { peak_time, width, amplitude, site_seed: rng.next() })
  })

  eruptions
}

// Every random flare that the star ever has.
pub spec fn FlareActivity.all_eruptions(self, seed: u64) -> List<Eruption> {
  if @per_day == 0.0 { [] } else { in_all_time(cell => @eruptions_in(seed, cell)) }
}

// Returns the random flares that are alight at some time in the span.
pub fn FlareActivity.eruptions_during(self, seed: u64, span: Interval) -> List<Eruption> {
  require @per_day == 0.0 or 0.0 <= @widest() <= 1e4
  claim identical(result, @all_eruptions(seed).filter(eruption => eruption.time().overlaps(span)))

  if @per_day == 0.0 { return [] }

  widest = @widest()
  (first, last) = @peaks(seed)
    .cells_around(Interval { start: span.start - widths_to_fade * widest, end: span.end + widest })
  var eruptions = List<Eruption>()
  for cell in first..last + 1 {
    invariant identical(eruptions, @found(seed, span, first, cell))

    eruptions.append(@peaking_in(seed, cell).filter(eruption => eruption.time().overlaps(span)))
  }

  proof finds_all(self, seed, span, first, last)
  eruptions
}

// Returns a latitude and a longitude. A flare erupts from the center of a spot, which is chosen by
// its area. On a star that has none just then, it may be anywhere.
fn draw_site(seed: u64, spots: [Spot], rotation: Rotation, time: F64) -> (F64, F64) {
  var rng = random.new(seed)
  areas = spots.map(spot => spot.growth(time) * (1.0 - spot.radius.to_radians().cos()))
  if rng.weighted(areas) is some(at) {
    return (spots[at].latitude, longitude_of(spots[at], rotation, time).to_degrees())
  }

  ((2.0 * rng.float() - 1.0).asin().to_degrees(), 360.0 * rng.float() - 180.0)
}
