// When and where flares erupt, and how bright they are.

import random
import vectors { Vec3 }
import ./chance { Arrivals, Range }
import ./interval { Interval }
import ./patch { longitude_of }
import ./rotation { Rotation }
import ./spots { Spot }

// A bright point that turns with the surface. It lasts from one width before its peak to 40 after.
pub data Flare {
  peak_time: F64,
  // Its full width at half its height, in days.
  width: F64,
  // The light that it adds at its peak, as a part of the star's, if it faces the observer.
  amplitude: F64,
  // In degrees, at its peak, as for a spot.
  latitude: F64,
  longitude: F64,
}

// By now it has faded to 4 millionths of its peak.
const widths_to_fade = 40.0

pub fn Flare.time(self) -> Interval {
  Interval { start: @peak_time - @width, end: @peak_time + widths_to_fade * @width }
}

pub fn Flare.counted_from(self, origin: F64) -> Flare {
  Flare { ..self, peak_time: @peak_time - origin }
}

// Returns its brightness some days after its peak, by the template that Davenport and others (2014)
// fitted to Kepler's flares.
pub fn Flare.brightness(self, days: F64) -> F64 {
  t = days / @width
  rise = 1.0 + t * (1.941 + t * (-0.175 + t * (-2.246 - 1.125 * t)))
  @amplitude * if t < 0.0 { rise } else { 0.689 * (-1.6 * t).exp() + 0.303 * (-0.2783 * t).exp() }
}

// Returns its place on the sky some days after its peak.
pub fn Flare.point(self, rotation: Rotation, days: F64) -> Vec3<F64> {
  latitude = @latitude.to_radians()
  rotation.tilt().parallel(latitude).point(@longitude.to_radians() + rotation.rate(latitude) * days)
}

// How flares erupt at random.
pub data FlareActivity {
  // On average, over the whole star. If it's 0, the rest is ignored.
  per_day: F64 = 0.0,
  // Flares that are twice as bright are half as common.
  amplitude: Range = Range { low: 0.0, high: 0.0 },
  // Of the faintest, in days. Widths grow as the cube root of the amplitude.
  width: F64 = 0.0,
}

fn FlareActivity.width_of(self, amplitude: F64) -> F64 {
  @width * (amplitude / @amplitude.low).cbrt()
}

// Returns the random flares that are alight at some time in the span. `spots_at` gives the spots
// that are alive at a time.
pub fn FlareActivity.flares_during(
  self,
  seed: u64,
  span: Interval,
  rotation: Rotation,
  spots_at: fn(F64) -> List<Spot>,
) -> List<Flare> {
  if @per_day == 0.0 { return [] }

  peaks = Arrivals { seed, stream: :flares, per_day: @per_day, cell_days: 1.0 }
  widest = @width_of(@amplitude.high)
  inverses = Range { low: 1.0 / @amplitude.high, high: 1.0 / @amplitude.low }

  var flares = List<Flare>()
  peaks.each(
    Interval { start: span.start - widths_to_fade * widest, end: span.end + widest },
    (peak_time, edit rng) => {
      amplitude = 1.0 / inverses.draw_evenly(edit rng)
      flare = Flare {
        peak_time,
        width: @width_of(amplitude),
        amplitude,
        latitude: 0.0,
        longitude: 0.0,
      }

      // Its site has a generator of its own, so that skipping it doesn't change the later flares.
      site_seed = rng.next()
      if flare.time().overlaps(span) {
        (latitude, longitude) = draw_site(site_seed, spots_at(peak_time), rotation, peak_time)
        flares.push(Flare { ..flare, latitude, longitude })
      }
    },
  )

  flares
}

// Returns a latitude and a longitude. A flare erupts from the center of a spot, which is chosen by
// its area. On a star that has none just then, it may be anywhere.
fn draw_site(seed: u64, spots: [Spot], rotation: Rotation, time: F64) -> (F64, F64) {
  var rng = random.new(seed)
  areas = spots.map(spot => spot.growth(time) * (1.0 - spot.radius.to_radians().cos()))
  if rng.weighted(areas) is some(at) {
    return (spots[at].latitude, longitude_of(spots[at], rotation, time).to_degrees())
  }

  ((2.0 * rng.float() - 1.0).asin().to_degrees(), 360.0 * rng.float() - 180.0)
}
