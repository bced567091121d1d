// Helpers and sample bodies for the tests that make and observe a whole system.

import ../starspot { Observation, System }
import ../model/face { Star }
import ../model/flares { Flare }
import ../model/helpers { even_limb, even_star }
import ../model/interval { Interval }
import ../model/neighbor { Companion, Neighbor }
import ../model/orbit { Orbit, Planet }
import ../model/rotation { Rotation }
import ../model/setup { Exposure, Setup }
import ../model/share { Cause, Share }
import ../model/spots { Spot }

pub fn exposure(start: F64, end: F64) -> Exposure { Exposure { time: Interval { start, end } } }

pub fn around(time: F64) -> Exposure { exposure(time - 0.001, time + 0.001) }

// Cuts a time into equal exposures.
pub fn in_pieces(time: Interval, count: Size) -> List<Exposure> {
  cuts = List.filled_by(count + 1, at => time.start + time.length() * F64(at) / F64(count))
  List.filled_by(count, at => exposure(cuts[at], cuts[at + 1]))
}

// Takes one exposure, without noise.
pub fn observe(setup: Setup, start: F64, end: F64) -> Observation {
  System(setup).observe([exposure(start, end)])
}

pub fn flux(setup: Setup, start: F64, end: F64) -> F64 {
  observe(setup, start, end).samples[0].flux
}

// Returns what one cause adds up to in these shares, which is 0 if it has none.
pub fn change_by(shares: [Share], cause: Cause) -> F64 {
  shares.filter(share => share.cause == cause).sum(share => share.change)
}

// It crosses the star's center on day 0, and every 4 days.
pub fn planet(radius: F64) -> Planet {
  Planet { radius, orbit: Orbit { period: 4.0, transit_time: 0.0, semi_major_axis: 10.0 } }
}

// A quarter of its light is lost to a black spot on the pole that faces us.
pub const spotted_pole = Setup {
  star: Star { ..even_star, rotation: Rotation { period: 10.0, inclination: 0.0 } },
  placed_spots: [
    Spot {
      life: Interval { start: -1e5, end: 1e5 },
      peak_time: 0.0,
      latitude: 90.0,
      longitude: 0.0,
      radius: 30.0,
    },
  ],
}

// Its spots keep a quarter of their light.
pub const gray_spotted = Star { ..even_star, spot_contrast: 0.25 }

// It hides 1% of an evenly lit star, for 0.07 days on each side of days 1, 5, 9 and so on.
pub const jupiter = Planet {
  radius: 0.1,
  orbit: Orbit { period: 4.0, transit_time: 1.0, semi_major_axis: 10.0 },
}

pub const with_jupiter = Setup { star: gray_spotted, planets: [jupiter] }

// It faces the observer on day 1, and hardly changes for weeks.
pub const steady_spot = Spot {
  life: Interval { start: -1e6, end: 1e6 },
  peak_time: 1.0,
  latitude: 0.0,
  longitude: 0.0,
  radius: 10.0,
}

pub const brief_flare = Flare {
  peak_time: 2.0,
  width: 0.001,
  amplitude: 0.5,
  latitude: 0.0,
  longitude: 0.0,
}

pub const companion = Companion {
  brightness: 0.002,
  limb: even_limb,
  body: Planet { ..jupiter, radius: 0.5 },
}

// A faint eclipsing binary, with a primary eclipse on day 1 and a secondary on day 3.
pub const binary = Neighbor { brightness: 0.04, companion }
