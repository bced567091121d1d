// Decides which of several planets is charged for a patch that they all hide.
//
// Each planet's integral looks at instants of its own. So they have to agree beforehand on which is
// nearer, or a patch could be charged to two of them, or to none. The order is settled once for
// each piece of time in which no planet passes another. proofs/layers.stet shows that exactly one
// is then charged.

part proofs/layers

import ./interval { Interval }
import ./orbit { Planet }
import ./silhouette { Silhouette }

// A planet, and a nearness that's larger toward the observer. Only `layers_in` makes these.
pub type Layer { planet: Planet, nearness: F64 }

// Settles the planets' order for a piece of time. It looks a quarter and three quarters of the way
// through, and not just once, since two planets may draw level for an instant.
pub fn layers_in(piece: Interval, planets: [Planet]) -> List<Layer> {
  claim result.size == planets.size
  claim every at, planet in planets { identical(result[at].planet, planet) }

  // **The nearest is charged.** The order goes by the mean of the true distances at those moments.
  claim every one in 0..planets.size {
    every other in 0..planets.size {
      if mean_true_nearness(planets[one], piece) > mean_true_nearness(planets[other], piece) {
        is_nearer(result, one, other) and not is_nearer(result, other, one)
      }
    }
  }

  // **The nearest is charged.** A planet that leads another at both moments is always put in front.
  claim every one in 0..planets.size {
    every other in 0..planets.size {
      if leads_twice(planets[one], planets[other], piece) {
        is_nearer(result, one, other) and not is_nearer(result, other, one)
      }
    }
  }

  proof leads_survive_the_mean(piece, planets)
  planets.map(planet => Layer { planet, nearness: nearness_in(piece, planet) })
}

fn nearness_in(piece: Interval, planet: Planet) -> F64 {
  claim identical(result, mean_true_nearness(planet, piece))

  early = planet.orbit.position(piece.start + 0.25 * piece.length())
  late = planet.orbit.position(piece.start + 0.75 * piece.length())
  (early.z + late.z) / 2.0
}

// Returns the light that one of the planets hides at an instant. `light_behind` is given its
// outline and those of the nearer planets.
pub fn hidden_by(
  layers: [Layer],
  at: Size,
  time: F64,
  light_behind: fn(F64, Silhouette, [Silhouette]) -> F64,
) -> F64 {
  require at < layers.size

  // **Nothing from behind.**
  claim if layers[at].planet.orbit.position(time).z <= 0.0 { result == 0.0 }

  // **Darkened once.** A planet in front is charged for what the nearer ones leave.
  claim if layers[at].planet.silhouette(time) is some(body) {
    identical(result, light_behind(time, body, nearer_than(layers, at, time)))
  }

  body = layers[at].planet.silhouette(time) else return 0.0
  light_behind(time, body, nearer_than(layers, at, time))
}

// Returns the outlines of the planets that are in front of both the star and one of the planets.
fn nearer_than(layers: [Layer], at: Size, time: F64) -> List<Silhouette> {
  require at < layers.size

  claim every outline in result {
    any other, layer in layers {
      is_nearer(layers, other, at) and identical(layer.planet.silhouette(time), some(outline))
    }
  }

  claim every other, layer in layers {
    if is_nearer(layers, other, at) and layer.planet.silhouette(time) is not none {
      any outline in result { identical(layer.planet.silhouette(time), some(outline)) }
    }
  }

  own = layers[at].nearness
  var nearer = List<Silhouette>()
  for other, layer in layers {
    if layer.nearness > own or (layer.nearness == own and other < at) {
      if layer.planet.silhouette(time) is some(outline) { nearer.push(outline) }
    }
  }

  nearer
}

// Of two with the same nearness, the first counts as nearer.
spec fn is_nearer(layers: [Layer], one: Int, other: Int) -> Bool {
  layers.get(one) is some(a)
    and layers.get(other) is some(b)
    and (a.nearness > b.nearness or (a.nearness == b.nearness and one < other))
}

// How far a planet is toward the observer, this part of the way through a piece of time.
spec fn true_nearness(planet: Planet, piece: Interval, part: F64) -> F64 {
  planet.orbit.position(piece.start + part * (piece.end - piece.start)).z
}

spec fn mean_true_nearness(planet: Planet, piece: Interval) -> F64 {
  (true_nearness(planet, piece, 0.25) + true_nearness(planet, piece, 0.75)) / 2.0
}

// Whether one nearness is more than another, by more than could be a tie. No accepted planet goes
// 2 million radii from its star, and up to there a mean rounds by well under a billionth of one.
spec fn leads(one: F64, other: F64) -> Bool {
  -2e6 <= one <= 2e6 and -2e6 <= other <= 2e6 and one - other >= 1e-9
}

spec fn leads_twice(one: Planet, other: Planet, piece: Interval) -> Bool {
  leads(true_nearness(one, piece, 0.25), true_nearness(other, piece, 0.25))
    and leads(true_nearness(one, piece, 0.75), true_nearness(other, piece, 0.75))
}
