part of layers

spec fn hides(outline: Silhouette?, x: F64, y: F64) -> Bool {
  outline is some(body) and body.distance_to(x, y) < body.radius
}

spec fn Layer.hides(self, time: F64, x: F64, y: F64) -> Bool {
  hides(@planet.silhouette(time), x, y)
}

// Returns the nearest of the first `count` planets that hide a point, if any of them do.
spec fn nearest_hiding(layers: [Layer], count: Int, time: F64, x: F64, y: F64) -> Int? {
  require 0 <= count <= layers.size, every layer in layers { not layer.nearness.is_nan() }

  claim if result is some(at) { 0 <= at < count and layers[at].hides(time, x, y) }
  claim every other in 0..count {
    if layers[other].hides(time, x, y) { result is some(at) and not is_nearer(layers, other, at) }
  }

  if count == 0 { return none }
  (so_far, last) = (nearest_hiding(layers, count - 1, time, x, y), count - 1)
  if not layers[last].hides(time, x, y) { return so_far }
  if so_far is some(at) and is_nearer(layers, at, last) { at } else { last }
}

// **Darkened once.** If any planets hide a point, exactly one of them finds no nearer one there.
// That's so whatever their nearnesses are, so it doesn't matter how a tie is rounded.
pub proof fn one_planet_is_charged(layers: [Layer], time: F64, x: F64, y: F64) {
  require every layer in layers { not layer.nearness.is_nan() }
  require every at in 0..layers.size { nearer_than(layers, at, time) returns _ }

  claim if layers.any(layer => layer.hides(time, x, y)) {
    any at in 0..layers.size {
      layers[at].hides(time, x, y)
        and not nearer_than(layers, at, time).any(other => hides(other, x, y))
    }
  }

  claim every at in 0..layers.size {
    every earlier in 0..at {
      if layers[at].hides(time, x, y) and layers[earlier].hides(time, x, y) {
        nearer_than(layers, at, time).any(other => hides(other, x, y))
          or nearer_than(layers, earlier, time).any(other => hides(other, x, y))
      }
    }
  }

  if nearest_hiding(layers, layers.size, time, x, y) is some(at) {
    prove not nearer_than(layers, at, time).any(other => hides(other, x, y))
  }
}

proof fn leads_survive_the_mean(piece: Interval, planets: [Planet]) {
  claim every one in planets {
    every other in planets {
      if leads_twice(one, other, piece) {
        mean_true_nearness(one, piece) > mean_true_nearness(other, piece)
      }
    }
  }
}
