import math { pi }
import ./orbit { Orbit }

// It's at conjunction at time 0, and moves at one radius a day.
fn at_distance(distance: F64, radius: F64) -> Planet {
  orbit = Orbit { period: 2.0 * pi * distance, transit_time: 0.0, semi_major_axis: distance }
  Planet { radius, orbit }
}

test "a planet is shielded by just those that are nearer the observer, in the list's order" {
  planets = [at_distance(20.0, 0.2), at_distance(10.0, 0.1), at_distance(30.0, 0.3)]
  layers = layers_in(Interval { start: -0.01, end: 0.01 }, planets)
  radii = List.filled_by(3, at => nearer_than(layers, at, 0.0).map(outline => outline.radius))
  expect radii == [[0.3], [0.2, 0.3], []]
}

test "a planet behind the star neither hides it nor shields it from another" {
  front = at_distance(1e4, 0.1)
  behind = Planet {
    ..front,
    orbit: Orbit { ..front.orbit, transit_time: front.orbit.period / 2.0 },
  }

  // That's so even if it were taken for the nearer.
  layers = [Layer { planet: behind, nearness: 2.0 }, Layer { planet: front, nearness: 1.0 }]
  expect hidden_by(layers, 0, 0.0, (_, _, _) => 1.0) == 0.0
  expect hidden_by(layers, 1, 0.0, (_, _, nearer) => F64(nearer.size)) == 0.0
}
