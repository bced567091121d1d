import math { pi }
import random { Rng }
import ./helpers { between, by_ratio, disk, even_limb, even_star, sunlike_limb }
import ./plain {
  Place, Round, area_within, brightness_at, light_under, outline_at_peak, sum_over_disk,
}

// It's at its peak at time 0, and 20 days old.
fn spot_at(latitude: F64, longitude: F64, radius: F64) -> Spot {
  Spot { life: Interval { start: -20.0, end: 40.0 }, peak_time: 0.0, latitude, longitude, radius }
}

fn total_loss(star: Star, spots: [Spot], time: F64) -> F64 {
  face = Face(star, spots, time)
  List.filled_by(spots.size, at => face.spot_loss(at)).sum()
}

test "a round spot takes its foreshortened area" {
  (latitude, longitude, radius) = (each(0.0, -35.0), each(0.0, 50.0), each(0.1, 5.0, 25.0))
  mu = latitude.to_radians().cos() * longitude.to_radians().cos()
  loss = total_loss(
    Star { ..even_star, spot_contrast: 0.3 },
    [spot_at(latitude, longitude, radius)],
    0.0,
  )
  expect loss.is_near(0.7 * radius.to_radians().sin().powi(2) * mu, 1e-10)
}

test "a spot on the far side takes nothing, and comes round again smaller" {
  spots = [spot_at(0.0, 0.0, 1.0)]
  expect total_loss(even_star, spots, 5.0) == 0.0
  expect (total_loss(even_star, spots, 10.0) / total_loss(even_star, spots, 0.0)).is_near(
    0.75,
    1e-4,
  )
}

test "a spot may cover a pole, or half the star" {
  pole_on = Star { ..even_star, rotation: Rotation { period: 10.0, inclination: 0.0, shear: 0.2 } }
  expect total_loss(pole_on, [spot_at(90.0, 0.0, 30.0)], 0.0).is_near(0.25, 1e-9)
  expect total_loss(even_star, [spot_at(0.0, 0.0, 90.0)], 0.0).is_near(1.0, 1e-8)
  expect total_loss(even_star, [spot_at(0.0, 90.0, 90.0)], 0.0).is_near(0.5, 1e-8)
}

test "a patch in two spots is darkened only once" {
  (large, small) = (spot_at(20.0, 170.0, 20.0), spot_at(25.0, -175.0, 3.0))
  alone = total_loss(even_star, [large], 5.0)
  expect alone > 0.05
  expect total_loss(even_star, [large, small, large], 5.0).is_near(alone, 1e-9)
  expect total_loss(even_star, [small, large], 5.0).is_near(alone, 1e-9)
}

test "shear stretches a spot without changing its area" {
  spots = [spot_at(40.0, 0.0, 15.0)]
  sheared = Rotation { period: 0.5, shear: 0.3 }

  // From above the pole, sliding along the latitudes can't be seen.
  from_above =
    total_loss(Star { ..even_star, rotation: Rotation { ..sheared, inclination: 0.0 } }, spots, 0.0)
  expect from_above.is_near(15.0.to_radians().sin().powi(2) * 40.0.to_radians().sin(), 1e-8)

  // From the side, it's been wound into a belt, which looks the same half a turn later.
  side = Star { ..even_star, rotation: sheared }
  half_turn = pi / sheared.rate(40.0.to_radians())
  expect (total_loss(side, spots, half_turn) / total_loss(side, spots, 0.0)).is_near(1.0, 0.1)
}

test "a spot that's wound up as far as is allowed takes what an even belt would" {
  rotation = Rotation { period: 0.02, shear: 1.0 }

  // Each point is as likely to be at one longitude as another, so its mean mu is cos(latitude) /
  // pi.
  (center, radius) = (40.0.to_radians(), 15.0.to_radians())
  var belt = 0.0
  for step in 0..10_000 {
    latitude = center + radius * ((F64(step) + 0.5) / 5000.0 - 1.0)
    half_width =
      ((radius.cos() - latitude.sin() * center.sin()) / (latitude.cos() * center.cos())).acos()
    belt += 2.0 * half_width * latitude.cos().powi(2) / (pi * pi) * radius / 5000.0
  }

  // The margin is for the ends of the spiral, which aren't spread evenly.
  expect total_loss(Star { ..even_star, rotation }, [spot_at(40.0, 0.0, 15.0)], 0.0)
    .is_near(belt, 5e-6)
}

type Tens = Int where -9 <= it <= 9
type Places = List<(Tens, Tens, Tens)> where it.size <= 4

fn spots_at(places: Places) -> List<Spot> {
  places.map(
    ((north, east, size)) => spot_at(F64(north) * 10.0, F64(east) * 20.0, F64(size + 10) * 2.5)
  )
}

fn star_with(tilt: Tens, shear: Tens) -> Star {
  rotation = Rotation { period: 10.0, inclination: F64(tilt + 9) * 10.0, shear: F64(shear) / 10.0 }
  Star { limb: sunlike_limb, rotation, spot_contrast: 0.25 }
}

test "spots take what a plain picture says" (places: Places, tilt: Tens, shear: Tens, day: Tens) {
  (star, spots, time) = (star_with(tilt, shear), spots_at(places), F64(day) * 2.5)
  left = sum_over_disk(0.0, 0.0, 1.0, 120_000, (x, y) => brightness_at(star, spots, time, x, y))

  // The margin is for the picture's coarse points.
  expect total_loss(star, spots, time).is_near(1.0 - left, 1e-3)
}

test "the light that's lost doesn't depend on which spot is charged" (
  places: Places,
  tilt: Tens,
  shear: Tens,
) {
  (star, spots) = (star_with(tilt, shear), spots_at(places))
  expect total_loss(star, spots, 1.0).is_near(total_loss(star, spots.reversed(), 1.0), 5e-7)
}

test "a sliver that sticks out from a large spot is found" {
  (star, spots) = (star_with(-7, 1), spots_at([(1, 0, 1), (0, 1, 8), (2, 1, 2)]))
  expect total_loss(star, spots, 1.0).is_near(total_loss(star, spots.reversed(), 1.0), 1e-6)
}

test "a planet inside a spot hides only the light that the spot has left" {
  contrast = each(0.0, 0.3)
  face = Face(
    Star { ..even_star, spot_contrast: contrast },
    [spot_at(0.0, 0.0, 30.0), spot_at(5.0, 5.0, 6.0)],
    0.0,
  )
  expect face.spotted_light_behind(disk(0.1, 0.15, 0.1), []).is_near(0.01 * contrast, 1e-8)

  // A small planet in front of it takes its own part of that.
  small = disk(0.12, 0.161, 0.004)
  expect face.spotted_light_behind(disk(0.1, 0.15, 0.1), [small])
    .is_near((0.01 - 0.000016) * contrast, 1e-7)
}

test "a spot that's wholly behind a planet is darkened only once" {
  face = Face(even_star, [spot_at(0.0, 0.0, 3.0)], 0.0)
  expect (face.spot_loss(0) + face.spotted_light_behind(disk(0.02, 0.0, 0.1), [])).is_near(
    0.01,
    1e-9,
  )
}

test "a spot on the far side makes no difference to a planet" {
  face = Face(even_star, [spot_at(0.0, 120.0, 29.0)], 0.0)
  expect face.spotted_light_behind(disk(0.85, 0.0, 0.1), []).is_near(0.01, 1e-9)
}

test "a planet hides what a plain picture says" (
  places: Places,
  tilt: Tens,
  shear: Tens,
  x: Tens,
  y: Tens,
  aside: Tens,
) {
  (star, spots) = (star_with(tilt, shear), spots_at(places))
  body = disk(F64(x) / 9.0, F64(y) / 9.0, 0.1)
  nearer = disk(body.x + F64(aside) / 50.0, body.y + 0.03, 0.05)
  expected = sum_over_disk(body.x, body.y, body.radius, 20_000, (at_x, at_y) => {
    if (at_x - nearer.x).hypot(at_y - nearer.y) < 0.05 {
      0.0
    } else {
      brightness_at(star, spots, 3.0, at_x, at_y)
    }
  })

  // The margin is for the picture's coarse points.
  expect Face(star, spots, 3.0).spotted_light_behind(body, [nearer]).is_near(expected, 2e-5)
}

test "a body that covers the star leaves no light, however spotted it is" (
  places: Places,
  tilt: Tens,
  shear: Tens,
) {
  (star, spots) = (star_with(tilt, shear), spots_at(places))
  hidden = Face(star, spots, 0.0).spotted_light_behind(disk(0.2, 0.1, 2.0), [])
  expect (hidden + total_loss(star, spots, 0.0)).is_near(1.0, 5e-7)
}

// A picture of 30,000 points got this wrong, since its own spirals lined up with the spots'.
test "spots that are wound around a pole take what a plain picture says" {
  (star, spots) = (star_with(-9, -8), spots_at([(3, 9, 0), (1, -5, 4), (4, -7, 7)]))
  left = sum_over_disk(0.0, 0.0, 1.0, 1_000_000, (x, y) => brightness_at(star, spots, 2.5, x, y))
  expect total_loss(star, spots, 2.5).is_near(1.0 - left, 2e-5)
}

// Returns spots and then bodies whose edges all pass close to one point, which may be close to the
// star's edge too. Most run side by side there, and leave slivers. The rest leave small corners.
fn grazing_shapes(edit rng: Rng, spots: Size, bodies: Size) -> List<Round> {
  (around, is_at_edge) = (between(edit rng, -pi, pi), rng.chance(0.2))
  ring = if is_at_edge { 1.0 - by_ratio(edit rng, 1e-5, 0.02) } else { rng.float().sqrt() }
  (x, y, z) = (ring * around.cos(), ring * around.sin(), (1.0 - ring * ring).sqrt())
  facing = if is_at_edge { around } else { between(edit rng, -pi, pi) }

  List.filled_by(spots + bodies, at => {
    // On the sky, the shape is in this direction from its edge.
    inward = if rng.chance(0.25) {
      between(edit rng, -pi, pi)
    } else {
      facing + F64(rng.below(2)) * pi
    }

    (dx, dy) = (inward.cos(), inward.sin())
    miss = by_ratio(edit rng, 1e-4, 0.02) * if rng.chance(0.5) { 1.0 } else { -1.0 }
    if at >= spots {
      radius = by_ratio(edit rng, 0.05, 3.0)
      return Round.disk(Place { x: x + radius * dx, y: y + radius * dy, z: 0.0 }, radius + miss)
    }

    // The way to the center is what's left of that direction, along the surface.
    (radius, outward) = (between(edit rng, 0.05, 1.5), dx * x + dy * y)
    along = radius.sin() / (1.0 - outward * outward).sqrt()
    up = radius.cos() - along * outward
    Round.cap(Place { x: up * x + along * dx, y: up * y + along * dy, z: up * z }, radius + miss)
  })
}

// Checks what each spot takes, and what each body hides of the light that the spots leave.
fn expect_each_patch_to_be_charged_once(inclination: F64, shapes: [Round]) {
  tilt = inclination.to_radians()
  var spots = List<Spot>(), bodies = List<Silhouette>()
  for shape in shapes {
    match shape {
      :disk(center, radius) => bodies.push(disk(center.x, center.y, radius))
      :cap(center, radius) => {
        north = center.y * tilt.sin() + center.z * tilt.cos()
        forward = center.z * tilt.sin() - center.y * tilt.cos()
        (latitude, longitude) = (north.atan2(center.x.hypot(forward)), center.x.atan2(forward))
        spots.push(spot_at(latitude.to_degrees(), longitude.to_degrees(), radius.to_degrees()))
      }
    }
  }

  face =
    Face(Star { limb: sunlike_limb, rotation: Rotation { period: 10.0, inclination } }, spots, 0.0)
  charged = List.filled_by(spots.size, at => face.spot_loss(at))
    + List.filled_by(bodies.size, at => face.spotted_light_behind(bodies[at], bodies[..at]))
  for at, light in light_under(sunlike_limb, shapes) { expect charged[at].is_near(light, 5e-7) }
}

test "each patch is charged once, however thin it is and wherever it lies" (seed: u64) {
  set_time_limit(120s)
  var rng = random.new(seed)
  (spots, bodies) = each((1, 1), (1, 2), (2, 0), (2, 1), (4, 0), (2, 3))
  inclination =
    [0.0, 90.0, between(edit rng, 0.0, 180.0), between(edit rng, 0.0, 180.0)][rng.below(4)]
  expect_each_patch_to_be_charged_once(inclination, grazing_shapes(edit rng, spots, bodies))
}

test "a body that grazes a sheared spot isn't charged for what the spot has taken" (seed: u64) {
  set_time_limit(120s)
  var rng = random.new(seed)

  // The plain outline has to keep clear of the poles, and of the middle of the far side.
  (tilt, north) = (between(edit rng, 0.0, 90.0), if rng.chance(0.5) { 1.0 } else { -1.0 })
  latitude = north * between(edit rng, 35.0 - tilt, 55.0)
  rotation = Rotation {
    period: by_ratio(edit rng, 4.0, 400.0),
    inclination: 90.0 - north * tilt,
    shear: between(edit rng, -1.0, 1.0),
  }

  star = Star { limb: even_limb, rotation }
  spot = spot_at(latitude, between(edit rng, -120.0, 120.0), 30.0)
  outline = outline_at_peak(star, spot)
  face = Face(star, [spot], 0.0)
  expect face.spot_loss(0).is_near(area_within(outline, 0.0, 0.0, 1.0) / pi, 5e-7)

  // The body just reaches the spot's edge, or just fails to cover all of it.
  (x, y) = (between(edit rng, -1.5, 1.5), between(edit rng, -1.5, 1.5))
  distances = outline.map(place => (place.x - x).hypot(place.y - y)).sorted()
  depth = by_ratio(edit rng, 1e-4, 0.02)
  for radius in [distances[0] + depth, distances[distances.size - 1] - depth] {
    body = disk(x, y, radius)
    spared =
      Face(star, [], 0.0).spotted_light_behind(body, []) - face.spotted_light_behind(body, [])
    expect spared.is_near(area_within(outline, x, y, radius) / pi, 5e-7)
  }
}
