// Tries the rules of NOTES.md on whole systems, with everything happening at once.

import math { pi }
import ../starspot { Observation, System, Truth }
import ../model/chance { Range }
import ../model/face { Star }
import ../model/flares { Flare, FlareActivity }
import ../model/granulation { Granulation }
import ../model/helpers { sunlike_limb }
import ../model/interval { Interval }
import ../model/neighbor { Companion, Neighbor }
import ../model/orbit { Orbit, Planet }
import ../model/plain { brightness_at, sum_over_disk }
import ../model/pulsation { Pulsation }
import ../model/rotation { Rotation }
import ../model/setup { Exposure, Setup }
import ../model/share { Share }
import ../model/spots { Spot, SpotActivity }
import ./systems { observe }

// They overlap, and are born together, so only their order says which is charged.
const placed_spots: List<Spot> = [
  Spot {
    life: Interval { start: -1.5, end: 1.2 },
    peak_time: 0.5,
    latitude: -8.0,
    longitude: 90.0,
    radius: 14.0,
  },
  Spot {
    life: Interval { start: -1.5, end: 2.1 },
    peak_time: -0.5,
    latitude: -2.0,
    longitude: -80.0,
    radius: 9.0,
  },
]

// Each is in view from its start to its end.
const placed_flares: List<Flare> = [
  Flare { peak_time: 1.5, width: 0.02, amplitude: 0.05, latitude: 40.0, longitude: -70.0 },
  Flare { peak_time: -0.02, width: 0.004, amplitude: 0.02, latitude: 6.0, longitude: -5.0 },
]

// The planets cross together at day 0, and again every 3 days.
fn busy(seed: u64) -> Setup {
  inner = Orbit { period: 1.0, transit_time: 0.0, semi_major_axis: 3.0, inclination: 87.0 }
  outer = Orbit {
    period: 3.0,
    transit_time: 0.004,
    semi_major_axis: 6.2,
    inclination: 88.0,
    obliquity: 20.0,
  }

  binary = Orbit { period: 0.7, transit_time: 0.2, semi_major_axis: 4.0, eccentricity: 0.2 }
  Setup {
    seed,
    star: Star {
      limb: sunlike_limb,
      rotation: Rotation { period: 2.0, inclination: 75.0, shear: 0.2 },
      spot_contrast: 0.3,
    },
    spot_activity: SpotActivity {
      count: 5.0,
      lifetime: 1.5,
      radius: Range { low: 4.0, high: 20.0 },
      latitude: Range { low: 0.0, high: 30.0 },
    },
    placed_spots,
    flare_activity: FlareActivity {
      per_day: 4.0,
      amplitude: Range { low: 0.002, high: 0.1 },
      width: 0.01,
    },
    placed_flares,
    planets: [Planet { radius: 0.15, orbit: inner }, Planet { radius: 0.1, orbit: outer }],
    neighbor: Neighbor {
      brightness: 0.3,
      limb: sunlike_limb,
      companion: Companion {
        brightness: 0.05,
        limb: sunlike_limb,
        body: Planet { radius: 0.6, orbit: binary },
      },
    },
  }
}

fn flickering(seed: u64) -> Setup {
  Setup {
    ..busy(seed),
    granulations: [
      Granulation { amplitude: 0.005, timescale: 0.003 },
      Granulation { amplitude: 0.015, timescale: 1.0 },
    ],
    pulsations: [
      Pulsation { amplitude: 0.1, period: 0.017, peak_time: 0.3 },
      Pulsation { amplitude: 0.4, period: 0.4, peak_time: -7.0 },
    ],
  }
}

fn is_flicker(share: Share) -> Bool { share.cause is :granulation(_) | :pulsation(_) }

// An exposure's start and length, in hundredths of a day.
type Start = Int where -300 <= it <= 300
type Length = Int where 1 <= it <= 4
type Slots = List<(Start, Length)> where it.size <= 5

fn schedule_of(slots: [(Start, Length)]) -> List<Exposure> {
  slots.map(((start, length)) => Exposure {
    time: Interval { start: F64(start) / 100.0, end: F64(start + length) / 100.0 },
    noise: 1e-4,
    photon_noise: 2e-4,
  })
}

// Names a share's event by what it is, since its position depends on the schedule.
fn describe(seen: Observation, share: Share) -> Text {
  event = match share.cause {
    :spot(at) => "{seen.truth.spots[at]}"
    :flare(at) => "{seen.truth.flares[at]}"
    :crossing(at) => "{seen.truth.crossings[at]}"
    :noise | :granulation(_) | :pulsation(_) => "{share.cause}"
  }

  "{share.change} from {event}"
}

test "an exposure measures the same, to the bit, in any schedule" (
  seed: u64,
  start: Start,
  before: Slots,
  after: Slots,
) {
  set_time_limit(120s)
  system = System(busy(seed))
  alone = system.observe(schedule_of([(start, 2)]))
  among = system.observe(schedule_of(before + [(start, 2)] + after))

  expect among.samples[before.size] == alone.samples[0]
  expect among.truth.shares[before.size].map(share => describe(among, share))
    == alone.truth.shares[0].map(share => describe(alone, share))
}

test "the flicker is the same in any schedule and with any noise, and changes nothing else" (
  seed: u64,
  noise_seed: u64,
  start: Start,
  other: Start,
) {
  set_time_limit(120s)
  system = System(flickering(seed))
  schedule = schedule_of([(other, 1), (start, 1)])
  among = system.observe(schedule).truth
  alone = system.observe(schedule[1..], noise_seed).truth
  expect alone.shares[0].count(is_flicker) == 4
  expect alone.shares[0].filter(is_flicker) == among.shares[1].filter(is_flicker)

  shares = among.shares.map(each => each.filter(share => not is_flicker(share)))
  expect Truth { ..among, shares } == System(busy(seed)).observe(schedule).truth
}

test "photon noise follows the flux that there is without noise, and changes nothing else" (
  seed: u64,
  noise_seed: u64,
  start: Start,
) {
  set_time_limit(120s)
  time = Interval { start: F64(start) / 100.0, end: F64(start + 1) / 100.0 }
  system = System(busy(seed))
  quiet = system.observe([Exposure { time }])
  noisy = system.observe([Exposure { time, noise: 0.002, photon_noise: 0.003 }], noise_seed)

  shares = noisy.truth.shares.map(each => each.filter(share => share.cause != :noise))
  expect Truth { ..noisy.truth, shares } == quiet.truth

  bare = System(Setup { seed, star: busy(seed).star })
  draw = bare.observe([Exposure { time, noise: 1.0 }], noise_seed).samples[0].flux - 1.0
  light = quiet.samples[0].flux
  expect noisy.samples[0].flux.is_near(light + draw * (4e-6 + 9e-6 * light).sqrt(), 1e-14)
}

// Generated exposures seldom land on an event's first or last moments, where it's easiest to lose.
test "the first and last moments of every event look the same alone as in a long schedule" {
  system = System(busy(each(1, 2)))
  whole = system.observe(schedule_of([(-300, 1), (300, 4)])).truth
  expect placed_spots.all(spot => whole.spots.has(spot))
  expect placed_flares.all(flare => whole.flares.has(flare))

  events = whole.spots.map(spot => spot.life)
    + whole.flares.map(flare => flare.time())
    + whole.crossings.map(crossing => crossing.time)
  schedule = events
    .flat_map(event => [event.start, event.end - 1e-4])
    .map(start => Exposure { time: Interval { start, end: start + 1e-4 } })
  among = system.observe(schedule)

  for at, exposure in schedule {
    alone = system.observe([exposure])
    expect alone.truth.spots == among.truth.spots.filter(spot => is_spanned(spot.life, [exposure]))
    expect alone.truth.flares
      == among.truth.flares.filter(flare => is_spanned(flare.time(), [exposure]))
    expect alone.truth.crossings
      == among.truth.crossings.filter(crossing => is_spanned(crossing.time, [exposure]))
    expect alone.samples[0] == among.samples[at]
  }
}

test "every schedule sees a part of the same history" (seed: u64, first: Start, others: Slots) {
  set_time_limit(120s)
  system = System(busy(seed))
  schedule = schedule_of(others + [(first, 1)])
  truth = system.observe(schedule).truth
  whole = system.observe(schedule_of([(-300, 1), (300, 4)])).truth

  expect truth.spots == whole.spots.filter(spot => is_spanned(spot.life, schedule))
  expect truth.flares == whole.flares.filter(flare => is_spanned(flare.time(), schedule))
  expect truth.crossings.map(each => (each.kind, each.number, each.time))
    == whole.crossings
      .filter(each => is_spanned(each.time, schedule))
      .map(each => (each.kind, each.number, each.time))
}

// Whether an event is neither before all of the exposures nor after them.
fn is_spanned(event: Interval, schedule: [Exposure]) -> Bool {
  schedule.any(exposure => exposure.time.start < event.end)
    and schedule.any(exposure => event.start < exposure.time.end)
}

test "only an event that overlaps an exposure is blamed, and only flares brighten it" (
  seed: u64,
  first: Start,
  others: Slots,
) {
  set_time_limit(120s)
  schedule = schedule_of(others + [(first, 1)])
  truth = System(busy(seed)).observe(schedule).truth
  for sample, exposure in schedule {
    for share in truth.shares[sample] {
      expect match share.cause {
        :spot(at) => share.change < 0.0 and truth.spots[at].life.overlaps(exposure.time)
        :flare(at) => share.change > 0.0 and truth.flares[at].time().overlaps(exposure.time)
        :crossing(at) => share.change < 0.0
          and truth.crossings[at].is_observed
          and truth.crossings[at].time.overlaps(exposure.time)
        :noise => true
        :granulation(_) | :pulsation(_) => false
      }
    }
  }
}

test "planets and flares don't change the spots" (seed: u64) {
  schedule = schedule_of([(-290, 1), (290, 1)])
  bare = Setup {
    ..busy(seed),
    flare_activity: FlareActivity {},
    placed_flares: [],
    planets: [],
    neighbor: Neighbor {},
  }

  expect System(bare).observe(schedule).truth.spots
    == System(busy(seed)).observe(schedule).truth.spots
}

test "a random flare erupts from the center of a spot that's alive, whether placed or random" {
  setup = busy(each(1, 2, 3))
  truth = System(setup).observe(schedule_of([(-300, 1), (300, 4)])).truth

  // The placed spots see to it that there's always a spot in this time.
  flares =
    truth.flares.filter(flare => -1.5 < flare.peak_time < 2.1 and not placed_flares.has(flare))
  sites = flares.filter_map(flare => truth.spots.find_where(spot => {
    turns_a_day = (1.0 - 0.2 * spot.latitude.to_radians().sin().powi(2)) / 2.0
    longitude = spot.longitude + 360.0 * turns_a_day * (flare.peak_time - spot.peak_time)
    spot.life.has(flare.peak_time)
      and flare.latitude == spot.latitude
      and (flare.longitude - longitude).to_radians().cos() > 1.0 - 1e-12
  }))

  expect sites.size == flares.size
  expect 0 < sites.count(at => placed_spots.has(truth.spots[at])) < sites.size
}

test "changing the spots keeps the flares' times and amplitudes" (seed: u64) {
  schedule = schedule_of([(-290, 1), (290, 1)])
  spotless = Setup { ..busy(seed), spot_activity: SpotActivity {}, placed_spots: [] }
  [with_spots, without] = [busy(seed), spotless].map(setup => {
    System(setup).observe(schedule).truth.flares.map(flare => (flare.time(), flare.amplitude))
  }) else panic("there are two")

  expect with_spots == without
}

test "flares don't keep time with the births of spots" {
  // At these rates, they'd come at the same times if they were drawn from the same numbers.
  spot_activity = SpotActivity { ..busy(1).spot_activity, count: 16.0, lifetime: 4.0 }
  truth =
    System(Setup { ..busy(1), spot_activity }).observe(schedule_of([(-290, 1), (290, 1)])).truth
  expect not truth.flares.any(flare => truth.spots.any(spot => spot.life.start == flare.peak_time))
}

// Whether a planet on a circular orbit is in front of a point of the sky.
fn is_in_front(planet: Planet, time: F64, x: F64, y: F64) -> Bool {
  orbit = planet.orbit
  angle = 2.0 * pi * (time - orbit.transit_time) / orbit.period
  turn = orbit.obliquity.to_radians()
  along = x * turn.cos() + y * turn.sin() - orbit.semi_major_axis * angle.sin()
  aside = y * turn.cos()
    - x * turn.sin()
    + orbit.semi_major_axis * angle.cos() * orbit.inclination.to_radians().cos()
  angle.cos() > 0.0 and along.hypot(aside) < planet.radius
}

test "samples are what a plain picture shows, with the truth's spots on it" {
  setup = Setup {
    ..busy(each(1, 2, 3)),
    flare_activity: FlareActivity {},
    placed_flares: [],
    neighbor: Neighbor { brightness: 0.3 },
  }

  // The planets enter, cross together, and are both behind the star.
  start = each(-0.07, -0.01, 0.0, 3.02, 1.49)
  seen = observe(setup, start, start + 0.02)

  var light = 0.0
  for step in 0..16 {
    time = start + 0.02 * (F64(step) + 0.5) / 16.0
    light += sum_over_disk(0.0, 0.0, 1.0, 20_000, (x, y) => {
      is_hidden = setup.planets.any(planet => is_in_front(planet, time, x, y))
      if is_hidden {
        0.0
      } else {
        brightness_at(setup.star, seen.truth.spots, time, x, y) / 16.0
      }
    })
  }

  // The margin is for the picture's coarse points.
  expect seen.samples[0].flux.is_near((light + 0.3) / 1.3, 1e-4)
}

test "a flickering star's samples are what a plain picture shows, times its flicker" {
  setup = Setup {
    ..flickering(1),
    flare_activity: FlareActivity {},
    placed_flares: [],
    neighbor: Neighbor { brightness: 0.3 },
  }

  start = each(-0.07, 0.0, 1.49)
  seen = observe(setup, start, start + 0.02)

  // The granulations are random, so they're read from a star that has nothing else.
  bare = System(Setup { seed: 1, star: setup.star, granulations: setup.granulations })
  var light = 0.0
  for step in 0..100 {
    part = Interval { start: start + 0.0002 * F64(step), end: start + 0.0002 * F64(step + 1) }
    time = part.middle()
    scale = bare.observe([Exposure { time: part }]).samples[0].flux + setup.pulsations.sum(
      wave => wave.amplitude * (2.0 * pi * (time - wave.peak_time) / wave.period).cos()
    )
    light += scale / 100.0 * sum_over_disk(0.0, 0.0, 1.0, 10_000, (x, y) => {
      if setup.planets.any(planet => is_in_front(planet, time, x, y)) { return 0.0 }
      brightness_at(setup.star, seen.truth.spots, time, x, y)
    })
  }

  // The margin is for the picture's coarse points.
  expect seen.samples[0].flux.is_near((light + 0.3) / 1.3, 2e-4)
}

test "an exposure measures the average of its parts" (seed: u64, start: Start) {
  set_time_limit(120s)
  system = System(busy(seed))
  from = F64(start) / 100.0
  parts = List.filled_by(7, at => Exposure {
    time: Interval { start: from + F64(at) * 0.003, end: from + F64(at + 1) * 0.003 },
  })

  whole = Exposure { time: Interval { start: from, end: from + 0.021 } }

  average = system.observe(parts).samples.sum(sample => sample.flux) / 7.0
  expect system.observe([whole]).samples[0].flux.is_near(average, 1e-5)
}
