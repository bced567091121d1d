// Makes light curves of a spotted, flaring star with planets, and records what caused every dip.

part proofs/schedules

import ./model/checks { Problem, check_schedule, check_setup }
import ./model/crossing { Crossing, mark_observed }
import ./model/effects { Event, are_effects, by_event }
import ./model/flares { Flare }
import ./model/history {
  History, all_crossings, all_flares, all_spots, history_during, life_of, time_of,
}
import ./model/interval { Interval }
import ./model/order { during }
import ./model/photometer { Photometer }
import ./model/possible { is_possible }
import ./model/setup { Exposure, Setup }
import ./model/share { Share }
import ./model/spots { Spot }

// A star, its planets and its whole history. Nothing changes it once it's made, so several threads
// may observe it at once.
pub type System { setup: Setup }
  // **Refused.** However a system was made, its setup is a possible one.
  claim is_possible(@setup)

// What the telescope measured in one exposure.
pub data Sample {
  // The middle of the exposure.
  time: F64,
  // The mean brightness. It's 1 for the star without spots, plus its neighbor out of eclipse.
  flux: F64,
}

// What really happened. The events are those that overlap the time from the schedule's earliest
// start to its latest end, gaps included, in order of their starts.
pub data Truth {
  spots: List<Spot>,
  // These include the flares on the far side, which aren't seen.
  flares: List<Flare>,
  crossings: List<Crossing>,
  // For each sample, a share for every cause that changed it. Its flux is 1 plus those.
  shares: List<List<Share>>,
}

// Whether it lists the events of the setup's one history that overlap the span, and no others.
spec fn Truth.is_during(self, setup: Setup, span: Interval) -> Bool {
  identical(@spots, during(all_spots(setup), life_of, span))
    and identical(@flares, during(all_flares(setup), flare => flare.time(), span))
    and identical(@unmarked_crossings(), during(all_crossings(setup), time_of, span))
}

spec fn Truth.unmarked_crossings(self) -> List<Crossing> {
  @crossings.map(crossing => Crossing { ..crossing, is_observed: false })
}

// What each event adds to a sample.
spec fn Truth.effects_on(self, sample: Int) -> List<(Event?, F64)> {
  by_event(@shares.get(sample) else [], @spots, @flares, @unmarked_crossings())
}

// The samples are in the schedule's order. They're all that a search should be shown.
pub data Observation { samples: List<Sample>, truth: Truth }

export fn System.new(setup: Setup) -> System fails Problem {
  // **Refused.** A setup is accepted just when all of it is possible, and is then kept as it is.
  claim succeeds == is_possible(setup)
  claim if succeeds { identical(result.setup, setup) }

  // **Refused.** No planet gets in whose orbit is open, has no period or runs into the star.
  claim if succeeds {
    every planet in setup.planets {
      planet.radius > 0.0
        and planet.orbit.period > 0.0
        and 0.0 <= planet.orbit.eccentricity < 1.0
        and planet.orbit.semi_major_axis * (1.0 - planet.orbit.eccentricity) > 1.0 + planet.radius
    }
  }

  // **Refused.** No star gets in that has no period, or whose spots are brighter than it is or
  // darker than black.
  claim if succeeds {
    setup.star.rotation.period > 0.0 and 0.0 <= setup.star.spot_contrast <= 1.0
  }

  check_setup(setup)
  System { setup }
}

// Takes a sample for each exposure. The exposures may be in any order, and may overlap. Another
// `noise_seed` gives other noise on the same star.
export fn System.observe(self, schedule: [Exposure], noise_seed: u64 = 0) -> Observation
    fails Problem {
  // **One history.** The schedule only chooses which stretch of the history is listed.
  claim if succeeds {
    match span_of(schedule) {
      some(span) => result.truth.is_during(@setup, span)
      none => result.truth.spots.is_empty()
        and result.truth.flares.is_empty()
        and result.truth.crossings.is_empty()
    }
  }

  // **One history.** An exposure's shares come from the events that overlap it, and nothing else in
  // the schedule changes them.
  claim if succeeds {
    every at, exposure in schedule {
      any events: History {
        events.is_during(@setup, exposure.time)
          and are_effects(result.truth.effects_on(at), @setup, events, exposure, noise_seed)
      }
    }
  }

  // **Observed.** No crossing that an exposure overlaps is left out, or called unobserved.
  claim if succeeds {
    every crossing in all_crossings(@setup) {
      if schedule.any(
        exposure => exposure.time.start < crossing.time.end
          and crossing.time.start < exposure.time.end
      ) {
        any listed in result.truth.crossings {
          identical(listed, Crossing { ..crossing, is_observed: true })
        }
      }
    }
  }

  // **Observed.** A crossing counts as observed just when an exposure overlaps it.
  claim if succeeds {
    every crossing in result.truth.crossings {
      crossing.is_observed == any exposure in schedule {
        exposure.time.start < crossing.time.end and crossing.time.start < exposure.time.end
      }
    }
  }

  // **Explained.** Each exposure has a sample, and the sample's recorded causes add up to it.
  claim if succeeds {
    result.samples.size == schedule.size
      and result.truth.shares.size == schedule.size
      and every at, sample in result.samples {
        identical(sample.flux, 1.0 + result.truth.shares[at].sum(share => share.change))
          and identical(sample.time, schedule[at].time.middle())
      }
  }

  // **Refused.** A schedule is accepted just when all of its exposures are possible.
  claim succeeds == every exposure in schedule {
    -1e7 <= exposure.time.start <= 1e7
      and -1e7 <= exposure.time.end <= 1e7
      and exposure.time.end - exposure.time.start >= 1e-9
      and 0.0 <= exposure.noise <= 1e3
      and 0.0 <= exposure.photon_noise <= 1e3
  }

  check_schedule(schedule)
  times = schedule.map(exposure => exposure.time)
  span = span_of(schedule) else return Observation {
    samples: [],
    truth: Truth { spots: [], flares: [], crossings: [], shares: [] },
  }

  history = history_during(@setup, span)
  photometer = Photometer(@setup, history)
  shares = schedule.map(exposure => photometer.shares(exposure, noise_seed))
  samples = List.filled_by(schedule.size, at => Sample {
    time: times[at].middle(),
    flux: 1.0 + shares[at].sum(share => share.change),
  })

  crossings = mark_observed(history.crossings, times)
  proof are_marked(@setup, schedule, span, history, crossings)
  proof each_is_on_its_own(@setup, schedule, noise_seed, span, history, shares)

  Observation {
    samples,
    truth: Truth { spots: history.spots, flares: history.flares, crossings, shares },
  }
}

// Returns the shortest interval that holds all of the exposures, if there are any.
fn span_of(schedule: [Exposure]) -> Interval? {
  claim (result is none) == schedule.is_empty()
  claim if result is some(span)
      and schedule.all(exposure => exposure.time.start < exposure.time.end) {
    schedule.all(exposure => span.start <= exposure.time.start and exposure.time.end <= span.end)
      and schedule.any(exposure => exposure.time.start == span.start)
      and schedule.any(exposure => exposure.time.end == span.end)
  }

  Interval {
    start: try schedule.map(exposure => exposure.time.start).min(),
    end: try schedule.map(exposure => exposure.time.end).max(),
  }
}
