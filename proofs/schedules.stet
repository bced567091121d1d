// Compares what two schedules see of one system.

part of starspot

import ../model/effects { noise_changes_nothing_else, without_noise }
import ../model/history { history_ignores_flicker, history_narrows }
import ../model/order { has_the_events }

// **One history.** In any time that two schedules both span, they list the same events, in the same
// order.
pub proof fn schedules_share_a_history(
  system: System,
  one: [Exposure],
  other: [Exposure],
  one_seed: u64,
  other_seed: u64,
  time: Interval,
) {
  require spans(one, time), spans(other, time)

  claim if system.observe(one, one_seed) returns a {
    if system.observe(other, other_seed) returns b { a.truth.agrees_with(b.truth, time) }
  }

  if system.observe(one, one_seed) returns a {
    if system.observe(other, other_seed) returns b {
      if span_of(one) is some(a_span) and span_of(other) is some(b_span) {
        prove a_span.start <= time.start and time.end <= a_span.end
        prove b_span.start <= time.start and time.end <= b_span.end
        truths_agree(system.setup, a.truth, a_span, b.truth, b_span, time)
      }
    }
  }
}

// **One history.** An exposure gets the same sample in any schedule, to the bit, and the same share
// from each event.
pub proof fn an_exposure_measures_the_same(
  system: System,
  one: [Exposure],
  i: Size,
  other: [Exposure],
  j: Size,
  noise_seed: u64,
) {
  require i < one.size, j < other.size, identical(one[i], other[j])

  claim if system.observe(one, noise_seed) returns a {
    if system.observe(other, noise_seed) returns b {
      identical(a.samples[i], b.samples[j])
        and identical(a.truth.effects_on(i), b.truth.effects_on(j))
    }
  }

  if system.observe(one, noise_seed) returns a {
    if system.observe(other, noise_seed) returns b {
      prove identical(a.truth.effects_on(i), b.truth.effects_on(j))
      prove every at, share in a.truth.shares[i] {
        identical(share.change, b.truth.shares[j][at].change)
      }

      same_total(a.truth.shares[i], b.truth.shares[j])
    }
  }
}

// **One history.** Whatever the schedule and the noise, an exposure gets the same share from each
// granulation and pulsation, to the bit, as it does from each event.
pub proof fn only_the_noise_differs(
  system: System,
  one: [Exposure],
  i: Size,
  one_seed: u64,
  other: [Exposure],
  j: Size,
  other_seed: u64,
) {
  require i < one.size, j < other.size, identical(one[i].time, other[j].time)

  claim if system.observe(one, one_seed) returns a {
    if system.observe(other, other_seed) returns b {
      identical(without_noise(a.truth.effects_on(i)), without_noise(b.truth.effects_on(j)))
    }
  }

  if system.observe(one, one_seed) returns a {
    if system.observe(other, other_seed) returns b {
      prove every events: History {
        if are_effects(a.truth.effects_on(i), system.setup, events, one[i], one_seed)
            and are_effects(b.truth.effects_on(j), system.setup, events, other[j], other_seed) {
          identical(without_noise(a.truth.effects_on(i)), without_noise(b.truth.effects_on(j)))
        }
      } by {
        noise_changes_nothing_else(
          system.setup,
          events,
          one[i],
          one_seed,
          a.truth.effects_on(i),
          other[j],
          other_seed,
          b.truth.effects_on(j),
        )
      }
    }
  }
}

// **Only noise.** Schedules that differ only in their noises, photon noise included, list the same
// events, and mark the same crossings as observed. The lemma above covers their shares.
pub proof fn noise_changes_no_event(
  system: System,
  one: [Exposure],
  one_seed: u64,
  other: [Exposure],
  other_seed: u64,
) {
  require one.size == other.size,
    every at, exposure in one { identical(exposure.time, other[at].time) }

  claim if system.observe(one, one_seed) returns a {
    if system.observe(other, other_seed) returns b {
      identical(a.truth.spots, b.truth.spots)
        and identical(a.truth.flares, b.truth.flares)
        and identical(a.truth.crossings, b.truth.crossings)
    }
  }

  prove identical(span_of(one), span_of(other))
}

// **Only flicker.** Systems that differ only in their flicker list the same events.
pub proof fn flicker_changes_no_event(
  one: System,
  other: System,
  schedule: [Exposure],
  noise_seed: u64,
) {
  require one.setup.differs_only_in_flicker(other.setup)

  claim if one.observe(schedule, noise_seed) returns a {
    if other.observe(schedule, noise_seed) returns b {
      identical(a.truth.spots, b.truth.spots)
        and identical(a.truth.flares, b.truth.flares)
        and identical(a.truth.crossings, b.truth.crossings)
    }
  }

  history_ignores_flicker(one.setup, other.setup)
}

proof fn same_total(a: [Share], b: [Share]) {
  require a.size == b.size, every at, share in a { identical(share.change, b[at].change) }
  claim identical(a.sum(share => share.change), b.sum(share => share.change))
}

spec fn spans(schedule: [Exposure], time: Interval) -> Bool {
  schedule.any(exposure => exposure.time.start <= time.start)
    and schedule.any(exposure => time.end <= exposure.time.end)
}

spec fn Truth.agrees_with(self, other: Truth, time: Interval) -> Bool {
  identical(
    @spots.filter(spot => spot.life.overlaps(time)),
    other.spots.filter(spot => spot.life.overlaps(time)),
  )
    and identical(
      @flares.filter(flare => flare.time().overlaps(time)),
      other.flares.filter(flare => flare.time().overlaps(time)),
    )
    and identical(
      @unmarked_crossings().filter(crossing => crossing.time.overlaps(time)),
      other.unmarked_crossings().filter(crossing => crossing.time.overlaps(time)),
    )
}

proof fn truths_agree(
  setup: Setup,
  a: Truth,
  a_span: Interval,
  b: Truth,
  b_span: Interval,
  time: Interval,
) {
  require a.is_during(setup, a_span), a_span.start <= time.start, time.end <= a_span.end
  require b.is_during(setup, b_span), b_span.start <= time.start, time.end <= b_span.end
  claim a.agrees_with(b, time)

  history_narrows(setup, time, a_span)
  history_narrows(setup, time, b_span)
}

spec fn holds_all(span: Interval, schedule: [Exposure]) -> Bool {
  schedule.all(exposure => span.start <= exposure.time.start and exposure.time.end <= span.end)
}

proof fn are_marked(
  setup: Setup,
  schedule: [Exposure],
  span: Interval,
  history: History,
  marked: [Crossing],
) {
  require history.is_during(setup, span),
    holds_all(span, schedule),
    marked.size == history.crossings.size
  require every at, crossing in history.crossings {
    identical(marked[at], Crossing {
      ..crossing,
      is_observed: schedule.any(exposure => crossing.time.overlaps(exposure.time)),
    })
  }

  claim identical(
    marked.map(crossing => Crossing { ..crossing, is_observed: false }),
    history.crossings,
  )
  claim every crossing in all_crossings(setup) {
    if schedule.any(
      exposure => exposure.time.start < crossing.time.end
        and crossing.time.start < exposure.time.end
    ) {
      any listed in marked {
        identical(listed, Crossing { ..crossing, is_observed: true })
      }
    }
  }

  has_the_events(all_crossings(setup), time_of, span)
}

// An exposure's part of a longer history is the history of its own time.
proof fn each_is_on_its_own(
  setup: Setup,
  schedule: [Exposure],
  noise_seed: u64,
  span: Interval,
  history: History,
  shares: [List<Share>],
) {
  require history.is_during(setup, span), holds_all(span, schedule), shares.size == schedule.size
  require every at, exposure in schedule {
    any events: History {
      events.is_part_of(history, exposure.time)
        and are_effects(
          by_event(shares[at], history.spots, history.flares, history.crossings),
          setup,
          events,
          exposure,
          noise_seed,
        )
    }
  }

  claim every at, exposure in schedule {
    any events: History {
      events.is_during(setup, exposure.time)
        and are_effects(
          by_event(shares[at], history.spots, history.flares, history.crossings),
          setup,
          events,
          exposure,
          noise_seed,
        )
    }
  } by {
    history_narrows(setup, exposure.time, span)
  }
}
