// Compares what two schedules see of one system.

part of starspot

import ../model/history { history_narrows }

// **One history.** In any time that two schedules both span, they list the same events, in the same
// order.
pub proof fn schedules_share_a_history(
  system: System,
  one: [Exposure],
  other: [Exposure],
  one_seed: u64,
  other_seed: u64,
  time: Interval,
) {
  require spans(one, time), spans(other, time)

  claim if system.observe(one, one_seed) returns a {
    if system.observe(other, other_seed) returns b { a.truth.agrees_with(b.truth, time) }
  }

  if system.observe(one, one_seed) returns a {
    if system.observe(other, other_seed) returns b {
      if span_of(one) is some(a_span) and span_of(other) is some(b_span) {
        prove a_span.start <= time.start and time.end <= a_span.end
        prove b_span.start <= time.start and time.end <= b_span.end
        truths_agree(system.setup, a.truth, a_span, b.truth, b_span, time)
      }
    }
  }
}

spec fn spans(schedule: [Exposure], time: Interval) -> Bool {
  schedule.any(exposure => exposure.time.start <= time.start)
    and schedule.any(exposure => time.end <= exposure.time.end)
}

spec fn Truth.agrees_with(self, other: Truth, time: Interval) -> Bool {
  identical(
    @spots.filter(spot => spot.life.overlaps(time)),
    other.spots.filter(spot => spot.life.overlaps(time)),
  )
    and identical(
      @flares.filter(flare => flare.time().overlaps(time)),
      other.flares.filter(flare => flare.time().overlaps(time)),
    )
    and identical(
      @unmarked_crossings().filter(crossing => crossing.time.overlaps(time)),
      other.unmarked_crossings().filter(crossing => crossing.time.overlaps(time)),
    )
}

proof fn truths_agree(
  setup: Setup,
  a: Truth,
  a_span: Interval,
  b: Truth,
  b_span: Interval,
  time: Interval,
) {
  require a.is_during(setup, a_span), a_span.start <= time.start, time.end <= a_span.end
  require b.is_during(setup, b_span), b_span.start <= time.start, time.end <= b_span.end
  claim a.agrees_with(b, time)

  history_narrows(setup, time, a_span)
  history_narrows(setup, time, b_span)
}
