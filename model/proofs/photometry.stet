part of photometry

// Among the first `count` events, looking up the positions that overlap a time gives the events
// that do.
proof fn picks<T: Exact>(
  events: [T],
  when: fn(T) -> Interval,
  times: [Interval],
  time: Interval,
  count: Int,
) {
  decreases count
  require identical(times, events.map(when)), 0 <= count <= events.size
  claim identical(
    range_list(0, count).filter(at => times[at].overlaps(time)).map(at => events[at]),
    events[..count].filter(event => when(event).overlaps(time)),
  )

  if count > 0 { picks(events, when, times, time, count - 1) }
}

// To a proof, this is none if the call wouldn't return.
fn try_shares_among(
  setup: Setup,
  events: History,
  exposure: Exposure,
  noise_seed: u64,
) -> List<Share>? {
  shares_among(setup, events, exposure, noise_seed)
}
