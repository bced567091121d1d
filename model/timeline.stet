// Finds the events that overlap an exposure, without looking at all of them.

import ./interval { Interval }

// The answers are right for events in any order, and quick if they're sorted by their starts.
pub type Timeline {
  pub readonly events: List<Interval>,
  // The latest end in the run of events that each one begins.
  latest_ends: List<F64>,
  // The earliest start among the events from each one on.
  earliest_starts: List<F64>,
}
  claim @latest_ends.size == @events.size and @earliest_starts.size == @events.size
  claim every i in 0..@events.size {
    every j in i..run_end(i, @events.size) { not @events[j].end > @latest_ends[i] }
  }
  claim every i in 0..@events.size {
    every j in i..@events.size { not @events[j].start < @earliest_starts[i] }
  }

// Every second event begins a run of at least two, every fourth a run of at least four, and so on.
// So a search can skip the past in a few jumps, and still stop at an event that outlives it.
fn run_end(at: Size, count: Size) -> Size {
  claim if at < count { at < result <= count }

  min(at + max(at & -at, 1), count)
}

fn latest_end(events: [Interval], first: Size, end: Size) -> F64 {
  require end <= events.size
  claim every at in first..end { not events[at].end > result }

  var latest = -F64.infinity()
  for at in first..end {
    if events[at].end > latest { latest = events[at].end }
  }

  latest
}

pub fn Timeline.new(take events: List<Interval>) -> Timeline {
  claim identical(result.events, events)

  latest_ends = List.filled_by(events.size, at => latest_end(events, at, run_end(at, events.size)))

  var earliest_starts = List.filled(events.size, 0.0), earliest = F64.infinity()
  for at, event in reverse events {
    invariant every j in at..events.size { not events[j].start < earliest }
    invariant every i in at..events.size {
      every j in i..events.size { not events[j].start < earliest_starts[i] }
    }

    if event.start < earliest { earliest = event.start }
    earliest_starts[at] = earliest
  }

  Timeline { events, latest_ends, earliest_starts }
}

// Returns the positions of the events that overlap a time, in order.
pub fn Timeline.overlapping(self, time: Interval) -> List<Int> {
  claim every at in result { 0 <= at < @events.size }
  claim every at, event in @events { result.has(at) == event.overlaps(time) }
  claim result == range_list(0, @events.size).filter(at => @events[at].overlaps(time))

  last = @earliest_starts.partition_point(start => not start >= time.end)
  prove every i in last..@events.size { not @events[i].overlaps(time) }

  var found = List<Int>(), at = 0
  while at < last {
    invariant found == range_list(0, at).filter(each => @events[each].overlaps(time))

    if @latest_ends[at] <= time.start {
      proof none_between(@events, time, at, run_end(at, @events.size))
      at = run_end(at, @events.size)
    } else {
      if @events[at].overlaps(time) { found.push(at) }
      at += 1
    }
  }

  proof none_between(@events, time, at, @events.size)
  found
}

// Events that don't overlap the time can be skipped.
proof fn none_between(events: [Interval], time: Interval, first: Int, end: Int) {
  decreases end
  require 0 <= first <= end <= events.size
  require every at in first..end { not events[at].overlaps(time) }
  claim range_list(0, end).filter(at => events[at].overlaps(time))
    == range_list(0, first).filter(at => events[at].overlaps(time))

  if first < end { none_between(events, time, first, end - 1) }
}

pub spec fn positions_in(times: [Interval], time: Interval) -> List<Int> {
  range_list(0, times.size).filter(at => times[at].overlaps(time))
}

// Among the first `count` events, looking up the positions that overlap a time gives the events
// that do.
pub proof fn picks<T: Exact>(
  events: [T],
  when: fn(T) -> Interval,
  times: [Interval],
  time: Interval,
  count: Int,
) {
  decreases count
  require identical(times, events.map(when)), 0 <= count <= events.size
  claim identical(
    range_list(0, count).filter(at => times[at].overlaps(time)).map(at => events[at]),
    events[..count].filter(event => when(event).overlaps(time)),
  )

  if count > 0 { picks(events, when, times, time, count - 1) }
}
