// Finds the events that overlap an exposure, without looking at all of them.

import ./interval { Interval }

// The answers are right for events in any order, and quick if they're sorted by their starts.
pub type Timeline {
  pub readonly events: List<Interval>,
  // The latest end among the events up to each one.
  latest_ends: List<F64>,
  // The earliest start among the events from each one on.
  earliest_starts: List<F64>,
}
  claim @latest_ends.size == @events.size and @earliest_starts.size == @events.size
  claim every i in 0..@events.size {
    every j in 0..=i { not @events[j].end > @latest_ends[i] }
  }
  claim every i in 0..@events.size {
    every j in i..@events.size { not @events[j].start < @earliest_starts[i] }
  }

pub fn Timeline.new(take events: List<Interval>) -> Timeline {
  claim identical(result.events, events)

  var latest_ends = List<F64>(), latest = -F64.infinity()
  for at, event in events {
    invariant latest_ends.size == at and every j in 0..at { not events[j].end > latest }

    if event.end > latest { latest = event.end }
    latest_ends.push(latest)
  }

  var earliest_starts = List.filled(events.size, 0.0), earliest = F64.infinity()
  for at, event in reverse events {
    invariant every j in at..events.size { not events[j].start < earliest }
    invariant every i in at..events.size {
      every j in i..events.size { not events[j].start < earliest_starts[i] }
    }

    if event.start < earliest { earliest = event.start }
    earliest_starts[at] = earliest
  }

  Timeline { events, latest_ends, earliest_starts }
}

// Returns the positions of the events that overlap a time, in order.
pub fn Timeline.overlapping(self, time: Interval) -> List<Int> {
  claim every at in result { 0 <= at < @events.size }
  claim every at, event in @events { result.has(at) == event.overlaps(time) }
  claim result == range_list(0, @events.size).filter(at => @events[at].overlaps(time))

  first = @latest_ends.partition_point(end => end <= time.start)
  last = @earliest_starts.partition_point(start => not start >= time.end)
  prove every i in last..@events.size { not @events[i].overlaps(time) }

  var found = List<Int>()
  for at in first..last {
    invariant found == range_list(first, at).filter(each => @events[each].overlaps(time))

    if @events[at].overlaps(time) { found.push(at) }
  }

  proof only_between(@events, time, first, last, @events.size)
  found
}

// Of the first `count` events, those that overlap the time are found by looking from `first` to
// `last`.
proof fn only_between(events: [Interval], time: Interval, first: Int, last: Int, count: Int) {
  decreases count
  require 0 <= first and 0 <= count <= events.size
  require every at in 0..count { first <= at < last or not events[at].overlaps(time) }
  claim range_list(0, count).filter(at => events[at].overlaps(time))
    == range_list(first, min(last, count)).filter(at => events[at].overlaps(time))

  if count > 0 { only_between(events, time, first, last, count - 1) }
}
