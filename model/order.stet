// Picks out the events of a span of time, and puts them in an order that doesn't depend on the
// span.

part proofs/order

import ./interval { Interval }

// The events that overlap a span, by their starts.
pub spec fn during<T: Exact>(events: [T], time_of: fn(T) -> Interval, span: Interval) -> List<T> {
  in_order(events.filter(event => time_of(event).overlaps(span)), time_of)
}

// Events that start together keep the order that they had.
pub spec fn in_order<T: Exact>(events: [T], time_of: fn(T) -> Interval) -> List<T> {
  decreases events.size
  claim result.size == events.size

  last = events.last() else return []
  others = in_order(events[..events.size - 1], time_of)
  others.filter(other => not time_of(last).start < time_of(other).start)
    + [last]
    + others.filter(other => time_of(last).start < time_of(other).start)
}

// Sorts the events that were found in a span.
pub fn put_in_order<T: Copy>(take found: List<T>, time_of: fn(T) -> Interval) -> List<T> {
  proved require have_starts(found, time_of)
  claim identical(result, in_order(old found, time_of))

  spec unsorted = found
  found.sort_by(event => time_of(event).start)
  proof is_a_stable_sort(unsorted, time_of)
  proof stable_sorts_agree(
    found,
    in_order(unsorted, time_of),
    unsorted,
    (a, b) => time_of(a).start < time_of(b).start,
  )
  found
}

// Putting events in order loses none, and makes none up.
pub proof fn has_the_events<T: Exact>(events: [T], time_of: fn(T) -> Interval, span: Interval) {
  claim every event in events {
    if time_of(event).overlaps(span) {
      any listed in during(events, time_of, span) { identical(listed, event) }
    }
  }

  claim every listed in during(events, time_of, span) {
    any event in events { identical(listed, event) }
  }

  found = events.filter(event => time_of(event).overlaps(span))
  is_a_stable_sort(found, time_of)
}

// A short span has the events that a long one has in that time, in the same order.
pub proof fn shorter_span_agrees<T: Exact>(
  events: [T],
  time_of: fn(T) -> Interval,
  short: Interval,
  long: Interval,
) {
  require long.start <= short.start and short.end <= long.end
  claim identical(
    during(events, time_of, long).filter(event => time_of(event).overlaps(short)),
    during(events, time_of, short),
  )

  in_long = events.filter(event => time_of(event).overlaps(long))
  order_survives_filter(in_long, time_of, event => time_of(event).overlaps(short))
  stricter_filter(
    events,
    event => time_of(event).overlaps(long),
    event => time_of(event).overlaps(short),
  )
}

// It makes no difference if the first of two lists was put in order before they were joined.
pub proof fn part_may_be_in_order<T: Exact>(first: [T], second: [T], time_of: fn(T) -> Interval) {
  decreases second.size
  require have_starts(first, time_of)
  claim identical(
    in_order(in_order(first, time_of) + second, time_of),
    in_order(first + second, time_of),
  )

  if second.is_empty() {
    is_sorted_by_start(first, time_of)
    sorted_stays(in_order(first, time_of), time_of)
  } else {
    part_may_be_in_order(first, second[..second.size - 1], time_of)
  }
}
