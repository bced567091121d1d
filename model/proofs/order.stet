part of order

// Leaving events out doesn't change the order of the rest.
proof fn order_survives_filter<T: Exact>(
  events: [T],
  time_of: fn(T) -> Interval,
  is_kept: fn(T) -> Bool,
) {
  decreases events.size
  require have_starts(events, time_of)
  claim identical(
    in_order(events, time_of).filter(is_kept),
    in_order(events.filter(is_kept), time_of),
  )

  if events.last() is some(last) {
    rest = events[..events.size - 1]
    order_survives_filter(rest, time_of, is_kept)
    others = in_order(rest, time_of)
    earlier = others.filter(other => not time_of(last).start < time_of(other).start)
    later = others.filter(other => time_of(last).start < time_of(other).start)
    filter_join(earlier + [last], later, is_kept)
    if is_kept(last) {
      filters_commute(others, is_kept, other => not time_of(last).start < time_of(other).start)
      filters_commute(others, is_kept, other => time_of(last).start < time_of(other).start)
    } else {
      is_sorted_by_start(rest, time_of)
      cut_in_two(others, time_of, time_of(last).start)
      prove identical(earlier + later, others)
      filter_join(earlier, later, is_kept)
    }
  }
}

proof fn filters_commute<T: Exact>(items: [T], f: fn(T) -> Bool, g: fn(T) -> Bool) {
  claim identical(items.filter(f).filter(g), items.filter(g).filter(f))
}

proof fn stricter_filter<T: Exact>(items: [T], loose: fn(T) -> Bool, strict: fn(T) -> Bool) {
  require every item in items { loose(item) or not strict(item) }
  claim identical(items.filter(loose).filter(strict), items.filter(strict))
}

spec fn have_starts<T: Exact>(events: [T], time_of: fn(T) -> Interval) -> Bool {
  every event in events { not time_of(event).start.is_nan() }
}

// In a sorted list, those that start after a time are at the end.
proof fn cut_in_two<T: Exact>(events: [T], time_of: fn(T) -> Interval, time: F64) {
  decreases events.size
  require have_starts(events, time_of), events.sorted((a, b) => time_of(a).start < time_of(b).start)

  cut = events.count(event => not time < time_of(event).start)
  claim identical(events.filter(event => not time < time_of(event).start), events[..cut])
  claim identical(events.filter(event => time < time_of(event).start), events[cut..])
  claim every at, event in events { (at >= cut) == (time < time_of(event).start) }

  if events.last() is some(last) { cut_in_two(events[..events.size - 1], time_of, time) }
}

proof fn is_sorted_by_start<T: Exact>(events: [T], time_of: fn(T) -> Interval) {
  decreases events.size
  require have_starts(events, time_of)
  claim have_starts(in_order(events, time_of), time_of)
  claim in_order(events, time_of).sorted((a, b) => time_of(a).start < time_of(b).start)

  if events.last() is some(last) {
    rest = events[..events.size - 1]
    is_sorted_by_start(rest, time_of)
    cut_in_two(in_order(rest, time_of), time_of, time_of(last).start)
  }
}

proof fn sorted_stays<T: Exact>(events: [T], time_of: fn(T) -> Interval) {
  decreases events.size
  require events.sorted((a, b) => time_of(a).start < time_of(b).start)
  claim identical(in_order(events, time_of), events)

  if events.last() is some(last) {
    rest = events[..events.size - 1]
    sorted_stays(rest, time_of)
    filter_all(rest, other => not time_of(last).start < time_of(other).start)
  }
}

// The position that each event of `in_order` came from.
spec fn sources<T: Exact>(events: [T], time_of: fn(T) -> Interval) -> List<Int> {
  decreases events.size
  claim result.size == events.size

  last = events.last() else return []
  rest = events[..events.size - 1]
  others = sources(rest, time_of)
  cut = in_order(rest, time_of).count(other => not time_of(last).start < time_of(other).start)
  others[..cut] + [rest.size] + others[cut..]
}

proof fn is_stable<T: Exact>(events: [T], time_of: fn(T) -> Interval) {
  decreases events.size
  require have_starts(events, time_of)

  sorted = in_order(events, time_of)
  from = sources(events, time_of)
  claim is_gathered(sorted, events, from)
  claim every j in 0..sorted.size {
    every i in 0..j {
      from[i] < from[j] or time_of(sorted[i]).start < time_of(sorted[j]).start
    }
  }

  if events.last() is some(last) {
    rest = events[..events.size - 1]
    is_stable(rest, time_of)
    is_sorted_by_start(rest, time_of)
    cut_in_two(in_order(rest, time_of), time_of, time_of(last).start)
  }
}

proof fn is_a_stable_sort<T: Exact>(events: [T], time_of: fn(T) -> Interval) {
  require have_starts(events, time_of)
  claim in_order(events, time_of).sorted((a, b) => time_of(a).start < time_of(b).start)
  claim keeps_ties(in_order(events, time_of), events, (a, b) => time_of(a).start < time_of(b).start)

  is_sorted_by_start(events, time_of)
  is_stable(events, time_of)
  keeps_ties_by_indexes(
    in_order(events, time_of),
    events,
    sources(events, time_of),
    (a, b) => time_of(a).start < time_of(b).start,
  )
}
