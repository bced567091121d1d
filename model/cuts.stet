// Cuts an interval into parts, at given marks or in equal steps.

import ./interval { Interval }

// Cuts an interval at those of the marks that are inside it.
pub fn split_at(whole: Interval, marks: [F64]) -> List<Interval> {
  var ends = marks.filter(mark => whole.start < mark < whole.end)
  ends.sort()
  ends.dedup()
  ends.push(whole.end)
  List.filled_by(ends.size, at => Interval {
    start: if at == 0 { whole.start } else { ends[at - 1] },
    end: ends[at],
  })
}

// Cuts an interval into bands for an integral. Marks that are within `thinnest` of each other count
// as one, since a thin band costs as much as any other.
pub fn split_into_bands(whole: Interval, marks: [F64], thinnest: F64) -> List<Interval> {
  var kept = List<F64>()
  for mark in marks.sorted() {
    if (kept.last() else whole.start) + thinnest < mark < whole.end - thinnest { kept.push(mark) }
  }

  split_at(whole, kept)
}

// Visits an interval in equal steps, none of them longer than `longest`.
pub fn each_step(whole: Interval, longest: F64, visit: fn(Interval)) {
  count = max((whole.length() / longest).ceil(), 1.0).to_int() else panic("a step has no length")
  var start = whole.start
  for done in 1..=count {
    end = if done == count {
      whole.end
    } else {
      whole.start + whole.length() * F64(done) / F64(count)
    }

    visit(Interval { start, end })
    start = end
  }
}
