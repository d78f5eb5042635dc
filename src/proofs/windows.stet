// Why it's enough to try the windows that open at a play.
part of windows

// The window that opens at the play `first` has no play from the position `to` on.
spec fn is_closed_by(starts: [Moment], first: Int, to: Int) -> Bool {
  0 <= first < to <= starts.size and (to == starts.size or starts[to] - starts[first] >= length)
}

spec fn window_ends_at(starts: [Moment], first: Int, to: Int) -> Bool {
  is_closed_by(starts, first, to) and starts[to - 1] - starts[first] < length
}

// The play `first` is followed within three hours by at least `limit` more.
spec fn is_crowded(starts: [Moment], first: Int, limit: Int) -> Bool {
  0 <= first <= first + limit < starts.size and starts[first + limit] - starts[first] < length
}

spec fn reaches(breach: Breach, starts: [Moment], first: Int) -> Bool {
  breach.from <= first and is_closed_by(starts, first, breach.to)
}

proof fn count_is_at_most_range(starts: [Moment], opens: Moment, from: Int, to: Int) {
  require 0 <= from <= to
  require every at, start in starts {
    if is_inside(start, opens) { from <= at < to }
  }

  claim starts.count(start => is_inside(start, opens)) <= max(min(to, starts.size) - from, 0)

  if starts.size > 0 {
    count_is_at_most_range(starts[..starts.size - 1], opens, from, to)
  }
}

proof fn crowded_windows_suffice(starts: [Moment], limit: Int, breaches: [Breach], opens: Moment) {
  require is_in_order(starts), limit >= 0
  require every first in 0..starts.size {
    if is_crowded(starts, first, limit) {
      any breach in breaches { reaches(breach, starts, first) }
    }
  }

  claim if is_over_limit(starts, opens, limit) {
    any breach in breaches { covers(breach, starts, opens) }
  }

  if not is_over_limit(starts, opens, limit) { return }
  first = starts.find_where(start => is_inside(start, opens)) else return
  if not is_crowded(starts, first, limit) {
    count_is_at_most_range(starts, opens, first, first + limit)
    return
  }
}
