// Finds the three-hour windows that hold too many plays, given only the times at which they start.
part proofs/windows

pub const length = 3h

// The most plays that one window may hold.
pub type Limit = Int where it >= 0, "can't be negative"

// The plays at the positions `from..to`, which are too many for the one window that holds them.
pub data Breach { from: Size, to: Size }

// A window includes the moment at which it opens, and not the one at which it closes.
pub spec fn is_inside(start: Moment, opens: Moment) -> Bool {
  0 <= start.micros() - opens.micros() < 3 * 60 * 60 * 1_000_000
}

pub spec fn is_in_order(starts: [Moment]) -> Bool {
  every j in 0..starts.size {
    every i in 0..j { starts[i] <= starts[j] }
  }
}

pub spec fn is_over_limit(starts: [Moment], opens: Moment, limit: Int) -> Bool {
  starts.count(start => is_inside(start, opens)) > limit
}

// The breach has more plays than the limit, and they're exactly those of the window that opens at
// the first of them.
pub spec fn is_real(breach: Breach, starts: [Moment], limit: Int) -> Bool {
  breach.from < breach.to <= starts.size
    and breach.to - breach.from > limit
    and every at, start in starts {
      is_inside(start, starts[breach.from]) == (breach.from <= at < breach.to)
    }
}

// The breach has every play of the window that opens at `opens`.
pub spec fn covers(breach: Breach, starts: [Moment], opens: Moment) -> Bool {
  every at, start in starts {
    if is_inside(start, opens) { breach.from <= at < breach.to }
  }
}

// No breach repeats another, or is part of one.
pub spec fn are_separate(breaches: [Breach]) -> Bool {
  every j in 0..breaches.size {
    every i in 0..j {
      breaches[i].from < breaches[j].from and breaches[i].to < breaches[j].to
    }
  }
}

// Returns the breaches in order. A window whose plays are all part of a fuller one isn't a breach
// of its own.
pub fn find_breaches(starts: [Moment], limit: Limit) -> List<Breach> {
  proved require is_in_order(starts)
  claim every breach in result { is_real(breach, starts, limit) }
  claim are_separate(result)

  // No breach is missed, at whatever moment its window opens.
  claim every opens: Moment {
    if is_over_limit(starts, opens, limit) {
      any breach in result { covers(breach, starts, opens) }
    }
  }

  // A window loses no play by sliding forward to its first one, so only those windows are tried.
  var breaches = List<Breach>(), to = 0
  for from, opens in starts {
    invariant from <= to <= starts.size
    invariant if from == 0 { to == 0 } else { window_ends_at(starts, from - 1, to) }
    invariant every breach in breaches { breach.from < from and breach.to <= to }

    previous_to = to
    while to < starts.size and starts[to] - opens < length { to += 1 }

    if to > previous_to and to - from > limit { breaches.push(Breach { from, to }) }
  }

  prove every opens: Moment {
    if is_over_limit(starts, opens, limit) {
      any breach in breaches { covers(breach, starts, opens) }
    }
  } by {
    crowded_windows_suffice(starts, limit, breaches, opens)
  }

  breaches
}

// Keeps the breaches that have at least one of the plays whose positions are marked.
pub fn keep_marked(breaches: [Breach], marks: [Bool]) -> List<Breach> {
  claim every breach in result { breaches.has(breach) and is_marked(breach, marks) }
  claim every breach in breaches {
    if is_marked(breach, marks) { result.has(breach) }
  }

  claim if are_separate(breaches) { are_separate(result) }

  // Breaches can be long and overlap, so their plays aren't searched one by one.
  var marked = List<Size>()
  for at, mark in marks {
    // `marked` has every marked position so far and no other, in order.
    invariant every i in 0..at {
      if marks[i] { marked.has(i) }
    }

    invariant every j in 0..marked.size {
      marked[j] < at and marks[marked[j]] and every i in 0..j { marked[i] < marked[j] }
    }

    if mark { marked.push(at) }
  }

  breaches.filter(breach => {
    marked.get(marked.partition_point(at => at < breach.from)) is some(first) and first < breach.to
  })
}

pub spec fn is_marked(breach: Breach, marks: [Bool]) -> Bool {
  any at, mark in marks { mark and breach.from <= at < breach.to }
}
