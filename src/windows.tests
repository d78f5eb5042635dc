// Returns the breaches as (from, to), for plays that start this long after an arbitrary moment.
fn breaches_at(offsets: [Duration], limit: Limit) -> List<(Int, Int)> {
  starts = offsets.map(offset => Moment.epoch() + offset).sorted()
  find_breaches(starts, limit).map(breach => (Int(breach.from), Int(breach.to)))
}

test "reaching the limit is allowed, and one more play is a breach" {
  expect breaches_at([0m, 10m, 20m], 3) == []
  expect breaches_at([0m, 10m, 20m], 2) == [(0, 3)]
}

test "plays exactly three hours apart never share a window" {
  expect breaches_at([0h, 3h, 6h], 1) == []
  expect breaches_at([1us, 3h], 1) == [(0, 2)]
}

test "a window can open at any moment" { expect breaches_at([0m, 179m, 181m, 358m], 2) == [(1, 4)] }

test "a window that's part of a fuller one isn't reported again" {
  expect breaches_at([0m, 1m, 2m, 3m], 1) == [(0, 4)]
}

test "windows that overlap are separate breaches if each has a play of its own" {
  expect breaches_at([0h, 1h, 2h, 3h], 2) == [(0, 3), (1, 4)]
}

test "ties, no plays and extreme limits" {
  expect breaches_at([1h, 1h, 1h], 2) == [(0, 3)]
  expect breaches_at([], 0) == []
  expect breaches_at([0h, 5h], 0) == [(0, 1), (1, 2)]
  expect breaches_at([0h, 1h], Int.max_value()) == []
}
