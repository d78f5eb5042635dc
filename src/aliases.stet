// Follows the names list's rows of one kind, from each name to those that it counts toward.
part proofs/aliases

import graph
import ./names { Name }

pub data Row { line: Int, name: Name, counts_as: Frozen<Name> }

// This row leads back to its own name, through at least one other.
pub data Circle { row: Row }

// Where a name's rows end. Many names can share one long list.
type Ends = Frozen<List<Frozen<Name>>>

// No name whose key is longer than `max_key_size` has rows. A search for a guest that has rows
// stops there, or it would try every longer part of a credit with many guests.
pub type Aliases { ends: Map<Text, Ends>, pub readonly max_key_size: Int }
  claim every _, found in @ends { names.are_distinct(found.value) }
  claim every key, _ in @ends { key.size <= @max_key_size }

pub spec fn Aliases.has_rows(self, name: Text) -> Bool { @ends.has(name) }

pub spec fn Aliases.leads(self, from: Text, to: Text) -> Bool {
  @ends.get(from) is some(found) and names.has_key(found.value, to)
}

pub spec fn Aliases.ends_of(self, name: Text) -> [Frozen<Name>] {
  if @ends.get(name) is some(found) { found.value } else { [] }
}

// The row's "counts as" is another name, which has rows of its own.
spec fn Aliases.goes_on_from(self, row: Row) -> Bool {
  row.counts_as.key != row.name.key and @has_rows(row.counts_as.key)
}

spec fn Aliases.leads_through(self, row: Row, to: Text) -> Bool {
  if @goes_on_from(row) { @leads(row.counts_as.key, to) } else { row.counts_as.key == to }
}

// A name leads to all that its rows do, and to nothing else. With no circle, that settles it.
pub spec fn Aliases.obeys(self, rows: [Row]) -> Bool {
  (every name: Text {
    @has_rows(name) == any row in rows { row.name.key == name }
  })
    and every from: Text, to: Text {
      @leads(from, to) == any row in rows { row.name.key == from and @leads_through(row, to) }
    }
}

// Each row of the path leads to the next one's name, and the last back to the first's.
pub spec fn is_circle(path: [Row], rows: [Row]) -> Bool {
  path.size > 0
    and (every row in path { rows.has(row) and row.name.key != row.counts_as.key })
    and (every at in 1..path.size { path[at - 1].counts_as.key == path[at].name.key })
    and path[path.size - 1].counts_as.key == path[0].name.key
}

pub fn Aliases.empty() -> Aliases {
  claim result.obeys([])

  Aliases { ends: Map(), max_key_size: 0 }
}

// Each name is followed once, after those that its rows lead to, so a long chain costs no more
// than a short one for each row.
pub fn Aliases.of(rows: [Row]) -> Aliases {
  proved require every row in rows { row.counts_as.key.size > 0 }
  claim if succeeds { result.obeys(rows) }
  claim if succeeds {
    every path: List<Row> { not is_circle(path, rows) }
  }

  by_name = rows.group_by(row => row.name.key)
  links = rows.filter(row => leads_on(row, by_name))
  steps = links.map(row => (row.name.key, row.counts_as.key))
  order = match graph.dependency_order(by_name.keys(), steps) {
    :sorted(keys) => keys
    :cycle(keys) => fail Circle { row: first_row_of(keys, links) }
  }

  ends = follow_in_order(order, by_name)
  if not rows.all(row => ends.has(row.name.key)) { panic("the order has every name") }

  max_key_size = order.map(key => key.size).max() else 0
  aliases = Aliases { ends, max_key_size }
  proof rows_are_obeyed(aliases, rows, order, by_name)
  proof no_circle_is_left(aliases, rows, order, by_name)
  aliases
}

// Panics unless each name comes once, and after those that its rows lead on to.
fn follow_in_order(order: [Text], by_name: Map<Text, List<Row>>) -> Map<Text, Ends> {
  proved require every _, own in by_name {
    every row in own { row.counts_as.key.size > 0 }
  }

  claim every key: Text { result.has(key) == order.has(key) }
  claim every key, found in result { is_followed(key, found, order, by_name, result) }

  var ends = Map<Text, Ends>()
  for at, key in order {
    invariant every name: Text { ends.has(name) == order[..at].has(name) }
    invariant every name, found in ends { is_followed(name, found, order, by_name, ends) }

    if ends.has(key) { panic("the order has each name once") }
    ends[key] = gather_ends(by_name[key], by_name, ends)
  }

  ends
}

// A row whose two names match keeps that name, and isn't followed any further.
fn leads_on(row: Row, by_name: Map<Text, List<Row>>) -> Bool {
  row.counts_as.key != row.name.key and by_name.has(row.counts_as.key)
}

fn gather_ends(own: [Row], by_name: Map<Text, List<Row>>, ends: Map<Text, Ends>) -> Ends {
  proved require every row in own { row.counts_as.key.size > 0 }
  proved require every _, found in ends { names.are_distinct(found.value) }
  claim are_ends_of(result, own, by_name, ends)

  if own is [only] and leads_on(only, by_name) { return ends[only.counts_as.key] }

  var reached = List<Frozen<Name>>()
  for at, row in own {
    invariant every each in own[..at] {
      if leads_on(each, by_name) { ends.has(each.counts_as.key) }
    }

    invariant every to: Text {
      names.has_key(reached, to) == any each in own[..at] { reaches(each, to, by_name, ends) }
    }

    if leads_on(row, by_name) {
      reached.extend(ends[row.counts_as.key].value)
    } else {
      reached.push(row.counts_as)
    }
  }

  Frozen.of(names.distinct(reached))
}

// Each name of the circle has a row to the next, and the last has one to the first.
fn first_row_of(circle: [Text], rows: [Row]) -> Row {
  var next = Map<Text, Text>()
  for at, key in circle { next[key] = circle[(at + 1) % circle.size] }

  rows.first_where(row => next.get(row.name.key) == row.counts_as.key)
    else panic("a circle is made of rows")
}

// Returns each name once, in the order of the rows, and spelled as the last row to it has it.
// It's none for a name that has no rows.
pub fn Aliases.follow(self, name: Name) -> read List<Frozen<Name>>? {
  claim (result is not none) == @has_rows(name.key)
  claim if result is some(found) {
    names.are_distinct(found)
      and every to: Text { names.has_key(found, to) == @leads(name.key, to) }
  }

  (try @ends.get(name.key)).value
}
