import ./helpers { ends_of }

fn rows_of(pairs: [(Str, Str)]) -> List<Row> {
  var rows = List<Row>()
  for at, (name, counts_as) in pairs {
    rows.push(Row { line: at + 2, name: Name(name), counts_as: Frozen.of(Name(counts_as)) })
  }

  rows
}

test "rows are followed in order, and the first to reach a name spells it" {
  aliases = Aliases.of(rows_of([
    ("Puff Daddy & Faith Evans", "Puff Daddy"),
    ("puff daddy and faith evans", "Faith Evans"),
    ("Puff Daddy & Faith Evans", "DIDDY"),
    ("Puff Daddy", "Diddy"),
  ]))

  expect ends_of(aliases, "The Puff Daddy&Faith Evans") == ["Diddy", "Faith Evans"]
  expect aliases.follow(Name("Diddy")) is none
}

test "a row whose names match keeps that name, and is no circle" {
  aliases = Aliases.of(rows_of([("Macca", "wings"), ("wings", "The Wings"), ("Wings", "Paul")]))
  expect ends_of(aliases, each("Macca", "Wings")) == ["The Wings", "Paul"]
}

test "a circle is refused at its first row, and not at one that leads into it" {
  rows = rows_of([("x", "a"), ("a", "a"), ("a", "y"), ("b", "A"), ("a", "b")])
  expect Aliases.of(rows) fails Circle { row: Row { line: 5, .. } }
}

// Follows every path, and returns none if one is longer than there are rows.
fn walk(rows: [Row], from: Frozen<Name>, steps_left: Int) -> List<Frozen<Name>>? {
  own = rows.filter(row => row.name.key == from.key)
  if own.is_empty() { return [from] }
  if steps_left == 0 { return none }

  var ends = List<Frozen<Name>>()
  for row in own {
    found: List<Frozen<Name>> = if row.counts_as.key == from.key {
      [row.counts_as]
    } else {
      try walk(rows, row.counts_as, steps_left - 1)
    }

    for end in found {
      if not ends.any(other => other.key == end.key) { ends.push(end) }
    }
  }

  ends
}

const spellings: List<Text> = ["a", "A", "b", "B", "c", "C", "d", "D", "e", "E", "f", "F"]
type Pick = Int where 0 <= it < 12
type Picks = List<(Pick, Pick)> where it.size <= 24  // There are too many paths in longer lists.

// Most drawn lists have a circle, so half are turned to lead only forward.
test "any rows end where a walk of every path does" (picks: Picks, is_forward: Bool) {
  rows = rows_of(picks.map(((from, to)) => {
    (first, second) = if is_forward and from > to { (to, from) } else { (from, to) }
    (spellings[first][..], spellings[second][..])
  }))

  walks = rows.map(row => walk(rows, Frozen.of(row.name), 6))
  if walks.has(none) {
    expect Aliases.of(rows) fails Circle { .. }
    return
  }

  aliases = Aliases.of(rows)
  for at, row in rows { expect aliases.follow(row.name) == walks[at] }
}
