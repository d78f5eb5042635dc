// Follows the names list's rows of one kind, from each name to those that it counts toward.
import graph
import ./names { Name }

pub data Row { line: Int, name: Name, counts_as: Frozen<Name> }

// This row leads back to its own name, through at least one other.
pub data Circle { row: Row }

// Where a name's rows end. Many names can share one long list.
type Ends = Frozen<List<Frozen<Name>>>

pub type Aliases { ends: Map<Text, Ends> }

pub fn Aliases.empty() -> Aliases { Aliases { ends: Map() } }

// Each name is followed once, after those that its rows lead to, so a long chain costs no more
// than a short one for each row.
pub fn Aliases.of(rows: [Row]) -> Aliases {
  by_name = rows.group_by(row => row.name.key)
  links = rows.filter(row => leads_on(row, by_name))
  steps = links.map(row => (row.name.key, row.counts_as.key))
  order = match graph.dependency_order(by_name.keys(), steps) {
    :sorted(keys) => keys
    :cycle(keys) => fail Circle { row: first_row_of(keys, links) }
  }

  var ends = Map<Text, Ends>()
  for key in order {
    ends[key] = joined(by_name[key].map(row => ends_through(row, by_name, ends)))
  }

  Aliases { ends }
}

// A row whose two names match keeps that name, and isn't followed any further.
fn leads_on(row: Row, by_name: Map<Text, List<Row>>) -> Bool {
  row.counts_as.key != row.name.key and by_name.has(row.counts_as.key)
}

fn ends_through(row: Row, by_name: Map<Text, List<Row>>, ends: Map<Text, Ends>) -> Ends {
  if leads_on(row, by_name) { ends[row.counts_as.key] } else { Frozen.of([row.counts_as]) }
}

fn joined(parts: [Ends]) -> Ends {
  if parts is [only] { return only }
  Frozen.of(names.distinct(parts.flat_map(part => part.value)))
}

// Each name of the circle has a row to the next, and the last has one to the first.
fn first_row_of(circle: [Text], rows: [Row]) -> Row {
  var next = Map<Text, Text>()
  for at, key in circle { next[key] = circle[(at + 1) % circle.size] }

  rows.first_where(row => next.get(row.name.key) == row.counts_as.key)
    else panic("a circle is made of rows")
}

// Returns each name once, in the order of the rows, and spelled as the last row to it has it.
// It's none for a name that has no rows.
pub fn Aliases.follow(self, name: Name) -> read List<Frozen<Name>>? {
  (try @ends.get(name.key)).value
}
