// Why following each name once, in order, gives what the rows say and leaves no circle.
part of aliases

spec fn reaches(row: Row, to: Text, by_name: Map<Text, List<Row>>, ends: Map<Text, Ends>) -> Bool {
  if leads_on(row, by_name) {
    ends.get(row.counts_as.key) is some(found) and names.has_key(found.value, to)
  } else {
    row.counts_as.key == to
  }
}

spec fn are_ends_of(
  found: Ends,
  own: [Row],
  by_name: Map<Text, List<Row>>,
  ends: Map<Text, Ends>,
) -> Bool {
  names.are_distinct(found.value)
    and (every row in own {
      if leads_on(row, by_name) { ends.has(row.counts_as.key) }
    })
    and every to: Text {
      names.has_key(found.value, to) == any row in own { reaches(row, to, by_name, ends) }
    }
}

spec fn rank(name: Text, order: [Text]) -> Int { order.find(name) else order.size }

spec fn is_followed(
  name: Text,
  found: Ends,
  order: [Text],
  by_name: Map<Text, List<Row>>,
  ends: Map<Text, Ends>,
) -> Bool {
  by_name.get(name) is some(own) and are_ends_of(found, own, by_name, ends) and every row in own {
    if leads_on(row, by_name) { rank(row.counts_as.key, order) < rank(name, order) }
  }
}

proof fn path_goes_down(path: [Row], order: [Text], last: Int) {
  require 0 <= last < path.size
  require every row in path { rank(row.counts_as.key, order) < rank(row.name.key, order) }
  require every at in 1..path.size { path[at - 1].counts_as.key == path[at].name.key }
  claim rank(path[last].counts_as.key, order) < rank(path[0].name.key, order)

  if last > 0 { path_goes_down(path, order, last - 1) }
}

spec fn is_finished(
  ends: Map<Text, Ends>,
  rows: [Row],
  order: [Text],
  by_name: Map<Text, List<Row>>,
) -> Bool {
  (every row in rows {
    ends.has(row.name.key) and by_name.get(row.name.key) is some(own) and own.has(row)
  })
    and (every name, own in by_name {
      own.size > 0 and every row in own { rows.has(row) and row.name.key == name }
    })
    and every name, found in ends { is_followed(name, found, order, by_name, ends) }
}

proof fn rows_are_obeyed(
  aliases: Aliases,
  rows: [Row],
  order: [Text],
  by_name: Map<Text, List<Row>>,
) {
  require is_finished(aliases.ends, rows, order, by_name)
  claim aliases.obeys(rows)

  prove every name: Text {
    aliases.has_rows(name) == by_name.has(name)
      and by_name.has(name) == any row in rows { row.name.key == name }
  } by {
    if by_name.get(name) is some(own) { prove rows.has(own[0]) and own[0].name.key == name }
  }

  prove every row: Row, to: Text {
    aliases.leads_through(row, to) == reaches(row, to, by_name, aliases.ends)
  }
}

proof fn no_circle_is_left(
  aliases: Aliases,
  rows: [Row],
  order: [Text],
  by_name: Map<Text, List<Row>>,
) {
  require is_finished(aliases.ends, rows, order, by_name)
  claim every path: List<Row> { not is_circle(path, rows) } by {
    if is_circle(path, rows) {
      // Each row leads on, since its "counts as" is the name of the circle's next row.
      prove every at in 0..path.size { leads_on(path[at], by_name) } by {
        next = if at + 1 < path.size { path[at + 1] } else { path[0] }
        prove rows.has(next) and next.name.key == path[at].counts_as.key
      }

      path_goes_down(path, order, path.size - 1)
    }
  }
}
