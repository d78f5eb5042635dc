// Reads the names list: CSV like a log's, whose rows say what a name counts as.
import ./aliases { Aliases, Row }
import ./names { Name }
import ./sheets { Flaw, Sheet, cell_under, column_of, find_column, split_cells }

// `shared` has the keys of the titles that are a separate album for each lead.
pub data NameList { artists: Aliases, albums: Aliases, shared: Set<Text> }

// Why the list can't be used. It has no line if it's about the whole list.
pub data Refusal { line: Int?, message: Text }

type Kind = artist | album | shared

data Listed { kind: Kind, row: Row }

// Where each column is in the header, and so in a row.
type Columns { header: List<Text>, kind: Size, name: Size, counts_as: Size }
  claim column_of(@header, "kind") == @kind and column_of(@header, "name") == @name
  claim column_of(@header, "counts as") == @counts_as

pub fn NameList.empty() -> NameList {
  NameList { artists: Aliases.empty(), albums: Aliases.empty(), shared: Set() }
}

// Unlike a log, a list is refused at its first flaw, since any row may change the verdict.
pub fn parse(contents: [u8]) -> NameList {
  claim if succeeds {
    read_rows(contents) returns listed
      and result.artists.obeys(rows_of(listed, :artist))
      and result.albums.obeys(rows_of(listed, :album))
      and (every title: Text {
        result.shared.has(title) == any row in rows_of(listed, :shared) { row.name.key == title }
      })
      and every path: List<Row> {
        not aliases.is_circle(path, rows_of(listed, :artist))
          and not aliases.is_circle(path, rows_of(listed, :album))
      }
  }

  claim if sheets.has_zero_block(contents) { fails }

  listed = read_rows(contents)
  proof sheets.zero_block_is_on_a_line(contents)
  NameList {
    artists: follow(rows_of(listed, :artist)),
    albums: follow(rows_of(listed, :album)),
    shared: Set.of(rows_of(listed, :shared).map(row => row.name.key)),
  }
}

fn rows_of(listed: [Listed], kind: Kind) -> List<Row> {
  claim every each in listed {
    if each.kind == kind { result.has(each.row) }
  }

  claim every row in result {
    any each in listed { each.kind == kind and each.row == row }
  }

  listed.filter(each => each.kind == kind).map(each => each.row)
}

fn follow(rows: [Row]) -> Aliases {
  proved require every row in rows { row.counts_as.key.size > 0 }

  Aliases.of(rows) catch circle {
    message = "the rows lead in a circle, from \"{circle.row.name.written}\" back to itself"
    fail Refusal { line: circle.row.line, message }
  }
}

fn read_rows(contents: [u8]) -> List<Listed> {
  spec written = sheets.lines_of(contents)

  // No row is skipped, changed or made up.
  claim if succeeds {
    sheets.top_of(contents) is some(top)
      and split_cells(written[top]) returns header
      and is_header(written[top], header)
      and are_rows_of(result, header, written, top + 1, written.size)
  }

  claim if succeeds {
    every each in result { each.kind is :shared or each.row.counts_as.key.size > 0 }
  }

  Sheet { lines, top } = sheets.read(contents) catch flaw {
    fail Refusal { line: none, message: flaw.message }
  }

  columns = read_header(lines[top]) catch flaw {
    fail Refusal { line: top + 1, message: flaw.message }
  }

  var listed = List<Listed>()
  for at in top + 1..lines.size {
    invariant are_rows_of(listed, columns.header, written, top + 1, at)

    if sheets.is_skipped(lines[at]) { continue }
    row = read_row(at + 1, split_cells(lines[at]), columns) catch flaw {
      fail Refusal { line: at + 1, message: flaw.message }
    }

    listed.push(row)
  }

  listed
}

fn read_header(line: [u8]) -> Columns {
  claim if succeeds {
    split_cells(line) returns cells and result.header == cells and is_header(line, cells)
  }

  header = split_cells(line)
  columns = Columns {
    header,
    kind: find_column(header, "kind"),
    name: find_column(header, "name"),
    counts_as: find_column(header, "counts as"),
  }

  // Rows that have run into the header would pass for columns that are ignored.
  if sheets.has_time_of_day(line) or may_hold_a_row(header) {
    fail Flaw {
      message: "the header has a kind or a time in it, so rows may have run into its line",
    }
  }

  columns
}

// A row adds at least two cells to the header's three, and its kind may be joined to other text.
fn may_hold_a_row(header: [Text]) -> Bool {
  header.size >= 5
    and header.any(cell => Kind.all.any(kind => cell.lower_ascii().contains(kind.name)))
}

fn read_row(line: Int, cells: [Text], columns: Columns) -> Listed {
  claim succeeds == is_good_row(columns.header, cells)
  claim if succeeds {
    result.row.line == line and result.records(columns.header, cells)
  }

  sheets.check_width(cells, columns.header)
  kind = Kind.from_name(cells[columns.kind].lower_ascii())
    else fail Flaw { message: "the kind \"{cells[columns.kind]}\" isn't artist, album or shared" }
  name = Name(cells[columns.name])
  counts_as = Name(cells[columns.counts_as])
  if name.key.is_empty() { fail Flaw { message: "the name is blank" } }
  if kind is :shared and not counts_as.key.is_empty() {
    fail Flaw { message: "\"counts as\" has to be blank for a shared title" }
  }

  if kind is not :shared and counts_as.key.is_empty() {
    fail Flaw { message: "\"counts as\" is blank" }
  }

  Listed { kind, row: Row { line, name, counts_as: Frozen.of(counts_as) } }
}

// The rest of this file defines the terms that the claims above use.

spec fn is_header(line: [u8], cells: [Text]) -> Bool {
  sheets.has_one_column(cells, "kind")
    and sheets.has_one_column(cells, "name")
    and sheets.has_one_column(cells, "counts as")
    and not sheets.has_time_of_day(line)
    and not may_hold_a_row(cells)
}

spec fn is_good_row(header: [Text], cells: [Text]) -> Bool {
  cells.size == header.size
    and cell_under(header, cells, "kind") is some(kind)
    and cell_under(header, cells, "name") is some(name)
    and cell_under(header, cells, "counts as") is some(counts_as)
    and names.key(name).size > 0
    and if names.key(counts_as).size > 0 {
      kind.lower_ascii() == "artist" or kind.lower_ascii() == "album"
    } else {
      kind.lower_ascii() == "shared"
    }
}

spec fn Listed.records(self, header: [Text], cells: [Text]) -> Bool {
  cell_under(header, cells, "kind") is some(kind)
    and kind.lower_ascii() == @kind.name
    and @row.name.is_from(cell_under(header, cells, "name"))
    and @row.counts_as.is_from(cell_under(header, cells, "counts as"))
}

// Each line at the positions `from..to` is blank or good. Each good one is listed, and nothing
// else.
spec fn are_rows_of(
  listed: [Listed],
  header: [Text],
  lines: [List<u8>],
  from: Int,
  to: Int,
) -> Bool {
  0 <= from <= to <= lines.size
    and (every at in from..to {
      sheets.is_blank(lines[at]) or any each in listed { each.row.line == at + 1 }
    })
    and every each in listed {
      from < each.row.line <= to
        and split_cells(lines[each.row.line - 1]) returns cells
        and is_good_row(header, cells)
        and each.records(header, cells)
    }
}
