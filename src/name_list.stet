// Reads the names list: CSV like a log's, whose rows say what a name counts as.
import ./aliases { Aliases, Row }
import ./names { Name }
import ./sheets { Flaw, find_column, split_cells }

// `shared` has the keys of the titles that are a separate album for each lead.
pub data NameList { artists: Aliases, albums: Aliases, shared: Set<Text> }

// Why the list can't be used. It has no line if it's about the whole list.
pub data Refusal { line: Int?, message: Text }

type Kind = artist | album | shared

data Listed { kind: Kind, row: Row }

// Where each column is in the header, and so in a row.
type Columns { header: List<Text>, kind: Size, name: Size, counts_as: Size }

pub fn NameList.empty() -> NameList {
  NameList { artists: Aliases.empty(), albums: Aliases.empty(), shared: Set() }
}

// Unlike a log, a list is refused at its first flaw, since any row may change the verdict.
pub fn parse(contents: [u8]) -> NameList {
  listed = read_rows(contents)
  NameList {
    artists: follow(rows_of(listed, :artist)),
    albums: follow(rows_of(listed, :album)),
    shared: Set.of(rows_of(listed, :shared).map(row => row.name.key)),
  }
}

fn rows_of(listed: [Listed], kind: Kind) -> List<Row> {
  listed.filter(each => each.kind == kind).map(each => each.row)
}

fn follow(rows: [Row]) -> Aliases {
  Aliases.of(rows) catch circle {
    message = "the rows lead in a circle, from \"{circle.row.name.written}\" back to itself"
    fail Refusal { line: circle.row.line, message }
  }
}

fn read_rows(contents: [u8]) -> List<Listed> {
  lines = (contents.strip_prefix("\u{feff}") else contents).split('\n').list()
  first = lines.find_where(line => not sheets.is_skipped(line))
    else fail Refusal { line: none, message: "it's empty, without even a header" }
  columns = read_header(lines[first]) catch flaw {
    fail Refusal { line: first + 1, message: flaw.message }
  }

  var listed = List<Listed>()
  for at in first + 1..lines.size {
    if sheets.is_skipped(lines[at]) { continue }
    row = read_row(at + 1, split_cells(lines[at]), columns) catch flaw {
      fail Refusal { line: at + 1, message: flaw.message }
    }

    listed.push(row)
  }

  listed
}

fn read_header(line: [u8]) -> Columns {
  header = split_cells(line)
  columns = Columns {
    header,
    kind: find_column(header, "kind"),
    name: find_column(header, "name"),
    counts_as: find_column(header, "counts as"),
  }

  // Rows that have run into the header would pass for columns that are ignored.
  if sheets.has_time_of_day(line) or may_hold_a_row(header) {
    fail Flaw {
      message: "the header has a kind or a time in it, so rows may have run into its line",
    }
  }

  columns
}

// A row adds at least two cells to the header's three, and its kind may be joined to other text.
fn may_hold_a_row(header: [Text]) -> Bool {
  header.size >= 5
    and header.any(cell => Kind.all.any(kind => cell.lower_ascii().contains(kind.name)))
}

fn read_row(line: Int, cells: [Text], columns: Columns) -> Listed {
  sheets.check_width(cells, columns.header)
  kind = Kind.from_name(cells[columns.kind].lower_ascii())
    else fail Flaw { message: "the kind \"{cells[columns.kind]}\" isn't artist, album or shared" }
  name = Name(cells[columns.name])
  counts_as = Name(cells[columns.counts_as])
  if name.key.is_empty() { fail Flaw { message: "the name is blank" } }
  if kind is :shared and not counts_as.key.is_empty() {
    fail Flaw { message: "\"counts as\" has to be blank for a shared title" }
  }

  if kind is not :shared and counts_as.key.is_empty() {
    fail Flaw { message: "\"counts as\" is blank" }
  }

  Listed { kind, row: Row { line, name, counts_as: Frozen.of(counts_as) } }
}
