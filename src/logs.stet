// Reads a play log: CSV with a header, and one entry on each line.
part proofs/logs

import time { Date }
import unicode
import ./names { Name }
import ./sheets { Flaw, Sheet, cell_under, column_of, find_column, split_cells }

pub data Entry {
  log_name: Text,
  line: Int,
  show: Text,
  artist: Frozen<Name>,
  album: Frozen<Name>,
  title: Name,
  start: Moment,
  written_start: Text,
}

pub fn Entry.is_on(self, day: Date) -> Bool {
  claim result == @is_dated(day)

  @written_start.starts_with("{day}")
}

// Something that couldn't be checked. It has no line if it's about the whole log.
pub data Problem { line: Int?, message: Text }

// The entries are shared, since each goes on to be grouped by artist, by album and by play.
pub data Log { name: Text, entries: List<Frozen<Entry>> = [], problems: List<Problem> = [] }

// Where each column is in the header, and so in a row.
type Columns { header: List<Text>, show: Size, artist: Size, album: Size, title: Size, start: Size }
  claim column_of(@header, "show") == @show and column_of(@header, "artist") == @artist
  claim column_of(@header, "album") == @album and column_of(@header, "title") == @title
  claim column_of(@header, "start") == @start

pub fn Log.unreadable(name: Str, message: Str) -> Log {
  claim result.name == name and result.entries.is_empty() and result.problems.size == 1

  Log { name, problems: [Problem { line: none, message }] }
}

// A line that can't be read becomes a problem, and the lines after it are still read.
// - The claims take a line's cells and a name's key as given. Working those out is only tested.
pub fn parse(name: Str, contents: [u8]) -> Log {
  spec written = sheets.lines_of(contents)

  claim result.name == name

  // No row is lost, changed or made up. A log with no header has a problem and nothing else.
  claim if sheets.top_of(contents) is some(at)
      and split_cells(written[at]) returns header
      and is_header(written[at], header) {
    result.accounts_for(header, written, at + 1, written.size)
      and result.is_drawn_from(header, written, at + 1, written.size)
  } else {
    result.entries.is_empty() and result.problems.size == 1
  }

  // In a log that could be called clean, no row with a letter or a digit goes unchecked, however
  // it was split into cells. No start is a stand-in, or is hidden in the header.
  claim if result.problems.is_empty() {
    every at, line in written {
      not sheets.has_writing(line)
        or (sheets.top_of(contents) == at and not sheets.has_time_of_day(line))
        or any entry in result.entries {
          entry.line == at + 1
            and entry.artist.key.size > 0
            and has_real_year(entry.written_start)
            and instant_of(entry.written_start) == entry.start.micros()
        }
    }
  }

  claim result.rejects_zero_blocks(contents)

  Sheet { lines, top } = sheets.read(contents) catch flaw {
    return Log.unreadable(name, flaw.message)
  }

  columns = read_header(lines[top]) catch flaw {
    return Log { name, problems: [Problem { line: top + 1, message: flaw.message }] }
  }

  var log = Log { name }
  for at in top + 1..lines.size {
    invariant log.accounts_for(columns.header, written, top + 1, at)
    invariant log.is_drawn_from(columns.header, written, top + 1, at)

    log.add_row(at + 1, lines[at], columns)
  }

  proof zero_blocks_are_rejected(log, columns.header, contents, top)
  log
}

fn read_header(line: [u8]) -> Columns {
  claim succeeds == (split_cells(line) returns cells and is_header(line, cells))
  claim if succeeds { split_cells(line) returns cells and result.header == cells }

  header = split_cells(line)
  columns = Columns {
    header,
    show: find_column(header, "show"),
    artist: find_column(header, "artist"),
    album: find_column(header, "album"),
    title: find_column(header, "title"),
    start: find_column(header, "start"),
  }

  // Rows that have run into the header would pass for columns that are ignored.
  if sheets.has_time_of_day(line) {
    fail Flaw { message: "the header has a time in it, so entries may have run into its line" }
  }

  columns
}

fn Log.add_row(edit self, line: Int, bytes: [u8], columns: Columns) {
  claim @name == old @name
  claim if needs_entry(columns.header, bytes) {
    @entries.last() is some(added)
      and @entries == old @entries + [added]
      and added.log_name == @name
      and added.line == line
      and split_cells(bytes) returns cells
      and added.records(columns.header, cells)
  } else {
    @entries == old @entries
  }

  claim if needs_problem(columns.header, bytes) {
    @problems.last() is some(added) and @problems == old @problems + [added] and added.line == line
  } else {
    @problems == old @problems
  }

  if sheets.is_skipped(bytes) { return }
  entry = read_entry(@name, line, split_cells(bytes), columns) catch flaw {
    @problems.push(Problem { line, message: flaw.message })
    return
  }

  // The entry is kept, since it still counts toward its album.
  if entry.artist.key.is_empty() {
    @problems.push(Problem { line, message: "the artist is blank" })
  }

  @entries.push(Frozen.of(entry))
}

fn read_entry(log_name: Str, line: Int, cells: [Text], columns: Columns) -> Entry {
  claim succeeds == is_placed(columns.header, cells)
  claim if succeeds {
    result.log_name == log_name and result.line == line and result.records(columns.header, cells)
  }

  sheets.check_width(cells, columns.header)
  Entry {
    log_name,
    line,
    show: cells[columns.show],
    artist: Frozen.of(Name(cells[columns.artist])),
    album: Frozen.of(Name(cells[columns.album])),
    title: Name(cells[columns.title]),
    start: parse_start(cells[columns.start]),
    written_start: cells[columns.start],
  }
}

// Never guesses: without its offset, a local time can mean two moments when the clocks go back.
fn parse_start(text: Str) -> Moment {
  claim succeeds == (instant_of(text) is not none)
  claim if succeeds { instant_of(text) == result.micros() }

  if text.is_empty() { fail Flaw { message: "the start time is blank" } }

  start = time.parse(text) else {
    reason = if time.parse("{text}Z") is none {
      "isn't a real date and time in the form 2027-01-06T14:05:00-05:00"
    } else {
      "has no offset from UTC"
    }

    fail Flaw { message: "the start time \"{text}\" {reason}" }
  }

  // Programs write a negative zero when they don't know the offset.
  if ["-00:00", "-0000", "-00"].any(zero => text.ends_with(zero)) {
    fail Flaw { message: "the start time \"{text}\" has an unknown offset from UTC" }
  }

  // They write a date such as 0001-01-01 or 1970-01-01 when they don't know the time at all.
  if text[..4].to_int() is not some(1990..=2099) {
    fail Flaw { message: "the start time \"{text}\" isn't in the years 1990 to 2099" }
  }

  start
}

// The rest of this file defines the terms that the claims above use.

// An entry's day is the date written in its start, whatever its offset.
pub spec fn Entry.is_dated(self, day: Date) -> Bool {
  @written_start.starts_with(time.date_text(day))
}

spec fn is_header(line: [u8], cells: [Text]) -> Bool {
  sheets.has_one_column(cells, "show")
    and sheets.has_one_column(cells, "artist")
    and sheets.has_one_column(cells, "album")
    and sheets.has_one_column(cells, "title")
    and sheets.has_one_column(cells, "start")
    and not sheets.has_time_of_day(line)
}

// The start begins with a year from 1990 to 2099.
spec fn has_real_year(start: [u8]) -> Bool { start.starts_with("199") or start.starts_with("20") }

// The microseconds since 1970 that a start means by RFC 3339, or none if it can't be pinned down.
spec fn instant_of(start: [u8]) -> Int? {
  // No play is placed at a stand-in date. Whatever its offset, it's within a day of the years 1990
  // to 2099 in UTC.
  claim if result is some(micros) {
    631_152_000 - 86_400 <= micros / 1_000_000 <= 4_102_444_800 + 86_400
  }

  if start.ends_with("-00:00") or start.ends_with("-0000") or start.ends_with("-00") { return none }
  if not time.is_valid_timestamp(start) or not has_real_year(start) { return none }
  (seconds, nanos, _) = time.parsed_timestamp(start) else return none
  seconds * 1_000_000 + nanos / 1000
}

// The row has a cell for each column, and a start that can be pinned down.
spec fn is_placed(header: [Text], cells: [Text]) -> Bool {
  cells.size == header.size
    and cell_under(header, cells, "start") is some(start)
    and instant_of(start) is not none
}

spec fn is_flawless(header: [Text], cells: [Text]) -> Bool {
  is_placed(header, cells)
    and cell_under(header, cells, "artist") is some(artist)
    and names.key(artist).size > 0
}

spec fn Entry.records(self, header: [Text], cells: [Text]) -> Bool {
  cell_under(header, cells, "show") == @show
    and @artist.is_from(cell_under(header, cells, "artist"))
    and @album.is_from(cell_under(header, cells, "album"))
    and @title.is_from(cell_under(header, cells, "title"))
    and cell_under(header, cells, "start") == @written_start
    and instant_of(@written_start) == @start.micros()
}

spec fn Log.has_entry_on(self, line: Int) -> Bool {
  any entry in @entries { entry.line == line }
}

spec fn Log.has_problem_on(self, line: Int) -> Bool {
  any problem in @problems { problem.line == line }
}

spec fn needs_entry(header: [Text], row: [u8]) -> Bool {
  split_cells(row) returns cells and is_placed(header, cells)
}

spec fn needs_problem(header: [Text], row: [u8]) -> Bool {
  not sheets.is_blank(row) and not (split_cells(row) returns cells and is_flawless(header, cells))
}

// Each row at the positions `from..to` has an entry and a problem exactly if it needs them.
spec fn Log.accounts_for(self, header: [Text], lines: [List<u8>], from: Int, to: Int) -> Bool {
  0 <= from <= to <= lines.size and every at in from..to {
    @has_entry_on(at + 1) == needs_entry(header, lines[at])
      and @has_problem_on(at + 1) == needs_problem(header, lines[at])
  }
}

// Each entry and problem is on one of those rows, and each entry says what its row does.
spec fn Log.is_drawn_from(self, header: [Text], lines: [List<u8>], from: Int, to: Int) -> Bool {
  0 <= from <= to <= lines.size
    and (every problem in @problems { problem.line is some(line) and from < line <= to })
    and @entries.all_distinct(entry => entry.line)
    and every entry in @entries {
      entry.log_name == @name
        and from < entry.line <= to
        and split_cells(lines[entry.line - 1]) returns cells
        and entry.records(header, cells)
    }
}

// A log with a block of zero bytes anywhere is never clean, and no entry comes from such a line.
spec fn Log.rejects_zero_blocks(self, contents: [u8]) -> Bool {
  opaque
  (if sheets.has_zero_block(contents) { not @problems.is_empty() })
    and every at, line in sheets.lines_of(contents) {
      if sheets.has_zero_block(line) { not @has_entry_on(at + 1) }
    }
}
