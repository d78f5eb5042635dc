// Reads a play log: CSV with a header, and one entry on each line.
import csv
import time
import unicode
import ./names

pub data Entry {
  log_name: Text,
  line: Int,
  show: Text,
  artist: Name,
  album: Name,
  title: Name,
  start: Moment,
  written_start: Text,
}

pub data Name { written: Text, key: Text }

// Something that couldn't be checked. It has no line if it's about the whole log.
pub data Problem { line: Int?, message: Text }

// The entries are shared, since each goes on to be grouped by artist, by album and by play.
pub data Log { name: Text, entries: List<Frozen<Entry>> = [], problems: List<Problem> = [] }

// Where each column is in a row, which has `count` cells.
type Columns { count: Size, show: Size, artist: Size, album: Size, title: Size, start: Size }

type Flaw { message: Text }

pub fn Log.unreadable(name: Str, message: Str) -> Log {
  Log { name, problems: [Problem { line: none, message }] }
}

// A line that can't be read becomes a problem, and the lines after it are still read.
pub fn parse(name: Str, contents: [u8]) -> Log {
  var log = Log { name }, header: Columns? = none, line = 0
  for bytes in (contents.strip_prefix("\u{feff}") else contents).split('\n') {
    line += 1
    {
      cells = split_cells(bytes.trim_end())
      if cells.all(cell => cell.is_empty()) { continue }
      if header is some(columns) {
        log.add_row(line, cells, columns)
      } else {
        header = find_columns(cells)
      }
    } catch flaw {
      log.problems.push(Problem { line, message: flaw.message })
      if header is none { return log }
    }
  }

  if header is none { Log.unreadable(name, "it's empty, without even a header") } else { log }
}

// Each line is read by itself, so that a quote that's left open can't swallow the entries after it.
fn split_cells(line: [u8]) -> List<Text> {
  text = line.utf8() else fail Flaw { message: "the line isn't UTF-8" }
  leniency = csv.Leniency { quotes: :allow_stray, trim_around_quotes: true }
  rows = csv.rows(csv.repair(text, ',', leniency), ',') catch e {
    fail Flaw { message: "the line isn't valid CSV: {e.kind.message()}" }
  }

  rows.flat_map(row => row.map(cell => copy unicode.trim(cell)))
}

fn find_columns(header: [Text]) -> Columns {
  Columns {
    count: header.size,
    show: find_column(header, "show"),
    artist: find_column(header, "artist"),
    album: find_column(header, "album"),
    title: find_column(header, "title"),
    start: find_column(header, "start"),
  }
}

fn find_column(header: [Text], name: Str) -> Size {
  at = header.find_where(cell => cell.lower_ascii() == name)
    else fail Flaw { message: "the header has no \"{name}\" column" }
  if header[at + 1..].any(cell => cell.lower_ascii() == name) {
    fail Flaw { message: "the header has more than one \"{name}\" column" }
  }

  at
}

fn Log.add_row(edit self, line: Int, cells: [Text], columns: Columns) {
  if cells.size != columns.count {
    found = cells.size.with_noun("cell", "cells")
    fail Flaw { message: "the line has {found}, and the header has {columns.count}" }
  }

  entry = Entry {
    log_name: @name,
    line,
    show: cells[columns.show],
    artist: Name(cells[columns.artist]),
    album: Name(cells[columns.album]),
    title: Name(cells[columns.title]),
    start: parse_start(cells[columns.start]),
    written_start: cells[columns.start],
  }

  // The entry is kept, since it still counts toward its album.
  if entry.artist.key.is_empty() {
    @problems.push(Problem { line, message: "the artist is blank" })
  }

  @entries.push(Frozen.of(entry))
}

pub fn Name.new(written: Str) -> Name { Name { written, key: names.key(written) } }

// Never guesses: without its offset, a local time can mean two moments when the clocks go back.
fn parse_start(text: Str) -> Moment {
  if text.is_empty() { fail Flaw { message: "the start time is blank" } }

  start = time.parse(text) else {
    reason = if time.parse("{text}Z") is none {
      "isn't a real date and time in the form 2027-01-06T14:05:00-05:00"
    } else {
      "has no offset from UTC"
    }

    fail Flaw { message: "the start time \"{text}\" {reason}" }
  }

  // Programs write a negative zero when they don't know the offset.
  if ["-00:00", "-0000", "-00"].any(zero => text.ends_with(zero)) {
    fail Flaw { message: "the start time \"{text}\" has an unknown offset from UTC" }
  }

  start
}
