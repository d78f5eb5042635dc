// Reads CSV that has a header, and one row on each line.
part proofs/sheets

import csv
import unicode

pub data Flaw { message: Text }

// A file's lines, and the position among them of its header, which is the first that isn't blank.
pub data Sheet { lines: List<[u8]>, top: Size }

// A crash leaves whole sectors of zeros. A shorter run may be a tag's padding.
const zero_block: [u8; 512] = [0; 512]

pub spec fn lines_of(contents: [u8]) -> List<List<u8>> {
  (if contents.starts_with("\u{feff}") { contents[3..] } else { contents }).parts('\n')
}

pub spec fn top_of(contents: [u8]) -> Int? {
  lines_of(contents).find_where(line => not is_blank(line))
}

pub spec fn has_writing(line: [u8]) -> Bool {
  any byte in line {
    '0' <= byte <= '9' or 'a' <= byte <= 'z' or 'A' <= byte <= 'Z'
  }
}

pub spec fn is_blank(line: [u8]) -> Bool {
  not has_writing(line)
    and split_cells(line) returns cells
    and every cell in cells { cell.is_empty() }
}

pub spec fn has_zero_block(bytes: [u8]) -> Bool {
  any at in 0..bytes.size { is_zero_block_at(bytes, at) }
}

spec fn is_zero_block_at(bytes: [u8], at: Int) -> Bool {
  0 <= at <= bytes.size - 512 and every each in at..at + 512 { bytes[each] == 0 }
}

pub spec fn has_one_column(header: [Text], name: Str) -> Bool {
  header.count(cell => cell.lower_ascii() == name) == 1
}

pub spec fn column_of(header: [Text], name: Str) -> Int? {
  header.find_where(cell => cell.lower_ascii() == name)
}

pub spec fn cell_under(header: [Text], cells: [Text], name: Str) -> Text? {
  if column_of(header, name) is some(at) { cells.get(at) } else { none }
}

// Drops any byte-order mark, and fails if every line is blank.
pub fn read(contents: [u8]) -> Sheet {
  claim succeeds == (top_of(contents) is not none)
  claim if succeeds {
    result.lines == lines_of(contents) and top_of(contents) == result.top
  }

  lines = (contents.strip_prefix("\u{feff}") else contents).split('\n').list()
  prove lines == lines_of(contents)
  top = lines.find_where(line => not is_skipped(line))
    else fail Flaw { message: "it's empty, without even a header" }
  Sheet { lines, top }
}

// Looks for hours, minutes and seconds, which every start has, and "Time (UTC-05:00)" doesn't.
pub fn has_time_of_day(line: [u8]) -> Bool {
  line.map(byte => if byte.is_digit() { u8('0') } else { byte }).contains("0:00:00")
}

pub fn is_skipped(line: [u8]) -> Bool {
  claim result == is_blank(line)

  if line.any(byte => byte.is_letter() or byte.is_digit()) { return false }
  cells = split_cells(line) catch _ { return false }
  cells.all(cell => cell.is_empty())
}

// Each line is read by itself, so that a quote that's left open can't swallow the entries after it.
pub fn split_cells(line: [u8]) -> List<Text> {
  claim if has_zero_block(line) { fails }

  if line.contains(zero_block) {
    fail Flaw { message: "the line has a block of zero bytes, so rows may be lost" }
  }

  text = line.trim_end().utf8() else fail Flaw { message: "the line isn't UTF-8" }
  leniency = csv.Leniency { quotes: :allow_stray, trim_around_quotes: true }
  rows = csv.rows(csv.repair(text, ',', leniency), ',') catch e {
    fail Flaw { message: "the line isn't valid CSV: {e.kind.message()}" }
  }

  rows.flat_map(row => row.map(cell => copy unicode.trim(cell)))
}

pub fn find_column(header: [Text], name: Str) -> Size {
  claim succeeds == has_one_column(header, name)
  claim if succeeds { column_of(header, name) == result }

  at = header.find_where(cell => cell.lower_ascii() == name)
    else fail Flaw { message: "the header has no \"{name}\" column" }
  if header[at + 1..].any(cell => cell.lower_ascii() == name) {
    fail Flaw { message: "the header has more than one \"{name}\" column" }
  }

  at
}

pub fn check_width(cells: [Text], header: [Text]) {
  claim succeeds == (cells.size == header.size)

  if cells.size != header.size {
    found = cells.size.with_noun("cell", "cells")
    fail Flaw { message: "the line has {found}, and the header has {header.size}" }
  }
}
