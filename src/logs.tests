import ./helpers { header, zeros }
import ./sheets

const good_row = "Drive,Queen,Jazz,Mustapha,2027-01-06T14:05:00-05:00\n"

fn problems_in(contents: [u8]) -> List<Text> {
  parse("a.csv", contents).problems.map(problem => "{problem.line else 0}: {problem.message}")
}

test "an entry keeps what was written, and where" {
  expect parse("a.csv", header + good_row) == Log {
    name: "a.csv",
    entries: [
      Frozen.of(Entry {
        log_name: "a.csv",
        line: 2,
        show: "Drive",
        artist: Frozen.of(Name { written: "Queen", key: "queen" }),
        album: Frozen.of(Name { written: "Jazz", key: "jazz" }),
        title: Name { written: "Mustapha", key: "mustapha" },
        start: Moment.from_seconds(1_799_262_300),
        written_start: "2027-01-06T14:05:00-05:00",
      }),
    ],
  }
}

test "a spreadsheet's export is read" {
  log = parse(
    "a.csv",
    "\u{feff}\"Start\",Label, TITLE ,Album,Artist,Show\r\n\r\n,,,,,\r\n"
      + `2027-01-06 19:05:00Z,CBS,Fantasy (12" mix),, "Earth, Wind & Fire" ,Drive`,
  )

  expect log.problems == []
  expect log.entries.map(entry => "{entry.line}|{entry.artist.written}|{entry.title.written}")
    == [`4|Earth, Wind & Fire|Fantasy (12" mix)`]
}

test "the offset decides the moment" {
  text = each("2027-01-06T19:05:00Z", "2027-01-06 14:05:00-0500", "2027-01-07T00:35:00+05:30")
  expect parse_start(text) == Moment.from_seconds(1_799_262_300)
}

test "a time that can't be pinned down is a problem, and the next line is still read" {
  malformed = "isn't a real date and time in the form 2027-01-06T14:05:00-05:00"
  (start, reason) = each(
    ("2026-11-01T01:30:00", "has no offset from UTC"),
    ("2026-11-01T01:30:00-00:00", "has an unknown offset from UTC"),
    ("2026-11-01T01:30:00-0000", "has an unknown offset from UTC"),
    ("2026-11-01T01:30:00-00", "has an unknown offset from UTC"),
    ("2026-11-01 01:30:00 EST", malformed),
    ("2027-02-29T01:30:00-05:00", malformed),
    ("2027-01-06T25:00:00-05:00", malformed),
    ("2027-01-06T14:05-05:00", malformed),
    ("14:05:00-05:00", malformed),
    ("0001-01-01T00:00:00-00:00", "has an unknown offset from UTC"),
    ("0000-00-00T00:00:00Z", malformed),
    ("9999-12-31T23:59:59-05:00", malformed),
  )

  contents = "{header}Drive,Queen,Jazz,Jealousy,{start}\n{good_row}"
  expect problems_in(contents) == ["2: the start time \"{start}\" {reason}"]
  expect parse("a.csv", contents).entries.map(entry => entry.line) == [3]
}

test "of all the years that can be written, only 1990 to 2099 are real" {
  for year in 0..=9999 {
    start = "{year.zero_pad(4)}-06-15T12:00:00Z"
    message = "2: the start time \"{start}\" isn't in the years 1990 to 2099"
    expected: List<Text> = if 1990 <= year <= 2099 { [] } else { [message] }
    expect problems_in("{header}Drive,Queen,Jazz,Jealousy,{start}") == expected
  }
}

test "a damaged line costs only itself" {
  (row, problem) = each(
    ("Drive,Queen,Jazz,Jealousy,", "the start time is blank"),
    ("Drive", "the line has 1 cell, and the header has 5"),
    (
      "Drive,Earth, Wind,,Fantasy,2027-01-06T14:05:00Z",
      "the line has 6 cells, and the header has 5",
    ),
    (
      "Drive,\"Queen,Jazz,Jealousy,2027-01-06T14:05:00Z",
      "the line isn't valid CSV: a quote isn't closed",
    ),
  )

  contents = "{header}{row}\n{good_row}"
  expect problems_in(contents) == ["2: {problem}"]
  expect parse("a.csv", contents).entries.map(entry => entry.line) == [3]
}

test "a line in another encoding is a problem" {
  expect problems_in(concat([header, "Drive,Bj", [0xf6], "rk,Post,Isobel,2027-01-06T14:05:00Z"]))
    == ["2: the line isn't UTF-8"]
}

const zeroed = "the line has a block of zero bytes, so rows may be lost"

test "a row with a block of zero bytes is one problem, whatever else it holds" {
  (before, after) = each(
    ("", ""),
    (good_row.trim(), ""),
    ("Drive,,Jazz,Jeal", "ousy,2027-01-06T14:05:00Z"),
    ("Drive,\"Earth, Wi", "05:00"),
  )

  contents = "{header}{before}{zeros(each(512, 4096))}{after}\n{good_row}"
  expect problems_in(contents) == ["2: {zeroed}"]
  expect parse("a.csv", contents).entries.map(entry => entry.line) == [3]
}

test "a block of zero bytes that cuts a character in two is reported as a block" {
  expect problems_in(concat([header, "Drive,Bj", [0xc3], zeros(512)])) == ["2: {zeroed}"]
}

test "a header with a block of zero bytes is a bad header" {
  contents = "{header.trim()},no{zeros(512)}tes\n{good_row.trim()},\n"
  expect problems_in(each(contents, zeros(512))) == ["1: {zeroed}"]
  expect parse("a.csv", contents).entries == []
}

test "runs of fewer than 512 zero bytes are padding, however many a row has" {
  padding = zeros(511)
  row = "Drive,Queen{padding},Jazz{padding},{padding},2027-01-06T14:05:00Z"
  log = parse("a.csv", header + row)
  expect log.problems == [] and log.entries.map(entry => entry.artist.key) == ["queen"]
}

test "an entry with no artist is a problem, and is kept" {
  contents = "{header}Drive, ,Jazz,Jealousy,2027-01-06T14:05:00Z"
  expect problems_in(contents) == ["2: the artist is blank"]
  expect parse("a.csv", contents).entries.size == 1
}

test "a log needs its header, but no entries" {
  expect problems_in(header) == []
  expect problems_in("\n") == ["0: it's empty, without even a header"]
  expect problems_in(good_row + good_row) == [`1: the header has no "show" column`]
  expect problems_in("Start,{header}") == [`1: the header has more than one "start" column`]
}

test "a header can name a zone or a format, but can't hold a time" {
  expect problems_in("Time (UTC-05:00),Length (hh:mm:ss),{header}") == []
  expect problems_in("{header.trim()},{good_row}")
    == ["1: the header has a time in it, so entries may have run into its line"]
}

test "whatever damages a row, it's an entry or a problem" (changes: List<(u8, u8)>) {
  var row = copy good_row.trim().bytes
  for (position, byte) in changes.first_items(8) {
    if byte != '\n' { row[Int(position) % row.size] = byte }
  }

  log = parse("a.csv", concat([header, row, "\n", good_row]))
  expect log.entries.any(entry => entry.line == 2) or log.problems.any(problem => problem.line == 2)
  expect log.entries.any(entry => entry.line == 3)
}

test "whatever damages a file, each line with a start on it is an entry or a problem" (
  changes: List<(u8, u8)>,
) {
  var contents = concat([header, good_row.repeat(4)])
  for (position, choice) in changes.first_items(8) {
    // Half the changes are to bytes that have a meaning in CSV.
    contents[Int(position) % contents.size] = if choice < 128 {
      "\n\r\", \t"[Int(choice) % 6]
    } else {
      choice *% 37
    }
  }

  log = parse("a.csv", contents)
  accounted =
    log.entries.map(entry => entry.line) + log.problems.filter_map(problem => problem.line)
  if contents.starts_with(header) {
    for at, line in contents.split('\n').list() {
      if line.any(byte => byte.is_digit()) { expect accounted.has(at + 1) }
    }
  } else {
    expect log.problems.size > 0 or log.entries.size == 4
  }
}

// Whatever stands where a line should end, and whichever column comes last.
test "a log with no problem has an entry for every play that was written" (
  ranks: [u8; 6],
  ends: [u8; 4],
  other_end: Text,
  is_quoted: Bool,
) {
  order = ranks.sorted_indexes((a, b) => a < b)
  unquoted_end = other_end.replace("\"", "")  // Quotes would make a note of the rows between them.
  var contents = ""
  for row, choice in ends {
    cells: List<Text> = if row == 0 {
      ["show", "artist", "album", "title", "start", "notes"]
    } else {
      ["Drive", "Queen", "Jazz", "Track {row}", "2027-01-06T14:0{row}:00Z", ""]
    }

    contents += order.map(at => if is_quoted { quoted(cells[at]) } else { cells[at] }).join(",")
    line_ends: List<Text> = ["\n", "\r", "", " ", ",", "\u{85}", "\u{2028}", unquoted_end]
    contents += line_ends[Int(choice) % line_ends.size]
  }

  log = parse("a.csv", contents)
  expect log.problems.size > 0 or log.entries.size == 3
}

test "a quoted note is only a note, even if it looks like rows" {
  row = "Drive,Queen,Jazz,Mustapha,2027-01-06T14:05:00Z,"
  log = parse("a.csv", "{header.trim()},notes\n{row}\"{row}\r{row}\"")
  expect log.problems == [] and log.entries.size == 1
}

// This tries every line of up to five of the characters that matter.
test "only a line of spaces, commas and empty quotes is skipped" {
  var lines: List<Text> = [""]
  for _ in 0..5 {
    lines = [""] + lines.flat_map(line => [",", "\"", " ", "\r", "x"].map(piece => line + piece))
  }

  for line in lines {
    is_blank = line.trim_end().split(',').all(cell => cell.trim_chars(" ") is "" | `""`)
    is_skipped = problems_in(header + line).is_empty()
    if is_blank { expect is_skipped }
    if is_skipped { expect not line.has('x') and line.count("\"") % 2 == 0 }
  }
}

fn quoted(cell: Str) -> Text { "\"" + cell.replace("\"", "\"\"") + "\"" }

test "any text reads back from its own column, in any order of columns" (
  texts: [Text; 5],
  ranks: [u8; 6],
) {
  [show, artist, album, title, other] = texts.map(text => text.replace("\n", " ")) else never
  start = "2027-01-06T14:05:00-05:00"
  written: List<(Text, Text)> = [
    ("show", show),
    ("Artist", artist),
    ("ALBUM", album),
    ("title", title),
    ("start", start),
    ("notes", other),
  ]
  columns = ranks.sorted_indexes((a, b) => a < b).map(at => written[at])
  names_row = columns.map(column => column.0).join(",")
  row = columns.map(column => quoted(column.1)).join(",")

  [entry] = parse("a.csv", "{names_row}\n{row}").entries else panic("not one entry")
  expect [
    entry.show,
    entry.artist.written,
    entry.album.written,
    entry.title.written,
    entry.written_start,
  ] == [show, artist, album, title, start].map(text => copy unicode.trim(text))
}

test "no part of a start can be left off" {
  whole = "2027-01-06T14:05:00.5+05:30"
  size = each(0..whole.size)
  expect parse_start(whole[whole.size - size..]) fails Flaw { .. }

  // An offset's minutes are optional.
  if whole[..size] != "2027-01-06T14:05:00.5+05" {
    expect parse_start(whole[..size]) fails Flaw { .. }
  }
}
