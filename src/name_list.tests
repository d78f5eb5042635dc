import ./helpers { ends_of, names_csv_of, zeros }

fn refusal_of(contents: [u8]) -> Text? {
  _ = parse(contents) catch refusal { return "{refusal.line else 0}: {refusal.message}" }
  none
}

test "a spreadsheet's export is read, and each kind is kept apart" {
  list = parse(
    "\u{feff}\r\n\"Counts As\",Album, NAME ,Kind\r\n,,,\r\n"
      + "\"Earth, Wind & Fire\",x,EWF,ARTIST\r\n"
      + "EWF,,\"Earth, Wind & Fire\", Album\r\n"
      + "\u{200b},,The Hits,Shared"
  )

  expect ends_of(list.artists, "ewf") == ["Earth, Wind & Fire"]
  expect ends_of(list.albums, "earth, wind and fire") == ["EWF"]
  expect list.shared == Set.of(["hits"])
}

test "a list needs its header, but no rows" {
  expect parse(names_csv_of([])) == NameList.empty()
  expect refusal_of(each("", "\n,,\n")) == "0: it's empty, without even a header"
  expect refusal_of("\nartist,Puff Daddy,Diddy") == `2: the header has no "kind" column`
  expect refusal_of("kind,name,counts as,Name") == `1: the header has more than one "name" column`
  expect refusal_of("kind,name,counts as,14:05:00")
    == "1: the header has a kind or a time in it, so rows may have run into its line"
}

test "one bad row refuses the whole list" {
  (row, reason) = each(
    ("band,Wings,Paul", `the kind "band" isn't artist, album or shared`),
    (",Wings,Paul", `the kind "" isn't artist, album or shared`),
    ("artist, \u{200b},Paul", "the name is blank"),
    ("shared,,", "the name is blank"),
    ("artist,Wings,\u{200b}", `"counts as" is blank`),
    ("album,Wings,", `"counts as" is blank`),
    ("shared,Hits,Queen", `"counts as" has to be blank for a shared title`),
    ("shared,Hits", "the line has 2 cells, and the header has 3"),
    ("artist,EWF,Earth, Wind", "the line has 4 cells, and the header has 3"),
    (`artist,"Wings,Paul`, "the line isn't valid CSV: a quote isn't closed"),
  )

  expect refusal_of(names_csv_of(["artist,A,B", row, "band,C,D"])) == "3: {reason}"
}

test "a line in another encoding is refused" {
  expect refusal_of(concat([names_csv_of(["artist,A,B"]), "artist,Bj", [0xf6], "rk,Bjork"]))
    == "3: the line isn't UTF-8"
}

test "a line with a block of zero bytes is refused, and a padded one isn't" {
  reason = "the line has a block of zero bytes, so rows may be lost"
  expect refusal_of(names_csv_of(["artist,A,B", "artist,Pu{zeros(512)}gs,Paul"])) == "3: {reason}"
  expect refusal_of("kind,name,counts as,{zeros(512)}") == "1: {reason}"
  expect refusal_of(names_csv_of(["artist,Wings{zeros(511)},Paul{zeros(511)}"])) is none
}

test "a circle of either kind is refused" {
  kind = each("artist", "album")
  expect refusal_of(names_csv_of(["shared,A,", "{kind},A,B", "{kind},The B,a"]))
    == `3: the rows lead in a circle, from "A" back to itself`
}

test "a row that has run into the header is noticed" {
  contents = each(
    `"kind","name","counts as","notes" "shared","Hits","",""`,
    "name,counts as,kind,Hits,,shared;",
    "counts as,kind,name ,shared,Hits",
  )

  expect parse(contents) fails Refusal { line: some(1), .. }
}

// Whatever stands where a line should end, and whichever column comes last.
test "a list that isn't refused has every row that was written" (
  ranks: [u8; 4],
  ends: [u8; 3],
  has_notes: Bool,
  has_two_rows: Bool,
  is_quoted: Bool,
) {
  order = ranks.sorted_indexes((a, b) => a < b).filter(at => has_notes or at < 3)
  written: List<List<Text>> = [
    ["kind", "name", "counts as", "notes"],
    ["shared", "Hits", "", ""],
    ["Artist", "A", "B", "old"],
  ]

  var contents = ""
  for row, cells in written.first_items(if has_two_rows { 3 } else { 2 }) {
    contents += order.map(at => if is_quoted { "\"{cells[at]}\"" } else { cells[at] }).join(",")
    contents += ["\n", "\r", "", " ", ",", "\u{85}", "\u{2028}", ";"][Int(ends[row]) % 8]
  }

  list = parse(contents) catch _ { return }
  expect list.shared.size == 1
  expect (list.artists != Aliases.empty()) == has_two_rows
}
