import ./helpers { log_of }
import ./name_list { NameList }

// Returns the lines on which each play is logged. The first row is line 2.
fn lines_by_play(rows: [Str]) -> List<List<Int>> {
  group = mentions.of_entries(log_of(rows).entries, :album, NameList.empty())
  timeline(group).map(play => play.mentions.map(mention => mention.entry.line))
}

test "a repeat is one play, whatever its show, album, guests, spelling or offset" {
  expect lines_by_play([
    "Drive,Queen,Jazz,Mustapha,2027-01-06T14:05:00-05:00",
    "Drive,ABBA,Arrival,Tiger,2027-01-06T14:09:00-05:00",
    "Evening,QUEEN feat. David Bowie,Hits,mustapha,2027-01-06T19:05:00Z",
  ]) == [[2, 4], [3]]
}

test "another moment, artist or title is another play" {
  other = each(
    "Drive,Queen,Jazz,Mustapha,2026-11-01T01:30:01-04:00",
    "Drive,Queen,Jazz,Mustapha,2026-11-01T01:30:00-05:00",
    "Drive,ABBA,Jazz,Mustapha,2026-11-01T01:30:00-04:00",
    "Drive,Queen,Jazz,Jealousy,2026-11-01T01:30:00-04:00",
  )

  expect lines_by_play(["Drive,Queen,Jazz,Mustapha,2026-11-01T01:30:00-04:00", other]) == [[2], [3]]
}

test "plays are ordered by real time, and not by the clock on the wall" {
  expect lines_by_play([
    "Night,Queen,Jazz,Jealousy,2026-11-01T01:10:00-05:00",
    "Night,Queen,Jazz,Mustapha,2026-11-01T01:50:00-04:00",
  ]) == [[3], [2]]
}

test "a half-filled copy goes with the first full entry that fits, and joins no two of them" {
  expect lines_by_play([
    "Drive,,Hits,Tiger,2027-01-06T14:05:00Z",
    "Drive,Queen,Hits,Mustapha,2027-01-06T14:05:00Z",
    "Drive,ABBA,Hits,Fernando,2027-01-06T14:05:00Z",
    "Drive,ABBA,Hits,Tiger,2027-01-06T14:05:00Z",
    "Drive,Queen,Hits,Tiger,2027-01-06T14:05:00Z",
    "Drive,The Abba,Hits,,2027-01-06T14:05:00Z",
    "Drive,,Hits,,2027-01-06T14:05:00Z",
  ]) == [[2, 5], [3, 8], [4, 7], [6]]
}

test "half-filled entries that fit no full one are repeats only of their like" {
  expect lines_by_play([
    "Drive,Queen,Hits,Mustapha,2027-01-06T14:05:00Z",
    "Drive,ABBA,Hits,,2027-01-06T14:05:00Z",
    "Drive,,Hits,Tiger,2027-01-06T14:05:00Z",
    "Drive,ABBA,Hits,,2027-01-06T14:05:00Z",
    "Drive,Queen,Hits,,2027-01-06T14:05:01Z",
    "Drive,,Hits,,2027-01-06T14:05:01Z",
  ]) == [[2], [3, 5], [4], [6], [7]]
}
