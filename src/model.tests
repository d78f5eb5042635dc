// Compares the printed report with a slow model of the spec, on generated logs.
import time
import ./audit { Limits }
import ./helpers { header }
import ./logs
import ./report

// The model knows a name by its number, and the program only sees its spelling.
table Artist | number: Int | written: Str {
  bjork      | 1           | "Björk"
  loud_bjork | 1           | " BJORK"
  crosby     | 2           | "\"Crosby, Stills & Nash\""
}

table Album  | number: Int? | written: Str {
  post       | 1            | "Post"
  quiet_post | 1            | "post"
  hits       | 2            | "Hits"
  single     | none         | ""
}

table Zone | minutes: Int | written: Str {
  utc      | 0            | "Z"
  summer   | -240         | "-04:00"
  winter   | -300         | "-05:00"
  india    | 330          | "+05:30"
}

// Plays start on a coarse grid, so that ties, repeats and plays on a window's edge are common.
const step = 45m
const steps_per_window = 4

type Slot = Int where 0 <= it <= 12
type Small = Int where 0 <= it <= 3

data Row {
  slot: Slot,
  artist: Artist,
  album: Album,
  title: Bool,
  zone: Zone,
  is_in_second_log: Bool,
}

// A breach is its rule, its number of plays, and every place where those are logged.
type Described = (Text, Int, List<Text>)

fn Row.csv(self) -> Text {
  local = Moment.from_seconds(1_799_262_000) + step * @slot + 1m * @zone.minutes
  start = time.format(local).replace("Z", @zone.written)
  "Show,{@artist.written},{@album.written},{@title},{start}\n"
}

// Tries every window for every name, and keeps those that aren't part of a fuller one.
fn expected_breaches(rows: [Row], places: [Text], limits: Limits) -> List<Described> {
  var breaches = List<Described>()
  for (rule, limit) in [("Artist", limits.artist), ("Album", limits.album)] {
    for number in 1..=2 {
      var over = List<(Int, Set<Text>)>()
      for opens in -steps_per_window..=12 {
        var played = Set<(Int, Int, Bool)>(), logged_at = Set<Text>()
        for at, row in rows {
          counts = if rule == "Artist" {
            row.artist.number == number
          } else {
            row.album.number == number
          }

          if counts and opens <= row.slot < opens + steps_per_window {
            played.add((row.slot, row.artist.number, row.title))
            logged_at.add(places[at])
          }
        }

        if played.size > limit { over.push_unique((played.size, logged_at)) }
      }

      for (count, logged_at) in over {
        if over.any(other => other.0 > count and other.1.has_all(logged_at)) { continue }
        breaches.push((rule, count, logged_at.keys().sorted()))
      }
    }
  }

  breaches.sorted()
}

fn number_in(word: Str) -> Int {
  word.trim_chars(ascii_set("(#)")).to_int() else panic("not a number")
}

// Reads the breaches back from the report, as a person would.
fn reported_breaches(text: Str) -> List<Described> {
  var breaches = List<Described>()
  for section in text.split_text("\n\n") {
    rule = section.cut(' ').0
    table_rows = section.lines().filter(line => line.contains(".csv:"))
    for line in section.lines() {
      ["Breach:", count, .., first, "to", last] = line.words().list() else continue
      places = table_rows[number_in(first) - 1..number_in(last)]
        .flat_map(row => row.words().filter(word => word.contains(".csv:")))
        .map(place => copy place.trim_suffix(","))
      breaches.push((rule, number_in(count), places.sorted()))
    }
  }

  breaches.sorted()
}

test "the report has exactly the model's breaches" (rows: List<Row>, artist: Small, album: Small) {
  var files: List<List<Text>> = [[header], [header]], places = List<Text>()
  for row in rows {
    file = Int(row.is_in_second_log)
    files[file].push(row.csv())
    places.push("{file}.csv:{files[file].size}")
  }

  all_logs = [logs.parse("0.csv", files[0].join("")), logs.parse("1.csv", files[1].join(""))]
  limits = Limits { artist, album }
  text = report.render(all_logs, audit.check(all_logs, limits))
  expected = expected_breaches(rows, places, limits)
  expect reported_breaches(text) == expected
  expect text.contains("Result: clean") == expected.is_empty()
}
