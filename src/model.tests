// Compares the real command's report and exit code with a slow model of the spec, on generated
// logs and names lists.
import random
import time
import server/scenarios { CommandResult }
import ./command/machine
import ./helpers { header, names_csv_of, zeros }

// Spellings that match have the same number. The model knows a name by its number, and the program
// only sees its spelling.
table Artist    | number: Int | written: Str {
  bjork         | 1           | "Björk"
  loud_bjork    | 1           | " BJORK"
  crosby        | 2           | "\"Crosby, Stills & Nash\""
  the_crosby    | 2           | "\"The Crosby, Stills and Nash\""
  band          | 3           | "バンド"
  hand          | 4           | "ハンド"
  duet          | 5           | "\"Björk feat. Crosby, Stills & Nash\""
  loud_duet     | 5           | "\"THE BJORK FEAT. CROSBY, STILLS AND NASH\""
  trio          | 6           | "\"Björk feat. Crosby, Stills & Nash [ft バンド]\""
  guest_spot    | 7           | "ハンド (featuring Bjork)"
  with_comma    | 8           | "\"Björk, feat. ハンド\""
  with_dash     | 9           | "バンド – ft. Björk- ft. Bjork"
  hyphenated    | 10          | "Björk-"
  dash_host     | 11          | "バンド – ft. Björk-"
  trio_guest    | 12          | "\"Crosby, Stills & Nash [ft バンド]\""
  fort          | 13          | "The Ft. Björk"
  with_ft       | 14          | "ハンド (feat. FT. Björk)"
  ft_host       | 15          | "ハンド feat."
  with_the      | 16          | "バンド feat. The Ft. Björk"
  touching      | 17          | "ハンド（feat. Björk feat. バンド）"
  touching_host | 18          | "ハンド feat. Björk"
  sunn          | 19          | "Sunn O)))"
  with_sunn     | 20          | "Björk [feat. Sunn O)))]"
}

// The host and the guest at each word where a credit could split, in order. Only a credit's last
// word and those whose guest could have rows are here.
table splits_of(credit: Artist) -> List<(Artist, Artist)> {
  :duet or :loud_duet => [(:bjork, :crosby)]
  :trio               => [(:bjork, :trio_guest), (:duet, :band)]
  :guest_spot         => [(:hand, :bjork)]
  :with_comma         => [(:bjork, :hand)]
  :with_dash          => [(:dash_host, :bjork)]
  :dash_host          => [(:band, :hyphenated)]
  :trio_guest         => [(:crosby, :band)]
  :with_ft            => [(:hand, :fort), (:ft_host, :bjork)]
  :with_the           => [(:band, :fort)]
  :touching           => [(:touching_host, :band)]
  :touching_host      => [(:hand, :bjork)]
  :with_sunn          => [(:bjork, :sunn)]
  else                => []
}

table Album  | number: Int? | written: Str {
  post       | 1            | "Post"
  quiet_post | 1            | "post"
  hits       | 2            | "Hits"
  hits_the   | 2            | "\"Hits, The\""
  blood_type | 3            | "Группа крови"
  single     | none         | ""
}

table Title  | number: Int? | written: Str {
  long_road  | 1            | "The Long and Winding Road"
  terse_road | 1            | "Long&Winding Road"
  theme      | 2            | "Theme"
  untitled   | none         | ""
}

table Zone | minutes: Int | written: Str {
  utc      | 0            | "Z"
  summer   | -240         | "-04:00"
  winter   | -300         | "-05:00"
  india    | 330          | "+05:30"
  kiribati | 840          | "+14"
  newfie   | -210         | "-0330"
}

// What can be wrong with a row. Only one with no artist is still a play, and a blank one is
// skipped.
type Damage =
  | no_offset
  | unknown_offset
  | no_such_day
  | no_start
  | extra_cell
  | open_quote
  | not_utf8
  | zeroed
  | no_artist
  | blank

data Track { artist: Artist, album: Album, title: Title, zone: Zone, is_in_second_log: Bool }

// `start` is in microseconds from `origin`.
data Row { track: Track, start: Int, damage: Damage? = none }

// Two hours before the end of 2027, in UTC.
const origin = Moment.from_seconds(1_830_290_400)
const second = 1_000_000
const minute = 60 * second
const window = 180 * minute
const day = 24 * 60 * minute

type Small = Int where 0 <= it <= 3

// The time on the station's clock, to the second.
fn Row.local(self) -> Moment {
  origin + 1s * @start.floor_div(second) + 1m * @track.zone.minutes
}

fn Row.is_stand_in(self) -> Bool { not (1990 <= time.date(@local()).year <= 2099) }

fn Row.date(self) -> Text { copy time.format(@local())[..10] }

fn Row.is_entry(self) -> Bool { @damage is none | some(:no_artist) and not @is_stand_in() }

fn Row.is_problem(self) -> Bool {
  @damage is not some(:blank) and (@damage is not none or @is_stand_in())
}

fn Row.csv(self) -> List<u8> {
  micros = @start.floor_mod(second)
  clock = time.format(@local())[..19] + if micros == 0 { "" } else { ".{micros.zero_pad(6)}" }
  start = match @damage {
    some(:no_offset) => clock
    some(:unknown_offset) => "{clock}-00:00"
    some(:no_such_day) => "2027-02-29{clock[10..]}Z"
    some(:no_start) => ""
    else => clock + @track.zone.written
  }

  artist = if @damage is some(:no_artist) { "" } else { @track.artist.written }
  cells = "{artist},{@track.album.written},{@track.title.written},{start}"
  match @damage {
    some(:extra_cell) => concat(["Show,", cells, ",\n"])
    some(:open_quote) => concat(["Show,", cells, ",\"\n"])
    some(:not_utf8) => concat([[0xff], ",", cells, "\n"])
    some(:zeroed) => concat(["Sh", zeros(512), "ow,", cells, "\n"])
    some(:blank) => concat([" ,,\r\n"])
    else => concat(["Show,", cells, "\r\n"])
  }
}

fn Row.credit(self) -> Artist? {
  if @damage is none and not @is_stand_in() { @track.artist } else { none }
}

fn Row.album(self) -> Int? {
  if @is_entry() { @track.album.number } else { none }
}

fn Row.title(self) -> Int? { @track.title.number }

// A row of the names list.
type Listing = artist(Artist, Artist) | album(Album, Album) | shared(Album)

// The model follows every path, which would take too long in hundreds of rows.
type ShortList = List<Listing> where it.size <= 16

fn Listing.csv(self) -> Text {
  match self {
    :artist(name, counts_as) => "artist,{name.written},{counts_as.written}"
    :album(name, counts_as) => "Album,{name.written},{counts_as.written}"
    :shared(name) => "SHARED,{name.written},"
  }
}

// The rows of each kind by their names' numbers. A blank name is 0.
data Numbered {
  artists: List<(Int, Int)> = [],
  albums: List<(Int, Int)> = [],
  shared: List<Int> = [],
}

fn Numbered.of(list: [Listing]) -> Numbered {
  var numbered = Numbered {}
  for listing in list {
    match listing {
      :artist(name, counts_as) => numbered.artists.push((name.number, counts_as.number))
      :album(name, counts_as) => numbered.albums.push((name.number else 0, counts_as.number else 0))
      :shared(name) => numbered.shared.push(name.number else 0)
    }
  }

  numbered
}

// Takes away the rows that lead nowhere further, until only those on or into a circle are left.
fn has_circle(rows: [(Int, Int)]) -> Bool {
  var left = rows.filter(((from, to)) => from != to)
  for _ in rows {
    left = left.filter(((_, to)) => left.any(((from, _)) => from == to))
  }

  not left.is_empty()
}

fn Numbered.is_refused(self) -> Bool {
  @shared.has(0)
    or @albums.any(((from, to)) => from == 0 or to == 0)
    or has_circle(@artists)
    or has_circle(@albums)
}

fn followed(name: Int, rows: [(Int, Int)]) -> List<Int> {
  own = rows.filter(((from, _)) => from == name)
  if own.is_empty() { return [name] }
  own.flat_map(((_, to)) => if to == name { [name] } else { followed(to, rows) })
}

fn Numbered.has_rows(self, artist: Artist) -> Bool {
  @artists.any(((from, _)) => from == artist.number)
}

// Returns the numbers of the artists that the credit counts toward, with its lead first.
fn Numbered.artists_in(self, credit: Artist) -> List<Int> {
  splits = splits_of(credit)
  sides = splits.first_where(((_, guest)) => @has_rows(guest)) else splits.last()
  if sides is some((host, guest)) and not @has_rows(credit) {
    return @artists_in(host) + @artists_in(guest)
  }

  followed(credit.number, @artists)
}

// A row among those of one artist or album. `artist` is the one that its repeats have to match.
data Counted { row: Row, place: Text, artist: Int? }

fn Counted.is_full(self) -> Bool { @artist is not none and @row.title() is not none }

fn Counted.play(self) -> (Int, Int, Int) { (@row.start, @artist else 0, @row.title() else 0) }

// The row isn't full, and whatever it does have matches a full one at the same moment.
fn Counted.repeats(self, other: Counted) -> Bool {
  not @is_full()
    and other.is_full()
    and @row.start == other.row.start
    and (@artist is none or @artist == other.artist)
    and (@row.title() is none or @row.title() == other.row.title())
}

// Returns the rows of each artist, or of each album. Only a shared title's key has a lead in it.
fn groups_of(rows: [Row], places: [Text], list: Numbered, rule: Str) -> List<List<Counted>> {
  var groups = Map<(Int, Int), List<Counted>>()
  for at, row in rows {
    artists: List<Int> = if row.credit() is some(credit) { list.artists_in(credit) } else { [] }
    lead = artists.get(0)
    if rule == "Artist" {
      for artist in Set.of(artists) {
        groups.get_or_insert((artist, 0), []).push(Counted { row, place: places[at], artist })
      }
    } else if row.album() is some(title) {
      for album in Set.of(followed(title, list.albums)) {
        owner = if list.shared.has(album) { lead else continue } else { 0 }
        groups.get_or_insert((album, owner), [])
          .push(Counted { row, place: places[at], artist: lead })
      }
    }
  }

  groups.values()
}

// The date of each play's first row, in the order of the logs. `counted` has no half-filled copies.
fn dates_shown(counted: [Counted]) -> List<Text> {
  var dates = Map<(Int, Int, Int), Text>()
  for each in counted.sorted_by(each => each.row.track.is_in_second_log) {
    _ = dates.get_or_insert(each.play(), each.row.date())
  }

  dates.values()
}

// What the model and the report have to agree on about a breach. Its rule is "Artist" or "Album".
data Breach {
  rule: Text,
  plays: Int,
  seconds: Int,        // from its first play to its last, rounded down
  places: List<Text>,  // everywhere that its plays are logged, sorted
}

Breach is Ordered

fn Breach.is_part_of(self, other: Breach) -> Bool {
  other.plays > @plays and @places.all(place => other.places.has(place))
}

// Tries every window for every name, and keeps those that aren't part of a fuller one.
fn breaches_among(groups: [List<Counted>], rule: Str, limit: Int, date: Text?) -> List<Breach> {
  var breaches = List<Breach>()
  for named in groups {
    // What a window holds only changes as one of its edges passes a play.
    var over = List<Breach>()
    for edge in named.map(each => each.row.start) {
      for opens in [edge - window, edge - window + 1, edge, edge + 1] {
        inside = named.filter(each => opens <= each.row.start < opens + window)
        counted = inside.filter(each => not inside.any(other => each.repeats(other)))
        played = Set.of(counted.map(each => each.play()))
        if played.size <= limit { continue }
        if date is some(asked) and not dates_shown(counted).has(asked) { continue }
        starts = inside.map(each => each.row.start).sorted()
        seconds = (starts[starts.size - 1] - starts[0]) / second
        places = inside.map(each => each.place).sorted()
        over.push_unique(Breach { rule, plays: played.size, seconds, places })
      }
    }

    breaches += over.filter(breach => not over.any(other => breach.is_part_of(other)))
  }

  breaches
}

// One run of the command. Its logs are 0.csv and 1.csv.
data Case {
  rows: List<Row>,
  artist_limit: Int,
  album_limit: Int,
  list: List<Listing> = [],
  date: Text? = none,
}

// Returns each row's log and line, as the report gives them.
fn Case.places(self) -> List<Text> {
  var last_lines = [1, 1], places = List<Text>()
  for row in @rows {
    log = Int(row.track.is_in_second_log)
    last_lines[log] += 1
    places.push("{log}.csv:{last_lines[log]}")
  }

  places
}

fn Case.expected_breaches(self) -> List<Breach> {
  list = Numbered.of(@list)
  artists = groups_of(@rows, @places(), list, "Artist")
  albums = groups_of(@rows, @places(), list, "Album")
  breaches = breaches_among(artists, "Artist", @artist_limit, @date)
    + breaches_among(albums, "Album", @album_limit, @date)
  breaches.sorted()
}

// Returns the place of each, or the date for a day that has no entry.
fn Case.expected_problems(self) -> List<Text> {
  places = @places()
  var problems = List<Text>()
  for at, row in @rows {
    if row.is_problem() { problems.push(places[at]) }
  }

  if @date is some(asked) and not @rows.any(row => row.is_entry() and row.date() == asked) {
    problems.push(asked)
  }

  problems.sorted()
}

// Saves the logs and the list on a simulated machine, and runs the real command on them.
fn Case.run(self) -> CommandResult {
  var logs = [copy header.bytes, copy header.bytes]
  for row in @rows { logs[Int(row.track.is_in_second_log)] += row.csv() }
  listings = @list.map(listing => listing.csv())

  var options = "--artist-limit {@artist_limit} --album-limit {@album_limit}"
  if not @list.is_empty() { options += " --names names.csv" }
  if @date is some(asked) { options += " --day {asked}" }
  machine.run("{options} 0.csv 1.csv", [
    ("0.csv", logs[0]),
    ("1.csv", logs[1]),
    ("names.csv", names_csv_of(listings.map(line => line[..]))),
  ])
}

fn number_in(word: Str) -> Int {
  word.trim_chars(ascii_set("(#)hms")).to_int() else panic("not a number")
}

// Reads the breaches back from the report, as a person would.
fn reported_breaches(text: Str) -> List<Breach> {
  var breaches = List<Breach>()
  for section in text.split_text("\n\n") {
    rule = section.cut(' ').0
    table_rows = section.lines().filter(line => line.contains(".csv:"))
    for line in section.lines() {
      ["Breach:", count, _, "in", hours, minutes, seconds, first, "to", last] =
        line.words().list() else continue
      span = number_in(hours) * 3600 + number_in(minutes) * 60 + number_in(seconds)
      places = table_rows[number_in(first) - 1..number_in(last)]
        .flat_map(row => row.words().filter(word => word.contains(".csv:")))
        .map(place => copy place.trim_suffix(","))
      breaches.push(Breach {
        rule,
        plays: number_in(count),
        seconds: span,
        places: places.sorted(),
      })
    }
  }

  breaches.sorted()
}

// Returns the place of each.
fn reported_problems(text: Str) -> List<Text> {
  text.split_text("\n\n")
    .filter(section => section.starts_with("Couldn't be checked:"))
    .flat_map(section => section.lines()[1..].map(line => copy line.trim().cut_text(": ").0))
    .sorted()
}

fn expect_agreement(case: Case) {
  outcome = case.run()
  if Numbered.of(case.list).is_refused() {
    expect outcome.exit_code == 2 and outcome.stdout == "" and outcome.stderr.contains("names.csv:")
    return
  }

  breaches = case.expected_breaches()
  problems = case.expected_problems()
  exit_code = if not breaches.is_empty() { 1 } else if not problems.is_empty() { 3 } else { 0 }
  expect reported_breaches(outcome.stdout) == breaches
  expect reported_problems(outcome.stdout) == problems
  expect outcome.stdout.contains("clean") == (exit_code == 0)
  expect outcome.exit_code == exit_code
  if case.date is some(asked) {
    expect outcome.stdout.ends_with(". This covers {asked} only.\n")
  }
}

// Plays start on a coarse grid, so that ties, repeats and plays on a window's edge are common.
type Slot = Int where 0 <= it <= 12
const step = 45 * minute

test "the report has exactly the model's breaches" (
  played: List<(Track, Slot)>,
  artist_limit: Small,
  album_limit: Small,
) with scenarios {
  rows = played.map(((track, slot)) => Row { track, start: slot * step })
  expect_agreement(Case { rows, artist_limit, album_limit })
}

// A play at one of only a few starts, whose artist may be left blank.
data Crowded { track: Track, slot: Small, has_artist: Bool }

const two_starts = [0, step]
const four_starts = [0, 2 * step, 4 * step, 6 * step]

fn rows_at(starts: [Int], played: [Crowded]) -> List<Row> {
  played.map(play => Row {
    track: play.track,
    start: starts[play.slot % starts.size],
    damage: if play.has_artist { none } else { :no_artist },
  })
}

test "the model agrees when many entries share a moment, and some are half filled" (
  played: List<Crowded>,
  artist_limit: Small,
  album_limit: Small,
) with scenarios {
  expect_agreement(Case { rows: rows_at(two_starts, played), artist_limit, album_limit })
}

// Most drawn lists have a flaw, so this leaves out the rows that would make one.
fn without_flaws(list: [Listing]) -> List<Listing> {
  var kept = List<Listing>()
  for listing in list {
    if not Numbered.of(kept + [listing]).is_refused() { kept.push(listing) }
  }

  kept
}

test "the model agrees with any names list" (
  played: List<Crowded>,
  drawn: ShortList,
  is_mended: Bool,
  artist_limit: Small,
  album_limit: Small,
) with scenarios {
  rows = rows_at(four_starts, played)
  list: List<Listing> = if is_mended { without_flaws(drawn) } else { drawn }
  expect_agreement(Case { rows, artist_limit, album_limit, list })
}

// These plays are around midnight, so a start's zone often decides which date it has.
test "the model agrees on one day, whose breaches may cross midnight" (
  played: List<Crowded>,
  drawn: ShortList,
  artist_limit: Small,
  album_limit: Small,
) with scenarios {
  rows = rows_at(four_starts, played)
  for date in ["2027-12-31", "2028-01-01"] {
    expect_agreement(Case { rows, artist_limit, album_limit, list: without_flaws(drawn), date })
  }
}

// Each of these looks like the first day to code that drops part of a date. On the last days of
// 1989 and 2099, a start's zone can decide whether it's a stand-in.
table Day     | days: Int {
  first       | 0
  next        | 1
  next_month  | 31
  next_year   | 366
  end_of_1989 | -13_879
  end_of_2099 | 26_298
  before_1970 | -21_184
  far_future  | 2_900_000
}

table Nudge    | micros: Int {
  exact        | 0
  just_early   | -1
  just_late    | 1
  second_early | -second
  second_late  | second
}

test "the model agrees on far-off days, just off the grid, and among bad rows" (
  played: List<(Track, Day, Slot, Nudge, Damage?)>,
  artist_limit: Small,
  album_limit: Small,
) with scenarios {
  rows = played.map(((track, when, slot, nudge, damage)) => {
    Row { track, start: when.days * day + slot * step + nudge.micros, damage }
  })

  case = Case { rows, artist_limit, album_limit }
  expect_agreement(case)
  if rows.first() is some(row) { expect_agreement(Case { ..case, date: row.date() }) }
}

// Generated lists are short, so this makes a station's week, with starts at any microsecond.
test "the model agrees over a week of logs" (
  seed: u32,
  drawn: ShortList,
  artist_limit: Small,
  album_limit: Small,
) with scenarios {
  var rng = random.new(seed), rows = List<Row>()
  for _ in 0..200 {
    track = Track {
      artist: Artist.all[rng.below(Artist.all.size)],
      album: Album.all[rng.below(Album.all.size)],
      title: Title.all[rng.below(Title.all.size)],
      zone: Zone.all[rng.below(Zone.all.size)],
      is_in_second_log: rng.below(2) == 0,
    }

    damage = Damage.all.get(rng.below(10 * Damage.all.size))
    row = Row { track, start: rng.below(7 * day), damage }
    rows.push(row)

    // Half the plays are logged again, or played again at or beside a window's edge.
    again = Track { ..track, zone: :india, is_in_second_log: not track.is_in_second_log }
    if [0, 1, window - 1, window, window + 1].get(rng.below(10)) is some(gap) {
      rows.push(Row { track: again, start: row.start + gap })
    }

    // Some are also logged with no title, or with no artist.
    match rng.below(10) {
      0 => rows.push(Row { track: Track { ..again, title: :untitled }, start: row.start })
      1 => rows.push(Row { track: again, start: row.start, damage: :no_artist })
      else => {}
    }
  }

  case = Case { rows, artist_limit, album_limit, list: without_flaws(drawn) }
  expect_agreement(case)
  expect_agreement(Case { ..case, date: rows[0].date() })
}
