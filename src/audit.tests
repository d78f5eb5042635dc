import ./helpers { log_of, names_csv_of }

const limits = Limits { artist: 2, album: 1 }

// Describes each breach by its rule and the titles of its plays.
fn breaches_in(all_logs: [Log], rows: [Str] = [], day: Date? = none) -> List<Text> {
  list = name_list.parse(names_csv_of(rows))
  check(all_logs, list, limits, day).findings.flat_map(finding => finding.breaches.map(breach => {
    titles = finding.plays[breach.from..breach.to].map(play => play.identity.title)
    "{finding.rule.name}: {titles.join(" ")}"
  }))
}

test "a breach crosses shows, logs and midnight" {
  monday =
    log_of(["Late,Queen,,a,2027-01-04T22:30:00-05:00", "Later,Queen,,b,2027-01-04T23:59:00-05:00"])
  tuesday = log_of(["Night,queen,,c,2027-01-05T01:29:59-05:00"])
  expect check([monday], NameList.empty(), limits).verdict == :clean
  expect breaches_in([tuesday, monday]) == ["artist: a b c"]
}

test "when the clocks go forward, plays are closer than they look" {
  log = log_of([
    "N,Queen,Jazz,a,2027-03-14T01:00:00-05:00", "N,Queen,Jazz,b,2027-03-14T04:30:00-04:00",
  ])
  expect breaches_in([log]) == ["album: a b"]
}

test "when the clocks go back, plays are further apart than they look" {
  log = log_of([
    "N,Queen,Jazz,a,2026-11-01T00:30:00-04:00", "N,Queen,Jazz,b,2026-11-01T02:45:00-05:00",
  ])
  expect breaches_in([log]) == []
}

test "overlapping logs don't make a breach, but playing a track again does" {
  log = log_of(["Drive,Queen,Jazz,a,2027-01-06T14:00:00Z"])
  expect check([log, log, log], NameList.empty(), limits).verdict == :clean
  expect breaches_in([log, log_of(["Drive,Queen,Jazz,a,2027-01-06T15:00:00Z"])]) == ["album: a a"]
}

test "a compilation is one album" {
  log = log_of(["D,Queen,Now 5,a,2027-01-06T14:00:00Z", "D,ABBA,Now 5,b,2027-01-06T14:05:00Z"])
  expect breaches_in([log]) == ["album: a b"]
}

test "a play counts toward an album that only one of its entries names" {
  bare = log_of(["D,Queen,,a,2027-01-06T14:00:00Z"])
  full = log_of(["D,Queen,Jazz,a,2027-01-06T14:00:00Z", "D,Queen,Jazz,b,2027-01-06T14:05:00Z"])
  expect breaches_in([bare, full]) == ["album: a b"]
}

test "a half-filled entry counts toward an album that its full one doesn't name" {
  full = log_of(["D,Queen,,a,2027-01-06T14:00:00Z", "D,Queen,Jazz,b,2027-01-06T14:05:00Z"])
  half = log_of(["D,Queen,Jazz,,2027-01-06T14:00:00Z"])
  expect breaches_in([full, half]) == ["album:  b"]
}

test "an artist and an album with one name are counted apart" {
  log = log_of(["D,Queen,Queen,a,2027-01-06T14:00:00Z", "D,Queen,Jazz,b,2027-01-06T14:05:00Z"])
  expect check([log], NameList.empty(), limits).verdict == :clean
}

test "a problem is never clean, and doesn't hide a breach" {
  vague = log_of(["D,Queen,Jazz,a,2027-01-06T14:00:00"])
  busy = log_of(["D,Queen,Jazz,a,2027-01-06T14:00:00Z", "D,Queen,Jazz,b,2027-01-06T14:05:00Z"])
  expect check([log_of([]), vague], NameList.empty(), limits).verdict == :incomplete
  expect check([vague, busy], NameList.empty(), limits).verdict == :breached
}

test "an album counts toward each of its rows, in place of itself, and is never split" {
  log = log_of([
    "D,Queen,Box ft Extras,a,2027-01-06T14:00:00Z",
    "D,ABBA,One,b,2027-01-06T14:05:00Z",
    "D,Blur,Two,c,2027-01-06T14:10:00Z",
    "D,Blur,Box ft Extras,d,2027-01-06T14:15:00Z",
    "D,Cher,Box,e,2027-01-06T14:20:00Z",
  ])

  expect breaches_in([log], ["album,Box ft Extras,One", "album,Box ft Extras,Two"])
    == ["album: a b d", "album: a c d"]
  expect breaches_in([log], ["artist,Box ft Extras,One"]) == ["album: a d"]
}

test "a counts as is never split" {
  log = log_of([
    "D,Duo,,a,2027-01-06T14:00:00Z",
    "D,A,,b,2027-01-06T14:05:00Z",
    "D,A ft B,,c,2027-01-06T14:10:00Z",
  ])

  expect breaches_in([log], ["artist,Duo,A ft B"]) == []
  expect breaches_in([log], ["artist,Duo,A ft B", "artist,A ft B,A"]) == ["artist: a b c"]
}

test "a shared title goes by the lead, and an entry with no artist has none" {
  log = log_of([
    "D,Duo,Hits,a,2027-01-06T14:00:00Z",
    "D,B ft A,Hits,b,2027-01-06T14:05:00Z",
    "D,A ft C,Hits,c,2027-01-06T14:10:00Z",
    "D,,Hits,d,2027-01-06T14:15:00Z",
    "D,,Hits,e,2027-01-06T14:20:00Z",
  ])

  expect breaches_in([log], ["shared,Hits,"]) == []
  expect breaches_in([log], ["shared,Hits,", "artist,Duo,B", "artist,Duo,C"]) == ["album: a b"]
  expect breaches_in([log], ["shared,Hits,", "album,Hits,Best"]) == ["album: a b c d e"]
}

fn january(day: Int) -> Date { Date.of(2027, 1, day) else panic("not in January") }

fn breaches_on(day: Int, all_logs: [Log]) -> List<Text> { breaches_in(all_logs, day: january(day)) }

test "a breach that crosses midnight is on both days, whole, and others are on their own" {
  log = log_of([
    "N,Queen,,a,2027-01-04T21:00:00-05:00",
    "N,Queen,,b,2027-01-04T22:30:00-05:00",
    "N,Queen,,c,2027-01-04T23:59:59-05:00",
    "N,Queen,,d,2027-01-05T00:00:00-05:00",
    "N,Queen,,e,2027-01-05T02:59:59-05:00",
    "N,Queen,,f,2027-01-05T02:59:59.5-05:00",
  ])

  expect breaches_on(3, [log]) == []
  expect breaches_on(4, [log]) == ["artist: a b c", "artist: b c d"]
  expect breaches_on(5, [log]) == ["artist: b c d", "artist: d e f"]
}

test "a play is on its written date, even between two plays of another" {
  log = log_of([
    "N,Queen,,a,2027-01-04T20:00:00-05:00",
    "N,Queen,,b,2027-01-05T01:10:00Z",
    "N,Queen,,c,2027-01-04 20:20:00-05",
  ])

  expect breaches_on(each(4, 5), [log]) == ["artist: a b c"]
}

test "a repeated play is on the day of its first full entry" {
  studio =
    log_of(["N,Queen,Jazz,a,2027-01-04T18:00:00-05:00", "N,Queen,Jazz,b,2027-01-04T20:00:00-05:00"])
  stream = log_of(["N,Queen,Jazz,b,2027-01-05T01:00:00Z"])
  untitled = log_of(["N,Queen,Jazz,,2027-01-05T01:00:00Z"])
  expect breaches_on(5, [stream, studio]) == ["album: a b"]
  expect breaches_on(5, [studio, stream]) == []
  expect breaches_on(5, [untitled, studio]) == []

  // The day has an entry, though that isn't shown.
  expect check([studio, stream], NameList.empty(), limits, january(5)).verdict == :clean
}

test "a day that no entry has is never clean" {
  rows: List<Str> = each([], ["N,Queen,Jazz,a,2027-01-04T23:00:00-05:00"])
  outcome = check([log_of(rows)], NameList.empty(), limits, january(5))
  expect outcome.verdict == :incomplete and outcome.day == january(5) and outcome.is_day_empty
}

test "another day's problem still keeps a day from being clean" {
  log = log_of(["N,Queen,Jazz,a,2027-01-05T12:00:00Z", "N,Queen,Jazz,b,2027-01-01T12:00:00"])
  outcome = check([log], NameList.empty(), limits, january(5))
  expect outcome.verdict == :incomplete and not outcome.is_day_empty
}
