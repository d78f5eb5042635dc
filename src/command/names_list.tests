// Tests the command with --names.
import server/scenarios { CommandResult }
import ../helpers { csv_of, names_csv_of }
import ./machine { run }

test "a credit and each of its sides count as their rows say" with scenarios {
  first = csv_of([
    "Drive,PUFF DADDY and Faith Evans,No Way Out,I'll Be Missing You,2027-01-05T21:00:00-05:00",
    "Drive,Puff Daddy feat. P. Diddy,Forever,Satisfy You,2027-01-05T22:00:00-05:00",
    "Drive,Usher feat. P. Diddy,8701,I Need a Girl,2027-01-05T23:00:00-05:00",
  ])

  second = csv_of(["Late,Diddy,Forever,Satisfy You,2027-01-05T22:00:00-05:00"])

  list = names_csv_of([
    "artist,Puff Daddy & Faith Evans,Puff Daddy",
    "artist,Puff Daddy & Faith Evans,Faith Evans",
    "artist,Puff Daddy,Diddy",
    "artist,P. Diddy,Diddy",
  ])

  outcome = run("--artist-limit 2 --album-limit 3 --names names.csv a.csv b.csv", [
    ("a.csv", first),
    ("b.csv", second),
    ("names.csv", list),
  ])
  expect outcome == CommandResult {
    exit_code: 1,
    stdout: """
      Artist "Diddy" went over the limit of 2 in three hours:
        Breach: 3 plays in 2h 00m 00s (#1 to #3)
          #  Start                      Artist                      Title                Album       Show   Logged at
          1  2027-01-05T21:00:00-05:00  PUFF DADDY and Faith Evans  I'll Be Missing You  No Way Out  Drive  a.csv:2
          2  2027-01-05T22:00:00-05:00  Puff Daddy feat. P. Diddy   Satisfy You          Forever     Drive  a.csv:3, b.csv:2
          3  2027-01-05T23:00:00-05:00  Usher feat. P. Diddy        I Need a Girl        8701        Drive  a.csv:4

      Logs:
        a.csv: 3 entries checked
        b.csv: 1 entry checked

      Result: 1 breach.

      """,
  }
}

test "a row whose names match keeps that name whole" with scenarios {
  log = csv_of([
    "Drive,10 Ft. Ganja Plant,Bush Rock,Bush Rock,2027-01-05T09:00:00-05:00",
    "Drive,10 Ft. Ganja Plant feat. Prince Jazzbo,Presents,Recession,2027-01-05T10:00:00-05:00",
    "Drive,Paul McCartney,McCartney,Junk,2027-01-05T12:00:00-05:00",
    "Drive,Wings,Band on the Run,Jet,2027-01-05T14:00:00-05:00",
    "Drive,Wings,Venus and Mars,Letting Go,2027-01-05T14:30:00-05:00",
  ])

  list = names_csv_of([
    "artist,10 Ft. Ganja Plant,10 Ft. Ganja Plant",
    "artist,Wings,Wings",
    "artist,Wings,Paul McCartney",
  ])

  outcome = run("--artist-limit 1 --album-limit 3 --names names.csv a.csv", [
    ("a.csv", log),
    ("names.csv", list),
  ])
  expect outcome == CommandResult {
    exit_code: 1,
    stdout: """
      Artist "10 Ft. Ganja Plant" went over the limit of 1 in three hours:
        Breach: 2 plays in 1h 00m 00s (#1 to #2)
          #  Start                      Artist                                  Title      Album      Show   Logged at
          1  2027-01-05T09:00:00-05:00  10 Ft. Ganja Plant                      Bush Rock  Bush Rock  Drive  a.csv:2
          2  2027-01-05T10:00:00-05:00  10 Ft. Ganja Plant feat. Prince Jazzbo  Recession  Presents   Drive  a.csv:3

      Artist "Paul McCartney" went over the limit of 1 in three hours:
        Breach: 3 plays in 2h 30m 00s (#1 to #3)
          #  Start                      Artist          Title       Album            Show   Logged at
          1  2027-01-05T12:00:00-05:00  Paul McCartney  Junk        McCartney        Drive  a.csv:4
          2  2027-01-05T14:00:00-05:00  Wings           Jet         Band on the Run  Drive  a.csv:5
          3  2027-01-05T14:30:00-05:00  Wings           Letting Go  Venus and Mars   Drive  a.csv:6

      Artist "Wings" went over the limit of 1 in three hours:
        Breach: 2 plays in 0h 30m 00s (#1 to #2)
          #  Start                      Artist  Title       Album            Show   Logged at
          1  2027-01-05T14:00:00-05:00  Wings   Jet         Band on the Run  Drive  a.csv:5
          2  2027-01-05T14:30:00-05:00  Wings   Letting Go  Venus and Mars   Drive  a.csv:6

      Logs:
        a.csv: 5 entries checked

      Result: 3 breaches.

      """,
  }
}

test "an album's rows are followed, and a shared title is one album for each lead" with scenarios {
  log = csv_of([
    "Drive,The Beatles,Abbey Road (Remastered),Something,2027-01-05T19:00:00-05:00",
    "Drive,Beatles,Abbey Road,Because,2027-01-05T19:10:00-05:00",
    "Drive,The Beatles feat. Billy Preston,abbey road,I Want You,2027-01-05T19:20:00-05:00",
    "Drive,Queen feat. David Bowie,Greatest Hits (Deluxe),Under Pressure,2027-01-05T20:00:00-05:00",
    "Drive,Journey,Greatest Hits,Lights,2027-01-05T20:10:00-05:00",
    "Drive,Queen,Greatest Hits,Killer Queen,2027-01-05T20:20:00-05:00",
    "Drive,Blondie,Greatest Hits,Atomic,2027-01-05T20:30:00-05:00",
    "Drive,,Greatest Hits,Refugee,2027-01-05T20:40:00-05:00",
    "Drive,Queen,Greatest Hits,Flash,2027-01-05T20:50:00-05:00",
  ])

  list = names_csv_of([
    "album,Abbey Road (Remastered),Abbey Road",
    "album,Greatest Hits (Deluxe),Greatest Hits",
    "shared,Greatest Hits,",
  ])

  outcome = run("--artist-limit 4 --album-limit 2 --names names.csv a.csv", [
    ("a.csv", log),
    ("names.csv", list),
  ])
  expect outcome == CommandResult {
    exit_code: 1,
    stdout: """
      Album "Abbey Road" went over the limit of 2 in three hours:
        Breach: 3 plays in 0h 20m 00s (#1 to #3)
          #  Start                      Artist                           Title       Album                    Show   Logged at
          1  2027-01-05T19:00:00-05:00  The Beatles                      Something   Abbey Road (Remastered)  Drive  a.csv:2
          2  2027-01-05T19:10:00-05:00  Beatles                          Because     Abbey Road               Drive  a.csv:3
          3  2027-01-05T19:20:00-05:00  The Beatles feat. Billy Preston  I Want You  abbey road               Drive  a.csv:4

      Album "Greatest Hits" by "Queen" went over the limit of 2 in three hours:
        Breach: 3 plays in 0h 50m 00s (#1 to #3)
          #  Start                      Artist                   Title           Album                   Show   Logged at
          1  2027-01-05T20:00:00-05:00  Queen feat. David Bowie  Under Pressure  Greatest Hits (Deluxe)  Drive  a.csv:5
          2  2027-01-05T20:20:00-05:00  Queen                    Killer Queen    Greatest Hits           Drive  a.csv:7
          3  2027-01-05T20:50:00-05:00  Queen                    Flash           Greatest Hits           Drive  a.csv:10

      Couldn't be checked:
        a.csv:9: the artist is blank

      Logs:
        a.csv: 9 entries checked, 1 problem

      Result: 2 breaches, and 1 problem that may hide more.

      """,
  }
}

test "a list with no rows changes nothing" with scenarios {
  log = csv_of(["Late,Queen,Jazz,Mustapha,2027-01-04T23:00:00-05:00"])
  files: List<(Str, [u8])> = [("a.csv", log), ("names.csv", names_csv_of([]))]
  expect run("--artist-limit 2 --album-limit 1 --names names.csv a.csv", files)
    == run("--artist-limit 2 --album-limit 1 a.csv", files)
}

test "a bad list exits with 2, says where, and has no verdict" with scenarios {
  log = csv_of(["Drive,Queen,Jazz,Mustapha,2027-01-05T12:00:00-05:00"])
  (list, reason) = each(
    (
      names_csv_of([
        "artist,Puff Daddy,Diddy",
        "artist,Diddy,P. Diddy",
        "artist,P. Diddy,puff daddy",
      ]),
      `names.csv:2: the rows lead in a circle, from "Puff Daddy" back to itself`,
    ),
    (
      names_csv_of(["artist,Puff Daddy,Diddy", "band,Wings,Paul McCartney"]),
      `names.csv:3: the kind "band" isn't artist, album or shared`,
    ),
    (
      "\u{feff}\nkind,name,counts as,notes artist,Puff Daddy,Diddy,old\n",
      "names.csv:2: the header has a kind or a time in it, so rows may have run into its line",
    ),
    ("", "names.csv: it's empty, without even a header"),
  )

  outcome = run("--artist-limit 4 --album-limit 3 --names names.csv a.csv", [
    ("a.csv", log),
    ("names.csv", list),
  ])
  expect outcome == CommandResult { exit_code: 2, stderr: "playcheck: {reason}\n" }
}

test "a missing list exits with 2, is named, and has no verdict" with scenarios {
  log = csv_of(["Late,Queen,Jazz,Mustapha,2027-01-04T23:00:00-05:00"])
  outcome = run("--artist-limit 2 --album-limit 1 --names gone.csv a.csv", [("a.csv", log)])
  expect outcome == CommandResult {
    exit_code: 2,
    stderr: "playcheck: gone.csv: it can't be read: no such file or folder\n",
  }
}
