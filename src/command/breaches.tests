// Tests which plays the command reports as a breach.
import server/scenarios { CommandResult }
import ../helpers { csv_of }
import ./machine { run }

test "a breach crosses shows, overlapping logs, midnight and a clock change" with scenarios {
  saturday = csv_of([
    "Late,Blondie,Parallel Lines,Picture This,2026-10-31T23:10:00-04:00",
    "Late,Queen,Jazz,Mustapha,2026-10-31T23:30:00-04:00",
    "Night,Blondie,Autoamerican,Rapture,2026-11-01T01:20:00-04:00",
  ])

  sunday = csv_of([
    "Night,Blondie,Autoamerican,Rapture,2026-11-01T01:20:00-04:00",
    "Night,Queen,Jazz,Jealousy,2026-11-01T01:40:00-04:00",
    "Night,Blondie,Eat to the Beat,Atomic,2026-11-01T01:05:00-05:00",
    "Night,Queen,Jazz,Fun It,2026-11-01T01:45:00-05:00",
  ])

  outcome = run("--artist-limit 2 --album-limit 2 sat.csv sun.csv", [
    ("sat.csv", saturday),
    ("sun.csv", sunday),
  ])
  expect outcome == CommandResult {
    exit_code: 1,
    stdout: """
      Artist "Blondie" went over the limit of 2 in three hours:
        Breach: 3 plays in 2h 55m 00s (#1 to #3)
          #  Start                      Artist   Title         Album            Show   Logged at
          1  2026-10-31T23:10:00-04:00  Blondie  Picture This  Parallel Lines   Late   sat.csv:2
          2  2026-11-01T01:20:00-04:00  Blondie  Rapture       Autoamerican     Night  sat.csv:4, sun.csv:2
          3  2026-11-01T01:05:00-05:00  Blondie  Atomic        Eat to the Beat  Night  sun.csv:4

      Logs:
        sat.csv: 3 entries checked
        sun.csv: 4 entries checked

      Result: 1 breach.

      """,
  }
}

test "a window ends just short of three hours, for an artist or a compilation" with scenarios {
  log = csv_of([
    "Noon,Queen,Jazz,Mustapha,2027-01-05T12:00:00Z",
    "Noon,Queen,Innuendo,Headlong,2027-01-05T13:00:00Z",
    "Noon,Queen,The Game,Save Me,2027-01-05T14:00:00Z",
    "Drive,Queen,The Works,Radio Ga Ga,2027-01-05T15:00:00Z",
    "Drive,ABBA,Now 5,Tiger,2027-01-05T16:00:00Z",
    "Drive,Blur,Now 5,Song 2,2027-01-05T17:00:00Z",
    "Drive,Cher,Now 5,Believe,2027-01-05T18:59:59Z",
  ])

  outcome = run("--artist-limit 2 --album-limit 2 log.csv", [("log.csv", log)])
  expect outcome == CommandResult {
    exit_code: 1,
    stdout: """
      Artist "Queen" went over the limit of 2 in three hours:
        Breach: 3 plays in 2h 00m 00s (#1 to #3)
        Breach: 3 plays in 2h 00m 00s (#2 to #4)
          #  Start                 Artist  Title        Album      Show   Logged at
          1  2027-01-05T12:00:00Z  Queen   Mustapha     Jazz       Noon   log.csv:2
          2  2027-01-05T13:00:00Z  Queen   Headlong     Innuendo   Noon   log.csv:3
          3  2027-01-05T14:00:00Z  Queen   Save Me      The Game   Noon   log.csv:4
          4  2027-01-05T15:00:00Z  Queen   Radio Ga Ga  The Works  Drive  log.csv:5

      Album "Now 5" went over the limit of 2 in three hours:
        Breach: 3 plays in 2h 59m 59s (#1 to #3)
        The artists differ, so this is a compilation, or albums that share a title.
          #  Start                 Artist  Title    Album  Show   Logged at
          1  2027-01-05T16:00:00Z  ABBA    Tiger    Now 5  Drive  log.csv:6
          2  2027-01-05T17:00:00Z  Blur    Song 2   Now 5  Drive  log.csv:7
          3  2027-01-05T18:59:59Z  Cher    Believe  Now 5  Drive  log.csv:8

      Logs:
        log.csv: 7 entries checked

      Result: 3 breaches.

      """,
  }
}
