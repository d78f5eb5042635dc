// Tests that the command counts a play once, however often and however fully it's logged.
import server/scenarios { CommandResult }
import ../helpers { csv_of }
import ./machine { run }

test "a repeat is one play, however it's credited" with scenarios {
  first = csv_of([
    "Drive,Drake,Take Care,Take Care,2027-01-05T16:00:00-05:00",
    "Drive,Rihanna,Anti,Needed Me,2027-01-05T17:00:00-05:00",
  ])

  second = csv_of([
    "Late,Drake feat. Rihanna,Take Care,Take Care,2027-01-05T16:00:00-05:00",
    "Late,Drake ft Rihanna,Take Care,,2027-01-05T16:00:00-05:00",
  ])

  outcome =
    run("--artist-limit 1 --album-limit 1 a.csv b.csv", [("a.csv", first), ("b.csv", second)])
  expect outcome == CommandResult {
    exit_code: 1,
    stdout: """
      Artist "Rihanna" went over the limit of 1 in three hours:
        Breach: 2 plays in 1h 00m 00s (#1 to #2)
          #  Start                      Artist               Title      Album      Show   Logged at
          1  2027-01-05T16:00:00-05:00  Drake feat. Rihanna  Take Care  Take Care  Late   b.csv:2, b.csv:3
          2  2027-01-05T17:00:00-05:00  Rihanna              Needed Me  Anti       Drive  a.csv:3

      Logs:
        a.csv: 2 entries checked
        b.csv: 2 entries checked

      Result: 1 breach.

      """,
  }
}

test "a copy with no title is a repeat" with scenarios {
  first = csv_of(["Drive,Queen,Jazz,Mustapha,2027-01-06T12:00:00-05:00"])

  second = csv_of(["Drive,Queen,Jazz,,2027-01-06T17:00:00Z"])

  outcome =
    run("--artist-limit 1 --album-limit 1 a.csv b.csv", [("a.csv", first), ("b.csv", second)])
  expect outcome == CommandResult {
    stdout: """
      Logs:
        a.csv: 1 entry checked
        b.csv: 1 entry checked

      Result: clean. No artist or album went over its limit.

      """,
  }
}

test "a copy with no artist is a repeat and a problem, and its play is shown in full"
    with scenarios {
  first = csv_of(["Drive,,JAZZ,Mustapha,2027-01-06T12:00:00-05:00"])

  second = csv_of([
    "Noon,Queen,Jazz,Mustapha,2027-01-06T12:00:00-05:00",
    "Noon,Queen,Jazz,Jealousy,2027-01-06T12:30:00-05:00",
  ])

  outcome =
    run("--artist-limit 3 --album-limit 1 a.csv b.csv", [("a.csv", first), ("b.csv", second)])
  expect outcome == CommandResult {
    exit_code: 1,
    stdout: """
      Album "Jazz" went over the limit of 1 in three hours:
        Breach: 2 plays in 0h 30m 00s (#1 to #2)
          #  Start                      Artist  Title     Album  Show  Logged at
          1  2027-01-06T12:00:00-05:00  Queen   Mustapha  Jazz   Noon  a.csv:2, b.csv:2
          2  2027-01-06T12:30:00-05:00  Queen   Jealousy  Jazz   Noon  b.csv:3

      Couldn't be checked:
        a.csv:2: the artist is blank

      Logs:
        a.csv: 1 entry checked, 1 problem
        b.csv: 2 entries checked

      Result: 1 breach, and 1 problem that may hide more.

      """,
  }
}

test "a copy with no artist leaves a run incomplete, and not in breach" with scenarios {
  full = csv_of(["Drive,Queen,Jazz,Mustapha,2027-01-06T12:00:00-05:00"])
  half = csv_of(["Drive,,Jazz,{each("Mustapha", "")},2027-01-06T12:00:00-05:00"])
  outcome = run("--artist-limit 1 --album-limit 1 a.csv b.csv", [("a.csv", full), ("b.csv", half)])
  expect outcome.exit_code == 3
}

test "a copy goes with the first full entry that fits, and counts if none does" with scenarios {
  first = csv_of([
    "Drive,Queen,Jazz,Mustapha,2027-01-06T12:00:00-05:00",
    "Drive,Queen,Innuendo,Headlong,2027-01-06T12:00:00-05:00",
  ])

  second = csv_of([
    "Drive,Queen,Innuendo,,2027-01-06T12:00:00-05:00",
    "Drive,Queen,The Game,,2027-01-06T12:40:00-05:00",
  ])

  outcome =
    run("--artist-limit 2 --album-limit 1 a.csv b.csv", [("a.csv", first), ("b.csv", second)])
  expect outcome == CommandResult {
    exit_code: 1,
    stdout: """
      Artist "Queen" went over the limit of 2 in three hours:
        Breach: 3 plays in 0h 40m 00s (#1 to #3)
          #  Start                      Artist  Title     Album     Show   Logged at
          1  2027-01-06T12:00:00-05:00  Queen   Mustapha  Jazz      Drive  a.csv:2, b.csv:2
          2  2027-01-06T12:00:00-05:00  Queen   Headlong  Innuendo  Drive  a.csv:3
          3  2027-01-06T12:40:00-05:00  Queen             The Game  Drive  b.csv:3

      Logs:
        a.csv: 2 entries checked
        b.csv: 2 entries checked

      Result: 1 breach.

      """,
  }
}
