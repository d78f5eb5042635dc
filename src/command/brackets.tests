// Tests which brackets the command drops from a credit.
import server/scenarios { CommandResult }
import ../helpers { csv_of, names_csv_of }
import ./machine { run }

test "a bracket may touch the lead" with scenarios {
  log = csv_of([
    "Noon,Drake,,Track 1,2027-01-05T12:00:00Z",
    "Noon,Rihanna,,Track 2,2027-01-05T12:10:00Z",
    "Noon,Drake(feat. Rihanna feat. Future),,Track 3,2027-01-05T12:20:00Z",
    `Noon,"Drake[ft. Rihanna, ft. Sting]",,Track 4,2027-01-05T12:30:00Z`,
    "Noon,The The,,Track 5,2027-01-05T12:40:00Z",
    "Noon,The The,,Track 6,2027-01-05T12:50:00Z",
    "Noon,The The(feat. Sting),,Track 7,2027-01-05T13:00:00Z",
  ])

  outcome = run("--artist-limit 2 --album-limit 2 log.csv", [("log.csv", log)])
  expect outcome == CommandResult {
    exit_code: 1,
    stdout: """
      Artist "Drake" went over the limit of 2 in three hours:
        Breach: 3 plays in 0h 30m 00s (#1 to #3)
          #  Start                 Artist                             Title    Album  Show  Logged at
          1  2027-01-05T12:00:00Z  Drake                              Track 1         Noon  log.csv:2
          2  2027-01-05T12:20:00Z  Drake(feat. Rihanna feat. Future)  Track 3         Noon  log.csv:4
          3  2027-01-05T12:30:00Z  Drake[ft. Rihanna, ft. Sting]      Track 4         Noon  log.csv:5

      Artist "Rihanna" went over the limit of 2 in three hours:
        Breach: 3 plays in 0h 20m 00s (#1 to #3)
          #  Start                 Artist                             Title    Album  Show  Logged at
          1  2027-01-05T12:10:00Z  Rihanna                            Track 2         Noon  log.csv:3
          2  2027-01-05T12:20:00Z  Drake(feat. Rihanna feat. Future)  Track 3         Noon  log.csv:4
          3  2027-01-05T12:30:00Z  Drake[ft. Rihanna, ft. Sting]      Track 4         Noon  log.csv:5

      Artist "The The" went over the limit of 2 in three hours:
        Breach: 3 plays in 0h 20m 00s (#1 to #3)
          #  Start                 Artist                Title    Album  Show  Logged at
          1  2027-01-05T12:40:00Z  The The               Track 5         Noon  log.csv:6
          2  2027-01-05T12:50:00Z  The The               Track 6         Noon  log.csv:7
          3  2027-01-05T13:00:00Z  The The(feat. Sting)  Track 7         Noon  log.csv:8

      Logs:
        log.csv: 7 entries checked (7 with no album)

      Result: 3 breaches.

      """,
  }
}

test "a guest's own round bracket doesn't close a square one" with scenarios {
  log = csv_of([
    "Noon,Sunn O))),,Track 1,2027-01-05T12:00:00Z",
    "Noon,Boris (feat. Sunn O)))),,Track 2,2027-01-05T12:10:00Z",
    "Noon,Boris [feat. Sunn O)))],,Track 3,2027-01-05T12:20:00Z",
  ])

  outcome = run("--artist-limit 2 --album-limit 2 log.csv", [("log.csv", log)])
  expect outcome == CommandResult {
    exit_code: 1,
    stdout: """
      Artist "Sunn O)))" went over the limit of 2 in three hours:
        Breach: 3 plays in 0h 20m 00s (#1 to #3)
          #  Start                 Artist                   Title    Album  Show  Logged at
          1  2027-01-05T12:00:00Z  Sunn O)))                Track 1         Noon  log.csv:2
          2  2027-01-05T12:10:00Z  Boris (feat. Sunn O))))  Track 2         Noon  log.csv:3
          3  2027-01-05T12:20:00Z  Boris [feat. Sunn O)))]  Track 3         Noon  log.csv:4

      Logs:
        log.csv: 3 entries checked (3 with no album)

      Result: 1 breach.

      """,
  }
}

test "a bracket that's closed by the wrong shape is still dropped" with scenarios {
  log = csv_of([
    "Noon,Rihanna,,Track 1,2027-01-05T12:00:00Z",
    "Noon,Drake (feat. Rihanna],,Track 2,2027-01-05T12:10:00Z",
    "Noon,Little Feat ft. Rihanna,,Track 3,2027-01-05T12:20:00Z",
    "Noon,Little Feat,,Track 4,2027-01-05T12:30:00Z",
    "Noon,Sting feat. Little Feat,,Track 5,2027-01-05T12:40:00Z",
  ])

  outcome = run("--artist-limit 2 --album-limit 2 log.csv", [("log.csv", log)])
  expect outcome == CommandResult {
    exit_code: 1,
    stdout: """
      Artist "Rihanna" went over the limit of 2 in three hours:
        Breach: 3 plays in 0h 20m 00s (#1 to #3)
          #  Start                 Artist                   Title    Album  Show  Logged at
          1  2027-01-05T12:00:00Z  Rihanna                  Track 1         Noon  log.csv:2
          2  2027-01-05T12:10:00Z  Drake (feat. Rihanna]    Track 2         Noon  log.csv:3
          3  2027-01-05T12:20:00Z  Little Feat ft. Rihanna  Track 3         Noon  log.csv:4

      Artist "Little Feat" went over the limit of 2 in three hours:
        Breach: 3 plays in 0h 20m 00s (#1 to #3)
          #  Start                 Artist                   Title    Album  Show  Logged at
          1  2027-01-05T12:20:00Z  Little Feat ft. Rihanna  Track 3         Noon  log.csv:4
          2  2027-01-05T12:30:00Z  Little Feat              Track 4         Noon  log.csv:5
          3  2027-01-05T12:40:00Z  Sting feat. Little Feat  Track 5         Noon  log.csv:6

      Logs:
        log.csv: 5 entries checked (5 with no album)

      Result: 2 breaches.

      """,
  }
}

test "a closing bracket that could be a listed guest's or the credit's is the guest's"
    with scenarios {
  log = csv_of([
    "Noon,Sunn O))),,Track 1,2027-01-05T12:00:00Z",
    "Noon,Boris (feat. Sunn O))) feat. Merzbow),,Track 2,2027-01-05T12:10:00Z",
    "Noon,Boris (feat. Sunn O))),,Track 3,2027-01-05T12:20:00Z",
    "Noon,Merzbow,,Track 4,2027-01-05T12:30:00Z",
    "Noon,Drake (feat. Merzbow] (feat. Rihanna),,Track 5,2027-01-05T12:40:00Z",
  ])

  list = names_csv_of(["artist,Sunn O))),Sunn O)))"])
  outcome = run("--artist-limit 2 --album-limit 2 --names names.csv log.csv", [
    ("log.csv", log),
    ("names.csv", list),
  ])
  expect outcome == CommandResult {
    exit_code: 1,
    stdout: """
      Artist "Sunn O)))" went over the limit of 2 in three hours:
        Breach: 3 plays in 0h 20m 00s (#1 to #3)
          #  Start                 Artist                                 Title    Album  Show  Logged at
          1  2027-01-05T12:00:00Z  Sunn O)))                              Track 1         Noon  log.csv:2
          2  2027-01-05T12:10:00Z  Boris (feat. Sunn O))) feat. Merzbow)  Track 2         Noon  log.csv:3
          3  2027-01-05T12:20:00Z  Boris (feat. Sunn O)))                 Track 3         Noon  log.csv:4

      Artist "Merzbow" went over the limit of 2 in three hours:
        Breach: 3 plays in 0h 30m 00s (#1 to #3)
          #  Start                 Artist                                 Title    Album  Show  Logged at
          1  2027-01-05T12:10:00Z  Boris (feat. Sunn O))) feat. Merzbow)  Track 2         Noon  log.csv:3
          2  2027-01-05T12:30:00Z  Merzbow                                Track 4         Noon  log.csv:5
          3  2027-01-05T12:40:00Z  Drake (feat. Merzbow] (feat. Rihanna)  Track 5         Noon  log.csv:6

      Logs:
        log.csv: 5 entries checked (5 with no album)

      Result: 2 breaches.

      """,
  }
}
