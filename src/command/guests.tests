// Tests that the command counts a play toward each artist in its credit.
import server/scenarios { CommandResult }
import ../helpers { csv_of, names_csv_of }
import ./machine { run }

test "a play counts toward its lead and each guest" with scenarios {
  log = csv_of([
    "Drive,Rihanna FT Drake,Anti,Work,2027-01-05T16:00:00-05:00",
    "Drive,Drake,Views,Hotline Bling,2027-01-05T16:20:00-05:00",
    "Drive,Drake (feat. Rihanna),Take Care,Take Care,2027-01-05T16:40:00-05:00",
    "Drive,Little Feat [ft. Bonnie Raitt],Join the Band,Trouble,2027-01-05T20:00:00-05:00",
    "Drive,Little Feat,Dixie Chicken,Two Trains,2027-01-05T20:10:00-05:00",
    "Drive,Bonnie Raitt featuring Dr. John feat. Little Feat,Live,Rocket,2027-01-05T20:20:00-05:00",
  ])

  outcome = run("--artist-limit 2 --album-limit 3 a.csv", [("a.csv", log)])
  expect outcome == CommandResult {
    exit_code: 1,
    stdout: """
      Artist "Drake" went over the limit of 2 in three hours:
        Breach: 3 plays in 0h 40m 00s (#1 to #3)
          #  Start                      Artist                 Title          Album      Show   Logged at
          1  2027-01-05T16:00:00-05:00  Rihanna FT Drake       Work           Anti       Drive  a.csv:2
          2  2027-01-05T16:20:00-05:00  Drake                  Hotline Bling  Views      Drive  a.csv:3
          3  2027-01-05T16:40:00-05:00  Drake (feat. Rihanna)  Take Care      Take Care  Drive  a.csv:4

      Artist "Little Feat" went over the limit of 2 in three hours:
        Breach: 3 plays in 0h 20m 00s (#1 to #3)
          #  Start                      Artist                                             Title       Album          Show   Logged at
          1  2027-01-05T20:00:00-05:00  Little Feat [ft. Bonnie Raitt]                     Trouble     Join the Band  Drive  a.csv:5
          2  2027-01-05T20:10:00-05:00  Little Feat                                        Two Trains  Dixie Chicken  Drive  a.csv:6
          3  2027-01-05T20:20:00-05:00  Bonnie Raitt featuring Dr. John feat. Little Feat  Rocket      Live           Drive  a.csv:7

      Logs:
        a.csv: 6 entries checked

      Result: 2 breaches.

      """,
  }
}

test "a credit splits only at a word between two names, and counts once for each" with scenarios {
  log = csv_of([
    "Drive,Little Feat,,Two Trains,2027-01-05T12:00:00-05:00",
    "Drive,Little,,One,2027-01-05T12:05:00-05:00",
    "Drive,Ft. Worth Symphony,,Largo,2027-01-05T12:10:00-05:00",
    "Drive,Worth Symphony,,Adagio,2027-01-05T12:15:00-05:00",
    "Drive,Drake & 21 Savage,,Rich Flex,2027-01-05T12:20:00-05:00",
    "Drive,Drake feat. DRAKE,,Headlines,2027-01-05T12:25:00-05:00",
    "Drive,Future,,Wait for U (feat. Drake),2027-01-05T12:30:00-05:00",
    "Drive,Taylor Swift Band,,Two,2027-01-05T12:35:00-05:00",
    "Drive,Band,,Three,2027-01-05T12:40:00-05:00",
  ])

  outcome = run("--artist-limit 1 --album-limit 1 a.csv", [("a.csv", log)])
  expect outcome == CommandResult {
    stdout: """
      Logs:
        a.csv: 9 entries checked (9 with no album)

      Result: clean. No artist or album went over its limit.

      """,
  }
}

test "a comma or a spaced dash before the word makes no other artist" with scenarios {
  log = csv_of([
    "Drive,Drake,Views,Hype,2027-01-05T16:00:00-05:00",
    `Drive,"Drake, feat. Rihanna",Take Care,Take Care,2027-01-05T16:20:00-05:00`,
    "Drive,Drake - feat. Wizkid,Views,One Dance,2027-01-05T16:50:00-05:00",
    "Evening,-M-,Mister Mystere,Est-ce que c'est ca,2027-01-05T19:00:00-05:00",
    "Evening,-M- feat. Sting,,Duet,2027-01-05T19:30:00-05:00",
    "Evening,-M-,Qui de nous deux,La bonne etoile,2027-01-05T20:00:00-05:00",
  ])

  outcome = run("--artist-limit 2 --album-limit 2 a.csv", [("a.csv", log)])
  expect outcome == CommandResult {
    exit_code: 1,
    stdout: """
      Artist "Drake" went over the limit of 2 in three hours:
        Breach: 3 plays in 0h 50m 00s (#1 to #3)
          #  Start                      Artist                Title      Album      Show   Logged at
          1  2027-01-05T16:00:00-05:00  Drake                 Hype       Views      Drive  a.csv:2
          2  2027-01-05T16:20:00-05:00  Drake, feat. Rihanna  Take Care  Take Care  Drive  a.csv:3
          3  2027-01-05T16:50:00-05:00  Drake - feat. Wizkid  One Dance  Views      Drive  a.csv:4

      Artist "-M-" went over the limit of 2 in three hours:
        Breach: 3 plays in 1h 00m 00s (#1 to #3)
          #  Start                      Artist           Title                Album             Show     Logged at
          1  2027-01-05T19:00:00-05:00  -M-              Est-ce que c'est ca  Mister Mystere    Evening  a.csv:5
          2  2027-01-05T19:30:00-05:00  -M- feat. Sting  Duet                                   Evening  a.csv:6
          3  2027-01-05T20:00:00-05:00  -M-              La bonne etoile      Qui de nous deux  Evening  a.csv:7

      Logs:
        a.csv: 6 entries checked (1 with no album)

      Result: 2 breaches.

      """,
  }
}

test "a guest's opening The is no artist" with scenarios {
  log = csv_of([
    "Noon,The Ft. Worth Symphony,,Track 1,2027-01-05T12:00:00Z",
    "Noon,The Ft. Worth Symphony,,Track 2,2027-01-05T12:10:00Z",
    "Noon,Sting feat. The Ft. Worth Symphony,,Track 3,2027-01-05T12:20:00Z",
    "Noon,The The,,Track 4,2027-01-05T12:30:00Z",
    "Noon,The The,,Track 5,2027-01-05T12:40:00Z",
  ])

  outcome = run("--artist-limit 2 --album-limit 2 log.csv", [("log.csv", log)])
  expect outcome == CommandResult {
    exit_code: 1,
    stdout: """
      Artist "The Ft. Worth Symphony" went over the limit of 2 in three hours:
        Breach: 3 plays in 0h 20m 00s (#1 to #3)
          #  Start                 Artist                              Title    Album  Show  Logged at
          1  2027-01-05T12:00:00Z  The Ft. Worth Symphony              Track 1         Noon  log.csv:2
          2  2027-01-05T12:10:00Z  The Ft. Worth Symphony              Track 2         Noon  log.csv:3
          3  2027-01-05T12:20:00Z  Sting feat. The Ft. Worth Symphony  Track 3         Noon  log.csv:4

      Logs:
        log.csv: 5 entries checked (5 with no album)

      Result: 1 breach.

      """,
  }
}

test "a guest that has rows stays whole" with scenarios {
  log = csv_of([
    "Noon,10 Ft. Ganja Plant,,Track 1,2027-01-05T12:00:00Z",
    "Noon,Sting feat. 10 Ft. Ganja Plant,,Track 2,2027-01-05T12:10:00Z",
    "Noon,Drake (feat. 10 Ft. Ganja Plant feat. Rihanna),,Track 3,2027-01-05T12:20:00Z",
  ])

  list = names_csv_of(["artist,10 Ft. Ganja Plant,10 Ft. Ganja Plant"])

  outcome = run("--artist-limit 2 --album-limit 2 --names names.csv log.csv", [
    ("log.csv", log),
    ("names.csv", list),
  ])
  expect outcome == CommandResult {
    exit_code: 1,
    stdout: """
      Artist "10 Ft. Ganja Plant" went over the limit of 2 in three hours:
        Breach: 3 plays in 0h 20m 00s (#1 to #3)
          #  Start                 Artist                                          Title    Album  Show  Logged at
          1  2027-01-05T12:00:00Z  10 Ft. Ganja Plant                              Track 1         Noon  log.csv:2
          2  2027-01-05T12:10:00Z  Sting feat. 10 Ft. Ganja Plant                  Track 2         Noon  log.csv:3
          3  2027-01-05T12:20:00Z  Drake (feat. 10 Ft. Ganja Plant feat. Rihanna)  Track 3         Noon  log.csv:4

      Logs:
        log.csv: 3 entries checked (3 with no album)

      Result: 1 breach.

      """,
  }
}

test "a listed guest that begins with FT costs the lead nothing" with scenarios {
  log = csv_of([
    "Noon,Drake,,Track 1,2027-01-05T12:00:00Z",
    "Noon,Drake,,Track 2,2027-01-05T12:10:00Z",
    "Noon,Drake (feat. FT Island),,Track 3,2027-01-05T12:20:00Z",
    "Noon,Island,,Track 4,2027-01-05T12:30:00Z",
    "Noon,Island,,Track 5,2027-01-05T12:40:00Z",
  ])

  list = names_csv_of(["artist,FT Island,FT Island"])

  outcome = run("--artist-limit 2 --album-limit 2 --names names.csv log.csv", [
    ("log.csv", log),
    ("names.csv", list),
  ])
  expect outcome == CommandResult {
    exit_code: 1,
    stdout: """
      Artist "Drake" went over the limit of 2 in three hours:
        Breach: 3 plays in 0h 20m 00s (#1 to #3)
          #  Start                 Artist                   Title    Album  Show  Logged at
          1  2027-01-05T12:00:00Z  Drake                    Track 1         Noon  log.csv:2
          2  2027-01-05T12:10:00Z  Drake                    Track 2         Noon  log.csv:3
          3  2027-01-05T12:20:00Z  Drake (feat. FT Island)  Track 3         Noon  log.csv:4

      Logs:
        log.csv: 5 entries checked (5 with no album)

      Result: 1 breach.

      """,
  }
}
