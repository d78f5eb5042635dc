// Tests which spellings the command takes for one name.
import server/scenarios { CommandResult }
import ../helpers { csv_of }
import ./machine { run }

test "an act is the same with The before it, after it or left out" with scenarios {
  log = csv_of([
    "Drive,The Beatles,Help!,Yesterday,2027-01-06T12:00:00-05:00",
    "Drive,Beatles,Abbey Road,Something,2027-01-06T12:10:00-05:00",
    `Drive,"Beatles, The",Revolver,Taxman,2027-01-06T12:20:00-05:00`,
  ])

  outcome = run("--artist-limit 2 --album-limit 2 a.csv", [("a.csv", log)])
  expect outcome == CommandResult {
    exit_code: 1,
    stdout: """
      Artist "The Beatles" went over the limit of 2 in three hours:
        Breach: 3 plays in 0h 20m 00s (#1 to #3)
          #  Start                      Artist        Title      Album       Show   Logged at
          1  2027-01-06T12:00:00-05:00  The Beatles   Yesterday  Help!       Drive  a.csv:2
          2  2027-01-06T12:10:00-05:00  Beatles       Something  Abbey Road  Drive  a.csv:3
          3  2027-01-06T12:20:00-05:00  Beatles, The  Taxman     Revolver    Drive  a.csv:4

      Logs:
        a.csv: 3 entries checked

      Result: 1 breach.

      """,
  }
}

test "& and The make no other artist, album or title, in a breach or a repeat" with scenarios {
  first = csv_of([
    "Drive,Simon & Garfunkel,The Concert in Central Park,The Boxer,2027-01-06T12:00:00-05:00",
    "Drive,Led Zeppelin,IV,Rock & Roll,2027-01-06T12:10:00-05:00",
  ])

  second = csv_of([
    "Drive,Led Zeppelin,IV,Rock and Roll,2027-01-06T12:10:00-05:00",
    `Late,Simon and Garfunkel,"Concert in Central Park,The",America,2027-01-06T14:00:00-05:00`,
    `Drive,SIMON&GARFUNKEL,Concert in Central Park,"Boxer, The",2027-01-06T12:00:00-05:00`,
  ])

  outcome =
    run("--artist-limit 1 --album-limit 1 a.csv b.csv", [("a.csv", first), ("b.csv", second)])
  expect outcome == CommandResult {
    exit_code: 1,
    stdout: """
      Artist "Simon & Garfunkel" went over the limit of 1 in three hours:
        Breach: 2 plays in 2h 00m 00s (#1 to #2)
          #  Start                      Artist               Title      Album                        Show   Logged at
          1  2027-01-06T12:00:00-05:00  Simon & Garfunkel    The Boxer  The Concert in Central Park  Drive  a.csv:2, b.csv:4
          2  2027-01-06T14:00:00-05:00  Simon and Garfunkel  America    Concert in Central Park,The  Late   b.csv:3

      Album "The Concert in Central Park" went over the limit of 1 in three hours:
        Breach: 2 plays in 2h 00m 00s (#1 to #2)
          #  Start                      Artist               Title      Album                        Show   Logged at
          1  2027-01-06T12:00:00-05:00  Simon & Garfunkel    The Boxer  The Concert in Central Park  Drive  a.csv:2, b.csv:4
          2  2027-01-06T14:00:00-05:00  Simon and Garfunkel  America    Concert in Central Park,The  Late   b.csv:3

      Logs:
        a.csv: 2 entries checked
        b.csv: 3 entries checked

      Result: 2 breaches.

      """,
  }
}

test "The The is a name, and Them, an inner the and + are left alone" with scenarios {
  log = csv_of([
    "Drive,The The,Soul Mining,This Is the Day,2027-01-06T12:00:00-05:00",
    "Drive,Them,Them Again,My Lonely Sad Eyes,2027-01-06T12:05:00-05:00",
    "Drive,M,New York,Pop Muzik,2027-01-06T12:10:00-05:00",
    "Drive,Cage the Elephant,Melophobia,Telescope,2027-01-06T12:15:00-05:00",
    "Drive,Cage Elephant,Demo,One,2027-01-06T12:20:00-05:00",
    "Drive,Dan + Shay,Obsessed,Road Trippin,2027-01-06T12:25:00-05:00",
    "Drive,Dan & Shay,Good Things,Lying,2027-01-06T12:30:00-05:00",
    `Drive,"The, The",Infected,Heartland,2027-01-06T12:35:00-05:00`,
  ])

  outcome = run("--artist-limit 1 --album-limit 1 a.csv", [("a.csv", log)])
  expect outcome == CommandResult {
    exit_code: 1,
    stdout: """
      Artist "The The" went over the limit of 1 in three hours:
        Breach: 2 plays in 0h 35m 00s (#1 to #2)
          #  Start                      Artist    Title            Album        Show   Logged at
          1  2027-01-06T12:00:00-05:00  The The   This Is the Day  Soul Mining  Drive  a.csv:2
          2  2027-01-06T12:35:00-05:00  The, The  Heartland        Infected     Drive  a.csv:9

      Logs:
        a.csv: 8 entries checked

      Result: 1 breach.

      """,
  }
}
