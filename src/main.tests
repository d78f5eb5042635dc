// These tests run the real main on a simulated machine.
import server/scenarios { CommandResult, run_command, start_command, write_file }
import ./helpers { csv_of, names_csv_of, zeros }

const limits = "--artist-limit 2 --album-limit 1"

fn with_logs(scene: fn()) {
  scenarios.run(main, autostart: false, () => {
    write_file("mon.csv", csv_of(["Late,Queen,Jazz,Mustapha,2027-01-04T23:00:00-05:00"]))
    write_file("tue.csv", csv_of(["Night,Queen,Jazz,Jealousy,2027-01-05T01:00:00-05:00"]))
    write_file("vague.csv", csv_of(["Night,Queen,Jazz,Jealousy,2027-01-05T01:00:00"]))
    scene()
  })
}

test "clean logs exit with 0" with scenarios {
  with_logs(() => {
    expect run_command("--artist-limit 2 --album-limit 2 mon.csv tue.csv") == CommandResult {
      stdout: """
        Logs:
          mon.csv: 1 entry checked
          tue.csv: 1 entry checked

        Result: clean. No artist or album went over its limit.

        """,
    }
  })
}

test "a breach across two files exits with 1" with scenarios {
  with_logs(() => {
    expect run_command("{limits} tue.csv mon.csv") == CommandResult {
      exit_code: 1,
      stdout: """
        Album "Jazz" went over the limit of 1 in three hours:
          Breach: 2 plays in 2h 00m 00s (#1 to #2)
            #  Start                      Artist  Title     Album  Show   Logged at
            1  2027-01-04T23:00:00-05:00  Queen   Mustapha  Jazz   Late   mon.csv:2
            2  2027-01-05T01:00:00-05:00  Queen   Jealousy  Jazz   Night  tue.csv:2

        Logs:
          tue.csv: 1 entry checked
          mon.csv: 1 entry checked

        Result: 1 breach.

        """,
    }
  })
}

test "what can't be checked exits with 3, unless there's a breach too" with scenarios {
  (file, problem) = each(
    ("vague.csv", `vague.csv:2: the start time "2027-01-05T01:00:00" has no offset from UTC`),
    ("gone.csv", "gone.csv: it can't be read: no such file or folder"),
  )

  with_logs(() => {
    outcome = run_command("{limits} {file} mon.csv")
    expect outcome.exit_code == 3
    expect outcome.stdout.contains(problem) and not outcome.stdout.contains("clean")
    expect run_command("{limits} {file} mon.csv tue.csv").exit_code == 1
  })
}

test "a log that has lost its line ends isn't called clean" with scenarios {
  with_logs(() => {
    write_file(
      "flat.csv",
      "show,artist,album,title,start,notes "
        + "Late,Queen,Jazz,Mustapha,2027-01-04T23:00:00-05:00,request "
        + "Late,Queen,Jazz,Jealousy,2027-01-04T23:04:00-05:00,request\n",
    )

    expect run_command("{limits} flat.csv").exit_code == 3
  })
}

test "a wrong command line exits with 2, and has no verdict" with scenarios {
  arguments = each(
    limits,
    "--artist-limit 2 mon.csv",
    "--album-limit 2 mon.csv",
    "--artist-limit=-1 --album-limit 2 mon.csv",
    "--artist-limit 2 --album-limit two mon.csv",
  )

  with_logs(() => {
    outcome = run_command(arguments)
    expect outcome.exit_code == 2 and outcome.stdout == ""
  })
}

test "a report that can't be written exits with 4" with scenarios {
  with_logs(() => {
    process = start_command("{limits} mon.csv")
    process.close_output()
    expect process.wait_for_exit(1m) == 4
  })
}

// Runs the command on one or two logs, which it saves as a.csv and b.csv, and on any names list.
fn run_on(
  contents: [Text],
  artist_limit: Int,
  album_limit: Int,
  list: Text? = none,
) -> CommandResult {
  files = ["a.csv", "b.csv"][..contents.size]
  var outcome = CommandResult {}
  scenarios.run(main, autostart: false, () => {
    for at, file in files { write_file(file, contents[at]) }
    var options = "--artist-limit {artist_limit} --album-limit {album_limit}"
    if list is some(text) {
      write_file("names.csv", text)
      options += " --names names.csv"
    }

    outcome = run_command("{options} {files.join(" ")}")
  })

  outcome
}

test "an act is the same with The before it, after it or left out" with scenarios {
  log = csv_of([
    "Drive,The Beatles,Help!,Yesterday,2027-01-06T12:00:00-05:00",
    "Drive,Beatles,Abbey Road,Something,2027-01-06T12:10:00-05:00",
    `Drive,"Beatles, The",Revolver,Taxman,2027-01-06T12:20:00-05:00`,
  ])

  expect run_on([log], artist_limit: 2, album_limit: 2) == CommandResult {
    exit_code: 1,
    stdout: """
      Artist "The Beatles" went over the limit of 2 in three hours:
        Breach: 3 plays in 0h 20m 00s (#1 to #3)
          #  Start                      Artist        Title      Album       Show   Logged at
          1  2027-01-06T12:00:00-05:00  The Beatles   Yesterday  Help!       Drive  a.csv:2
          2  2027-01-06T12:10:00-05:00  Beatles       Something  Abbey Road  Drive  a.csv:3
          3  2027-01-06T12:20:00-05:00  Beatles, The  Taxman     Revolver    Drive  a.csv:4

      Logs:
        a.csv: 3 entries checked

      Result: 1 breach.

      """,
  }
}

test "& and The make no other artist, album or title, in a breach or a repeat" with scenarios {
  first = csv_of([
    "Drive,Simon & Garfunkel,The Concert in Central Park,The Boxer,2027-01-06T12:00:00-05:00",
    "Drive,Led Zeppelin,IV,Rock & Roll,2027-01-06T12:10:00-05:00",
  ])

  second = csv_of([
    "Drive,Led Zeppelin,IV,Rock and Roll,2027-01-06T12:10:00-05:00",
    `Late,Simon and Garfunkel,"Concert in Central Park,The",America,2027-01-06T14:00:00-05:00`,
    `Drive,SIMON&GARFUNKEL,Concert in Central Park,"Boxer, The",2027-01-06T12:00:00-05:00`,
  ])

  expect run_on([first, second], artist_limit: 1, album_limit: 1) == CommandResult {
    exit_code: 1,
    stdout: """
      Artist "Simon & Garfunkel" went over the limit of 1 in three hours:
        Breach: 2 plays in 2h 00m 00s (#1 to #2)
          #  Start                      Artist               Title      Album                        Show   Logged at
          1  2027-01-06T12:00:00-05:00  Simon & Garfunkel    The Boxer  The Concert in Central Park  Drive  a.csv:2, b.csv:4
          2  2027-01-06T14:00:00-05:00  Simon and Garfunkel  America    Concert in Central Park,The  Late   b.csv:3

      Album "The Concert in Central Park" went over the limit of 1 in three hours:
        Breach: 2 plays in 2h 00m 00s (#1 to #2)
          #  Start                      Artist               Title      Album                        Show   Logged at
          1  2027-01-06T12:00:00-05:00  Simon & Garfunkel    The Boxer  The Concert in Central Park  Drive  a.csv:2, b.csv:4
          2  2027-01-06T14:00:00-05:00  Simon and Garfunkel  America    Concert in Central Park,The  Late   b.csv:3

      Logs:
        a.csv: 2 entries checked
        b.csv: 3 entries checked

      Result: 2 breaches.

      """,
  }
}

test "The The is a name, and Them, an inner the and + are left alone" with scenarios {
  log = csv_of([
    "Drive,The The,Soul Mining,This Is the Day,2027-01-06T12:00:00-05:00",
    "Drive,Them,Them Again,My Lonely Sad Eyes,2027-01-06T12:05:00-05:00",
    "Drive,M,New York,Pop Muzik,2027-01-06T12:10:00-05:00",
    "Drive,Cage the Elephant,Melophobia,Telescope,2027-01-06T12:15:00-05:00",
    "Drive,Cage Elephant,Demo,One,2027-01-06T12:20:00-05:00",
    "Drive,Dan + Shay,Obsessed,Road Trippin,2027-01-06T12:25:00-05:00",
    "Drive,Dan & Shay,Good Things,Lying,2027-01-06T12:30:00-05:00",
    `Drive,"The, The",Infected,Heartland,2027-01-06T12:35:00-05:00`,
  ])

  expect run_on([log], artist_limit: 1, album_limit: 1) == CommandResult {
    exit_code: 1,
    stdout: """
      Artist "The The" went over the limit of 1 in three hours:
        Breach: 2 plays in 0h 35m 00s (#1 to #2)
          #  Start                      Artist    Title            Album        Show   Logged at
          1  2027-01-06T12:00:00-05:00  The The   This Is the Day  Soul Mining  Drive  a.csv:2
          2  2027-01-06T12:35:00-05:00  The, The  Heartland        Infected     Drive  a.csv:9

      Logs:
        a.csv: 8 entries checked

      Result: 1 breach.

      """,
  }
}

test "a stand-in date is a problem, and one with no offset keeps its message" with scenarios {
  log = csv_of([
    "Drive,Queen,Jazz,Mustapha,2027-01-06T12:00:00-05:00",
    "Drive,Queen,Jazz,Jealousy,0001-01-01T00:00:00Z",
    "Drive,Queen,Jazz,Fun It,1969-12-31T19:00:00-05:00",
    "Drive,Queen,Jazz,Bicycle Race,9999-12-31T23:59:59Z",
    "Drive,Queen,Jazz,Dead on Time,1970-01-01T00:00:00",
  ])

  expect run_on([log], artist_limit: 1, album_limit: 1) == CommandResult {
    exit_code: 3,
    stdout: """
      Couldn't be checked:
        a.csv:3: the start time "0001-01-01T00:00:00Z" isn't in the years 1990 to 2099
        a.csv:4: the start time "1969-12-31T19:00:00-05:00" isn't in the years 1990 to 2099
        a.csv:5: the start time "9999-12-31T23:59:59Z" isn't in the years 1990 to 2099
        a.csv:6: the start time "1970-01-01T00:00:00" has no offset from UTC

      Logs:
        a.csv: 1 entry checked, 4 problems

      Result: incomplete. No breach was found, but 4 problems may hide one.

      """,
  }
}

test "the years run from 1990 to 2099, as written and not in UTC" with scenarios {
  log = csv_of([
    "Late,Queen,Jazz,Mustapha,1989-12-31T23:59:59-05:00",
    "Late,Queen,Jazz,Jealousy,1990-01-01T00:00:00+01:00",
    "Late,ABBA,Arrival,Tiger,2099-12-31T23:59:59-05:00",
    "Late,ABBA,Arrival,Fernando,2100-01-01T00:00:00-05:00",
  ])

  expect run_on([log], artist_limit: 1, album_limit: 1) == CommandResult {
    exit_code: 3,
    stdout: """
      Couldn't be checked:
        a.csv:2: the start time "1989-12-31T23:59:59-05:00" isn't in the years 1990 to 2099
        a.csv:5: the start time "2100-01-01T00:00:00-05:00" isn't in the years 1990 to 2099

      Logs:
        a.csv: 2 entries checked, 2 problems

      Result: incomplete. No breach was found, but 2 problems may hide one.

      """,
  }
}

test "a copy with no title is a repeat" with scenarios {
  first = csv_of(["Drive,Queen,Jazz,Mustapha,2027-01-06T12:00:00-05:00"])

  second = csv_of(["Drive,Queen,Jazz,,2027-01-06T17:00:00Z"])

  expect run_on([first, second], artist_limit: 1, album_limit: 1) == CommandResult {
    stdout: """
      Logs:
        a.csv: 1 entry checked
        b.csv: 1 entry checked

      Result: clean. No artist or album went over its limit.

      """,
  }
}

test "a copy with no artist is a repeat and a problem, and its play is shown in full"
    with scenarios {
  first = csv_of(["Drive,,JAZZ,Mustapha,2027-01-06T12:00:00-05:00"])

  second = csv_of([
    "Noon,Queen,Jazz,Mustapha,2027-01-06T12:00:00-05:00",
    "Noon,Queen,Jazz,Jealousy,2027-01-06T12:30:00-05:00",
  ])

  expect run_on([first, second], artist_limit: 3, album_limit: 1) == CommandResult {
    exit_code: 1,
    stdout: """
      Album "Jazz" went over the limit of 1 in three hours:
        Breach: 2 plays in 0h 30m 00s (#1 to #2)
          #  Start                      Artist  Title     Album  Show  Logged at
          1  2027-01-06T12:00:00-05:00  Queen   Mustapha  Jazz   Noon  a.csv:2, b.csv:2
          2  2027-01-06T12:30:00-05:00  Queen   Jealousy  Jazz   Noon  b.csv:3

      Couldn't be checked:
        a.csv:2: the artist is blank

      Logs:
        a.csv: 1 entry checked, 1 problem
        b.csv: 2 entries checked

      Result: 1 breach, and 1 problem that may hide more.

      """,
  }
}

test "a copy goes with the first full entry that fits, and counts if none does" with scenarios {
  first = csv_of([
    "Drive,Queen,Jazz,Mustapha,2027-01-06T12:00:00-05:00",
    "Drive,Queen,Innuendo,Headlong,2027-01-06T12:00:00-05:00",
  ])

  second = csv_of([
    "Drive,Queen,Innuendo,,2027-01-06T12:00:00-05:00",
    "Drive,Queen,The Game,,2027-01-06T12:40:00-05:00",
  ])

  expect run_on([first, second], artist_limit: 2, album_limit: 1) == CommandResult {
    exit_code: 1,
    stdout: """
      Artist "Queen" went over the limit of 2 in three hours:
        Breach: 3 plays in 0h 40m 00s (#1 to #3)
          #  Start                      Artist  Title     Album     Show   Logged at
          1  2027-01-06T12:00:00-05:00  Queen   Mustapha  Jazz      Drive  a.csv:2, b.csv:2
          2  2027-01-06T12:00:00-05:00  Queen   Headlong  Innuendo  Drive  a.csv:3
          3  2027-01-06T12:40:00-05:00  Queen             The Game  Drive  b.csv:3

      Logs:
        a.csv: 2 entries checked
        b.csv: 2 entries checked

      Result: 1 breach.

      """,
  }
}

test "a copy with no artist leaves a run incomplete, and not in breach" with scenarios {
  full = csv_of(["Drive,Queen,Jazz,Mustapha,2027-01-06T12:00:00-05:00"])
  half = csv_of(["Drive,,Jazz,{each("Mustapha", "")},2027-01-06T12:00:00-05:00"])
  expect run_on([full, half], artist_limit: 1, album_limit: 1).exit_code == 3
}

test "a play counts toward its guests too" with scenarios {
  log = csv_of([
    "Drive,Rihanna FT Drake,Anti,Work,2027-01-05T16:00:00-05:00",
    "Drive,Drake,Views,Hotline Bling,2027-01-05T16:20:00-05:00",
    "Drive,Drake (feat. Rihanna),Take Care,Take Care,2027-01-05T16:40:00-05:00",
    "Drive,Little Feat [ft. Bonnie Raitt],Join the Band,Trouble,2027-01-05T20:00:00-05:00",
    "Drive,Little Feat,Dixie Chicken,Two Trains,2027-01-05T20:10:00-05:00",
    "Drive,Bonnie Raitt featuring Dr. John feat. Little Feat,Live,Rocket,2027-01-05T20:20:00-05:00",
  ])

  expect run_on([log], artist_limit: 2, album_limit: 3) == CommandResult {
    exit_code: 1,
    stdout: """
      Artist "Drake" went over the limit of 2 in three hours:
        Breach: 3 plays in 0h 40m 00s (#1 to #3)
          #  Start                      Artist                 Title          Album      Show   Logged at
          1  2027-01-05T16:00:00-05:00  Rihanna FT Drake       Work           Anti       Drive  a.csv:2
          2  2027-01-05T16:20:00-05:00  Drake                  Hotline Bling  Views      Drive  a.csv:3
          3  2027-01-05T16:40:00-05:00  Drake (feat. Rihanna)  Take Care      Take Care  Drive  a.csv:4

      Artist "Little Feat" went over the limit of 2 in three hours:
        Breach: 3 plays in 0h 20m 00s (#1 to #3)
          #  Start                      Artist                                             Title       Album          Show   Logged at
          1  2027-01-05T20:00:00-05:00  Little Feat [ft. Bonnie Raitt]                     Trouble     Join the Band  Drive  a.csv:5
          2  2027-01-05T20:10:00-05:00  Little Feat                                        Two Trains  Dixie Chicken  Drive  a.csv:6
          3  2027-01-05T20:20:00-05:00  Bonnie Raitt featuring Dr. John feat. Little Feat  Rocket      Live           Drive  a.csv:7

      Logs:
        a.csv: 6 entries checked

      Result: 2 breaches.

      """,
  }
}

test "a credit splits only at a word between two names, and counts once for each" with scenarios {
  log = csv_of([
    "Drive,Little Feat,,Two Trains,2027-01-05T12:00:00-05:00",
    "Drive,Little,,One,2027-01-05T12:05:00-05:00",
    "Drive,Ft. Worth Symphony,,Largo,2027-01-05T12:10:00-05:00",
    "Drive,Worth Symphony,,Adagio,2027-01-05T12:15:00-05:00",
    "Drive,Drake & 21 Savage,,Rich Flex,2027-01-05T12:20:00-05:00",
    "Drive,Drake feat. DRAKE,,Headlines,2027-01-05T12:25:00-05:00",
    "Drive,Future,,Wait for U (feat. Drake),2027-01-05T12:30:00-05:00",
    "Drive,Taylor Swift Band,,Two,2027-01-05T12:35:00-05:00",
    "Drive,Band,,Three,2027-01-05T12:40:00-05:00",
  ])

  expect run_on([log], artist_limit: 1, album_limit: 1) == CommandResult {
    stdout: """
      Logs:
        a.csv: 9 entries checked (9 with no album)

      Result: clean. No artist or album went over its limit.

      """,
  }
}

test "a comma or a spaced dash before the word makes no other artist" with scenarios {
  log = csv_of([
    "Drive,Drake,Views,Hype,2027-01-05T16:00:00-05:00",
    `Drive,"Drake, feat. Rihanna",Take Care,Take Care,2027-01-05T16:20:00-05:00`,
    "Drive,Drake - feat. Wizkid,Views,One Dance,2027-01-05T16:50:00-05:00",
    "Evening,-M-,Mister Mystere,Est-ce que c'est ca,2027-01-05T19:00:00-05:00",
    "Evening,-M- feat. Sting,,Duet,2027-01-05T19:30:00-05:00",
    "Evening,-M-,Qui de nous deux,La bonne etoile,2027-01-05T20:00:00-05:00",
  ])

  expect run_on([log], artist_limit: 2, album_limit: 2) == CommandResult {
    exit_code: 1,
    stdout: """
      Artist "Drake" went over the limit of 2 in three hours:
        Breach: 3 plays in 0h 50m 00s (#1 to #3)
          #  Start                      Artist                Title      Album      Show   Logged at
          1  2027-01-05T16:00:00-05:00  Drake                 Hype       Views      Drive  a.csv:2
          2  2027-01-05T16:20:00-05:00  Drake, feat. Rihanna  Take Care  Take Care  Drive  a.csv:3
          3  2027-01-05T16:50:00-05:00  Drake - feat. Wizkid  One Dance  Views      Drive  a.csv:4

      Artist "-M-" went over the limit of 2 in three hours:
        Breach: 3 plays in 1h 00m 00s (#1 to #3)
          #  Start                      Artist           Title                Album             Show     Logged at
          1  2027-01-05T19:00:00-05:00  -M-              Est-ce que c'est ca  Mister Mystere    Evening  a.csv:5
          2  2027-01-05T19:30:00-05:00  -M- feat. Sting  Duet                                   Evening  a.csv:6
          3  2027-01-05T20:00:00-05:00  -M-              La bonne etoile      Qui de nous deux  Evening  a.csv:7

      Logs:
        a.csv: 6 entries checked (1 with no album)

      Result: 2 breaches.

      """,
  }
}

test "a repeat is one play, however it's credited" with scenarios {
  first = csv_of([
    "Drive,Drake,Take Care,Take Care,2027-01-05T16:00:00-05:00",
    "Drive,Rihanna,Anti,Needed Me,2027-01-05T17:00:00-05:00",
  ])

  second = csv_of([
    "Late,Drake feat. Rihanna,Take Care,Take Care,2027-01-05T16:00:00-05:00",
    "Late,Drake ft Rihanna,Take Care,,2027-01-05T16:00:00-05:00",
  ])

  expect run_on([first, second], artist_limit: 1, album_limit: 1) == CommandResult {
    exit_code: 1,
    stdout: """
      Artist "Rihanna" went over the limit of 1 in three hours:
        Breach: 2 plays in 1h 00m 00s (#1 to #2)
          #  Start                      Artist               Title      Album      Show   Logged at
          1  2027-01-05T16:00:00-05:00  Drake feat. Rihanna  Take Care  Take Care  Late   b.csv:2, b.csv:3
          2  2027-01-05T17:00:00-05:00  Rihanna              Needed Me  Anti       Drive  a.csv:3

      Logs:
        a.csv: 2 entries checked
        b.csv: 2 entries checked

      Result: 1 breach.

      """,
  }
}

test "a credit and each of its sides count as their rows say" with scenarios {
  first = csv_of([
    "Drive,PUFF DADDY and Faith Evans,No Way Out,I'll Be Missing You,2027-01-05T21:00:00-05:00",
    "Drive,Puff Daddy feat. P. Diddy,Forever,Satisfy You,2027-01-05T22:00:00-05:00",
    "Drive,Usher feat. P. Diddy,8701,I Need a Girl,2027-01-05T23:00:00-05:00",
  ])

  second = csv_of(["Late,Diddy,Forever,Satisfy You,2027-01-05T22:00:00-05:00"])

  list = names_csv_of([
    "artist,Puff Daddy & Faith Evans,Puff Daddy",
    "artist,Puff Daddy & Faith Evans,Faith Evans",
    "artist,Puff Daddy,Diddy",
    "artist,P. Diddy,Diddy",
  ])

  expect run_on([first, second], artist_limit: 2, album_limit: 3, list: list) == CommandResult {
    exit_code: 1,
    stdout: """
      Artist "Diddy" went over the limit of 2 in three hours:
        Breach: 3 plays in 2h 00m 00s (#1 to #3)
          #  Start                      Artist                      Title                Album       Show   Logged at
          1  2027-01-05T21:00:00-05:00  PUFF DADDY and Faith Evans  I'll Be Missing You  No Way Out  Drive  a.csv:2
          2  2027-01-05T22:00:00-05:00  Puff Daddy feat. P. Diddy   Satisfy You          Forever     Drive  a.csv:3, b.csv:2
          3  2027-01-05T23:00:00-05:00  Usher feat. P. Diddy        I Need a Girl        8701        Drive  a.csv:4

      Logs:
        a.csv: 3 entries checked
        b.csv: 1 entry checked

      Result: 1 breach.

      """,
  }
}

test "a row whose names match keeps that name whole" with scenarios {
  log = csv_of([
    "Drive,10 Ft. Ganja Plant,Bush Rock,Bush Rock,2027-01-05T09:00:00-05:00",
    "Drive,10 Ft. Ganja Plant feat. Prince Jazzbo,Presents,Recession,2027-01-05T10:00:00-05:00",
    "Drive,Paul McCartney,McCartney,Junk,2027-01-05T12:00:00-05:00",
    "Drive,Wings,Band on the Run,Jet,2027-01-05T14:00:00-05:00",
    "Drive,Wings,Venus and Mars,Letting Go,2027-01-05T14:30:00-05:00",
  ])

  list = names_csv_of([
    "artist,10 Ft. Ganja Plant,10 Ft. Ganja Plant",
    "artist,Wings,Wings",
    "artist,Wings,Paul McCartney",
  ])

  expect run_on([log], artist_limit: 1, album_limit: 3, list: list) == CommandResult {
    exit_code: 1,
    stdout: """
      Artist "10 Ft. Ganja Plant" went over the limit of 1 in three hours:
        Breach: 2 plays in 1h 00m 00s (#1 to #2)
          #  Start                      Artist                                  Title      Album      Show   Logged at
          1  2027-01-05T09:00:00-05:00  10 Ft. Ganja Plant                      Bush Rock  Bush Rock  Drive  a.csv:2
          2  2027-01-05T10:00:00-05:00  10 Ft. Ganja Plant feat. Prince Jazzbo  Recession  Presents   Drive  a.csv:3

      Artist "Paul McCartney" went over the limit of 1 in three hours:
        Breach: 3 plays in 2h 30m 00s (#1 to #3)
          #  Start                      Artist          Title       Album            Show   Logged at
          1  2027-01-05T12:00:00-05:00  Paul McCartney  Junk        McCartney        Drive  a.csv:4
          2  2027-01-05T14:00:00-05:00  Wings           Jet         Band on the Run  Drive  a.csv:5
          3  2027-01-05T14:30:00-05:00  Wings           Letting Go  Venus and Mars   Drive  a.csv:6

      Artist "Wings" went over the limit of 1 in three hours:
        Breach: 2 plays in 0h 30m 00s (#1 to #2)
          #  Start                      Artist  Title       Album            Show   Logged at
          1  2027-01-05T14:00:00-05:00  Wings   Jet         Band on the Run  Drive  a.csv:5
          2  2027-01-05T14:30:00-05:00  Wings   Letting Go  Venus and Mars   Drive  a.csv:6

      Logs:
        a.csv: 5 entries checked

      Result: 3 breaches.

      """,
  }
}

test "a bad list exits with 2, says where, and has no verdict" with scenarios {
  log = csv_of(["Drive,Queen,Jazz,Mustapha,2027-01-05T12:00:00-05:00"])
  (list, reason) = each(
    (
      names_csv_of([
        "artist,Puff Daddy,Diddy",
        "artist,Diddy,P. Diddy",
        "artist,P. Diddy,puff daddy",
      ]),
      `names.csv:2: the rows lead in a circle, from "Puff Daddy" back to itself`,
    ),
    (
      names_csv_of(["artist,Puff Daddy,Diddy", "band,Wings,Paul McCartney"]),
      `names.csv:3: the kind "band" isn't artist, album or shared`,
    ),
    ("", "names.csv: it's empty, without even a header"),
  )

  expect run_on([log], artist_limit: 4, album_limit: 3, list: list)
    == CommandResult { exit_code: 2, stderr: "playcheck: {reason}\n" }
}

test "so does a list that's missing, or is one of two" with scenarios {
  (options, reason) = each(
    ("--names gone.csv", "gone.csv: it can't be read: no such file or folder"),
    ("--names names.csv --names=names.csv", "--names was given twice (see --help)"),
  )

  with_logs(() => {
    write_file("names.csv", names_csv_of([]))
    expect run_command("{limits} --names names.csv mon.csv") == run_command("{limits} mon.csv")
    expect run_command("{limits} {options} mon.csv")
      == CommandResult { exit_code: 2, stderr: "playcheck: {reason}\n" }
  })
}

test "an album's rows are followed, and a shared title is one album for each lead" with scenarios {
  log = csv_of([
    "Drive,The Beatles,Abbey Road (Remastered),Something,2027-01-05T19:00:00-05:00",
    "Drive,Beatles,Abbey Road,Because,2027-01-05T19:10:00-05:00",
    "Drive,The Beatles feat. Billy Preston,abbey road,I Want You,2027-01-05T19:20:00-05:00",
    "Drive,Queen feat. David Bowie,Greatest Hits (Deluxe),Under Pressure,2027-01-05T20:00:00-05:00",
    "Drive,Journey,Greatest Hits,Lights,2027-01-05T20:10:00-05:00",
    "Drive,Queen,Greatest Hits,Killer Queen,2027-01-05T20:20:00-05:00",
    "Drive,Blondie,Greatest Hits,Atomic,2027-01-05T20:30:00-05:00",
    "Drive,,Greatest Hits,Refugee,2027-01-05T20:40:00-05:00",
    "Drive,Queen,Greatest Hits,Flash,2027-01-05T20:50:00-05:00",
  ])

  list = names_csv_of([
    "album,Abbey Road (Remastered),Abbey Road",
    "album,Greatest Hits (Deluxe),Greatest Hits",
    "shared,Greatest Hits,",
  ])

  expect run_on([log], artist_limit: 4, album_limit: 2, list: list) == CommandResult {
    exit_code: 1,
    stdout: """
      Album "Abbey Road" went over the limit of 2 in three hours:
        Breach: 3 plays in 0h 20m 00s (#1 to #3)
          #  Start                      Artist                           Title       Album                    Show   Logged at
          1  2027-01-05T19:00:00-05:00  The Beatles                      Something   Abbey Road (Remastered)  Drive  a.csv:2
          2  2027-01-05T19:10:00-05:00  Beatles                          Because     Abbey Road               Drive  a.csv:3
          3  2027-01-05T19:20:00-05:00  The Beatles feat. Billy Preston  I Want You  abbey road               Drive  a.csv:4

      Album "Greatest Hits" by "Queen" went over the limit of 2 in three hours:
        Breach: 3 plays in 0h 50m 00s (#1 to #3)
          #  Start                      Artist                   Title           Album                   Show   Logged at
          1  2027-01-05T20:00:00-05:00  Queen feat. David Bowie  Under Pressure  Greatest Hits (Deluxe)  Drive  a.csv:5
          2  2027-01-05T20:20:00-05:00  Queen                    Killer Queen    Greatest Hits           Drive  a.csv:7
          3  2027-01-05T20:50:00-05:00  Queen                    Flash           Greatest Hits           Drive  a.csv:10

      Couldn't be checked:
        a.csv:9: the artist is blank

      Logs:
        a.csv: 9 entries checked, 1 problem

      Result: 2 breaches, and 1 problem that may hide more.

      """,
  }
}

// Saves each file under its name, and runs the command with limits of 2.
fn run_with(arguments: Str, files: [(Str, Text)]) -> CommandResult {
  var outcome = CommandResult {}
  scenarios.run(main, autostart: false, () => {
    for (name, contents) in files { write_file(name, contents) }
    outcome = run_command("--artist-limit 2 --album-limit 2 {arguments}")
  })

  outcome
}

// Queen is over the limit on 4 January.
const monday = csv_of([
  "Midday,Queen,Jazz,Mustapha,2027-01-04T12:00:00-05:00",
  "Midday,Queen,Innuendo,Headlong,2027-01-04T12:40:00-05:00",
  "Midday,Queen,The Game,Save Me,2027-01-04T13:30:00-05:00",
])

test "with --day, another day's breach is left out" with scenarios {
  tuesday = csv_of([
    "Midday,Queen,Jazz,Jealousy,2027-01-05T12:05:00-05:00",
    "Midday,Queen,The Game,Rock It,2027-01-05T13:10:00-05:00",
    "Drive,Blondie,Parallel Lines,Picture This,2027-01-05T16:00:00-05:00",
  ])

  outcome =
    run_with("--day 2027-01-05 mon.csv tue.csv", [("mon.csv", monday), ("tue.csv", tuesday)])
  expect outcome == CommandResult {
    stdout: """
      Logs:
        mon.csv: 3 entries checked
        tue.csv: 3 entries checked

      Result: clean. No artist or album went over its limit. This covers 2027-01-05 only.

      """,
  }
}

test "that day's breach is still reported" with scenarios {
  month = csv_of([
    "Midday,Queen,Jazz,Mustapha,2027-01-04T12:00:00-05:00",
    "Midday,Queen,Innuendo,Headlong,2027-01-04T12:40:00-05:00",
    "Midday,Queen,The Game,Save Me,2027-01-04T13:30:00-05:00",
    "Drive,Blondie,Parallel Lines,Picture This,2027-01-05T16:00:00-05:00",
    "Drive,Blondie,Parallel Lines,Sunday Girl,2027-01-05T16:45:00-05:00",
    "Drive,Blondie,Autoamerican,Rapture,2027-01-05T17:20:00-05:00",
    "Breakfast,ABBA,Arrival,Tiger,2027-01-06T08:00:00-05:00",
    "Breakfast,ABBA,Arrival,Dum Dum Diddle,2027-01-06T08:20:00-05:00",
    "Breakfast,ABBA,Arrival,Dancing Queen,2027-01-06T09:00:00-05:00",
  ])

  outcome = run_with("--day 2027-01-05 month.csv", [("month.csv", month)])
  expect outcome == CommandResult {
    exit_code: 1,
    stdout: """
      Artist "Blondie" went over the limit of 2 in three hours:
        Breach: 3 plays in 1h 20m 00s (#1 to #3)
          #  Start                      Artist   Title         Album           Show   Logged at
          1  2027-01-05T16:00:00-05:00  Blondie  Picture This  Parallel Lines  Drive  month.csv:5
          2  2027-01-05T16:45:00-05:00  Blondie  Sunday Girl   Parallel Lines  Drive  month.csv:6
          3  2027-01-05T17:20:00-05:00  Blondie  Rapture       Autoamerican    Drive  month.csv:7

      Logs:
        month.csv: 9 entries checked

      Result: 1 breach. This covers 2027-01-05 only.

      """,
  }
}

test "a repeated play's day is that of the entry that's shown" with scenarios {
  studio = csv_of([
    "Evening,Prince,1999,Delirious,2027-01-05T19:10:00-05:00",
    "Evening,Prince,Parade,Kiss,2027-01-05T19:50:00-05:00",
    "Evening,Prince,Purple Rain,Take Me with U,2027-01-05T20:30:00-05:00",
  ])

  stream = csv_of(["Evening,Prince,Parade,Kiss,2027-01-06T00:50:00+00:00"])

  outcome = run_with("--day 2027-01-05 studio.csv stream.csv", [
    ("studio.csv", studio),
    ("stream.csv", stream),
  ])
  expect outcome == CommandResult {
    exit_code: 1,
    stdout: """
      Artist "Prince" went over the limit of 2 in three hours:
        Breach: 3 plays in 1h 20m 00s (#1 to #3)
          #  Start                      Artist  Title           Album        Show     Logged at
          1  2027-01-05T19:10:00-05:00  Prince  Delirious       1999         Evening  studio.csv:2
          2  2027-01-05T19:50:00-05:00  Prince  Kiss            Parade       Evening  studio.csv:3, stream.csv:2
          3  2027-01-05T20:30:00-05:00  Prince  Take Me with U  Purple Rain  Evening  studio.csv:4

      Logs:
        studio.csv: 3 entries checked
        stream.csv: 1 entry checked

      Result: 1 breach. This covers 2027-01-05 only.

      """,
  }
}

test "a day that no entry has is a problem" with scenarios {
  wednesday = csv_of([
    "Breakfast,ABBA,Arrival,Tiger,2027-01-06T08:00:00-05:00",
    "Breakfast,ABBA,Arrival,Dum Dum Diddle,2027-01-06T08:20:00-05:00",
    "Breakfast,ABBA,Arrival,Dancing Queen,2027-01-06T09:00:00-05:00",
  ])

  outcome =
    run_with("--day 2027-01-05 mon.csv wed.csv", [("mon.csv", monday), ("wed.csv", wednesday)])
  expect outcome == CommandResult {
    exit_code: 3,
    stdout: """
      Couldn't be checked:
        2027-01-05: no entry is on this day

      Logs:
        mon.csv: 3 entries checked
        wed.csv: 3 entries checked

      Result: incomplete. No breach was found, but 1 problem may hide one. This covers 2027-01-05 only.

      """,
  }
}

test "a day is checked with the names list, and keeps its problems" with scenarios {
  tuesday = csv_of([
    "Midday,Diddy,Press Play,Last Night,2027-01-05T11:00:00-05:00",
    "Midday,Puff Daddy,No Way Out,Victory,2027-01-05T11:30:00-05:00",
    "Midday,Usher feat. Diddy,8701,I Need a Girl,2027-01-05T12:15:00-05:00",
    "Midday,Sade,Promise,Maureen,2027-01-05T12:30:00",
  ])

  list = names_csv_of(["artist,Puff Daddy,Diddy"])

  outcome = run_with("--names names.csv --day 2027-01-05 mon.csv tue.csv", [
    ("mon.csv", monday),
    ("tue.csv", tuesday),
    ("names.csv", list),
  ])
  expect outcome == CommandResult {
    exit_code: 1,
    stdout: """
      Artist "Diddy" went over the limit of 2 in three hours:
        Breach: 3 plays in 1h 15m 00s (#1 to #3)
          #  Start                      Artist             Title          Album       Show    Logged at
          1  2027-01-05T11:00:00-05:00  Diddy              Last Night     Press Play  Midday  tue.csv:2
          2  2027-01-05T11:30:00-05:00  Puff Daddy         Victory        No Way Out  Midday  tue.csv:3
          3  2027-01-05T12:15:00-05:00  Usher feat. Diddy  I Need a Girl  8701        Midday  tue.csv:4

      Couldn't be checked:
        tue.csv:5: the start time "2027-01-05T12:30:00" has no offset from UTC

      Logs:
        mon.csv: 3 entries checked
        tue.csv: 3 entries checked, 1 problem

      Result: 1 breach, and 1 problem that may hide more. This covers 2027-01-05 only.

      """,
  }
}

test "that problem is listed last, and no log's line counts it" with scenarios {
  vague = csv_of(["Midday,Sade,Promise,Maureen,2027-01-05T12:30:00"])
  outcome = run_with("--day 2027-01-05 tue.csv mon.csv", [("mon.csv", monday), ("tue.csv", vague)])
  expect outcome == CommandResult {
    exit_code: 3,
    stdout: """
      Couldn't be checked:
        tue.csv:2: the start time "2027-01-05T12:30:00" has no offset from UTC
        2027-01-05: no entry is on this day

      Logs:
        tue.csv: 0 entries checked, 1 problem
        mon.csv: 3 entries checked

      Result: incomplete. No breach was found, but 2 problems may hide one. This covers 2027-01-05 only.

      """,
  }
}

test "any real date can be asked for" with scenarios {
  day = each("2028-02-29", "0001-01-01", "9999-12-31")
  outcome = run_with("--day {day} mon.csv", [("mon.csv", monday)])
  expect outcome.exit_code == 3 and outcome.stdout.contains("  {day}: no entry is on this day\n")
}

test "a table has only the plays of that day's breaches, even from the day before" with scenarios {
  log = csv_of([
    "Late,Queen,,a,2027-01-04T20:00:00-05:00",
    "Late,Queen,,b,2027-01-04T22:00:00-05:00",
    "Late,Queen,,c,2027-01-04T22:30:00-05:00",
    "Night,Queen,,d,2027-01-05T00:30:00-05:00",
  ])

  expect run_with("--day 2027-01-05 a.csv", [("a.csv", log)]) == CommandResult {
    exit_code: 1,
    stdout: """
      Artist "Queen" went over the limit of 2 in three hours:
        Breach: 3 plays in 2h 30m 00s (#1 to #3)
          #  Start                      Artist  Title  Album  Show   Logged at
          1  2027-01-04T22:00:00-05:00  Queen   b             Late   a.csv:3
          2  2027-01-04T22:30:00-05:00  Queen   c             Late   a.csv:4
          3  2027-01-05T00:30:00-05:00  Queen   d             Night  a.csv:5

      Logs:
        a.csv: 4 entries checked (4 with no album)

      Result: 1 breach. This covers 2027-01-05 only.

      """,
  }
}

test "a bad date or a second --day exits with 2, and has no report" with scenarios {
  options = each(
    "--day 2027-02-30",
    "--day 2027-02-29",
    "--day 2027-1-5",
    "--day 20270105",
    "--day 05/01/2027",
    "--day 2027-01",
    "--day +2027-01-05",
    "--day 2027-01-05T00:00:00Z",
    "--day 2027-01-04,2027-01-05",
    "--day=",
    "--day",
    "--day 2027-01-04 --day 2027-01-05",
    "--day 2027-01-04 --day=2027-01-04",
  )

  outcome = run_with("mon.csv {options}", [("mon.csv", monday)])
  expect outcome.exit_code == 2 and outcome.stdout == "" and outcome.stderr.contains("--day")
}

test "a guest that has rows stays whole" with scenarios {
  log = csv_of([
    "Noon,10 Ft. Ganja Plant,,Track 1,2027-01-05T12:00:00Z",
    "Noon,Sting feat. 10 Ft. Ganja Plant,,Track 2,2027-01-05T12:10:00Z",
    "Noon,Drake (feat. 10 Ft. Ganja Plant feat. Rihanna),,Track 3,2027-01-05T12:20:00Z",
  ])

  list = names_csv_of(["artist,10 Ft. Ganja Plant,10 Ft. Ganja Plant"])

  outcome = run_with("--names names.csv log.csv", [("log.csv", log), ("names.csv", list)])
  expect outcome == CommandResult {
    exit_code: 1,
    stdout: """
      Artist "10 Ft. Ganja Plant" went over the limit of 2 in three hours:
        Breach: 3 plays in 0h 20m 00s (#1 to #3)
          #  Start                 Artist                                          Title    Album  Show  Logged at
          1  2027-01-05T12:00:00Z  10 Ft. Ganja Plant                              Track 1         Noon  log.csv:2
          2  2027-01-05T12:10:00Z  Sting feat. 10 Ft. Ganja Plant                  Track 2         Noon  log.csv:3
          3  2027-01-05T12:20:00Z  Drake (feat. 10 Ft. Ganja Plant feat. Rihanna)  Track 3         Noon  log.csv:4

      Logs:
        log.csv: 3 entries checked (3 with no album)

      Result: 1 breach.

      """,
  }
}

test "a guest that begins with the word costs the lead nothing, if it has rows" with scenarios {
  log = csv_of([
    "Noon,Drake,,Track 1,2027-01-05T12:00:00Z",
    "Noon,Drake,,Track 2,2027-01-05T12:10:00Z",
    "Noon,Drake (feat. FT Island),,Track 3,2027-01-05T12:20:00Z",
    "Noon,Island,,Track 4,2027-01-05T12:30:00Z",
    "Noon,Island,,Track 5,2027-01-05T12:40:00Z",
  ])

  list = names_csv_of(["artist,FT Island,FT Island"])

  outcome = run_with("--names names.csv log.csv", [("log.csv", log), ("names.csv", list)])
  expect outcome == CommandResult {
    exit_code: 1,
    stdout: """
      Artist "Drake" went over the limit of 2 in three hours:
        Breach: 3 plays in 0h 20m 00s (#1 to #3)
          #  Start                 Artist                   Title    Album  Show  Logged at
          1  2027-01-05T12:00:00Z  Drake                    Track 1         Noon  log.csv:2
          2  2027-01-05T12:10:00Z  Drake                    Track 2         Noon  log.csv:3
          3  2027-01-05T12:20:00Z  Drake (feat. FT Island)  Track 3         Noon  log.csv:4

      Logs:
        log.csv: 5 entries checked (5 with no album)

      Result: 1 breach.

      """,
  }
}

test "a guest's opening The is no artist" with scenarios {
  log = csv_of([
    "Noon,The Ft. Worth Symphony,,Track 1,2027-01-05T12:00:00Z",
    "Noon,The Ft. Worth Symphony,,Track 2,2027-01-05T12:10:00Z",
    "Noon,Sting feat. The Ft. Worth Symphony,,Track 3,2027-01-05T12:20:00Z",
    "Noon,The The,,Track 4,2027-01-05T12:30:00Z",
    "Noon,The The,,Track 5,2027-01-05T12:40:00Z",
  ])

  expect run_with("log.csv", [("log.csv", log)]) == CommandResult {
    exit_code: 1,
    stdout: """
      Artist "The Ft. Worth Symphony" went over the limit of 2 in three hours:
        Breach: 3 plays in 0h 20m 00s (#1 to #3)
          #  Start                 Artist                              Title    Album  Show  Logged at
          1  2027-01-05T12:00:00Z  The Ft. Worth Symphony              Track 1         Noon  log.csv:2
          2  2027-01-05T12:10:00Z  The Ft. Worth Symphony              Track 2         Noon  log.csv:3
          3  2027-01-05T12:20:00Z  Sting feat. The Ft. Worth Symphony  Track 3         Noon  log.csv:4

      Logs:
        log.csv: 5 entries checked (5 with no album)

      Result: 1 breach.

      """,
  }
}

test "a bracket may touch the lead" with scenarios {
  log = csv_of([
    "Noon,Drake,,Track 1,2027-01-05T12:00:00Z",
    "Noon,Rihanna,,Track 2,2027-01-05T12:10:00Z",
    "Noon,Drake(feat. Rihanna feat. Future),,Track 3,2027-01-05T12:20:00Z",
    `Noon,"Drake[ft. Rihanna, ft. Sting]",,Track 4,2027-01-05T12:30:00Z`,
    "Noon,The The,,Track 5,2027-01-05T12:40:00Z",
    "Noon,The The,,Track 6,2027-01-05T12:50:00Z",
    "Noon,The The(feat. Sting),,Track 7,2027-01-05T13:00:00Z",
  ])

  expect run_with("log.csv", [("log.csv", log)]) == CommandResult {
    exit_code: 1,
    stdout: """
      Artist "Drake" went over the limit of 2 in three hours:
        Breach: 3 plays in 0h 30m 00s (#1 to #3)
          #  Start                 Artist                             Title    Album  Show  Logged at
          1  2027-01-05T12:00:00Z  Drake                              Track 1         Noon  log.csv:2
          2  2027-01-05T12:20:00Z  Drake(feat. Rihanna feat. Future)  Track 3         Noon  log.csv:4
          3  2027-01-05T12:30:00Z  Drake[ft. Rihanna, ft. Sting]      Track 4         Noon  log.csv:5

      Artist "Rihanna" went over the limit of 2 in three hours:
        Breach: 3 plays in 0h 20m 00s (#1 to #3)
          #  Start                 Artist                             Title    Album  Show  Logged at
          1  2027-01-05T12:10:00Z  Rihanna                            Track 2         Noon  log.csv:3
          2  2027-01-05T12:20:00Z  Drake(feat. Rihanna feat. Future)  Track 3         Noon  log.csv:4
          3  2027-01-05T12:30:00Z  Drake[ft. Rihanna, ft. Sting]      Track 4         Noon  log.csv:5

      Artist "The The" went over the limit of 2 in three hours:
        Breach: 3 plays in 0h 20m 00s (#1 to #3)
          #  Start                 Artist                Title    Album  Show  Logged at
          1  2027-01-05T12:40:00Z  The The               Track 5         Noon  log.csv:6
          2  2027-01-05T12:50:00Z  The The               Track 6         Noon  log.csv:7
          3  2027-01-05T13:00:00Z  The The(feat. Sting)  Track 7         Noon  log.csv:8

      Logs:
        log.csv: 7 entries checked (7 with no album)

      Result: 3 breaches.

      """,
  }
}

test "a guest's own round bracket doesn't close a square one" with scenarios {
  log = csv_of([
    "Noon,Sunn O))),,Track 1,2027-01-05T12:00:00Z",
    "Noon,Boris (feat. Sunn O)))),,Track 2,2027-01-05T12:10:00Z",
    "Noon,Boris [feat. Sunn O)))],,Track 3,2027-01-05T12:20:00Z",
  ])

  expect run_with("log.csv", [("log.csv", log)]) == CommandResult {
    exit_code: 1,
    stdout: """
      Artist "Sunn O)))" went over the limit of 2 in three hours:
        Breach: 3 plays in 0h 20m 00s (#1 to #3)
          #  Start                 Artist                   Title    Album  Show  Logged at
          1  2027-01-05T12:00:00Z  Sunn O)))                Track 1         Noon  log.csv:2
          2  2027-01-05T12:10:00Z  Boris (feat. Sunn O))))  Track 2         Noon  log.csv:3
          3  2027-01-05T12:20:00Z  Boris [feat. Sunn O)))]  Track 3         Noon  log.csv:4

      Logs:
        log.csv: 3 entries checked (3 with no album)

      Result: 1 breach.

      """,
  }
}

test "a bracket that's closed by the wrong shape is still dropped" with scenarios {
  log = csv_of([
    "Noon,Rihanna,,Track 1,2027-01-05T12:00:00Z",
    "Noon,Drake (feat. Rihanna],,Track 2,2027-01-05T12:10:00Z",
    "Noon,Little Feat ft. Rihanna,,Track 3,2027-01-05T12:20:00Z",
    "Noon,Little Feat,,Track 4,2027-01-05T12:30:00Z",
    "Noon,Sting feat. Little Feat,,Track 5,2027-01-05T12:40:00Z",
  ])

  expect run_with("log.csv", [("log.csv", log)]) == CommandResult {
    exit_code: 1,
    stdout: """
      Artist "Rihanna" went over the limit of 2 in three hours:
        Breach: 3 plays in 0h 20m 00s (#1 to #3)
          #  Start                 Artist                   Title    Album  Show  Logged at
          1  2027-01-05T12:00:00Z  Rihanna                  Track 1         Noon  log.csv:2
          2  2027-01-05T12:10:00Z  Drake (feat. Rihanna]    Track 2         Noon  log.csv:3
          3  2027-01-05T12:20:00Z  Little Feat ft. Rihanna  Track 3         Noon  log.csv:4

      Artist "Little Feat" went over the limit of 2 in three hours:
        Breach: 3 plays in 0h 20m 00s (#1 to #3)
          #  Start                 Artist                   Title    Album  Show  Logged at
          1  2027-01-05T12:20:00Z  Little Feat ft. Rihanna  Track 3         Noon  log.csv:4
          2  2027-01-05T12:30:00Z  Little Feat              Track 4         Noon  log.csv:5
          3  2027-01-05T12:40:00Z  Sting feat. Little Feat  Track 5         Noon  log.csv:6

      Logs:
        log.csv: 5 entries checked (5 with no album)

      Result: 2 breaches.

      """,
  }
}

test "a row with a block of zero bytes is a problem, and a padded one isn't" with scenarios {
  log = csv_of([
    "Noon,Queen,Jazz,Mustapha,2027-01-05T12:00:00Z",
    "Noon,Queen,Innuendo,Head{zeros(512)}ing,2027-01-05T12:40:00Z",
    "Noon,Queen,The Game,Save Me,2027-01-05T12:50:00Z",
    "Noon,Sting{zeros(511)},Sacred Love,Inside,2027-01-05T12:55:00Z",
  ])

  expect run_with("log.csv", [("log.csv", log)]) == CommandResult {
    exit_code: 3,
    stdout: """
      Couldn't be checked:
        log.csv:3: the line has a block of zero bytes, so rows may be lost

      Logs:
        log.csv: 3 entries checked, 1 problem

      Result: incomplete. No breach was found, but 1 problem may hide one.

      """,
  }
}

test "an option that's given twice exits with 2, is named, and has no report" with scenarios {
  (option, value) = each(
    ("--artist-limit", "9"),
    ("--artist-limit", "2"),
    ("--album-limit", "9"),
    ("--album-limit", "2"),
    ("--names", "names.csv"),
    ("--day", "2027-01-04"),
  )

  again = "{option}{each(" ", "=")}{value}"
  outcome = run_with("--names names.csv --day 2027-01-04 mon.csv {again}", [
    ("mon.csv", monday),
    ("names.csv", names_csv_of([])),
  ])
  expect outcome.exit_code == 2 and outcome.stdout == ""
  expect outcome.stderr.contains("{option} was given twice")
}

test "the help doesn't say that an option can be repeated" with scenarios {
  outcome = run_with("--help", [])
  expect outcome.stdout.contains("--day DATE") and not outcome.stdout.contains("repeated")
}
