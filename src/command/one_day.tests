// Tests the command with --day.
import server/scenarios { CommandResult }
import ../helpers { csv_of, names_csv_of }
import ./machine { run }

// Queen is over the limit on 4 January.
const monday = csv_of([
  "Midday,Queen,Jazz,Mustapha,2027-01-04T12:00:00-05:00",
  "Midday,Queen,Innuendo,Headlong,2027-01-04T12:40:00-05:00",
  "Midday,Queen,The Game,Save Me,2027-01-04T13:30:00-05:00",
])

test "with --day, another day's breach is left out" with scenarios {
  tuesday = csv_of([
    "Midday,Queen,Jazz,Jealousy,2027-01-05T12:05:00-05:00",
    "Midday,Queen,The Game,Rock It,2027-01-05T13:10:00-05:00",
    "Drive,Blondie,Parallel Lines,Picture This,2027-01-05T16:00:00-05:00",
  ])

  outcome = run("--artist-limit 2 --album-limit 2 --day 2027-01-05 mon.csv tue.csv", [
    ("mon.csv", monday),
    ("tue.csv", tuesday),
  ])
  expect outcome == CommandResult {
    stdout: """
      Logs:
        mon.csv: 3 entries checked
        tue.csv: 3 entries checked

      Result: clean. No artist or album went over its limit. This covers 2027-01-05 only.

      """,
  }
}

test "with --day, a breach on the day is reported" with scenarios {
  month = csv_of([
    "Midday,Queen,Jazz,Mustapha,2027-01-04T12:00:00-05:00",
    "Midday,Queen,Innuendo,Headlong,2027-01-04T12:40:00-05:00",
    "Midday,Queen,The Game,Save Me,2027-01-04T13:30:00-05:00",
    "Drive,Blondie,Parallel Lines,Picture This,2027-01-05T16:00:00-05:00",
    "Drive,Blondie,Parallel Lines,Sunday Girl,2027-01-05T16:45:00-05:00",
    "Drive,Blondie,Autoamerican,Rapture,2027-01-05T17:20:00-05:00",
    "Breakfast,ABBA,Arrival,Tiger,2027-01-06T08:00:00-05:00",
    "Breakfast,ABBA,Arrival,Dum Dum Diddle,2027-01-06T08:20:00-05:00",
    "Breakfast,ABBA,Arrival,Dancing Queen,2027-01-06T09:00:00-05:00",
  ])

  outcome =
    run("--artist-limit 2 --album-limit 2 --day 2027-01-05 month.csv", [("month.csv", month)])
  expect outcome == CommandResult {
    exit_code: 1,
    stdout: """
      Artist "Blondie" went over the limit of 2 in three hours:
        Breach: 3 plays in 1h 20m 00s (#1 to #3)
          #  Start                      Artist   Title         Album           Show   Logged at
          1  2027-01-05T16:00:00-05:00  Blondie  Picture This  Parallel Lines  Drive  month.csv:5
          2  2027-01-05T16:45:00-05:00  Blondie  Sunday Girl   Parallel Lines  Drive  month.csv:6
          3  2027-01-05T17:20:00-05:00  Blondie  Rapture       Autoamerican    Drive  month.csv:7

      Logs:
        month.csv: 9 entries checked

      Result: 1 breach. This covers 2027-01-05 only.

      """,
  }
}

test "a table has only the plays of the day's breaches, even from the day before" with scenarios {
  log = csv_of([
    "Late,Queen,,a,2027-01-04T20:00:00-05:00",
    "Late,Queen,,b,2027-01-04T22:00:00-05:00",
    "Late,Queen,,c,2027-01-04T22:30:00-05:00",
    "Night,Queen,,d,2027-01-05T00:30:00-05:00",
  ])

  outcome = run("--artist-limit 2 --album-limit 2 --day 2027-01-05 a.csv", [("a.csv", log)])
  expect outcome == CommandResult {
    exit_code: 1,
    stdout: """
      Artist "Queen" went over the limit of 2 in three hours:
        Breach: 3 plays in 2h 30m 00s (#1 to #3)
          #  Start                      Artist  Title  Album  Show   Logged at
          1  2027-01-04T22:00:00-05:00  Queen   b             Late   a.csv:3
          2  2027-01-04T22:30:00-05:00  Queen   c             Late   a.csv:4
          3  2027-01-05T00:30:00-05:00  Queen   d             Night  a.csv:5

      Logs:
        a.csv: 4 entries checked (4 with no album)

      Result: 1 breach. This covers 2027-01-05 only.

      """,
  }
}

test "a repeated play's day is that of the entry that's shown" with scenarios {
  studio = csv_of([
    "Evening,Prince,1999,Delirious,2027-01-05T19:10:00-05:00",
    "Evening,Prince,Parade,Kiss,2027-01-05T19:50:00-05:00",
    "Evening,Prince,Purple Rain,Take Me with U,2027-01-05T20:30:00-05:00",
  ])

  stream = csv_of(["Evening,Prince,Parade,Kiss,2027-01-06T00:50:00+00:00"])

  outcome = run("--artist-limit 2 --album-limit 2 --day 2027-01-05 studio.csv stream.csv", [
    ("studio.csv", studio),
    ("stream.csv", stream),
  ])
  expect outcome == CommandResult {
    exit_code: 1,
    stdout: """
      Artist "Prince" went over the limit of 2 in three hours:
        Breach: 3 plays in 1h 20m 00s (#1 to #3)
          #  Start                      Artist  Title           Album        Show     Logged at
          1  2027-01-05T19:10:00-05:00  Prince  Delirious       1999         Evening  studio.csv:2
          2  2027-01-05T19:50:00-05:00  Prince  Kiss            Parade       Evening  studio.csv:3, stream.csv:2
          3  2027-01-05T20:30:00-05:00  Prince  Take Me with U  Purple Rain  Evening  studio.csv:4

      Logs:
        studio.csv: 3 entries checked
        stream.csv: 1 entry checked

      Result: 1 breach. This covers 2027-01-05 only.

      """,
  }
}

test "a day is checked with the names list, and keeps its problems" with scenarios {
  tuesday = csv_of([
    "Midday,Diddy,Press Play,Last Night,2027-01-05T11:00:00-05:00",
    "Midday,Puff Daddy,No Way Out,Victory,2027-01-05T11:30:00-05:00",
    "Midday,Usher feat. Diddy,8701,I Need a Girl,2027-01-05T12:15:00-05:00",
    "Midday,Sade,Promise,Maureen,2027-01-05T12:30:00",
  ])

  list = names_csv_of(["artist,Puff Daddy,Diddy"])

  outcome = run(
    "--artist-limit 2 --album-limit 2 --names names.csv --day 2027-01-05 mon.csv tue.csv",
    [("mon.csv", monday), ("tue.csv", tuesday), ("names.csv", list)],
  )
  expect outcome == CommandResult {
    exit_code: 1,
    stdout: """
      Artist "Diddy" went over the limit of 2 in three hours:
        Breach: 3 plays in 1h 15m 00s (#1 to #3)
          #  Start                      Artist             Title          Album       Show    Logged at
          1  2027-01-05T11:00:00-05:00  Diddy              Last Night     Press Play  Midday  tue.csv:2
          2  2027-01-05T11:30:00-05:00  Puff Daddy         Victory        No Way Out  Midday  tue.csv:3
          3  2027-01-05T12:15:00-05:00  Usher feat. Diddy  I Need a Girl  8701        Midday  tue.csv:4

      Couldn't be checked:
        tue.csv:5: the start time "2027-01-05T12:30:00" has no offset from UTC

      Logs:
        mon.csv: 3 entries checked
        tue.csv: 3 entries checked, 1 problem

      Result: 1 breach, and 1 problem that may hide more. This covers 2027-01-05 only.

      """,
  }
}

test "a day that no entry has is a problem" with scenarios {
  wednesday = csv_of([
    "Breakfast,ABBA,Arrival,Tiger,2027-01-06T08:00:00-05:00",
    "Breakfast,ABBA,Arrival,Dum Dum Diddle,2027-01-06T08:20:00-05:00",
    "Breakfast,ABBA,Arrival,Dancing Queen,2027-01-06T09:00:00-05:00",
  ])

  outcome = run("--artist-limit 2 --album-limit 2 --day 2027-01-05 mon.csv wed.csv", [
    ("mon.csv", monday),
    ("wed.csv", wednesday),
  ])
  expect outcome == CommandResult {
    exit_code: 3,
    stdout: """
      Couldn't be checked:
        2027-01-05: no entry is on this day

      Logs:
        mon.csv: 3 entries checked
        wed.csv: 3 entries checked

      Result: incomplete. No breach was found, but 1 problem may hide one. This covers 2027-01-05 only.

      """,
  }
}

test "a day with no entry is the last problem, and no log's line counts it" with scenarios {
  vague = csv_of(["Midday,Sade,Promise,Maureen,2027-01-05T12:30:00"])
  outcome = run("--artist-limit 2 --album-limit 2 --day 2027-01-05 tue.csv mon.csv", [
    ("mon.csv", monday),
    ("tue.csv", vague),
  ])
  expect outcome == CommandResult {
    exit_code: 3,
    stdout: """
      Couldn't be checked:
        tue.csv:2: the start time "2027-01-05T12:30:00" has no offset from UTC
        2027-01-05: no entry is on this day

      Logs:
        tue.csv: 0 entries checked, 1 problem
        mon.csv: 3 entries checked

      Result: incomplete. No breach was found, but 2 problems may hide one. This covers 2027-01-05 only.

      """,
  }
}

test "any real date can be asked for" with scenarios {
  day = each("2028-02-29", "0001-01-01", "9999-12-31")
  outcome = run("--artist-limit 2 --album-limit 2 --day {day} mon.csv", [("mon.csv", monday)])
  expect outcome.exit_code == 3 and outcome.stdout.contains("  {day}: no entry is on this day\n")
}

test "a bad date exits with 2, and has no report" with scenarios {
  option = each(
    "--day 2027-02-30",
    "--day 2027-02-29",
    "--day 2027-1-5",
    "--day 20270105",
    "--day 05/01/2027",
    "--day 2027-01",
    "--day +2027-01-05",
    "--day 2027-01-05T00:00:00Z",
    "--day 2027-01-04,2027-01-05",
    "--day=",
    "--day",
  )

  outcome = run("--artist-limit 2 --album-limit 2 mon.csv {option}", [("mon.csv", monday)])
  expect outcome.exit_code == 2 and outcome.stdout == "" and outcome.stderr.contains("--day")
}

test "a day's breach may begin in the log of the day before" with scenarios {
  late = csv_of([
    "Late,Queen,Jazz,Mustapha,2027-01-04T20:00:00-05:00",
    "Late,Queen,Innuendo,Headlong,2027-01-04T22:00:00-05:00",
    "Late,Queen,The Game,Save Me,2027-01-04T22:30:00-05:00",
  ])

  night = csv_of(["Night,Queen,The Works,Radio Ga Ga,2027-01-05T00:30:00-05:00"])
  outcome = run("--artist-limit 2 --album-limit 2 --day 2027-01-05 mon.csv tue.csv", [
    ("mon.csv", late),
    ("tue.csv", night),
  ])
  expect outcome == CommandResult {
    exit_code: 1,
    stdout: """
      Artist "Queen" went over the limit of 2 in three hours:
        Breach: 3 plays in 2h 30m 00s (#1 to #3)
          #  Start                      Artist  Title        Album      Show   Logged at
          1  2027-01-04T22:00:00-05:00  Queen   Headlong     Innuendo   Late   mon.csv:3
          2  2027-01-04T22:30:00-05:00  Queen   Save Me      The Game   Late   mon.csv:4
          3  2027-01-05T00:30:00-05:00  Queen   Radio Ga Ga  The Works  Night  tue.csv:2

      Logs:
        mon.csv: 3 entries checked
        tue.csv: 1 entry checked

      Result: 1 breach. This covers 2027-01-05 only.

      """,
  }
}
