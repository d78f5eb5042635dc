// Tests how the command reads logs, and reports what it can't check.
import server/scenarios { CommandResult }
import ../helpers { csv_of, zeros }
import ./machine { run }

test "a stand-in date is a problem, and a missing offset is reported first" with scenarios {
  log = csv_of([
    "Drive,Queen,Jazz,Mustapha,2027-01-06T12:00:00-05:00",
    "Drive,Queen,Jazz,Jealousy,0001-01-01T00:00:00Z",
    "Drive,Queen,Jazz,Fun It,1969-12-31T19:00:00-05:00",
    "Drive,Queen,Jazz,Bicycle Race,9999-12-31T23:59:59Z",
    "Drive,Queen,Jazz,Dead on Time,1970-01-01T00:00:00",
  ])

  outcome = run("--artist-limit 1 --album-limit 1 a.csv", [("a.csv", log)])
  expect outcome == CommandResult {
    exit_code: 3,
    stdout: """
      Couldn't be checked:
        a.csv:3: the start time "0001-01-01T00:00:00Z" isn't in the years 1990 to 2099
        a.csv:4: the start time "1969-12-31T19:00:00-05:00" isn't in the years 1990 to 2099
        a.csv:5: the start time "9999-12-31T23:59:59Z" isn't in the years 1990 to 2099
        a.csv:6: the start time "1970-01-01T00:00:00" has no offset from UTC

      Logs:
        a.csv: 1 entry checked, 4 problems

      Result: incomplete. No breach was found, but 4 problems may hide one.

      """,
  }
}

test "the years run from 1990 to 2099, as written and not in UTC" with scenarios {
  log = csv_of([
    "Late,Queen,Jazz,Mustapha,1989-12-31T23:59:59-05:00",
    "Late,Queen,Jazz,Jealousy,1990-01-01T00:00:00+01:00",
    "Late,ABBA,Arrival,Tiger,2099-12-31T23:59:59-05:00",
    "Late,ABBA,Arrival,Fernando,2100-01-01T00:00:00-05:00",
  ])

  outcome = run("--artist-limit 1 --album-limit 1 a.csv", [("a.csv", log)])
  expect outcome == CommandResult {
    exit_code: 3,
    stdout: """
      Couldn't be checked:
        a.csv:2: the start time "1989-12-31T23:59:59-05:00" isn't in the years 1990 to 2099
        a.csv:5: the start time "2100-01-01T00:00:00-05:00" isn't in the years 1990 to 2099

      Logs:
        a.csv: 2 entries checked, 2 problems

      Result: incomplete. No breach was found, but 2 problems may hide one.

      """,
  }
}

test "a row with a block of zero bytes is a problem, and a padded one isn't" with scenarios {
  log = csv_of([
    "Noon,Queen,Jazz,Mustapha,2027-01-05T12:00:00Z",
    "Noon,Queen,Innuendo,Head{zeros(512)}ing,2027-01-05T12:40:00Z",
    "Noon,Queen,The Game,Save Me,2027-01-05T12:50:00Z",
    "Noon,Sting{zeros(511)},Sacred Love,Inside,2027-01-05T12:55:00Z",
  ])

  outcome = run("--artist-limit 2 --album-limit 2 log.csv", [("log.csv", log)])
  expect outcome == CommandResult {
    exit_code: 3,
    stdout: """
      Couldn't be checked:
        log.csv:3: the line has a block of zero bytes, so rows may be lost

      Logs:
        log.csv: 3 entries checked, 1 problem

      Result: incomplete. No breach was found, but 1 problem may hide one.

      """,
  }
}

test "a log that has lost its line ends isn't called clean" with scenarios {
  flat = "show,artist,album,title,start,notes "
    + "Late,Queen,Jazz,Mustapha,2027-01-04T23:00:00-05:00,request "
    + "Late,Queen,Jazz,Jealousy,2027-01-04T23:04:00-05:00,request\n"

  expect run("--artist-limit 2 --album-limit 1 flat.csv", [("flat.csv", flat)]).exit_code == 3
}

test "a spreadsheet's export is read, and each bad row is named by its line" with scenarios {
  export = "\u{feff}\r\n"
    + ",,,,,\r\n"
    + "Start,Label,TITLE,Album,Artist,Show\r\n"
    + "2027-01-05 12:00:00-0500,EMI,Mustapha,Jazz,Queen,Noon\r\n"
    + "\r\n"
    + "2027-01-05T12:10:00-00:00,EMI,Jealousy,Jazz,Queen,Noon\r\n"
    + "2027-01-05T12:20:00-05:00,CBS,Fantasy,All 'n All,Earth, Wind & Fire,Noon\r\n"
    + "2027-01-05T12:30:00-05,CBS,September,,\"Earth, Wind & Fire\",Noon"

  outcome = run("--artist-limit 2 --album-limit 2 export.csv", [("export.csv", export)])
  expect outcome == CommandResult {
    exit_code: 3,
    stdout: """
      Couldn't be checked:
        export.csv:6: the start time "2027-01-05T12:10:00-00:00" has an unknown offset from UTC
        export.csv:7: the line has 7 cells, and the header has 6

      Logs:
        export.csv: 2 entries checked (1 with no album), 2 problems

      Result: incomplete. No breach was found, but 2 problems may hide one.

      """,
  }
}

test "a log that's empty or missing, or has a bad header, is one problem" with scenarios {
  files: List<(Str, [u8])> = [
    ("empty.csv", "\n,,\n"),
    ("short.csv", "\nshow,artist,title,start\nNoon,Queen,Mustapha,2027-01-05T12:00:00Z\n"),
    (
      "flat.csv",
      "show,artist,album,title,start,notes Noon,Queen,Jazz,Mustapha,2027-01-05T12:00:00Z,request\n",
    ),
    ("both.csv", "Noon,Queen,Jazz,Mustapha,2027-01-05T12:00:00Z\n"),
    ("bare.csv", "show,artist,album,title,start\n"),
  ]

  logs = "empty.csv short.csv flat.csv both.csv gone.csv bare.csv"
  outcome = run("--artist-limit 2 --album-limit 2 {logs}", files)
  expect outcome == CommandResult {
    exit_code: 3,
    stdout: """
      Couldn't be checked:
        empty.csv: it's empty, without even a header
        short.csv:2: the header has no "album" column
        flat.csv:1: the header has a time in it, so entries may have run into its line
        both.csv:1: the header has no "show" column
        gone.csv: it can't be read: no such file or folder

      Logs:
        empty.csv: 0 entries checked, 1 problem
        short.csv: 0 entries checked, 1 problem
        flat.csv: 0 entries checked, 1 problem
        both.csv: 0 entries checked, 1 problem
        gone.csv: 0 entries checked, 1 problem
        bare.csv: 0 entries checked

      Result: incomplete. No breach was found, but 5 problems may hide one.

      """,
  }
}
