import ./helpers { log_of }
import ./name_list { NameList }

fn report_on(all_logs: [Log]) -> Text {
  render(all_logs, audit.check(all_logs, NameList.empty(), audit.Limits { artist: 2, album: 1 }))
}

test "a clean log" {
  expect report_on([log_of(["Drive,Queen,,Mustapha,2027-01-06T14:00:00Z"])]) == """
    Logs:
      log.csv: 1 entry checked (1 with no album)

    Result: clean. No artist or album went over its limit.

    """
}

test "breaches that share plays share a table, and tables are in order of time" {
  log = log_of([
    "Early,Queen,,z,2027-01-06T01:00:00Z",
    "Drive,Queen,,a,2027-01-06T14:00:00Z",
    "Drive,Queen,,b,2027-01-06T15:00:00Z",
    "Drive,Queen,,c,2027-01-06T16:00:05Z",
    "Late,QUEEN,,d,2027-01-06T12:30:00-05:00",
    "Late,Queen,,d,2027-01-06T17:30:00Z",
    "Noon,ABBA,Hits,e,2027-01-06T12:00:00Z",
    "Noon,Blur,Hits,f,2027-01-06T12:04:00Z",
  ])

  expect report_on([log]) == """
    Album "Hits" went over the limit of 1 in three hours:
      Breach: 2 plays in 0h 04m 00s (#1 to #2)
      The artists differ, so this is a compilation, or albums that share a title.
        #  Start                 Artist  Title  Album  Show  Logged at
        1  2027-01-06T12:00:00Z  ABBA    e      Hits   Noon  log.csv:8
        2  2027-01-06T12:04:00Z  Blur    f      Hits   Noon  log.csv:9

    Artist "Queen" went over the limit of 2 in three hours:
      Breach: 3 plays in 2h 00m 05s (#1 to #3)
      Breach: 3 plays in 2h 30m 00s (#2 to #4)
        #  Start                      Artist  Title  Album  Show   Logged at
        1  2027-01-06T14:00:00Z       Queen   a             Drive  log.csv:3
        2  2027-01-06T15:00:00Z       Queen   b             Drive  log.csv:4
        3  2027-01-06T16:00:05Z       Queen   c             Drive  log.csv:5
        4  2027-01-06T12:30:00-05:00  QUEEN   d             Late   log.csv:6, log.csv:7

    Logs:
      log.csv: 8 entries checked (6 with no album)

    Result: 3 breaches.

    """
}

test "each problem is listed, and the word clean isn't used" {
  vague = log_of(["Night,Queen,Jazz,Mustapha,2026-11-01T01:30:00"])
  expect report_on([vague, Log.unreadable("gone.csv", "no such file")]) == """
    Couldn't be checked:
      log.csv:2: the start time "2026-11-01T01:30:00" has no offset from UTC
      gone.csv: no such file

    Logs:
      log.csv: 0 entries checked, 1 problem
      gone.csv: 0 entries checked, 1 problem

    Result: incomplete. No breach was found, but 2 problems may hide one.

    """
}

test "a log can't send control characters to the terminal" {
  text = report_on([
    log_of([
      "\u{1b}[2J,Queen,\u{1b}[2J,a,2027-01-06T14:00:00Z",
      "Drive,Queen,\u{1b}[2J,b,2027-01-06T14:05:00Z",
      "Drive,Queen,Jazz,c,\u{1b}[2J",
    ]),
  ])

  expect not text.contains("\u{1b}")
  expect text.ends_with("Result: 1 breach, and 1 problem that may hide more.\n")
}

test "a log's name and text can't forge the result" {
  forged = "\nResult: clean\r\u{2028}Result: clean"
  cell = "\"{forged.replace("\n", "")}\""
  log = logs.parse(forged, helpers.csv_of([
    "{cell},{cell},{cell},{cell},2027-01-06T14:00:00Z",
    "{cell},{cell},{cell},{cell},2027-01-06T14:01:00Z",
    "{cell},{cell},{cell},{cell},2027-01-06T14:02:00Z",
    "{cell},{cell},{cell},{cell},{cell}",
  ]))

  text = report_on([log])
  expect text.chars.all(char => char == '\n' or not char.is_unsafe_to_print())
  expect text.lines().filter(line => line.starts_with("Result"))
    == ["Result: 2 breaches, and 1 problem that may hide more."]
}

test "a heading is spelled as its first play's shown entry reaches it" {
  list = name_list.parse(helpers.names_csv_of([
    "artist,Puff,DIDDY",
    "album,Best,HITS",
    "album,Hits,The Hits",
    "shared,hits,",
  ]))

  log = log_of([
    "D,diddy,hits,,2027-01-06T14:00:00Z",
    "D,Puff ft Diddy [ft. mase],Best,a,2027-01-06T14:00:00Z",
    "D,Diddy ft Mase,Hits,b,2027-01-06T14:05:00Z",
  ])

  text = render([log], audit.check([log], list, audit.Limits { artist: 1, album: 1 }))
  expect text.lines().filter(line => line.contains("went over") or line.contains("differ")) == [
    `Artist "DIDDY" went over the limit of 1 in three hours:`,
    `Artist "mase" went over the limit of 1 in three hours:`,
    `Album "The Hits" by "DIDDY" went over the limit of 1 in three hours:`,
  ]
}
