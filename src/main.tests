// Tests the command line and the exit codes. The command's other tests are in command/, by subject.
import server/scenarios { CommandResult }
import ./command/machine { run }
import ./helpers { csv_of, names_csv_of }

// Together, mon.csv and tue.csv have two plays from one album.
const files: List<(Str, [u8])> = [
  ("mon.csv", csv_of(["Late,Queen,Jazz,Mustapha,2027-01-04T23:00:00-05:00"])),
  ("tue.csv", csv_of(["Night,Queen,Jazz,Jealousy,2027-01-05T01:00:00-05:00"])),
  ("vague.csv", csv_of(["Night,Queen,Jazz,Jealousy,2027-01-05T01:00:00"])),
  ("names.csv", names_csv_of([])),
]

test "clean logs exit with 0" with scenarios {
  expect run("--artist-limit 2 --album-limit 2 mon.csv tue.csv", files) == CommandResult {
    stdout: """
      Logs:
        mon.csv: 1 entry checked
        tue.csv: 1 entry checked

      Result: clean. No artist or album went over its limit.

      """,
  }
}

test "a breach across two files exits with 1" with scenarios {
  expect run("--artist-limit 2 --album-limit 1 tue.csv mon.csv", files) == CommandResult {
    exit_code: 1,
    stdout: """
      Album "Jazz" went over the limit of 1 in three hours:
        Breach: 2 plays in 2h 00m 00s (#1 to #2)
          #  Start                      Artist  Title     Album  Show   Logged at
          1  2027-01-04T23:00:00-05:00  Queen   Mustapha  Jazz   Late   mon.csv:2
          2  2027-01-05T01:00:00-05:00  Queen   Jealousy  Jazz   Night  tue.csv:2

      Logs:
        tue.csv: 1 entry checked
        mon.csv: 1 entry checked

      Result: 1 breach.

      """,
  }
}

test "what can't be checked exits with 3, unless there's a breach too" with scenarios {
  (file, problem) = each(
    ("vague.csv", `vague.csv:2: the start time "2027-01-05T01:00:00" has no offset from UTC`),
    ("gone.csv", "gone.csv: it can't be read: no such file or folder"),
  )

  outcome = run("--artist-limit 2 --album-limit 1 {file} mon.csv", files)
  expect outcome.exit_code == 3
  expect outcome.stdout.contains(problem) and not outcome.stdout.contains("clean")
  expect run("--artist-limit 2 --album-limit 1 {file} mon.csv tue.csv", files).exit_code == 1
}

test "a report that can't be written exits with 4" with scenarios {
  scenarios.run(main, autostart: false, () => {
    for (name, contents) in files { scenarios.write_file(name, contents) }
    process = scenarios.start_command("--artist-limit 2 --album-limit 1 mon.csv")
    process.close_output()
    expect process.wait_for_exit(1m) == 4
  })
}

test "a wrong command line exits with 2, and has no verdict" with scenarios {
  arguments = each(
    "--artist-limit 2 --album-limit 1",
    "--artist-limit 2 mon.csv",
    "--album-limit 2 mon.csv",
    "--artist-limit=-1 --album-limit 2 mon.csv",
    "--artist-limit 2 --album-limit two mon.csv",
  )

  outcome = run(arguments, files)
  expect outcome.exit_code == 2 and outcome.stdout == ""
}

test "an option that's given twice exits with 2, is named, and has no report" with scenarios {
  (option, value) = each(
    ("--artist-limit", "9"),
    ("--artist-limit", "2"),
    ("--album-limit", "9"),
    ("--album-limit", "2"),
    ("--names", "names.csv"),
    ("--day", "2027-01-05"),
    ("--day", "2027-01-04"),
  )

  once = "--artist-limit 2 --album-limit 2 --names names.csv --day 2027-01-04"
  again = "{option}{each(" ", "=")}{value}"
  expect run(each("{once} {again} mon.csv", "{once} mon.csv {again}"), files)
    == CommandResult { exit_code: 2, stderr: "playcheck: {option} was given twice (see --help)\n" }
}

test "the help doesn't say that an option can be repeated" with scenarios {
  outcome = run("--artist-limit 2 --album-limit 2 --help", [])
  expect outcome.stdout.contains("--day DATE") and not outcome.stdout.contains("repeated")
}
