// These tests run the real main on a simulated machine.
import server/scenarios { CommandResult, run_command, start_command, write_file }
import ./helpers { csv_of }

const limits = "--artist-limit 2 --album-limit 1"

fn with_logs(scene: fn()) {
  scenarios.run(main, autostart: false, () => {
    write_file("mon.csv", csv_of(["Late,Queen,Jazz,Mustapha,2027-01-04T23:00:00-05:00"]))
    write_file("tue.csv", csv_of(["Night,Queen,Jazz,Jealousy,2027-01-05T01:00:00-05:00"]))
    write_file("vague.csv", csv_of(["Night,Queen,Jazz,Jealousy,2027-01-05T01:00:00"]))
    scene()
  })
}

test "clean logs exit with 0" with scenarios {
  with_logs(() => {
    expect run_command("--artist-limit 2 --album-limit 2 mon.csv tue.csv") == CommandResult {
      stdout: """
        Logs:
          mon.csv: 1 entry checked
          tue.csv: 1 entry checked

        Result: clean. No artist or album went over its limit.

        """,
    }
  })
}

test "a breach across two files exits with 1" with scenarios {
  with_logs(() => {
    expect run_command("{limits} tue.csv mon.csv") == CommandResult {
      exit_code: 1,
      stdout: """
        Album "Jazz" went over the limit of 1 in three hours:
          Breach: 2 plays in 2h 00m 00s (#1 to #2)
            #  Start                      Artist  Title     Album  Show   Logged at
            1  2027-01-04T23:00:00-05:00  Queen   Mustapha  Jazz   Late   mon.csv:2
            2  2027-01-05T01:00:00-05:00  Queen   Jealousy  Jazz   Night  tue.csv:2

        Logs:
          tue.csv: 1 entry checked
          mon.csv: 1 entry checked

        Result: 1 breach.

        """,
    }
  })
}

test "what can't be checked exits with 3, unless there's a breach too" with scenarios {
  (file, problem) = each(
    ("vague.csv", `vague.csv:2: the start time "2027-01-05T01:00:00" has no offset from UTC`),
    ("gone.csv", "gone.csv: it can't be read: no such file or folder"),
  )

  with_logs(() => {
    outcome = run_command("{limits} {file} mon.csv")
    expect outcome.exit_code == 3
    expect outcome.stdout.contains(problem) and not outcome.stdout.contains("clean")
    expect run_command("{limits} {file} mon.csv tue.csv").exit_code == 1
  })
}

test "a log that has lost its line ends isn't called clean" with scenarios {
  with_logs(() => {
    write_file(
      "flat.csv",
      "show,artist,album,title,start,notes "
        + "Late,Queen,Jazz,Mustapha,2027-01-04T23:00:00-05:00,request "
        + "Late,Queen,Jazz,Jealousy,2027-01-04T23:04:00-05:00,request\n",
    )

    expect run_command("{limits} flat.csv").exit_code == 3
  })
}

test "a wrong command line exits with 2, and has no verdict" with scenarios {
  arguments = each(
    limits,
    "--artist-limit 2 mon.csv",
    "--album-limit 2 mon.csv",
    "--artist-limit=-1 --album-limit 2 mon.csv",
    "--artist-limit 2 --album-limit two mon.csv",
  )

  with_logs(() => {
    outcome = run_command(arguments)
    expect outcome.exit_code == 2 and outcome.stdout == ""
  })
}

test "a report that can't be written exits with 4" with scenarios {
  with_logs(() => {
    process = start_command("{limits} mon.csv")
    process.close_output()
    expect process.wait_for_exit(1m) == 4
  })
}
