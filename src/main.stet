import cli
import io
import system
import time { Date }
import ./audit { Limits, Verdict }
import ./logs { Log }
import ./name_list { NameList, Refusal }
import ./report
import ./windows { Limit }

// Checks radio play logs for too many plays of one artist or album in any three hours.
//
// A log is CSV whose header names the columns show, artist, album, title and start. A start looks
// like 2027-01-06T14:05:00-05:00. Give all the logs in one run, to catch a breach that crosses
// them.
//
// A names list is CSV with the columns kind, name and counts as. An artist or album row says what a
// name counts toward, and a shared row marks a title that several artists' albums have.
//
// With --day, the report has only the breaches with a play on that date, as written in its start.
//
// Exits with 0 if the logs are clean, 1 for a breach, 2 for a wrong command line or names list, 3
// if no breach was found but something couldn't be checked, and 4 if the report couldn't be
// written.
data Options {
  artist_limit: Limit,  // the most plays of one artist that are allowed
  album_limit: Limit,   // the most plays from one album that are allowed
  names: cli.File?,     // the names list
  day: Date?,           // the one day to report on, such as 2027-01-05
  files: LogFiles,
}

type LogFiles = List<cli.File> where it.size > 0

Options is cli.Cli {
  artist_limit as "--artist-limit N",
  album_limit as "--album-limit N",
  names as "--names FILE",
  day as "--day DATE",
  files as "LOG"
}

table exit_code(verdict: Verdict) -> u8 {
  :clean      => 0
  :breached   => 1
  :incomplete => 3
}

// A file that can't be read is reported like any other problem, so the rest are still checked.
fn read_log(file: cli.File) -> Log {
  claim result.name == file.text()
  claim any io.read(path, _) returned contents {
    path == file.path() and result == logs.parse(file.text(), contents)
  } or (io.read failed _ and result.entries.is_empty() and result.problems.size == 1)

  contents = io.read(file.path()) catch e {
    return Log.unreadable(file.text(), "it can't be read: {e.reason}")
  }

  logs.parse(file.text(), contents)
}

fn read_list(given: cli.File?) -> NameList {
  claim if succeeds and given is none { result == NameList.empty() }
  claim if succeeds and given is some(named) {
    any io.read(path, _) returned contents {
      path == named.path() and name_list.parse(contents) returns list and identical(result, list)
    }
  }

  file = given else return NameList.empty()
  contents = io.read(file.path()) catch e {
    fail Refusal { line: none, message: "it can't be read: {e.reason}" }
  }

  name_list.parse(contents)
}

spec fn were_read(files: [cli.File], all_logs: [Log]) -> Bool {
  all_logs.size == files.size and every at, file in files {
    any read_log(asked) returned log { identical(asked, file) and identical(log, all_logs[at]) }
  }
}

fn main() -> u8 {
  // Every log on the command line is checked, against the limits, list and day given there.
  claim before audit.check(all_logs, list, limits, day) {
    any cli.read<Options>(_, _, _, rejects_repeats, _) returned options {
      rejects_repeats
        and limits.artist == options.artist_limit
        and limits.album == options.album_limit
        and day == options.day
        and were_read(options.files, all_logs)
        and any read_list(file) returned given {
          identical(file, options.names) and identical(given, list)
        }
    }
  }

  // The exit code is the verdict's, and only once its whole report has been printed.
  // - With --help, `cli.read` ends the program with 0, and checks nothing.
  claim audit.check.calls.size <= 1
  claim if result != 2 and result != 4 {
    any audit.check(all_logs, _, _, _) returned outcome {
      io.printed() == report.render(all_logs, outcome).bytes
        and (result == 0) == (outcome.verdict is :clean)
        and (result == 1) == (outcome.verdict is :breached)
        and (result == 3) == (outcome.verdict is :incomplete)
    }
  }

  // A list that's refused gives no verdict.
  claim if read_list failed _ { result == 2 and io.write_stdout never called }

  claim if result == 2 { cli.read failed _ or read_list failed _ }
  claim if result == 4 { io.write_stdout failed _ }

  options = cli.read<Options>("playcheck", reject_repeats: true) catch e { return cli.report(e) }
  list = read_list(options.names) catch refusal {
    file = options.names else panic("only a list that's given is refused")
    place = if refusal.line is some(number) { ":{number}" } else { "" }
    reason = "{file.text()}{place}: {refusal.message}"
    return io.report(2, "playcheck: {system.unquoted_line(reason)}")
  }

  var all_logs = List<Log>()
  for at, file in options.files {
    invariant were_read(options.files[..at], all_logs)

    all_logs.push(read_log(file))
  }

  allowed = Limits { artist: options.artist_limit, album: options.album_limit }
  outcome = audit.check(all_logs, list, allowed, options.day)
  io.write_stdout(report.render(all_logs, outcome)) catch e {
    return io.report(4, "playcheck: the report is incomplete: {e}")
  }

  exit_code(outcome.verdict)
}
