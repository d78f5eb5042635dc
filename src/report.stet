// Writes an audit out for the music director.
part proofs/report

import printf
import time { Date }
import unicode
import ./audit { Audit, Finding, Verdict }
import ./logs { Log, Problem }
import ./plays { Play }
import ./windows { Breach }

// Breaches that share plays are shown above one table, so that a long run of one artist doesn't
// list the same plays over and over.
type Episode { finding: read Finding, breaches: [Breach] }

// One line, which can't be taken for the result.
spec fn is_detail(line: [u8]) -> Bool { not line.has('\n') and (line.is_empty() or line[0] != 'R') }

spec fn states(line: [u8], verdict: Verdict) -> Bool {
  line.starts_with("Result: ") and line.contains("clean") == (verdict is :clean)
}

spec fn names_day(line: [u8], day: Date?) -> Bool {
  if day is some(date) {
    line.ends_with(" This covers " + time.date_text(date) + " only.")
  } else {
    true
  }
}

spec fn Episode.has(self, finding: Finding, breach: Breach) -> Bool {
  identical(@finding, finding) and @breaches.has(breach)
}

// Every breach is in an episode, and the episodes have no others, and none twice.
spec fn are_episodes_of(episodes: [Episode], findings: [Finding]) -> Bool {
  (every finding in findings {
    every breach in finding.breaches {
      any episode in episodes { episode.has(finding, breach) }
    }
  })
    and episodes.sum(episode => episode.breaches.size)
      == findings.sum(finding => finding.breaches.size)
    and every episode in episodes {
      findings.has(episode.finding)
        and windows.are_separate(episode.breaches)
        and every breach in episode.breaches { episode.finding.breaches.has(breach) }
    }
}

spec fn begins_with(lines: [[u8]], first: [[u8]]) -> Bool {
  first.size <= lines.size and lines[..first.size] == first
}

// The breach has a line, and its plays are among those of the episode's table.
spec fn Episode.lists(self, breach: Breach, lines: [[u8]]) -> Bool {
  @breaches.first() is some(first)
    and @breaches.last() is some(last)
    and first.from <= breach.from
    and breach.to <= last.to
    and lines.has(describe_breach(@finding, breach, first.from).bytes)
}

pub fn render(all_logs: [Log], outcome: Audit) -> Text {
  spec printed = result.parts('\n')
  spec episodes = episodes_of(outcome.findings)

  proved require every finding in outcome.findings { windows.are_separate(finding.breaches) }

  // The report begins with the episodes, which between them have each breach once.
  claim begins_with(printed, episodes.flat_map(episode => episode.describe()))

  // No breach and no problem goes unprinted.
  claim every finding in outcome.findings {
    every breach in finding.breaches {
      any episode in episodes {
        episode.has(finding, breach) and episode.lists(breach, printed)
      }
    }
  }

  claim every log in all_logs {
    every problem in log.problems { printed.has(describe_problem(log, problem)) }
  }

  claim if outcome.is_day_empty and outcome.day is some(day) {
    printed.has(describe_empty_day(day))
  }

  // The last line gives the result, and has the word "clean" exactly if the verdict is clean.
  // Whatever the logs hold, no other line begins as it does.
  claim printed is [.., last, ""] and states(last, outcome.verdict)
  claim printed is [.., last, ""] and names_day(last, outcome.day)
  claim every at in 0..printed.size - 2 { not printed[at].starts_with("Result") }

  lines = describe_run(all_logs, outcome)
  proof lines_read_back(lines)
  lines.join("\n") + "\n"
}

// Returns the report's lines.
fn describe_run(all_logs: [Log], outcome: Audit) -> List<Text> {
  proved require every finding in outcome.findings { windows.are_separate(finding.breaches) }
  claim episodes_of(outcome.findings).flat_map(episode => episode.describe()).is_prefix_of(result)
  claim every episode in episodes_of(outcome.findings) {
    every breach in episode.breaches { episode.lists(breach, result) }
  }

  claim every log in all_logs {
    every problem in log.problems { result.has(describe_problem(log, problem)) }
  }

  claim if outcome.is_day_empty and outcome.day is some(day) { result.has(describe_empty_day(day)) }
  claim result.last() is some(last) and states(last, outcome.verdict) and not last.has('\n')
  claim result.last() is some(last) and names_day(last, outcome.day)
  claim every at in 0..result.size - 1 { is_detail(result[at]) }

  episodes = episodes_of(outcome.findings)
  var lines = episodes.flat_map(episode => episode.describe())
  prove every episode in episodes {
    every breach in episode.breaches { episode.lists(breach, lines) }
  } by {
    prove episode.lists(breach, episode.describe())
  }

  var problems =
    all_logs.flat_map(log => log.problems.map(problem => describe_problem(log, problem)))
  if outcome.is_day_empty and outcome.day is some(day) { problems.push(describe_empty_day(day)) }
  if not problems.is_empty() { lines += ["Couldn't be checked:"] + problems + [""] }
  lines += ["Logs:"] + all_logs.map(log => describe_log(log)) + [""]
  lines.push(describe_result(outcome, problems.size))
  lines
}

// Returns them in the order that they began.
fn episodes_of(findings: [Finding]) -> List<Episode> {
  proved require every finding in findings { windows.are_separate(finding.breaches) }
  claim are_episodes_of(result, findings)

  var episodes = List<Episode>()
  for done, finding in findings {
    // The earlier findings are dealt with, and so are this one's breaches before `first`.
    invariant are_episodes_of(episodes, findings[..done])

    spec earlier = episodes
    var first = 0
    for at, breach in finding.breaches {
      invariant 0 <= first <= at and (at < finding.breaches.size or first == at)
      invariant earlier.is_prefix_of(episodes)
      invariant every k in 0..first {
        any episode in episodes { episode.has(finding, finding.breaches[k]) }
      }

      invariant episodes.sum(episode => episode.breaches.size)
        == earlier.sum(episode => episode.breaches.size) + first
      invariant every episode in episodes {
        findings[..done + 1].has(episode.finding)
          and windows.are_separate(episode.breaches)
          and every each in episode.breaches { episode.finding.breaches.has(each) }
      }

      if finding.breaches.get(at + 1) is some(next) and next.from < breach.to { continue }
      episodes.push(Episode { finding, breaches: finding.breaches[first..at + 1] })
      first = at + 1
    }
  }

  episodes.sorted_by(episode => episode.finding.plays[episode.breaches[0].from].identity.start)
}

// Returns its lines, and a blank one after them.
fn Episode.describe(self) -> List<Text> {
  spec first = @breaches[0].from
  spec end = @breaches[@breaches.size - 1].to

  // A line for each breach follows the heading. The table under those goes from the first breach's
  // first play to the last one's last.
  claim @breaches.map(breach => describe_breach(@finding, breach, first)).is_prefix_of(result[1..])
  claim if windows.are_separate(@breaches) {
    every breach in @breaches { @lists(breach, result) }
  }

  claim result.ends_with(lay_out(rows_of(@finding.plays[first..end])) + [""])

  claim every line in result { is_detail(line) }

  from = @breaches[0].from
  listed = @finding.plays[from..@breaches[@breaches.size - 1].to]
  shown = listed[0].shown()
  subject = match @finding.rule {
    :artist => "Artist \"{printable(shown.name.written)}\""
    :album if shown.is_shared =>
      "Album \"{printable(shown.name.written)}\" by \"{printable(shown.artist.written)}\""
    :album => "Album \"{printable(shown.name.written)}\""
  }

  var lines: List<Text> = ["{subject} went over the limit of {@finding.limit} in three hours:"]
  lines += @breaches.map(breach => describe_breach(@finding, breach, from))
  if listed.any(play => play.identity.artist != shown.artist.key) {
    lines.push("  The artists differ, so this is a compilation, or albums that share a title.")
  }

  lines + lay_out(rows_of(listed)) + [""]
}

// The table under it begins with the play at the position `from`.
fn describe_breach(finding: Finding, breach: Breach, from: Int) -> Text {
  claim result.starts_with("  Breach: " + decimal_with_commas(breach.to - breach.from) + " play")
  claim result.ends_with(
    " (#"
      + signed_decimal(breach.from - from + 1)
      + " to #"
      + signed_decimal(breach.to - from)
      + ")"
  )
  claim is_detail(result)

  span = finding.plays[breach.to - 1].identity.start - finding.plays[breach.from].identity.start
  count = (breach.to - breach.from).with_noun("play", "plays")
  "  Breach: {count} in {describe_span(span)} (#{breach.from - from + 1} to #{breach.to - from})"
}

fn describe_span(span: Duration) -> Text {
  claim not result.has('\n')

  seconds = span.seconds()
  "{seconds / 3600}h {(seconds / 60 % 60).zero_pad(2)}m {(seconds % 60).zero_pad(2)}s"
}

spec fn shows(row: [Text], number: Int, play: Play) -> Bool {
  plays.shown_among(play.mentions)?.entry is some(entry)
    and row is [label, start, artist, title, album, show, places]
    and label == signed_decimal(number)
    and start == entry.written_start
    and show == entry.show
    and artist == entry.artist.written
    and title == entry.title.written
    and album == entry.album.written
    and places
      == play.mentions
        .map(each => each.entry.log_name.bytes + ":" + signed_decimal(each.entry.line))
        .join(", ")
}

// A repeated play is shown as its first full entry has it, or else its first, with every place
// where it's logged.
fn rows_of(listed: [Play]) -> List<List<Text>> {
  claim result.size == listed.size + 1
  claim every at, play in listed { shows(result[at + 1], at + 1, play) }

  var rows: List<List<Text>> = [["#", "Start", "Artist", "Title", "Album", "Show", "Logged at"]]
  for at, play in listed {
    entry = play.shown().entry
    rows.push([
      "{at + 1}",
      entry.written_start,
      entry.artist.written,
      entry.title.written,
      entry.album.written,
      entry.show,
      play.mentions.map(each => "{each.entry.log_name}:{each.entry.line}").join(", "),
    ])
  }

  rows
}

fn lay_out(rows: [List<Text>]) -> List<Text> {
  claim every line in result { is_detail(line) }

  unicode.format_table(rows, [:right]).lines().map(row => "    {row}")
}

fn describe_problem(log: Log, problem: Problem) -> Text {
  claim result.starts_with("  " + printable(log.name))
    and result.ends_with(printable(problem.message))
  claim if problem.line is some(number) {
    result.starts_with("  " + printable(log.name) + ":" + signed_decimal(number) + ":")
  }

  claim is_detail(result)

  place = if problem.line is some(number) { ":{number}" } else { "" }
  "  {printable(log.name)}{place}: {printable(problem.message)}"
}

fn describe_empty_day(day: Date) -> Text {
  claim result == "  " + time.date_text(day) + ": no entry is on this day"
  claim is_detail(result)

  "  {day}: no entry is on this day"
}

fn describe_log(log: Log) -> Text {
  claim is_detail(result)

  var text = "  {printable(log.name)}: {log.entries.size.with_noun("entry", "entries")} checked"
  without_album = log.entries.count(entry => entry.album.key.is_empty())
  if without_album > 0 { text += " ({without_album.with_commas()} with no album)" }
  if not log.problems.is_empty() {
    text += ", {log.problems.size.with_noun("problem", "problems")}"
  }

  text
}

fn describe_result(outcome: Audit, problem_count: Int) -> Text {
  claim states(result, outcome.verdict) and names_day(result, outcome.day)
  claim not result.has('\n')

  verdict = describe_verdict(outcome, problem_count)
  if outcome.day is some(day) { "{verdict} This covers {day} only." } else { verdict }
}

// Only a clean run's has the word "clean", so that nobody can skim their way to it.
fn describe_verdict(outcome: Audit, problem_count: Int) -> Text {
  claim states(result, outcome.verdict)
  claim not result.has('\n')

  breaches = outcome.findings.sum(finding => finding.breaches.size).with_noun("breach", "breaches")
  problems = problem_count.with_noun("problem", "problems")
  match outcome.verdict {
    :clean => "Result: clean. No artist or album went over its limit."
    :breached if problem_count == 0 => "Result: {breaches}."
    :breached => "Result: {breaches}, and {problems} that may hide more."
    :incomplete => "Result: incomplete. No breach was found, but {problems} may hide one."
  }
}

// A log's text mustn't be able to move the cursor, or to forge a line of the report.
fn printable(text: Str) -> Text {
  claim every byte in result.bytes { byte >= ' ' }
  claim result == text or any char in text.chars { char.is_unsafe_to_print() }

  printf.replace_control_chars(text)
}
