// Writes an audit out for the music director.
part proofs/report

import printf
import unicode
import ./audit { Audit, Finding, Verdict }
import ./logs { Log, Problem }
import ./plays { Play }
import ./windows { Breach }

// Breaches that share plays are shown above one table, so that a long run of one artist doesn't
// list the same plays over and over.
type Episode { finding: read Finding, breaches: [Breach] }

// One line, which can't be taken for the result.
spec fn is_detail(line: [u8]) -> Bool { not line.has('\n') and (line.is_empty() or line[0] != 'R') }

spec fn states(line: [u8], verdict: Verdict) -> Bool {
  line.starts_with("Result: ") and line.contains("clean") == (verdict is :clean)
}

pub fn render(all_logs: [Log], outcome: Audit) -> Text {
  spec printed = result.parts('\n')

  // The last line gives the result, and has the word "clean" exactly if the verdict is clean.
  // Whatever the logs hold, no other line begins as it does.
  claim printed is [.., last, ""] and states(last, outcome.verdict)
  claim every at in 0..printed.size - 2 { not printed[at].starts_with("Result") }

  lines = describe_run(all_logs, outcome)
  proof lines_read_back(lines)
  lines.join("\n") + "\n"
}

// Returns the report's lines.
fn describe_run(all_logs: [Log], outcome: Audit) -> List<Text> {
  claim result.last() is some(last) and states(last, outcome.verdict) and not last.has('\n')
  claim every at in 0..result.size - 1 { is_detail(result[at]) }

  var lines = episodes_of(outcome.findings).flat_map(episode => episode.describe())
  problems = all_logs.flat_map(log => log.problems.map(problem => describe_problem(log, problem)))
  if not problems.is_empty() { lines += ["Couldn't be checked:"] + problems + [""] }
  lines += ["Logs:"] + all_logs.map(log => describe_log(log)) + [""]
  lines.push(describe_verdict(outcome, problems.size))
  lines
}

// Returns them in the order that they began.
fn episodes_of(findings: [Finding]) -> List<Episode> {
  var episodes = List<Episode>()
  for finding in findings {
    var first = 0
    for at, breach in finding.breaches {
      if finding.breaches.get(at + 1) is some(next) and next.from < breach.to { continue }
      episodes.push(Episode { finding, breaches: finding.breaches[first..at + 1] })
      first = at + 1
    }
  }

  episodes.sorted_by(episode => episode.finding.plays[episode.breaches[0].from].identity.start)
}

// Returns its lines, and a blank one after them.
fn Episode.describe(self) -> List<Text> {
  claim every line in result { is_detail(line) }

  from = @breaches[0].from
  listed = @finding.plays[from..@breaches[@breaches.size - 1].to]
  entry = listed[0].entries[0]
  subject = match @finding.rule {
    :artist => "Artist \"{printable(entry.artist.written)}\""
    :album => "Album \"{printable(entry.album.written)}\""
  }

  var lines: List<Text> = ["{subject} went over the limit of {@finding.limit} in three hours:"]
  lines += @breaches.map(breach => describe_breach(@finding, breach, from))
  if listed.any(play => play.identity.artist != entry.artist.key) {
    lines.push("  The artists differ, so this is a compilation, or albums that share a title.")
  }

  lines + lay_out(rows_of(listed)) + [""]
}

// The table under it begins with the play at the position `from`.
fn describe_breach(finding: Finding, breach: Breach, from: Int) -> Text {
  claim is_detail(result)

  span = finding.plays[breach.to - 1].identity.start - finding.plays[breach.from].identity.start
  count = (breach.to - breach.from).with_noun("play", "plays")
  "  Breach: {count} in {describe_span(span)} (#{breach.from - from + 1} to #{breach.to - from})"
}

fn describe_span(span: Duration) -> Text {
  claim not result.has('\n')

  seconds = span.seconds()
  "{seconds / 3600}h {(seconds / 60 % 60).zero_pad(2)}m {(seconds % 60).zero_pad(2)}s"
}

// A repeated play is shown as its first entry has it, with every place where it's logged.
fn rows_of(listed: [Play]) -> List<List<Text>> {
  var rows: List<List<Text>> = [["#", "Start", "Artist", "Title", "Album", "Show", "Logged at"]]
  for at, play in listed {
    entry = play.entries[0]
    rows.push([
      "{at + 1}",
      entry.written_start,
      entry.artist.written,
      entry.title.written,
      entry.album.written,
      entry.show,
      play.entries.map(each => "{each.log_name}:{each.line}").join(", "),
    ])
  }

  rows
}

fn lay_out(rows: [List<Text>]) -> List<Text> {
  claim every line in result { is_detail(line) }

  unicode.format_table(rows, [:right]).lines().map(row => "    {row}")
}

fn describe_problem(log: Log, problem: Problem) -> Text {
  claim is_detail(result)

  place = if problem.line is some(number) { ":{number}" } else { "" }
  "  {printable(log.name)}{place}: {printable(problem.message)}"
}

fn describe_log(log: Log) -> Text {
  claim is_detail(result)

  var text = "  {printable(log.name)}: {log.entries.size.with_noun("entry", "entries")} checked"
  without_album = log.entries.count(entry => entry.album.key.is_empty())
  if without_album > 0 { text += " ({without_album.with_commas()} with no album)" }
  if not log.problems.is_empty() {
    text += ", {log.problems.size.with_noun("problem", "problems")}"
  }

  text
}

// Only a clean run's has the word "clean", so that nobody can skim their way to it.
fn describe_verdict(outcome: Audit, problem_count: Int) -> Text {
  claim states(result, outcome.verdict)
  claim not result.has('\n')

  breaches = outcome.findings.sum(finding => finding.breaches.size).with_noun("breach", "breaches")
  problems = problem_count.with_noun("problem", "problems")
  match outcome.verdict {
    :clean => "Result: clean. No artist or album went over its limit."
    :breached if problem_count == 0 => "Result: {breaches}."
    :breached => "Result: {breaches}, and {problems} that may hide more."
    :incomplete => "Result: incomplete. No breach was found, but {problems} may hide one."
  }
}

// A log's text mustn't be able to move the cursor, or to forge a line of the report.
fn printable(text: Str) -> Text { printf.replace_control_chars(text) }
