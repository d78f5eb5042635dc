// Writes an audit out for the music director.
import printf
import unicode
import ./audit { Audit, Finding }
import ./logs { Log }
import ./plays { Play }
import ./windows { Breach }

// Breaches that share plays are shown above one table, so that a long run of one artist doesn't
// list the same plays over and over.
type Episode { finding: read Finding, breaches: [Breach] }

pub fn render(all_logs: [Log], outcome: Audit) -> Text {
  var sections = episodes_of(outcome.findings).map(episode => episode.describe())
  problems = all_logs.flat_map(log => describe_problems(log))
  if not problems.is_empty() { sections.push("Couldn't be checked:\n" + problems.join("")) }
  sections.push("Logs:\n" + all_logs.map(log => describe_log(log)).join(""))
  sections.push(describe_verdict(outcome, problems.size))
  sections.join("\n")
}

// Returns them in the order that they began.
fn episodes_of(findings: [Finding]) -> List<Episode> {
  var episodes = List<Episode>()
  for finding in findings {
    var first = 0
    for at, breach in finding.breaches {
      if finding.breaches.get(at + 1) is some(next) and next.from < breach.to { continue }
      episodes.push(Episode { finding, breaches: finding.breaches[first..at + 1] })
      first = at + 1
    }
  }

  episodes.sorted_by(episode => episode.finding.plays[episode.breaches[0].from].identity.start)
}

fn Episode.describe(self) -> Text {
  from = @breaches[0].from
  listed = @finding.plays[from..@breaches[@breaches.size - 1].to]
  entry = listed[0].entries[0]
  subject = match @finding.rule {
    :artist => "Artist \"{entry.artist.written}\""
    :album => "Album \"{entry.album.written}\""
  }

  var text = line("{subject} went over the limit of {@finding.limit} in three hours:")
  for breach in @breaches {
    span = @finding.plays[breach.to - 1].identity.start - @finding.plays[breach.from].identity.start
    count = (breach.to - breach.from).with_noun("play", "plays")
    numbers = "#{breach.from - from + 1} to #{breach.to - from}"
    text += line("  Breach: {count} in {describe_span(span)} ({numbers})")
  }

  if listed.any(play => play.identity.artist != entry.artist.key) {
    text += line("  The artists differ, so this is a compilation, or albums that share a title.")
  }

  text + table_of(listed)
}

fn describe_span(span: Duration) -> Text {
  seconds = span.seconds()
  "{seconds / 3600}h {(seconds / 60 % 60).zero_pad(2)}m {(seconds % 60).zero_pad(2)}s"
}

// A repeated play is shown as its first entry has it, with every place where it's logged.
fn table_of(listed: [Play]) -> Text {
  var rows: List<List<Text>> = [["#", "Start", "Artist", "Title", "Album", "Show", "Logged at"]]
  for at, play in listed {
    entry = play.entries[0]
    rows.push([
      "{at + 1}",
      entry.written_start,
      entry.artist.written,
      entry.title.written,
      entry.album.written,
      entry.show,
      play.entries.map(each => "{each.log_name}:{each.line}").join(", "),
    ])
  }

  unicode.format_table(rows, [:right]).lines().map(row => "    {row}\n").join("")
}

fn describe_problems(log: Log) -> List<Text> {
  log.problems.map(problem => {
    place = if problem.line is some(number) { "{log.name}:{number}" } else { log.name }
    line("  {place}: {problem.message}")
  })
}

fn describe_log(log: Log) -> Text {
  var text = "  {log.name}: {log.entries.size.with_noun("entry", "entries")} checked"
  without_album = log.entries.count(entry => entry.album.key.is_empty())
  if without_album > 0 { text += " ({without_album.with_commas()} with no album)" }
  if not log.problems.is_empty() {
    text += ", {log.problems.size.with_noun("problem", "problems")}"
  }

  line(text)
}

// Only a clean run has the word "clean", so that nobody can skim or search their way to it.
fn describe_verdict(outcome: Audit, problem_count: Int) -> Text {
  breaches = outcome.findings.sum(finding => finding.breaches.size).with_noun("breach", "breaches")
  problems = problem_count.with_noun("problem", "problems")
  line(match outcome.verdict {
    :clean => "Result: clean. No artist or album went over its limit."
    :breached if problem_count == 0 => "Result: {breaches}."
    :breached => "Result: {breaches}, and {problems} that may hide more."
    :incomplete => "Result: incomplete. No breach was found, but {problems} may hide one."
  })
}

// A log's text mustn't be able to move the cursor, or to forge a line of the report.
fn line(text: Str) -> Text { printf.replace_control_chars(text) + "\n" }
