// Holds every artist and album to its limit, across all the logs at once.
import ./logs { Entry, Log }
import ./plays { Play }
import ./windows { Breach, Limit }

pub type Rule = artist | album

pub data Limits { artist: Limit, album: Limit }

// All the plays of one artist or album that went over its limit. The breaches point into `plays`.
pub data Finding { rule: Rule, limit: Limit, plays: List<Play>, breaches: List<Breach> }

// :incomplete means that no breach was found, but something couldn't be checked.
pub type Verdict = clean | breached | incomplete

pub data Audit { findings: List<Finding>, verdict: Verdict }

// The name that an entry counts toward. It's empty if there's none, as for a single's album.
fn Rule.key_of(self, entry: Entry) -> Text {
  claim result == if self is :artist { entry.artist.key } else { entry.album.key }

  match self {
    :artist => entry.artist.key
    :album => entry.album.key
  }
}

fn starts_of(timeline: [Play]) -> List<Moment> { timeline.map(play => play.identity.start) }

// Checks the entries of one artist or album.
fn check_name(entries: [Entry], rule: Rule, limit: Limit) -> Finding {
  timeline = plays.timeline(entries)
  breaches = windows.find_breaches(starts_of(timeline), limit)
  Finding { rule, limit, plays: timeline, breaches }
}

fn check_rule(entries: [Entry], rule: Rule, limit: Limit) -> List<Finding> {
  var findings = List<Finding>()
  for key, group in entries.group_by(entry => rule.key_of(entry)) {
    if key.is_empty() { continue }
    finding = check_name(group, rule, limit)
    if not finding.breaches.is_empty() { findings.push(finding) }
  }

  findings
}

pub fn check(all_logs: [Log], limits: Limits) -> Audit {
  // An entry that couldn't be placed might complete a breach in any log, so none is called clean.
  claim (result.verdict is :clean)
    == (result.findings.is_empty() and every log in all_logs { log.problems.is_empty() })
  claim (result.verdict is :breached) == not result.findings.is_empty()

  entries = all_logs.flat_map(log => log.entries)
  findings = check_rule(entries, :artist, limits.artist) + check_rule(entries, :album, limits.album)
  verdict: Verdict = if not findings.is_empty() {
    :breached
  } else if all_logs.any(log => not log.problems.is_empty()) {
    :incomplete
  } else {
    :clean
  }

  Audit { findings, verdict }
}
