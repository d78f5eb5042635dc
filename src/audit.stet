// Holds every artist and album to its limit, across all the logs at once.
part proofs/audit

import ./logs { Entry, Log }
import ./mentions { Mention, Rule, Subject }
import ./name_list { NameList }
import ./plays { Play }
import ./windows { Breach, Limit }

pub data Limits { artist: Limit, album: Limit }

spec fn Limits.under(self, rule: Rule) -> Int {
  if rule is :artist { @artist } else { @album }
}

// All the plays of one artist or album that went over its limit. The breaches point into `plays`.
pub data Finding {
  rule: Rule,
  subject: Subject,
  limit: Limit,
  plays: List<Play>,
  breaches: List<Breach>,
}

// :incomplete means that no breach was found, but something couldn't be checked.
pub type Verdict = clean | breached | incomplete

pub data Audit { findings: List<Finding>, verdict: Verdict }

// The harm that the program is for: these entries are different plays of one artist or album in the
// three hours from `opens`, and there are more of them than the limit. A half-filled copy of
// another of its entries isn't a different play.
data Excess { subject: Subject, opens: Moment, mentions: List<Mention> }

spec fn Excess.occurs_in(self, logged: [Mention], limit: Int) -> Bool {
  @mentions.size > limit
    and @mentions.all_distinct(mention => plays.identify(mention))
    and every mention in @mentions {
      logged.has(mention)
        and mention.subject() == @subject
        and windows.is_inside(mention.entry.start, @opens)
        and not any other in logged {
          other.subject() == @subject and plays.is_copy_of(mention, other)
        }
    }
}

spec fn Finding.lists(self, breach: Breach, mention: Mention) -> Bool {
  any at, play in @plays { breach.from <= at < breach.to and play.mentions.has(mention) }
}

// One breach has all the entries of the excess.
spec fn Finding.reports(self, excess: Excess) -> Bool {
  any breach in @breaches {
    every mention in excess.mentions { @lists(breach, mention) }
  }
}

spec fn Finding.is_true_to(self, group: [Mention]) -> Bool {
  plays.are_plays_of(@plays, group)
    and windows.are_separate(@breaches)
    and every breach in @breaches {
      windows.is_real(breach, @plays.map(play => play.identity.start), @limit)
    }
}

spec fn Finding.is_justified(self, logged: [Mention], rule: Rule, limit: Int) -> Bool {
  @rule == rule
    and @limit == limit
    and @breaches.size > 0
    and @is_true_to(logged.filter(mention => mention.subject() == @subject))
}

// `group` is all the entries that count toward `subject`.
fn check_subject(subject: Subject, group: [Mention], rule: Rule, limit: Limit) -> Finding {
  proved require every mention in group { mention.subject() == subject }
  claim result.subject == subject and result.rule == rule and result.limit == limit
  claim result.is_true_to(group)
  claim every excess: Excess {
    if excess.occurs_in(group, limit) { result.reports(excess) }
  } by {
    excess_is_reported(result, group, excess)
  }

  timeline = plays.timeline(group)
  breaches = windows.find_breaches(timeline.map(play => play.identity.start), limit)
  Finding { rule, subject, limit, plays: timeline, breaches }
}

fn check_rule(logged: [Mention], rule: Rule, limit: Limit) -> List<Finding> {
  claim every finding in result { finding.is_justified(logged, rule, limit) }
  claim result.all_distinct(finding => finding.subject)
  claim every excess: Excess {
    if excess.occurs_in(logged, limit) {
      any finding in result { finding.reports(excess) }
    }
  }

  groups = logged.group_by(mention => mention.subject())

  // Most have no breach, and dropping their plays at once saves time and memory.
  var findings = List<Finding>()
  for subject, group in groups {
    invariant every finding in findings {
      finding.is_justified(logged, rule, limit) and not _rest.has(finding.subject)
    }

    invariant findings.all_distinct(finding => finding.subject)
    invariant every done, its_group in groups {
      _rest.has(done) or every excess: Excess {
        if excess.occurs_in(its_group, limit) {
          any finding in findings { finding.reports(excess) }
        }
      }
    }

    finding = check_subject(subject, group, rule, limit)
    if not finding.breaches.is_empty() { findings.push(finding) }
  }

  prove every excess: Excess {
    if excess.occurs_in(logged, limit) {
      any finding in findings { finding.reports(excess) }
    }
  } by {
    prove logged.has(excess.mentions[0])
    prove groups.has(excess.subject)
    if groups.get(excess.subject) is some(group) {
      prove group == logged.filter(mention => mention.subject() == excess.subject)
      prove excess.occurs_in(group, limit)
    }
  }

  findings
}

pub fn check(all_logs: [Log], list: NameList, limits: Limits) -> Audit {
  spec logged = all_logs.flat_map(log => log.entries)

  // No breach is missed.
  claim every rule: Rule, excess: Excess {
    if excess.occurs_in(mentions.of_entries(logged, rule, list), limits.under(rule)) {
      any finding in result.findings { finding.rule == rule and finding.reports(excess) }
    }
  }

  // Every breach is real, and is reported once.
  claim every finding in result.findings {
    finding.is_justified(
      mentions.of_entries(logged, finding.rule, list),
      finding.rule,
      limits.under(finding.rule),
    )
  }

  claim result.findings.all_distinct(finding => (finding.rule, finding.subject))

  // An entry that couldn't be placed might complete a breach in any log, so none is called clean.
  claim (result.verdict is :clean)
    == (result.findings.is_empty() and every log in all_logs { log.problems.is_empty() })
  claim (result.verdict is :breached) == not result.findings.is_empty()

  entries = all_logs.flat_map(log => log.entries)
  findings = check_rule(mentions.of_entries(entries, :artist, list), :artist, limits.artist)
    + check_rule(mentions.of_entries(entries, :album, list), :album, limits.album)
  verdict: Verdict = if not findings.is_empty() {
    :breached
  } else if all_logs.any(log => not log.problems.is_empty()) {
    :incomplete
  } else {
    :clean
  }

  Audit { findings, verdict }
}

// Logging a full entry again, anywhere, with its artist or title blank, leaves every artist and
// album with the plays that it had. So it neither adds a breach nor hides one.
pub proof fn copy_changes_no_play(
  logged: [Frozen<Entry>],
  relogged: [Frozen<Entry>],
  full: Frozen<Entry>,
  half: Frozen<Entry>,
  list: NameList,
  rule: Rule,
  subject: Subject,
  before: [Mention],
  after: [Mention],
) {
  spec all_before = mentions.of_entries(logged, rule, list)
  spec all_after = mentions.of_entries(relogged, rule, list)

  require mentions.of_entries(logged, rule, list) returns _
  require mentions.of_entries(relogged, rule, list) returns _
  require before == all_before.filter(mention => mention.subject() == subject)
  require after == all_after.filter(mention => mention.subject() == subject)
  require logged.has(full), mentions.is_half_filled(half, full)
  require every entry in logged { relogged.has(entry) }
  require every entry in relogged { logged.has(entry) or entry == half }

  claim every play in plays.timeline(before) {
    any other in plays.timeline(after) { other.identity == play.identity }
  }

  claim every play in plays.timeline(after) {
    any other in plays.timeline(before) { other.identity == play.identity }
  }

  only_copies_are_added(logged, relogged, full, half, list, rule, all_before, all_after)
  plays.copies_change_no_play(before, after)
}
