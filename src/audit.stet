// Holds every artist and album to its limit, across all the logs at once.
part proofs/audit

import time { Date }
import ./logs { Entry, Log }
import ./mentions { Mention, Rule, Subject }
import ./name_list { NameList }
import ./plays { Play }
import ./windows { Breach, Limit }

pub data Limits { artist: Limit, album: Limit }

// All the plays of one artist or album that went over its limit. The breaches point into `plays`.
pub data Finding {
  rule: Rule,
  subject: Subject,
  limit: Limit,
  plays: List<Play>,
  breaches: List<Breach>,
}

// :incomplete means that no breach was found, but something couldn't be checked.
pub type Verdict = clean | breached | incomplete

pub data Audit {
  findings: List<Finding>,
  verdict: Verdict,
  day: Date?,          // the only day that's covered
  is_day_empty: Bool,  // there is such a day, and no entry is on it
}

// With a day, a breach is kept, whole, if any of its plays is on that day.
pub fn check(all_logs: [Log], list: NameList, limits: Limits, day: Date? = none) -> Audit {
  spec logged = all_logs.flat_map(log => log.entries)

  // No breach is missed.
  claim every rule: Rule, excess: Excess {
    if excess.is_due(mentions.of_entries(logged, rule, list), limits.under(rule), day) {
      any finding in result.findings { finding.rule == rule and finding.reports(excess) }
    }
  }

  // Every breach is real, and is reported once.
  claim every finding in result.findings {
    finding.is_justified(
      mentions.of_entries(logged, finding.rule, list),
      finding.rule,
      limits.under(finding.rule),
      day,
    )
  }

  claim result.findings.all_distinct(finding => (finding.rule, finding.subject))

  // An entry that couldn't be placed might complete a breach in any log, so none is called clean.
  claim (result.verdict is :clean)
    == (result.findings.is_empty()
      and not result.is_day_empty
      and every log in all_logs { log.problems.is_empty() })
  claim (result.verdict is :breached) == not result.findings.is_empty()

  claim result.day == day
  claim result.is_day_empty == (day is some(date) and not has_entry_on(all_logs, date))

  // A day that no entry has is never called clean.
  claim if day is some(date) and result.verdict is :clean { has_entry_on(all_logs, date) }

  entries = all_logs.flat_map(log => log.entries)
  findings = check_rule(mentions.of_entries(entries, :artist, list), :artist, limits.artist, day)
    + check_rule(mentions.of_entries(entries, :album, list), :album, limits.album, day)
  is_day_empty = day is some(date) and not entries.any(entry => entry.is_on(date))
  verdict: Verdict = if not findings.is_empty() {
    :breached
  } else if is_day_empty or all_logs.any(log => not log.problems.is_empty()) {
    :incomplete
  } else {
    :clean
  }

  Audit { findings, verdict, day, is_day_empty }
}

// Returns a finding for each artist, or each album, that has a breach.
fn check_rule(logged: [Mention], rule: Rule, limit: Limit, day: Date?) -> List<Finding> {
  claim every finding in result { finding.is_justified(logged, rule, limit, day) }
  claim result.all_distinct(finding => finding.subject)
  claim every excess: Excess {
    if excess.is_due(logged, limit, day) {
      any finding in result { finding.reports(excess) }
    }
  }

  groups = logged.group_by(mention => mention.subject())

  // Most have no breach, and dropping their plays at once saves time and memory.
  var findings = List<Finding>()
  for subject, group in groups {
    invariant are_findings_so_far(findings, groups, _rest, logged, rule, limit, day)

    finding = check_subject(subject, group, rule, limit, day)
    if not finding.breaches.is_empty() { findings.push(finding) }
  }

  proof groups_suffice(findings, groups, logged, limit, day)
  findings
}

// `group` is all the entries that count toward `subject`.
fn check_subject(
  subject: Subject,
  group: [Mention],
  rule: Rule,
  limit: Limit,
  day: Date?,
) -> Finding {
  proved require every mention in group { mention.subject() == subject }
  claim result.subject == subject and result.rule == rule and result.limit == limit
  claim result.is_true_to(group) and result.keeps_to(day)
  claim every excess: Excess {
    if excess.occurs_in(group, limit) and excess.touches(day, group) { result.reports(excess) }
  } by {
    excess_is_reported(result, group, excess, day)
  }

  timeline = plays.timeline(group)
  var breaches = windows.find_breaches(timeline.map(play => play.identity.start), limit)

  // Other days' plays still count, or a breach that crosses midnight would be missed on both days.
  if day is some(date) and not breaches.is_empty() {
    breaches = windows.keep_marked(breaches, timeline.map(play => play.is_on(date)))
  }

  Finding { rule, subject, limit, plays: timeline, breaches }
}

// Logging a full entry again, anywhere, with its artist or title blank, leaves every artist and
// album with the plays that it had. So it neither adds a breach nor hides one.
pub proof fn copy_changes_no_play(
  logged: [Frozen<Entry>],
  relogged: [Frozen<Entry>],
  full: Frozen<Entry>,
  half: Frozen<Entry>,
  list: NameList,
  rule: Rule,
  subject: Subject,
  before: [Mention],
  after: [Mention],
) {
  spec all_before = mentions.of_entries(logged, rule, list)
  spec all_after = mentions.of_entries(relogged, rule, list)

  require mentions.of_entries(logged, rule, list) returns _
  require mentions.of_entries(relogged, rule, list) returns _
  require before == all_before.filter(mention => mention.subject() == subject)
  require after == all_after.filter(mention => mention.subject() == subject)
  require logged.has(full), mentions.is_half_filled(half, full)
  require every entry in logged { relogged.has(entry) }
  require every entry in relogged { logged.has(entry) or entry == half }

  claim every play in plays.timeline(before) {
    any other in plays.timeline(after) { other.identity == play.identity }
  }

  claim every play in plays.timeline(after) {
    any other in plays.timeline(before) { other.identity == play.identity }
  }

  only_copies_are_added(logged, relogged, full, half, list, rule, all_before, all_after)
  plays.copies_change_no_play(before, after)
}

// The rest of this file defines the terms that the claims above use.

spec fn Limits.under(self, rule: Rule) -> Int {
  if rule is :artist { @artist } else { @album }
}

spec fn has_entry_on(all_logs: [Log], day: Date) -> Bool {
  any log in all_logs {
    any entry in log.entries { entry.is_dated(day) }
  }
}

// The harm that the program is for: these entries are different plays of one artist or album in the
// three hours from `opens`, and there are more of them than the limit. A half-filled copy of
// another of its entries isn't a different play.
data Excess { subject: Subject, opens: Moment, mentions: List<Mention> }

spec fn Excess.occurs_in(self, logged: [Mention], limit: Int) -> Bool {
  @mentions.size > limit
    and @mentions.all_distinct(mention => plays.identify(mention))
    and every mention in @mentions {
      logged.has(mention)
        and mention.subject() == @subject
        and windows.is_inside(mention.entry.start, @opens)
        and not any other in logged {
          other.subject() == @subject and plays.is_copy_of(mention, other)
        }
    }
}

// One of its plays is on the day, if there is one. `group` is all the entries of its subject.
spec fn Excess.touches(self, day: Date?, group: [Mention]) -> Bool {
  if day is some(date) {
    any mention in @mentions { plays.are_on(plays.repeats_of(mention, group), date) }
  } else {
    true
  }
}

spec fn Excess.is_due(self, logged: [Mention], limit: Int, day: Date?) -> Bool {
  @occurs_in(logged, limit)
    and @touches(day, logged.filter(mention => mention.subject() == @subject))
}

spec fn Finding.lists(self, breach: Breach, mention: Mention) -> Bool {
  any at, play in @plays { breach.from <= at < breach.to and play.mentions.has(mention) }
}

// One breach has all the entries of the excess.
spec fn Finding.reports(self, excess: Excess) -> Bool {
  any breach in @breaches {
    every mention in excess.mentions { @lists(breach, mention) }
  }
}

spec fn Finding.is_true_to(self, group: [Mention]) -> Bool {
  plays.are_plays_of(@plays, group)
    and windows.are_separate(@breaches)
    and every breach in @breaches {
      windows.is_real(breach, @plays.map(play => play.identity.start), @limit)
    }
}

// Each breach has a play on the day, if there is one.
spec fn Finding.keeps_to(self, day: Date?) -> Bool {
  if day is some(date) {
    every breach in @breaches {
      any at, play in @plays {
        breach.from <= at < breach.to and plays.are_on(play.mentions, date)
      }
    }
  } else {
    true
  }
}

spec fn Finding.is_justified(self, logged: [Mention], rule: Rule, limit: Int, day: Date?) -> Bool {
  @rule == rule
    and @limit == limit
    and @breaches.size > 0
    and @keeps_to(day)
    and @is_true_to(logged.filter(mention => mention.subject() == @subject))
}
