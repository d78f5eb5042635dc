// Why too many entries in a window always show up as a breach, and a half-filled copy never
// changes one.
part of audit

// The window that opens then has a play on the day, if there is one.
spec fn window_touches(timeline: [Play], opens: Moment, day: Date?) -> Bool {
  if day is some(date) {
    any play in timeline {
      windows.is_inside(play.identity.start, opens) and plays.are_on(play.mentions, date)
    }
  } else {
    true
  }
}

proof fn excess_is_reported(finding: Finding, group: [Mention], excess: Excess, day: Date?) {
  spec starts = finding.plays.map(play => play.identity.start)

  require plays.are_plays_of(finding.plays, group)
  require every mention in group { mention.subject() == finding.subject }
  require excess.occurs_in(group, finding.limit), excess.touches(day, group)
  require if windows.is_over_limit(starts, excess.opens, finding.limit)
      and window_touches(finding.plays, excess.opens, day) {
    any breach in finding.breaches { windows.covers(breach, starts, excess.opens) }
  }

  claim finding.reports(excess)

  // Each entry of the excess is a different one of the window's plays.
  inside = finding.plays.filter(play => windows.is_inside(play.identity.start, excess.opens))
  identities = inside.map(play => play.identity)

  prove every mention in excess.mentions { identities.has(plays.identify(mention)) } by {
    prove plays.is_original(mention, group)
    plays.original_is_a_play(finding.plays, group, mention)
  }

  pigeonhole(excess.mentions, mention => plays.identify(mention), identities)
  prove window_touches(finding.plays, excess.opens, day)
}

// Each excess among these entries of one subject is reported.
spec fn is_reported_on(group: [Mention], findings: [Finding], limit: Int, day: Date?) -> Bool {
  every excess: Excess {
    if excess.occurs_in(group, limit) and excess.touches(day, group) {
      any finding in findings { finding.reports(excess) }
    }
  }
}

// The findings are right for each subject but those that are `left`, which have none yet.
spec fn are_findings_so_far(
  findings: [Finding],
  groups: Map<Subject, List<Mention>>,
  left: SpecMap<Subject, List<Mention>>,
  logged: [Mention],
  rule: Rule,
  limit: Int,
  day: Date?,
) -> Bool {
  findings.all_distinct(finding => finding.subject)
    and (every finding in findings {
      finding.is_justified(logged, rule, limit, day) and not left.has(finding.subject)
    })
    and every subject, group in groups {
      left.has(subject) or is_reported_on(group, findings, limit, day)
    }
}

// An excess is of one subject, so it's enough to check each subject's entries by themselves.
proof fn groups_suffice(
  findings: [Finding],
  groups: Map<Subject, List<Mention>>,
  logged: [Mention],
  limit: Limit,
  day: Date?,
) {
  require every mention in logged { groups.has(mention.subject()) }
  require every subject, group in groups {
    group == logged.filter(mention => mention.subject() == subject)
      and is_reported_on(group, findings, limit, day)
  }

  claim every excess: Excess {
    if excess.is_due(logged, limit, day) {
      any finding in findings { finding.reports(excess) }
    }
  } by {
    // The excess has at least one entry, so its subject has a group.
    prove logged.has(excess.mentions[0])
    if groups.get(excess.subject) is some(group) { prove excess.occurs_in(group, limit) }
  }
}

spec fn adds_only_copies(all_before: [Mention], all_after: [Mention]) -> Bool {
  (every mention in all_before { all_after.has(mention) }) and every mention in all_after {
    all_before.has(mention) or any other in all_before {
      other.subject() == mention.subject() and plays.is_copy_of(mention, other)
    }
  }
}

proof fn only_copies_are_added(
  logged: [Frozen<Entry>],
  relogged: [Frozen<Entry>],
  full: Frozen<Entry>,
  half: Frozen<Entry>,
  list: NameList,
  rule: Rule,
  all_before: [Mention],
  all_after: [Mention],
) {
  require every entry in relogged { mentions.was_followed(entry, rule, list) }
  require logged.has(full), mentions.is_half_filled(half, full)
  require every entry in logged { relogged.has(entry) }
  require every entry in relogged { logged.has(entry) or entry == half }
  require all_before == logged.flat_map(entry => mentions.own_mentions(entry, rule, list))
  require all_after == relogged.flat_map(entry => mentions.own_mentions(entry, rule, list))
  claim adds_only_copies(all_before, all_after)

  prove every mention in mentions.own_mentions(full, rule, list) { all_before.has(mention) }

  prove every mention in all_after {
    all_before.has(mention) or any other in all_before {
      other.subject() == mention.subject() and plays.is_copy_of(mention, other)
    }
  } by {
    if not all_before.has(mention) {
      mentions.copy_counts_with_its_entry(mention, half, full, rule, list)
    }
  }
}
