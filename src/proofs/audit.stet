// Why too many entries in a window always show up as a breach, and a half-filled copy never
// changes one.
part of audit

// The window that opens then has a play on the day, if there is one.
spec fn window_touches(timeline: [Play], opens: Moment, day: Date?) -> Bool {
  if day is some(date) {
    any play in timeline {
      windows.is_inside(play.identity.start, opens) and plays.are_on(play.mentions, date)
    }
  } else {
    true
  }
}

proof fn excess_is_reported(finding: Finding, group: [Mention], excess: Excess, day: Date?) {
  spec starts = finding.plays.map(play => play.identity.start)

  require plays.are_plays_of(finding.plays, group)
  require every mention in group { mention.subject() == finding.subject }
  require excess.occurs_in(group, finding.limit), excess.touches(day, group)
  require if windows.is_over_limit(starts, excess.opens, finding.limit)
      and window_touches(finding.plays, excess.opens, day) {
    any breach in finding.breaches { windows.covers(breach, starts, excess.opens) }
  }

  claim finding.reports(excess)

  // Each entry of the excess is a different one of the window's plays.
  inside = finding.plays.filter(play => windows.is_inside(play.identity.start, excess.opens))
  identities = inside.map(play => play.identity)

  prove every mention in excess.mentions { identities.has(plays.identify(mention)) } by {
    prove plays.is_original(mention, group)
    plays.original_is_a_play(finding.plays, group, mention)
  }

  pigeonhole(excess.mentions, mention => plays.identify(mention), identities)
  prove window_touches(finding.plays, excess.opens, day)
}

spec fn adds_only_copies(all_before: [Mention], all_after: [Mention]) -> Bool {
  (every mention in all_before { all_after.has(mention) }) and every mention in all_after {
    all_before.has(mention) or any other in all_before {
      other.subject() == mention.subject() and plays.is_copy_of(mention, other)
    }
  }
}

proof fn only_copies_are_added(
  logged: [Frozen<Entry>],
  relogged: [Frozen<Entry>],
  full: Frozen<Entry>,
  half: Frozen<Entry>,
  list: NameList,
  rule: Rule,
  all_before: [Mention],
  all_after: [Mention],
) {
  require every entry in relogged { mentions.was_followed(entry, rule, list) }
  require logged.has(full), mentions.is_half_filled(half, full)
  require every entry in logged { relogged.has(entry) }
  require every entry in relogged { logged.has(entry) or entry == half }
  require all_before == logged.flat_map(entry => mentions.own_mentions(entry, rule, list))
  require all_after == relogged.flat_map(entry => mentions.own_mentions(entry, rule, list))
  claim adds_only_copies(all_before, all_after)

  prove every mention in mentions.own_mentions(full, rule, list) { all_before.has(mention) }

  prove every mention in all_after {
    all_before.has(mention) or any other in all_before {
      other.subject() == mention.subject() and plays.is_copy_of(mention, other)
    }
  } by {
    if not all_before.has(mention) {
      mentions.copy_counts_with_its_entry(mention, half, full, rule, list)
    }
  }
}
