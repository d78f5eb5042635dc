// Why too many entries in a window always show up as a breach.
part of audit

proof fn excess_is_reported(finding: Finding, group: [Frozen<Entry>], excess: Excess) {
  spec starts = finding.plays.map(play => play.identity.start)

  require plays.are_plays_of(finding.plays, group)
  require every entry in group { finding.rule.key_of(entry) == finding.key }
  require excess.occurs_in(group, finding.rule, finding.limit)
  require if windows.is_over_limit(starts, excess.opens, finding.limit) {
    any breach in finding.breaches { windows.covers(breach, starts, excess.opens) }
  }

  claim finding.reports(excess)

  // Each entry of the excess is a different one of the window's plays.
  inside = finding.plays.filter(play => windows.is_inside(play.identity.start, excess.opens))
  identities = inside.map(play => play.identity)

  prove every entry in excess.entries { identities.has(plays.identify(entry)) } by {
    prove plays.is_original(entry, group)
    plays.original_is_a_play(finding.plays, group, entry)
  }

  pigeonhole(excess.entries, entry => plays.identify(entry), identities)
}
