// Why too many entries in a window always show up as a breach.
part of audit

proof fn excess_is_reported(finding: Finding, group: [Frozen<Entry>], excess: Excess) {
  spec starts = finding.plays.map(play => play.identity.start)

  require plays.are_plays_of(finding.plays, group)
  require excess.occurs_in(group, finding.rule, finding.limit)
  require if windows.is_over_limit(starts, excess.opens, finding.limit) {
    any breach in finding.breaches { windows.covers(breach, starts, excess.opens) }
  }

  claim finding.reports(excess)

  // Each entry of the excess is a different one of the window's plays.
  inside = finding.plays.filter(play => windows.is_inside(play.identity.start, excess.opens))
  identities = inside.map(play => play.identity)

  pigeonhole(excess.entries, entry => plays.identify(entry), identities)
}
