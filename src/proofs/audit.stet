// Why too many entries in a window always show up as a breach.
part of audit

proof fn excess_is_reported(finding: Finding, group: [Mention], excess: Excess) {
  spec starts = finding.plays.map(play => play.identity.start)

  require plays.are_plays_of(finding.plays, group)
  require every mention in group { mention.subject() == finding.subject }
  require excess.occurs_in(group, finding.limit)
  require if windows.is_over_limit(starts, excess.opens, finding.limit) {
    any breach in finding.breaches { windows.covers(breach, starts, excess.opens) }
  }

  claim finding.reports(excess)

  // Each entry of the excess is a different one of the window's plays.
  inside = finding.plays.filter(play => windows.is_inside(play.identity.start, excess.opens))
  identities = inside.map(play => play.identity)

  prove every mention in excess.mentions { identities.has(plays.identify(mention)) } by {
    prove plays.is_original(mention, group)
    plays.original_is_a_play(finding.plays, group, mention)
  }

  pigeonhole(excess.mentions, mention => plays.identify(mention), identities)
}
