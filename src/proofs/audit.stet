// Why too many entries in a window always show up as a breach.
part of audit

proof fn excess_is_reported(finding: Finding, group: [Entry], excess: Excess) {
  spec starts = finding.plays.map(play => play.identity.start)

  require plays.are_plays_of(finding.plays, group)
  require excess.occurs_in(group, finding.rule, finding.limit)
  require if windows.is_over_limit(starts, excess.opens, finding.limit) {
    any breach in finding.breaches { windows.covers(breach, starts, excess.opens) }
  }

  claim finding.reports(excess)

  // Each entry of the excess is a different one of the window's plays.
  inside = finding.plays.filter(play => windows.is_inside(play.identity.start, excess.opens))
  identities = inside.map(play => play.identity)
  prove every entry in excess.entries { identities.has(plays.identify(entry)) } by {
    if finding.plays.first_where(play => play.identity == plays.identify(entry)) is some(play) {
      prove inside.has(play)
    }
  }

  pigeonhole(excess.entries, entry => plays.identify(entry), identities)
  prove starts.count(start => windows.is_inside(start, excess.opens)) == inside.size
  prove windows.is_over_limit(starts, excess.opens, finding.limit)

  breach =
    finding.breaches.first_where(each => windows.covers(each, starts, excess.opens)) else return
  prove every entry in excess.entries { finding.lists(breach, entry) } by {
    if finding.plays.find_where(play => play.identity == plays.identify(entry)) is some(at) {
      prove finding.plays[at].entries.has(entry)
      prove starts[at] == entry.start
    }
  }
}
