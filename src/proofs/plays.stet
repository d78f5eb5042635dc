// Why half-filled copies make no difference to which plays there are.
part of plays

proof fn same_group(
  entries: [Frozen<Entry>],
  originals: Map<Identity, Identity>,
  identity: Identity,
) {
  require every entry in entries { identify_play(entry, originals) == play_of(entry, entries) }
  claim identical(
    entries.filter(entry => identify_play(entry, originals) == identity),
    entries.filter(entry => play_of(entry, entries) == identity),
  )

  filter_same(
    entries,
    entry => identify_play(entry, originals) == identity,
    entry => play_of(entry, entries) == identity,
  )
}

pub proof fn original_is_a_play(plays: [Play], entries: [Frozen<Entry>], entry: Frozen<Entry>) {
  require are_plays_of(plays, entries), is_original(entry, entries)
  claim any play in plays { play.identity == identify(entry) }

  prove play_of(entry, entries) == identify(entry)
}

proof fn play_has_an_original(plays: [Play], entries: [Frozen<Entry>], play: Play) {
  require are_plays_of(plays, entries), plays.has(play)
  claim any entry in entries {
    is_original(entry, entries) and identify(entry) == play.identity
  }

  first = play.entries[0]
  prove entries.has(first) and play_of(first, entries) == play.identity
  if entries.find_where(other => is_copy_of(first, other)) is some(at) {
    prove is_original(entries[at], entries)
  } else {
    prove is_original(first, entries)
  }
}

pub proof fn plays_follow_originals(some_entries: [Frozen<Entry>], others: [Frozen<Entry>]) {
  require every entry in some_entries {
    if is_original(entry, some_entries) { is_original(entry, others) }
  }

  claim every play in timeline(some_entries) {
    any other in timeline(others) { other.identity == play.identity }
  } by {
    play_has_an_original(timeline(some_entries), some_entries, play)
    prove every entry in some_entries {
      if is_original(entry, some_entries) {
        any other in timeline(others) { other.identity == identify(entry) }
      }
    } by {
      original_is_a_play(timeline(others), others, entry)
    }
  }
}
