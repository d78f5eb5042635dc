// Why half-filled copies make no difference to which plays there are.
part of plays

pub proof fn original_is_a_play(plays: [Play], entries: [Frozen<Entry>], entry: Frozen<Entry>) {
  require are_plays_of(plays, entries), is_original(entry, entries)
  claim any play in plays { play.identity == identify(entry) }
}

proof fn play_has_an_original(plays: [Play], entries: [Frozen<Entry>], play: Play) {
  require are_plays_of(plays, entries), plays.has(play)
  claim any entry in entries {
    is_original(entry, entries) and identify(entry) == play.identity
  }

  // Its first entry is an original, or else a copy of one.
  first = play.entries[0]
  prove entries.has(first) and play_of(first, entries) == play.identity
}

pub proof fn plays_follow_originals(some_entries: [Frozen<Entry>], others: [Frozen<Entry>]) {
  require every entry in some_entries {
    if is_original(entry, some_entries) { is_original(entry, others) }
  }

  claim every play in timeline(some_entries) {
    any other in timeline(others) { other.identity == play.identity }
  } by {
    play_has_an_original(timeline(some_entries), some_entries, play)
  }
}
