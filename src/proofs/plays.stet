// Why half-filled copies make no difference to which plays there are.
part of plays

pub proof fn original_is_a_play(plays: [Play], group: [Mention], mention: Mention) {
  require are_plays_of(plays, group), is_original(mention, group)
  claim any play in plays { play.identity == identify(mention) }
}

proof fn play_has_an_original(plays: [Play], group: [Mention], play: Play) {
  require are_plays_of(plays, group), plays.has(play)
  claim any mention in group {
    is_original(mention, group) and identify(mention) == play.identity
  }

  // Its first entry is an original, or else a copy of one.
  first = play.mentions[0]
  prove group.has(first) and play_of(first, group) == play.identity
}

proof fn plays_follow_originals(some_mentions: [Mention], others: [Mention]) {
  require every mention in some_mentions {
    if is_original(mention, some_mentions) { is_original(mention, others) }
  }

  claim every play in timeline(some_mentions) {
    any other in timeline(others) { other.identity == play.identity }
  } by {
    play_has_an_original(timeline(some_mentions), some_mentions, play)
  }
}

pub proof fn copies_change_no_play(before: [Mention], after: [Mention]) {
  require every mention in before { after.has(mention) }
  require every mention in after {
    before.has(mention) or any other in before { is_copy_of(mention, other) }
  }

  claim every play in timeline(before) {
    any other in timeline(after) { other.identity == play.identity }
  }

  claim every play in timeline(after) {
    any other in timeline(before) { other.identity == play.identity }
  }

  plays_follow_originals(before, after)
  plays_follow_originals(after, before)
}
