// Turns the entries of one artist or album into plays. Logs that overlap have several entries for
// one play.
part proofs/plays

import time { Date }
import ./mentions { Mention }

// The show, the album and the rest of the credit are left out, since two logs may label the same
// play differently.
pub data Identity { start: Moment, artist: Text, title: Text }

// A play that has a full entry has that entry's identity.
pub data Play { identity: Identity, mentions: List<Mention> }

// The entry that stands for the play in the report.
pub fn Play.shown(self) -> read Mention {
  @mentions[@mentions.find_where(mention => is_full(mention)) else 0]
}

// Of a play's entries, the one that's shown is the first that's full, or else the first.
pub spec fn shown_among(repeats: [Mention]) -> Mention? {
  repeats.get(repeats.find_where(mention => is_full(mention)) else 0)
}

// A play is on the day of the entry that's shown.
pub spec fn are_on(repeats: [Mention], day: Date) -> Bool {
  shown_among(repeats) is some(shown) and shown.entry.is_dated(day)
}

pub fn Play.is_on(self, day: Date) -> Bool {
  claim result == are_on(@mentions, day)

  @shown().entry.is_on(day)
}

pub fn identify(mention: Mention) -> Identity {
  claim result.start == mention.entry.start
  claim result.artist == mention.artist.key and result.title == mention.entry.title.key

  Identity {
    start: mention.entry.start,
    artist: mention.artist.key,
    title: mention.entry.title.key,
  }
}

pub fn is_full(mention: Mention) -> Bool {
  claim result == (mention.artist.key.size > 0 and mention.entry.title.key.size > 0)

  not mention.artist.key.is_empty() and not mention.entry.title.key.is_empty()
}

// Among the entries of one artist or album, this is a half-filled repeat of the full one. It's the
// rule by which plays are counted, so it compares the artists that the credits were found to have,
// and ignores the albums. `mentions.is_half_filled` is about the rows as they were logged.
pub spec fn is_copy_of(mention: Mention, full: Mention) -> Bool {
  is_full(full)
    and not is_full(mention)
    and mention.entry.start == full.entry.start
    and (mention.artist.key.size == 0 or mention.artist.key == full.artist.key)
    and (mention.entry.title.key.size == 0 or mention.entry.title.key == full.entry.title.key)
}

// The entry is among them, and isn't a half-filled copy of another.
pub spec fn is_original(mention: Mention, group: [Mention]) -> Bool {
  group.has(mention) and not any other in group { is_copy_of(mention, other) }
}

// A half-filled copy goes with the first full entry that fits. Any other entry stands for itself.
spec fn play_of(mention: Mention, group: [Mention]) -> Identity {
  if group.find_where(other => is_copy_of(mention, other)) is some(at) {
    identify(group[at])
  } else {
    identify(mention)
  }
}

// All the entries of this one's play.
pub spec fn repeats_of(mention: Mention, group: [Mention]) -> [Mention] {
  group.filter(other => play_of(other, group) == play_of(mention, group))
}

// No play counts twice, is lost or is made up, and each has all of its own entries and no others.
pub spec fn are_plays_of(plays: [Play], group: [Mention]) -> Bool {
  plays.all_distinct(play => play.identity)
    and (every mention in group {
      any play in plays { play.identity == play_of(mention, group) }
    })
    and every play in plays {
      play.mentions.size > 0
        and play.mentions == group.filter(mention => play_of(mention, group) == play.identity)
    }
}

// Maps the identity of each half-filled copy to that of the first full entry that fits it.
fn find_originals(group: [Mention]) -> Map<Identity, Identity> {
  claim every mention in group { identify_play(mention, result) == play_of(mention, group) }

  // Few entries are half filled, so only the full ones at their moments are worth listing.
  moments =
    Set.of(group.filter(mention => not is_full(mention)).map(mention => mention.entry.start))
  if moments.is_empty() { return Map() }

  var originals = Map<Identity, Identity>()
  for at, mention in group {
    invariant every half in group {
      if group[..at].find_where(other => is_copy_of(half, other)) is some(first) {
        originals.get(identify(half)) == identify(group[first])
      } else {
        not originals.has(identify(half))
      }
    }

    if not is_full(mention) or not moments.has(mention.entry.start) { continue }
    full = identify(mention)
    _ = originals.get_or_insert(Identity { ..full, artist: "" }, full)
    _ = originals.get_or_insert(Identity { ..full, title: "" }, full)
    _ = originals.get_or_insert(Identity { ..full, artist: "", title: "" }, full)
  }

  originals
}

fn identify_play(mention: Mention, originals: Map<Identity, Identity>) -> Identity {
  identity = identify(mention)
  if originals.get(identity) is some(full) { full } else { identity }
}

fn group_plays(group: [Mention], originals: Map<Identity, Identity>) -> List<Play> {
  claim result.all_distinct(play => play.identity)
  claim every mention in group {
    any play in result { play.identity == identify_play(mention, originals) }
  }

  claim every play in result {
    play.mentions.size > 0
      and play.mentions
        == group.filter(mention => identify_play(mention, originals) == play.identity)
  }

  group
    .group_by(mention => identify_play(mention, originals))
    .map((identity, repeats) => Play { identity, mentions: repeats })
}

// Returns each play once, in the order that they started.
pub fn timeline(group: [Mention]) -> List<Play> {
  claim are_plays_of(result, group)
  claim every j in 0..result.size {
    every i in 0..j { result[i].identity.start <= result[j].identity.start }
  }

  originals = find_originals(group)
  var found = group_plays(group, originals)
  prove every play in found {
    play.mentions == group.filter(mention => play_of(mention, group) == play.identity)
  }

  found.sort_by(play => play.identity.start)
  found
}
