// Turns entries into plays. Logs that overlap have several entries for one play.
part proofs/plays

import ./logs { Entry }

// The show and the album are left out, since two logs may label the same play differently.
pub data Identity { start: Moment, artist: Text, title: Text }

// A play that has a full entry has that entry's identity.
pub data Play { identity: Identity, entries: List<Frozen<Entry>> }

// The entry that stands for the play in the report.
pub fn Play.shown_entry(self) -> read Entry {
  @entries[@entries.find_where(entry => is_full(entry)) else 0]
}

pub fn identify(entry: Entry) -> Identity {
  claim result.start == entry.start
  claim result.artist == entry.artist.key and result.title == entry.title.key

  Identity { start: entry.start, artist: entry.artist.key, title: entry.title.key }
}

pub fn is_full(entry: Entry) -> Bool {
  claim result == (entry.artist.key.size > 0 and entry.title.key.size > 0)

  not entry.artist.key.is_empty() and not entry.title.key.is_empty()
}

// The entry is the full one with its artist, its title or both left blank.
pub spec fn is_copy_of(entry: Entry, full: Entry) -> Bool {
  is_full(full)
    and not is_full(entry)
    and entry.start == full.start
    and (entry.artist.key.size == 0 or entry.artist.key == full.artist.key)
    and (entry.title.key.size == 0 or entry.title.key == full.title.key)
}

// The entry is among them, and isn't a half-filled copy of another.
pub spec fn is_original(entry: Frozen<Entry>, entries: [Frozen<Entry>]) -> Bool {
  entries.has(entry) and not any other in entries { is_copy_of(entry, other) }
}

// A half-filled copy goes with the first full entry that fits. Any other entry stands for itself.
spec fn play_of(entry: Frozen<Entry>, entries: [Frozen<Entry>]) -> Identity {
  if entries.find_where(other => is_copy_of(entry, other)) is some(at) {
    identify(entries[at])
  } else {
    identify(entry)
  }
}

// No play counts twice, is lost or is made up, and each has all of its own entries and no others.
pub spec fn are_plays_of(plays: [Play], entries: [Frozen<Entry>]) -> Bool {
  plays.all_distinct(play => play.identity)
    and (every entry in entries {
      any play in plays { play.identity == play_of(entry, entries) }
    })
    and every play in plays {
      play.entries.size > 0
        and play.entries == entries.filter(entry => play_of(entry, entries) == play.identity)
    }
}

// Maps the identity of each half-filled copy to that of the first full entry that fits it.
fn find_originals(entries: [Frozen<Entry>]) -> Map<Identity, Identity> {
  claim every entry in entries { identify_play(entry, result) == play_of(entry, entries) }

  // Few entries are half filled, so only the full ones at their moments are worth listing.
  moments = Set.of(entries.filter(entry => not is_full(entry)).map(entry => entry.start))
  if moments.is_empty() { return Map() }

  var originals = Map<Identity, Identity>()
  for at, entry in entries {
    invariant every half in entries {
      if entries[..at].find_where(other => is_copy_of(half, other)) is some(first) {
        originals.get(identify(half)) == identify(entries[first])
      } else {
        not originals.has(identify(half))
      }
    }

    if not is_full(entry) or not moments.has(entry.start) { continue }
    full = identify(entry)
    _ = originals.get_or_insert(Identity { ..full, artist: "" }, full)
    _ = originals.get_or_insert(Identity { ..full, title: "" }, full)
    _ = originals.get_or_insert(Identity { ..full, artist: "", title: "" }, full)
  }

  originals
}

fn identify_play(entry: Entry, originals: Map<Identity, Identity>) -> Identity {
  identity = identify(entry)
  if originals.get(identity) is some(full) { full } else { identity }
}

fn group_plays(entries: [Frozen<Entry>], originals: Map<Identity, Identity>) -> List<Play> {
  claim result.all_distinct(play => play.identity)
  claim every entry in entries {
    any play in result { play.identity == identify_play(entry, originals) }
  }

  claim every play in result {
    play.entries.size > 0
      and play.entries == entries.filter(entry => identify_play(entry, originals) == play.identity)
  }

  entries
    .group_by(entry => identify_play(entry, originals))
    .map((identity, repeats) => Play { identity, entries: repeats })
}

// Returns each play once, in the order that they started.
pub fn timeline(entries: [Frozen<Entry>]) -> List<Play> {
  claim are_plays_of(result, entries)
  claim every j in 0..result.size {
    every i in 0..j { result[i].identity.start <= result[j].identity.start }
  }

  originals = find_originals(entries)
  found = group_plays(entries, originals)
  prove every play in found {
    play.entries == entries.filter(entry => play_of(entry, entries) == play.identity)
  }

  found.sorted_by(play => play.identity.start)
}
