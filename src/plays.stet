// Turns entries into plays. Logs that overlap have several entries for one play.
import ./logs { Entry }

// The show and the album are left out, since two logs may label the same play differently.
pub data Identity { start: Moment, artist: Text, title: Text }

pub data Play { identity: Identity, entries: List<Frozen<Entry>> }

pub fn identify(entry: Entry) -> Identity {
  claim result.start == entry.start
  claim result.artist == entry.artist.key and result.title == entry.title.key

  Identity { start: entry.start, artist: entry.artist.key, title: entry.title.key }
}

pub fn is_full(entry: Entry) -> Bool {
  claim result == (entry.artist.key.size > 0 and entry.title.key.size > 0)

  not entry.artist.key.is_empty() and not entry.title.key.is_empty()
}

// The entry is the full one with its artist, its title or both left blank.
pub spec fn is_copy_of(entry: Entry, full: Entry) -> Bool {
  is_full(full)
    and not is_full(entry)
    and entry.start == full.start
    and (entry.artist.key.size == 0 or entry.artist.key == full.artist.key)
    and (entry.title.key.size == 0 or entry.title.key == full.title.key)
}

// A half-filled copy goes with the first full entry that fits. Any other entry stands for itself.
spec fn play_of(entry: Frozen<Entry>, entries: [Frozen<Entry>]) -> Identity {
  if entries.find_where(other => is_copy_of(entry, other)) is some(at) {
    identify(entries[at])
  } else {
    identify(entry)
  }
}

// No play counts twice, is lost or is made up, and each has all of its own entries and no others.
pub spec fn are_plays_of(plays: [Play], entries: [Frozen<Entry>]) -> Bool {
  plays.all_distinct(play => play.identity)
    and (every entry in entries {
      any play in plays { play.identity == play_of(entry, entries) }
    })
    and every play in plays {
      play.entries.size > 0
        and play.entries == entries.filter(entry => play_of(entry, entries) == play.identity)
    }
}

// Returns each play once, in the order that they started.
pub fn timeline(entries: [Frozen<Entry>]) -> List<Play> {
  claim are_plays_of(result, entries)
  claim every j in 0..result.size {
    every i in 0..j { result[i].identity.start <= result[j].identity.start }
  }

  entries
    .group_by(entry => identify(entry))
    .map((identity, repeats) => Play { identity, entries: repeats })
    .sorted_by(play => play.identity.start)
}
