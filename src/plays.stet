// Turns entries into plays. Logs that overlap have several entries for one play.
import ./logs { Entry }

// The show and the album are left out, since two logs may label the same play differently.
pub data Identity { start: Moment, artist: Text, title: Text }

pub data Play { identity: Identity, entries: List<Entry> }

pub fn identify(entry: Entry) -> Identity {
  claim result.start == entry.start
  claim result.artist == entry.artist.key and result.title == entry.title.key

  Identity { start: entry.start, artist: entry.artist.key, title: entry.title.key }
}

// Returns each play once, in the order that they started.
pub fn timeline(entries: [Entry]) -> List<Play> {
  claim every j in 0..result.size {
    every i in 0..j { result[i].identity.start <= result[j].identity.start }
  }

  // No play counts twice.
  claim result.all_distinct(play => play.identity)

  // No play is lost or made up, and each has all of its own entries and no others.
  claim every entry in entries {
    any play in result { play.identity == identify(entry) }
  }

  claim every play in result {
    play.entries.size > 0
      and play.entries == entries.filter(entry => identify(entry) == play.identity)
  }

  entries
    .group_by(entry => identify(entry))
    .map((identity, repeats) => Play { identity, entries: repeats })
    .sorted_by(play => play.identity.start)
}
