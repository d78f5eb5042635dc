// Turns entries into plays. Logs that overlap have several entries for one play.
import ./logs { Entry }

// The show and the album are left out, since two logs may label the same play differently.
pub data Identity { start: Moment, artist: Text, title: Text }

pub data Play { identity: Identity, entries: List<Frozen<Entry>> }

pub fn identify(entry: Entry) -> Identity {
  claim result.start == entry.start
  claim result.artist == entry.artist.key and result.title == entry.title.key

  Identity { start: entry.start, artist: entry.artist.key, title: entry.title.key }
}

// No play counts twice, is lost or is made up, and each has all of its own entries and no others.
pub spec fn are_plays_of(plays: [Play], entries: [Frozen<Entry>]) -> Bool {
  plays.all_distinct(play => play.identity)
    and (every entry in entries {
      any play in plays { play.identity == identify(entry) }
    })
    and every play in plays {
      play.entries.size > 0
        and play.entries == entries.filter(entry => identify(entry) == play.identity)
    }
}

// Returns each play once, in the order that they started.
pub fn timeline(entries: [Frozen<Entry>]) -> List<Play> {
  claim are_plays_of(result, entries)
  claim every j in 0..result.size {
    every i in 0..j { result[i].identity.start <= result[j].identity.start }
  }

  entries
    .group_by(entry => identify(entry))
    .map((identity, repeats) => Play { identity, entries: repeats })
    .sorted_by(play => play.identity.start)
}
