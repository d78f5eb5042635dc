// Works out which artists and albums each entry counts toward.
import ./credits
import ./logs { Entry }
import ./names { Name }

pub type Rule = artist | album

// An entry, as it counts toward one artist or album.
pub data Mention {
  entry: Frozen<Entry>,
  name: Frozen<Name>,    // the artist or album, spelled as this entry reaches it
  artist: Frozen<Name>,  // that same artist, or for an album the entry's lead, which may be blank
}

// Mentions with the same key count toward the same limit.
pub fn Mention.key(self) -> Text { @name.key }

pub fn of_entry(entry: Frozen<Entry>, rule: Rule) -> List<Mention> {
  given_artists(entry, rule, credits.artists_of(entry.artist))
}

fn given_artists(entry: Frozen<Entry>, rule: Rule, artists: [Frozen<Name>]) -> List<Mention> {
  match rule {
    :artist => artists.map(name => Mention { entry, name, artist: name })
    :album if entry.album.key.is_empty() => []
    :album => [Mention { entry, name: entry.album, artist: artists.first() else entry.artist }]
  }
}

pub fn of_entries(entries: [Frozen<Entry>], rule: Rule) -> List<Mention> {
  // Splitting is slow, and logs have the same credits over and over.
  var known = Map<Name, List<Frozen<Name>>>(), found = List<Mention>()
  for entry in entries {
    if credits.may_split(entry.artist) {
      artists = known.get_or_insert_by(entry.artist, () => credits.artists_of(entry.artist))
      found += given_artists(entry, rule, artists)
    } else {
      found += of_entry(entry, rule)
    }
  }

  found
}

// The entry is the full one with its artist, its title or both left blank.
pub spec fn is_half_filled(entry: Entry, full: Entry) -> Bool {
  full.artist.key.size > 0
    and full.title.key.size > 0
    and (entry.artist.key.size == 0 or entry.title.key.size == 0)
    and (entry.artist.key.size == 0 or entry.artist == full.artist)
    and (entry.title.key.size == 0 or entry.title.key == full.title.key)
    and entry.album.key == full.album.key
    and entry.start == full.start
}
