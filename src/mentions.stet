// Works out which artists and albums each entry counts toward.
import ./credits
import ./logs { Entry }
import ./name_list { NameList }
import ./names { Name }

pub type Rule = artist | album

// An entry, as it counts toward one artist or album.
pub data Mention {
  entry: Frozen<Entry>,
  name: Frozen<Name>,  // the artist or album, spelled as this entry reaches it
  artist: Frozen<Name>,  // that same artist, or for an album the entry's lead, which may be blank
  is_shared: Bool = false,  // the album's title is a separate album for each lead
}

// The keys that tell one artist or album from another. Only a shared title has a lead.
pub data Subject { name: Text, lead: Text = "" }

pub fn Mention.subject(self) -> Subject {
  Subject { name: @name.key, lead: if @is_shared { @artist.key } else { "" } }
}

// Returns each album once, in the order of the rows. A blank title has none.
fn albums_of(title: Frozen<Name>, list: NameList) -> List<Frozen<Name>> {
  if title.key.is_empty() { return [] }
  if list.albums.follow(title) is some(listed) { listed } else { [title] }
}

pub fn of_entry(entry: Frozen<Entry>, rule: Rule, list: NameList) -> List<Mention> {
  given_artists(entry, credits.artists_of(entry.artist, list.artists), rule, list)
}

fn given_artists(
  entry: Frozen<Entry>,
  artists: [Frozen<Name>],
  rule: Rule,
  list: NameList,
) -> List<Mention> {
  match rule {
    :artist => artists.map(name => Mention { entry, name, artist: name })
    :album => {
      lead = artists.first() else entry.artist
      albums_of(entry.album, list)
        .filter(name => not (lead.key.is_empty() and list.shared.has(name.key)))
        .map(name => Mention { entry, name, artist: lead, is_shared: list.shared.has(name.key) })
    }
  }
}

pub fn of_entries(entries: [Frozen<Entry>], rule: Rule, list: NameList) -> List<Mention> {
  // Splitting is slow, and logs have the same credits over and over.
  var known = Map<Name, List<Frozen<Name>>>(), found = List<Mention>()
  for entry in entries {
    if credits.may_split(entry.artist) {
      artists =
        known.get_or_insert_by(entry.artist, () => credits.artists_of(entry.artist, list.artists))
      found += given_artists(entry, artists, rule, list)
    } else {
      found += of_entry(entry, rule, list)
    }
  }

  found
}

// The entry is the full one with its artist, its title or both left blank.
pub spec fn is_half_filled(entry: Entry, full: Entry) -> Bool {
  full.artist.key.size > 0
    and full.title.key.size > 0
    and (entry.artist.key.size == 0 or entry.title.key.size == 0)
    and (entry.artist.key.size == 0 or entry.artist == full.artist)
    and (entry.title.key.size == 0 or entry.title.key == full.title.key)
    and entry.album.key == full.album.key
    and entry.start == full.start
}
