// Works out which artists and albums each entry counts toward.
part proofs/mentions

import ./credits
import ./logs { Entry }
import ./name_list { NameList }
import ./names { Name }
import ./plays
import ./splits

pub type Rule = artist | album

// An entry, as it counts toward one artist or album.
pub data Mention {
  entry: Frozen<Entry>,
  name: Frozen<Name>,  // the artist or album, spelled as this entry reaches it
  artist: Frozen<Name>,  // that same artist, or for an album the entry's lead, which may be blank
  is_shared: Bool = false,  // the album's title is a separate album for each lead
}

// The keys that tell one artist or album from another. Only a shared title has a lead.
pub data Subject { name: Text, lead: Text = "" }

pub fn Mention.subject(self) -> Subject {
  Subject { name: @name.key, lead: if @is_shared { @artist.key } else { "" } }
}

spec fn lead_of(entry: Entry, artists: [Frozen<Name>]) -> Text {
  if artists.first() is some(lead) { lead.key } else { entry.artist.key }
}

// `artists` are those of the entry's credit.
spec fn leads_to(
  entry: Entry,
  artists: [Frozen<Name>],
  rule: Rule,
  list: NameList,
  subject: Subject,
) -> Bool {
  if rule is :artist {
    return names.has_key(artists, subject.name) and subject.lead.size == 0
  }

  is_its_title = if list.albums.has_rows(entry.album.key) {
    list.albums.leads(entry.album.key, subject.name)
  } else {
    entry.album.key == subject.name
  }

  entry.album.key.size > 0
    and is_its_title
    and if list.shared.has(subject.name) {
      subject.lead.size > 0 and subject.lead == lead_of(entry, artists)
    } else {
      subject.lead.size == 0
    }
}

// The entry counts exactly once toward each artist or album that it leads to, and toward no other.
spec fn are_mentions_of(
  found: [Mention],
  entry: Frozen<Entry>,
  artists: [Frozen<Name>],
  rule: Rule,
  list: NameList,
) -> Bool {
  found.all_distinct(mention => mention.subject())
    and (every subject: Subject {
      if leads_to(entry, artists, rule, list, subject) {
        any mention in found { mention.subject() == subject }
      }
    })
    and every mention in found {
      mention.entry == entry
        and leads_to(entry, artists, rule, list, mention.subject())
        and mention.artist.key
          == if rule is :artist { mention.name.key } else { lead_of(entry, artists) }
    }
}

// Returns each album once, in the order of the rows. A blank title has none.
fn albums_of(title: Frozen<Name>, list: NameList) -> List<Frozen<Name>> {
  if title.key.is_empty() { return [] }
  if list.albums.follow(title) is some(listed) { listed } else { [title] }
}

// `artists` are those of the entry's credit.
fn of_entry(
  entry: Frozen<Entry>,
  artists: [Frozen<Name>],
  rule: Rule,
  list: NameList,
) -> List<Mention> {
  proved require names.are_distinct(artists)
  claim are_mentions_of(result, entry, artists, rule, list)

  match rule {
    :artist => artists.map(name => Mention { entry, name, artist: name })
    :album => {
      lead = artists.first() else entry.artist
      albums_of(entry.album, list)
        .filter(name => not (lead.key.is_empty() and list.shared.has(name.key)))
        .map(name => Mention { entry, name, artist: lead, is_shared: list.shared.has(name.key) })
    }
  }
}

// What `of_entries` finds for one entry, without its cache.
pub spec fn own_mentions(entry: Frozen<Entry>, rule: Rule, list: NameList) -> List<Mention> {
  of_entry(entry, credits.artists_of(entry.artist, list.artists), rule, list)
}

pub spec fn was_followed(entry: Frozen<Entry>, rule: Rule, list: NameList) -> Bool {
  credits.artists_of(entry.artist, list.artists) returns _
    and of_entry(entry, credits.artists_of(entry.artist, list.artists), rule, list) returns _
}

pub fn of_entries(entries: [Frozen<Entry>], rule: Rule, list: NameList) -> List<Mention> {
  claim every entry in entries { was_followed(entry, rule, list) }
  claim result == entries.flat_map(entry => own_mentions(entry, rule, list))

  // Splitting is slow, and logs have the same credits over and over.
  var known = Map<Frozen<Name>, List<Frozen<Name>>>(), found = List<Mention>()
  for entry in entries {
    invariant every credit, artists in known {
      credits.artists_of(credit, list.artists) returns _
        and artists == credits.artists_of(credit, list.artists)
    }

    artists = if splits.may_split(entry.artist.key) {
      known.get_or_insert_by(entry.artist, () => credits.artists_of(entry.artist, list.artists))
    } else {
      credits.artists_of(entry.artist, list.artists)
    }

    found += of_entry(entry, artists, rule, list)
  }

  found
}

// The entry is the full one logged again, with its artist, its title or both left blank. This is
// what a user sees: whole credits and albums match, before any split or names list. It's kept apart
// from the rule for counting, `plays.is_copy_of`, so that `audit.copy_changes_no_play` can prove
// that the rule catches every such copy.
pub spec fn is_half_filled(entry: Entry, full: Entry) -> Bool {
  full.artist.key.size > 0
    and full.title.key.size > 0
    and (entry.artist.key.size == 0 or entry.title.key.size == 0)
    and (entry.artist.key.size == 0 or entry.artist.key == full.artist.key)
    and (entry.title.key.size == 0 or entry.title.key == full.title.key)
    and entry.album.key == full.album.key
    and entry.start == full.start
}
