// Why a half-filled copy counts only where its full entry does.
part of mentions

pub proof fn copy_counts_with_its_entry(
  copied: Mention,
  half: Frozen<Entry>,
  full: Frozen<Entry>,
  rule: Rule,
  list: NameList,
) {
  require was_followed(half, rule, list), was_followed(full, rule, list)
  require is_half_filled(half, full, list), own_mentions(half, rule, list).has(copied)
  claim any mention in own_mentions(full, rule, list) {
    mention.subject() == copied.subject() and plays.is_copy_of(copied, mention)
  }

  some_artists = credits.artists_of(half.artist, list.artists)
  artists = credits.artists_of(full.artist, list.artists)
  prove if half.artist.key.size > 0 {
    some_artists.size == artists.size
      and every at, name in some_artists { name.key == artists[at].key }
  } by {
    prove some_artists.map(name => name.key).size == artists.map(name => name.key).size
    prove every at in 0..artists.size {
      some_artists.map(name => name.key)[at] == artists.map(name => name.key)[at]
    }
  }

  prove lead_of(full, artists).size > 0
  prove lead_of(half, some_artists).size == 0
    or lead_of(half, some_artists) == lead_of(full, artists)
  prove leads_to(half, some_artists, rule, list, copied.subject())
}
