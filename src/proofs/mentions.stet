// Why a half-filled copy counts only where its full entry does.
part of mentions

pub proof fn copy_counts_with_its_entry(
  copied: Mention,
  half: Frozen<Entry>,
  full: Frozen<Entry>,
  rule: Rule,
  list: NameList,
) {
  require was_followed(half, rule, list), was_followed(full, rule, list)
  require is_half_filled(half, full), own_mentions(half, rule, list).has(copied)
  claim any mention in own_mentions(full, rule, list) {
    mention.subject() == copied.subject() and plays.is_copy_of(copied, mention)
  }

  some_artists = credits.artists_of(half.artist, list.artists)
  artists = credits.artists_of(full.artist, list.artists)
  if half.artist.key.size > 0 {
    credits.spelling_is_ignored(half.artist, full.artist, list.artists)
  }

  prove lead_of(full, artists).size > 0
  prove leads_to(half, some_artists, rule, list, copied.subject())
}
