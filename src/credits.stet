// Finds the artists in a credit such as "Drake (feat. Rihanna)".
part proofs/credits

import ./aliases { Aliases }
import ./names { Name }
import ./splits

// Returns each artist once, in the credit's order and then the rows'. A blank credit has none.
pub fn artists_of(credit: Frozen<Name>, rows: Aliases) -> List<Frozen<Name>> {
  claim names.are_distinct(result)
  claim if credit.key.size == 0 { result.size == 0 }
  claim every artist: Text {
    names.has_key(result, artist)
      == if credit.key.size == 0 {
        false
      } else if rows.has_rows(credit.key) {
        rows.leads(credit.key, artist)
      } else if splits.split(credit, rows) is some((host, guest)) {
        names.has_key(artists_of(Frozen.of(host), rows), artist)
          or names.has_key(artists_of(Frozen.of(guest), rows), artist)
      } else {
        credit.key == artist
      }
  }

  // The credit's key alone settles the result. See `spelling_is_ignored`.
  claim is_settled(Answer { credit: credit.key, artists: result }, rows)

  if credit.key.is_empty() { return [] }
  if rows.follow(credit) is some(listed) { return listed }
  (host, guest) = splits.split(credit, rows) else return [credit]
  spec left = Answer { credit: host.key, artists: artists_of(Frozen.of(host), rows) }
  spec right = Answer { credit: guest.key, artists: artists_of(Frozen.of(guest), rows) }
  artists = names.distinct(artists_of(Frozen.of(host), rows) + artists_of(Frozen.of(guest), rows))
  proof joined_is_settled(Answer { credit: credit.key, artists }, left, right, rows)
  artists
}

pub spec fn are_alike(ones: [Frozen<Name>], others: [Frozen<Name>]) -> Bool {
  ones.first()?.key == others.first()?.key
    and every artist: Text { names.has_key(ones, artist) == names.has_key(others, artist) }
}

// Credits that match have the same artists and the same lead.
pub proof fn spelling_is_ignored(one: Frozen<Name>, other: Frozen<Name>, rows: Aliases) {
  require one.key == other.key
  require artists_of(one, rows) returns _, artists_of(other, rows) returns _
  claim are_alike(artists_of(one, rows), artists_of(other, rows))
}
