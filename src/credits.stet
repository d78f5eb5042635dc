// Finds the artists in a credit such as "Drake (feat. Rihanna)".
part proofs/credits

import unicode
import ./aliases { Aliases }
import ./brackets { Bracket }
import ./joints { Joint }
import ./names { Name }

// Returns each artist once, in the credit's order and then the rows'. A blank credit has none.
pub fn artists_of(credit: Frozen<Name>, rows: Aliases) -> List<Frozen<Name>> {
  claim names.are_distinct(result)
  claim if credit.key.size == 0 { result.size == 0 }
  claim every artist: Text {
    names.has_key(result, artist)
      == if credit.key.size == 0 {
        false
      } else if rows.has_rows(credit.key) {
        rows.leads(credit.key, artist)
      } else if split(credit, rows) is some((host, guest)) {
        names.has_key(artists_of(Frozen.of(host), rows), artist)
          or names.has_key(artists_of(Frozen.of(guest), rows), artist)
      } else {
        credit.key == artist
      }
  }

  // The credit's key alone settles the result. See `spelling_is_ignored`.
  claim is_settled(Answer { credit: credit.key, artists: result }, rows)

  if credit.key.is_empty() { return [] }
  if rows.follow(credit) is some(listed) { return listed }
  (host, guest) = split(credit, rows) else return [credit]
  spec left = Answer { credit: host.key, artists: artists_of(Frozen.of(host), rows) }
  spec right = Answer { credit: guest.key, artists: artists_of(Frozen.of(guest), rows) }
  artists = names.distinct(artists_of(Frozen.of(host), rows) + artists_of(Frozen.of(guest), rows))
  proof joined_is_settled(Answer { credit: credit.key, artists }, left, right, rows)
  artists
}

pub spec fn are_alike(ones: [Frozen<Name>], others: [Frozen<Name>]) -> Bool {
  ones.first()?.key == others.first()?.key
    and every artist: Text { names.has_key(ones, artist) == names.has_key(others, artist) }
}

// Credits that match have the same artists and the same lead.
pub proof fn spelling_is_ignored(one: Frozen<Name>, other: Frozen<Name>, rows: Aliases) {
  require one.key == other.key
  require artists_of(one, rows) returns _, artists_of(other, rows) returns _
  claim are_alike(artists_of(one, rows), artists_of(other, rows))
}

// A quick test, which most credits fail.
pub fn may_split(key: Str) -> Bool { key.contains("feat") or key.contains("ft") }

// Splits at a "feat", "ft" or "featuring" that has a name on both sides: the first whose guest has
// rows, or else the last.
// - The key decides, so that credits that match always have sides that match. The sides are spelled
//   as logged, unless that would make other names of them.
fn split(credit: Name, rows: Aliases) -> (Name, Name)? {
  (host, guest) = try split_key(credit.key, rows)
  if split_spelling(credit.written, rows) is some(logged)
      and logged.0.key == host.key
      and logged.1.key == guest.key {
    return logged
  }

  (host, guest)
}

fn split_key(key: Str, rows: Aliases) -> (Name, Name)? {
  if not may_split(key) { return none }

  // A "the" that a bracket touches opens no name. It's what matching leaves of "The The".
  opening = if key.starts_with("the(") or key.starts_with("the[") { "the " } else { "" }
  split_spelling(opening + names.plain_spelling(key), rows)
}

fn split_spelling(credit: Str, rows: Aliases) -> (Name, Name)? {
  all_joints = joints.find_all(credit)
  pairs = brackets.pair_up(outer_brackets(credit, all_joints, rows))
  var sides: (Name, Name)? = none
  for joint in reverse all_joints {
    (host, guest) = sides_at(joint, credit, pairs)

    // The last side of "Little Feat, The" is no name.
    if names.is_ignored_ending(guest) { continue }

    guest_name = Name(unicode.trim(guest))
    if sides is none or rows.follow(guest_name) is not none {
      sides = (Name(unicode.trim(without_joining_mark(host))), guest_name)
    }

    // An earlier word's guest would be too long to have rows.
    if guest_name.key.size > rows.max_key_size { break }
  }

  sides
}

// Drops one closing comma, or one closing dash with a space before it, unless nothing would be
// left.
fn without_joining_mark(host: Str) -> Str {
  (through_mark, _) = unicode.split_suffix_where(host, char => names.reading(char).is_blank())
  mark = through_mark.chars.last() else return host
  before = through_mark[..through_mark.size - mark.utf8_size()]
  (visible, _) = unicode.split_suffix_where(before, char => names.reading(char).is_empty())
  is_joining = match names.reading(mark) {
    "," => true
    "-" => visible.chars.last() is some(last) and names.reading(last) == " "
    else => false
  }

  if is_joining and not names.key(before).is_empty() { before } else { host }
}

// Drops each bracket that's open at the joint, and the one that closes it.
fn sides_at(joint: Joint, credit: Str, pairs: [brackets.Pair]) -> (Text, Text) {
  around = pairs.filter(pair => pair.is_open_at(joint.start))
  dropped = Set.of(around.map(pair => pair.opening) + around.filter_map(pair => pair.closing))
  var host = "", guest = ""
  for (at, char) in unicode.char_indices(credit) {
    if dropped.has(at) {
      // An opening bracket may be all that parts two words.
      touches = host.chars.last() is some(last) and names.reading(last) != " "
      if at < joint.start and touches { host.push(' ') }
    } else if at < joint.start {
      host.push_char(char)
    } else if at >= joint.end {
      guest.push_char(char)
    }
  }

  (host, guest)
}

// Returns the brackets that are the credit's own: all but those in a guest that has rows, such as
// "Sunn O)))".
fn outer_brackets(credit: Str, all_joints: [Joint], rows: Aliases) -> List<Bracket> {
  var outer = brackets.find_all(credit)
  if outer.is_empty() { return [] }

  stops = all_joints.map(joint => joint.start) + [credit.size]
  for index, joint in all_joints {
    end = listed_guest_end(credit, joint.end, stops[index + 1..], rows) else continue
    outer.retain(bracket => not (joint.end <= bracket.at < end))
  }

  outer
}

// Finds the longest name that has rows and begins at `start`. It has to be a whole guest, so only
// marks and spaces can come between it and one of the `stops`.
fn listed_guest_end(credit: Str, start: Int, stops: [Int], rows: Aliases) -> Int? {
  var found: Int? = none
  for stop in stops {
    (_, marks) =
      unicode.split_suffix_where(credit[start..stop], char => not joints.is_in_word(char))
    for end in stop - marks.size..=stop {
      guest = Name(credit.slice(start, end) else continue)  // It's none inside a character.
      if guest.key.size > rows.max_key_size { return found }
      if rows.follow(guest) is not none { found = end }
    }
  }

  found
}
