// Chooses where a credit splits into two sides: a host, and the guest that a joint adds to it.
//
// Credits that match have to have sides that match, however they're spelled. So there are three
// layers:
// - `split_text` does the work, on one spelling of a credit.
// - `split_key` runs that on a spelling that's made from the key alone. It decides the sides.
// - `split` runs it on the logged spelling too, only so that a report can show the sides as logged.
import unicode
import ./aliases { Aliases }
import ./brackets { Bracket }
import ./joints { Joint }
import ./names { Name }

// Returns false if the credit with this key certainly doesn't split, which is quick to see of most.
// True only means that it's worth trying.
pub fn may_split(key: Str) -> Bool { key.contains("feat") or key.contains("ft") }

// Returns the host and the guest, or none if the credit stays whole. They're spelled as logged,
// unless that would make other names of them.
pub fn split(credit: Name, rows: Aliases) -> (Name, Name)? {
  (host, guest) = try split_key(credit.key, rows)
  if split_text(credit.written, rows) is some((logged_host, logged_guest))
      and logged_host.key == host.key
      and logged_guest.key == guest.key {
    return (logged_host, logged_guest)
  }

  (host, guest)
}

// Returns the host and the guest of every credit that has this key, spelled in lower case.
pub fn split_key(key: Str, rows: Aliases) -> (Name, Name)? {
  if may_split(key) { split_text(spell_out(key), rows) } else { none }
}

// Turns a key back into a credit. Matching leaves "the(feat. b)" of "The The(feat. B)", so a "the"
// that a bracket touches is a name. It gets its opening "the" back, or it would be taken for one.
fn spell_out(key: Str) -> Text {
  plain = names.plain_spelling(key)
  if key.starts_with("the(") or key.starts_with("the[") { "the {plain}" } else { plain }
}

// Splits at a joint that has a name on both sides: the first whose guest has rows, or else the
// last.
fn split_text(credit: Str, rows: Aliases) -> (Name, Name)? {
  all_joints = joints.find_all(credit)
  pairs = brackets.pair_up(outer_brackets(credit, all_joints, rows))
  var sides: (Name, Name)? = none
  for joint in reverse all_joints {
    (host, guest) = sides_at(joint, credit, pairs)

    // The last side of "Little Feat, The" is no name.
    if names.is_ignored_ending(guest) { continue }

    guest_name = Name(unicode.trim(guest))
    if sides is none or rows.follow(guest_name) is not none {
      sides = (Name(unicode.trim(without_joining_mark(host))), guest_name)
    }

    // An earlier word's guest would be too long to have rows.
    if guest_name.key.size > rows.max_key_size { break }
  }

  sides
}

// Returns the text on each side of the joint, without each bracket that's open there and the one
// that closes it.
fn sides_at(joint: Joint, credit: Str, pairs: [brackets.Pair]) -> (Text, Text) {
  around = pairs.filter(pair => pair.is_open_at(joint.start))
  dropped = Set.of(around.map(pair => pair.opening) + around.filter_map(pair => pair.closing))
  var host = "", guest = ""
  for (at, char) in unicode.char_indices(credit) {
    if dropped.has(at) {
      // An opening bracket may be all that parts two words.
      touches = host.chars.last() is some(last) and names.reading(last) != " "
      if at < joint.start and touches { host.push(' ') }
    } else if at < joint.start {
      host.push_char(char)
    } else if at >= joint.end {
      guest.push_char(char)
    }
  }

  (host, guest)
}

// Drops one closing comma, or one closing dash with a space before it, unless nothing would be
// left.
fn without_joining_mark(host: Str) -> Str {
  (through_mark, _) = unicode.split_suffix_where(host, char => names.reading(char).is_blank())
  mark = through_mark.chars.last() else return host
  before = through_mark[..through_mark.size - mark.utf8_size()]
  (visible, _) = unicode.split_suffix_where(before, char => names.reading(char).is_empty())
  is_joining = match names.reading(mark) {
    "," => true
    "-" => visible.chars.last() is some(last) and names.reading(last) == " "
    else => false
  }

  if is_joining and not names.key(before).is_empty() { before } else { host }
}

// Returns the brackets that are the credit's own: all but those in a guest that has rows, such as
// "Sunn O)))".
fn outer_brackets(credit: Str, all_joints: [Joint], rows: Aliases) -> List<Bracket> {
  var outer = brackets.find_all(credit)
  if outer.is_empty() { return [] }

  stops = all_joints.map(joint => joint.start) + [credit.size]
  for index, joint in all_joints {
    end = listed_guest_end(credit, joint.end, stops[index + 1..], rows) else continue
    outer.retain(bracket => not (joint.end <= bracket.at < end))
  }

  outer
}

// Returns the end of the longest name that has rows and begins at `start`. It has to be a whole
// guest, so only marks and spaces can come between it and one of the `stops`.
fn listed_guest_end(credit: Str, start: Int, stops: [Int], rows: Aliases) -> Int? {
  var found: Int? = none
  for stop in stops {
    (_, marks) =
      unicode.split_suffix_where(credit[start..stop], char => not joints.is_in_word(char))
    for end in stop - marks.size..=stop {
      guest = Name(credit.slice(start, end) else continue)  // It's none inside a character.
      if guest.key.size > rows.max_key_size { return found }
      if rows.follow(guest) is not none { found = end }
    }
  }

  found
}
