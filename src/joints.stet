// Finds the words in a credit that may join a guest to it: "feat", "ft" and "featuring".
import unicode
import ./names

// Where one of those words is in a credit, in bytes, with any full stop after it.
pub data Joint { start: Int, end: Int }

// Returns the joints in order. A word with no name before it isn't one.
pub fn find_all(credit: Str) -> List<Joint> {
  var joints = List<Joint>(), rest = credit
  while not rest.is_empty() {
    (_, from_word) = unicode.split_prefix_where(rest, char => not is_in_word(char))
    (word, after) = unicode.split_prefix_where(from_word, char => is_in_word(char))
    rest = without_full_stop(after)
    if not is_joining_word(word) { continue }

    joint = Joint { start: credit.size - from_word.size, end: credit.size - rest.size }
    if is_after_name(credit[..joint.start], joints.last()) { joints.push(joint) }
  }

  joints
}

fn is_joining_word(word: Str) -> Bool {
  // A key is slow to make, and most words plainly aren't one of these.
  if word.is_ascii() and not word.has('f') and not word.has('F') { return false }
  names.key(word) is "feat" | "ft" | "featuring"
}

// An opening "The" isn't a name, whether it's the credit's or a guest's, as in "Sting feat. The Ft.
// Worth Symphony".
fn is_after_name(before: Str, previous: Joint?) -> Bool {
  side = names.inner_key(before[(previous?.end else 0)..])

  // A guest begins after any bracket that closes on its word, as in "A (feat.) The Ft. B".
  opened = if previous is none { side } else { side[side.skip(0, ascii_set(" )]"))..] }
  match opened.trim_chars(ascii_set(" ([")) {
    "the" => false
    "" => previous is not none  // as in "Little Feat ft. Rihanna"
    else => true
  }
}

// Whether the character belongs to a word once it's read as a key has it. Unlike
// `names.is_letter_or_digit`, that's true of an accent or an invisible character, which reads as
// nothing.
pub fn is_in_word(char: Char) -> Bool {
  names.reading(char).chars.all(each => names.is_letter_or_digit(each))
}

fn without_full_stop(text: Str) -> Str {
  if text.chars.first() is some(first) and names.reading(first) == "." {
    text[first.utf8_size()..]
  } else {
    text
  }
}
