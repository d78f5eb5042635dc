// Finds the brackets in a credit, and works out which one closes which.
import unicode
import ./names

pub type Shape = round | square

// `at` is the bracket's position in the credit, in bytes.
pub data Bracket { at: Int, shape: Shape, is_opening: Bool }

// The positions of an opening bracket and of the one that closes it, if any.
pub data Pair { opening: Int, closing: Int? }

pub fn Pair.is_open_at(self, at: Int) -> Bool {
  @opening < at and not (@closing is some(closing) and closing < at)
}

// Returns the brackets in order. They may be typed in any way that matches, such as full-width.
pub fn find_all(credit: Str) -> List<Bracket> {
  var found = List<Bracket>()
  for (at, char) in unicode.char_indices(credit) {
    if names.is_letter_or_digit(char) { continue }  // This only saves reading it.
    match names.reading(char) {
      "(" => found.push(Bracket { at, shape: :round, is_opening: true })
      ")" => found.push(Bracket { at, shape: :round, is_opening: false })
      "[" => found.push(Bracket { at, shape: :square, is_opening: true })
      "]" => found.push(Bracket { at, shape: :square, is_opening: false })
      else => {}
    }
  }

  found
}

// Returns a pair for each opening bracket. A bracket is closed by one of its own shape, and only
// those that are left over pair up across shapes.
pub fn pair_up(take brackets: List<Bracket>) -> List<Pair> {
  var unpaired = brackets
  var pairs = remove_pairs(edit unpaired, [:round])
  pairs += remove_pairs(edit unpaired, [:square])
  pairs += remove_pairs(edit unpaired, [:round, :square])
  for bracket in unpaired {
    if bracket.is_opening { pairs.push(Pair { opening: bracket.at, closing: none }) }
  }

  pairs
}

// Among the brackets of these shapes, pairs each closing one with the last that's still open.
// Returns the pairs, and leaves all the other brackets in order.
fn remove_pairs(edit brackets: List<Bracket>, shapes: [Shape]) -> List<Pair> {
  if brackets.is_empty() { return [] }

  var pairs = List<Pair>(), opened = List<Bracket>(), skipped = List<Bracket>()
  for bracket in brackets {
    if not shapes.has(bracket.shape) {
      skipped.push(bracket)
    } else if bracket.is_opening {
      opened.push(bracket)
    } else if opened.pop() is some(opening) {
      pairs.push(Pair { opening: opening.at, closing: bracket.at })
    } else {
      skipped.push(bracket)
    }
  }

  brackets = (opened + skipped).sorted_by(bracket => bracket.at)
  pairs
}
