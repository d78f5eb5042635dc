// Returns the text of each pair, from the left. One that's never closed runs to the credit's end.
fn pairs_in(credit: Str) -> List<Text> {
  pair_up(find_all(credit))
    .sorted_by(pair => pair.opening)
    .map(
      pair => copy credit[pair.opening..if pair.closing is some(at) { at + 1 } else { credit.size }]
    )
}

test "a full-width bracket has the shape of the plain one" {
  expect find_all("é（a］") == [
    Bracket { at: 2, shape: :round, is_opening: true },
    Bracket { at: 6, shape: :square, is_opening: false },
  ]
}

test "a bracket is closed by one of its own shape, and by the other only if none is left" {
  expect pairs_in("(a (b) c) d)") == ["(a (b) c)", "(b)"]
  expect pairs_in("[a) b] c") == ["[a) b]"]
  expect pairs_in("(a] (b) c") == ["(a]", "(b)"]
  expect pairs_in(") (a [b] c") == ["(a [b] c", "[b]"]
}
