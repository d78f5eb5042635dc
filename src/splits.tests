import ./helpers { Piece }

fn sides_of(credit: Str) -> List<Text> {
  (host, guest) = split(Name(credit), Aliases.empty()) else return [credit]
  [host.written, guest.written]
}

test "a credit splits at each of the words, in any case, and in brackets or not" {
  word = each("feat", "feat.", "Ft", "FT.", "Featuring")
  (opening, closing) = each(("", ""), ("(", ")"), ("[ ", " ]"))
  expect sides_of("Drake {opening}{word} Rihanna{closing}") == ["Drake", "Rihanna"]
}

test "with no rows, a credit splits at the last word that has a name on both sides" {
  (credit, host, guest) = each(
    ("Little Feat (ft. Bonnie Raitt)", "Little Feat", "Bonnie Raitt"),
    ("Bonnie Raitt (feat. Little Feat)", "Bonnie Raitt", "Little Feat"),
    ("A featuring B feat. Little Feat", "A featuring B", "Little Feat"),
    ("Ft. Worth Symphony ft. B", "Ft. Worth Symphony", "B"),
    ("Drake feat. FT Island", "Drake feat.", "Island"),
    ("Drake(feat.Rihanna)", "Drake", "Rihanna"),
    ("!!! feat. ?", "!!!", "?"),
    ("The The feat. The The", "The The", "The The"),
  )

  expect sides_of(credit) == [host, guest]
}

test "a guest's opening The isn't a side, but any other The is part of one" {
  (credit, host, guest) = each(
    ("A feat. The Ft. B", "A", "The Ft. B"),
    ("A (feat.) The Ft. B", "A", "The Ft. B"),
    ("A feat. (The Ft. B)", "A", "(The Ft. B)"),
    ("A feat. The The ft. B", "A feat. The The", "B"),
    ("A (feat. The) ft. B", "A (feat. The)", "B"),
    ("Little Feat, The ft. B", "Little Feat, The", "B"),
    ("Ft. The ft. B", "Ft. The", "B"),
  )

  expect sides_of(credit) == [host, guest]
}

test "a credit with no joining word between two names stays whole" {
  credit = each(
    "",
    "Little Feat",
    "Drake feat.",
    "Drake (feat. )",
    "Drake feat. \u{200b}",
    "Lowell George (Little Feat)",
    "Ft. Worth Symphony",
    "(feat. Rihanna)",
    "The Ft. Worth Symphony",
    "Little Feat, The",
    "Taylor Swift Band",
    "A Feather Boa",
    "A 50ft Wave",
    "Drake & 21 Savage",
    "Crosby, Stills and Nash",
  )

  expect split(Name(credit), Aliases.empty()) is none
}

test "only the brackets around the word are dropped" {
  (credit, host, guest) = each(
    ("A (UK) feat. B [US]", "A (UK)", "B [US]"),
    ("A (feat. B (UK))", "A", "B (UK)"),
    ("A (feat. B) [feat. C]", "A (feat. B)", "C"),
    ("A (feat. B feat. C)", "A feat. B", "C"),
    ("A(feat. B feat. C)", "A feat. B", "C"),
    ("A (Remix feat. B)", "A Remix", "B"),
    ("The(UK) feat. B", "The(UK)", "B"),
    ("A (feat. B) & C", "A", "B & C"),
    ("A (feat. B", "A", "B"),
    ("Sunn O))) feat. Sunn O)))", "Sunn O)))", "Sunn O)))"),
    ("A (feat. Sunn O))))", "A", "Sunn O)))"),
    ("A [feat. Sunn O))) feat. B]", "A feat. Sunn O)))", "B"),
    ("A [feat. :(]", "A", ":("),
    ("A [feat. B)", "A", "B"),
    ("A (feat. B] (feat. C)", "A (feat. B]", "C"),
    ("A (feat. B (UK)]", "A", "B (UK)"),
    ("A (UK] feat. B", "A (UK]", "B"),
  )

  expect sides_of(credit) == [host, guest]
}

test "one comma, or one dash after a space, is dropped from the first side" {
  mark = each(",", " ,", "，", ",\u{200b}", " -", " –", "\u{a0}—", " ~", "\t-")
  guest = each(" feat. Rihanna", "ft Rihanna", " (feat. Rihanna)")
  expect sides_of("Beyonce\u{301}{mark}{guest}") == ["Beyonce\u{301}", "Rihanna"]
}

test "the space before a dash is any that matching sees" {
  credit = each("A & - feat. B", "A & \u{0}- feat. B", "A &- feat. B")
  expect sides_of(credit).map(side => names.key(side)) == ["a &", "b"]
}

test "a side keeps any mark but a joining comma or dash, and one that's all it has" {
  (credit, host, guest) = each(
    ("-M- feat. Sting", "-M-", "Sting"),
    ("-M- - feat. Sting", "-M-", "Sting"),
    ("-M-, feat. -M-", "-M-", "-M-"),
    ("A,, feat. B,", "A,", "B,"),
    ("A, - feat. B -", "A,", "B -"),
    ("A -, feat. - B", "A -", "- B"),
    ("A - - feat. B", "A -", "B"),
    ("A -- feat. B", "A --", "B"),
    ("A; feat. B", "A;", "B"),
    ("A & feat. B", "A &", "B"),
    ("Little Feat & Friends", "Little", "& Friends"),
    ("Little Feat, feat. B", "Little Feat", "B"),
    ("Beatles, The, feat. B", "Beatles, The", "B"),
    ("The The - feat. B", "The The", "B"),
    (", feat. B", ",", "B"),
    ("( - feat. B)", "-", "B"),
  )

  expect sides_of(credit) == [host, guest]
}

test "the word and its marks may be typed in any way that matches" {
  credit = each("Drake（ＦＥＡＴ．Rihanna）", "Drake Fe\u{301}\u{200b}at\u{0}. Rihanna")
  expect sides_of(credit) == ["Drake", "Rihanna"]
}

test "dropping a bracket doesn't make a second The count" {
  credit = each("(The A ft B, The)", "The (The A ft B, The), The")
  expect sides_of(credit).map(side => names.key(side)) == ["a", "b"]
}

test "a The that a bracket touches is a name, however the credit is spelled" {
  credit = each("The The(feat. B)", "The The［ feat. B］", "The(feat. B), The", "The(feat. B)")
  expect sides_of(credit).map(side => names.key(side)) == ["the", "b"]
}

test "credits that match have sides that match" (pieces: List<Piece>, has_the: (Bool, Bool)) {
  plain = pieces.map(piece => piece.plain).join("")
  fancy = (if has_the.0 { "The " } else { "" })
    + pieces.map(piece => piece.fancy).join("")
    + (if has_the.1 { ", The" } else { "" })
  if names.key(plain) != names.key(fancy) { return }

  expect sides_of(plain).map(side => names.key(side))
    == sides_of(fancy).map(side => names.key(side))
}

test "any two names can be joined and split again" (host: Text, guest: Text) {
  plain = [host, guest].map(name => "a{name.replace("(", "").replace("[", "")}z")
  if split(Name("x {plain[1]}"), Aliases.empty()) is not none { return }

  expect sides_of("{plain[0]} feat. {plain[1]}") == plain
}
