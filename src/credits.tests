import ./helpers { names_csv_of }
import ./name_list

fn sides_of(credit: Str) -> List<Text> {
  (host, guest) = split(Name(credit), Aliases.empty()) else return [credit]
  [host.written, guest.written]
}

fn artists_in(credit: Str, rows: [Text] = []) -> List<Text> {
  list = name_list.parse(names_csv_of(rows.map(row => row[..])))
  artists_of(Frozen.of(Name(credit)), list.artists).map(artist => artist.written)
}

test "a credit splits at each of the words, in any case, and in brackets or not" {
  word = each("feat", "feat.", "Ft", "FT.", "Featuring")
  (opening, closing) = each(("", ""), ("(", ")"), ("[ ", " ]"))
  expect sides_of("Drake {opening}{word} Rihanna{closing}") == ["Drake", "Rihanna"]
}

test "with no rows, a credit splits at the last word that has a name on both sides" {
  (credit, host, guest) = each(
    ("Little Feat (ft. Bonnie Raitt)", "Little Feat", "Bonnie Raitt"),
    ("Bonnie Raitt (feat. Little Feat)", "Bonnie Raitt", "Little Feat"),
    ("A featuring B feat. Little Feat", "A featuring B", "Little Feat"),
    ("Ft. Worth Symphony ft. B", "Ft. Worth Symphony", "B"),
    ("Drake feat. FT Island", "Drake feat.", "Island"),
    ("Drake(feat.Rihanna)", "Drake", "Rihanna"),
    ("!!! feat. ?", "!!!", "?"),
    ("The The feat. The The", "The The", "The The"),
  )

  expect sides_of(credit) == [host, guest]
}

test "a credit splits at the first word whose guest has rows" {
  rows: List<Text> = ["artist,C,One", "artist,B ft C,Two", "artist,A ft B,Duo", "album,Y ft Z,Hits"]
  expect artists_in("A ft B ft C", rows) == ["A", "Two"]
  expect artists_in("X (ft The B FT Ć) ft Y", rows) == ["X", "Two", "Y"]
  expect artists_in("A ft B ft X", rows) == ["Duo", "X"]
  expect artists_in("Little Feat ft C", rows) == ["Little Feat", "One"]
  expect artists_in("X ft Y ft Z", rows) == ["X", "Y", "Z"]
  expect artists_in("The ft B ft C", rows) == ["The ft B", "One"]
}

test "a guest's opening The isn't a side, but any other The is part of one" {
  (credit, host, guest) = each(
    ("A feat. The Ft. B", "A", "The Ft. B"),
    ("A (feat.) The Ft. B", "A", "The Ft. B"),
    ("A feat. (The Ft. B)", "A", "(The Ft. B)"),
    ("A feat. The The ft. B", "A feat. The The", "B"),
    ("A (feat. The) ft. B", "A (feat. The)", "B"),
    ("Little Feat, The ft. B", "Little Feat, The", "B"),
    ("Ft. The ft. B", "Ft. The", "B"),
  )

  expect sides_of(credit) == [host, guest]
}

test "a credit with no joining word between two names stays whole" {
  credit = each(
    "",
    "Little Feat",
    "Drake feat.",
    "Drake (feat. )",
    "Drake feat. \u{200b}",
    "Lowell George (Little Feat)",
    "Ft. Worth Symphony",
    "(feat. Rihanna)",
    "The Ft. Worth Symphony",
    "Little Feat, The",
    "Taylor Swift Band",
    "A Feather Boa",
    "A 50ft Wave",
    "Drake & 21 Savage",
    "Crosby, Stills and Nash",
  )

  expect split(Name(credit), Aliases.empty()) is none
}

test "only the brackets around the word are dropped" {
  (credit, host, guest) = each(
    ("A (UK) feat. B [US]", "A (UK)", "B [US]"),
    ("A (feat. B (UK))", "A", "B (UK)"),
    ("A (feat. B) [feat. C]", "A (feat. B)", "C"),
    ("A (feat. B feat. C)", "A feat. B", "C"),
    ("A(feat. B feat. C)", "A feat. B", "C"),
    ("A (Remix feat. B)", "A Remix", "B"),
    ("The(UK) feat. B", "The(UK)", "B"),
    ("A (feat. B) & C", "A", "B & C"),
    ("A (feat. B", "A", "B"),
    ("Sunn O))) feat. Sunn O)))", "Sunn O)))", "Sunn O)))"),
    ("A (feat. Sunn O))))", "A", "Sunn O)))"),
    ("A [feat. Sunn O))) feat. B]", "A feat. Sunn O)))", "B"),
    ("A [feat. :(]", "A", ":("),
    ("A [feat. B)", "A", "B"),
    ("A (feat. B] (feat. C)", "A (feat. B]", "C"),
    ("A (feat. B (UK)]", "A", "B (UK)"),
    ("A (UK] feat. B", "A (UK]", "B"),
  )

  expect sides_of(credit) == [host, guest]
}

test "a guest that has rows keeps its own brackets, whatever their shape" {
  rows: List<Text> = ["artist,Sunn O))),Sunn", "artist,:(,Frown"]
  credit = each(
    "Boris (feat. Sunn O))) feat. Merzbow)",
    "Boris (feat. Sunn O)))) feat. Merzbow",
    "Boris (feat. Sunn O)))] feat. Merzbow",
  )

  expect artists_in(credit, rows) == ["Boris", "Sunn", "Merzbow"]
  expect artists_in("Boris (feat. Merzbow] feat. Sunn O)))", rows) == ["Boris", "Merzbow", "Sunn"]
  expect artists_in("Boris (feat. :()", rows) == ["Boris", "Frown"]

  // Part of a guest doesn't.
  expect artists_in("A (feat. Sunn O))) & B)", rows) == ["A", "Sunn O)) & B)"]
}

test "one comma, or one dash after a space, is dropped from the first side" {
  mark = each(",", " ,", "，", ",\u{200b}", " -", " –", "\u{a0}—", " ~", "\t-")
  guest = each(" feat. Rihanna", "ft Rihanna", " (feat. Rihanna)")
  expect sides_of("Beyonce\u{301}{mark}{guest}") == ["Beyonce\u{301}", "Rihanna"]
}

test "the space before a dash is any that matching sees" {
  credit = each("A & - feat. B", "A & \u{0}- feat. B", "A &- feat. B")
  expect sides_of(credit).map(side => names.key(side)) == ["a &", "b"]
}

test "a side keeps any mark but a joining comma or dash, and one that's all it has" {
  (credit, host, guest) = each(
    ("-M- feat. Sting", "-M-", "Sting"),
    ("-M- - feat. Sting", "-M-", "Sting"),
    ("-M-, feat. -M-", "-M-", "-M-"),
    ("A,, feat. B,", "A,", "B,"),
    ("A, - feat. B -", "A,", "B -"),
    ("A -, feat. - B", "A -", "- B"),
    ("A - - feat. B", "A -", "B"),
    ("A -- feat. B", "A --", "B"),
    ("A; feat. B", "A;", "B"),
    ("A & feat. B", "A &", "B"),
    ("Little Feat & Friends", "Little", "& Friends"),
    ("Little Feat, feat. B", "Little Feat", "B"),
    ("Beatles, The, feat. B", "Beatles, The", "B"),
    ("The The - feat. B", "The The", "B"),
    (", feat. B", ",", "B"),
    ("( - feat. B)", "-", "B"),
  )

  expect sides_of(credit) == [host, guest]
}

test "the word and its marks may be typed in any way that matches" {
  credit = each("Drake（ＦＥＡＴ．Rihanna）", "Drake Fe\u{301}\u{200b}at\u{0}. Rihanna")
  expect sides_of(credit) == ["Drake", "Rihanna"]
}

test "an invisible character may come between two of the words" {
  expect artists_in("Little Feat \u{200b}ft. Rihanna") == ["Little Feat", "Rihanna"]
}

test "dropping a bracket doesn't make a second The count" {
  credit = each("(The A ft B, The)", "The (The A ft B, The), The")
  expect sides_of(credit).map(side => names.key(side)) == ["a", "b"]
}

test "a The that a bracket touches is a name, however the credit is spelled" {
  credit = each("The The(feat. B)", "The The［ feat. B］", "The(feat. B), The", "The(feat. B)")
  expect sides_of(credit).map(side => names.key(side)) == ["the", "b"]
}

// Each pair is two ways to type one thing.
table Piece    | plain: Str  | fancy: Str {
  name         | "a"         | "Á"
  word         | " b "       | "\u{a0} B\t"
  the          | " the "     | " THE "
  feat         | " feat"     | " Fe\u{301}\u{200b}at"
  ft           | " ft"       | " ＦＴ"
  featuring    | "featuring" | "FEATURING\u{0}"
  stop         | "."         | "\u{200b}．"
  comma        | ","         | "，"
  dash         | "-"         | "\u{200b}–"
  quote        | "'"         | "\u{2bc}"
  ampersand    | "&"         | " and "
  open_round   | "("         | "（"
  close_round  | ")"         | "）"
  open_square  | "["         | "［"
  close_square | "]"         | "］"
  space        | " "         | "\u{3000}"
}

test "credits that match have sides that match" (pieces: List<Piece>, has_the: (Bool, Bool)) {
  plain = pieces.map(piece => piece.plain).join("")
  fancy = (if has_the.0 { "The " } else { "" })
    + pieces.map(piece => piece.fancy).join("")
    + (if has_the.1 { ", The" } else { "" })
  if names.key(plain) != names.key(fancy) { return }

  expect sides_of(plain).map(side => names.key(side))
    == sides_of(fancy).map(side => names.key(side))
}

test "an ignored character anywhere in a credit changes no artist" (pieces: List<Piece>) {
  ignored = each("\u{200b}", "\u{0}", "\u{301}")
  plain = "a" + pieces.map(piece => piece.plain).join("")
  padded = plain.chars.map(char => "{char}{ignored}").join("")
  expect artists_in(padded).map(artist => names.key(artist))
    == artists_in(plain).map(artist => names.key(artist))
}

test "any two names can be joined and split again" (host: Text, guest: Text) {
  plain = [host, guest].map(name => "a{name.replace("(", "").replace("[", "")}z")
  if split(Name("x {plain[1]}"), Aliases.empty()) is not none { return }

  expect sides_of("{plain[0]} feat. {plain[1]}") == plain
}

// The tests below put credits together from names whose artists they know.

// Each of these stays whole by itself, with no rows.
table Unlisted | written: Str {
  drake        | "Drake"
  little_feat  | "Little Feat"
  feat_the     | "Little Feat, The"
  the_the      | "The The"
  the_ft       | "The Ft. Worth Symphony"
  the_round_ft | "THÉ (Ft. Knox) Five"
  dashes       | "-M-"
  duo          | "Simon and Garfunkel"
  round        | "Nirvana (UK)"
  square       | "[spunge]"
}

table Word  | written: Str {
  feat      | "feat."
  ft        | "FT"
  featuring | "Featuring"
}

// A listed name has any number of the words in it, each with or without other text before it.
// As a guest, it ends with any brackets of its own, paired or not.
type Act = unlisted(Unlisted) | listed(InnerWords, OwnMarks)
type InnerWords = List<(Bool, Word)> where it.size <= 3
type OwnMarks = List<Mark> where it.size <= 3

table Mark     | written: Str {
  open_round   | "("
  close_round  | ")"
  open_square  | "［"
  close_square | "]"
}

table Brackets | opening: Str | closing: Str {
  bare         | ""           | ""
  round        | "("          | ")"
  square       | "[ "         | " ]"
  wide_round   | "（"         | "）"
  wide_square  | "［"         | "］"
}

data Guest {
  act: Act,
  word: Word,
  has_comma: Bool,
  brackets: Brackets,
  touches: Bool,         // there's no space before its opening bracket
  holds_the_rest: Bool,  // the later guests are inside its brackets too
}

type Guests = List<Guest> where it.size <= 5

// A listed name has its place in the credit, so that no other row takes in part of it.
fn Act.written(self, place: Int) -> Text {
  match self {
    :unlisted(name) => name.written
    :listed(words, marks) => {
      parts = words.map(((has_text, word)) => "{if has_text { "10 " } else { "" }}{word.written} ")
      own = if place == 0 { "" } else { marks.map(mark => mark.written).join("") }
      "{parts.join("")}Plant {place}{own}"
    }
  }
}

fn credit_of(lead: Act, guests: [Guest]) -> Text {
  var credit = lead.written(0), ending = ""
  for at, guest in guests {
    if guest.has_comma { credit += "," }
    if guest.brackets is :bare or not guest.touches { credit += " " }
    credit += "{guest.brackets.opening}{guest.word.written} {guest.act.written(at + 1)}"
    if guest.holds_the_rest {
      ending = guest.brackets.closing + ending
    } else {
      credit += guest.brackets.closing
    }
  }

  credit + ending
}

test "the lead and each guest count as they do by themselves" (lead: Act, guests: Guests) {
  acts = [lead] + guests.map(guest => guest.act)
  var rows = List<Text>(), expected = List<Text>()
  for place, act in acts {
    if act is :listed(_, _) { rows.push("artist,{act.written(place)},Band {place}") }
    expected.push(if act is :listed(_, _) { "Band {place}" } else { act.written(place) })
  }

  for place, act in acts {
    expect artists_in(act.written(place), rows) == [expected[place]]
  }

  first_spellings = expected.group_by(name => names.key(name)).map((_, spellings) => spellings[0])
  expect artists_in(credit_of(lead, guests), rows) == first_spellings
}

// A name's own brackets: a pair of either shape, or one that only closes, as in "Sunn O)))".
type OwnBracket = round_pair | square_pair | stray
type BracketedNames = List<List<OwnBracket>> where 1 <= it.size <= 4

test "guests keep their own brackets inside those of the other shape" (drawn: BracketedNames) {
  (opening, closing, stray) = each(("[", "]", ")"), ("(", ")", "]"), ("［", "］", "）"))
  var guests = List<Text>()
  for place, own in drawn {
    marks = own.first_items(6).map(bracket => match bracket {
      :round_pair => "(UK)"
      :square_pair => " [US]"
      :stray => stray
    })

    guests.push("Sunn {place}{marks.join("")}")
  }

  together = "Boris {opening}feat. {guests.join(" ft ")}{closing}"
  apart = "Boris" + guests.map(guest => "{opening}feat. {guest}{closing}").join("")
  for credit in [together, apart] {
    expect artists_in(credit) == ["Boris"] + guests
    expect artists_in("{credit} feat. Drake") == ["Boris"] + guests + ["Drake"]
  }
}
