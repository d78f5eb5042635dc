import ./helpers { Piece, names_csv_of }
import ./name_list

fn artists_in(credit: Str, rows: [Text] = []) -> List<Text> {
  list = name_list.parse(names_csv_of(rows.map(row => row[..])))
  artists_of(Frozen.of(Name(credit)), list.artists).map(artist => artist.written)
}

test "a credit splits at the first word whose guest has rows" {
  rows: List<Text> = ["artist,C,One", "artist,B ft C,Two", "artist,A ft B,Duo", "album,Y ft Z,Hits"]
  expect artists_in("A ft B ft C", rows) == ["A", "Two"]
  expect artists_in("X (ft The B FT Ć) ft Y", rows) == ["X", "Two", "Y"]
  expect artists_in("A ft B ft X", rows) == ["Duo", "X"]
  expect artists_in("Little Feat ft C", rows) == ["Little Feat", "One"]
  expect artists_in("X ft Y ft Z", rows) == ["X", "Y", "Z"]
  expect artists_in("The ft B ft C", rows) == ["The ft B", "One"]
}

test "a guest that has rows keeps its own brackets, whatever their shape" {
  rows: List<Text> = ["artist,Sunn O))),Sunn", "artist,:(,Frown"]
  credit = each(
    "Boris (feat. Sunn O))) feat. Merzbow)",
    "Boris (feat. Sunn O)))) feat. Merzbow",
    "Boris (feat. Sunn O)))] feat. Merzbow",
  )

  expect artists_in(credit, rows) == ["Boris", "Sunn", "Merzbow"]
  expect artists_in("Boris (feat. Merzbow] feat. Sunn O)))", rows) == ["Boris", "Merzbow", "Sunn"]
  expect artists_in("Boris (feat. :()", rows) == ["Boris", "Frown"]

  // Part of a guest doesn't.
  expect artists_in("A (feat. Sunn O))) & B)", rows) == ["A", "Sunn O)) & B)"]
}

test "an invisible character may come between two of the words" {
  expect artists_in("Little Feat \u{200b}ft. Rihanna") == ["Little Feat", "Rihanna"]
}

test "an ignored character anywhere in a credit changes no artist" (pieces: List<Piece>) {
  ignored = each("\u{200b}", "\u{0}", "\u{301}")
  plain = "a" + pieces.map(piece => piece.plain).join("")
  padded = plain.chars.map(char => "{char}{ignored}").join("")
  expect artists_in(padded).map(artist => names.key(artist))
    == artists_in(plain).map(artist => names.key(artist))
}

// The tests below put credits together from names whose artists they know.

// Each of these stays whole by itself, with no rows.
table Unlisted | written: Str {
  drake        | "Drake"
  little_feat  | "Little Feat"
  feat_the     | "Little Feat, The"
  the_the      | "The The"
  the_ft       | "The Ft. Worth Symphony"
  the_round_ft | "THÉ (Ft. Knox) Five"
  dashes       | "-M-"
  duo          | "Simon and Garfunkel"
  round        | "Nirvana (UK)"
  square       | "[spunge]"
}

table Word  | written: Str {
  feat      | "feat."
  ft        | "FT"
  featuring | "Featuring"
}

// A listed name has any number of the words in it, each with or without other text before it.
// As a guest, it ends with any brackets of its own, paired or not.
type Act = unlisted(Unlisted) | listed(InnerWords, OwnMarks)
type InnerWords = List<(Bool, Word)> where it.size <= 3
type OwnMarks = List<Mark> where it.size <= 3

table Mark     | written: Str {
  open_round   | "("
  close_round  | ")"
  open_square  | "［"
  close_square | "]"
}

table Brackets | opening: Str | closing: Str {
  bare         | ""           | ""
  round        | "("          | ")"
  square       | "[ "         | " ]"
  wide_round   | "（"         | "）"
  wide_square  | "［"         | "］"
}

data Guest {
  act: Act,
  word: Word,
  has_comma: Bool,
  brackets: Brackets,
  touches: Bool,         // there's no space before its opening bracket
  holds_the_rest: Bool,  // the later guests are inside its brackets too
}

type Guests = List<Guest> where it.size <= 5

// A listed name has its place in the credit, so that no other row takes in part of it.
fn Act.written(self, place: Int) -> Text {
  match self {
    :unlisted(name) => name.written
    :listed(words, marks) => {
      parts = words.map(((has_text, word)) => "{if has_text { "10 " } else { "" }}{word.written} ")
      own = if place == 0 { "" } else { marks.map(mark => mark.written).join("") }
      "{parts.join("")}Plant {place}{own}"
    }
  }
}

fn credit_of(lead: Act, guests: [Guest]) -> Text {
  var credit = lead.written(0), ending = ""
  for at, guest in guests {
    if guest.has_comma { credit += "," }
    if guest.brackets is :bare or not guest.touches { credit += " " }
    credit += "{guest.brackets.opening}{guest.word.written} {guest.act.written(at + 1)}"
    if guest.holds_the_rest {
      ending = guest.brackets.closing + ending
    } else {
      credit += guest.brackets.closing
    }
  }

  credit + ending
}

test "the lead and each guest count as they do by themselves" (lead: Act, guests: Guests) {
  acts = [lead] + guests.map(guest => guest.act)
  var rows = List<Text>(), expected = List<Text>()
  for place, act in acts {
    if act is :listed(_, _) { rows.push("artist,{act.written(place)},Band {place}") }
    expected.push(if act is :listed(_, _) { "Band {place}" } else { act.written(place) })
  }

  for place, act in acts {
    expect artists_in(act.written(place), rows) == [expected[place]]
  }

  first_spellings = expected.group_by(name => names.key(name)).map((_, spellings) => spellings[0])
  expect artists_in(credit_of(lead, guests), rows) == first_spellings
}

// A name's own brackets: a pair of either shape, or one that only closes, as in "Sunn O)))".
type OwnBracket = round_pair | square_pair | stray
type BracketedNames = List<List<OwnBracket>> where 1 <= it.size <= 4

test "guests keep their own brackets inside those of the other shape" (drawn: BracketedNames) {
  (opening, closing, stray) = each(("[", "]", ")"), ("(", ")", "]"), ("［", "］", "）"))
  var guests = List<Text>()
  for place, own in drawn {
    marks = own.first_items(6).map(bracket => match bracket {
      :round_pair => "(UK)"
      :square_pair => " [US]"
      :stray => stray
    })

    guests.push("Sunn {place}{marks.join("")}")
  }

  together = "Boris {opening}feat. {guests.join(" ft ")}{closing}"
  apart = "Boris" + guests.map(guest => "{opening}feat. {guest}{closing}").join("")
  for credit in [together, apart] {
    expect artists_in(credit) == ["Boris"] + guests
    expect artists_in("{credit} feat. Drake") == ["Boris"] + guests + ["Drake"]
  }
}
