// Decides when two spellings are the same artist, album or title.
import text_search
import unicode

pub data Name { written: Text, key: Text }

pub spec fn Name.is_from(self, cell: Text?) -> Bool { cell == @written and @key == key(@written) }

pub fn Name.new(written: Str) -> Name { Name { written, key: key(written) } }

pub spec fn has_key(all_names: [Frozen<Name>], wanted: Text) -> Bool {
  any name in all_names { name.key == wanted }
}

// None is blank, and no two match.
pub spec fn are_distinct(all_names: [Frozen<Name>]) -> Bool {
  all_names.all_distinct(name => name.key) and every name in all_names { name.key.size > 0 }
}

// Keeps the first spelling of each name.
pub fn distinct(all_names: [Frozen<Name>]) -> List<Frozen<Name>> {
  claim result.all_distinct(name => name.key)
  claim every name in result { all_names.has(name) }
  claim every name in all_names { has_key(result, name.key) }
  claim result.first() == all_names.first()

  var seen = Set<Text>(), kept = List<Frozen<Name>>()
  for name in all_names {
    invariant every wanted: Text { seen.has(wanted) == has_key(kept, wanted) }

    if seen.add(name.key) { kept.push(name) }
  }

  kept
}

// Two names match if they have the same key. It ignores case, accents, spacing, invisible
// characters, the style of quotes and dashes, "&" for "and", and an opening or closing "The", which
// all vary with who typed the name. Only a blank name's key is empty.
pub fn key(name: Str) -> Text {
  var visible = ""
  for char in name.chars {
    if not is_invisible(char) { visible.push_char(accent_as_quote(char)) }
  }

  var plain = ""
  for char in unicode.nfkd(visible).chars { plain.push_char(plain_form(char)) }
  folded = text_search.fold(unicode.nfkc(unicode.fold_full(plain)))

  // Folding leaves nothing of a name such as "˚", which would then pass for a blank one.
  var spelled = if unicode.trim(folded).is_empty() { visible } else { folded }
  if spelled.has('&') or spelled.contains("and") { spelled = with_ampersands(spelled) }
  spaced = unicode.words(spelled).join(" ")

  // Quotes are taken apart first, so that a run of them pairs up in only one way.
  without_the(spaced).replace(`"`, "''").replace("''", `"`)
}

// One spelling for all the names that have this key. It's the key itself, unless that would lose
// another "the".
pub fn plain_spelling(name_key: Str) -> Text {
  spellings: List<Text> = [name_key, "the {name_key}", "{name_key}, the", "the {name_key}, the"]
  spellings.first_where(spelling => key(spelling) == name_key) else name_key
}

// What some words become in the middle of a key, where no "The" is ignored. It's worked out by
// putting them between two names.
pub fn inner_key(words: Str) -> Text {
  padded = key("x {words} x")
  padded[1..padded.size - 1].trim()
}

// What a character becomes in the middle of a key. It's empty for one that's ignored.
pub fn reading(char: Char) -> Text {
  if char is ' '..='_' | 'a'..='}' { return "{char.lower_ascii()}" }

  padded = key("0{char}0")
  padded[1..padded.size - 1]
}

// Writes each "&" and each word "and" as " & ". A mark ends that word too, as in "...and justice".
fn with_ampersands(name: Str) -> Text {
  var spelled = "", rest = name
  while not rest.is_empty() {
    (word, after_word) = unicode.split_prefix_where(rest, char => is_letter_or_digit(char))
    (gap, after_gap) = unicode.split_prefix_where(after_word, char => not is_letter_or_digit(char))
    spelled.add(if word == "and" { "&" } else { word })
    spelled.add(gap)
    rest = after_gap
  }

  spelled.replace("&", " & ")
}

pub fn is_letter_or_digit(char: Char) -> Bool { unicode.is_letter(char) or unicode.is_digit(char) }

// Whether matching would ignore all of this text if it came after a name.
pub fn is_ignored_ending(text: Str) -> Bool {
  // A key is slow to make, and a guest's name nearly always begins with a letter or a digit.
  if text.trim_start().get(0) is some('0'..='9' | 'A'..='Z' | 'a'..='z') { return false }
  inner_key(text) is "" | ",the" | ", the"
}

// Drops one closing ", the" and then one opening "the", unless nothing would be left. The name is
// in lower case, with single spaces between its words and none around them.
fn without_the(name: Str) -> Str {
  (before, after) = name.cut_last(',')
  has_closing_the = after is some("the" | " the") and not before.is_empty()
  rest = if has_closing_the { before.trim_end() } else { name }
  rest.trim_prefix("the ")
}

// A tab is a control character too, but it parts two words.
fn is_invisible(char: Char) -> Bool {
  unicode.is_default_ignorable(char) or (unicode.category(char) is :control and not char.is_space())
}

// An accent that's typed by itself is an apostrophe, and has to be seen before `nfkd` makes a space
// of it.
table accent_as_quote(char: Char) -> Char {
  '\u{b4}' or '\u{384}' or '\u{1ffd}'    => '\''
  '\u{1fbd}' or '\u{1fbf}' or '\u{1ffe}' => '\''  // Greek breathings
  else                                   => char
}

// The quotes and dashes that `nfkd` leaves and `text_search.fold` doesn't know.
fn plain_form(char: Char) -> Char {
  match char {
    '\u{60}' | '\u{2ca}' | '\u{2cb}' => '\''   // accents
    '\u{2b9}' | '\u{2bd}'..='\u{2bf}' => '\''  // letters that look like quotes
    '\u{a78b}' | '\u{a78c}' => '\''
    '\u{2ba}' | '\u{2ee}' => '"'
    '\u{55a}' | '\u{5f3}' => '\''  // Armenian and Hebrew quotes
    '\u{5f4}' => '"'
    '\u{201a}' | '\u{201b}' => '\''  // low and reversed quotes
    '\u{201f}' | '\u{2e42}' => '"'
    '\u{2039}' | '\u{203a}' => '\''  // angle quotes
    '«' | '»' => '"'
    '\u{275b}' | '\u{275c}' => '\''  // ornamental quotes
    '\u{275d}' | '\u{275e}' => '"'
    '「'..='』' | '\u{301d}'..='\u{301f}' => '"'  // Chinese and Japanese quotes
    '~' | '\u{2053}' => '-'                       // tildes, which are typed for the wave dash
    '\u{2d7}' | '\u{2043}' => '-'                 // hyphens that Unicode doesn't call dashes
    else => if unicode.category(char) is :dash_punctuation { '-' } else { char }
  }
}
