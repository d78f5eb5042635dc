// Decides when two spellings are the same artist, album or title.
import text_search
import unicode

// Two names match if they have the same key. It ignores case, accents, spacing, invisible
// characters and the style of quotes and dashes, which all vary with who typed the name. Only a
// blank name's key is empty.
pub fn key(name: Str) -> Text {
  var visible = ""
  for char in name.chars {
    if not unicode.is_default_ignorable(char) { visible.push_char(plain_form(char)) }
  }

  folded = text_search.fold(unicode.nfkc(unicode.fold_full(unicode.nfkd(visible))))

  // Folding leaves nothing of a name such as "˚", which would then pass for a blank one.
  words = unicode.words(if unicode.trim(folded).is_empty() { visible } else { folded })
  words.join(" ").replace("''", `"`)
}

// The quotes and dashes that `text_search.fold` doesn't know. An accent that's typed by itself is
// an apostrophe, and has to be seen before `nfkd` makes a space of it.
table plain_form(char: Char) -> Char {
  '\u{60}' or '\u{b4}' or '\u{ff40}' => '\''  // accents
  '\u{384}' or '\u{1ffd}'            => '\''
  '\u{201a}' or '\u{201b}'           => '\''  // low and reversed quotes
  '\u{201f}'                         => '"'
  '\u{2039}' or '\u{203a}'           => '\''  // angle quotes
  '«' or '»'                         => '"'
  '「'..='』'                        => '"'  // Chinese and Japanese quotes
  '\u{301d}'..='\u{301f}'            => '"'
  '\u{ff62}' or '\u{ff63}'           => '"'
  '\u{2e3a}' or '\u{2e3b}'           => '-'  // long dashes
  '\u{2015}'                         => '-'
  '\u{5be}'                          => '-'  // the Hebrew hyphen
  else                               => char
}
