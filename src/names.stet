// Decides when two spellings are the same artist, album or title.
import text_search
import unicode

// Two names match if they have the same key. It ignores case, accents, spacing, invisible
// characters and the style of quotes and dashes, which all vary with who typed the name. A blank
// name's key is empty.
pub fn key(name: Str) -> Text {
  var visible = ""
  for char in name.chars {
    if not unicode.is_default_ignorable(char) { visible.push_char(char) }
  }

  folded = text_search.fold(unicode.nfkc(unicode.fold_full(unicode.nfkd(visible))))
  unicode.words(folded).join(" ")
}

test "differences in typing don't make another name" {
  (typed, plain) = each(
    ("QUEEN", "queen"),
    ("  Pink \t Floyd\u{a0}", "pink floyd"),
    ("Beyonc\u{e9}", "beyonce"),
    ("Beyonce\u{301}", "beyonce"),
    ("Guns N’ Roses", "guns n' roses"),
    ("Jay–Z", "jay-z"),
    ("ＡＢＢＡ", "abba"),
    ("Radio\u{200b}head", "radiohead"),
    ("КИНО", "кино"),
    (" \u{200b}\u{a0}", ""),
  )

  expect key(typed) == plain
}

test "words and punctuation still count" {
  expect key("The Beatles") != key("Beatles")
  expect key("Queen") != key("Queen & David Bowie")
  expect key("+") != key("÷")
  expect key("!!!") == "!!!"
}
