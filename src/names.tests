test "differences in typing don't make another name" {
  (typed, plain) = each(
    ("QUEEN", "queen"),
    ("  Pink \t Floyd\u{a0}", "pink floyd"),
    ("Beyonc\u{e9}", "beyonce"),
    ("Beyonce\u{301}", "beyonce"),
    ("Guns N’ Roses", "guns n' roses"),
    ("Blue Monday 12''", `blue monday 12"`),
    ("Jay–Z", "jay-z"),
    ("ＡＢＢＡ", "abba"),
    ("Radio\u{200b}head", "radiohead"),
    ("КИНО", "кино"),
    (" \u{200b}\u{a0}", ""),
  )

  expect key(typed) == plain
}

test "words and punctuation still count" {
  expect key("The Beatles") != key("Beatles")
  expect key("Queen") != key("Queen & David Bowie")
  expect key("+") != key("÷")
  expect key("!!!") == "!!!"
}

test "every style of apostrophe is the same" {
  mark = each(
    "`\u{b4}\u{2bb}\u{2bc}‘’\u{201a}\u{201b}\u{2032}\u{2039}\u{203a}\u{ff07}\u{ff40}".char_list()
  )
  expect key("Guns N{mark} Roses") == "guns n' roses"
  expect key("Don{mark}t") == "don't"
}

test "every style of double quote is the same" {
  mark = each(
    "«»“”„\u{201f}\u{2033}「」『』\u{301d}\u{301e}\u{301f}\u{ff02}\u{ff62}\u{ff63}".char_list()
  )
  expect key("{mark}Heroes{mark}") == `"heroes"`
}

test "every style of dash is the same" {
  mark = each(
    "\u{5be}\u{2010}\u{2011}\u{2012}–—\u{2015}\u{2212}\u{2e3a}\u{2e3b}\u{fe58}\u{fe63}\u{ff0d}".char_list()
  )
  expect key("Jay{mark}Z") == "jay-z"
}
