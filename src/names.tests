test "differences in typing don't make another name" {
  (typed, plain) = each(
    ("QUEEN", "queen"),
    ("  Pink \t Floyd\u{a0}", "pink floyd"),
    ("Beyonc\u{e9}", "beyonce"),
    ("Beyonce\u{301}", "beyonce"),
    ("Guns N’ Roses", "guns n' roses"),
    ("Blue Monday 12''", `blue monday 12"`),
    ("Jay–Z", "jay-z"),
    ("ＡＢＢＡ", "abba"),
    ("Radio\u{200b}head", "radiohead"),
    ("КИНО", "кино"),
    (" \u{200b}\u{a0}", ""),
  )

  expect key(typed) == plain
}

test "the padding that a file's tag leaves isn't part of a name" {
  expect key("Queen\u{0}\u{0}") == "queen"
  expect key("\u{0}") == ""
}

test "a name's words and punctuation count" {
  expect key("Cage the Elephant") != key("Cage Elephant")
  expect key("Queen") != key("Queen & David Bowie")
  expect key("+") != key("÷")
  expect key("!!!") == "!!!"
}

const spacings: List<Text> = ["", " ", " \t\u{a0}"]

test "& is the word and, with any spacing, in any name" (before: Text, after: Text) {
  for left in spacings {
    for right in spacings {
      expect key("{before}{left}&{right}{after}") == key("{before} And {after}")
    }
  }
}

// As in "...And Justice for All" and "Rock-and-Roll".
test "and is a word beside any mark, but not beside a letter or a digit" {
  char = each(chars_from('!', '~') + "…“–éя愛".char_list())
  is_in_word = char is 'a'..='z' | 'A'..='Z' | '0'..='9' | 'é' | 'я' | '愛'
  expect (key("a {char}and b") == key("a {char}& b")) == not is_in_word
  expect (key("a and{char} b") == key("a &{char} b")) == not is_in_word
}

test "only & stands for the word and" {
  other = each("+", "'n'", "n", "an", "andand", "and and", "&&", "")
  expect key("Dan {other} Shay") != key("Dan & Shay")
}

test "any name is the same with one The before it, after it or both" (middle: Text) {
  for name in ["a{middle}z", "Them {middle} Blithe", "& {middle} &"] {
    for opening in ["", "The ", " THE\u{a0} "] {
      expect key("{opening}{name}") == key(name)
      for left in spacings {
        for right in spacings { expect key("{opening}{name}{left},{right}the") == key(name) }
      }
    }
  }
}

test "a The that neither opens nor closes a name is part of it, and so is a second" (middle: Text) {
  name = "a{middle}z"
  others: List<Text> = [
    "The The {name}",
    "The{name}",
    "The, {name}",
    "{name}, The, The",
    "{name} The",
    "{name}, Them",
  ]

  expect others.filter(other => key(other) == key(name)) == []
  expect key("{name} the {name}") != key("{name} {name}")
}

test "The stays if nothing would be left" {
  expect key(each("The", "The The", "The, The", "The The , The")) == "the"
  expect key(", The") == ", the"
}

test "in the middle of a key, every The counts" {
  expect inner_key(" The Beatles,  THE ") == "the beatles, the"
  expect inner_key(each("", " \u{200b}")) == ""
}

test "an ending is ignored exactly when it leaves a name's key as it was" (other: Text) {
  for ending in [other, "{other}, The", ",{other}the", ", The{other}", "{other}The"] {
    expect is_ignored_ending(ending) == (key("Queen {ending}") == "queen")
  }
}

test "every style of apostrophe is the same" {
  mark = each(
    "`\u{b4}\u{384}\u{1ffd}\u{2bb}\u{2bc}‘’\u{201a}\u{201b}\u{2032}\u{2039}\u{203a}\u{ff07}\u{ff40}".char_list()
  )
  expect key("Guns N{mark} Roses") == "guns n' roses"
  expect key("Don{mark}t") == "don't"
}

test "what's typed for an apostrophe in other scripts is an apostrophe" {
  mark = each(
    "\u{2b9}\u{2bd}\u{2be}\u{2bf}\u{2ca}\u{2cb}\u{55a}\u{5f3}\u{1fbd}\u{1fbf}\u{1ffe}\u{275b}\u{275c}\u{a78b}\u{a78c}".char_list()
  )
  expect key("Don{mark}t") == "don't"
}

test "every style of double quote is the same" {
  mark = each(
    "\u{2ba}\u{2ee}\u{5f4}\u{275d}\u{275e}«»“”„\u{201f}\u{2033}「」『』\u{301d}\u{301e}\u{301f}\u{ff02}\u{ff62}\u{ff63}".char_list()
  )
  expect key("{mark}Heroes{mark}") == `"heroes"`
}

test "every style of dash is the same" {
  mark = each(
    "~\u{2d7}\u{2043}\u{5be}\u{2010}\u{2011}\u{2012}–—\u{2015}\u{2212}\u{2e3a}\u{2e3b}\u{fe58}\u{fe63}\u{ff0d}".char_list()
  )
  expect key("Jay{mark}Z") == "jay-z"
}

test "a name is the same with the marks of another keyboard" {
  (one, other) = each(
    ("ג\u{5f3}ירפות", "ג'ירפות"),
    ("תנ\u{5f4}ך", "תנ\"ך"),
    ("LOVE\u{301c}Destiny\u{301c}", "LOVE\u{ff5e}Destiny\u{ff5e}"),
    ("''Truckin'''", `"Truckin'"`),
  )

  expect key(one) == key(other)
}

// Each pair is as close as two real words get: one letter, vowel sign, tone or voicing mark apart.
test "different names stay different, in any script" {
  (one, other) = each(
    ("Blink-182", "Blink-183"),
    ("Part I", "Part II"),
    ("Кино", "Кипо"),
    ("Бой", "Бои"),
    ("Άννα", "Άλλα"),
    ("فيروز", "نيروز"),
    ("حب", "جب"),
    ("שיר", "שור"),
    ("कल", "काल"),
    ("दिल", "दल"),
    ("ज़रा", "जरा"),
    ("গান", "গুন"),
    ("பல்", "பால்"),
    ("ป่า", "ป้า"),
    ("ปา", "ปู"),
    ("バンド", "ハンド"),
    ("パン", "バン"),
    ("ビル", "ビール"),
    ("周杰倫", "周華健"),
    ("한", "하"),
    ("ሰላም", "ሰለም"),
    ("თამარ", "თამაზ"),
    ("Արամ", "Արան"),
    ("💙", "💜"),
    ("ABBA", "\u{410}\u{412}\u{412}\u{410}"),
  )

  expect key(one) != key(other)
  expect key("The {one} Band") != key("The {other} Band")
}

test "differences in typing don't make another name, in any script" {
  (one, other) = each(
    ("ΟΔΥΣΣΕΑΣ", "Οδυσσέας"),
    ("Ёлка", "елка"),
    ("Бой", "Бои\u{306}"),
    ("مُحَمَّد", "محمد"),
    ("שָׁלוֹם", "שלום"),
    ("パン", "ハ\u{309a}ン"),
    ("パン", "ﾊﾟﾝ"),
    ("한", "\u{1112}\u{1161}\u{11ab}"),
    ("IŞIK", "Işık"),
    ("Straße", "STRASSE"),
  )

  expect key(one) == key(other)
}

// README.md gives this as a known limit.
test "a letter that looks like another with an accent is taken for it" {
  (one, other) = each(("Må", "Ma"), ("Mà", "Má"), ("Її", "Іі"), ("Ґрати", "Грати"), ("آمل", "أمل"))
  expect key(one) == key(other)
}

fn chars_from(first: Char, last: Char) -> List<Char> {
  var chars = List<Char>()
  for code in Int(first)..=Int(last) {
    if Char.of(u32(code)) is some(char) { chars.push(char) }
  }

  chars
}

fn chars_that_are(property: Str) -> List<Char> {
  ranges = unicode.property_ranges(property) else panic("not a property")
  ranges.chunks(2).list().flat_map(range => chars_from(Char(u32(range[0])), Char(u32(range[1]))))
}

test "all that Unicode calls a dash is one" {
  expect chars_that_are("Dash").filter(mark => key("a{mark}b") != "a-b") == []
}

test "all that Unicode calls a quote is one" {
  expect chars_that_are("Quotation_Mark").filter(mark => key("a{mark}b") is not "a'b" | `a"b`) == []
}

// An accent that's typed by itself is left out, since its other form is a space under an accent.
test "a character matches its wide, narrow and other forms" {
  differing = chars_from('!', '\u{1ffff}').filter(char => {
    other = unicode.nfkd("{char}")
    not other.starts_with(" ") and key("a{char}b") != key("a{other}b")
  })

  expect differing == []
}

test "two apostrophes are a double quote, whatever is beside them" (choices: List<u8>) {
  name = choices.map(choice => ["'", "\"", "a", " "][Int(choice) % 4]).join("")
  expect key(name) == key(name.replace("\"", "''"))
}

test "no two letters or signs of a script have one key" {
  (first, last) = each(
    ('!', '@'),
    ('a', 'z'),
    ('α', 'ρ'),
    ('σ', 'ω'),
    ('а', 'я'),
    ('ա', 'ֆ'),
    ('א', 'ת'),
    ('\u{627}', '\u{63a}'),  // Arabic
    ('\u{641}', '\u{648}'),
    ('\u{900}', '\u{97f}'),  // Devanagari
    ('\u{980}', '\u{9ff}'),  // Bengali
    ('\u{b80}', '\u{bff}'),  // Tamil
    ('\u{e01}', '\u{e5b}'),  // Thai
    ('ა', 'ჰ'),
    ('\u{1200}', '\u{137f}'),  // Ethiopic
    ('\u{3041}', '\u{30ff}'),  // kana
    ('\u{4e00}', '\u{9fff}'),  // Han
    ('\u{ac00}', '\u{d7a3}'),  // Hangul
  )

  // A sign is given a letter to sit on.
  chars = chars_from(first, last)
  sharing =
    chars.group_by(char => key("{first}{char}{first}")).values().filter(same => same.size > 1)
  expect sharing == []
}

// A blank album isn't checked, so a name that vanished would hide its breaches.
test "a name with anything visible in it is never blank" {
  visible = (chars_from('!', '~') + chars_from('\u{a1}', '\u{1ffff}')).filter(
    char => not char.is_space() and not unicode.is_default_ignorable(char)
  )
  expect visible.filter(char => key("{char}").is_empty()) == []
  expect key(" ˚ ") == "˚"
}

test "no invisible character changes a name, or makes one" {
  invisible = (chars_that_are("Control") + chars_that_are("Default_Ignorable_Code_Point")).filter(
    char => not char.is_space()
  )
  expect invisible.filter(char => key("{char}Bj{char}o{char}\u{308}rk {char}") != "bjork") == []
  expect invisible.filter(char => key("{char}") != "") == []
}
