import ./aliases { Aliases }
import ./logs { Log }
import ./names { Name }

pub const header = "show,artist,album,title,start\n"

pub fn csv_of(rows: [Str]) -> Text { header + rows.join("\n") + "\n" }

pub fn log_of(rows: [Str]) -> Log { logs.parse("log.csv", csv_of(rows)) }

pub fn names_csv_of(rows: [Str]) -> Text { "kind,name,counts as\n" + rows.join("\n") + "\n" }

// Returns the names that this one counts as, as they're spelled. One with no rows has none.
pub fn ends_of(rows: Aliases, name: Str) -> List<Text> {
  ends = rows.follow(Name(name)) else return []
  ends.map(end => end.written)
}

pub fn zeros(count: Size) -> Text { "\u{0}".repeat(count) }

// The pieces that credits are drawn from. Each has two spellings that match.
pub table Piece | plain: Str  | fancy: Str {
  name          | "a"         | "Á"
  word          | " b "       | "\u{a0} B\t"
  the           | " the "     | " THE "
  feat          | " feat"     | " Fe\u{301}\u{200b}at"
  ft            | " ft"       | " ＦＴ"
  featuring     | "featuring" | "FEATURING\u{0}"
  stop          | "."         | "\u{200b}．"
  comma         | ","         | "，"
  dash          | "-"         | "\u{200b}–"
  quote         | "'"         | "\u{2bc}"
  ampersand     | "&"         | " and "
  open_round    | "("         | "（"
  close_round   | ")"         | "）"
  open_square   | "["         | "［"
  close_square  | "]"         | "］"
  space         | " "         | "\u{3000}"
}
