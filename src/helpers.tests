import ./logs { Log }

pub const header = "show,artist,album,title,start\n"

pub fn csv_of(rows: [Str]) -> Text { header + rows.join("\n") + "\n" }

pub fn log_of(rows: [Str]) -> Log { logs.parse("log.csv", csv_of(rows)) }

pub fn names_csv_of(rows: [Str]) -> Text { "kind,name,counts as\n" + rows.join("\n") + "\n" }

pub fn zeros(count: Size) -> Text { "\u{0}".repeat(count) }
