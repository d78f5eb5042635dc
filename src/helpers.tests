import ./logs { Log }

pub const header = "show,artist,album,title,start\n"

pub fn csv_of(rows: [Str]) -> Text { header + rows.join("\n") + "\n" }

pub fn log_of(rows: [Str]) -> Log { logs.parse("log.csv", csv_of(rows)) }
