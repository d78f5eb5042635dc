// Why the report's lines can be found in its text.
part of report

proof fn lines_read_back(lines: [[u8]]) {
  require lines.size > 0, every line in lines { not line.has('\n') }
  claim lines.join("\n").parts('\n') == lines
  claim (lines.join("\n") + "\n").parts('\n') == lines + [""]

  if lines.size > 1 { lines_read_back(lines[..lines.size - 1]) }
}
