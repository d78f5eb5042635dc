// Why a block of zero bytes is a problem, wherever it is in a log.
part of logs

// Its line can't be split into cells, so it's neither blank, nor the header, nor an entry.
proof fn zero_blocks_are_rejected(log: Log, header: [Text], contents: [u8], top: Int) {
  spec lines = sheets.lines_of(contents)

  require 0 <= top < lines.size, split_cells(lines[top]) returns _
  require every at in 0..top { sheets.is_blank(lines[at]) }
  require log.accounts_for(header, lines, top + 1, lines.size)

  claim log.rejects_zero_blocks(contents)

  sheets.zero_block_is_on_a_line(contents)
}
