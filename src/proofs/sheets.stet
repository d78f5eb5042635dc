// Why a file's block of zero bytes is found by looking at one line at a time.
part of sheets

pub proof fn zero_block_is_on_a_line(contents: [u8]) {
  claim if has_zero_block(contents) {
    any line in lines_of(contents) { has_zero_block(line) }
  }

  claim every line in lines_of(contents) {
    if has_zero_block(line) { not (split_cells(line) returns _) }
  }

  prove every at in 0..contents.size {
    if is_zero_block_at(contents, at) {
      any line in lines_of(contents) { has_zero_block(line) }
    }
  } by {
    if contents.starts_with("\u{feff}") {
      zero_block_is_in_a_part(contents[3..], at - 3)
    } else {
      zero_block_is_in_a_part(contents, at)
    }
  }
}

// The block has no line end in it, so it's wholly before the first one or wholly after it.
proof fn zero_block_is_in_a_part(bytes: [u8], at: Int) {
  require is_zero_block_at(bytes, at)
  claim any line in bytes.parts('\n') { has_zero_block(line) }

  end = bytes.find_or_end('\n')
  if end < at { zero_block_is_in_a_part(bytes[end + 1..], at - end - 1) }
}
