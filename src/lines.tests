expect "{Lines("").position(0)}" == "1:1"
expect "{Lines("a\r\n\né=").position(6)}" == "3:3"

test "each offset has the position that counting gives" (are_breaks: List<Bool>) {
  source: List<u8> = are_breaks.map(is_break => if is_break { '\n' } else { 'a' })
  lines = Lines(source)
  var line = 1, column = 1
  for offset in 0..=source.size {
    expect lines.position(offset) == Position { line, column }
    (line, column) = if source.get(offset) == '\n' { (line + 1, 1) } else { (line, column + 1) }
  }
}

test "lines of any length have the positions that counting gives, even past the end" (
  sizes: [u16; 6],
) {
  var source = sizes.map(size => "a".repeat(size % 3000)).join("\n")
  if each(true, false) {
    source = source.pad_end(source.size.round_up(block_size), '\n')
  }

  lines = Lines(source)
  var line = 1, column = 1
  for offset in 0..source.size + 2 * block_size {
    expect lines.position(offset) == Position { line, column }
    (line, column) = if source.get(offset) == '\n' { (line + 1, 1) } else { (line, column + 1) }
  }
}
