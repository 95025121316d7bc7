expect "{Lines("").position(0)}" == "1:1"
expect "{Lines("a\r\n\né=").position(6)}" == "3:3"

test "each offset has the position that counting gives" (are_breaks: List<Bool>) {
  source: List<u8> = are_breaks.map(is_break => if is_break { '\n' } else { 'a' })
  lines = Lines(source)
  var line = 1, column = 1
  for offset in 0..=source.size {
    expect lines.position(offset) == Position { line, column }
    (line, column) = if source.get(offset) == '\n' { (line + 1, 1) } else { (line, column + 1) }
  }
}
