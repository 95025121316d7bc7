// Turns a token's offset into a line and a column. Few tokens ever need those, so the token list
// doesn't keep them.

// Both count from 1, and the column counts bytes.
pub data Position { line: Int, column: Int }

pub Position is Shown {
  fn text(self) -> Text { "{@line}:{@column}" }
}

// `breaks` has the offset of each LF in the source.
pub type Lines { breaks: List<Int> }

pub fn Lines.new(source: [u8]) -> Lines { Lines { breaks: source.find_all_bytes("\n") } }

pub fn Lines.position(self, offset: Size) -> Position {
  breaks_before = @breaks.partition_point(at => at < offset)
  line_start = if breaks_before == 0 { 0 } else { @breaks[breaks_before - 1] + 1 }
  Position { line: breaks_before + 1, column: offset - line_start + 1 }
}
