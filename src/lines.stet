// Turns a token's offset into a line and a column. Few tokens ever need those, so the token list
// doesn't keep them.

import ./rows { lanes_equal, prefetch_distance, row_size }

// Both count from 1, and the column counts bytes.
pub data Position { line: Int, column: Int }

pub Position is Shown {
  fn text(self) -> Text { "{@line}:{@column}" }
}

data Line { number: Int = 1, start: Int = 0 }

const rows_per_block = 16
const block_size = rows_per_block * row_size

// `breaks` has a bit for each LF in a kilobyte of the source, and `line` holds its first byte.
data Block { line: Line, breaks: [u64; rows_per_block] }

pub type Lines { blocks: List<Block> where it.size > 0 }

pub simd fn Lines.new(source: [u8]) -> Lines {
  var blocks = List<Block>(), line = Line {}
  blocks.reserve_exact(source.size / block_size + 1)
  for start in 0..=source.size by block_size {
    block = Block { line, breaks: breaks_in(source[start..]) }
    blocks.push(block)
    if start + block_size <= source.size { line = block.line_at(start, block_size) }
  }

  Lines { blocks }
}

inline fn breaks_in(text: [u8]) -> [u64; rows_per_block] {
  var breaks = [u64(0); rows_per_block]
  for row in 0..rows_per_block {
    rest = text[row * row_size..]
    if rest.size < row_size {
      var padded = [u8(0); row_size]
      padded[..rest.size].copy_from(rest)
      breaks[row] = lanes_equal(padded, '\n')
      break
    }

    text.prefetch(row * row_size + prefetch_distance)
    breaks[row] = lanes_equal(rows.load(rest, 0), '\n')
  }

  breaks
}

// Returns the line that holds the byte `distance` into a block that begins at `start`.
inline fn Block.line_at(self, start: Size, distance: Size) -> Line {
  var count = 0, last_row = 0, last_breaks: u64 = 0
  for row in 0..rows_per_block {
    width = (distance - row * row_size).clamp(0, row_size)
    breaks = if width == row_size { @breaks[row] } else { @breaks[row] & ((u64(1) << width) - 1) }
    count += breaks.count_ones()
    last_row = if breaks != 0 { row } else { last_row }
    last_breaks = if breaks != 0 { breaks } else { last_breaks }
  }

  if count == 0 { return @line }
  Line {
    number: @line.number + count,
    start: start + last_row * row_size + last_breaks.bit_width(),
  }
}

pub fn Lines.position(self, offset: Size) -> Position {
  // An offset past the source's end is on its last line.
  number = min(offset / block_size, @blocks.size - 1)
  line = @blocks[number].line_at(number * block_size, offset - number * block_size)
  Position { line: line.number, column: offset - line.start + 1 }
}
