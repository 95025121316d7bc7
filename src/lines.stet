// Turns a token's offset into a line and a column. Few tokens ever need those, so the token list
// doesn't keep them.

import ./rows { lanes_equal, prefetch_distance, row_size }

// Both count from 1, and the column counts bytes.
pub data Position { line: Int, column: Int }

pub Position is Shown {
  fn text(self) -> Text { "{@line}:{@column}" }
}

data Line { number: Int = 1, start: Int = 0 }

const rows_per_block = 16
const block_size = rows_per_block * row_size

// `breaks` has a bit for each LF in a kilobyte of the source, and `line` holds its first byte.
data Block { line: Line, breaks: [u64; rows_per_block] }

pub type Lines { blocks: List<Block> where it.size > 0, pub readonly source: ProofOnly<List<u8>> }
  claim @blocks.size == @source.size / block_size + 1
  claim every number, block in @blocks { block.is_at(@source, number * block_size) }

// The line of an offset is one more than the number of LFs before it.
pub spec fn line_number(source: [u8], offset: Int) -> Int {
  decreases max(offset, 0)
  claim 1 <= result <= max(offset, 0) + 1

  if offset <= 0 {
    1
  } else {
    line_number(source, offset - 1) + Int(is_break(source, offset - 1))
  }
}

// Its line starts just after the last of those.
pub spec fn line_start(source: [u8], offset: Int) -> Int {
  decreases max(offset, 0)
  claim 0 <= result <= max(offset, 0)

  if offset <= 0 { return 0 }
  if is_break(source, offset - 1) { offset } else { line_start(source, offset - 1) }
}

spec fn is_break(source: [u8], at: Int) -> Bool { 0 <= at < source.size and source[at] == '\n' }

spec fn Line.holds(self, source: [u8], offset: Int) -> Bool {
  @number == line_number(source, offset) and @start == line_start(source, offset)
}

spec fn are_breaks_at(breaks: u64, source: [u8], at: Int) -> Bool {
  every k in 0..row_size { has_bit(breaks, k) == is_break(source, at + k) }
}

spec fn Block.is_at(self, source: [u8], start: Int) -> Bool {
  @line.holds(source, start) and every row in 0..rows_per_block {
    are_breaks_at(@breaks[row], source, start + row * row_size)
  }
}

pub simd fn Lines.new(source: [u8]) -> Lines {
  claim never panics
  claim result.source == source

  var blocks = List<Block>(), line = Line {}
  blocks.reserve_exact(source.size / block_size + 1)
  for number in 0..source.size / block_size + 1 {
    invariant number * block_size > source.size or line.holds(source, number * block_size)

    start = number * block_size
    block = Block { line, breaks: breaks_in(source[start..]) }
    blocks.push(block)
    if start + block_size <= source.size {
      line = block.line_at(start, block_size, proof_only(source))
    }
  }

  Lines { blocks, source: proof_only(source) }
}

inline fn breaks_in(text: [u8]) -> [u64; rows_per_block] {
  claim every row in 0..rows_per_block { are_breaks_at(result[row], text, row * row_size) }

  var breaks = [u64(0); rows_per_block]
  for row in 0..rows_per_block {
    rest = text[row * row_size..]
    if rest.size < row_size {
      var padded = [u8(0); row_size]
      padded[..rest.size].copy_from(rest)
      breaks[row] = lanes_equal(padded, '\n')
      break
    }

    text.prefetch(row * row_size + prefetch_distance)
    breaks[row] = lanes_equal(rows.load(rest, 0), '\n')
  }

  breaks
}

// Returns the line that holds the byte `distance` into a block that begins at `start`.
inline fn Block.line_at(self, start: Size, distance: Size, source: ProofOnly<List<u8>>) -> Line {
  proved require @is_at(source, start)
  claim never panics
  claim result.holds(source, start + min(distance, block_size))

  var count = 0, last_row = 0, last_breaks: u64 = 0
  for row in 0..rows_per_block {
    spec at = start + min(distance, row * row_size)

    invariant 0 <= count <= row * row_size and 0 <= last_row < rows_per_block
    invariant line_number(source, at) == @line.number + count
    invariant line_start(source, at)
      == if count == 0 {
        @line.start
      } else {
        start + last_row * row_size + last_breaks.bit_width()
      }

    width = (distance - row * row_size).clamp(0, row_size)
    breaks = first_lanes(@breaks[row], width)
    proof row_moves_line(breaks, width, source, start + min(distance, row * row_size))
    count += breaks.count_ones()
    last_row = if breaks != 0 { row } else { last_row }
    last_breaks = if breaks != 0 { breaks } else { last_breaks }
  }

  if count == 0 { return @line }
  Line {
    number: @line.number + count,
    start: start + last_row * row_size + last_breaks.bit_width(),
  }
}

inline fn first_lanes(mask: u64, width: Int) -> u64 {
  require 0 <= width <= row_size
  claim every k in 0..row_size { has_bit(result, k) == (k < width and has_bit(mask, k)) }

  if width == row_size { mask } else { mask & ((u64(1) << width) - 1) }
}

pub fn Lines.position(self, offset: Size) -> Position {
  claim never panics
  claim result.line == line_number(@source, offset)
  claim result.column == offset - line_start(@source, offset) + 1

  // An offset past the source's end is on its last line.
  number = min(offset / block_size, @blocks.size - 1)
  line = @blocks[number].line_at(number * block_size, offset - number * block_size, @source)
  proof stays_on_line(@source, min(offset, (number + 1) * block_size), offset)
  Position { line: line.number, column: offset - line.start + 1 }
}

proof fn stays_on_line(source: [u8], from: Int, to: Int) {
  require 0 <= from <= to, every at in from..to { not is_break(source, at) }
  claim line_number(source, to) == line_number(source, from)
  claim line_start(source, to) == line_start(source, from)

  if from < to { stays_on_line(source, from, to - 1) }
}

proof fn row_moves_line(breaks: u64, width: Int, source: [u8], at: Int) {
  require 0 <= at, 0 <= width <= row_size
  require every k in 0..row_size {
    has_bit(breaks, k) == (k < width and is_break(source, at + k))
  }

  claim line_number(source, at + width) == line_number(source, at) + breaks.count_ones()
  claim line_start(source, at + width)
    == if breaks == 0 { line_start(source, at) } else { at + breaks.bit_width() }
  claim (breaks == 0) == (breaks.count_ones() == 0)

  prove every k in 0..row_size + 1 {
    line_number(source, at + min(k, width)) == line_number(source, at) + count_ones(breaks, k)
  }

  highest_bit(breaks)

  stays_on_line(source, at + breaks.bit_width(), at + width)
}

proof fn highest_bit(mask: u64) {
  claim mask == 0 or has_bit(mask, mask.bit_width() - 1)
  claim every k in 0..row_size { k < mask.bit_width() or not has_bit(mask, k) }
}
