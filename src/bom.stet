// Finds the byte order mark, which some editors put at the start of a UTF-8 file.

import ./rows { lanes_equal, row_size }
import ./rules { is_bom_at }

pub const size = 3

pub inline fn is_at(source: [u8], at: Size) -> Bool {
  require at <= source.size
  claim result == is_bom_at(source, at)

  source[at..] is [0xef, 0xbb, 0xbf, ..]
}

// Bit k is set if a byte order mark begins at `at + k`.
pub inline fn mask(source: [u8], at: Size) -> u64 {
  require at + row_size + 2 <= source.size
  claim every k in 0..row_size { has_bit(result, k) == is_bom_at(source, at + k) }

  // Most rows have no EF, and are done after one comparison.
  firsts = lanes_equal(rows.load(source, at), 0xef)
  if firsts == 0 { return 0 }

  firsts
    & lanes_equal(rows.load(source, at + 1), 0xbb)
    & lanes_equal(rows.load(source, at + 2), 0xbf)
}
