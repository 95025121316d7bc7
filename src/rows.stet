// A row is a vector of 64 bytes, and a mask has a bit for each of its lanes.

import masks
import cpu/simd512
import ./scan { follows }

pub const row_size = 64

// How far ahead a loop over rows asks for the source's bytes.
pub const prefetch_distance = 2048

pub type Row = [u8; row_size]

pub const lane_numbers = numbered_row()

fn numbered_row() -> Row {
  var row = [u8(0); row_size]
  for k in 0..row_size { row[k] = u8(k) }
  row
}

pub inline fn load(bytes: [u8], at: Size) -> Row {
  require at + row_size <= bytes.size
  claim every k in 0..row_size { result[k] == bytes[at + k] }

  var row = [u8(0); row_size]
  for k in 0..row_size { row[k] = bytes[at + k] }
  row
}

// Reads the table at the low six bits of each index.
pub inline fn look_up(table: Row, indexes: Row) -> Row {
  claim every k in 0..row_size { result[k] == table[indexes[k] & 63] }

  var row = [u8(0); row_size]
  for k in 0..row_size { row[k] = table[indexes[k] & 63] }
  row
}

pub inline fn lanes_equal(row: Row, value: u8) -> u64 {
  claim every k in 0..row_size { has_bit(result, k) == (row[k] == value) }

  masks.bitmask_x64(k => row[k] == value)
}

// Returns each run of bits in `members` that directly follows a bit of `firsts`. Adding a run's
// lowest bit to it carries through the whole run.
pub inline fn runs_after(firsts: u64, members: u64, edit carry: u64) -> u64 {
  proved require carry <= 1
  claim every k in 0..row_size {
    has_bit(result, k)
      == (has_bit(members, k) and (follows(firsts, old carry, k) or follows(result, old carry, k)))
  }

  claim carry == Int(has_bit(firsts, 63) or has_bit(result, 63))

  seconds = ((firsts <<% 1) | carry) & members
  runs = (members & ~(seconds +% members)) | seconds
  carry = (firsts | runs) >> 63
  runs
}

pub inline fn lanes_after(mask: u64, edit carry: u64) -> u64 {
  proved require carry <= 1
  claim every k in 0..row_size { has_bit(result, k) == follows(mask, old carry, k) }
  claim carry == Int(has_bit(mask, 63))

  (mask <<% 1) | replace(edit carry, mask >> 63)
}

// Returns the numbers of the mask's lanes, in order. The rest of the row means nothing.
pub inline fn list_lanes(mask: u64) -> Row {
  claim every k in 0..row_size {
    if has_bit(mask, k) {
      count_ones(mask, k) < count_ones(mask, row_size) and result[count_ones(mask, k)] == k
    }
  } by {
    one_more_lane(mask, k)
    ones_never_fall(mask)
  }

  claim every width in 0..=row_size {
    every n in 0..count_ones(mask, width) { result[n] < width }
  }

  claim every n in 0..count_ones(mask, row_size) {
    has_bit(mask, result[n]) and every earlier in 0..n { result[earlier] < result[n] }
  }

  listed = simd512.compress_u8x64(lane_numbers, mask)
  prove every k in 0..row_size {
    if has_bit(mask, k) { listed[count_ones(mask, k)] == k }
  }

  prove every width in 0..=row_size { lists_lanes(listed, mask, width) }

  listed
}

spec fn lists_lanes(listed: Row, mask: u64, width: Int) -> Bool {
  require 0 <= width <= row_size

  every n in 0..count_ones(mask, width) {
    listed[n] < width
      and has_bit(mask, listed[n])
      and every earlier in 0..n { listed[earlier] < listed[n] }
  }
}

pub proof fn one_more_lane(mask: u64, lane: Int) {
  require 0 <= lane < row_size
  claim count_ones(mask, lane + 1) == count_ones(mask, lane) + Int(has_bit(mask, lane))
}

pub proof fn ones_never_fall(mask: u64) {
  claim every width in 0..=row_size {
    every less in 0..=width { count_ones(mask, less) <= count_ones(mask, width) }
  }
}

pub proof fn first_lane_comes_first(mask: u64) {
  claim mask.count_ones() == count_ones(mask, row_size)
  claim if has_bit(mask, 0) {
    every width in 1..=row_size { count_ones(mask, width) > 0 }
  }
}

pub proof fn ones_up_to(mask: u64, lane: Int) {
  require 0 <= lane < row_size
  claim mask.count_ones() - (mask >> lane >> 1).count_ones() == count_ones(mask, lane + 1)

  ones_after(mask, lane, row_size)
}

proof fn ones_after(mask: u64, lane: Int, width: Int) {
  require 0 <= lane < row_size, 0 <= width <= row_size
  claim count_ones(mask >> lane >> 1, width) + count_ones(mask, lane + 1)
    == count_ones(mask, min(lane + 1 + width, row_size))

  if width > 0 {
    ones_after(mask, lane, width - 1)
    prove has_bit(mask >> lane >> 1, width - 1) == has_bit(mask, lane + width)
  }
}
