// A row is a vector of 64 bytes, and a mask has a bit for each of its lanes.

import masks

pub const row_size = 64

// How far ahead a loop over rows asks for the source's bytes.
pub const prefetch_distance = 2048

pub type Row = [u8; row_size]

pub const lane_numbers = numbered_row()

fn numbered_row() -> Row {
  var row = [u8(0); row_size]
  for k in 0..row_size { row[k] = u8(k) }
  row
}

pub inline fn load(bytes: [u8], at: Size) -> Row {
  require at + row_size <= bytes.size
  claim every k in 0..row_size { result[k] == bytes[at + k] }

  var row = [u8(0); row_size]
  for k in 0..row_size { row[k] = bytes[at + k] }
  row
}

// Reads the table at the low six bits of each index.
pub inline fn look_up(table: Row, indexes: Row) -> Row {
  claim every k in 0..row_size { result[k] == table[indexes[k] & 63] }

  var row = [u8(0); row_size]
  for k in 0..row_size { row[k] = table[indexes[k] & 63] }
  row
}

pub inline fn lanes_equal(row: Row, value: u8) -> u64 { masks.bitmask_x64(k => row[k] == value) }
