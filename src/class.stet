// Character classes as an author declares them, and the small tables that vector code reads them
// by.

import masks

data Range { low: u8, high: u8 }

// A set of byte values.
pub type Class { ranges: List<Range> }

pub fn Class.has(self, byte: u8) -> Bool { @ranges.any(range => range.low <= byte <= range.high) }

// The bytes from `low` to `high`, with both included.
pub fn Class.range(low: u8, high: u8) -> Class {
  require low <= high
  claim every byte: u8 { result.has(byte) == (low <= byte <= high) }

  Class { ranges: [Range { low, high }] }
}

// Each of the given bytes. A character outside ASCII is several bytes, and adds them all.
pub fn Class.of(bytes: [u8]) -> Class {
  claim every byte: u8 { result.has(byte) == bytes.has(byte) }

  Class { ranges: bytes.map(byte => Range { low: byte, high: byte }) }
}

// The bytes that pass a test.
pub fn Class.matching(is_member: fn(u8) -> Bool) -> Class {
  Class.of(List.filled_by(256, value => u8(value)).filter(is_member))
}

// The bytes that are in either class.
pub fn Class.plus(take self, other: Class) -> Class {
  claim every byte: u8 {
    result.has(byte) == ((old self).has(byte) or other.has(byte))
  }

  Class { ranges: @ranges + other.ranges }
}

pub fn Class.empty() -> Class { Class { ranges: [] } }
pub fn Class.letters() -> Class { Class.range('a', 'z').plus(Class.range('A', 'Z')) }
pub fn Class.digits() -> Class { Class.range('0', '9') }

// Every byte of every UTF-8 character outside ASCII.
pub fn Class.non_ascii() -> Class { Class.range(0x80, 0xff) }

// A class as a grid of 16 by 16 bits. A byte's low four bits choose an entry, and its high four
// choose a half and a bit. Each half has 16 bytes, so that one shuffle reads it for a whole vector.
pub type ClassTable { ascii: [u8; 16], non_ascii: [u8; 16] }

const bit_for_high_nibble: [u8; 16] = [1, 2, 4, 8, 16, 32, 64, 128, 1, 2, 4, 8, 16, 32, 64, 128]

pub spec fn ClassTable.is_for(self, class: Class) -> Bool {
  every byte: u8 { @has(byte) == class.has(byte) }
}

pub fn ClassTable.new(class: Class) -> ClassTable {
  claim result.is_for(class)

  var table = ClassTable { ascii: [0; 16], non_ascii: [0; 16] }
  for value in 0..256 {
    invariant every byte: u8 { table.has(byte) == (byte < value and class.has(byte)) }

    if class.has(u8(value)) { table.add(u8(value)) }
  }

  table
}

fn ClassTable.add(edit self, added: u8) {
  claim every byte: u8 { @has(byte) == (byte == added or (old self).has(byte)) }

  bit = bit_for_high_nibble[added >> 4]
  if added < 0x80 { @ascii[added & 15] |= bit } else { @non_ascii[added & 15] |= bit }
}

pub inline fn ClassTable.has(self, byte: u8) -> Bool {
  entry = if byte < 0x80 { @ascii[byte & 15] } else { @non_ascii[byte & 15] }
  (entry & bit_for_high_nibble[byte >> 4]) != 0
}

// Classifies 64 bytes at once. Bit k is set if the byte at `at + k` is in the class.
pub inline fn ClassTable.mask(self, source: [u8], at: Size) -> u64 {
  require at + 64 <= source.size
  claim every k in 0..64 { has_bit(result, k) == @has(source[at + k]) }

  masks.bitmask_x64(k => @has(source[at + k]))
}

// Returns where the run of the class's bytes that begins at `from` ends.
pub inline fn ClassTable.skip(self, source: [u8], from: Size) -> Size {
  require from <= source.size

  @search(source, from, wanted: false)
}

// Returns where the next byte of the class is, or the source's size if there is none.
pub inline fn ClassTable.find(self, source: [u8], from: Size) -> Size {
  require from <= source.size

  @search(source, from, wanted: true)
}

inline fn ClassTable.search(self, source: [u8], from: Size, wanted: Bool) -> Size {
  require from <= source.size
  claim from <= result <= source.size
  claim every i in from..result { @has(source[i]) != wanted }
  claim result == source.size or @has(source[result]) == wanted

  var at = from
  while at + 64 <= source.size {
    members = @mask(source, at)
    found = if wanted { members } else { ~members }
    if found != 0 { return at + masks.first_set_bit(found) }
    at += 64
  }

  while at < source.size and @has(source[at]) != wanted { at += 1 }
  at
}
