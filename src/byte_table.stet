// Looks up all that a language says about each of 64 bytes, at once.

import masks
import cpu/simd512
import ./language { Language }
import ./rows { Row, row_size }
import ./token { Code, no_code }

pub table Role  | bit: u8 {
  space         | 1
  name_start    | 2
  name_rest     | 4
  number_start  | 8
  number_rest   | 16
  number_joiner | 32
  exponent_mark | 64
  sign          | 128
}

pub fn has_role(language: Language, byte: u8, role: Role) -> Bool {
  match role {
    :space => language.spaces.has(byte)
    :name_start => language.name_start.has(byte)
    :name_rest => language.name_rest.has(byte)
    :number_start => language.number_start.has(byte)
    :number_rest => language.number_rest.has(byte)
    :number_joiner => language.number_joiners.has(byte)
    :exponent_mark => language.exponent_marks.has(byte)
    :sign => byte is '+' | '-'
  }
}

// Bytes with the same roles and code make a group. Finding the group takes a table of 256 entries,
// but then its roles and its code take one shuffle each.
pub type ByteTable {
  groups: [Row; 4],
  roles: Row,
  codes: Row,
  // Most languages have all the bytes outside ASCII in one group, which halves the work.
  splits_non_ascii: Bool = false,
}

// `codes` has the code of a token that begins with each byte. Returns none if there are more groups
// than a row holds, which takes some 50 operators of one byte.
pub fn ByteTable.of(language: Language, codes: [Code; 256]) -> ByteTable? {
  tested claim if result is some(table) {
    every byte: u8 {
      table.classify([byte; row_size]).codes == [codes[byte]; row_size] and every role: Role {
        table.classify([byte; row_size]).lanes(role)
          == if has_role(language, byte, role) { u64.max_value() } else { 0 }
      }
    }
  }

  var table = ByteTable.empty(), seen = List<(u8, Code)>()
  for byte, code in codes {
    var roles: u8 = 0
    for role in Role.all {
      if has_role(language, u8(byte), role) { roles |= role.bit }
    }

    group = seen.find((roles, code)) else seen.size
    if group >= row_size { return none }

    seen.push_unique((roles, code))
    table.groups[byte / row_size][byte % row_size] = u8(group)
    table.roles[group] = roles
    table.codes[group] = code
    if byte >= 0x80 and group != table.groups[2][0] { table.splits_non_ascii = true }
  }

  table
}

// No byte has a role or a code.
pub fn ByteTable.empty() -> ByteTable {
  ByteTable { groups: [[0; row_size]; 4], roles: [0; row_size], codes: [no_code; row_size] }
}

pub data Classified { roles: Row, codes: Row }

pub inline fn ByteTable.classify(self, bytes: Row) -> Classified {
  ascii = simd512.permute2_u8x64(@groups[0], @groups[1], bytes)
  non_ascii = if @splits_non_ascii {
    simd512.permute2_u8x64(@groups[2], @groups[3], bytes)
  } else {
    @groups[2]
  }

  var groups = [u8(0); row_size]
  for k in 0..row_size {
    groups[k] = if bytes[k] < 0x80 { ascii[k] } else { non_ascii[k] }
  }

  Classified { roles: rows.look_up(@roles, groups), codes: rows.look_up(@codes, groups) }
}

pub inline fn Classified.lanes(self, role: Role) -> u64 {
  masks.bitmask_x64(k => (@roles[k] & role.bit) != 0)
}
