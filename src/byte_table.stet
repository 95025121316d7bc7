// Looks up all that a language says about each of 64 bytes, at once.

import masks
import cpu/simd512
import ./language { Language }
import ./rows { Row, row_size }
import ./token { Code, no_code }

pub table Role  | bit: u8 {
  space         | 1
  name_start    | 2
  name_rest     | 4
  number_start  | 8
  number_rest   | 16
  number_joiner | 32
  exponent_mark | 64
  sign          | 128
}

pub fn has_role(language: Language, byte: u8, role: Role) -> Bool {
  match role {
    :space => language.spaces.has(byte)
    :name_start => language.name_start.has(byte)
    :name_rest => language.name_rest.has(byte)
    :number_start => language.number_start.has(byte)
    :number_rest => language.number_rest.has(byte)
    :number_joiner => language.number_joiners.has(byte)
    :exponent_mark => language.exponent_marks.has(byte)
    :sign => byte is '+' | '-'
  }
}

// Bytes with the same roles and code make a group. Finding the group takes a table of 256 entries,
// but then its roles and its code take one shuffle each.
pub type ByteTable {
  groups: [u8; 256],
  roles: Row,
  codes: Row,
  // Most languages have all the bytes outside ASCII in one group, which halves the work.
  splits_non_ascii: Bool = false,
}
  claim @splits_non_ascii or every byte in 0x80..256 { @groups[byte] == @groups[0x80] }

pub spec fn ByteTable.code_for(self, byte: u8) -> Code { @codes[@groups[byte] & 63] }
pub spec fn ByteTable.roles_for(self, byte: u8) -> u8 { @roles[@groups[byte] & 63] }

pub spec fn ByteTable.has_roles_of(self, language: Language) -> Bool {
  every byte: u8 {
    every role: Role {
      ((@roles_for(byte) & role.bit) != 0) == has_role(language, byte, role)
    }
  }
}

// `codes` has the code of a token that begins with each byte. Returns none if there are more groups
// than a row holds, which takes some 50 operators of one byte.
pub fn ByteTable.of(language: Language, codes: [Code; 256]) -> ByteTable? {
  claim if result is some(table) { table.has_roles_of(language) }
  claim if result is some(table) {
    every byte in 0..256 {
      table.code_for(u8(byte)) == codes[byte]
        and table.roles_for(u8(byte)) == roles_of(language, u8(byte))
    }
  }

  var groups = [u8(0); 256], table = ByteTable.empty(), count: Size = 0
  for byte, code in codes {
    invariant count <= row_size
    invariant every done in 0..byte {
      groups[done] < count
        and table.codes[groups[done]] == codes[done]
        and table.roles[groups[done]] == roles_of(language, u8(done))
    }

    roles = roles_of(language, u8(byte))
    var group: Size = 0
    while group < count and (table.roles[group], table.codes[group]) != (roles, code) { group += 1 }

    if group == row_size { return none }
    if group == count {
      table.roles[group] = roles
      table.codes[group] = code
      count += 1
    }

    groups[byte] = u8(group)
  }

  ByteTable {
    ..table,
    groups,
    splits_non_ascii: groups[0x80..].any(group => group != groups[0x80]),
  }
}

fn roles_of(language: Language, byte: u8) -> u8 {
  claim every role: Role { ((result & role.bit) != 0) == has_role(language, byte, role) }

  var roles: u8 = 0
  for role in Role.all {
    if has_role(language, byte, role) { roles |= role.bit }
  }

  roles
}

// No byte has a role or a code.
pub fn ByteTable.empty() -> ByteTable {
  ByteTable { groups: [0; 256], roles: [0; row_size], codes: [no_code; row_size] }
}

pub data Classified { roles: Row, codes: Row }

pub inline fn ByteTable.classify(self, bytes: Row) -> Classified {
  claim every k in 0..row_size {
    result.roles[k] == @roles_for(bytes[k]) and result.codes[k] == @code_for(bytes[k])
  }

  ascii = simd512.permute2_u8x64(rows.load(@groups, 0), rows.load(@groups, 64), bytes)
  non_ascii = if @splits_non_ascii {
    simd512.permute2_u8x64(rows.load(@groups, 128), rows.load(@groups, 192), bytes)
  } else {
    rows.load(@groups, 128)
  }

  var groups = [u8(0); row_size]
  for k in 0..row_size {
    groups[k] = if bytes[k] < 0x80 { ascii[k] } else { non_ascii[k] }
  }

  Classified { roles: rows.look_up(@roles, groups), codes: rows.look_up(@codes, groups) }
}

pub inline fn Classified.lanes(self, role: Role) -> u64 {
  claim every k in 0..row_size { has_bit(result, k) == ((@roles[k] & role.bit) != 0) }

  masks.bitmask_x64(k => (@roles[k] & role.bit) != 0)
}
