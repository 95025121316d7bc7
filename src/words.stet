// Finds the names and numbers in 64 bytes at once. A word is either of those.

part proofs/words

import masks
import ./byte_table { Classified, Role, has_role }
import ./rows { Row, lanes_after, row_size, runs_after }
import ./rules { joins_number }
import ./scan { Place, Scan, follows }

// Says whether the byte is in a name, and isn't its first. Here a name may begin anywhere.
pub spec fn is_in_name(scan: Scan, at: Int) -> Bool {
  decreases max(at - scan.from, 0)

  at > scan.from
    and scan.language.name_rest.has(scan.byte(at))
    and (scan.language.name_start.has(scan.byte(at - 1)) or is_in_name(scan, at - 1))
}

// The same for a number, which may begin anywhere but in a name.
pub spec fn is_in_number(scan: Scan, at: Int) -> Bool {
  decreases (max(at - scan.from, 0), 0)

  at > scan.from
    and continues_number(scan, at, is_hex(scan, at - 1))
    and (begins_number(scan, at - 1) or is_in_number(scan, at - 1))
}

// Says whether the byte is an x in a number, or comes after one in the same number.
pub spec fn is_hex(scan: Scan, at: Int) -> Bool {
  decreases (max(at - scan.from, 0), 1)

  is_x = scan.byte(at) is 'x' | 'X'
  if is_in_number(scan, at) {
    at > scan.from and (is_x or is_hex(scan, at - 1))
  } else {
    at >= scan.from and is_x and begins_number(scan, at)
  }
}

pub spec fn begins_number(scan: Scan, at: Int) -> Bool {
  scan.language.number_start.has(scan.byte(at)) and not is_in_name(scan, at)
}

pub spec fn continues_number(scan: Scan, at: Int, is_after_x: Bool) -> Bool {
  scan.language.number_rest.has(scan.byte(at))
    or joins_number(scan.language, scan.source, at, is_after_x)
}

// A number has ended, though a name that began at one of its letters would go on.
pub spec fn is_tangled(scan: Scan, at: Int) -> Bool {
  is_in_name(scan, at) and not is_in_number(scan, at) and is_in_number(scan, at - 1)
}

// Each flag is 1 if the last window's last byte was of that sort.
pub data WordCarry { name: u64 = 0, number: NumberCarry = NumberCarry {} }

// `is_e` means nothing unless `is_hex` is 1.
pub data NumberCarry { is_in: u64 = 0, is_exponent_mark: u64 = 0, is_hex: u64 = 0, is_e: u64 = 0 }

pub spec fn WordCarry.is_at(self, scan: Scan, at: Int) -> Bool {
  last = scan.byte(at - 1)
  @name == Int(at > scan.from and (scan.language.name_start.has(last) or is_in_name(scan, at - 1)))
    and @number.is_at(scan, at)
}

spec fn NumberCarry.is_at(self, scan: Scan, at: Int) -> Bool {
  last = scan.byte(at - 1)
  @is_in == Int(follows_number(scan, at))
    and @is_exponent_mark == Int(at > scan.from and scan.language.exponent_marks.has(last))
    and @is_hex == Int(is_hex(scan, at - 1))
    and @is_e <= 1
    and (@is_hex == 0 or @is_e == Int(last is 'e' | 'E'))
}

spec fn follows_number(scan: Scan, at: Int) -> Bool {
  at > scan.from and (begins_number(scan, at - 1) or is_in_number(scan, at - 1))
}

// `tails` has each byte of a word but its first.
pub data Words { tails: u64, tangled: u64 }

pub inline fn find(
  classified: Classified,
  bytes: Row,
  seconds: Row,
  edit carry: WordCarry,
  place: ProofOnly<Place>,
) -> Words {
  spec scan = place.scan
  proved require scan.from <= place.at and place.has_row(0, bytes) and place.has_row(1, seconds)
  proved require carry.is_at(scan, place.at)
  proved require has_roles(classified, place)
  claim every k in 0..row_size {
    has_bit(result.tails, k) == (is_in_name(scan, place.at + k) or is_in_number(scan, place.at + k))
  }

  claim every k in 0..row_size {
    has_bit(result.tangled, k) or not is_tangled(scan, place.at + k)
  }

  claim carry.is_at(scan, place.at + row_size)

  names = runs_after(
    lanes(classified, :name_start, place),
    lanes(classified, :name_rest, place),
    edit carry.name,
  )

  var was_in_number = carry.number.is_in
  numbers = find_numbers(classified, bytes, seconds, names, edit carry.number, place)
  Words {
    tails: names | numbers,
    tangled: lanes_after(numbers, edit was_in_number) & names & ~numbers,
  }
}

// Returns each byte of a number but its first. `names` has the same of the names.
inline fn find_numbers(
  classified: Classified,
  bytes: Row,
  seconds: Row,
  names: u64,
  edit carry: NumberCarry,
  place: ProofOnly<Place>,
) -> u64 {
  spec scan = place.scan
  proved require scan.from <= place.at and place.has_row(0, bytes) and place.has_row(1, seconds)
  proved require carry.is_at(scan, place.at) and has_roles(classified, place)
  proved require every k in 0..row_size { has_bit(names, k) == is_in_name(scan, place.at + k) }
  claim every k in 0..row_size { has_bit(result, k) == is_in_number(scan, place.at + k) }
  claim carry.is_at(scan, place.at + row_size)

  before_digit = masks.bitmask_x64(k => seconds[k] -% '0' < 10)
  after_exponent_mark =
    lanes_after(lanes(classified, :exponent_mark, place), edit carry.is_exponent_mark)
  plain = lanes(classified, :number_rest, place)
    | (lanes(classified, :number_joiner, place) & before_digit)
  parts = NumberParts {
    firsts: lanes(classified, :number_start, place) & ~names,
    members: plain | (lanes(classified, :sign, place) & after_exponent_mark & before_digit),
    xs: letter_lanes(bytes, 'x'),
  }

  prove every k in 0..row_size {
    place.at + k == scan.from
      or has_bit(parts.members, k) == continues_number(scan, place.at + k, false)
  }

  prove parts.are_for(place)
  runs = parts.runs(carry.is_in)

  // Most windows have no number with an x, and then each run is a number.
  numbers = if (parts.xs_in(runs) | carry.is_hex) == 0 {
    proof numbers_are_right(parts, carry.is_in, 0, runs, 0, place, row_size)
    runs
  } else {
    e_signs = lanes_after(letter_lanes(bytes, 'e'), edit carry.is_e) & ~plain
    prove parts.has_e_signs(e_signs, place)
    parts.end_before_sums(runs, e_signs, carry.is_in, edit carry.is_hex, place)
  }

  carry.is_in = last_lane(parts.firsts | numbers)
  numbers
}

// The lanes that may begin a number, those that may go on with one, and those with an x or an X.
data NumberParts { firsts: u64, members: u64, xs: u64 }

// The numbers as they'd be if an x meant nothing. `was_in` is 1 if the window begins in one.
inline fn NumberParts.runs(self, was_in: u64) -> u64 {
  proved require was_in <= 1
  claim are_runs(result, @firsts, @members, was_in)

  var carry = was_in
  runs_after(@firsts, @members, edit carry)
}

inline fn NumberParts.xs_in(self, numbers: u64) -> u64 { @xs & (@firsts | numbers) }

// Ends each of `runs` at the first of `e_signs` that follows its x, so that `0x7E+1` is a sum.
// That's done one sign at a time, since the number after it has no x yet, as in `0xE+1e+5`.
inline fn NumberParts.end_before_sums(
  self,
  runs: u64,
  e_signs: u64,
  was_in: u64,
  edit hex_carry: u64,
  place: ProofOnly<Place>,
) -> u64 {
  spec scan = place.scan
  proved require @are_for(place) and @has_e_signs(e_signs, place)
  proved require was_in == Int(follows_number(scan, place.at))
    and are_runs(runs, @firsts, @members, was_in)
  proved require hex_carry == Int(is_hex(scan, place.at - 1))
  claim every k in 0..row_size { has_bit(result, k) == is_in_number(scan, place.at + k) }
  claim hex_carry == Int(is_hex(scan, place.at + 63))

  was_hex = hex_carry
  var parts = self, numbers = runs
  loop {
    // Only the signs of sums are taken from the members, and `numbers` are the runs of the rest.
    invariant parts.are_for(place) and parts.has_e_signs(e_signs, place)
    invariant are_runs(numbers, parts.firsts, parts.members, was_in)
    decreases parts.members

    var ends_hex = was_hex
    hex = runs_after(parts.xs_in(numbers), numbers, edit ends_hex)
    sums = hex & e_signs
    proof numbers_are_right(parts, was_in, was_hex, numbers, hex, place, masks.first_set_bit(sums))
    if sums == 0 {
      hex_carry = ends_hex
      return numbers
    }

    parts.members = without_first(parts.members, sums)
    numbers = parts.runs(was_in)
  }
}

inline fn last_lane(mask: u64) -> u64 {
  claim result == Int(has_bit(mask, 63))

  mask >> 63
}

inline fn without_first(mask: u64, others: u64) -> u64 {
  claim every k in 0..row_size {
    has_bit(result, k) == (has_bit(mask, k) and k != masks.first_set_bit(others))
  }

  claim if others != 0 and has_bit(mask, masks.first_set_bit(others)) { result < mask }

  mask & ~(others ^ masks.clear_first_set_bit(others))
}

pub spec fn has_roles(classified: Classified, place: Place) -> Bool {
  every k in 0..row_size {
    every role: Role {
      ((classified.roles[k] & role.bit) != 0)
        == has_role(place.scan.language, place.scan.byte(place.at + k), role)
    }
  }
}

inline fn lanes(classified: Classified, role: Role, place: ProofOnly<Place>) -> u64 {
  proved require has_roles(classified, place)
  claim every k in 0..row_size {
    has_bit(result, k) == has_role(place.scan.language, place.scan.byte(place.at + k), role)
  }

  classified.lanes(role)
}

// Finds a small letter and its capital.
inline fn letter_lanes(bytes: Row, letter: u8) -> u64 {
  claim every k in 0..row_size { has_bit(result, k) == ((bytes[k] | 0x20) == letter) }

  masks.bitmask_x64(k => (bytes[k] | 0x20) == letter)
}
