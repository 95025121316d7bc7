// Finds the names and numbers in 64 bytes at once. A word is either of those.

import masks
import ./byte_table { Classified, Role, has_role }
import ./rows { Row, lanes_after, row_size, runs_after }
import ./rules { joins_number }
import ./scan { Place, Scan }

// Says whether the byte is in a name, and isn't its first. Here a name may begin anywhere.
pub spec fn is_in_name(scan: Scan, at: Int) -> Bool {
  decreases max(at - scan.from, 0)

  at > scan.from
    and scan.language.name_rest.has(scan.byte(at))
    and (scan.language.name_start.has(scan.byte(at - 1)) or is_in_name(scan, at - 1))
}

// The same for a number, which may begin anywhere but in a name.
pub spec fn is_in_number(scan: Scan, at: Int) -> Bool {
  decreases max(at - scan.from, 0)

  at > scan.from
    and continues_number(scan, at)
    and (begins_number(scan, at - 1) or is_in_number(scan, at - 1))
}

pub spec fn begins_number(scan: Scan, at: Int) -> Bool {
  scan.language.number_start.has(scan.byte(at)) and not is_in_name(scan, at)
}

pub spec fn continues_number(scan: Scan, at: Int) -> Bool {
  scan.language.number_rest.has(scan.byte(at)) or joins_number(scan.language, scan.source, at)
}

// A number has ended, though a name that began at one of its letters would go on.
pub spec fn is_tangled(scan: Scan, at: Int) -> Bool {
  is_in_name(scan, at) and not is_in_number(scan, at) and is_in_number(scan, at - 1)
}

// Each field is 1 if the last window's last byte was of that sort.
pub data WordCarry { name: u64 = 0, number: u64 = 0, exponent_mark: u64 = 0 }

pub spec fn WordCarry.is_at(self, scan: Scan, at: Int) -> Bool {
  (has_last, last) = (at > scan.from, scan.byte(at - 1))
  @name == Int(has_last and (scan.language.name_start.has(last) or is_in_name(scan, at - 1)))
    and @number == Int(has_last and (begins_number(scan, at - 1) or is_in_number(scan, at - 1)))
    and @exponent_mark == Int(has_last and scan.language.exponent_marks.has(last))
}

// `tails` has each byte of a word but its first.
pub data Words { tails: u64, tangled: u64 }

pub inline fn find(
  classified: Classified,
  seconds: Row,
  edit carry: WordCarry,
  place: ProofOnly<Place>,
) -> Words {
  spec scan = place.scan
  proved require scan.from <= place.at and place.has_row(1, seconds) and carry.is_at(scan, place.at)
  proved require has_roles(classified, place)
  claim every k in 0..row_size {
    has_bit(result.tails, k) == (is_in_name(scan, place.at + k) or is_in_number(scan, place.at + k))
  }

  claim every k in 0..row_size {
    has_bit(result.tangled, k) or not is_tangled(scan, place.at + k)
  }

  claim carry.is_at(scan, place.at + row_size)

  names = runs_after(
    lanes(classified, :name_start, place),
    lanes(classified, :name_rest, place),
    edit carry.name,
  )
  prove every k in 0..row_size { has_bit(names, k) == is_in_name(scan, place.at + k) }

  before_digit = masks.bitmask_x64(k => seconds[k] -% '0' < 10)
  after_mark = lanes_after(lanes(classified, :exponent_mark, place), edit carry.exponent_mark)
  joiners =
    lanes(classified, :number_joiner, place) | (lanes(classified, :sign, place) & after_mark)
  members = lanes(classified, :number_rest, place) | (joiners & before_digit)
  prove every k in 0..row_size {
    place.at + k == scan.from or has_bit(members, k) == continues_number(scan, place.at + k)
  }

  var was_in_number = carry.number
  firsts = lanes(classified, :number_start, place) & ~names
  numbers = runs_after(firsts, members, edit carry.number)
  prove every k in 0..row_size { has_bit(numbers, k) == is_in_number(scan, place.at + k) }
  Words {
    tails: names | numbers,
    tangled: lanes_after(numbers, edit was_in_number) & names & ~numbers,
  }
}

pub spec fn has_roles(classified: Classified, place: Place) -> Bool {
  every k in 0..row_size {
    every role: Role {
      ((classified.roles[k] & role.bit) != 0)
        == has_role(place.scan.language, place.scan.byte(place.at + k), role)
    }
  }
}

inline fn lanes(classified: Classified, role: Role, place: ProofOnly<Place>) -> u64 {
  proved require has_roles(classified, place)
  claim every k in 0..row_size {
    has_bit(result, k) == has_role(place.scan.language, place.scan.byte(place.at + k), role)
  }

  classified.lanes(role)
}
