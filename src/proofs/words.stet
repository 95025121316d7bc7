// Why the masks find the numbers of the rules, once no sum's sign is left among their members.

part of words

// Says whether `runs` has each run of `members` that directly follows one of `firsts`.
spec fn are_runs(runs: u64, firsts: u64, members: u64, carry: u64) -> Bool {
  every k in 0..row_size {
    has_bit(runs, k)
      == (has_bit(members, k) and (follows(firsts, carry, k) or follows(runs, carry, k)))
  }
}

// Every byte that goes on with a number is a member. So may be the sign of a sum, as in `0x7E+1`.
spec fn NumberParts.are_for(self, place: Place) -> Bool {
  scan = place.scan
  scan.from <= place.at and every k in 0..row_size {
    at = place.at + k
    has_bit(@firsts, k) == begins_number(scan, at)
      and has_bit(@xs, k) == (scan.byte(at) is 'x' | 'X')
      and (at == scan.from
        or if has_bit(@members, k) {
          continues_number(scan, at, false)
        } else {
          not continues_number(scan, at, is_hex(scan, at - 1))
        })
  }
}

// Of the members that follow an x, the mask has just those that end the number.
spec fn NumberParts.has_e_signs(self, mask: u64, place: Place) -> Bool {
  every k in 0..row_size {
    at = place.at + k
    if is_hex(place.scan, at - 1) and has_bit(@members, k) {
      has_bit(mask, k) != continues_number(place.scan, at, true)
    }
  }
}

// `hex` has the lanes of `numbers` that follow an x, and none of the first `width` is a sum's sign.
proof fn numbers_are_right(
  parts: NumberParts,
  was_in: u64,
  was_hex: u64,
  numbers: u64,
  hex: u64,
  place: Place,
  width: Int,
) {
  spec scan = place.scan
  spec xs = parts.xs_in(numbers)

  require 0 <= width <= row_size, parts.are_for(place)
  require was_in == Int(follows_number(scan, place.at)), was_hex == Int(is_hex(scan, place.at - 1))
  require are_runs(numbers, parts.firsts, parts.members, was_in),
    are_runs(hex, xs, numbers, was_hex)
  require every k in 0..width {
    if has_bit(hex, k) and is_hex(scan, place.at + k - 1) {
      continues_number(scan, place.at + k, true)
    }
  }

  decreases width

  claim every k in 0..width {
    has_bit(numbers, k) == is_in_number(scan, place.at + k)
      and (has_bit(xs, k) or has_bit(hex, k)) == is_hex(scan, place.at + k)
  }

  claim if width < row_size and has_bit(hex, width) { is_hex(scan, place.at + width - 1) }

  if width > 0 {
    numbers_are_right(parts, was_in, was_hex, numbers, hex, place, width - 1)
  }
}
