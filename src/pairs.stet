// Finds the operators of two and three bytes in 64 bytes at once, by a perfect hash of their first
// two bytes. It finds where any other symbol of several bytes may begin too, and gives it no code.

import lanes
import masks
import ./rows { Row, look_up, row_size }
import ./token { Code, code_of, no_code, tag_of }

// This stands for a pair that means nothing without its third byte. No symbol is a space.
const no_symbol = code_of(tag_of(:space))

pub data LongSymbol { spelling: List<u8> where it.size >= 2, code: Code }

// A pair's slot in the other rows is its second byte plus its first byte's offset. An unused slot
// matches zeros, but has no code, so that only sends them to be looked at one by one.
pub type Pairs {
  pub readonly is_empty: Bool = true,
  used_slots: u64 = 0,
  used_offsets: u64 = 0,
  offsets: Row = [0; row_size],
  firsts: Row = [0; row_size],
  seconds: Row = [0; row_size],
  thirds: Row = [0; row_size],
  pair_codes: Row = [no_code; row_size],
  triple_codes: Row = [no_code; row_size],
}

pub fn Pairs.new() -> Pairs { Pairs {} }

// Adds all the symbols that begin with one byte. If there's no room, it adds none and returns
// false.
pub fn Pairs.add(edit self, first: u8, symbols: [LongSymbol]) -> Bool {
  seconds = Set.of(symbols.map(symbol => symbol.spelling[1]))
  var pattern: u64 = 0
  for second in seconds { pattern |= u64(1) << (second % row_size) }
  if pattern.count_ones() < seconds.size { return false }

  place = first % row_size
  for offset in 0..row_size {
    is_allowed = ((@used_offsets >> place) & 1) == 0 or @offsets[place] == offset
    if not is_allowed or (pattern.rotate_left(offset) & @used_slots) != 0 { continue }

    @is_empty = false
    @used_slots |= pattern.rotate_left(offset)
    @used_offsets |= u64(1) << place
    @offsets[place] = u8(offset)
    for second in seconds {
      @fill((offset + second) % row_size, symbols.filter(symbol => symbol.spelling[1] == second))
    }

    return true
  }

  false
}

// The symbols all begin with the same two bytes.
fn Pairs.fill(edit self, slot: Size, symbols: [LongSymbol]) {
  require slot < row_size, symbols.size > 0

  @firsts[slot] = symbols[0].spelling[0]
  @seconds[slot] = symbols[0].spelling[1]

  // A slot has room for one third byte, so symbols that need more get no code.
  longer = symbols.filter(symbol => symbol.spelling.size > 2)
  if longer.any(symbol => symbol.spelling[2] != longer[0].spelling[2]) { return }

  @pair_codes[slot] = symbols.first_where(symbol => symbol.spelling.size == 2)?.code else no_symbol
  if longer.first() is some(symbol) {
    @thirds[slot] = symbol.spelling[2]
    if longer.size == 1 and symbol.spelling.size == 3 { @triple_codes[slot] = symbol.code }
  }
}

// `tails` has each byte of an operator but its first. At a lane of `tangled`, operators follow each
// other too closely to be told apart.
pub data Joined { tails: u64, tangled: u64 }

// Looks for an operator at each of `starts`, and changes the codes of those that it finds. `bytes`
// has the window's bytes, and those one and two further on. `carry` has the tails that reach into
// the next window.
pub inline fn Pairs.join(
  self,
  bytes: [Row; 3],
  starts: u64,
  edit codes: Row,
  edit carry: u64,
) -> Joined {
  claim if old carry == 0 { not has_bit(result.tails, 0) }

  var slots = look_up(@offsets, bytes[0])
  for k in 0..row_size { slots[k] = slots[k] +% bytes[1][k] }

  firsts = look_up(@firsts, slots)
  seconds = look_up(@seconds, slots)
  thirds = look_up(@thirds, slots)
  triple_codes = look_up(@triple_codes, slots)
  var found = look_up(@pair_codes, slots)
  for k in 0..row_size {
    found[k] = if thirds[k] == bytes[2][k] { triple_codes[k] } else { found[k] }
  }

  matches = masks.bitmask_x64(k => {
    (firsts[k] == bytes[0][k]) & (seconds[k] == bytes[1][k]) & (found[k] != no_symbol)
  })

  codes = lanes.select(matches, found, codes)

  // Of several matches in a row, the first is taken to be an operator, and to cover the others.
  candidates = matches & starts & ~carry
  heads = candidates & ~(candidates <<% 1)
  triples = heads & masks.bitmask_x64(k => thirds[k] == bytes[2][k])
  tails = carry | (heads <<% 1) | (triples <<% 2)
  carry = (heads >> 63) | (triples >> 62)
  Joined { tails, tangled: candidates & ~(heads ^ tails) }
}
