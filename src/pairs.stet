// Finds the operators of two and three bytes in 64 bytes at once, by a perfect hash of their first
// two bytes. It finds where any other symbol of several bytes may begin too, and gives it no code.

import lanes
import masks
import ./rows { Row, look_up, row_size }
import ./token { Code, code_of, no_code, tag_of }

// This stands for a pair that means nothing without its third byte. No symbol is a space.
const no_symbol = code_of(tag_of(:space))

pub data LongSymbol { spelling: List<u8> where it.size >= 2, code: Code where it != no_symbol }

// A pair's slot in the other rows is its second byte plus its first byte's offset. An unused slot
// matches zeros, but has no code, so that only sends them to be looked at one by one.
pub type Pairs {
  pub readonly is_empty: Bool = true,
  used_slots: u64 = 0,
  used_offsets: u64 = 0,
  offsets: Row = [0; row_size],
  firsts: Row = [0; row_size],
  seconds: Row = [0; row_size],
  thirds: Row = [0; row_size],
  pair_codes: Row = [no_code; row_size],
  triple_codes: Row = [no_code; row_size],
}

// Every code in the table is right for these symbols, though some of them may be missing.
pub spec fn Pairs.is_for(self, symbols: [LongSymbol]) -> Bool {
  every slot in 0..row_size {
    is_slot_for(
      [@firsts[slot], @seconds[slot], @thirds[slot]],
      @pair_codes[slot],
      @triple_codes[slot],
      symbols,
    )
  }
}

spec fn is_slot_for(
  bytes: [u8; 3],
  pair_code: Code,
  triple_code: Code,
  symbols: [LongSymbol],
) -> Bool {
  opaque
  triple_code != no_symbol
    and (pair_code == no_code
      or pair_code == no_symbol
      or has_symbol(symbols, bytes[..2], pair_code))
    and (triple_code == no_code or has_symbol(symbols, bytes, triple_code))
    and every symbol in symbols {
      if symbol.begins_with(bytes[0], bytes[1]) {
        (if symbol.spelling.size == 2 {
          pair_code != no_symbol
        } else {
          pair_code == no_code or symbol.spelling[2] == bytes[2]
        }) and (symbol.spelling.size <= 3 or triple_code == no_code)
      }
    }
}

spec fn has_symbol(symbols: [LongSymbol], spelling: [u8], code: Code) -> Bool {
  any symbol in symbols { symbol.spelling == spelling and symbol.code == code }
}

fn LongSymbol.begins_with(self, first: u8, second: u8) -> Bool {
  @spelling[0] == first and @spelling[1] == second
}

pub fn Pairs.new() -> Pairs {
  claim every symbols: List<LongSymbol> { result.is_for(symbols) }

  Pairs {}
}

fn Pairs.slot_for(self, first: u8, second: u8) -> u8 { (@offsets[first & 63] +% second) & 63 }

// Says whether the table notices where the symbol may begin.
pub fn Pairs.has(self, symbol: LongSymbol) -> Bool {
  slot = @slot_for(symbol.spelling[0], symbol.spelling[1])
  not @is_empty and symbol.begins_with(@firsts[slot], @seconds[slot])
}

// Adds those of the symbols that begin with one byte. If there's no room, it adds none.
pub fn Pairs.add(edit self, first: u8, symbols: [LongSymbol]) {
  proved require @is_for(symbols)
  claim @is_for(symbols)

  var seconds = Set<u8>()
  for symbol in symbols {
    if symbol.spelling[0] == first { seconds.add(symbol.spelling[1]) }
  }

  var pattern: u64 = 0
  for second in seconds { pattern |= u64(1) << (second % row_size) }
  if pattern.count_ones() < seconds.size { return }

  place = first % row_size
  for offset in 0..row_size {
    is_allowed = ((@used_offsets >> place) & 1) == 0 or @offsets[place] == offset
    if not is_allowed or (pattern.rotate_left(offset) & @used_slots) != 0 { continue }

    @is_empty = false
    @used_slots |= pattern.rotate_left(offset)
    @used_offsets |= u64(1) << place
    @offsets[place] = u8(offset)
    for second in seconds {
      invariant @is_for(symbols)

      @fill((offset + second) % row_size, first, second, symbols)
    }

    return
  }
}

fn Pairs.fill(edit self, slot: Size, first: u8, second: u8, symbols: [LongSymbol]) {
  require slot < row_size
  proved require @is_for(symbols)
  claim @is_for(symbols)

  (third, pair_code, triple_code) = ending_of(first, second, symbols)
  (@firsts[slot], @seconds[slot], @thirds[slot]) = (first, second, third)
  (@pair_codes[slot], @triple_codes[slot]) = (pair_code, triple_code)
}

// Returns the third byte that may follow a pair, and the codes without it and with it.
fn ending_of(first: u8, second: u8, symbols: [LongSymbol]) -> (u8, Code, Code) {
  claim is_slot_for([first, second, result.0], result.1, result.2, symbols)

  pair =
    symbols.first_where(symbol => symbol.begins_with(first, second) and symbol.spelling.size == 2)
  pair_code = pair?.code else no_symbol
  prove pair_code == no_symbol or has_symbol(symbols, [first, second], pair_code)

  longer = symbols.filter(symbol => symbol.begins_with(first, second) and symbol.spelling.size > 2)
  triple = longer.first() else return (0, pair_code, no_code)
  third = triple.spelling[2]

  // A slot has room for one third byte, so symbols that need more get no code.
  if longer.any(symbol => symbol.spelling[2] != third) { return (0, no_code, no_code) }
  if longer.any(symbol => symbol.spelling.size > 3) { return (third, pair_code, no_code) }

  prove triple.spelling == [first, second, third]
  (third, pair_code, triple.code)
}

// `tails` has each byte of an operator but its first. At a lane of `tangled`, operators follow each
// other too closely to be told apart.
pub data Joined { tails: u64, tangled: u64 }

// Looks for an operator at each of `starts`, and changes the codes of those that it finds. `bytes`
// has the window's bytes, and those one and two further on. `carry` has the tails that reach into
// the next window.
pub inline fn Pairs.join(
  self,
  bytes: [Row; 3],
  starts: u64,
  edit codes: Row,
  edit carry: u64,
) -> Joined {
  claim if old carry == 0 { not has_bit(result.tails, 0) }

  var slots = look_up(@offsets, bytes[0])
  for k in 0..row_size { slots[k] = slots[k] +% bytes[1][k] }

  firsts = look_up(@firsts, slots)
  seconds = look_up(@seconds, slots)
  thirds = look_up(@thirds, slots)
  triple_codes = look_up(@triple_codes, slots)
  var found = look_up(@pair_codes, slots)
  for k in 0..row_size {
    found[k] = if thirds[k] == bytes[2][k] { triple_codes[k] } else { found[k] }
  }

  matches = masks.bitmask_x64(k => {
    (firsts[k] == bytes[0][k]) & (seconds[k] == bytes[1][k]) & (found[k] != no_symbol)
  })

  codes = lanes.select(matches, found, codes)

  // Of several matches in a row, the first is taken to be an operator, and to cover the others.
  candidates = matches & starts & ~carry
  heads = candidates & ~(candidates <<% 1)
  triples = heads & masks.bitmask_x64(k => thirds[k] == bytes[2][k])
  tails = carry | (heads <<% 1) | (triples <<% 2)
  carry = (heads >> 63) | (triples >> 62)
  Joined { tails, tangled: candidates & ~(heads ^ tails) }
}
