// Finds the operators of two and three bytes in 64 bytes at once, by a perfect hash of their first
// two bytes. It finds where any other symbol of several bytes may begin too, and gives it no code.

import lanes
import masks
import ./rows { Row, look_up, row_size }
import ./rules { is_spelled_at }
import ./scan { Place, Scan }
import ./token { Code, code_of, no_code, tag_of }

// This stands for a pair that means nothing without its third byte. No symbol is a space.
const no_symbol = code_of(tag_of(:space))

pub data LongSymbol { spelling: List<u8> where it.size >= 2, code: Code where it != no_symbol }

// A pair's slot in the other rows is its second byte plus its first byte's offset. An unused slot
// matches zeros, but has no code, so that only sends them to be looked at one by one.
pub type Pairs {
  pub readonly is_empty: Bool = true,
  used_slots: u64 = 0,
  used_offsets: u64 = 0,
  offsets: Row = [0; row_size],
  firsts: Row = [0; row_size],
  seconds: Row = [0; row_size],
  thirds: Row = [0; row_size],
  pair_codes: Row = [no_code; row_size],
  triple_codes: Row = [no_code; row_size],
}

// Every code in the table is right for these symbols, though some of them may be missing.
pub spec fn Pairs.is_for(self, symbols: [LongSymbol]) -> Bool {
  every slot in 0..row_size {
    is_slot_for(
      [@firsts[slot], @seconds[slot], @thirds[slot]],
      @pair_codes[slot],
      @triple_codes[slot],
      symbols,
    )
  }
}

spec fn is_slot_for(
  bytes: [u8; 3],
  pair_code: Code,
  triple_code: Code,
  symbols: [LongSymbol],
) -> Bool {
  opaque
  triple_code != no_symbol
    and (pair_code == no_code
      or pair_code == no_symbol
      or has_symbol(symbols, bytes[..2], pair_code))
    and (triple_code == no_code or has_symbol(symbols, bytes, triple_code))
    and every symbol in symbols {
      if symbol.begins_with(bytes[0], bytes[1]) {
        (if symbol.spelling.size == 2 {
          pair_code != no_symbol
        } else {
          pair_code == no_code or symbol.spelling[2] == bytes[2]
        }) and (symbol.spelling.size <= 3 or triple_code == no_code)
      }
    }
}

spec fn has_symbol(symbols: [LongSymbol], spelling: [u8], code: Code) -> Bool {
  any symbol in symbols { symbol.spelling == spelling and symbol.code == code }
}

fn LongSymbol.begins_with(self, first: u8, second: u8) -> Bool {
  @spelling[0] == first and @spelling[1] == second
}

pub fn Pairs.new() -> Pairs {
  claim every symbols: List<LongSymbol> { result.is_for(symbols) }

  Pairs {}
}

fn Pairs.slot_for(self, first: u8, second: u8) -> u8 { (@offsets[first & 63] +% second) & 63 }

// Says whether the table notices where the symbol may begin.
pub fn Pairs.has(self, symbol: LongSymbol) -> Bool {
  slot = @slot_for(symbol.spelling[0], symbol.spelling[1])
  not @is_empty and symbol.begins_with(@firsts[slot], @seconds[slot])
}

// Adds those of the symbols that begin with one byte. If there's no room, it adds none, and every
// token that begins with that byte is cut by itself. So earlier symbols can slow later ones.
pub fn Pairs.add(edit self, first: u8, symbols: [LongSymbol]) {
  proved require @is_for(symbols)
  claim @is_for(symbols)

  var seconds = Set<u8>()
  for symbol in symbols {
    if symbol.spelling[0] == first { seconds.add(symbol.spelling[1]) }
  }

  var pattern: u64 = 0
  for second in seconds { pattern |= u64(1) << (second % row_size) }
  if pattern.count_ones() < seconds.size { return }

  place = first % row_size
  for offset in 0..row_size {
    is_allowed = ((@used_offsets >> place) & 1) == 0 or @offsets[place] == offset
    if not is_allowed or (pattern.rotate_left(offset) & @used_slots) != 0 { continue }

    @is_empty = false
    @used_slots |= pattern.rotate_left(offset)
    @used_offsets |= u64(1) << place
    @offsets[place] = u8(offset)
    for second in seconds { @fill((offset + second) % row_size, first, second, symbols) }

    return
  }
}

fn Pairs.fill(edit self, slot: Size, first: u8, second: u8, symbols: [LongSymbol]) {
  require slot < row_size
  proved require @is_for(symbols)
  claim @is_for(symbols)

  (third, pair_code, triple_code) = ending_of(first, second, symbols)
  (@firsts[slot], @seconds[slot], @thirds[slot]) = (first, second, third)
  (@pair_codes[slot], @triple_codes[slot]) = (pair_code, triple_code)
}

// Returns the third byte that may follow a pair, and the codes without it and with it.
fn ending_of(first: u8, second: u8, symbols: [LongSymbol]) -> (u8, Code, Code) {
  claim is_slot_for([first, second, result.0], result.1, result.2, symbols)

  pair =
    symbols.first_where(symbol => symbol.begins_with(first, second) and symbol.spelling.size == 2)
  pair_code = pair?.code else no_symbol

  longer = symbols.filter(symbol => symbol.begins_with(first, second) and symbol.spelling.size > 2)
  triple = longer.first() else return (0, pair_code, no_code)
  third = triple.spelling[2]

  // A slot has room for one third byte, so symbols that need more get no code.
  if longer.any(symbol => symbol.spelling[2] != third) { return (0, no_code, no_code) }
  if longer.any(symbol => symbol.spelling.size > 3) { return (third, pair_code, no_code) }

  (third, pair_code, triple.code)
}

spec fn Pairs.slot_at(self, scan: Scan, at: Int) -> Int {
  claim 0 <= result < row_size

  @slot_for(scan.byte(at), scan.byte(at + 1))
}

pub spec fn Pairs.is_triple(self, scan: Scan, at: Int) -> Bool {
  @thirds[@slot_at(scan, at)] == scan.byte(at + 2)
}

pub spec fn Pairs.code_at(self, scan: Scan, at: Int) -> Code {
  if @is_triple(scan, at) {
    @triple_codes[@slot_at(scan, at)]
  } else {
    @pair_codes[@slot_at(scan, at)]
  }
}

pub spec fn Pairs.is_match(self, scan: Scan, at: Int) -> Bool {
  not @is_empty
    and @firsts[@slot_at(scan, at)] == scan.byte(at)
    and @seconds[@slot_at(scan, at)] == scan.byte(at + 1)
    and @code_at(scan, at) != no_symbol
}

pub spec fn Pairs.size_at(self, scan: Scan, at: Int) -> Int {
  if @is_triple(scan, at) { 3 } else { 2 }
}

pub proof fn match_is_longest(pairs: Pairs, symbols: [LongSymbol], scan: Scan, at: Int) {
  spec size = pairs.size_at(scan, at)

  require pairs.is_for(symbols), 0 <= at, at + size <= scan.source.size
  require pairs.is_match(scan, at), pairs.code_at(scan, at) != no_code

  claim has_symbol(symbols, scan.source[at..at + size], pairs.code_at(scan, at))
  claim every symbol in symbols {
    symbol.spelling.size <= size or not is_spelled_at(scan.source, at, symbol.spelling)
  }
}

// `triples` means nothing outside `lanes`.
pub data Matches { lanes: u64, triples: u64 }

// `heads` has each operator's first byte, and `tails` its others. At a lane of `tangled`, operators
// follow each other too closely to be told apart.
pub data Joined { heads: u64, tails: u64, tangled: u64 }

// Looks for a symbol at every lane, and changes the codes of those where it finds one. `bytes` has
// the window's bytes, and those one and two further on.
pub inline fn Pairs.find(
  self,
  bytes: [Row; 3],
  edit codes: Row,
  place: ProofOnly<Place>,
) -> Matches {
  proved require not @is_empty
    and place.has_row(0, bytes[0])
    and place.has_row(1, bytes[1])
    and place.has_row(2, bytes[2])
  claim every k in 0..row_size {
    has_bit(result.lanes, k) == @is_match(place.scan, place.at + k)
  }

  claim every k in 0..row_size {
    has_bit(result.triples, k) == @is_triple(place.scan, place.at + k)
  }

  claim every k in 0..row_size {
    codes[k]
      == if has_bit(result.lanes, k) { @code_at(place.scan, place.at + k) } else { (old codes)[k] }
  }

  var slots = look_up(@offsets, bytes[0])
  for k in 0..row_size { slots[k] = slots[k] +% bytes[1][k] }

  prove every k in 0..row_size { slots[k] & 63 == @slot_at(place.scan, place.at + k) }
  firsts = look_up(@firsts, slots)
  seconds = look_up(@seconds, slots)
  thirds = look_up(@thirds, slots)
  triple_codes = look_up(@triple_codes, slots)
  var found = look_up(@pair_codes, slots)
  for k in 0..row_size {
    found[k] = if thirds[k] == bytes[2][k] { triple_codes[k] } else { found[k] }
  }

  prove every k in 0..row_size { found[k] == @code_at(place.scan, place.at + k) }
  matches = masks.bitmask_x64(k => {
    (firsts[k] == bytes[0][k]) & (seconds[k] == bytes[1][k]) & (found[k] != no_symbol)
  })

  codes = lanes.select(matches, found, codes)
  Matches { lanes: matches, triples: masks.bitmask_x64(k => thirds[k] == bytes[2][k]) }
}

// Joins the bytes of each operator that's at one of `starts`. `carry` has the tails that reach into
// the next window.
pub inline fn Matches.join(self, starts: u64, edit carry: u64) -> Joined {
  proved require carry <= 3
  claim every k in 0..row_size {
    has_bit(result.tails, k) == (has_bit(old carry, k) or @has_tail(result.heads, k))
  }

  claim every k in 0..row_size {
    has_bit(result.tangled, k)
      or has_bit(result.heads, k)
        == (has_bit(@lanes, k) and has_bit(starts, k) and not has_bit(result.tails, k))
  }

  claim carry <= 3
    and every k in 0..2 { has_bit(carry, k) == @has_tail(result.heads, row_size + k) }

  // Of several matches in a row, the first is taken to be an operator, and to cover the others.
  candidates = @lanes & starts & ~carry
  heads = candidates & ~(candidates <<% 1)
  triples = heads & @triples
  tails = carry | (heads <<% 1) | (triples <<% 2)
  carry = (heads >> 63) | (triples >> 62)
  Joined { heads, tails, tangled: candidates & ~(heads ^ tails) }
}

pub spec fn Matches.has_tail(self, heads: u64, k: Int) -> Bool {
  has_bit(heads, k - 1) or (has_bit(heads, k - 2) and has_bit(@triples, k - 2))
}
