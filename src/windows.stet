// Cuts a source 64 bytes at a time, with no branch for each token, until it meets one that it isn't
// sure of. src/singles.stet cuts that one, and then the windows start again after it.

part proofs/windows

import lanes
import masks
import cpu/simd512
import ./bom
import ./byte_table { ByteTable, Role, has_role }
import ./language { Language }
import ./page { Draft, max_tokens, tokens_per_page }
import ./pairs { LongSymbol, Matches, Pairs }
import ./quoting { Quoting, QuotingCarry, begins_run, has_no_role }
import ./rows {
  Row, first_lane_comes_first, ones_never_fall, ones_up_to, lanes_after, lanes_equal, runs_after,
  prefetch_distance, row_size,
}
import ./rules { is_drafted, is_spelled_at, kind_at, number_end, run_end, symbol_at, word_kind }
import ./scan { Place, Scan }
import ./token { Code, Kind, code_of, kind_by_code, no_code, tag_of, unchecked_name }
import ./words { WordCarry, is_in_name, is_in_number }

// An operator or a byte order mark that begins in a row's last lane may need two more bytes.
const window_size = row_size + 2

pub type Windows {
  // Without a byte table, every token is in doubt, and so is looked at by itself.
  is_usable: Bool,
  byte_table: ByteTable,
  pairs: Pairs,
  quoting: Quoting,
  symbols: ProofOnly<List<LongSymbol>>,
}

pub spec fn Windows.is_for(self, language: Language) -> Bool {
  opaque
  if @is_usable {
    language.is_valid()
      and @byte_table.has_roles_of(language)
      and @quoting.is_for(language)
      and @pairs.is_for(@symbols)
      and are_long_symbols(@symbols, language, @quoting, language.symbol_count())
      and (every byte: u8 {
        is_first_code(language, @quoting, byte, @byte_table.code_for(byte))
      })
      and every symbol in @symbols {
        @pairs.has(symbol) or @byte_table.code_for(symbol.spelling[0]) == no_code
      }
  }
}

pub fn Windows.new(language: Language) -> Windows {
  proved require language.is_valid()
  claim result.is_for(language)

  quoting = Quoting(language)
  symbols = long_symbols(language, quoting)
  var codes = first_byte_codes(language, quoting), pairs = Pairs()
  for first in Set.of(symbols.map(symbol => symbol.spelling[0])) { pairs.add(first, symbols) }

  for done, symbol in symbols {
    invariant are_first_codes(language, quoting, codes)
    invariant every earlier in symbols[..done] {
      pairs.has(earlier) or codes[earlier.spelling[0]] == no_code
    }

    if not pairs.has(symbol) { codes[symbol.spelling[0]] = no_code }
  }

  table = ByteTable.of(language, codes)
  Windows {
    is_usable: table is not none,
    byte_table: table else ByteTable.empty(),
    pairs,
    quoting,
    symbols: proof_only(symbols),
  }
}

spec fn are_first_codes(language: Language, quoting: Quoting, codes: [Code; 256]) -> Bool {
  every byte: u8 { is_first_code(language, quoting, byte, codes[byte]) }
}

spec fn is_first_code(language: Language, quoting: Quoting, byte: u8, code: Code) -> Bool {
  code == no_code or match kind_by_code[code] {
    :space => language.spaces.has(byte)
    :name => language.name_start.has(byte)
      and (code == unchecked_name
        or every keyword in language.keywords { keyword.bytes.first() != byte })
    :number => language.number_start.has(byte) and has_plain_digits(language)
    :operator(index) => index < language.operators.size
      and language.symbol(index) == [byte]
      and not quoting.uses_byte(byte)
    else => quoting.opens(language, byte, kind_by_code[code])
  }
}

// The masks take the digit after a joiner to be in number_rest.
fn has_plain_digits(language: Language) -> Bool {
  claim result == every digit: u8 { not ('0' <= digit <= '9') or language.number_rest.has(digit) }

  every digit in 0..10 { language.number_rest.has('0' + u8(digit)) }
}

// Returns the code of a token that begins with each byte, if no longer symbol begins there.
fn first_byte_codes(language: Language, quoting: Quoting) -> [Code; 256] {
  proved require language.is_valid() and quoting.is_for(language)
  claim are_first_codes(language, quoting, result)

  has_numbers = has_plain_digits(language)
  var codes = [no_code; 256]
  for done, keyword in language.keywords {
    invariant every earlier in language.keywords[..done] { codes[earlier[0]] == unchecked_name }

    codes[keyword[0]] = unchecked_name
  }

  for value in 0..256 {
    byte = u8(value)
    if codes[byte] == unchecked_name { continue }
    if language.spaces.has(byte) { codes[byte] = code_of(tag_of(:space)) }
    if language.name_start.has(byte) { codes[byte] = code_of(tag_of(:name)) }
    if language.number_start.has(byte) and has_numbers { codes[byte] = code_of(tag_of(:number)) }
  }

  for (byte, kind) in quoting.openers { codes[byte] = code_of(tag_of(kind)) }

  // An escape outside a string gets no code, since the masks take it to hide a quote.
  for index, operator in language.operators {
    if operator.size == 1 and not quoting.uses_byte(operator[0]) {
      codes[operator[0]] = code_of(tag_of(:operator(index)))
    }
  }

  codes
}

// Each long one of the language's first `count` symbols is listed, and each code is right.
spec fn are_long_symbols(
  symbols: [LongSymbol],
  language: Language,
  quoting: Quoting,
  count: Int,
) -> Bool {
  (every number in 0..count {
    language.symbol(number).size < 2
      or any symbol in symbols { symbol.spelling == language.symbol(number) }
  })
    and every symbol in symbols {
      symbol.code == no_code or is_plain_operator(symbol, language, quoting)
    }
}

spec fn is_plain_operator(symbol: LongSymbol, language: Language, quoting: Quoting) -> Bool {
  kind_by_code[symbol.code] is :operator(index)
    and index < language.operators.size
    and language.symbol(index) == symbol.spelling
    and every byte in symbol.spelling {
      not quoting.uses_byte(byte) and not begins_run(language, byte)
    }
}

// Only an operator gets a code, and only if none of its bytes would begin a run or a string.
fn long_symbols(language: Language, quoting: Quoting) -> List<LongSymbol> {
  claim are_long_symbols(result, language, quoting, language.symbol_count())

  run_starts = [Role.space, :name_start, :number_start]
  var symbols = List<LongSymbol>()
  for index, symbol in language.symbols() {
    if symbol.size < 2 { continue }

    is_plain = index < language.operators.size and not symbol.bytes.any(byte => {
      quoting.uses_byte(byte) or run_starts.any(role => has_role(language, byte, role))
    })

    code = if is_plain { code_of(tag_of(:operator(index))) } else { no_code }
    symbols.push(LongSymbol { spelling: copy symbol.bytes, code })
  }

  symbols
}

// Adds the tokens from `from` on, and returns the start of the first one that it leaves out. That
// one is in doubt, or has the last byte before `stop`, or is where the draft became full. Or it has
// filled two windows, and its end is quicker to find alone.
pub simd fn Windows.cut_until_doubt(
  self,
  edit draft: Draft,
  source: [u8],
  from: Size,
  stop: Size,
  language: ProofOnly<Language>,
) -> Size {
  require draft.base <= from < stop <= source.size, stop <= draft.reach(), not draft.is_full()
  proved require draft.covers(from) and @is_for(language)
  claim never panics
  claim terminates
  claim draft.base == old draft.base and draft.count < max_tokens
  claim from <= result < stop and draft.covers(result)
  claim draft.extends(old draft) and draft.end_of(old draft.count - 1, result) == from
  claim draft.follows_rules(language, source, old draft.count, result)

  if not @is_usable { return from }

  spec scan = Scan { language, source, from }
  var count = draft.count, earlier_count = draft.count
  var at = from, carry = Carry {}, padded = [u8(0); window_size]
  loop {
    invariant from <= at < stop and old draft.count <= count < tokens_per_page
    invariant are_rising(draft.starts, count, at - draft.base)
    invariant draft.count == 0 or draft.starts[0] == 0
    invariant if at == from {
      count == draft.count
    } else {
      count > draft.count and draft.start_of(draft.count) == from
    }

    invariant every earlier in from..at { @is_sure(scan, earlier) }
    invariant every i in 0..draft.count {
      draft.starts[i] == (old draft.starts)[i] and draft.codes[i] == (old draft.codes)[i]
    }

    invariant @has_listed(scan, draft, count, at)
    decreases stop - at

    window = if at + window_size <= source.size {
      source[at..at + window_size]
    } else {
      padded = [0; window_size]
      padded[..source.size - at].copy_from(source[at..])
      padded[..]
    }

    source.prefetch(at + prefetch_distance)
    cuts = @cut(window, edit carry, proof_only(Place { scan, at }))
    prove at > from or has_bit(cuts.starts, 0)
    prove every earlier in at..at + cuts.sure_lanes() { @is_sure(scan, at + (earlier - at)) }
    spec before = draft
    write_tokens(edit draft, count, cuts, u16(at - draft.base))
    proof first_lane_comes_first(cuts.starts)
    total = count + cuts.starts.count_ones()
    if cuts.doubtful != 0
        or total == earlier_count
        or at + row_size >= stop
        or total >= tokens_per_page {
      last_lane = min(masks.first_set_bit(cuts.doubtful), min(stop - at, row_size) - 1)
      proof ones_up_to(cuts.starts, last_lane)
      spec kept = count + count_ones(cuts.starts, last_lane + 1)
      prove are_rising(draft.starts, kept, at - draft.base + last_lane + 1)
      prove kept > draft.count and draft.start_of(draft.count) == from
      proof lists_window(self, scan, at, cuts, before, draft, count, last_lane + 1)
      proof listed_tokens_are_right(self, scan, draft, kept, at + last_lane + 1)
      draft.count = total - (cuts.starts >> last_lane >> 1).count_ones() - 1
      return draft.base + draft.starts[draft.count]
    }

    proof lists_window(self, scan, at, cuts, before, draft, count, row_size)
    (earlier_count, count) = (count, total)
    at += row_size
  }
}

// The first `count` starts are in order, with no two alike, and are all below `limit`.
spec fn are_rising(starts: [u16], count: Int, limit: Int) -> Bool {
  count <= starts.size and every j in 0..count {
    starts[j] < limit and every i in 0..j { starts[i] < starts[j] }
  }
}

spec fn has_written(before: Draft, after: Draft, index: Int, cuts: Cuts, offset: Int) -> Bool {
  after.base == before.base
    and after.count == before.count
    and (every i in 0..index {
      after.start_of(i) == before.start_of(i) and after.code_at(i) == before.code_at(i)
    })
    and every k in 0..row_size {
      place = index + count_ones(cuts.starts, k)
      if has_bit(cuts.starts, k) {
        after.start_of(place) == after.base + offset + k and after.code_at(place) == cuts.codes[k]
      }
    }
}

// Writes a window's tokens from `index` on. It writes whole rows, whose other lanes mean nothing.
inline fn write_tokens(edit draft: Draft, index: Size, cuts: Cuts, offset: u16) {
  require index < tokens_per_page, offset <= u16.max_value() - 255
  proved require are_rising(draft.starts, index, offset)
  claim draft.base == old draft.base and draft.count == old draft.count
  claim has_written(old draft, draft, index, cuts, offset)
  claim if has_bit(cuts.starts, 0) { draft.starts[index] == offset }
  claim every width in 0..=row_size {
    are_rising(draft.starts, index + count_ones(cuts.starts, width), offset + width)
  }

  lanes.store(edit draft.codes, index, simd512.compress_u8x64(cuts.codes, cuts.starts))
  starts = rows.list_lanes(cuts.starts)
  for k in 0..32 { draft.starts[index + k] = offset + starts[k] }
  if cuts.starts.count_ones() > 32 {
    for k in 0..32 { draft.starts[index + 32 + k] = offset + starts[32 + k] }
  }

  prove every i in index..index + count_ones(cuts.starts, row_size) {
    draft.starts[i] == offset + starts[i - index]
  }
}

// What one window passes to the next. `space` is 1 if its last byte was one.
data Carry {
  quoting: QuotingCarry = QuotingCarry {},
  words: WordCarry = WordCarry {},
  operator_tails: u64 = 0,
  space: u64 = 0,
}

// What the masks say of each byte. Here it's in a word, a string or a comment, and isn't its first.
spec fn Windows.is_taken(self, scan: Scan, at: Int) -> Bool {
  @quoting.is_body(scan, at) or is_in_name(scan, at) or is_in_number(scan, at)
}

spec fn Windows.is_space(self, scan: Scan, at: Int) -> Bool {
  at >= scan.from and scan.language.spaces.has(scan.byte(at)) and not @is_taken(scan, at)
}

spec fn Windows.may_start(self, scan: Scan, at: Int) -> Bool {
  not @is_taken(scan, at) and not (@is_space(scan, at) and @is_space(scan, at - 1))
}

spec fn Windows.is_candidate(self, scan: Scan, at: Int) -> Bool {
  opaque
  at >= scan.from and @may_start(scan, at) and @pairs.is_match(scan, at)
}

// The byte is an operator's second or third.
spec fn Windows.is_tail(self, scan: Scan, at: Int) -> Bool {
  decreases max(at - scan.from, 0)

  at > scan.from
    and ((@is_candidate(scan, at - 1) and not @is_tail(scan, at - 1))
      or (@is_candidate(scan, at - 2)
        and @pairs.is_triple(scan, at - 2)
        and not @is_tail(scan, at - 2)))
}

spec fn Windows.is_start(self, scan: Scan, at: Int) -> Bool {
  @may_start(scan, at) and not @is_tail(scan, at)
}

spec fn Windows.code_at(self, scan: Scan, at: Int) -> Code {
  if @pairs.is_match(scan, at) {
    @pairs.code_at(scan, at)
  } else {
    @byte_table.code_for(scan.byte(at))
  }
}

spec fn Windows.is_tangled(self, scan: Scan, at: Int) -> Bool {
  words.is_tangled(scan, at) and not @quoting.is_body(scan, at)
}

spec fn Windows.is_sure(self, scan: Scan, at: Int) -> Bool {
  not (@quoting.is_broken(scan, at)
    or @is_tangled(scan, at)
    or (@is_start(scan, at)
      and (@code_at(scan, at) == no_code or rules.is_bom_at(scan.source, at))))
}

spec fn Windows.is_carry(self, carry: Carry, scan: Scan, at: Int) -> Bool {
  @quoting.is_carry(carry.quoting, scan, at)
    and carry.words.is_at(scan, at)
    and carry.space == Int(@is_space(scan, at - 1))
    and @are_tails(carry.operator_tails, scan, at)
}

spec fn Windows.are_tails(self, tails: u64, scan: Scan, at: Int) -> Bool {
  tails <= 3
    and has_bit(tails, 0) == @is_tail(scan, at)
    and has_bit(tails, 1)
      == (@is_candidate(scan, at - 1)
        and @pairs.is_triple(scan, at - 1)
        and not @is_tail(scan, at - 1))
}

// A token begins at each of `starts`, and has the code in that lane. The token that holds the first
// lane of `doubtful` begins in the right place, but may be wrong otherwise, as may all after it.
data Cuts { starts: u64, codes: Row, doubtful: u64 }

spec fn Cuts.sure_lanes(self) -> Int { masks.first_set_bit(@doubtful) }

inline fn Windows.cut(self, window: [u8], edit carry: Carry, place: ProofOnly<Place>) -> Cuts {
  require window.size == window_size
  proved require @is_usable and @is_for(place.scan.language) and place.scan.from <= place.at
  proved require every k in 0..window_size { window[k] == place.scan.byte(place.at + k) }
  proved require @is_carry(carry, place.scan, place.at)
  claim never panics
  claim every k in 0..min(result.sure_lanes() + 1, row_size) {
    has_bit(result.starts, k) == @is_start(place.scan, place.at + k)
  }

  claim every k in 0..row_size { result.codes[k] == @code_at(place.scan, place.at + k) }
  claim every k in 0..result.sure_lanes() { @is_sure(place.scan, place.at + k) }
  claim result.doubtful != 0 or @is_carry(carry, place.scan, place.at + row_size)

  bytes = rows.load(window, 0)
  seconds = rows.load(window, 1)
  var cuts = @cut_runs(bytes, seconds, edit carry, place)
  if not @pairs.is_empty {
    matches = @pairs.find([bytes, seconds, rows.load(window, 2)], edit cuts.codes, place)
    @join_operators(matches, edit cuts, edit carry.operator_tails, place)
  }

  prove if @pairs.is_empty {
    every k in 0..row_size + 1 { not @is_tail(place.scan, place.at + k) }
  }

  // A byte order mark's first byte may have a name's code, since other characters begin with it
  // too.
  unknown = cuts.starts & (lanes_equal(cuts.codes, no_code) | bom.mask(window, 0))

  cuts.doubtful = either_doubt(cuts.doubtful, unknown)
  cuts
}

inline fn either_doubt(a: u64, b: u64) -> u64 {
  claim masks.first_set_bit(result) == min(masks.first_set_bit(a), masks.first_set_bit(b))

  a | b
}

// Cuts a window as if every operator had one byte.
inline fn Windows.cut_runs(
  self,
  bytes: Row,
  seconds: Row,
  edit carry: Carry,
  place: ProofOnly<Place>,
) -> Cuts {
  proved require @byte_table.has_roles_of(place.scan.language)
    and @quoting.is_for(place.scan.language)
  proved require place.scan.from <= place.at
    and place.has_row(0, bytes)
    and place.has_row(1, seconds)
  proved require @is_carry(carry, place.scan, place.at)
  claim every k in 0..min(result.sure_lanes() + 1, row_size) {
    has_bit(result.starts, k) == @may_start(place.scan, place.at + k)
  }

  claim every k in 0..row_size { result.codes[k] == @byte_table.code_for(bytes[k]) }
  claim every k in 0..result.sure_lanes() {
    not @quoting.is_broken(place.scan, place.at + k) and not @is_tangled(place.scan, place.at + k)
  }

  claim carry.operator_tails == old carry.operator_tails
  claim if result.doubtful == 0 {
    @quoting.is_carry(carry.quoting, place.scan, place.at + row_size)
      and carry.words.is_at(place.scan, place.at + row_size)
      and carry.space == Int(@is_space(place.scan, place.at + row_size - 1))
  }

  classified = @byte_table.classify(bytes)
  enclosed = @quoting.find(bytes, seconds, edit carry.quoting, place)
  found = words.find(classified, bytes, seconds, edit carry.words, place)

  taken = enclosed.bodies | found.tails
  spaces = classified.lanes(:space) & ~taken
  starts = ~(taken | (spaces & lanes_after(spaces, edit carry.space)))
  tangled = found.tangled & ~enclosed.bodies

  spec known = min(masks.first_set_bit(enclosed.broken) + 1, row_size)
  prove every k in 0..known { has_bit(spaces, k) == @is_space(place.scan, place.at + k) }

  Cuts { starts, codes: classified.codes, doubtful: either_doubt(enclosed.broken, tangled) }
}

inline fn Windows.join_operators(
  self,
  matches: Matches,
  edit cuts: Cuts,
  edit carry: u64,
  place: ProofOnly<Place>,
) {
  proved require place.scan.from <= place.at and @are_tails(carry, place.scan, place.at)
  proved require every k in 0..row_size {
    has_bit(matches.lanes, k) == @pairs.is_match(place.scan, place.at + k)
      and has_bit(matches.triples, k) == @pairs.is_triple(place.scan, place.at + k)
  }

  proved require every k in 0..min(cuts.sure_lanes() + 1, row_size) {
    has_bit(cuts.starts, k) == @may_start(place.scan, place.at + k)
  }

  claim cuts.codes == old cuts.codes and cuts.sure_lanes() <= (old cuts).sure_lanes()
  claim every k in 0..min(cuts.sure_lanes() + 1, row_size) {
    has_bit(cuts.starts, k) == @is_start(place.scan, place.at + k)
  }

  claim cuts.doubtful != 0 or @are_tails(carry, place.scan, place.at + row_size)

  prove every k in 2..row_size { not has_bit(carry, k) }
  joined = matches.join(cuts.starts, edit carry)
  cuts.doubtful = either_doubt(cuts.doubtful, joined.tangled)
  prove every k in 0..cuts.sure_lanes() {
    not has_bit(joined.tangled, k)
      and has_bit(joined.heads, k)
        == (@is_candidate(place.scan, place.at + k) and not has_bit(joined.tails, k))
  }

  prove every k in 0..min(cuts.sure_lanes() + 1, row_size) {
    has_bit(joined.tails, k) == @is_tail(place.scan, place.at + k)
  }

  cuts.starts &= ~joined.tails
}
