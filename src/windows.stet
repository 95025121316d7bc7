// Cuts a source 64 bytes at a time, with no branch for each token, until it meets one that it isn't
// sure of. The scanner looks at that one by itself, and then starts the windows again after it.

import lanes
import masks
import cpu/simd512
import ./byte_table { ByteTable, Classified, Role, has_role }
import ./language { Language }
import ./page { Draft, max_tokens, tokens_per_page }
import ./pairs { LongSymbol, Pairs }
import ./quoting { Quoting, QuotingCarry, begins_run }
import ./rows {
  Row, first_lane_comes_first, ones_never_fall, ones_up_to, lanes_equal, prefetch_distance,
  row_size,
}
import ./token { Code, code_of, kind_by_code, no_code, tag_of, unchecked_name }

// An operator that begins in a row's last lane may need two more bytes.
const window_size = row_size + 2

pub type Windows {
  // Without a byte table, every token is in doubt, and so is looked at by itself.
  is_usable: Bool,
  byte_table: ByteTable,
  pairs: Pairs,
  quoting: Quoting,
  symbols: ProofOnly<List<LongSymbol>>,
}

pub spec fn Windows.is_for(self, language: Language) -> Bool {
  opaque
  if @is_usable {
    language.is_valid()
      and @byte_table.has_roles_of(language)
      and @quoting.is_for(language)
      and @pairs.is_for(@symbols)
      and are_long_symbols(@symbols, language, @quoting, language.symbol_count())
      and (every byte: u8 {
        is_first_code(language, @quoting, byte, @byte_table.code_for(byte))
      })
      and every symbol in @symbols {
        @pairs.has(symbol) or @byte_table.code_for(symbol.spelling[0]) == no_code
      }
  }
}

pub fn Windows.new(language: Language) -> Windows {
  proved require language.is_valid()
  claim result.is_for(language)

  quoting = Quoting(language)
  symbols = long_symbols(language, quoting)
  var codes = first_byte_codes(language, quoting), pairs = Pairs()
  for first in Set.of(symbols.map(symbol => symbol.spelling[0])) {
    invariant pairs.is_for(symbols)

    pairs.add(first, symbols)
  }

  for done, symbol in symbols {
    invariant are_first_codes(language, quoting, codes)
    invariant every earlier in symbols[..done] {
      pairs.has(earlier) or codes[earlier.spelling[0]] == no_code
    }

    if not pairs.has(symbol) { codes[symbol.spelling[0]] = no_code }
  }

  table = ByteTable.of(language, codes)
  Windows {
    is_usable: table is not none,
    byte_table: table else ByteTable.empty(),
    pairs,
    quoting,
    symbols: proof_only(symbols),
  }
}

spec fn are_first_codes(language: Language, quoting: Quoting, codes: [Code; 256]) -> Bool {
  every byte: u8 { is_first_code(language, quoting, byte, codes[byte]) }
}

spec fn is_first_code(language: Language, quoting: Quoting, byte: u8, code: Code) -> Bool {
  code == no_code or match kind_by_code[code] {
    :space => language.spaces.has(byte)
    :name => language.name_start.has(byte)
      and (code == unchecked_name
        or every keyword in language.keywords { keyword.bytes.first() != byte })
    :number => language.number_start.has(byte) and has_plain_digits(language)
    :operator(index) => index < language.operators.size
      and language.symbol(index) == [byte]
      and not quoting.uses_byte(byte)
    else => quoting.opens(language, byte, kind_by_code[code])
  }
}

// The masks take the digit after a joiner to be in number_rest.
fn has_plain_digits(language: Language) -> Bool {
  claim result == every digit: u8 { not ('0' <= digit <= '9') or language.number_rest.has(digit) }

  every digit in 0..10 { language.number_rest.has('0' + u8(digit)) }
}

// Returns the code of a token that begins with each byte, if no longer symbol begins there.
fn first_byte_codes(language: Language, quoting: Quoting) -> [Code; 256] {
  proved require language.is_valid() and quoting.is_for(language)
  claim are_first_codes(language, quoting, result)

  proof unfold language.is_valid()
  has_numbers = has_plain_digits(language)
  var codes = [no_code; 256]
  for done, keyword in language.keywords {
    invariant are_first_codes(language, quoting, codes)
    invariant every earlier in language.keywords[..done] { codes[earlier[0]] == unchecked_name }

    codes[keyword[0]] = unchecked_name
  }

  for value in 0..256 {
    invariant are_first_codes(language, quoting, codes)
    invariant every keyword in language.keywords { codes[keyword[0]] == unchecked_name }

    byte = u8(value)
    if codes[byte] == unchecked_name { continue }
    if language.spaces.has(byte) { codes[byte] = code_of(tag_of(:space)) }
    if language.name_start.has(byte) { codes[byte] = code_of(tag_of(:name)) }
    if language.number_start.has(byte) and has_numbers { codes[byte] = code_of(tag_of(:number)) }
  }

  for (byte, kind) in quoting.openers {
    invariant are_first_codes(language, quoting, codes)

    codes[byte] = code_of(tag_of(kind))
  }

  // An escape outside a string gets no code, since the masks take it to hide a quote.
  for index, operator in language.operators {
    invariant are_first_codes(language, quoting, codes)

    if operator.size == 1 and not quoting.uses_byte(operator[0]) {
      codes[operator[0]] = code_of(tag_of(:operator(index)))
    }
  }

  codes
}

// Each long one of the language's first `count` symbols is listed, and each code is right.
spec fn are_long_symbols(
  symbols: [LongSymbol],
  language: Language,
  quoting: Quoting,
  count: Int,
) -> Bool {
  (every number in 0..count {
    language.symbol(number).size < 2
      or any symbol in symbols { symbol.spelling == language.symbol(number) }
  })
    and every symbol in symbols {
      symbol.code == no_code or is_plain_operator(symbol, language, quoting)
    }
}

spec fn is_plain_operator(symbol: LongSymbol, language: Language, quoting: Quoting) -> Bool {
  kind_by_code[symbol.code] is :operator(index)
    and index < language.operators.size
    and language.symbol(index) == symbol.spelling
    and every byte in symbol.spelling {
      not quoting.uses_byte(byte) and not begins_run(language, byte)
    }
}

// Only an operator gets a code, and only if none of its bytes would begin a run or a string.
fn long_symbols(language: Language, quoting: Quoting) -> List<LongSymbol> {
  claim are_long_symbols(result, language, quoting, language.symbol_count())

  run_starts = [Role.space, :name_start, :number_start]
  var symbols = List<LongSymbol>()
  for index, symbol in language.symbols() {
    invariant are_long_symbols(symbols, language, quoting, index)

    if symbol.size < 2 { continue }

    is_plain = index < language.operators.size and not symbol.bytes.any(byte => {
      quoting.uses_byte(byte) or run_starts.any(role => has_role(language, byte, role))
    })

    code = if is_plain { code_of(tag_of(:operator(index))) } else { no_code }
    symbols.push(LongSymbol { spelling: copy symbol.bytes, code })
  }

  symbols
}

// Adds the tokens from `from` on, and returns the start of the first one that it leaves out. That
// one is in doubt, or has the last byte before `stop`, or is where the draft became full. Or it has
// filled two windows, and its end is quicker to find alone.
pub simd fn Windows.cut_until_doubt(
  self,
  edit draft: Draft,
  source: [u8],
  from: Size,
  stop: Size,
) -> Size {
  require draft.base <= from < stop <= source.size, stop <= draft.reach(), not draft.is_full()
  proved require draft.covers(from)
  claim never panics
  claim terminates
  claim draft.base == old draft.base and draft.count < max_tokens
  claim from <= result < stop and draft.covers(result)

  var count = draft.count, earlier_count = draft.count
  var at = from, carry = Carry {}, padded = [u8(0); window_size]
  loop {
    invariant from <= at < stop and old draft.count <= count < tokens_per_page
    invariant draft.base == old draft.base and draft.count == old draft.count
    invariant are_rising(draft.starts, count, at - draft.base)
    invariant draft.count == 0 or draft.starts[0] == 0
    invariant if at == from {
      count == draft.count and carry == Carry {}
    } else {
      count > draft.count and draft.start_of(draft.count) == from
    }

    decreases stop - at

    window = if at + window_size <= source.size {
      source[at..at + window_size]
    } else {
      padded[..source.size - at].copy_from(source[at..])
      padded[..]
    }

    source.prefetch(at + prefetch_distance)
    cuts = @cut(window, edit carry)
    write_tokens(edit draft, count, cuts, u16(at - draft.base))
    proof first_lane_comes_first(cuts.starts)
    total = count + cuts.starts.count_ones()
    if cuts.doubtful != 0
        or total == earlier_count
        or at + row_size >= stop
        or total >= tokens_per_page {
      last_lane = min(masks.first_set_bit(cuts.doubtful), min(stop - at, row_size) - 1)
      proof ones_up_to(cuts.starts, last_lane)
      spec kept = count + count_ones(cuts.starts, last_lane + 1)
      prove are_rising(draft.starts, kept, at - draft.base + last_lane + 1)
      prove kept > draft.count and draft.start_of(draft.count) == from
      draft.count = total - (cuts.starts >> last_lane >> 1).count_ones() - 1
      return draft.base + draft.starts[draft.count]
    }

    (earlier_count, count) = (count, total)
    at += row_size
  }
}

// The first `count` starts are in order, with no two alike, and are all below `limit`.
spec fn are_rising(starts: [u16], count: Int, limit: Int) -> Bool {
  count <= starts.size and every j in 0..count {
    starts[j] < limit and every i in 0..j { starts[i] < starts[j] }
  }
}

// Writes a window's tokens from `index` on. It writes whole rows, whose other lanes mean nothing.
inline fn write_tokens(edit draft: Draft, index: Size, cuts: Cuts, offset: u16) {
  require index < tokens_per_page, offset <= u16.max_value() - 255
  proved require are_rising(draft.starts, index, offset)
  claim draft.base == old draft.base and draft.count == old draft.count
  claim every i in 0..index { draft.starts[i] == (old draft.starts)[i] }
  claim if has_bit(cuts.starts, 0) { draft.starts[index] == offset }
  claim every width in 0..=row_size {
    are_rising(draft.starts, index + count_ones(cuts.starts, width), offset + width)
  }

  lanes.store(edit draft.codes, index, simd512.compress_u8x64(cuts.codes, cuts.starts))
  starts = rows.list_lanes(cuts.starts)
  for k in 0..32 { draft.starts[index + k] = offset + starts[k] }
  if cuts.starts.count_ones() > 32 {
    for k in 0..32 { draft.starts[index + 32 + k] = offset + starts[32 + k] }
  }

  prove every i in index..index + count_ones(cuts.starts, row_size) {
    draft.starts[i] == offset + starts[i - index]
  }

  proof ones_never_fall(cuts.starts)
}

// What one window passes to the next. Most fields are 1 if its last byte was of that sort.
data Carry {
  quoting: QuotingCarry = QuotingCarry {},
  operator_tails: u64 = 0,
  name: u64 = 0,
  number: u64 = 0,
  exponent_mark: u64 = 0,
  space: u64 = 0,
}

// A token begins at each of `starts`, and has the code in that lane. The token that holds the first
// lane of `doubtful` begins in the right place, but may be wrong otherwise, as may all after it.
data Cuts { starts: u64, codes: Row, doubtful: u64 }

inline fn Windows.cut(self, window: [u8], edit carry: Carry) -> Cuts {
  require window.size == window_size
  claim never panics
  claim if old carry == Carry {} { has_bit(result.starts, 0) }

  bytes = rows.load(window, 0)
  seconds = rows.load(window, 1)
  classified = @byte_table.classify(bytes)
  enclosed = @quoting.find(bytes, seconds, edit carry.quoting)
  words = find_words(classified, seconds, edit carry)

  taken = enclosed.bodies | words.tails
  spaces = classified.lanes(:space) & ~taken
  var starts = ~(taken | (spaces & lanes_after(spaces, edit carry.space)))
  var codes = classified.codes, doubtful = enclosed.broken | (words.tangled & ~enclosed.bodies)
  if not @pairs.is_empty {
    joined = @pairs.join(
      [bytes, seconds, rows.load(window, 2)],
      starts,
      edit codes,
      edit carry.operator_tails,
    )
    starts &= ~joined.tails
    doubtful |= joined.tangled
  }

  Cuts { starts, codes, doubtful: doubtful | (starts & lanes_equal(codes, no_code)) }
}

// A word is a name or a number, and `tails` has each byte of one but its first. At a lane of
// `tangled`, a number has ended, though a name that began at one of its letters would go on.
data Words { tails: u64, tangled: u64 }

inline fn find_words(classified: Classified, seconds: Row, edit carry: Carry) -> Words {
  claim carry.operator_tails == old carry.operator_tails and carry.space == old carry.space
  claim if old carry.name == 0 and old carry.number == 0 { not has_bit(result.tails, 0) }

  names = runs_after(classified.lanes(:name_start), classified.lanes(:name_rest), edit carry.name)

  before_digit = masks.bitmask_x64(k => seconds[k] -% '0' < 10)
  after_mark = lanes_after(classified.lanes(:exponent_mark), edit carry.exponent_mark)
  joiners = classified.lanes(:number_joiner) | (classified.lanes(:sign) & after_mark)
  members = classified.lanes(:number_rest) | (joiners & before_digit)

  was_in_number = carry.number
  numbers = runs_after(classified.lanes(:number_start) & ~names, members, edit carry.number)
  Words { tails: names | numbers, tangled: ((numbers <<% 1) | was_in_number) & names & ~numbers }
}

// Returns each run of bits in `members` that directly follows a bit of `firsts`. Adding a run's
// lowest bit to it carries through the whole run.
inline fn runs_after(firsts: u64, members: u64, edit carry: u64) -> u64 {
  seconds = ((firsts <<% 1) | carry) & members
  runs = (members & ~(seconds +% members)) | seconds
  carry = (firsts | runs) >> 63
  runs
}

inline fn lanes_after(mask: u64, edit carry: u64) -> u64 {
  (mask <<% 1) | replace(edit carry, mask >> 63)
}
