// What the tokens of a source are, in terms of the declaration alone. None of this runs. The claims
// on the tokenizer say that it follows these rules, so they share no code with it.
// Here no string has holes or literals. src/string_rules.stet adds those.

import ./class { Class }
import ./language { Escape, Language }
import ./token { DeclarationIndex, Code, Kind, Span, is_code_for, unchecked_name }

// Says whether the span is the token that begins at its start.
pub spec fn is_token(language: Language, source: [u8], span: Span) -> Bool {
  span.kind == kind_at(language, source, span.start)
    and span.end == end_at(language, source, span.start)
}

pub spec fn kind_at(language: Language, source: [u8], start: Int) -> Kind {
  opaque
  if symbol_at(language, source, start) is some(longest) {
    symbol = taken_symbol(language, source, start, longest)
    kind = symbol_kind(language, symbol)
    is_closed = symbol_end(language, source, start, symbol).is_closed
    return if is_closed {
      kind
    } else if kind is :string(_) {
      :error(:unclosed_string)
    } else {
      :error(:unclosed_comment)
    }
  }

  first = byte_at(source, start)
  if is_bom_at(source, start) or language.spaces.has(first) { return :space }
  if language.name_start.has(first) and 0 <= start < source.size {
    return word_kind(
      language.keywords,
      source[start..run_end(language.name_rest, source, start + 1)],
    )
  }

  if language.number_start.has(first) { :number } else { :error(:unexpected_bytes) }
}

pub spec fn end_at(language: Language, source: [u8], start: Int) -> Int {
  opaque
  if symbol_at(language, source, start) is some(longest) {
    return symbol_end(language, source, start, taken_symbol(language, source, start, longest)).end
  }

  if is_bom_at(source, start) { return start + 3 }

  first = byte_at(source, start)
  if language.spaces.has(first) { return run_end(language.spaces, source, start + 1) }
  if language.name_start.has(first) { return run_end(language.name_rest, source, start + 1) }
  if language.number_start.has(first) { return number_end(language, source, start, start + 1) }
  unexpected_end(language, source, start + 1)
}

pub spec fn byte_at(source: [u8], at: Int) -> u8 {
  if 0 <= at < source.size { source[at] } else { 0 }
}

pub spec fn is_spelled_at(source: [u8], at: Int, spelling: [u8]) -> Bool {
  0 <= at and at + spelling.size <= source.size and source[at..at + spelling.size] == spelling
}

// Says whether a whole byte order mark begins at `at`.
pub spec fn is_bom_at(source: [u8], at: Int) -> Bool {
  byte_at(source, at) == 0xef
    and byte_at(source, at + 1) == 0xbb
    and byte_at(source, at + 2) == 0xbf
}

// The number of the longest symbol that's spelled at `start`. At a byte order mark only the
// operators count, and they're numbered first.
pub spec fn symbol_at(language: Language, source: [u8], start: Int) -> Int? {
  count = if is_bom_at(source, start) { language.operators.size } else { language.symbol_count() }
  longest_among(language, source, start, count)
}

pub spec fn longest_among(language: Language, source: [u8], start: Int, count: Int) -> Int? {
  decreases max(count, 0)
  claim if result is some(best) {
    0 <= best < count and is_spelled_at(source, start, language.symbol(best))
  }

  claim every other in 0..count {
    if is_spelled_at(source, start, language.symbol(other)) {
      result is some(best) and language.symbol(other).size <= language.symbol(best).size
    }
  }

  if count <= 0 { return none }
  earlier = longest_among(language, source, start, count - 1)
  last = language.symbol(count - 1)
  if not is_spelled_at(source, start, last) { return earlier }
  if earlier is some(best) and language.symbol(best).size >= last.size {
    earlier
  } else {
    count - 1
  }
}

// The symbol that the token begins with. That's the longest, unless it opens a block comment and a
// shorter one closes across its end, as `/*` does across `/**` in `/**/`.
pub spec fn taken_symbol(language: Language, source: [u8], start: Int, longest: Int) -> Int {
  if block_closer(language, longest) is none { return longest }
  edge = start + language.symbol(longest).size
  longest_across(language, source, start, edge, language.symbol_count()) else longest
}

pub spec fn block_closer(language: Language, symbol: Int) -> [u8]? {
  comment = language.comments.get(symbol - language.operators.size - language.strings.size)
  if comment is some(:block(_, close)) { close.bytes } else { none }
}

// The longest of the first `count` symbols that opens a comment which closes across `edge`.
pub spec fn longest_across(
  language: Language,
  source: [u8],
  start: Int,
  edge: Int,
  count: Int,
) -> Int? {
  decreases max(count, 0)
  claim if result is some(best) {
    0 <= best < count and opens_across(language, source, start, edge, best)
  }

  claim every other in 0..count {
    if opens_across(language, source, start, edge, other) {
      result is some(best) and language.symbol(other).size <= language.symbol(best).size
    }
  }

  if count <= 0 { return none }
  earlier = longest_across(language, source, start, edge, count - 1)
  if not opens_across(language, source, start, edge, count - 1) { return earlier }
  if earlier is some(best) and language.symbol(best).size >= language.symbol(count - 1).size {
    earlier
  } else {
    count - 1
  }
}

pub spec fn opens_across(
  language: Language,
  source: [u8],
  start: Int,
  edge: Int,
  symbol: Int,
) -> Bool {
  open = language.symbol(symbol)
  block_closer(language, symbol) is some(close)
    and is_spelled_at(source, start, open)
    and closes_across(close, source, start + open.size, edge)
}

// Says whether the first closer from `at` on begins before `edge`, and ends after it.
pub spec fn closes_across(close: [u8], source: [u8], at: Int, edge: Int) -> Bool {
  decreases max(edge - at, 0)

  if at >= edge { return false }
  if is_spelled_at(source, at, close) { return at + close.size > edge }
  closes_across(close, source, at + 1, edge)
}

pub spec fn symbol_kind(language: Language, symbol: Int) -> Kind {
  string = symbol - language.operators.size
  comment = string - language.strings.size
  if string < 0 { return :operator(as_index(symbol)) }
  if comment < 0 { :string(as_index(string)) } else { :comment(as_index(comment)) }
}

// No language that's accepted has an index out of this range.
pub spec fn as_index(index: Int) -> DeclarationIndex {
  if 0 <= index < token.max_declarations { index } else { 0 }
}

// The kind of a whole name.
pub spec fn word_kind(keywords: [Text], word: [u8]) -> Kind {
  index = keywords.find_where(keyword => keyword.bytes == word) else return :name
  :keyword(as_index(index))
}

pub spec fn run_end(class: Class, source: [u8], at: Int) -> Int {
  decreases max(source.size - at, 0)
  claim at <= result <= max(at, source.size)
  claim every i in at..result { class.has(byte_at(source, i)) }
  claim result >= source.size or not class.has(byte_at(source, result))

  if at < source.size and class.has(byte_at(source, at)) {
    run_end(class, source, at + 1)
  } else {
    at
  }
}

// Reads the number that begins at `start` on from `at`.
pub spec fn number_end(language: Language, source: [u8], start: Int, at: Int) -> Int {
  decreases max(source.size - at, 0)
  claim at <= result <= max(at, source.size)

  if at >= source.size { return at }
  if language.number_rest.has(byte_at(source, at)) {
    return number_end(language, source, start, at + 1)
  }

  if not joins_number(language, source, at, has_x(source, start, at)) { return at }
  number_end(language, source, start, at + 2)
}

// Says whether a joiner or an exponent's sign is at `at`, with a digit after it. Once a number has
// had an x, an e is a hexadecimal digit, and no exponent's mark.
pub spec fn joins_number(language: Language, source: [u8], at: Int, is_hex: Bool) -> Bool {
  (byte, last) = (byte_at(source, at), byte_at(source, at - 1))
  is_sign =
    byte is '+' | '-' and language.exponent_marks.has(last) and not (is_hex and last is 'e' | 'E')
  (is_sign or language.number_joiners.has(byte)) and '0' <= byte_at(source, at + 1) <= '9'
}

pub spec fn has_x(source: [u8], from: Int, to: Int) -> Bool {
  any at in from..to { byte_at(source, at) is 'x' | 'X' }
}

pub spec fn unexpected_end(language: Language, source: [u8], at: Int) -> Int {
  decreases max(source.size - at, 0)
  claim at <= result <= max(at, source.size)
  claim every i in at..result { not ends_unexpected(language, source, i) }
  claim ends_unexpected(language, source, result)

  if ends_unexpected(language, source, at) { at } else { unexpected_end(language, source, at + 1) }
}

pub spec fn ends_unexpected(language: Language, source: [u8], at: Int) -> Bool {
  at >= source.size or may_begin_token(language, byte_at(source, at)) or is_bom_at(source, at)
}

pub spec fn may_begin_token(language: Language, byte: u8) -> Bool {
  language.spaces.has(byte)
    or language.name_start.has(byte)
    or language.number_start.has(byte)
    or any symbol in 0..language.symbol_count() { language.symbol(symbol).first() == byte }
}

pub spec data Ending { is_closed: Bool, end: Int }

// How the token ends that begins with the given symbol.
pub spec fn symbol_end(language: Language, source: [u8], start: Int, symbol: Int) -> Ending {
  body = start + language.symbol(symbol).size
  string = symbol - language.operators.size
  if language.strings.get(string) is some(style) {
    return enclosed_end(style.close.bytes, style.escape, style.is_multiline, source, body)
  }

  match language.comments.get(string - language.strings.size) {
    some(:line(_)) => Ending {
      is_closed: true,
      end: enclosed_end([], :nothing, false, source, body).end,
    }
    some(:block(_, close)) => enclosed_end(close.bytes, :nothing, true, source, body)
    none => Ending { is_closed: true, end: body }
  }
}

// Reads a string or a comment on from `at`. A line comment's `close` is empty.
pub spec fn enclosed_end(
  close: [u8],
  escape: Escape,
  is_multiline: Bool,
  source: [u8],
  at: Int,
) -> Ending {
  decreases max(source.size - at, 0)
  claim at <= result.end <= max(at, source.size)

  if is_cut_off(is_multiline, source, at) { return Ending { is_closed: false, end: at } }

  var next = at + 1
  if escape == :prefix(byte_at(source, at)) {
    if not is_cut_off(is_multiline, source, next) { next += 1 }
  } else if close.size > 0 and is_spelled_at(source, at, close) {
    is_doubled = escape is :doubled_close and is_spelled_at(source, at + close.size, close)
    if not is_doubled { return Ending { is_closed: true, end: at + close.size } }
    next = at + 2 * close.size
  }

  enclosed_end(close, escape, is_multiline, source, next)
}

pub spec fn is_cut_off(is_multiline: Bool, source: [u8], at: Int) -> Bool {
  at >= source.size or (not is_multiline and is_line_break(source, at))
}

pub spec fn is_line_break(source: [u8], at: Int) -> Bool {
  byte_at(source, at) == '\n' or (byte_at(source, at) == '\r' and byte_at(source, at + 1) == '\n')
}

// A comment closes across a place just when the closer that ends it lies across that place.
pub proof fn ends_across(close: [u8], source: [u8], at: Int, edge: Int) {
  spec ending = enclosed_end(close, :nothing, true, source, at)

  require 0 <= at
  decreases max(source.size - at, 0)

  claim if ending.is_closed { at + close.size <= ending.end and close.size > 0 }
  claim closes_across(close, source, at, edge)
    == (ending.is_closed and ending.end - close.size < edge < ending.end)

  if at < source.size { ends_across(close, source, at + 1, edge) }
}

// No token is shorter than the longest symbol that's spelled at its start.
pub proof fn covers_longest(language: Language, source: [u8], start: Int, longest: Int) {
  spec symbol = taken_symbol(language, source, start, longest)
  spec edge = start + language.symbol(longest).size

  require 0 <= start

  claim edge <= symbol_end(language, source, start, symbol).end

  if block_closer(language, symbol) is some(close) {
    ends_across(close, source, start + language.symbol(symbol).size, edge)
  }
}

pub proof fn number_goes_on(language: Language, source: [u8], start: Int, from: Int, to: Int) {
  require 0 <= from <= to <= source.size,
    every at in from..to { language.number_rest.has(source[at]) }
  claim number_end(language, source, start, from) == number_end(language, source, start, to)

  if from < to { number_goes_on(language, source, start, from, to - 1) }
}

// Says whether a draft has the right token, though it may not yet know a name from a keyword.
pub spec fn is_drafted(language: Language, source: [u8], code: Code, start: Int, end: Int) -> Bool {
  kind = kind_at(language, source, start)
  0 <= start < end <= source.size
    and end == end_at(language, source, start)
    and if code == unchecked_name {
      kind == word_kind(language.keywords, source[start..end])
    } else {
      is_code_for(code, kind)
    }
}

// No symbol of one byte begins as a space, a name or a number does.
pub proof fn run_is_no_symbol(language: Language, source: [u8], start: Int) {
  spec first = byte_at(source, start)

  require language.is_valid()

  claim not language.is_ambiguous_start(first)
  claim if symbol_at(language, source, start) is some(number) and language.symbol(number).size < 2 {
    not (language.spaces.has(first)
      or language.name_start.has(first)
      or language.number_start.has(first))
  }
}

pub proof fn only_symbol_of_size(language: Language, source: [u8], start: Int, number: Int) {
  require language.is_valid(), 0 <= number < language.symbol_count()
  require is_spelled_at(source, start, language.symbol(number)), not is_bom_at(source, start)
  require if symbol_at(language, source, start) is some(best) {
    language.symbol(best).size <= language.symbol(number).size
  }

  claim symbol_at(language, source, start) == number
}
