// Bytes in front of a token never change how it's read. Each lemma here compares a source with its
// part from `front` on, and counts its places in that part.

import ./class { Class }
import ./language { Escape, Hole, Language, StringStyle }
import ./rules {
  block_closer, byte_at, closes_across, enclosed_end, end_at, is_spelled_at, kind_at,
  longest_across, longest_among, number_end, run_end, symbol_at, symbol_end, taken_symbol,
  unexpected_end,
}
import ./string_rules {
  Reading, are_tokens, bracket_change, line_end, longest_sigil, read_code, read_hole, read_text,
  template_at, text_end,
}
import ./token { Span, cover }

// The same tokens, each `distance` bytes later.
pub spec fn moved(spans: [Span], distance: Int) -> [Span] {
  spans.map(span => Span {
    kind: span.kind,
    start: span.start + distance,
    end: span.end + distance,
  })
}

spec fn is_moved(whole: Reading, part: Reading, front: Int) -> Bool {
  whole.spans == moved(part.spans, front) and whole.end == part.end + front
}

// `whole` and `part` are the tokens of each from `at` on.
pub proof fn tokens_move(
  language: Language,
  source: [u8],
  front: Int,
  at: Int,
  whole: [Span],
  part: [Span],
) {
  require language.is_valid(), 0 <= front <= source.size, 0 <= at
  require are_tokens(language, source, whole), cover(whole, front + at, source.size)
  require are_tokens(language, source[front..], part), cover(part, at, source.size - front)
  decreases part.size
  claim whole == moved(part, front)

  if part.size == 0 { return }
  code = read_code(language, source[front..], at)
  size = code.spans.size
  string_rules.code_is_inside(language, source[front..], at)
  code_moves(language, source, front, at)
  tokens_move(language, source, front, code.end, whole[size..], part[size..])
}

proof fn code_moves(language: Language, source: [u8], front: Int, start: Int) {
  require language.is_valid(), 0 <= front, 0 <= start < source.size - front
  decreases (source.size - front - start, 1)
  claim is_moved(
    read_code(language, source, front + start),
    read_code(language, source[front..], start),
    front,
  )

  token_moves(language, source, front, start)
  if template_at(language, source[front..], start) is some(index) {
    body = start + language.strings[index].open.size
    line_moves(source, front, body)
    text_moves(language, source, front, index, start, body, true)
  }
}

proof fn line_moves(source: [u8], front: Int, at: Int) {
  require 0 <= front <= source.size, 0 <= at
  decreases max(source.size - at, 0)
  claim line_end(source, front + at) == front + line_end(source[front..], at)

  if front + at < source.size { line_moves(source, front, at + 1) }
}

proof fn text_moves(
  language: Language,
  source: [u8],
  front: Int,
  index: Int,
  start: Int,
  from: Int,
  is_first: Bool,
) {
  require language.is_valid(), 0 <= index < language.strings.size
  require 0 <= front, 0 <= from <= source.size - front
  decreases (source.size - front - from, 0)
  claim is_moved(
    read_text(language, source, index, front + start, front + from, is_first),
    read_text(language, source[front..], index, start, from, is_first),
    front,
  )

  text_end_moves(language.strings[index], source, front, from)
  stop = text_end(language.strings[index], source[front..], from)
  if stop.hole is some(hole) {
    hole_moves(language, source, front, index, hole, 0, stop.end)
  }
}

proof fn hole_moves(
  language: Language,
  source: [u8],
  front: Int,
  index: Int,
  hole: Hole,
  brackets: Int,
  at: Int,
) {
  require language.is_valid(), 0 <= index < language.strings.size
  require 0 <= front, 0 <= at <= source.size - front
  decreases (source.size - front - at, 2)
  claim is_moved(
    read_hole(language, source, index, hole, brackets, front + at),
    read_hole(language, source[front..], index, hole, brackets, at),
    front,
  )

  if front + at == source.size { return }
  string_rules.code_is_inside(language, source[front..], at)
  code_moves(language, source, front, at)
  token_moves(language, source, front, at)
  next = read_code(language, source[front..], at).end
  waiting = brackets + bracket_change(language, source[front..], hole, at)
  if waiting < 0 {
    text_moves(language, source, front, index, at, next, false)
  } else {
    hole_moves(language, source, front, index, hole, waiting, next)
  }
}

proof fn text_end_moves(style: StringStyle, source: [u8], front: Int, at: Int) {
  spec whole = text_end(style, source, front + at)
  spec part = text_end(style, source[front..], at)

  require 0 <= front <= source.size, 0 <= at
  decreases max(source.size - at, 0)

  claim identical(whole.hole, part.hole) and whole.end == front + part.end

  if front + at >= source.size { return }
  sigil_moves(style, source, front, at, style.sigil_count())
  if longest_sigil(style, source[front..], at, style.sigil_count()) is some(number) {
    text_end_moves(style, source, front, at + style.sigil(number).size)
    return
  }

  text_end_moves(style, source, front, at + 1)
  text_end_moves(style, source, front, at + 2)
  if style.close.size > 0 {
    text_end_moves(style, source, front, at + 2 * style.close.size)
  }
}

proof fn sigil_moves(style: StringStyle, source: [u8], front: Int, at: Int, count: Int) {
  require 0 <= front <= source.size, 0 <= at, 0 <= count
  claim longest_sigil(style, source, front + at, count)
    == longest_sigil(style, source[front..], at, count)

  if count > 0 { sigil_moves(style, source, front, at, count - 1) }
}

proof fn token_moves(language: Language, source: [u8], front: Int, start: Int) {
  require 0 <= front, 0 <= start < source.size - front
  claim symbol_at(language, source, front + start) == symbol_at(language, source[front..], start)
  claim kind_at(language, source, front + start) == kind_at(language, source[front..], start)
  claim end_at(language, source, front + start) == front + end_at(language, source[front..], start)

  symbol_moves(language, source, front, start, language.symbol_count())
  symbol_moves(language, source, front, start, language.operators.size)
  if symbol_at(language, source[front..], start) is some(longest) {
    edge = start + language.symbol(longest).size
    across_moves(language, source, front, start, edge, language.symbol_count())
    symbol = taken_symbol(language, source[front..], start, longest)
    symbol_end_moves(language, source, front, start, symbol)
    return
  }

  run_moves(language.name_rest, source, front, start + 1)
  number_moves(language, source, front, start, start + 1)
  unexpected_moves(language, source, front, start + 1)
}

proof fn symbol_moves(language: Language, source: [u8], front: Int, start: Int, count: Int) {
  require 0 <= front <= source.size, 0 <= start, 0 <= count
  claim longest_among(language, source, front + start, count)
    == longest_among(language, source[front..], start, count)

  if count > 0 { symbol_moves(language, source, front, start, count - 1) }
}

proof fn across_moves(
  language: Language,
  source: [u8],
  front: Int,
  start: Int,
  edge: Int,
  count: Int,
) {
  require 0 <= front <= source.size, 0 <= start, 0 <= count
  claim longest_across(language, source, front + start, front + edge, count)
    == longest_across(language, source[front..], start, edge, count)

  if count == 0 { return }
  across_moves(language, source, front, start, edge, count - 1)
  if block_closer(language, count - 1) is some(close) {
    closer_moves(close, source, front, start + language.symbol(count - 1).size, edge)
  }
}

proof fn closer_moves(close: [u8], source: [u8], front: Int, at: Int, edge: Int) {
  require 0 <= front <= source.size, 0 <= at
  decreases max(edge - at, 0)
  claim closes_across(close, source, front + at, front + edge)
    == closes_across(close, source[front..], at, edge)

  if at < edge { closer_moves(close, source, front, at + 1, edge) }
}

proof fn symbol_end_moves(language: Language, source: [u8], front: Int, start: Int, symbol: Int) {
  spec whole = symbol_end(language, source, front + start, symbol)
  spec part = symbol_end(language, source[front..], start, symbol)

  require 0 <= front <= source.size, 0 <= start

  claim whole.is_closed == part.is_closed and whole.end == front + part.end

  body = start + language.symbol(symbol).size
  string = symbol - language.operators.size
  comment = language.comments.get(string - language.strings.size)
  if language.strings.get(string) is some(style) {
    enclosed_moves(style.close.bytes, style.escape, style.is_multiline, source, front, body)
  }

  if comment is some(:line(_)) { enclosed_moves([], :nothing, false, source, front, body) }
  if comment is some(:block(_, close)) {
    enclosed_moves(close.bytes, :nothing, true, source, front, body)
  }
}

proof fn enclosed_moves(
  close: [u8],
  escape: Escape,
  is_multiline: Bool,
  source: [u8],
  front: Int,
  at: Int,
) {
  spec whole = enclosed_end(close, escape, is_multiline, source, front + at)
  spec part = enclosed_end(close, escape, is_multiline, source[front..], at)

  require 0 <= front <= source.size, 0 <= at
  decreases max(source.size - at, 0)

  claim whole.is_closed == part.is_closed and whole.end == front + part.end

  if front + at >= source.size { return }
  enclosed_moves(close, escape, is_multiline, source, front, at + 1)
  enclosed_moves(close, escape, is_multiline, source, front, at + 2)
  if close.size > 0 {
    enclosed_moves(close, escape, is_multiline, source, front, at + 2 * close.size)
  }
}

proof fn run_moves(class: Class, source: [u8], front: Int, at: Int) {
  require 0 <= front <= source.size, 0 <= at
  decreases max(source.size - at, 0)
  claim run_end(class, source, front + at) == front + run_end(class, source[front..], at)

  if front + at < source.size { run_moves(class, source, front, at + 1) }
}

// A number looks back for an exponent's mark or an x, but never before its own first byte.
proof fn number_moves(language: Language, source: [u8], front: Int, start: Int, at: Int) {
  require 0 <= front <= source.size, 0 <= start < at
  decreases max(source.size - at, 0)
  claim number_end(language, source, front + start, front + at)
    == front + number_end(language, source[front..], start, at)

  if front + at < source.size {
    number_moves(language, source, front, start, at + 1)
    number_moves(language, source, front, start, at + 2)
  }
}

proof fn unexpected_moves(language: Language, source: [u8], front: Int, at: Int) {
  require 0 <= front <= source.size, 0 <= at
  decreases max(source.size - at, 0)
  claim unexpected_end(language, source, front + at)
    == front + unexpected_end(language, source[front..], at)

  if front + at < source.size { unexpected_moves(language, source, front, at + 1) }
}
