// How far past a token's end the rules may look. A stretch, or a token in a hole, is cut from only
// so much of the source.

import ./language { Escape, Hole, Language, StringStyle }
import ./rules {
  byte_at, enclosed_end, end_at, is_spelled_at, kind_at, longest_across, longest_among, number_end,
  run_end, symbol_at, symbol_end, taken_symbol, unexpected_end,
}
import ./string_rules {
  are_tokens, bracket_change, line_end, longest_sigil, read_code, read_hole, read_text, template_at,
  text_end,
}
import ./token { Span }

// Returns how many bytes after a token may be read to find its end. For a number that's two, and
// unexpected bytes may end at the three of a byte order mark.
pub fn needed_by(language: Language) -> Size {
  claim is_enough(language, result)

  var most: Size = 3
  for symbol in language.symbols() { most = max(most, symbol.size) }
  for style in language.strings { most = max(most, needed_in(style)) }
  for style in language.comments {
    if style is :block(_, close) { most = max(most, close.size) }
  }

  most
}

fn needed_in(style: StringStyle) -> Size {
  claim is_enough_for(style, result)

  var most = style.close.size
  for sigil in style.sigils() { most = max(most, sigil.size) }
  most
}

pub spec fn is_enough(language: Language, lookahead: Int) -> Bool {
  lookahead >= 3
    and (every number in 0..language.symbol_count() { language.symbol(number).size <= lookahead })
    and (every style in language.strings { is_enough_for(style, lookahead) })
    and every style in language.comments {
      if style is :block(_, close) { close.size <= lookahead }
    }
}

spec fn is_enough_for(style: StringStyle, lookahead: Int) -> Bool {
  style.close.size <= lookahead
    and every number in 0..style.sigil_count() { style.sigil(number).size <= lookahead }
}

// Tokens of a source's first bytes are tokens of all of it, if they end far enough from the cut.
pub proof fn tokens_stay(
  language: Language,
  lookahead: Int,
  source: [u8],
  size: Int,
  spans: [Span],
) {
  require language.is_valid(), is_enough(language, lookahead), 0 <= size <= source.size
  require every span in spans { 0 <= span.start < span.end <= size - lookahead }
  require are_tokens(language, source[..size], spans)
  decreases spans.size
  claim are_tokens(language, source, spans)

  if spans.size == 0 { return }
  code = read_code(language, source[..size], spans[0].start)
  string_rules.code_is_inside(language, source[..size], spans[0].start)
  code_stays(language, lookahead, source, size, spans[0].start)
  tokens_stay(language, lookahead, source, size, spans[code.spans.size..])
}

// Each lemma from here on says that something is read alike in a source and in its first `size`
// bytes, if it ends far enough from the cut in either of them.
proof fn code_stays(language: Language, lookahead: Int, source: [u8], size: Int, start: Int) {
  spec whole = read_code(language, source, start)
  spec short = read_code(language, source[..size], start)

  require language.is_valid(), is_enough(language, lookahead), 0 <= start < size <= source.size
  require min(whole.end, short.end) + lookahead <= size
  decreases (size - start, 1)

  claim whole == short
  claim if kind_at(language, source, start) is :operator(_)
      or kind_at(language, source[..size], start) is :operator(_) {
    kind_at(language, source, start) == kind_at(language, source[..size], start)
  }

  text = source[..size]
  string_rules.code_is_inside(language, source, start)
  string_rules.code_is_inside(language, text, start)
  string_rules.token_is_inside(language, source, start)
  string_rules.token_is_inside(language, text, start)
  symbol_stays(language, source, size, start, language.symbol_count())
  if template_at(language, source, start) is some(index) {
    body = start + language.strings[index].open.size
    line_stays(source, size, body)
    if min(
      read_text(language, source, index, start, body, true).end,
      read_text(language, text, index, start, body, true).end,
    ) + lookahead <= size {
      text_stays(language, lookahead, source, size, index, start, body, true)
    }

    return
  }

  token_stays(language, lookahead, source, size, start)
}

proof fn line_stays(source: [u8], size: Int, at: Int) {
  require 0 <= at <= size <= source.size
  claim if min(line_end(source, at), line_end(source[..size], at)) + 2 <= size {
    line_end(source, at) == line_end(source[..size], at)
  }
}

proof fn text_stays(
  language: Language,
  lookahead: Int,
  source: [u8],
  size: Int,
  index: Int,
  start: Int,
  from: Int,
  is_first: Bool,
) {
  spec whole = read_text(language, source, index, start, from, is_first)
  spec short = read_text(language, source[..size], index, start, from, is_first)

  require language.is_valid(), is_enough(language, lookahead), 0 <= index < language.strings.size
  require 0 <= start <= from <= size <= source.size, min(whole.end, short.end) + lookahead <= size
  decreases (size - from, 0)

  claim whole == short

  string_rules.text_is_inside(language, source, index, start, from, is_first)
  string_rules.text_is_inside(language, source[..size], index, start, from, is_first)
  text_end_stays(language.strings[index], lookahead, source, size, from)
  stop = text_end(language.strings[index], source, from)
  if stop.hole is some(hole) {
    hole_stays(language, lookahead, source, size, index, hole, 0, stop.end)
  }
}

proof fn hole_stays(
  language: Language,
  lookahead: Int,
  source: [u8],
  size: Int,
  index: Int,
  hole: Hole,
  brackets: Int,
  at: Int,
) {
  spec whole = read_hole(language, source, index, hole, brackets, at)
  spec short = read_hole(language, source[..size], index, hole, brackets, at)

  require language.is_valid(), is_enough(language, lookahead), 0 <= index < language.strings.size
  require 0 <= at <= size <= source.size, min(whole.end, short.end) + lookahead <= size
  decreases (size - at, 2)

  claim whole == short

  string_rules.hole_is_inside(language, source, index, hole, brackets, at)
  string_rules.hole_is_inside(language, source[..size], index, hole, brackets, at)
  string_rules.code_is_inside(language, source[..size], at)
  code_stays(language, lookahead, source, size, at)
  unfold read_hole(language, source[..size], index, hole, brackets, at)
  next = read_code(language, source, at).end
  waiting = brackets + bracket_change(language, source, hole, at)
  if waiting < 0 {
    text_stays(language, lookahead, source, size, index, at, next, false)
  } else {
    hole_stays(language, lookahead, source, size, index, hole, waiting, next)
  }
}

pub proof fn text_end_stays(style: StringStyle, lookahead: Int, source: [u8], size: Int, at: Int) {
  require lookahead >= 2, is_enough_for(style, lookahead), 0 <= at <= size <= source.size
  require min(text_end(style, source, at).end, text_end(style, source[..size], at).end) + lookahead
    <= size
  decreases size - at
  claim identical(text_end(style, source, at), text_end(style, source[..size], at))

  close = style.close.bytes
  sigil_stays(style, source, size, at, style.sigil_count())
  if longest_sigil(style, source, at, style.sigil_count()) is some(number) {
    if number >= style.holes.size {
      text_end_stays(style, lookahead, source, size, at + style.sigil(number).size)
    }

    return
  }

  if style.escape == :prefix(byte_at(source, at)) {
    text_end_stays(style, lookahead, source, size, at + 2)
    return
  }

  if close.size == 0 or not is_spelled_at(source, at, close) {
    text_end_stays(style, lookahead, source, size, at + 1)
    return
  }

  if style.escape is :doubled_close and is_spelled_at(source, at + close.size, close) {
    text_end_stays(style, lookahead, source, size, at + 2 * close.size)
  }
}

proof fn sigil_stays(style: StringStyle, source: [u8], size: Int, at: Int, count: Int) {
  require 0 <= size <= source.size, 0 <= count
  require every number in 0..count { at + style.sigil(number).size <= size }
  claim longest_sigil(style, source, at, count) == longest_sigil(style, source[..size], at, count)

  if count > 0 { sigil_stays(style, source, size, at, count - 1) }
}

pub proof fn token_stays(language: Language, lookahead: Int, source: [u8], size: Int, start: Int) {
  require is_enough(language, lookahead), 0 <= size <= source.size
  require 0
    <= start
    < min(end_at(language, source, start), end_at(language, source[..size], start))
    <= size - lookahead
  claim kind_at(language, source, start) == kind_at(language, source[..size], start)
  claim end_at(language, source, start) == end_at(language, source[..size], start)

  text = source[..size]
  unfold kind_at(language, source, start)
  unfold end_at(language, source, start)
  unfold end_at(language, text, start)
  symbol_stays(language, source, size, start, language.symbol_count())
  if symbol_at(language, text, start) is some(longest) {
    rules.covers_longest(language, source, start, longest)
    edge = start + language.symbol(longest).size
    across_stays(language, lookahead, source, size, start, edge, language.symbol_count())
    symbol = taken_symbol(language, source, start, longest)
    symbol_end_stays(language, lookahead, source, size, start, symbol)
    return
  }

  number_stays(language, source, size, start, start + 1)
}

proof fn symbol_stays(language: Language, source: [u8], size: Int, start: Int, count: Int) {
  require 0 <= size <= source.size,
    0 <= count,
    every number in 0..count { start + language.symbol(number).size <= size }
  claim longest_among(language, source, start, count)
    == longest_among(language, source[..size], start, count)

  if count > 0 { symbol_stays(language, source, size, start, count - 1) }
}

proof fn across_stays(
  language: Language,
  lookahead: Int,
  source: [u8],
  size: Int,
  start: Int,
  edge: Int,
  count: Int,
) {
  require is_enough(language, lookahead), 0 <= count <= language.symbol_count()
  require 0 <= start <= edge, edge + lookahead <= size <= source.size
  claim longest_across(language, source, start, edge, count)
    == longest_across(language, source[..size], start, edge, count)

  if count > 0 {
    across_stays(language, lookahead, source, size, start, edge, count - 1)
  }
}

proof fn symbol_end_stays(
  language: Language,
  lookahead: Int,
  source: [u8],
  size: Int,
  start: Int,
  symbol: Int,
) {
  require is_enough(language, lookahead), 0 <= size <= source.size
  require min(
    symbol_end(language, source, start, symbol).end,
    symbol_end(language, source[..size], start, symbol).end,
  ) + lookahead <= size
  claim symbol_end(language, source, start, symbol)
    == symbol_end(language, source[..size], start, symbol)

  body = start + language.symbol(symbol).size
  string = symbol - language.operators.size
  comment = language.comments.get(string - language.strings.size)
  if language.strings.get(string) is some(style) {
    enclosed_stays(style.close.bytes, style.escape, style.is_multiline, source, size, body)
  }

  if comment is some(:line(_)) { enclosed_stays([], :nothing, false, source, size, body) }
  if comment is some(:block(_, close)) {
    enclosed_stays(close.bytes, :nothing, true, source, size, body)
  }
}

proof fn enclosed_stays(
  close: [u8],
  escape: Escape,
  is_multiline: Bool,
  source: [u8],
  size: Int,
  at: Int,
) {
  require 0 <= size <= source.size
  require min(
    enclosed_end(close, escape, is_multiline, source, at).end,
    enclosed_end(close, escape, is_multiline, source[..size], at).end,
  ) + max(close.size, 2) <= size
  decreases size - at
  claim enclosed_end(close, escape, is_multiline, source, at)
    == enclosed_end(close, escape, is_multiline, source[..size], at)

  if rules.is_cut_off(is_multiline, source, at) { return }
  if escape == :prefix(byte_at(source, at)) {
    next = if rules.is_cut_off(is_multiline, source, at + 1) { at + 1 } else { at + 2 }
    enclosed_stays(close, escape, is_multiline, source, size, next)
    return
  }

  if close.size == 0 or not is_spelled_at(source, at, close) {
    enclosed_stays(close, escape, is_multiline, source, size, at + 1)
    return
  }

  if escape is :doubled_close and is_spelled_at(source, at + close.size, close) {
    enclosed_stays(close, escape, is_multiline, source, size, at + 2 * close.size)
  }
}

proof fn number_stays(language: Language, source: [u8], size: Int, start: Int, at: Int) {
  require 0 <= at <= size <= source.size
  decreases size - at
  claim if min(
    number_end(language, source, start, at),
    number_end(language, source[..size], start, at),
  ) + 2 <= size {
    number_end(language, source, start, at) == number_end(language, source[..size], start, at)
  }

  if at + 2 <= size {
    number_stays(language, source, size, start, at + 1)
    number_stays(language, source, size, start, at + 2)
  }
}
