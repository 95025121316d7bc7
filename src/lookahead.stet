// How far past a token's end the rules may look. A stretch is cut from only so much of the source.

import ./language { Escape, Language }
import ./rules {
  are_tokens, byte_at, enclosed_end, end_at, is_spelled_at, is_token, kind_at, longest_among,
  number_end, run_end, symbol_at, symbol_end, unexpected_end,
}
import ./token { Span }

// Returns how many bytes after a token may be read to find its end. For a number that's two.
pub fn needed_by(language: Language) -> Size {
  claim is_enough(language, result)

  var most: Size = 2
  for symbol in language.symbols() { most = max(most, symbol.size) }
  for style in language.strings {
    most = max(most, style.close.size)
    for mark in style.marks() { most = max(most, mark.size) }
  }

  for style in language.comments {
    if style is :block(_, close) { most = max(most, close.size) }
  }

  most
}

pub spec fn is_enough(language: Language, lookahead: Int) -> Bool {
  lookahead >= 2
    and (every number in 0..language.symbol_count() { language.symbol(number).size <= lookahead })
    and (every style in language.strings { style.close.size <= lookahead })
    and every style in language.comments {
      if style is :block(_, close) { close.size <= lookahead }
    }
}

// Tokens of a source's first bytes are tokens of all of it, if they end far enough from the cut.
pub proof fn tokens_stay(
  language: Language,
  lookahead: Int,
  source: [u8],
  size: Int,
  spans: [Span],
) {
  require is_enough(language, lookahead), 0 <= size <= source.size
  require every span in spans { 0 <= span.start < span.end <= size - lookahead }
  require are_tokens(language, source[..size], spans)
  claim are_tokens(language, source, spans)

  prove every span in spans { is_token(language, source, span) } by {
    token_stays(language, lookahead, source, size, span.start)
  }
}

proof fn token_stays(language: Language, lookahead: Int, source: [u8], size: Int, start: Int) {
  require is_enough(language, lookahead), 0 <= size <= source.size
  require 0 <= start < end_at(language, source[..size], start) <= size - lookahead
  claim kind_at(language, source, start) == kind_at(language, source[..size], start)
  claim end_at(language, source, start) == end_at(language, source[..size], start)

  text = source[..size]
  unfold kind_at(language, source, start)
  unfold end_at(language, source, start)
  unfold end_at(language, text, start)
  symbol_stays(language, source, size, start, language.symbol_count())
  if symbol_at(language, text, start) is some(symbol) {
    symbol_end_stays(language, lookahead, source, size, start, symbol)
    return
  }

  number_stays(language, source, size, start + 1)
}

proof fn symbol_stays(language: Language, source: [u8], size: Int, start: Int, count: Int) {
  require 0 <= size <= source.size,
    0 <= count,
    every number in 0..count { start + language.symbol(number).size <= size }
  claim longest_among(language, source, start, count)
    == longest_among(language, source[..size], start, count)

  if count > 0 { symbol_stays(language, source, size, start, count - 1) }
}

proof fn symbol_end_stays(
  language: Language,
  lookahead: Int,
  source: [u8],
  size: Int,
  start: Int,
  symbol: Int,
) {
  require is_enough(language, lookahead), 0 <= size <= source.size
  require symbol_end(language, source[..size], start, symbol).end + lookahead <= size
  claim symbol_end(language, source, start, symbol)
    == symbol_end(language, source[..size], start, symbol)

  body = start + language.symbol(symbol).size
  string = symbol - language.operators.size
  comment = language.comments.get(string - language.strings.size)
  if language.strings.get(string) is some(style) {
    enclosed_stays(style.close.bytes, style.escape, style.is_multiline, source, size, body)
  }

  if comment is some(:line(_)) { enclosed_stays([], :nothing, false, source, size, body) }
  if comment is some(:block(_, close)) {
    enclosed_stays(close.bytes, :nothing, true, source, size, body)
  }
}

proof fn enclosed_stays(
  close: [u8],
  escape: Escape,
  is_multiline: Bool,
  source: [u8],
  size: Int,
  at: Int,
) {
  require 0 <= size <= source.size
  require enclosed_end(close, escape, is_multiline, source[..size], at).end + max(close.size, 2)
    <= size
  decreases size - at
  claim enclosed_end(close, escape, is_multiline, source, at)
    == enclosed_end(close, escape, is_multiline, source[..size], at)

  if rules.is_cut_off(is_multiline, source, at) { return }
  if escape == :prefix(byte_at(source, at)) {
    next = if rules.is_cut_off(is_multiline, source, at + 1) { at + 1 } else { at + 2 }
    enclosed_stays(close, escape, is_multiline, source, size, next)
    return
  }

  if close.size == 0 or not is_spelled_at(source, at, close) {
    enclosed_stays(close, escape, is_multiline, source, size, at + 1)
    return
  }

  if escape is :doubled_close and is_spelled_at(source, at + close.size, close) {
    enclosed_stays(close, escape, is_multiline, source, size, at + 2 * close.size)
  }
}

proof fn number_stays(language: Language, source: [u8], size: Int, at: Int) {
  require 0 <= at <= size <= source.size
  decreases size - at
  claim if number_end(language, source[..size], at) + 2 <= size {
    number_end(language, source, at) == number_end(language, source[..size], at)
  }

  if at + 2 <= size {
    number_stays(language, source, size, at + 1)
    number_stays(language, source, size, at + 2)
  }
}
