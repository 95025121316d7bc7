// What the tokens of a source are once holes and literals count. It builds on src/rules.stet, and
// like that it never runs, and shares no code with the tokenizer.

part proofs/string_rules

import ./language { Hole, Language, StringStyle }
import ./rules {
  as_index, byte_at, enclosed_end, end_at, is_line_break, is_spelled_at, is_token, kind_at,
  symbol_at,
}
import ./token { Kind, Span, cover }

// Says whether the spans are what `read_code` gives, from the first one's start, and on from there.
pub spec fn are_tokens(language: Language, source: [u8], spans: [Span]) -> Bool {
  decreases spans.size

  first = spans.first() else return true
  code = read_code(language, source, first.start).spans
  0 < code.size <= spans.size
    and spans[..code.size] == code
    and are_tokens(language, source, spans[code.size..])
}

// Some tokens, and where they end. If the source ends inside a string, `end` is past its size.
pub spec data Reading { spans: List<Span>, end: Int }

pub spec fn one_token(kind: Kind, start: Int, end: Int) -> Reading {
  Reading { spans: [Span { kind, start, end }], end }
}

pub spec fn Reading.followed_by(self, rest: Reading) -> Reading {
  Reading { spans: @spans + rest.spans, end: rest.end }
}

// The token that begins at `start`, in a hole or outside all strings. For a string with holes,
// that's all the tokens from its head to its tail.
pub spec fn read_code(language: Language, source: [u8], start: Int) -> Reading {
  opaque

  decreases (max(source.size - start, 0), 1)

  index = template_at(language, source, start)
    else return one_token(kind_at(language, source, start), start, end_at(language, source, start))

  style = language.strings[index]
  body = start + style.open.size
  limit = if style.is_multiline { source.size } else { line_end(source, body) }
  string = read_text(language, source, index, start, body, true)
  if string.end <= limit { string } else { one_token(:error(:unclosed_string), start, limit) }
}

// The rest of a string, from the piece that begins at `start`. Its text begins at `from`.
pub spec fn read_text(
  language: Language,
  source: [u8],
  index: Int,
  start: Int,
  from: Int,
  is_first: Bool,
) -> Reading {
  opaque

  require 0 <= index < language.strings.size
  decreases (max(source.size - from, 0), 0)

  stop = text_end(language.strings[index], source, from)
  piece = one_token(piece_kind(index, is_first, stop.hole is none), start, stop.end)
  hole = stop.hole else return piece
  piece.followed_by(read_hole(language, source, index, hole, 0, stop.end))
}

pub spec fn piece_kind(index: Int, is_first: Bool, is_last: Bool) -> Kind {
  style = as_index(index)
  if is_first {
    return if is_last { :string(style) } else { :string_head(style) }
  }

  if is_last { :string_tail(style) } else { :string_middle(style) }
}

// The rest of a string, from a place in a hole where `brackets` are waiting for their closers.
pub spec fn read_hole(
  language: Language,
  source: [u8],
  index: Int,
  hole: Hole,
  brackets: Int,
  at: Int,
) -> Reading {
  opaque

  require 0 <= index < language.strings.size
  decreases (max(source.size - at, 0), 2)

  if at >= source.size { return Reading { spans: [], end: source.size + 1 } }

  code = read_code(language, source, at)
  next = max(code.end, at + 1)  // No token is empty, but the recursion has to end plainly.
  waiting = brackets + bracket_change(language, source, hole, at)
  if waiting < 0 { return read_text(language, source, index, at, next, false) }
  code.followed_by(read_hole(language, source, index, hole, waiting, next))
}

// This is 1 if the token at `at` is one of the hole's brackets, and -1 if it's the closer.
pub spec fn bracket_change(language: Language, source: [u8], hole: Hole, at: Int) -> Int {
  :operator(number) = kind_at(language, source, at) else return 0
  operator = language.operators.get(number) else return 0
  if operator == hole.close { -1 } else if hole.brackets.has(operator) { 1 } else { 0 }
}

// The style of the string that begins at `start`, if that has holes or literals.
pub spec fn template_at(language: Language, source: [u8], start: Int) -> Int? {
  index = (try symbol_at(language, source, start)) - language.operators.size
  if language.strings.get(index) is some(style) and style.sigil_count() > 0 { index } else { none }
}

pub spec fn line_end(source: [u8], at: Int) -> Int {
  decreases max(source.size - at, 0)
  claim at <= result <= max(at, source.size)
  claim every i in at..result { not is_line_break(source, i) }
  claim result >= source.size or is_line_break(source, result)

  if at >= source.size or is_line_break(source, at) { at } else { line_end(source, at + 1) }
}

// Text ends with this hole's opener, or else with the string's closer or past the source's end.
pub spec data TextEnd { hole: Hole?, end: Int }

// Reads a string's text on from `at`. It's for `read_code` to say whether that's on one line.
pub spec fn text_end(style: StringStyle, source: [u8], at: Int) -> TextEnd {
  decreases max(source.size - at, 0)
  claim min(at, source.size) < result.end <= source.size + 1
  claim if result.hole is some(hole) { at < result.end <= source.size and style.holes.has(hole) }

  if at >= source.size { return TextEnd { hole: none, end: source.size + 1 } }

  close = style.close.bytes
  var next = at + 1
  if longest_sigil(style, source, at, style.sigil_count()) is some(number) {
    next = at + style.sigil(number).size
    if style.holes.get(number) is some(hole) { return TextEnd { hole, end: next } }
  } else if style.escape == :prefix(byte_at(source, at)) {
    next = at + 2
  } else if close.size > 0 and is_spelled_at(source, at, close) {
    is_doubled = style.escape is :doubled_close and is_spelled_at(source, at + close.size, close)
    if not is_doubled { return TextEnd { hole: none, end: at + close.size } }
    next = at + 2 * close.size
  }

  text_end(style, source, next)
}

// The number of the longest of the style's first `count` sigils that's spelled at `at`.
pub spec fn longest_sigil(style: StringStyle, source: [u8], at: Int, count: Int) -> Int? {
  decreases max(count, 0)
  claim if result is some(best) {
    0 <= best < count
      and style.sigil(best).size > 0
      and is_spelled_at(source, at, style.sigil(best))
  }

  if count <= 0 { return none }
  earlier = longest_sigil(style, source, at, count - 1)
  earlier_size = if earlier is some(best) { style.sigil(best).size } else { 0 }
  last = style.sigil(count - 1)
  if last.size > earlier_size and is_spelled_at(source, at, last) { count - 1 } else { earlier }
}
