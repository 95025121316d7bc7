// What follows from the rules for holes.

part of string_rules

pub proof fn token_is_inside(language: Language, source: [u8], start: Int) {
  require language.is_valid(), 0 <= start < source.size
  claim start < end_at(language, source, start) <= source.size
  claim kind_at(language, source, start) is not :string_head(_)
    | :string_middle(_)
    | :string_tail(_)
  claim if kind_at(language, source, start) is :operator(number) {
    number < language.operators.size
      and template_at(language, source, start) is none
      and language.operators[number].bytes == source[start..end_at(language, source, start)]
  }
}

pub proof fn code_is_inside(language: Language, source: [u8], start: Int) {
  spec code = read_code(language, source, start)

  require language.is_valid(), 0 <= start < source.size
  decreases (source.size - start, 1)

  claim start < code.end <= source.size and cover(code.spans, start, code.end)
  claim if template_at(language, source, start) is some(index) {
    start < start + language.strings[index].open.size <= code.end
  }

  if template_at(language, source, start) is some(index) {
    text_is_inside(language, source, index, start, start + language.strings[index].open.size, true)
  }
}

pub proof fn text_is_inside(
  language: Language,
  source: [u8],
  index: Int,
  start: Int,
  from: Int,
  is_first: Bool,
) {
  spec text = read_text(language, source, index, start, from, is_first)

  require language.is_valid(), 0 <= index < language.strings.size, 0 <= start <= from <= source.size
  decreases (source.size - from, 0)

  claim from < text_end(language.strings[index], source, from).end <= text.end
  claim if text.end <= source.size { cover(text.spans, start, text.end) }

  stop = text_end(language.strings[index], source, from)
  if stop.hole is some(hole) { hole_is_inside(language, source, index, hole, 0, stop.end) }
}

pub proof fn hole_is_inside(
  language: Language,
  source: [u8],
  index: Int,
  hole: Hole,
  brackets: Int,
  at: Int,
) {
  spec rest = read_hole(language, source, index, hole, brackets, at)

  require language.is_valid(), 0 <= index < language.strings.size, 0 <= at <= source.size
  decreases (source.size - at, 2)

  claim at < rest.end and (at == source.size or read_code(language, source, at).end < rest.end)
  claim if rest.end <= source.size { cover(rest.spans, at, rest.end) }

  if at == source.size { return }
  code = read_code(language, source, at)
  waiting = brackets + bracket_change(language, source, hole, at)
  code_is_inside(language, source, at)
  text_is_inside(language, source, index, at, code.end, false)
  hole_is_inside(language, source, index, hole, waiting, code.end)
}

pub proof fn code_is_tokens(language: Language, source: [u8], start: Int) {
  require language.is_valid(), 0 <= start < source.size
  claim are_tokens(language, source, read_code(language, source, start).spans)
}

pub proof fn tokens_join(language: Language, source: [u8], first: [Span], second: [Span]) {
  require are_tokens(language, source, first), are_tokens(language, source, second)
  decreases first.size
  claim are_tokens(language, source, first + second)

  if first.size == 0 { return }
  size = read_code(language, source, first[0].start).spans.size
  tokens_join(language, source, first[size..], second)
}

pub spec fn is_alone(language: Language, source: [u8], span: Span) -> Bool {
  read_code(language, source, span.start).spans == [span]
}

pub proof fn lone_tokens(language: Language, source: [u8], spans: [Span]) {
  require every span in spans { is_alone(language, source, span) }
  decreases spans.size
  claim are_tokens(language, source, spans)

  if spans.size > 0 { lone_tokens(language, source, spans[1..]) }
}

// No hole opener or literal of any style begins with a byte from `start` up to `end`.
pub spec fn has_no_sigil(language: Language, source: [u8], start: Int, end: Int) -> Bool {
  every at in start..end { not begins_sigil(language, byte_at(source, at)) }
}

pub spec fn begins_sigil(language: Language, byte: u8) -> Bool {
  any style in language.strings { style.begins_sigil(byte) }
}

// A token with no sigil in it is read as if there were no holes or literals.
pub proof fn token_without_sigil(language: Language, source: [u8], span: Span) {
  require language.is_valid(), 0 <= span.start < source.size, is_token(language, source, span)
  require template_at(language, source, span.start) is none
    or has_no_sigil(language, source, span.start, span.end)
  claim is_alone(language, source, span)

  if template_at(language, source, span.start) is some(index) {
    style = language.strings[index]
    body = span.start + style.open.size
    text_without_sigil(style, source, body)
    text_is_inside(language, source, index, span.start, body, true)
  }
}

proof fn text_without_sigil(style: StringStyle, source: [u8], at: Int) {
  spec plain = enclosed_end(style.close.bytes, style.escape, style.is_multiline, source, at)
  spec limit = if style.is_multiline { source.size } else { line_end(source, at) }
  spec stop = text_end(style, source, at)

  require 0 <= at <= source.size, style.close.size > 0, not style.never_closes()
  require every i in at..plain.end { not style.begins_sigil(byte_at(source, i)) }
  decreases source.size - at

  claim if plain.is_closed {
    stop.hole is none and stop.end == plain.end and plain.end <= limit
  } else {
    plain.end == limit and stop.end > limit
  }

  close = style.close.bytes
  if rules.is_cut_off(style.is_multiline, source, at) { return }
  if style.escape == :prefix(source[at]) {
    if not rules.is_cut_off(style.is_multiline, source, at + 1) {
      text_without_sigil(style, source, at + 2)
    }

    return
  }

  if not is_spelled_at(source, at, close) {
    text_without_sigil(style, source, at + 1)
    return
  }

  if style.escape is :doubled_close and is_spelled_at(source, at + close.size, close) {
    text_without_sigil(style, source, at + 2 * close.size)
  }
}
