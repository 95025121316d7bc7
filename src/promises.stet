// What the rules for holes promise of any source's tokens: strings nest properly, and a token in a
// hole is the one that would begin there outside a string.

import ./language { Hole, Language }
import ./rules { end_at, is_token, kind_at }
import ./string_rules {
  are_tokens, bracket_change, code_is_inside, hole_is_inside, read_code, read_hole, read_text,
  template_at, text_end, text_is_inside, token_is_inside,
}
import ./token { Span, strings_nest }

pub proof fn tokens_nest(language: Language, source: [u8], spans: [Span]) {
  require language.is_valid(), are_tokens(language, source, spans)
  require every span in spans { 0 <= span.start < source.size }
  decreases spans.size
  claim strings_nest(spans, [])

  if spans.size == 0 { return }
  code = read_code(language, source, spans[0].start).spans
  tokens_nest(language, source, spans[code.size..])
  code_nests(language, source, spans[0].start, spans[code.size..], [])
}

proof fn code_nests(language: Language, source: [u8], start: Int, later: [Span], open: [Int]) {
  require language.is_valid(), 0 <= start < source.size, strings_nest(later, open)
  decreases (source.size - start, 1)
  claim strings_nest(read_code(language, source, start).spans + later, open)

  if template_at(language, source, start) is some(index) {
    body = start + language.strings[index].open.size
    if read_text(language, source, index, start, body, true).end <= source.size {
      text_nests(language, source, index, start, body, true, later, open)
    }
  }
}

proof fn text_nests(
  language: Language,
  source: [u8],
  index: Int,
  start: Int,
  from: Int,
  is_first: Bool,
  later: [Span],
  open: [Int],
) {
  spec text = read_text(language, source, index, start, from, is_first)

  require language.is_valid(), 0 <= index < language.strings.size, 0 <= start <= from <= source.size
  require text.end <= source.size, strings_nest(later, open)
  decreases (source.size - from, 0)

  claim strings_nest(text.spans + later, if is_first { open } else { open + [index] })

  unfold language.is_valid()
  unfold read_text(language, source, index, start, from, is_first)
  stop = text_end(language.strings[index], source, from)
  if stop.hole is some(hole) {
    hole_nests(language, source, index, hole, 0, stop.end, later, open)
    prove (text.spans + later)[1..]
      == read_hole(language, source, index, hole, 0, stop.end).spans + later
  }
}

proof fn hole_nests(
  language: Language,
  source: [u8],
  index: Int,
  hole: Hole,
  brackets: Int,
  at: Int,
  later: [Span],
  open: [Int],
) {
  spec rest = read_hole(language, source, index, hole, brackets, at)

  require language.is_valid(), 0 <= index < language.strings.size, 0 <= at <= source.size
  require rest.end <= source.size, strings_nest(later, open)
  decreases (source.size - at, 2)

  claim strings_nest(rest.spans + later, open + [index])

  code_is_inside(language, source, at)
  next = read_code(language, source, at).end
  waiting = brackets + bracket_change(language, source, hole, at)
  if waiting < 0 {
    // The hole has ended, and the string's text goes on.
    text_nests(language, source, index, at, next, false, later, open)
    return
  }

  hole_nests(language, source, index, hole, waiting, next, later, open)
  after = read_hole(language, source, index, hole, waiting, next).spans + later
  code_nests(language, source, at, after, open + [index])
}

// A middle or a tail begins with a whole operator. Any other token depends only on where it begins,
// and not on the strings around it.
pub spec fn is_in_place(language: Language, source: [u8], span: Span) -> Bool {
  match span.kind {
    :string_middle(style) | :string_tail(style) => style < language.strings.size
      and language.strings[style].holes.size > 0
      and kind_at(language, source, span.start) is :operator(_)
      and end_at(language, source, span.start) < span.end
    else => read_code(language, source, span.start).spans.first() == span
  }
}

spec fn are_in_place(language: Language, source: [u8], spans: [Span]) -> Bool {
  every span in spans { is_in_place(language, source, span) }
}

pub proof fn tokens_are_in_place(language: Language, source: [u8], spans: [Span]) {
  require language.is_valid(), are_tokens(language, source, spans)
  require every span in spans { 0 <= span.start < source.size }
  decreases spans.size
  claim are_in_place(language, source, spans)

  if spans.size == 0 { return }
  code = read_code(language, source, spans[0].start).spans
  tokens_are_in_place(language, source, spans[code.size..])
  code_is_in_place(language, source, spans[0].start)
}

proof fn code_is_in_place(language: Language, source: [u8], start: Int) {
  require language.is_valid(), 0 <= start < source.size
  decreases (source.size - start, 1)
  claim are_in_place(language, source, read_code(language, source, start).spans)

  if template_at(language, source, start) is some(index) {
    body = start + language.strings[index].open.size
    text_is_in_place(language, source, index, start, body, true)
  }
}

// The first piece's place is for the caller to show.
proof fn text_is_in_place(
  language: Language,
  source: [u8],
  index: Int,
  start: Int,
  from: Int,
  is_first: Bool,
) {
  spec spans = read_text(language, source, index, start, from, is_first).spans
  spec stop = text_end(language.strings[index], source, from)

  require language.is_valid(), 0 <= index < language.strings.size, 0 <= from <= source.size
  decreases (source.size - from, 0)

  claim spans.size > 0 and are_in_place(language, source, spans[1..])
  claim spans[0] == Span {
    kind: string_rules.piece_kind(index, is_first, stop.hole is none),
    start,
    end: stop.end,
  }

  if stop.hole is some(hole) { hole_is_in_place(language, source, index, hole, 0, stop.end) }
}

proof fn hole_is_in_place(
  language: Language,
  source: [u8],
  index: Int,
  hole: Hole,
  brackets: Int,
  at: Int,
) {
  require language.is_valid(), 0 <= index < language.strings.size, 0 <= at <= source.size
  require language.strings[index].holes.size > 0, brackets >= 0
  decreases (source.size - at, 2)
  claim are_in_place(language, source, read_hole(language, source, index, hole, brackets, at).spans)

  if at == source.size { return }
  code_is_inside(language, source, at)
  next = read_code(language, source, at).end
  waiting = brackets + bracket_change(language, source, hole, at)
  if waiting < 0 {
    // The next piece begins with the closer, which is a whole operator.
    text_is_in_place(language, source, index, at, next, false)
    return
  }

  code_is_in_place(language, source, at)
  hole_is_in_place(language, source, index, hole, waiting, next)
}

// A token is that of src/rules.stet, unless it's a template's. That one is longer than any operator
// that's spelled at its start.
pub proof fn plain_or_template(language: Language, source: [u8], span: Span) {
  require language.is_valid(), 0 <= span.start < source.size, is_in_place(language, source, span)
  claim if span.kind is :string_middle(_) | :string_tail(_)
      or template_at(language, source, span.start) is not none {
    span.kind is :string(_) | :string_head(_) | :string_middle(_) | :string_tail(_) | :error(_)
      and every operator in language.operators {
        if rules.is_spelled_at(source, span.start, operator.bytes) {
          span.start + operator.size < span.end
        }
      }
  } else {
    is_token(language, source, span)
  }
}
