// Why a stack of open strings gives the tokens that the recursive rules do. `outcome` says what the
// tokens would be if the rules took over, and no step changes that.

part of nest

spec fn Nest.reading(self, at: Int) -> Reading { Reading { spans: @spans(), end: at } }

spec fn is_line_of(line: Line?, source: [u8]) -> Bool {
  if line is some(known) {
    known.from <= source.size and known.end == line_end(source, known.from)
  }
}

spec fn limit_of(open: [OpenString], source: [u8]) -> Int {
  if open.last() is some(string) { string.limit } else { source.size }
}

spec fn Nest.is_sound(self, language: Language, source: [u8], at: Int) -> Bool {
  at <= source.size and is_line_of(@line, source) and every depth, string in @open {
    is_template(language, string.style)
      and string.brackets <= at <= string.limit <= source.size
      and string.held_before <= @held.size
      and every outer in 0..depth {
        @open[outer].held_before <= string.held_before and @open[outer].limit >= string.limit
      }
  }
}

spec fn is_template(language: Language, style: Int) -> Bool {
  0 <= style < language.strings.size and language.strings[style].sigil_count() > 0
}

spec fn have_holes(language: Language, open: [OpenString]) -> Bool {
  every string in open { string.has_hole(language) }
}

spec fn OpenString.has_hole(self, language: Language) -> Bool {
  @style < language.strings.size and @hole < language.strings[@style].holes.size
}

spec fn Nest.is_in_holes(self, language: Language, source: [u8], at: Int) -> Bool {
  @is_sound(language, source, at) and have_holes(language, @open)
}

// `done` has the tokens so far. The rules read the rest of each open string, from the inside out.
spec fn outcome(language: Language, source: [u8], open: [OpenString], done: Reading) -> Reading {
  opaque

  decreases open.size

  string = open.last() else return done
  settled = string.settle(done.spans, string.rest(language, source, done.end))
  outcome(language, source, open[..open.size - 1], settled)
}

spec fn OpenString.rest(self, language: Language, source: [u8], at: Int) -> Reading {
  if not @has_hole(language) { return Reading { spans: [], end: at } }
  read_hole(language, source, @style, language.strings[@style].holes[@hole], @brackets, at)
}

spec fn OpenString.settle(self, spans: [Span], rest: Reading) -> Reading {
  if rest.end <= @limit {
    Reading { spans: spans + rest.spans, end: rest.end }
  } else {
    @as_error(spans)
  }
}

spec fn OpenString.as_error(self, spans: [Span]) -> Reading {
  error = Span { kind: :error(:unclosed_string), start: @start, end: @limit }
  Reading { spans: spans[..min(@held_before, spans.size)] + [error], end: @limit }
}

// A string that's still open at its limit is an error, whatever was read in it.
proof fn too_late(
  language: Language,
  source: [u8],
  open: [OpenString],
  spans: [Span],
  done: Reading,
) {
  spec string = open[open.size - 1]

  require language.is_valid(), open.size > 0, string.has_hole(language)
  require string.limit <= done.end <= source.size
  require string.held_before <= spans.size <= done.spans.size, done.spans[..spans.size] == spans

  claim outcome(language, source, open, done)
    == outcome(language, source, open[..open.size - 1], string.as_error(spans))

  hole = language.strings[string.style].holes[string.hole]
  string_rules.hole_is_inside(language, source, string.style, hole, string.brackets, done.end)
}

// The innermost hole is read one token further.
proof fn hole_goes_on(language: Language, source: [u8], open: [OpenString], done: Reading) {
  spec string = open[open.size - 1]
  spec outer = open[..open.size - 1]
  spec hole = language.strings[string.style].holes[string.hole]
  spec code = read_code(language, source, done.end)
  spec change = bracket_change(language, source, hole, done.end)
  spec expected = outcome(language, source, open, done)

  require language.is_valid(), open.size > 0, string.has_hole(language)
  require 0 <= done.end <= string.limit <= source.size, string.held_before <= done.spans.size

  claim if done.end == string.limit or code.end > string.limit {
    expected == outcome(language, source, outer, string.as_error(done.spans))
  }

  claim if done.end < string.limit and string.brackets + change < 0 {
    rest = read_text(language, source, string.style, done.end, code.end, false)
    expected == outcome(language, source, outer, string.settle(done.spans, rest))
  }

  claim if done.end < string.limit and string.brackets + change >= 0 {
    rest = read_hole(language, source, string.style, hole, string.brackets + change, code.end)
    expected == outcome(language, source, outer, string.settle(done.spans + code.spans, rest))
  }

  claim if done.end < string.limit and change == 0 {
    expected == outcome(language, source, open, done.followed_by(code))
  }

  string_rules.hole_is_inside(language, source, string.style, hole, string.brackets, done.end)
  if done.end == string.limit { return }
  string_rules.code_is_inside(language, source, done.end)
}

// A string may take the limit of the one around it, since both are errors if it runs past that.
proof fn string_opens(
  language: Language,
  source: [u8],
  open: [OpenString],
  done: Reading,
  string: OpenString,
) {
  spec style = language.strings[string.style]
  spec body = done.end + style.open.size
  spec own_limit = if style.is_multiline { source.size } else { line_end(source, body) }
  spec text = read_text(language, source, string.style, done.end, body, true)
  spec code = read_code(language, source, done.end)

  require language.is_valid(), 0 <= done.end < source.size, have_holes(language, open)
  require template_at(language, source, done.end) == string.style
  require string.start == done.end, string.held_before == done.spans.size
  require string.limit == min(own_limit, limit_of(open, source)),
    limit_of(open, source) <= source.size
  require every outer in open { outer.held_before <= done.spans.size }

  claim outcome(language, source, open, string.settle(done.spans, text))
    == outcome(language, source, open, done.followed_by(code))

  if text.end > string.limit and string.limit < own_limit {
    too_late(language, source, open, done.spans, string.as_error(done.spans))
    too_late(language, source, open, done.spans, done.followed_by(code))
  }
}
