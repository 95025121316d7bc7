// Cuts a template's string, with the code in its holes and the strings in that code. The tokens are
// held back until the outermost string ends, since a string that doesn't close is a single error.

part proofs/nest

import ./language { Language }
import ./lookahead
import ./rules { end_at, kind_at }
import ./singles { Singles }
import ./string_rules {
  Reading, bracket_change, line_end, one_token, piece_kind, read_code, read_hole, read_text,
  template_at,
}
import ./token { DeclarationIndex, Kind, Span, Tag, kind_of, tag_of }

// A token, which begins where the one before it ends.
pub data Held { tag: Tag, start: ProofOnly<Size>, end: Size }

pub spec fn Held.span(self) -> Span { Span { kind: kind_of(@tag), start: @start, end: @end } }

data OpenString {
  style: DeclarationIndex,
  start: Size,
  // How many tokens were held before its first.
  held_before: Size,
  // It has to close by here, because of its own line or that of a string around it.
  limit: Size,
  // The hole that's being read, and how many of its brackets wait for a closer.
  hole: Size = 0,
  brackets: Size = 0,
}

// The first line break from `from` on is at `end`, or the source ends there.
data Line { from: Size, end: Size }

// One is used for all the strings of a stretch, so that its lists are allocated once, and the end
// of a long line is only looked for once.
pub type Nest {
  open: List<OpenString> = [],
  pub readonly held: List<Held> = [],
  line: Line? = none,
}

pub spec fn Nest.spans(self) -> [Span] { @held.map(held => held.span()) }

pub spec fn Nest.is_ready(self, source: [u8]) -> Bool {
  @open.size == 0 and is_line_of(@line, source)
}

pub inline fn Nest.new() -> Nest {
  claim result.held.size == 0 and every source: [u8] { result.is_ready(source) }

  Nest {}
}

// Holds the tokens of the string that begins at `start`, in place of the last one's. Returns its
// end.
pub simd fn Nest.cut(
  edit self,
  singles: Singles,
  source: [u8],
  start: Size,
  style: DeclarationIndex,
) -> Size {
  spec language = singles.declared

  proved require start < source.size and template_at(language, source, start) == style
  proved require @is_ready(source)
  claim never panics
  claim terminates
  claim @is_ready(source)
  claim Reading { spans: @spans(), end: result } == read_code(language, source, start)

  @held.clear()
  var at = @open_string(singles, source, start, style, source.size)
  while not @open.is_empty() {
    // The stack is in order, and finishing it by the rules would give the right tokens.
    invariant @is_in_holes(language, source, at)
    invariant outcome(language, source, @open, @reading(at)) == read_code(language, source, start)
    decreases (source.size - at, @open.size)

    at = @step(singles, source, at)
  }

  at
}

// Reads the token at `at`, which is in a hole. Like the methods below, it returns where to go on.
inline fn Nest.step(edit self, singles: Singles, source: [u8], at: Size) -> Size {
  spec language = singles.declared

  proved require @open.size > 0 and @is_in_holes(language, source, at)
  claim never panics
  claim terminates
  claim @is_in_holes(language, source, result)
  claim result > at or (result == at and @open.size < old @open.size)
  claim outcome(language, source, @open, @reading(result))
    == outcome(language, source, old @open, (old self).reading(at))

  spec open = @open
  spec done = @reading(at)
  string = @open[@open.size - 1]
  proof hole_goes_on(language, source, open, done)
  if at == string.limit { return @give_up() }

  if singles.template_at(source, at) is some(style) {
    proof string_rules.token_is_inside(language, source, at)
    return @open_string(singles, source, at, style, string.limit)
  }

  (tag, end) = singles.token_within(source, at, string.limit) else return @give_up()
  if kind_of(tag) is :operator(_) {
    proof string_rules.token_is_inside(language, source, at)
    hole = singles.template(string.style).style.holes[string.hole]
    operator = source[at..end]
    if operator == hole.close.bytes {
      if string.brackets == 0 {
        return @read_piece(singles, source, at, end, is_first: false)
      }

      @open[@open.size - 1].brackets -= 1
    } else if hole.brackets.any(bracket => bracket.bytes == operator) {
      @open[@open.size - 1].brackets += 1
    }
  }

  @hold(tag, at, end)
  proof unfold outcome(language, source, @open, @reading(end))
  end
}

// Reads the first piece of a string, in one that has to close by `limit`.
inline fn Nest.open_string(
  edit self,
  singles: Singles,
  source: [u8],
  start: Size,
  style: DeclarationIndex,
  limit: Size,
) -> Size {
  spec language = singles.declared

  proved require start < limit and limit == limit_of(@open, source)
  proved require template_at(language, source, start) == style
    and @is_in_holes(language, source, start)
  claim never panics
  claim terminates
  claim result > start and @is_in_holes(language, source, result)
  claim outcome(language, source, @open, @reading(result)) == outcome(
    language,
    source,
    old @open,
    (old self).reading(start).followed_by(read_code(language, source, start)),
  )

  spec open = @open
  spec done = @reading(start)
  declared = singles.template(style).style
  body = start + declared.open.size
  proof string_rules.code_is_inside(language, source, start)
  if body > limit {
    proof too_late(
      language,
      source,
      open,
      done.spans,
      done.followed_by(read_code(language, source, start)),
    )
    return @give_up()
  }

  own_limit = if declared.is_multiline { limit } else { min(limit, @line_end(source, body)) }
  string = OpenString { style, start, held_before: @held.size, limit: own_limit }
  @open.push(string)
  proof string_opens(language, source, open, done, string)
  @read_piece(singles, source, start, body, is_first: true)
}

// Reads the piece of the innermost string that begins at `start`, and whose text begins at `from`.
inline fn Nest.read_piece(
  edit self,
  singles: Singles,
  source: [u8],
  start: Size,
  from: Size,
  is_first: Bool,
) -> Size {
  spec language = singles.declared
  spec last = old @open.size - 1

  proved require @open.size > 0 and start < from <= @open[@open.size - 1].limit
  proved require @is_sound(language, source, start)
    and have_holes(language, @open[..@open.size - 1])
  claim never panics
  claim terminates
  claim result > start and @is_in_holes(language, source, result)
  claim outcome(language, source, @open, @reading(result)) == outcome(
    language,
    source,
    (old @open)[..last],
    (old @open)[last].settle(
      (old self).spans(),
      read_text(language, source, (old @open)[last].style, start, from, is_first),
    ),
  )

  spec open = @open
  spec done = @reading(start)
  string = @open[@open.size - 1]
  proof string_rules.text_is_inside(language, source, string.style, start, from, is_first)
  stop = singles.stop_within(string.style, source, from, string.limit) else return @give_up()
  proof unfold read_text(language, source, string.style, start, from, is_first)
  kind: Kind = if stop.hole is some(hole) {
    @open[@open.size - 1] = OpenString { ..string, hole, brackets: 0 }
    if is_first { :string_head(string.style) } else { :string_middle(string.style) }
  } else {
    _ = @open.pop()
    if is_first { :string(string.style) } else { :string_tail(string.style) }
  }

  @hold(tag_of(kind), start, stop.end)
  proof if stop.hole is not none { unfold outcome(language, source, @open, @reading(stop.end)) }
  stop.end
}

// Makes the innermost string an error. If the string around it has the same limit, that one is
// given up next.
fn Nest.give_up(edit self) -> Size {
  spec last = old @open.size - 1

  proved require @open.size > 0 and @open[@open.size - 1].held_before <= @held.size
  claim never panics
  claim identical(@line, old @line) and @open == (old @open)[..last]
  claim result == (old @open)[last].limit and @held.size == (old @open)[last].held_before + 1
  claim @reading(result) == (old @open)[last].as_error((old self).spans())

  string = @open.pop() else panic("no string is open")
  @held.truncate(string.held_before)
  @hold(tag_of(:error(:unclosed_string)), string.start, string.limit)
  string.limit
}

inline fn Nest.hold(edit self, tag: Tag, start: Size, end: Size) {
  claim @spans() == (old self).spans() + [Span { kind: kind_of(tag), start, end }]

  @held.push(Held { tag, start: proof_only(start), end })
}

inline fn Nest.line_end(edit self, source: [u8], from: Size) -> Size {
  proved require from <= source.size and is_line_of(@line, source)
  claim result == line_end(source, from) and is_line_of(@line, source)

  if @line is some(line) and line.from <= from <= line.end { return line.end }

  feed = from + source[from..].find_or_end('\n')
  is_cr_lf = from < feed < source.size and source[feed - 1] == '\r'
  end = if is_cr_lf { feed - 1 } else { feed }
  @line = Line { from, end }
  end
}
