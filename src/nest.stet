// Cuts a template's string, with the code in its holes and the strings in that code. The tokens are
// held back until the outermost string ends, since a string that doesn't close is a single error.

import ./scanner { Tokenizer }
import ./token { DeclarationIndex, Kind, Tag, kind_of, tag_of }

// A token, which begins where the one before it ends.
pub data Held { tag: Tag, end: Size }

data OpenString {
  style: DeclarationIndex,
  start: Size,
  // How many tokens were held before its first.
  held_before: Size,
  // It has to close by here, because of its own line or that of a string around it.
  limit: Size,
  // The hole that's being read, and how many of its brackets wait for a closer.
  hole: Size = 0,
  brackets: Size = 0,
}

// The first line break from `from` on is at `end`, or the source ends there.
data Line { from: Size, end: Size }

// One is used for all the strings of a stretch, so that its lists are allocated once, and the end
// of a long line is only looked for once.
pub type Nest {
  open: List<OpenString> = [],
  pub readonly held: List<Held> = [],
  line: Line? = none,
}

pub inline fn Nest.new() -> Nest { Nest {} }

// Holds the tokens of the string that begins at `start`, in place of the last one's. Returns its
// end.
pub simd fn Nest.cut(edit self, scanner: Tokenizer, source: [u8], start: Size) -> Size {
  @held.clear()
  var at = start
  loop {
    at = @step(scanner, source, at) else @give_up()
    if @open.is_empty() { return at }
  }
}

// Holds the token at `at`, and returns its end. Returns none if the innermost string can't go on.
inline fn Nest.step(edit self, scanner: Tokenizer, source: [u8], at: Size) -> Size? {
  limit = @open.last()?.limit else source.size
  if at == limit { return none }

  if scanner.template_at(source, at) is some(style) {
    template = scanner.templates.by_style[style] else panic("it isn't a template")
    body = at + template.style.open.size
    if body > limit { return none }

    own_limit = if template.style.is_multiline {
      limit
    } else {
      min(limit, @line_end(source, body))
    }

    @open.push(OpenString { style, start: at, held_before: @held.size, limit: own_limit })
    return @read_text(scanner, source, body, is_first: true)
  }

  (tag, end) = scanner.token_at(scanner.enough_of(source, limit), at)
  if end > limit { return none }

  if kind_of(tag) is :operator(_) {
    edit string = @open[@open.size - 1]
    template = scanner.templates.by_style[string.style] else panic("it isn't a template")
    hole = template.style.holes[string.hole]
    operator = source[at..end]
    if operator == hole.close.bytes {
      if string.brackets == 0 { return @read_text(scanner, source, end, is_first: false) }
      string.brackets -= 1
    } else if hole.brackets.any(bracket => bracket.bytes == operator) {
      string.brackets += 1
    }
  }

  @held.push(Held { tag, end })
  end
}

// Holds the piece of the innermost string whose text begins at `from`, and returns its end.
inline fn Nest.read_text(
  edit self,
  scanner: Tokenizer,
  source: [u8],
  from: Size,
  is_first: Bool,
) -> Size? {
  string = @open[@open.size - 1]
  template = scanner.templates.by_style[string.style] else panic("it isn't a template")
  stop = try template.find_stop(scanner.enough_of(source, string.limit), from)
  if stop.end > string.limit { return none }

  kind: Kind = if stop.hole is some(hole) {
    @open[@open.size - 1].hole = hole
    if is_first { :string_head(string.style) } else { :string_middle(string.style) }
  } else {
    _ = @open.pop()
    if is_first { :string(string.style) } else { :string_tail(string.style) }
  }

  @held.push(Held { tag: tag_of(kind), end: stop.end })
  stop.end
}

// Makes the innermost string an error, and returns its end. If the string around it has the same
// limit, that one is given up next.
fn Nest.give_up(edit self) -> Size {
  string = @open.pop() else panic("no string is open")
  @held.truncate(string.held_before)
  @held.push(Held { tag: tag_of(:error(:unclosed_string)), end: string.limit })
  string.limit
}

inline fn Nest.line_end(edit self, source: [u8], from: Size) -> Size {
  if @line is some(line) and line.from <= from <= line.end { return line.end }

  feed = from + source[from..].find_or_end('\n')
  is_cr_lf = from < feed < source.size and source[feed - 1] == '\r'
  end = if is_cr_lf { feed - 1 } else { feed }
  @line = Line { from, end }
  end
}
