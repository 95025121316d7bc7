// Finds the end of a token that goes on until its closer: a string or a comment.

import ./class { Class, ClassTable }
import ./language { CommentStyle, Escape, StringStyle }
import ./rules { Ending, byte_at, closes_across, enclosed_end, is_line_break, is_spelled_at }
import ./token { DeclarationIndex, Kind, Tag, kind_of, tag_of }

pub type Enclosure {
  // This is empty for a line comment, whose only stop is the line's end.
  close: List<u8>,
  escape: Escape,
  is_multiline: Bool,
  // The bytes that may end or escape something. Vectors pass over all the others.
  stops: ClassTable,
  pub readonly closed_tag: Tag,
  unclosed_tag: Tag,
}
  claim every byte: u8 {
    @stops.has(byte) == is_stop(@close, @escape, @is_multiline, byte)
  }
  claim @is_multiline or every byte in @close { byte != '\r' }

spec fn is_stop(close: [u8], escape: Escape, is_multiline: Bool, byte: u8) -> Bool {
  close.first() == byte or escape == :prefix(byte) or (byte == '\n' and not is_multiline)
}

spec fn Enclosure.has_form(self, close: [u8], escape: Escape, is_multiline: Bool) -> Bool {
  @close == close and @escape == escape and @is_multiline == is_multiline
}

spec fn Enclosure.has_kinds(self, closed: Kind, unclosed: Kind) -> Bool {
  kind_of(@closed_tag) == closed and kind_of(@unclosed_tag) == unclosed
}

pub spec fn Enclosure.is_for_string(self, style: StringStyle, kind: Kind) -> Bool {
  @has_form(style.close.bytes, style.escape, style.is_multiline)
    and @has_kinds(kind, :error(:unclosed_string))
}

pub spec fn Enclosure.is_for_comment(self, style: CommentStyle, kind: Kind) -> Bool {
  match style {
    :line(_) => @has_form([], :nothing, false) and @has_kinds(kind, kind)
    :block(_, close) =>
      @has_form(close.bytes, :nothing, true) and @has_kinds(kind, :error(:unclosed_comment))
  }
}

spec fn Enclosure.ending(self, source: [u8], at: Int) -> Ending {
  enclosed_end(@close, @escape, @is_multiline, source, at)
}

pub spec fn Enclosure.is_across(self, source: [u8], at: Int, edge: Int) -> Bool {
  closes_across(@close, source, at, edge)
}

pub fn of_string(style: StringStyle, index: DeclarationIndex) -> Enclosure {
  proved require not style.never_closes()
  claim result.is_for_string(style, :string(index))

  Enclosure {
    close: copy style.close.bytes,
    escape: style.escape,
    is_multiline: style.is_multiline,
    stops: stops(style.close, style.escape, style.is_multiline),
    closed_tag: tag_of(:string(index)),
    unclosed_tag: tag_of(:error(:unclosed_string)),
  }
}

pub fn of_comment(style: CommentStyle, index: DeclarationIndex) -> Enclosure {
  claim result.is_for_comment(style, :comment(index))

  tag = tag_of(:comment(index))
  (close, is_multiline, unclosed_tag) = match style {
    :line(_) => ("", false, tag)
    :block(_, closer) => (closer[..], true, tag_of(:error(:unclosed_comment)))
  }

  Enclosure {
    close: copy close.bytes,
    escape: :nothing,
    is_multiline,
    stops: stops(close, :nothing, is_multiline),
    closed_tag: tag,
    unclosed_tag,
  }
}

fn stops(close: [u8], escape: Escape, is_multiline: Bool) -> ClassTable {
  claim every byte: u8 {
    result.has(byte) == is_stop(close, escape, is_multiline, byte)
  }

  var bytes = copy close.first_items(1)
  if escape is :prefix(byte) { bytes.push(byte) }
  if not is_multiline { bytes.push('\n') }
  ClassTable(Class.of(bytes))
}

// Returns the tag and the end of the token whose opener ends at `body`.
pub inline fn Enclosure.finish(self, source: [u8], body: Size) -> (Tag, Size) {
  require body <= source.size
  claim body <= result.1 <= source.size
  claim result.1 == @ending(source, body).end
  claim result.0 == if @ending(source, body).is_closed { @closed_tag } else { @unclosed_tag }

  var at = body
  loop {
    invariant @ending(source, body) == @ending(source, @before_break(source, body, at))
    decreases source.size - at

    spec from = at
    at = @stops.find(source, at)
    proof passes_over_others(self, source, body, from, at)
    if at == source.size { return (@unclosed_tag, at) }

    if @ends_line(source[at]) {
      is_cr_lf = at > body and source[at - 1] == '\r'
      return (@unclosed_tag, if is_cr_lf { at - 1 } else { at })
    }

    if @escape is :prefix(byte) and source[at] == byte {
      at += 1
      if at < source.size and not @ends_line(source[at]) { at += 1 }
    } else if not @close.is_empty() and source[at..].starts_with(@close) {
      at += @close.size
      is_doubled = @escape is :doubled_close and source[at..].starts_with(@close)
      if not is_doubled { return (@closed_tag, at) }
      at += @close.size
    } else {
      at += 1
    }
  }
}

pub inline fn Enclosure.is_block_comment(self) -> Bool {
  @is_multiline and kind_of(@closed_tag) is :comment(_)
}

// Says whether the first closer from `body` on begins before `edge`, and ends after it. It looks no
// further, since a closer that's never there would be sought to the source's end each time.
pub fn Enclosure.closes_across(self, source: [u8], body: Size, edge: Size) -> Bool {
  require edge <= source.size
  claim result == @is_across(source, body, edge)

  for at in body..edge {
    if source[at..].starts_with(@close) { return at + @close.size > edge }
  }

  false
}

inline fn Enclosure.ends_line(self, byte: u8) -> Bool { byte == '\n' and not @is_multiline }

// The code only looks for an LF, so it may have stepped over the CR at which the rules stop.
spec fn Enclosure.before_break(self, source: [u8], body: Int, at: Int) -> Int {
  is_inside = byte_at(source, at - 1) == '\r' and byte_at(source, at) == '\n'
  if is_inside and at > body and not @is_multiline { at - 1 } else { at }
}

proof fn passes_over_others(enclosed: Enclosure, source: [u8], body: Int, from: Int, to: Int) {
  require 0 <= body <= from <= to <= source.size
  require every at in from..to { not enclosed.stops.has(source[at]) }
  claim enclosed.ending(source, enclosed.before_break(source, body, from))
    == enclosed.ending(source, enclosed.before_break(source, body, to))

  if from < to { passes_over_others(enclosed, source, body, from, to - 1) }
}
