// Finds the end of a token that goes on until its closer: a string or a comment.

import ./class { Class, ClassTable }
import ./language { CommentStyle, Escape, StringStyle }
import ./token { DeclarationIndex, Tag, tag_of }

pub type Enclosure {
  // This is empty for a line comment, whose only stop is the line's end.
  close: List<u8>,
  escape: Escape,
  is_multiline: Bool,
  // The bytes that may end or escape something. Vectors pass over all the others.
  stops: ClassTable,
  closed_tag: Tag,
  unclosed_tag: Tag,
}

pub fn of_string(style: StringStyle, index: DeclarationIndex) -> Enclosure {
  Enclosure {
    close: copy style.close.bytes,
    escape: style.escape,
    is_multiline: style.is_multiline,
    stops: stops(style.close, style.escape, style.is_multiline),
    closed_tag: tag_of(:string(index)),
    unclosed_tag: tag_of(:error(:unclosed_string)),
  }
}

pub fn of_comment(style: CommentStyle, index: DeclarationIndex) -> Enclosure {
  tag = tag_of(:comment(index))
  (close, is_multiline, unclosed_tag) = match style {
    :line(_) => ("", false, tag)
    :block(_, closer) => (closer[..], true, tag_of(:error(:unclosed_comment)))
  }

  Enclosure {
    close: copy close.bytes,
    escape: :nothing,
    is_multiline,
    stops: stops(close, :nothing, is_multiline),
    closed_tag: tag,
    unclosed_tag,
  }
}

fn stops(close: [u8], escape: Escape, is_multiline: Bool) -> ClassTable {
  var bytes = copy close.first_items(1)
  if escape is :prefix(byte) { bytes.push(byte) }
  if not is_multiline { bytes.push('\n') }
  ClassTable(Class.of(bytes))
}

// Returns the tag and the end of the token whose opener ends at `body`.
pub inline fn Enclosure.finish(self, source: [u8], body: Size) -> (Tag, Size) {
  require body <= source.size
  claim body <= result.1 <= source.size

  var at = body
  loop {
    decreases source.size - at

    at = @stops.find(source, at)
    if at == source.size { return (@unclosed_tag, at) }

    if @ends_line(source[at]) {
      is_cr_lf = at > body and source[at - 1] == '\r'
      return (@unclosed_tag, if is_cr_lf { at - 1 } else { at })
    }

    if @escape is :prefix(byte) and source[at] == byte {
      at += 1
      if at < source.size and not @ends_line(source[at]) { at += 1 }
    } else if not @close.is_empty() and source[at..].starts_with(@close) {
      at += @close.size
      is_doubled = @escape is :doubled_close and source[at..].starts_with(@close)
      if not is_doubled { return (@closed_tag, at) }
      at += @close.size
    } else {
      at += 1
    }
  }
}

inline fn Enclosure.ends_line(self, byte: u8) -> Bool { byte == '\n' and not @is_multiline }
