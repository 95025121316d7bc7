// A slow, plain tokenizer. It reads the declaration a byte at a time, and uses none of the tables.

import tokenizer { Class, CommentStyle, DeclarationIndex, Hole, Kind, Language, StringStyle }

const byte_order_mark: [u8; 3] = [0xef, 0xbb, 0xbf]

pub data Piece { kind: Kind, start: Int, end: Int }

// A string whose head has been cut. `pieces` is how many tokens came before it, and `room` is where
// its line or the source ends.
data Open { style: DeclarationIndex, start: Int, pieces: Int, room: Int, hole: Hole, brackets: Int }

pub fn cut(language: Language, source: [u8]) -> List<Piece> {
  var pieces = List<Piece>(), open = List<Open>(), start = 0
  while start < source.size or not open.is_empty() {
    if start < source.size {
      start += add_token(language, source, start, edit pieces, edit open)
    }

    // Of the strings whose room ends first, the outermost is the error if it's still open there.
    if open.find_min_by(string => string.room) is some(depth) and start >= open[depth].room {
      string = open[depth]
      pieces.truncate(string.pieces)
      pieces.push(Piece { kind: :error(:unclosed_string), start: string.start, end: string.room })
      start = string.room
      open.truncate(depth)
    }
  }

  pieces
}

// Returns the token's size.
fn add_token(
  language: Language,
  source: [u8],
  start: Int,
  edit pieces: List<Piece>,
  edit open: List<Open>,
) -> Int {
  text = source[start..]
  var (kind, size) = first_token(language, text)
  if kind is :string(index) {
    style = language.strings[index]
    room = if style.is_multiline { source.size } else { line_end(source, start + size) }
    match read_text(style, text, size) {
      some((none, end)) if start + end <= room => size = end
      some((some(hole), end)) => {
        open.push(Open { style: index, start, pieces: pieces.size, room, hole, brackets: 0 })
        (kind, size) = (:string_head(index), end)
      }
      else => (kind, size) = (:error(:unclosed_string), room - start)
    }
  } else if kind is :operator(index) and edit open.last() is some(string) {
    operator = language.operators[index]
    if string.hole.brackets.has(operator) {
      string.brackets += 1
    } else if operator == string.hole.close and string.brackets > 0 {
      string.brackets -= 1
    } else if operator == string.hole.close {
      (next, end) = read_text(language.strings[string.style], text, size) else return text.size
      size = end
      if next is some(hole) {
        string.hole = hole
        kind = :string_middle(string.style)
      } else if start + end <= string.room {
        kind = :string_tail(string.style)
        _ = open.pop()
      }
    }
  }

  pieces.push(Piece { kind, start, end: start + size })
  size
}

// For a string, the size is only that of its opener.
fn first_token(language: Language, text: [u8]) -> (Kind, Int) {
  var found = symbols(language).filter(((symbol, _)) => text.starts_with(symbol))
  if text.starts_with(byte_order_mark) {
    found.retain(((_, kind)) => kind is :operator(_))
    if found.is_empty() { return (:space, byte_order_mark.size) }
  }

  if found.max_by(((symbol, _)) => symbol.size) is some((symbol, kind)) {
    return match kind {
      :comment(index) => {
        taken = shorter_comment(language.comments, index, text) else index
        comment_token(language.comments[taken], :comment(taken), text)
      }
      else => (kind, symbol.size)
    }
  }

  if language.spaces.has(text[0]) { return (:space, run_size(text, language.spaces)) }
  if language.number_start.has(text[0]) { return (:number, number_size(language, text)) }
  if language.name_start.has(text[0]) {
    name = text[..run_size(text, language.name_rest)]
    index =
      language.keywords.find_where(keyword => keyword.bytes == name) else return (:name, name.size)
    return (:keyword(index), name.size)
  }

  var size = 1
  while size < text.size and not can_begin_token(language, text[size..]) { size += 1 }
  (:error(:unexpected_bytes), size)
}

fn symbols(language: Language) -> List<(Text, Kind)> {
  var listed = List<(Text, Kind)>()
  for index, operator in language.operators { listed.push((operator, :operator(index))) }
  for index, style in language.strings { listed.push((style.open, :string(index))) }
  for index, style in language.comments {
    match style {
      :line(open) | :block(open, _) => listed.push((open, :comment(index)))
    }
  }

  listed
}

// Returns the block comment that's taken in place of the one with the longest opener, if any is.
fn shorter_comment(styles: [CommentStyle], longest: Int, text: [u8]) -> DeclarationIndex? {
  :block(long, _) = styles[longest] else return none
  for size in reverse 1..long.size {
    for index, style in styles {
      :block(open, close) = style else continue
      if open.bytes != text[..size] { continue }

      closer = size + (text[size..].find_bytes(close) else continue)
      if closer < long.size and closer + close.size > long.size { return index }
    }
  }

  none
}

fn comment_token(style: CommentStyle, kind: Kind, text: [u8]) -> (Kind, Int) {
  match style {
    :line(open) => (kind, line_end(text, open.size))
    :block(open, close) => {
      body_size =
        text[open.size..].find_bytes(close) else return (:error(:unclosed_comment), text.size)
      (kind, open.size + body_size + close.size)
    }
  }
}

// Returns the hole that a string's text leads to, or none for its closer, and where that ends.
fn read_text(style: StringStyle, text: [u8], from: Int) -> (Hole?, Int)? {
  spellings = style.literals + style.holes.map(hole => hole.open)
  var size = from
  while size < text.size {
    rest = text[size..]
    found = spellings.filter(spelling => rest.starts_with(spelling))
    if found.max_by(spelling => spelling.size) is some(spelling) {
      size += spelling.size
      if style.holes.first_where(hole => hole.open == spelling) is some(hole) {
        return (hole, size)
      }
    } else if style.escape == :prefix(rest[0]) {
      size += 2
    } else if style.escape == :doubled_close and rest.starts_with(style.close.repeat(2)) {
      size += 2 * style.close.size
    } else if rest.starts_with(style.close) {
      return (none, size + style.close.size)
    } else {
      size += 1
    }
  }

  none
}

fn line_end(text: [u8], from: Int) -> Int {
  for at in from..text.size {
    if text[at..].starts_with("\n") or text[at..].starts_with("\r\n") { return at }
  }

  text.size
}

fn run_size(text: [u8], rest: Class) -> Int {
  var size = 1
  while size < text.size and rest.has(text[size]) { size += 1 }
  size
}

fn number_size(language: Language, text: [u8]) -> Int {
  var size = 1
  while text.get(size) is some(byte) {
    is_before_digit = text.get(size + 1) is some('0'..='9')
    is_sign = (byte == '+' or byte == '-') and ends_in_exponent_mark(language, text[..size])
    if language.number_rest.has(byte) {
      size += 1
    } else if is_before_digit and (is_sign or language.number_joiners.has(byte)) {
      size += 2
    } else {
      break
    }
  }

  size
}

fn ends_in_exponent_mark(language: Language, number: [u8]) -> Bool {
  last = number[number.size - 1]
  if "eE".has(last) and (number.has('x') or number.has('X')) { return false }
  language.exponent_marks.has(last)
}

fn can_begin_token(language: Language, text: [u8]) -> Bool {
  byte = text[0]
  text.starts_with(byte_order_mark)
    or language.spaces.has(byte)
    or language.name_start.has(byte)
    or language.number_start.has(byte)
    or symbols(language).any(((symbol, _)) => symbol[0] == byte)
}
