// A slow, plain tokenizer. It reads the declaration a byte at a time, and uses none of the tables.

import tokenizer { Class, CommentStyle, Kind, Language, StringStyle }

pub data Piece { kind: Kind, start: Int, end: Int }

pub fn cut(language: Language, source: [u8]) -> List<Piece> {
  var pieces = List<Piece>(), start = 0
  while start < source.size {
    (kind, size) = first_token(language, source[start..])
    pieces.push(Piece { kind, start, end: start + size })
    start += size
  }

  pieces
}

fn first_token(language: Language, text: [u8]) -> (Kind, Int) {
  found = symbols(language).filter(((symbol, _)) => text.starts_with(symbol))
  if found.max_by(((symbol, _)) => symbol.size) is some((symbol, kind)) {
    return match kind {
      :string(index) => string_token(language.strings[index], kind, text)
      :comment(index) => comment_token(language.comments[index], kind, text)
      else => (kind, symbol.size)
    }
  }

  if language.spaces.has(text[0]) { return (:space, run_size(text, language.spaces)) }
  if language.number_start.has(text[0]) { return (:number, number_size(language, text)) }
  if language.name_start.has(text[0]) {
    name = text[..run_size(text, language.name_rest)]
    index =
      language.keywords.find_where(keyword => keyword.bytes == name) else return (:name, name.size)
    return (:keyword(index), name.size)
  }

  var size = 1
  while size < text.size and not can_begin_token(language, text[size]) { size += 1 }
  (:error(:unexpected_bytes), size)
}

fn symbols(language: Language) -> List<(Text, Kind)> {
  var listed = List<(Text, Kind)>()
  for index, operator in language.operators { listed.push((operator, :operator(index))) }
  for index, style in language.strings { listed.push((style.open, :string(index))) }
  for index, style in language.comments {
    match style {
      :line(open) | :block(open, _) => listed.push((open, :comment(index)))
    }
  }

  listed
}

fn comment_token(style: CommentStyle, kind: Kind, text: [u8]) -> (Kind, Int) {
  match style {
    :line(open) => (kind, line_end(text, open.size))
    :block(open, close) => {
      body_size =
        text[open.size..].find_bytes(close) else return (:error(:unclosed_comment), text.size)
      (kind, open.size + body_size + close.size)
    }
  }
}

fn string_token(style: StringStyle, kind: Kind, text: [u8]) -> (Kind, Int) {
  room = if style.is_multiline { text } else { text[..line_end(text, style.open.size)] }
  var size = style.open.size
  while size < room.size {
    if style.escape == :prefix(room[size]) {
      size += 2
    } else if style.escape == :doubled_close and room[size..].starts_with(style.close.repeat(2)) {
      size += 2 * style.close.size
    } else if room[size..].starts_with(style.close) {
      return (kind, size + style.close.size)
    } else {
      size += 1
    }
  }

  (:error(:unclosed_string), room.size)
}

fn line_end(text: [u8], from: Int) -> Int {
  for at in from..text.size {
    if text[at..].starts_with("\n") or text[at..].starts_with("\r\n") { return at }
  }

  text.size
}

fn run_size(text: [u8], rest: Class) -> Int {
  var size = 1
  while size < text.size and rest.has(text[size]) { size += 1 }
  size
}

fn number_size(language: Language, text: [u8]) -> Int {
  var size = 1
  while text.get(size) is some(byte) {
    is_before_digit = text.get(size + 1) is some('0'..='9')
    is_sign = (byte == '+' or byte == '-') and language.exponent_marks.has(text[size - 1])
    if language.number_rest.has(byte) {
      size += 1
    } else if is_before_digit and (is_sign or language.number_joiners.has(byte)) {
      size += 2
    } else {
      break
    }
  }

  size
}

fn can_begin_token(language: Language, byte: u8) -> Bool {
  language.spaces.has(byte)
    or language.name_start.has(byte)
    or language.number_start.has(byte)
    or symbols(language).any(((symbol, _)) => symbol[0] == byte)
}
