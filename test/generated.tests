// Compares the package with the model, on made-up languages and sources.

import random
import tokenizer { Class, Hole, Language, StringStyle, Tokenizer, Tokens }
import ./repository { Author, Format }
import ./made_up {
  any_byte, any_classes, any_language, any_nested_source, any_numbers, any_source, bom,
  number_classes, sparse_classes, with_bom_bytes, with_boms, with_holes, with_rival_comments,
}
import ./model { Piece }

fn pieces_of(tokens: Tokens) -> List<Piece> {
  tokens.iter().map(token => Piece { kind: token.kind, start: token.start, end: token.end })
}

fn expect_model_agrees(language: Language, source: [u8]) {
  tokens = Tokenizer(language).tokenize(source)
  expect pieces_of(tokens) == model.cut(language, source)

  var joined = List<u8>()
  for token in tokens.iter() {
    expect not token.text.is_empty()
    joined.extend(token.text)
  }

  expect joined == source
  expect_strings_nest(tokens)
}

fn expect_strings_nest(tokens: Tokens) {
  var open = List<Int>()
  for token in tokens.iter() {
    match token.kind {
      :string_head(style) => open.push(style)
      :string_middle(style) => expect open.last() == style
      :string_tail(style) => expect open.pop() == style
      else => {}
    }
  }

  expect open.is_empty()
}

test "a made-up language is cut as the model cuts it" (seed: u32) {
  var rng = random.new(seed)
  language = any_language(edit rng, any_classes(edit rng))
  for _ in 0..4 {
    expect_model_agrees(language, any_source(edit rng, language))
  }
}

test "a made-up language with sparse classes is cut as the model cuts it" (seed: u32) {
  var rng = random.new(seed)
  language = any_language(edit rng, sparse_classes(edit rng))
  for _ in 0..4 {
    source = any_source(edit rng, language)
    expect_model_agrees(language, source)

    // The windows start again at each mistake, so with few of those, more tokens lie across two.
    sound = model.cut(language, source).filter(piece => piece.kind is not :error(_))
    expect_model_agrees(language, sound.flat_map(piece => copy source[piece.start..piece.end]))
  }
}

test "a made-up language with holes is cut as the model cuts it" (seed: u32, is_sparse: Bool) {
  var rng = random.new(seed)
  classes = if is_sparse { sparse_classes(edit rng) } else { any_classes(edit rng) }
  language = with_holes(edit rng, any_language(edit rng, classes))
  for _ in 0..2 {
    expect_model_agrees(language, any_source(edit rng, language))
    expect_model_agrees(language, any_nested_source(edit rng, language))
  }
}

test "made-up comments whose openers begin alike are cut as the model cuts them" (seed: u32) {
  var rng = random.new(seed)
  language = with_holes(edit rng, with_rival_comments(edit rng, sparse_classes(edit rng)))
  for _ in 0..2 {
    expect_model_agrees(language, any_source(edit rng, language))
    expect_model_agrees(language, any_nested_source(edit rng, language))
  }
}

test "made-up numbers are cut as the model cuts them" (seed: u32) {
  var rng = random.new(seed)
  language = number_classes(edit rng)
  for _ in 0..4 { expect_model_agrees(language, any_numbers(edit rng)) }
}

test "a made-up source with byte order marks is cut as the model cuts it" (seed: u32) {
  var rng = random.new(seed)
  language = any_language_with_bom_bytes(edit rng)
  expect_model_agrees(language, with_boms(edit rng, any_source(edit rng, language)))
  expect_model_agrees(language, with_boms(edit rng, any_nested_source(edit rng, language)))
}

test "a byte order mark in front only moves the tokens three bytes on" (seed: u32) {
  var rng = random.new(seed)
  language = any_language_with_bom_bytes(edit rng)
  source = with_boms(edit rng, any_nested_source(edit rng, language))
  with_bom = concat([bom, source])
  scanner = Tokenizer(language)
  found = pieces_of(scanner.tokenize(with_bom))
  if language.operators.any(operator => with_bom.starts_with(operator)) {
    expect found[0].kind is :operator(_)
    return
  }

  moved = pieces_of(scanner.tokenize(source))
    .map(piece => Piece { ..piece, start: piece.start + 3, end: piece.end + 3 })
  expect found == [Piece { kind: :space, start: 0, end: 3 }] + moved
}

fn any_language_with_bom_bytes(edit rng: random.Rng) -> Language {
  classes = if rng.below(4) == 0 { any_classes(edit rng) } else { sparse_classes(edit rng) }
  language = with_bom_bytes(edit rng, any_language(edit rng, classes))
  if rng.below(2) == 0 { language } else { with_holes(edit rng, language) }
}

test "every short source with holes is cut as the model cuts it" {
  set_time_limit(120s)
  holes: List<Hole> = [Hole { open: "<", close: ">", brackets: ["<"] }]
  language = Language {
    operators: ["<", ">"],
    strings: [
      StringStyle { open: `"`, close: `"`, holes },
      StringStyle { open: "'", close: "'", is_multiline: true, holes },
    ],
  }

  bytes = "\"'<>\n"
  scanner = Tokenizer(language)
  (before, after) = each(("", ""), (`'<"<`, `>">'`))
  for code in 0..bytes.size.pow(6) {
    short = List.filled_by(6, place => bytes[code / bytes.size.pow(place) % bytes.size])
    source = concat([before, short, after])
    expect pieces_of(scanner.tokenize(source)) == model.cut(language, source)
  }
}

test "realistic files are cut as the model cuts them, even if damaged" (format: Format, seed: u32) {
  var author = Author(seed), rng = random.new(seed)
  var source = author.file(format, 1 + rng.below(1500))
  for _ in 0..rng.below(10) { source[rng.below(source.size)] = any_byte(edit rng) }

  expect_model_agrees(format.language(), source[..source.size - rng.below(min(source.size, 20))])
}

test "any bytes are cut as the model cuts them" (source: List<u8>) {
  expect_model_agrees(Language {}, source)
}

test "every short source is cut as the model cuts it, at the start of a window" {
  language = Language {
    name_rest: Class.of("e-"),
    keywords: ["e"],
    operators: ["-", "--", "."],
    strings: [StringStyle { open: `"`, close: `"` }],
    comments: [:line("..")],
  }

  bytes = "e1.-\"\\\n"
  scanner = Tokenizer(language)
  for code in 0..bytes.size.pow(4) {
    var source = List.filled_by(4, place => bytes[code / bytes.size.pow(place) % bytes.size])
    source.extend("1\"e\"".pad_end(64))
    expect pieces_of(scanner.tokenize(source)) == model.cut(language, source)
  }
}

test "every short source is cut as the model cuts it, across two windows" {
  set_time_limit(120s)
  language = Language {
    name_rest: Class.of("e-"),
    keywords: ["e"],
    operators: [";", "-", ".", "...", "*", "=", "**", "*=", "**=", "==", "\\"],
    strings: [
      StringStyle { open: `"`, close: `"` },
      StringStyle { open: "'", close: "'", escape: :nothing },
    ],
    comments: [:line("#")],
  }

  bytes = each("e1.- ", "*=.", "\"'#\\\r\n")
  scanner = Tokenizer(language)
  for code in 0..bytes.size.pow(5) {
    var short = List.filled_by(5, place => bytes[code / bytes.size.pow(place) % bytes.size])
    short.extend("1\"e\"")
    expected = model.cut(language, short).map(piece => (piece.kind, piece.end))
    for before in 59..64 {
      found = pieces_of(scanner.tokenize(concat([";".repeat(before), short])))
      expect found[before..].map(piece => (piece.kind, piece.end - before)) == expected
    }
  }
}

test "a window can be full of quotes, comments and line breaks" {
  repeated = each(`"'"`, `''""`, "#\n", "\r\n'#'", `"\\\""`)
  expect_model_agrees(Format.settings.language(), repeated.repeat(100))
}

test "a language can have more operators than the vector tables hold" {
  punctuation = List
    .filled_by(128, value => u8(value))
    .filter(byte => not (byte.is_letter() or byte.is_digit() or " \t\r\n_".has(byte)))
    .map(byte => "{Char(byte)}")
  pairs = punctuation.flat_map(first => ["{first}=", "{first}<", "{first}|"])
  operators = if each(true, false) { copy punctuation } else { punctuation[30..] + pairs }
  expect_model_agrees(Language { operators }, pairs.join("") + pairs.join(" a1 "))
}
