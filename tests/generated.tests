// Compares the package with the model, on made-up languages and sources.

import random { Rng }
import tokenizer { Class, Language, StringStyle, Tokenizer, Tokens }
import ../bench/repository { Author, Format }
import ./model { Piece }

// With so few bytes, classes overlap and tokens run into each other often.
const characters = "abe01.-+ \n\r\"\\/*=\0é"
const alphabet: List<u8> = concat([characters, [0xff]])

fn any_byte(edit rng: Rng) -> u8 { alphabet[rng.below(alphabet.size)] }

fn any_class(edit rng: Rng) -> Class {
  Class.of(List.filled_by(rng.below(alphabet.size), _ => any_byte(edit rng)))
}

// It often extends an earlier spelling, so that the two compete.
fn any_spelling(edit rng: Rng, earlier: [Text], choices: [Char]) -> Text {
  var spelling: Text = ""
  if rng.below(2) == 0 { spelling.add(rng.choice(earlier) else "") }
  for _ in 0..=rng.below(if rng.below(8) == 0 { 12 } else { 2 }) {
    spelling.push_char(rng.choice(choices) else 'a')
  }

  spelling
}

fn any_keyword(edit rng: Rng, language: Language) -> Text {
  choices = characters.char_list().filter(c => language.name_rest.has("{c}"[0]))
  any_spelling(edit rng, language.keywords, choices)
}

fn any_symbol(edit rng: Rng, language: Language) -> Text {
  any_spelling(edit rng, spellings(language), characters.char_list())
}

fn any_closer(edit rng: Rng) -> Text { any_spelling(edit rng, [], characters.char_list()) }

fn any_string(edit rng: Rng, language: Language) -> StringStyle {
  // The scanner has a faster way for a quote of one byte that both opens and closes.
  quote = "{rng.choice(characters.char_list()) else '"'}"
  is_plain = rng.below(3) > 0
  StringStyle {
    open: if is_plain { quote } else { any_symbol(edit rng, language) },
    close: if is_plain { quote } else { any_closer(edit rng) },
    escape: match rng.below(3) {
      0 => :nothing
      1 => :doubled_close
      else => :prefix(any_byte(edit rng))
    },
    is_multiline: rng.below(4) == 0,
  }
}

fn spellings(language: Language) -> List<Text> {
  var listed = language.keywords + language.operators
  for style in language.strings { listed.extend([style.open, style.close]) }
  for style in language.comments {
    listed.push(style.open())
    if style is :block(_, close) { listed.push(close) }
  }

  listed
}

fn is_accepted(language: Language) -> Bool {
  _ = Tokenizer(language) catch _ { return false }
  true
}

fn any_language(edit rng: Rng, take classes: Language) -> Language {
  var language = classes
  for _ in 0..rng.below(30) {
    var extended = copy language
    match rng.below(15) {
      0..=4 => extended.keywords.push(any_keyword(edit rng, language))
      5 | 6 => extended.strings.push(any_string(edit rng, language))
      7 => extended.comments.push(:line(any_symbol(edit rng, language)))
      8 => extended.comments.push(:block(any_symbol(edit rng, language), any_closer(edit rng)))
      else => extended.operators.push(any_symbol(edit rng, language))
    }

    if is_accepted(extended) { language = extended }
  }

  language
}

fn any_classes(edit rng: Rng) -> Language {
  var spaces = List<u8>(), names = List<u8>(), numbers = List<u8>()
  for byte in alphabet {
    match rng.below(8) {
      0 => spaces.push(byte)
      1 | 2 => names.push(byte)
      3 => numbers.push(byte)
      else => {}
    }
  }

  Language {
    spaces: Class.of(spaces),
    name_start: Class.of(names),
    name_rest: any_class(edit rng),
    number_start: Class.of(numbers),
    number_rest: any_class(edit rng),
    number_joiners: any_class(edit rng),
    exponent_marks: any_class(edit rng),
  }
}

// Like a real language's, these leave most punctuation out, so that the windows can find it.
fn sparse_classes(edit rng: Rng) -> Language {
  Language {
    spaces: Class.of([" ", " \r", " \r\n"][rng.below(3)]),
    name_start: Class.of(["abe", "abé"][rng.below(2)]),
    name_rest: Class.of("abe1").plus(small_class(edit rng)),
    number_start: Class.of(["01", "01-", "1."][rng.below(3)]),
    number_rest: Class.digits().plus(Class.of("ae")).plus(small_class(edit rng)),
    number_joiners: Class.of(".").plus(small_class(edit rng)),
    exponent_marks: Class.of("e").plus(small_class(edit rng)),
    strings: if rng.below(2) == 0 { [StringStyle { open: "'", close: "'" }] } else { [] },
    comments: if rng.below(2) == 0 { [:line("#")] } else { [] },
  }
}

fn small_class(edit rng: Rng) -> Class {
  Class.of(List.filled_by(rng.below(3), _ => any_byte(edit rng)))
}

fn any_source(edit rng: Rng, language: Language) -> List<u8> {
  declared = spellings(language)
  var source = List<u8>()
  for _ in 0..rng.below(200) {
    match rng.below(40) {
      0 => source.grow_by(rng.below(140), any_byte(edit rng))
      1 => source.push(u8(rng.below(256)))
      2..=12 if declared.size > 0 => source.extend(declared[rng.below(declared.size)])
      else => source.push(any_byte(edit rng))
    }
  }

  source
}

fn pieces_of(tokens: Tokens) -> List<Piece> {
  tokens.iter().map(token => Piece { kind: token.kind, start: token.start, end: token.end })
}

fn expect_model_agrees(language: Language, source: [u8]) {
  tokens = Tokenizer(language).tokenize(source)
  expect pieces_of(tokens) == model.cut(language, source)

  var joined = List<u8>()
  for token in tokens.iter() {
    expect not token.text.is_empty()
    joined.extend(token.text)
  }

  expect joined == source
}

test "a made-up language is cut as the model cuts it" (seed: u32) {
  var rng = random.new(seed)
  language = any_language(edit rng, any_classes(edit rng))
  for _ in 0..4 {
    expect_model_agrees(language, any_source(edit rng, language))
  }
}

test "a made-up language with sparse classes is cut as the model cuts it" (seed: u32) {
  var rng = random.new(seed)
  language = any_language(edit rng, sparse_classes(edit rng))
  for _ in 0..4 {
    source = any_source(edit rng, language)
    expect_model_agrees(language, source)

    // The windows start again at each mistake, so with few of those, more tokens lie across two.
    sound = model.cut(language, source).filter(piece => piece.kind is not :error(_))
    expect_model_agrees(language, sound.flat_map(piece => copy source[piece.start..piece.end]))
  }
}

test "realistic files are cut as the model cuts them, even if damaged" (format: Format, seed: u32) {
  var author = Author(seed), rng = random.new(seed)
  var source = author.file(format, 1 + rng.below(1500))
  for _ in 0..rng.below(10) { source[rng.below(source.size)] = any_byte(edit rng) }

  expect_model_agrees(format.language(), source[..source.size - rng.below(min(source.size, 20))])
}

test "any bytes are cut as the model cuts them" (source: List<u8>) {
  expect_model_agrees(Language {}, source)
}

test "every short source is cut as the model cuts it, at the start of a window" {
  language = Language {
    name_rest: Class.of("e-"),
    keywords: ["e"],
    operators: ["-", "--", "."],
    strings: [StringStyle { open: `"`, close: `"` }],
    comments: [:line("..")],
  }

  bytes = "e1.-\"\\\n"
  scanner = Tokenizer(language)
  for code in 0..bytes.size.pow(4) {
    var source = List.filled_by(4, place => bytes[code / bytes.size.pow(place) % bytes.size])
    source.extend("1\"e\"".pad_end(64))
    expect pieces_of(scanner.tokenize(source)) == model.cut(language, source)
  }
}

test "every short source is cut as the model cuts it, across two windows" {
  set_time_limit(120s)
  language = Language {
    name_rest: Class.of("e-"),
    keywords: ["e"],
    operators: [";", "-", ".", "...", "*", "=", "**", "*=", "**=", "==", "\\"],
    strings: [
      StringStyle { open: `"`, close: `"` },
      StringStyle { open: "'", close: "'", escape: :nothing },
    ],
    comments: [:line("#")],
  }

  bytes = each("e1.- ", "*=.", "\"'#\\\r\n")
  scanner = Tokenizer(language)
  for code in 0..bytes.size.pow(5) {
    var short = List.filled_by(5, place => bytes[code / bytes.size.pow(place) % bytes.size])
    short.extend("1\"e\"")
    expected = model.cut(language, short).map(piece => (piece.kind, piece.end))
    for before in 59..64 {
      found = pieces_of(scanner.tokenize(concat([";".repeat(before), short])))
      expect found[before..].map(piece => (piece.kind, piece.end - before)) == expected
    }
  }
}

test "a window can be full of quotes, comments and line breaks" {
  repeated = each(`"'"`, `''""`, "#\n", "\r\n'#'", `"\\\""`)
  expect_model_agrees(Format.settings.language(), repeated.repeat(100))
}

test "a language can have more operators than the vector tables hold" {
  punctuation = List
    .filled_by(128, value => u8(value))
    .filter(byte => not (byte.is_letter() or byte.is_digit() or " \t\r\n_".has(byte)))
    .map(byte => "{Char(byte)}")
  pairs = punctuation.flat_map(first => ["{first}=", "{first}<", "{first}|"])
  operators = if each(true, false) { copy punctuation } else { punctuation[30..] + pairs }
  expect_model_agrees(Language { operators }, pairs.join("") + pairs.join(" a1 "))
}
