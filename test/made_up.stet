// Makes up languages and sources.

import random { Rng }
import tokenizer { Class, Hole, Language, StringStyle }
import ./helpers { refusal_of }

// With so few bytes, classes overlap and tokens run into each other often.
const characters = "abe01.-+ \n\r\"\\/*=\0é"
const alphabet: List<u8> = concat([characters, [0xff]])

pub fn any_byte(edit rng: Rng) -> u8 { alphabet[rng.below(alphabet.size)] }

fn any_class(edit rng: Rng) -> Class {
  Class.of(List.filled_by(rng.below(alphabet.size), _ => any_byte(edit rng)))
}

// It often extends an earlier spelling, so that the two compete.
fn any_spelling(edit rng: Rng, earlier: [Text], choices: [Char]) -> Text {
  var spelling: Text = ""
  if rng.below(2) == 0 { spelling.add(rng.choice(earlier) else "") }
  for _ in 0..=rng.below(if rng.below(8) == 0 { 12 } else { 2 }) {
    spelling.push_char(rng.choice(choices) else 'a')
  }

  spelling
}

fn any_keyword(edit rng: Rng, language: Language) -> Text {
  choices = characters.char_list().filter(c => language.name_rest.has("{c}"[0]))
  any_spelling(edit rng, language.keywords, choices)
}

fn any_symbol(edit rng: Rng, language: Language) -> Text {
  any_spelling(edit rng, spellings(language), characters.char_list())
}

fn any_closer(edit rng: Rng) -> Text { any_spelling(edit rng, [], characters.char_list()) }

fn any_string(edit rng: Rng, language: Language) -> StringStyle {
  // The windows have a faster way for a quote of one byte that both opens and closes.
  quote = "{rng.choice(characters.char_list()) else '"'}"
  is_plain = rng.below(3) > 0
  StringStyle {
    open: if is_plain { quote } else { any_symbol(edit rng, language) },
    close: if is_plain { quote } else { any_closer(edit rng) },
    escape: match rng.below(3) {
      0 => :nothing
      1 => :doubled_close
      else => :prefix(any_byte(edit rng))
    },
    is_multiline: rng.below(4) == 0,
  }
}

fn spellings(language: Language) -> List<Text> {
  var listed = language.keywords + language.operators
  for style in language.strings { listed.append([style.open, style.close] + style.sigils()) }
  for style in language.comments {
    listed.push(style.open())
    if style is :block(_, close) { listed.push(close) }
  }

  listed
}

// Tries `count` changes in turn, and keeps each one that leaves the language accepted.
fn with_changes(take first: Language, count: Int, change: fn(edit Language)) -> Language {
  var language = first
  for _ in 0..count {
    var changed = copy language
    change(edit changed)
    if refusal_of(changed) is none { language = changed }
  }

  language
}

pub fn any_language(edit rng: Rng, take classes: Language) -> Language {
  with_changes(classes, rng.below(30), (edit language) => {
    match rng.below(15) {
      0..=4 => language.keywords.push(any_keyword(edit rng, language))
      5 | 6 => language.strings.push(any_string(edit rng, language))
      7 => language.comments.push(:line(any_symbol(edit rng, language)))
      8 => language.comments.push(:block(any_symbol(edit rng, language), any_closer(edit rng)))
      else => language.operators.push(any_symbol(edit rng, language))
    }
  })
}

// Gives some of the language's strings holes and literals.
pub fn with_holes(edit rng: Rng, take plain: Language) -> Language {
  with_changes(plain, 4 + rng.below(16), (edit language) => {
    if language.operators.size < 2 {
      language.operators.push(any_symbol(edit rng, language))
    } else if language.strings.is_empty() or rng.below(8) == 0 {
      language.strings.push(any_string(edit rng, language))
    } else {
      edit style = language.strings[rng.below(language.strings.size)]
      sigil = any_spelling(edit rng, style.sigils() + [style.close], characters.char_list())
      if rng.below(4) == 0 {
        style.literals.push(sigil)
      } else {
        brackets = List.filled_by(rng.below(3), _ => any_of(edit rng, language.operators))
        style.holes.push(Hole {
          open: sigil,
          close: any_of(edit rng, language.operators),
          brackets,
        })
      }
    }
  })
}

pub fn any_of(edit rng: Rng, choices: [Text]) -> Text { choices[rng.below(choices.size)] }

pub fn any_classes(edit rng: Rng) -> Language {
  var spaces = List<u8>(), names = List<u8>(), numbers = List<u8>()
  for byte in alphabet {
    match rng.below(8) {
      0 => spaces.push(byte)
      1 | 2 => names.push(byte)
      3 => numbers.push(byte)
      else => {}
    }
  }

  Language {
    spaces: Class.of(spaces),
    name_start: Class.of(names),
    name_rest: any_class(edit rng),
    number_start: Class.of(numbers),
    number_rest: any_class(edit rng),
    number_joiners: any_class(edit rng),
    exponent_marks: any_class(edit rng),
  }
}

// Like a real language's, these leave most punctuation out, so that the windows can find it.
pub fn sparse_classes(edit rng: Rng) -> Language {
  Language {
    spaces: Class.of([" ", " \r", " \r\n"][rng.below(3)]),
    name_start: Class.of(["abe", "abé"][rng.below(2)]),
    name_rest: Class.of("abe1").plus(small_class(edit rng)),
    number_start: Class.of(["01", "01-", "1."][rng.below(3)]),
    number_rest: Class.digits().plus(Class.of("ae")).plus(small_class(edit rng)),
    number_joiners: Class.of(".").plus(small_class(edit rng)),
    exponent_marks: Class.of("e").plus(small_class(edit rng)),
    strings: if rng.below(2) == 0 { [StringStyle { open: "'", close: "'" }] } else { [] },
    comments: if rng.below(2) == 0 { [:line("#")] } else { [] },
  }
}

fn small_class(edit rng: Rng) -> Class {
  Class.of(List.filled_by(rng.below(3), _ => any_byte(edit rng)))
}

pub fn any_source(edit rng: Rng, language: Language) -> List<u8> {
  declared = spellings(language)
  var source = List<u8>()
  for _ in 0..rng.below(200) {
    match rng.below(40) {
      0 => source.grow_by(rng.below(140), any_byte(edit rng))
      1 => source.push(u8(rng.below(256)))
      2..=12 if declared.size > 0 => source.extend(declared[rng.below(declared.size)])
      else => source.push(any_byte(edit rng))
    }
  }

  source
}

// It's written as strings in strings' holes, though the bytes between may well spoil them.
pub fn any_nested_source(edit rng: Rng, language: Language) -> List<u8> {
  declared = spellings(language)
  var source = List<u8>(), closers = List<Text>()
  for _ in 0..rng.below(200) {
    match rng.below(12) {
      0..=2 if rng.choice(language.strings) is some(style) => {
        source.extend(style.open)
        closers.push(style.close)
        for _ in 0..rng.below(3) {
          if rng.choice(style.holes) is some(hole) { closers.extend([hole.close, hole.open]) }
        }
      }
      3..=8 => source.extend(closers.pop() else "")
      9 => source.extend(rng.choice(declared) else "")
      else => source.push(any_byte(edit rng))
    }
  }

  for closer in reverse closers { source.extend(closer) }
  source
}

// Some of its tokens are longer than a page can span, or than a stretch.
pub fn any_large_source(edit rng: Rng, language: Language, size: Size) -> List<u8> {
  var source = List<u8>()
  while source.size < size {
    source.append(any_source(edit rng, language))
    if language.strings.any(style => not style.holes.is_empty()) {
      source.append(any_nested_source(edit rng, language))
    }

    if rng.below(500) == 0 { source.grow_by(rng.below(size / 2 + 1), any_byte(edit rng)) }
  }

  source
}

// Adds block comments whose openers begin alike, and share their few bytes with the closers.
pub fn with_rival_comments(edit rng: Rng, take plain: Language) -> Language {
  var openers = List<Text>()
  choices = "/*".char_list()
  with_changes(plain, 2 + rng.below(10), (edit language) => {
    (open, close) = (any_spelling(edit rng, openers, choices), any_spelling(edit rng, [], choices))
    openers.push(open)
    match rng.below(10) {
      0 => language.operators.push(open)
      1 => language.comments.push(:line(open))
      2 => language.strings.push(StringStyle { open, close })
      else => language.comments.push(:block(open, close))
    }
  })
}

const number_bytes = "01xXeEp+-. "

// Each class is the default, or has some of the bytes that matter to a number.
pub fn number_classes(edit rng: Rng) -> Language {
  with_changes(Language { operators: ["+"] }, rng.below(8), (edit language) => {
    bytes = Class.of(List.filled_by(rng.below(4), _ => number_bytes[rng.below(number_bytes.size)]))
    match rng.below(8) {
      0 => language.name_start = bytes
      1 => language.name_rest = language.name_rest.plus(bytes)
      2 => language.number_start = Class.of("0").plus(bytes)
      3 => language.number_start = Class.digits().plus(bytes)
      4 => language.number_rest = Class.digits().plus(bytes)
      5 => language.number_rest = language.number_rest.plus(bytes)
      6 => language.number_joiners = bytes
      else => language.exponent_marks = language.exponent_marks.plus(bytes)
    }
  })
}

// Some of its numbers are longer than a window.
pub fn any_numbers(edit rng: Rng) -> List<u8> {
  var source = List<u8>()
  for _ in 0..rng.below(150) {
    match rng.below(20) {
      0 => source.grow_by(rng.below(140), '0')
      1..=10 => source.extend(["0x", "e+1", "E-0", "p-1", " 1"][rng.below(5)])
      else => source.push(number_bytes[rng.below(number_bytes.size)])
    }
  }

  source
}

pub const bom = "\u{feff}"

// Puts the byte order mark's bytes in some classes, and may declare symbols that begin as it does.
pub fn with_bom_bytes(edit rng: Rng, take plain: Language) -> Language {
  with_changes(plain, rng.below(8), (edit language) => {
    bytes = Class.of(bom.bytes[rng.below(2)..2 + rng.below(2)])
    symbol = [bom, "\u{fefe}"][rng.below(2)] + ["", "=", "\""][rng.below(3)]
    match rng.below(9) {
      0 => language.spaces = language.spaces.plus(bytes)
      1 | 2 => language.name_start = language.name_start.plus(bytes)
      3 => language.name_rest = language.name_rest.plus(bytes)
      4 => language.number_start = language.number_start.plus(bytes)
      5 => language.number_rest = language.number_rest.plus(bytes)
      6 => language.operators.push(symbol)
      7 => language.comments.push(:line(symbol))
      else => language.strings.push(StringStyle { open: symbol, close: `"`, literals: [bom] })
    }
  })
}

// Scatters byte order marks through a source, with parts of one and characters that are nearly one.
pub fn with_boms(edit rng: Rng, source: [u8]) -> List<u8> {
  spacing = 2 + rng.below(60)
  var scattered = List<u8>()
  for byte in source {
    while rng.below(spacing) == 0 {
      scattered.extend(match rng.below(6) {
        0 => bom.bytes[..1 + rng.below(2)]
        1 => ["\u{fefe}", "\u{ff3f}"][rng.below(2)].bytes
        else => bom.bytes
      })
    }

    scattered.push(byte)
  }

  scattered
}
