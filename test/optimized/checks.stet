// What the programs in this folder share. Each checks what only an optimized build can: the real
// vector instructions, large sources or time. The script of the same name in test/ runs it.
//
// `stet test` lists them as not run, since it didn't start them itself. Don't move them up into
// test/ to quiet that, because it would then build them without optimizing.

import random { Rng }
import tokenizer { Kind, Language, Tokenizer }
import ../model

pub const million = 1_000_000

pub data WrongTokens { source: Text }

data TooSlow { source: Text }

pub fn check_by_model(name: Str, language: Language, source: [u8]) {
  tokens = Tokenizer(language).tokenize(source)
  found = tokens.iter().map(token => (token.kind, token.end))
  expected = model.cut(language, source).map(piece => (piece.kind, Size(piece.end)))
  if found != expected { fail WrongTokens { source: name } }
  for index, token in tokens.iter().list() {
    if tokens.get(index) != token { fail WrongTokens { source: "{name}, by index" } }
  }
}

// Compares the package with the model on a made-up language for each seed. Each gets a few small
// sources, and the first `large_seeds` get one that's cut in stretches of the real size too.
pub fn check_seeds(
  draw_language: fn(edit Rng, Int) -> Language,
  draw_source: fn(edit Rng, Language) -> List<u8>,
  large_seeds: Int,
  draw_large_source: fn(edit Rng, Language) -> List<u8>,
) {
  for seed in 0..1000 {
    var rng = random.new(seed)
    language = draw_language(edit rng, seed)
    for _ in 0..4 {
      check_by_model("seed {seed}", language, draw_source(edit rng, language))
    }

    if seed < large_seeds {
      check_by_model("large seed {seed}", language, draw_large_source(edit rng, language))
    }
  }
}

// Checks a source that would take minutes in quadratic time. `expected` has each token's kind and
// size.
pub fn check_quickly(language: Language, source: Str, expected: [(Kind, Int)]) {
  scanner = Tokenizer(language)
  start = Clock.monotonic()
  tokens = scanner.tokenize(source)
  if Clock.monotonic() - start > 5s { fail TooSlow { source: source.first_bytes(40) } }
  if tokens.iter().map(token => (token.kind, Int(token.text.size))) != expected {
    fail WrongTokens { source: source.first_bytes(40) }
  }
}

pub fn repeated(count: Int, tokens: [(Kind, Int)]) -> List<(Kind, Int)> {
  List.filled_by(count * tokens.size, index => tokens[index % tokens.size])
}
