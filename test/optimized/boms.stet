// Checks byte order marks (BOMs), in large sources and in made-up languages.

import random { Rng }
import tokenizer { Class, Language, Lines, Position, Token, Tokenizer }
import ../made_up {
  any_language, any_large_source, any_source, bom, sparse_classes, with_bom_bytes, with_boms,
}
import ./checks { WrongTokens, check_by_model, check_seeds, million }

fn check_million_lines() {
  source = bom + "a = 1\n".repeat(million)
  tokens = Tokenizer(Language { operators: ["="] }).tokenize(source)
  seen = tokens.iter().filter(token => not token.is_trivia())
  is_right = seen.size == 3 * million
    and not seen.any(token => token.kind is :error(_))
    and seen.last() == Token { kind: :number, start: 6_000_001, end: 6_000_002, text: "1" }
    and Lines(source).position(6_000_001) == Position { line: million, column: 5 }
  if not is_right { fail WrongTokens { source: "a BOM and a million lines" } }
}

fn draw_language(edit rng: Rng, _seed: Int) -> Language {
  with_bom_bytes(edit rng, any_language(edit rng, sparse_classes(edit rng)))
}

fn main() {
  check_million_lines()

  // A search that went past each BOM would read these to their end a million times.
  wide = Language { name_start: Class.non_ascii(), name_rest: Class.non_ascii() }
  check_by_model("only BOMs", wide, bom.repeat(million))
  check_by_model("errors between BOMs", Language {}, "?{bom}".repeat(million))

  check_seeds(
    draw_language,
    (edit rng, language) => with_boms(edit rng, any_source(edit rng, language)),
    large_seeds: 8,
    (edit rng, language) => with_boms(edit rng, any_large_source(edit rng, language, 1 << 20)),
  )
}
