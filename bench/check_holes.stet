// Checks holes in an optimized build: deep nesting, sources that invite quadratic time, and made-up
// languages on the real vector instructions.

import random
import tokenizer { Class, Kind, Language, Tokenizer }
import ../test/made_up {
  any_language, any_large_source, any_nested_source, sparse_classes, with_holes,
}
import ../test/languages { templates }
import ./check { WrongTokens, check_by_model }

const million = 1_000_000

data TooSlow { source: Text }

// `expected` has each token's kind and size.
fn check_quickly(source: Str, expected: [(Kind, Int)], language: Language = templates) {
  scanner = Tokenizer(language)
  start = Clock.monotonic()
  tokens = scanner.tokenize(source)
  if Clock.monotonic() - start > 5s { fail TooSlow { source: source.first_bytes(40) } }
  if tokens.iter().map(token => (token.kind, Int(token.text.size))) != expected {
    fail WrongTokens { source: source.first_bytes(40) }
  }
}

fn repeated(count: Int, tokens: [(Kind, Int)]) -> List<(Kind, Int)> {
  List.filled_by(count * tokens.size, index => tokens[index % tokens.size])
}

fn main() {
  unclosed: Kind = :error(:unclosed_string)
  deep = `"${`.repeat(million) + `}"`.repeat(million)
  heads = repeated(million, [(:string_head(0), 3)])
  check_quickly(deep, heads + repeated(million, [(:string_tail(0), 2)]))
  check_quickly(deep[..deep.size - 1], [(unclosed, deep.size - 1)])

  spoiled = `"""a${⏎"b${c⏎}d"""⏎`.replace("⏎", "\n")
  check_quickly(
    spoiled.repeat(250_000),
    repeated(250_000, [
      (:string_head(1), 6),
      (:space, 1),
      (unclosed, 5),
      (:space, 1),
      (:string_tail(1), 5),
      (:space, 1),
    ]),
  )

  // Each of these would be read to its end again and again, by a search that went too far.
  check_quickly(
    `"${}"`.repeat(2 * million) + " ",
    repeated(2 * million, [(:string_head(0), 3), (:string_tail(0), 2)]) + [(:space, 1)],
  )
  check_quickly((`"""${` + "\n").repeat(million), [(unclosed, 6 * million)])
  wordy = Language { ..templates, name_rest: Class.range(0, 255) }
  for opened in ["", "/*", "a", `"""\`] {
    line = `'\(` + opened
    lines = repeated(million, [(unclosed, line.size), (:space, 1)])
    check_quickly("{line}\n".repeat(million), lines, wordy)
    in_hole = [(Kind.string_head(1), 5)] + lines + [(:string_tail(1), 4)]
    check_quickly(`"""${` + "{line}\n".repeat(million) + `}"""`, in_hole, wordy)
  }

  rivals = Language { comments: [:block("(*", "]"), :block("(**", ")")] }
  check_quickly("(**)".repeat(million), repeated(million, [(:comment(1), 4)]), rivals)

  for seed in 0..1000 {
    var rng = random.new(seed)
    language = with_holes(edit rng, any_language(edit rng, sparse_classes(edit rng)))
    for _ in 0..4 {
      check_by_model("seed {seed}", language, any_nested_source(edit rng, language))
    }

    if seed < 12 {
      check_by_model("large seed {seed}", language, any_large_source(edit rng, language, 5 << 18))
    }
  }
}
