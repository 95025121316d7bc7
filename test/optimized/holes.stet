// Checks holes: deep nesting, sources that invite quadratic time, and made-up languages.

import random { Rng }
import tokenizer { Class, Kind, Language }
import ../made_up { any_language, any_large_source, any_nested_source, sparse_classes, with_holes }
import ../languages { templates }
import ./checks { check_quickly, check_seeds, million, repeated }

fn draw_language(edit rng: Rng, _seed: Int) -> Language {
  with_holes(edit rng, any_language(edit rng, sparse_classes(edit rng)))
}

fn main() {
  unclosed: Kind = :error(:unclosed_string)
  deep = `"${`.repeat(million) + `}"`.repeat(million)
  heads = repeated(million, [(:string_head(0), 3)])
  check_quickly(templates, deep, heads + repeated(million, [(:string_tail(0), 2)]))
  check_quickly(templates, deep[..deep.size - 1], [(unclosed, deep.size - 1)])

  spoiled = `"""a${⏎"b${c⏎}d"""⏎`.replace("⏎", "\n")
  check_quickly(
    templates,
    spoiled.repeat(250_000),
    repeated(250_000, [
      (:string_head(1), 6),
      (:space, 1),
      (unclosed, 5),
      (:space, 1),
      (:string_tail(1), 5),
      (:space, 1),
    ]),
  )

  // Each of these would be read to its end again and again, by a search that went too far.
  check_quickly(
    templates,
    `"${}"`.repeat(2 * million) + " ",
    repeated(2 * million, [(:string_head(0), 3), (:string_tail(0), 2)]) + [(:space, 1)],
  )
  check_quickly(templates, (`"""${` + "\n").repeat(million), [(unclosed, 6 * million)])
  wordy = Language { ..templates, name_rest: Class.range(0, 255) }
  for opened in ["", "/*", "a", `"""\`] {
    line = `'\(` + opened
    lines = repeated(million, [(unclosed, line.size), (:space, 1)])
    check_quickly(wordy, "{line}\n".repeat(million), lines)
    in_hole = [(Kind.string_head(1), 5)] + lines + [(:string_tail(1), 4)]
    check_quickly(wordy, `"""${` + "{line}\n".repeat(million) + `}"""`, in_hole)
  }

  check_seeds(draw_language, any_nested_source, large_seeds: 12, (edit rng, language) => {
    any_large_source(edit rng, language, 5 << 18)
  })
}
