// Checks the real vector instructions on every pair of bytes, made-up languages and large sources.

import random { Rng }
import tokenizer { Class, Kind, Language, Tokenizer }
import ../made_up {
  any_classes, any_language, any_large_source, any_numbers, any_source, number_classes,
  sparse_classes,
}
import ../repository { Author, Format }
import ../samples { Sample, Style }
import ./checks { WrongTokens, check_by_model, check_seeds }

const size = 8 << 20

fn check(name: Str, source: [u8], expected: [(Kind, Size)]) {
  tokens = Tokenizer(samples.language()).tokenize(source)
  if tokens.iter().map(token => (token.kind, token.end)) != expected {
    fail WrongTokens { source: name }
  }
}

fn check_one_token(open: Str, repeated: Str, close: Str, kind: Kind) {
  source = open + repeated.repeat(size / repeated.size) + close
  check("{open}{repeated}…{close}", source, [(kind, source.size)])
}

// With only `member` in name_rest, each other byte has to end a name, in each lane.
fn check_class_of(member: u8) {
  first = member ^ 1
  scanner = Tokenizer(Language {
    spaces: Class.empty(),
    name_start: Class.of([first]),
    name_rest: Class.of([member]),
    number_start: Class.empty(),
  })

  for other in 0..256 {
    if other == member { continue }

    for name_size in 1..=130 {
      var source = List.filled(200, member)
      source[0] = first
      source[name_size] = u8(other)
      if scanner.tokenize(source).get(0)?.end != name_size {
        fail WrongTokens { source: "byte {other} after {name_size - 1} of byte {member}" }
      }
    }
  }
}

fn draw_language(edit rng: Rng, seed: Int) -> Language {
  classes = if seed % 4 == 0 { any_classes(edit rng) } else { sparse_classes(edit rng) }
  any_language(edit rng, classes)
}

fn check_numbers() {
  var rng = random.new(1)
  for round in 0..1000 {
    check_by_model("numbers of round {round}", number_classes(edit rng), any_numbers(edit rng))
  }
}

fn main() {
  // These are large enough to be cut on several cores.
  var author = Author(1)
  for format in Format.all {
    check_by_model(format.name, format.language(), author.file(format, 2 << 20))
  }

  check_seeds(draw_language, any_source, large_seeds: 24, (edit rng, language) => {
    any_large_source(edit rng, language, 5 << 18)
  })

  check_numbers()
  for member in 0..256 { check_class_of(u8(member)) }

  for style in Style.all {
    sample = Sample(style, size)
    check(style.name, sample.source, sample.tokens)
  }

  check_one_token("", " ", "", :space)
  check_one_token("true", "e", "", :name)
  check_one_token("1", ".1e-1", "", :number)
  long_hex = "0x{"0".repeat(size)}e"
  check("0x0…e+1", "{long_hex}+1", [
    (:number, size + 3),
    (:operator(10), size + 4),
    (:number, size + 5),
  ])
  check_one_token(`"`, `\"`, `"`, :string(0))
  check_one_token("/*", "*", "/", :comment(2))
  check_one_token("/*", "/* ", "", :error(:unclosed_comment))
  check_one_token("", "é", "", :error(:unexpected_bytes))
  check("(((…", "(".repeat(size), List.filled_by(size, at => (Kind.operator(4), Size(at + 1))))
}
