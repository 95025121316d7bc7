#!/bin/sh
set -e

# A user relies on the package's claims by proving one of their own, in their own project. The
# prover is stricter with the package there than it is here. Run this from the project's top.
package=$PWD
user=$(mktemp -d)
trap 'rm -rf "$user"' EXIT

stet new "$user" tool empty > /dev/null
cd "$user"
stet add "$package" you/tokenizer
cat > src/main.stet <<'END'
import you/tokenizer { Class, Hole, Kind, Language, Lines, StringStyle, Tokenizer }

fn last_position(scanner: Tokenizer, source: [u8]) -> Text? {
  claim never panics
  claim (result is none) == source.is_empty()

  tokens = scanner.tokenize(source)
  last = try tokens.get(tokens.count() - 1)
  "{Lines(source).position(last.start)}"
}

// A parser never meets half a string, so it doesn't begin with the rest of one.
fn first_kind(scanner: Tokenizer, source: [u8]) -> Kind? {
  claim result is not some(:string_middle(_) | :string_tail(_))

  tokens = scanner.tokenize(source)
  (try tokens.get(0)).kind
}

fn main() {
  claim never panics

  scanner = Tokenizer(Language {
    name_rest: Class.matching(byte => byte > ' ').plus(Class.non_ascii()),
    keywords: ["true", "false"],
    operators: ["=", "==", `{`, `}`],
    strings: [
      StringStyle { open: "'", close: "'" },
      StringStyle {
        open: `"`,
        close: `"`,
        holes: [Hole { open: `${`, close: `}`, brackets: [`{`] }],
        literals: [`$${`],
      },
    ],
    comments: [:line("#"), :block("/*", "*/")],
  })

  source = `debug = "a${true }"`
  for token in scanner.tokenize(source).iter() {
    if not token.is_trivia() { Console.print("{token.kind}") }
  }

  if first_kind(scanner, source) is some(kind) { Console.print("{kind}") }
  Console.print(last_position(scanner, source) else "empty")
}
END
stet prove --thorough
