#!/bin/sh
set -e

# A user relies on the package's claims by proving one of their own, in their own project. The
# prover is stricter with the package there than it is here. Run this from the project's top.
package=$PWD
user=$(mktemp -d)
trap 'rm -rf "$user"' EXIT

stet new "$user" tool empty > /dev/null
cd "$user"
stet add "$package" you/tokenizer
cat > src/main.stet <<'END'
import you/tokenizer { Class, Language, Lines, StringStyle, Tokenizer }

fn last_position(scanner: Tokenizer, source: [u8]) -> Text? {
  claim never panics
  claim (result is none) == source.is_empty()

  tokens = scanner.tokenize(source)
  last = try tokens.get(tokens.count() - 1)
  "{Lines(source).position(last.start)}"
}

fn main() {
  claim never panics

  scanner = Tokenizer(Language {
    name_rest: Class.matching(byte => byte > ' ').plus(Class.non_ascii()),
    keywords: ["true", "false"],
    operators: ["=", "=="],
    strings: [StringStyle { open: `"`, close: `"` }],
    comments: [:line("#"), :block("/*", "*/")],
  })

  source = "debug = true"
  for token in scanner.tokenize(source).iter() {
    if not token.is_trivia() { Console.print("{token.kind}") }
  }

  Console.print(last_position(scanner, source) else "empty")
}
END
stet prove --thorough
