// Checks in an optimized build that strings with holes are read about as fast as other tokens.

import tokenizer { Tokenizer, Tokens }
import ../tests/documented as declared { documented }
import ./check { WrongTokens }

const lines = 2_000_000

data TooSlow { picoseconds: Int, plain_picoseconds: Int }

// The time for each token in the best of several passes, so that a busy machine doesn't matter.
fn picoseconds(tokens: Tokens) -> Int {
  var best = Int.max_value()
  for pass in 0..9 {
    start = Clock.monotonic()
    var size = pass
    for token in tokens.iter() {
      size += if token.kind is :error(_) { 0 } else { token.text.size }
    }

    if size != pass + tokens.source.size { fail WrongTokens { source: "the timed source" } }
    best = min(best, (Clock.monotonic() - start).micros())
  }

  best * 1_000_000 / tokens.count()
}

fn main() {
  scanner = Tokenizer(documented)
  source = "k = \"a$\{b}c\"\n".repeat(lines)
  tokens = scanner.tokenize(source)
  var index = 0
  for token in tokens.iter() {
    if tokens.get(index) != token { fail WrongTokens { source: "token {index}" } }
    index += 1
  }

  if index != 8 * lines or tokens.count() != index { fail WrongTokens { source: "the count" } }

  time = picoseconds(tokens)
  plain = picoseconds(scanner.tokenize("k = \"abc\"\n".repeat(lines)))
  if time > 5 * plain { fail TooSlow { picoseconds: time, plain_picoseconds: plain } }
}
