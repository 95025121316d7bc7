// Checks that every sort of token is read about as fast as the plain ones.

import tokenizer { Language, Tokenizer, Tokens }
import ../languages { c_like }
import ./checks { WrongTokens }

const lines = 2_000_000

data TooSlow { line: Text, picoseconds: Int, plain_picoseconds: Int }

// The time for each token in the best of many short passes, so that a busy machine doesn't matter.
fn picoseconds(tokens: Tokens) -> Int {
  var best = Int.max_value()
  for pass in 0..100 {
    start = Clock.monotonic()
    var size = pass
    for token in tokens.iter() {
      size += if token.kind is :error(_) { 0 } else { token.text.size }
    }

    if size != pass + tokens.source.size { fail WrongTokens { source: "the timed source" } }
    best = min(best, (Clock.monotonic() - start).micros())
  }

  best * 1_000_000 / tokens.count()
}

fn main() {
  scanner = Tokenizer(c_like)
  source = "k = \"a$\{b}c\"\n".repeat(lines)
  tokens = scanner.tokenize(source)
  var index = 0
  for token in tokens.iter() {
    if tokens.get(index) != token { fail WrongTokens { source: "token {index}" } }
    index += 1
  }

  if index != 8 * lines or tokens.count() != index { fail WrongTokens { source: "the count" } }

  // Each of these has tokens that don't fit in a page's entry.
  crowded = Tokenizer(Language {
    ..c_like,
    keywords: List.filled_by(300, i => "k{i}"),
    operators: c_like.operators + List.filled_by(300, i => "%{i}"),
  })

  plain = picoseconds(crowded.tokenize("k = \"abc\"\n".repeat(100_000)))
  for line in [
    "k = \"a$\{b}c\"",
    "k = \"$\{a}b$\{c}\"",
    "k299 = k298",
    "a %299 b",
    "k = a + {"b".repeat(300)}",
  ] {
    time = picoseconds(crowded.tokenize("{line}\n".repeat(1_000_000 / line.size)))
    if time > 5 * plain {
      fail TooSlow { line, picoseconds: time, plain_picoseconds: plain }
    }
  }
}
