// Tries the edges of how tokens are stored: sizes, kinds and counts that don't fit the short forms.

import random
import tokenizer { Hole, Kind, Language, StringStyle, Token, Tokenizer }

const count = 300

const crowded = Language {
  keywords: List.filled_by(count, i => "k{i}"),
  operators: List.filled_by(count, i => if i == 0 { ";" } else { "%{i}" }),
  strings: List.filled_by(count, i => StringStyle { open: "<{i}<", close: ">" }),
  comments: List.filled_by(count, i => :block("({i}(", ")")),
}

const holed = Language {
  ..crowded,
  strings: crowded.strings.map(style => StringStyle {
    ..style,
    holes: [Hole { open: "$", close: ";" }],
  }),
}

// Joins the tokens into a source, and expects `iter` and `get` to give each one back.
fn expect_kept(pieces: [(Kind, Text)], language: Language = crowded) {
  source = pieces.map(((_, text)) => text).join("")
  tokens = Tokenizer(language).tokenize(source)
  expect tokens.count() == pieces.size

  var iterator = tokens.iter(), start = 0
  for index, (kind, text) in pieces {
    expected = Token { kind, start, end: start + text.size, text }
    expect iterator.next() == expected
    expect tokens.get(index) == expected
    start += text.size
  }

  expect iterator.next() is none
  expect iterator.next() is none
  expect tokens.get(pieces.size) is none
}

test "every declaration keeps its number" {
  var pieces = List<(Kind, Text)>()
  for i in 1..count {
    pieces.extend([(:keyword(i), "k{i}"), (:operator(i), "%{i}")])
    pieces.extend([(:string(i), "<{i}<{"-".repeat(i)}>"), (:comment(i), "({i}()")])
  }

  expect_kept(pieces)
}

test "a long token keeps its size" {
  size = each(255, 256, 257, 64_999, 65_000, 65_535, 65_536, 65_537)
  short = List.filled(each(0, 7), (Kind.operator(0), copy ";"))
  expect_kept(short + [(:name, "a".repeat(size)), (:space, " ".repeat(size))] + short)
}

test "tokens of mixed sizes go on over several pages" {
  var rng = random.new(each(0..3)), pieces = List<(Kind, Text)>()
  for _ in 0..5000 {
    size = 1 + rng.below(if rng.below(30) == 0 { 400 } else { 4 })
    pieces.extend([(:name, "a".repeat(size)), (:operator(0), ";")])
  }

  expect_kept(pieces)
}

test "every declaration keeps its number in a hole, and so does every piece of a string" {
  var pieces = List<(Kind, Text)>()
  for i in 1..count {
    pieces.extend([(:string_head(i), "<{i}<$"), (:keyword(i), "k{i}"), (:operator(i), "%{i}")])
    pieces.extend([(:string_middle(i), ";{"-".repeat(i)}$"), (:string(i), "<{i}<>")])
    pieces.extend([(:comment(i), "({i}()"), (:string_tail(i), ";>"), (:keyword(i), "k{i}")])
  }

  expect_kept(pieces, holed)
}

test "one string goes on over several pages" {
  size = each(1, 65_536)
  var pieces: List<(Kind, Text)> = [(:string_head(1), "<1<{"-".repeat(size)}$")]
  for _ in 0..2500 { pieces.extend([(:name, "a"), (:string_middle(1), ";$")]) }
  pieces.extend([(:string_tail(1), ";{"-".repeat(size)}>"), (:keyword(299), "k299")])
  expect_kept(pieces, holed)
}
