// The byte order mark (BOM), which a source here has ◊ for.

import tokenizer { Class, Hole, Kind, Language, Lines, Position, StringStyle, Tokenizer }

const script = Language {
  keywords: ["import"],
  operators: ["=", `{`, `}`],
  strings: [StringStyle { open: `"`, close: `"`, holes: [Hole { open: `${`, close: `}` }] }],
  comments: [:line("#")],
}

const wide = Language {
  ..script,
  name_start: script.name_start.plus(Class.non_ascii()),
  name_rest: script.name_rest.plus(Class.non_ascii()),
}

const unexpected: Kind = :error(:unexpected_bytes)

fn with_boms(text: Str) -> Text { text.replace("◊", "\u{feff}") }

// The kind, the start and the end of each token that isn't trivia.
fn seen(language: Language, source: [u8]) -> List<(Kind, Size, Size)> {
  tokens = Tokenizer(language).tokenize(source).iter().filter(token => not token.is_trivia())
  tokens.map(token => (token.kind, token.start, token.end))
}

test "offsets and columns count the BOM's bytes" {
  source = with_boms("◊a = 1")
  expect seen(script, source) == [(:name, 3, 4), (:operator(0), 5, 6), (:number, 7, 8)]
  expect Lines(source).position(3) == Position { line: 1, column: 4 }
}

test "a BOM is a space of its own" {
  tokens = Tokenizer(each(script, wide)).tokenize(with_boms("◊ a"))
  expect tokens.iter().map(token => (token.kind, token.end))
    == [(:space, 3), (:space, 4), (:name, 5)]
}

test "a BOM doesn't join a name that may have bytes over 127" {
  expect seen(wide, with_boms("◊import os")) == [(:keyword(0), 3, 9), (:name, 10, 12)]
  expect seen(wide, with_boms("◊é")) == [(:name, 3, 5)]
  expect seen(wide, [0xef, 0xbd, 0x81, 0x62]) == [(:name, 0, 4)]
}

test "a BOM may come before a comment, or be all that there is" {
  source = with_boms("◊# note\nx")
  expect seen(script, source) == [(:name, 10, 11)]
  expect Lines(source).position(10) == Position { line: 2, column: 1 }
  expect seen(script, with_boms("◊")).is_empty()
}

test "a BOM is no part of a first string or error" {
  expect seen(script, with_boms(`◊"a${b}"`))
    == [(:string_head(0), 3, 7), (:name, 7, 8), (:string_tail(0), 8, 10)]
  expect seen(script, with_boms(`◊"a`)) == [(:error(:unclosed_string), 3, 5)]
  expect seen(script, with_boms("◊?")) == [(unexpected, 3, 4)]
}

test "a BOM is text in a string or a comment" {
  expect seen(script, with_boms(`"a◊b"`)) == [(:string(0), 0, 7)]
  expect seen(script, with_boms("#◊x")).is_empty()
}

test "only the whole BOM counts" {
  expect seen(script, [0xef, 0xbb, 0x61]) == [(unexpected, 0, 2), (:name, 2, 3)]
  expect seen(script, [0xff, 0xfe, 0x61]) == [(unexpected, 0, 2), (:name, 2, 3)]
  expect seen(script, [0xef, 0xbb, 0xbe]) == [(unexpected, 0, 3)]
  expect seen(script, [0xef, 0xbb]) == [(unexpected, 0, 2)]
  expect seen(script, [0xef]) == [(unexpected, 0, 1)]
}

test "a BOM is passed over wherever a token begins" {
  language = each(script, wide)
  expect seen(language, with_boms("◊◊import")) == [(:keyword(0), 6, 12)]
  expect seen(language, with_boms("a\n◊import")) == [(:name, 0, 1), (:keyword(0), 5, 11)]
  expect seen(language, with_boms(`"${◊b}"`))
    == [(:string_head(0), 0, 3), (:name, 6, 7), (:string_tail(0), 7, 9)]
}

test "a BOM is the same wherever it lies in a window, and ends unexpected bytes" {
  (language, before, after) = (each(script, wide), each(1..135), each(0, 70))
  rest = with_boms("◊import") + " ".repeat(after)
  keyword = (Kind.keyword(0), Size(before + 3), Size(before + 9))
  expect seen(language, " ".repeat(before) + rest) == [keyword]
  expect seen(language, "?".repeat(before) + rest) == [(unexpected, 0, Size(before)), keyword]
}

test "another character that begins with EF doesn't end unexpected bytes" {
  source = "?\u{fefe}\u{ff3f}".repeat(each(1, 30))
  expect seen(script, source) == [(unexpected, 0, source.size)]
}

test "no BOM is looked for inside a name" {
  expect seen(wide, with_boms("a◊import")) == [(:name, 0, 10)]
}

test "a declared operator still wins, just where it's spelled" {
  language = Language { ..script, operators: script.operators + [with_boms("◊=")] }
  expect seen(language, with_boms("◊=")) == [(:operator(3), 0, 4)]
  expect seen(language, with_boms("◊a")) == [(:name, 3, 4)]
}

test "an opener doesn't take the BOM" {
  language = Language { ..script, comments: [:line(with_boms("◊="))] }
  expect seen(language, with_boms("◊=a")) == [(:operator(0), 3, 4), (:name, 4, 5)]
  expect seen(Language { ..language, operators: [`}`, with_boms("◊")] }, with_boms("◊="))
    == [(:operator(1), 0, 3), (unexpected, 3, 4)]
}
