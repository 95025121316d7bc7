// Answers that follow the rules, but may surprise the author of a language.

import tokenizer { Class, Hole, Language, Lines, StringStyle, Tokenizer }
import ./helpers { cut, cut_without_spaces }

const script = Language {
  keywords: ["import"],
  operators: ["=", ".", "+", `{`, `}`],
  strings: [StringStyle { open: `"`, close: `"`, holes: [Hole { open: `${`, close: `}` }] }],
  comments: [:line("#")],
}

fn with_name_bytes(bytes: Class) -> Language {
  Language {
    ..script,
    name_start: script.name_start.plus(bytes),
    name_rest: script.name_rest.plus(bytes),
  }
}

test "a CR alone ends no line" {
  expect cut(script, "\"a\rb\"") == [(:string(0), "\"a\rb\"")]

  source = "a\rb\nc"
  names = Tokenizer(script).tokenize(source).iter().filter(token => token.kind is :name)
  expect names.map(name => "{name.text.utf8_lossy()} {Lines(source).position(name.start)}")
    == ["a 1:1", "b 1:3", "c 2:1"]
}

test "a joiner can't begin a number" {
  expect cut(script, ".5") == [(:operator(1), "."), (:number, "5")]
  expect cut(script, "t.0.1") == [(:name, "t"), (:operator(1), "."), (:number, "0.1")]
}

test "a one-line string doesn't go on after a backslash and a line break" {
  expect cut_without_spaces(script, `a = "b\` + "\n" + `c" = "e"`) == [
    (:name, "a"),
    (:operator(0), "="),
    (:error(:unclosed_string), `"b\`),
    (:name, "c"),
    (:string(0), `" = "`),
    (:name, "e"),
    (:error(:unclosed_string), `"`),
  ]
}

test "if names may have bytes over 127, every character outside ASCII is a letter" {
  wide = with_name_bytes(Class.non_ascii())
  expect cut(wide, "import\u{a0}os") == [(:name, "import\u{a0}os")]
  expect cut(wide, "x≤y") == [(:name, "x≤y")]
  expect Tokenizer(Language {
    ..wide,
    operators: wide.operators + ["≤"],
  }) fails :symbol_is_name_or_number("≤")
}

test "a class holds bytes, and not characters" {
  tokens = Tokenizer(with_name_bytes(Class.of("é"))).tokenize("è")
  expect tokens.iter().map(token => (token.kind, token.end))
    == [(:name, 1), (:error(:unexpected_bytes), 2)]
}

test "empty comments close before another comment, and between a byte order mark and a sum" {
  language = Language { ..script, comments: [:block("/*", "*/"), :block("/**", "*/")] }
  expect cut(language, "/**//**/") == [(:comment(0), "/**/"), (:comment(0), "/**/")]

  tokens = Tokenizer(language).tokenize("\u{feff}/**/0xE+1")
  expect tokens.iter().map(token => (token.kind, token.start, token.end)) == [
    (:space, 0, 3),
    (:comment(0), 3, 7),
    (:number, 7, 10),
    (:operator(2), 10, 11),
    (:number, 11, 12),
  ]
}
