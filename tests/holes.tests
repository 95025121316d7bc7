// Strings with holes and literals.

import tokenizer { Hole, Language, StringStyle, Tokenizer }

const dollar = Hole { open: `${`, close: `}`, brackets: [`{`] }

const quoted = StringStyle {
  open: `"`,
  close: `"`,
  holes: [dollar, Hole { ..dollar, open: `%{` }],
  literals: [`$${`],
}

const templates = Language {
  keywords: ["true"],
  operators: [`{`, `}`, "(", ")", ",", "="],
  strings: [
    quoted,
    StringStyle { open: `"""`, close: `"""`, is_multiline: true, holes: [dollar] },
    StringStyle {
      open: "'",
      close: "'",
      holes: [Hole { open: `\(`, close: ")", brackets: ["("] }],
    },
  ],
  comments: [:line("#"), :block("/*", "*/")],
}

fn with_first_style(style: StringStyle) -> Language {
  Language { ..templates, strings: [style] + templates.strings[1..] }
}

// The message that the language is refused with, if this is its first style.
fn refusal_of(style: StringStyle) -> Text? {
  _ = Tokenizer(with_first_style(style)) catch refusal { return "{refusal}" }
  none
}

test "two styles may have the same hole, and a literal may begin with the closer" {
  expect refusal_of(quoted) is none
  expect refusal_of(StringStyle { ..quoted, literals: [`""`] }) is none
}

test "a hole opener or a literal can't be empty" {
  style = each(
    StringStyle { ..quoted, literals: [""] },
    StringStyle { ..quoted, holes: [Hole { ..dollar, open: "" }] },
  )

  expect refusal_of(style) == "the string that opens with `\"` has an empty hole opener or literal"
}

test "a spelling can't be twice among a style's hole openers and literals" {
  style = each(
    StringStyle { ..quoted, literals: [`${`] },
    StringStyle { ..quoted, holes: [dollar, Hole { open: `${`, close: ")" }] },
    StringStyle { ..quoted, holes: [], literals: [`${`, "$$", `${`] },
  )

  expect refusal_of(style) == "`$\{` is declared twice"
}

test "a string's closer can't begin with a hole opener or a literal" {
  style = each(
    StringStyle { ..quoted, literals: [`"`] },
    StringStyle { ..quoted, close: `">`, literals: [`"`] },
    StringStyle { ..quoted, holes: [Hole { ..dollar, open: `"` }] },
  )

  expect refusal_of(style)
    == "the hole opener or literal `\"` begins its string's closer, so it would never close"
}

test "a hole's closer and brackets have to be different operators" {
  (hole, message) = each(
    (Hole { ..dollar, close: "]" }, "`]` is a hole's closer or bracket, but isn't an operator"),
    (Hole { ..dollar, close: "#" }, "`#` is a hole's closer or bracket, but isn't an operator"),
    (
      Hole { ..dollar, brackets: ["(", "["] },
      "`[` is a hole's closer or bracket, but isn't an operator",
    ),
    (Hole { ..dollar, brackets: [`}`] }, "`}` is both a hole's closer and one of its brackets"),
  )

  expect refusal_of(StringStyle { ..quoted, holes: [hole] }) == message
}
