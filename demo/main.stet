// Lists the tokens of a small configuration file, which has two mistakes in it.

import tokenizer { Class, Language, Lines, StringStyle, Token, Tokenizer }

// A token holds its keyword's place in the declared list, so declaring that list from a variant
// gives a parser cases to match on.
type Keyword = server | on | off

fn config_language() -> Language {
  Language {
    name_rest: Class.letters().plus(Class.digits()).plus(Class.of("_-")),
    keywords: Keyword.all.map(keyword => copy keyword.name),
    operators: ["=", "+=", "\{", "}"],
    strings: [StringStyle { open: `"`, close: `"` }],
    comments: [:line("#")],
  }
}

const sample = """
  server online \{  # Not a keyword.
    title = "no closing quote
    max-wait += 1.5e-3 ??
    cache = on
  }
  """

fn describe(token: Token) -> Text {
  match token.kind {
    :space => "space"
    :comment(_) => "comment"
    :name => "name"
    :number => "number"
    :string(_) | :string_head(_) | :string_middle(_) | :string_tail(_) => "string"
    :operator(_) => "operator"
    :keyword(index) => if Keyword.all[index] is :server { "section" } else { "switch" }
    :error(mistake) => "ERROR {mistake.name}"
  }
}

fn main() {
  tokens = Tokenizer(config_language()).tokenize(sample)
  lines = Lines(sample)
  for token in tokens.iter() {
    if token.kind is :space { continue }

    position = "{lines.position(token.start)}"
    Console.print("{position.pad_end(6)}{describe(token).pad_end(24)}{token.text.utf8_lossy()}")
  }
}
