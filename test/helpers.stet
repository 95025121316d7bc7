// Short ways for a test to see a source's tokens, or why a language is refused.

import tokenizer { Kind, Language, Tokenizer }

// Each token's kind and text.
pub fn cut(language: Language, source: [u8]) -> List<(Kind, Text)> {
  Tokenizer(language).tokenize(source).iter().map(token => (token.kind, token.text.utf8_lossy()))
}

pub fn cut_without_spaces(language: Language, source: [u8]) -> List<(Kind, Text)> {
  cut(language, source).filter(((kind, _)) => kind != :space)
}

// The tokens' texts, with a | between them.
pub fn pieces(language: Language, source: [u8]) -> Text {
  cut(language, source).map(((_, text)) => text).join("|")
}

// The same, with a short name for each token's kind in front of its text.
pub fn labeled_pieces(language: Language, source: [u8]) -> Text {
  cut(language, source).map(((kind, text)) => "{label(kind)} {text}").join("|")
}

fn label(kind: Kind) -> Text {
  match kind {
    :keyword(index) => "keyword{index}"
    :operator(index) => "op{index}"
    :string(index) => "string{index}"
    :string_head(index) => "head{index}"
    :string_middle(index) => "middle{index}"
    :string_tail(index) => "tail{index}"
    :comment(index) => "comment{index}"
    :error(mistake) => copy mistake.name
    :space | :name | :number => "{kind}"
  }
}

// The message that a language is refused with, or none if it's accepted.
pub fn refusal_of(language: Language) -> Text? {
  _ = Tokenizer(language) catch refusal { return "{refusal}" }
  none
}
