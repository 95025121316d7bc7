// A language that tells documentation from other comments, and has sums and a string with a hole.

import tokenizer { Hole, Kind, Language, StringStyle, Tokenizer }

pub const documented = Language {
  operators: ["=", ";", "+", "-", `{`, `}`],
  strings: [StringStyle { open: `"`, close: `"`, holes: [Hole { open: `${`, close: `}` }] }],
  comments: [:block("/*", "*/"), :block("/**", "*/")],
}

// The kind and the text of each token but the spaces.
pub fn cut(language: Language, source: [u8]) -> List<(Kind, Text)> {
  Tokenizer(language)
    .tokenize(source)
    .iter()
    .filter(token => token.kind != :space)
    .map(token => (token.kind, token.text.utf8_lossy()))
}
