// A language with three styles of string that have holes.

import tokenizer { Hole, Language, StringStyle }

pub const dollar = Hole { open: `${`, close: `}`, brackets: [`{`] }

pub const quoted = StringStyle {
  open: `"`,
  close: `"`,
  holes: [dollar, Hole { ..dollar, open: `%{` }],
  literals: [`$${`],
}

pub const templates = Language {
  keywords: ["true"],
  operators: [`{`, `}`, "(", ")", ",", "="],
  strings: [
    quoted,
    StringStyle { open: `"""`, close: `"""`, is_multiline: true, holes: [dollar] },
    StringStyle {
      open: "'",
      close: "'",
      holes: [Hole { open: `\(`, close: ")", brackets: ["("] }],
    },
  ],
  comments: [:line("#"), :block("/*", "*/")],
}
