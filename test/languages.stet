// Languages that several files of tests and benchmarks use.

import tokenizer { Hole, Language, StringStyle }

// It has a little of most things: sums, a string with a hole, and comments that begin alike.
pub const c_like = Language {
  operators: ["=", ";", "+", "-", `{`, `}`],
  strings: [StringStyle { open: `"`, close: `"`, holes: [Hole { open: `${`, close: `}` }] }],
  comments: [:block("/*", "*/"), :block("/**", "*/")],
}

pub const dollar = Hole { open: `${`, close: `}`, brackets: [`{`] }

pub const quoted = StringStyle {
  open: `"`,
  close: `"`,
  holes: [dollar, Hole { ..dollar, open: `%{` }],
  literals: [`$${`],
}

// It has three styles of string, all with holes.
pub const templates = Language {
  keywords: ["true"],
  operators: [`{`, `}`, "(", ")", ",", "="],
  strings: [
    quoted,
    StringStyle { open: `"""`, close: `"""`, is_multiline: true, holes: [dollar] },
    StringStyle {
      open: "'",
      close: "'",
      holes: [Hole { open: `\(`, close: ")", brackets: ["("] }],
    },
  ],
  comments: [:line("#"), :block("/*", "*/")],
}
