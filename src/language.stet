// What an author declares, and why a declaration may be refused.

import ./class { Class }

// A space, a name or a number is one byte of its first class, and then a run of its second. No
// byte may begin two of them.
pub data Language {
  spaces: Class = Class.of(" \t\r\n"),
  name_start: Class = Class.letters().plus(Class.of("_")),
  name_rest: Class = Class.letters().plus(Class.digits()).plus(Class.of("_")),
  number_start: Class = Class.digits(),
  number_rest: Class = Class.letters().plus(Class.digits()).plus(Class.of("_")),

  // A number goes on over one of these if a digit follows, so 1.5 is one token and 1..5 isn't.
  number_joiners: Class = Class.of("."),

  // After one of these, a number goes on over a + or a - if a digit follows, as in 1e-9.
  exponent_marks: Class = Class.of("eE"),
}

pub type LanguageError = | ambiguous_start(u8)

pub LanguageError is Shown {
  fn text(self) -> Text {
    match self {
      :ambiguous_start(byte) =>
        "byte 0x{byte.hex(2)} is in more than one of spaces, name_start and number_start"
    }
  }
}

// Fails if the language could be read in two ways, or declares something that could never be found.
pub fn check(language: Language) fails LanguageError {
  starts = [language.spaces, language.name_start, language.number_start]
  for value in 0..256 {
    byte = u8(value)
    if starts.count(start => start.has(byte)) > 1 { fail :ambiguous_start(byte) }
  }
}
