// What an author declares, and why a declaration may be refused.

import ./class { Class }
import ./token { max_declarations }

// A space, a name or a number is one byte of its first class, and then a run of its second. No
// byte may begin two of them.
pub data Language {
  spaces: Class = Class.of(" \t\r\n"),
  name_start: Class = Class.letters().plus(Class.of("_")),
  name_rest: Class = Class.letters().plus(Class.digits()).plus(Class.of("_")),
  number_start: Class = Class.digits(),
  number_rest: Class = Class.letters().plus(Class.digits()).plus(Class.of("_")),

  // A number goes on over one of these if a digit follows, so 1.5 is one token and 1..5 isn't.
  number_joiners: Class = Class.of("."),

  // After one of these, a number goes on over a + or a - if a digit follows, as in 1e-9. An e
  // or an E doesn't count after an x or an X in the same number, so 0x7E+1 is a sum.
  exponent_marks: Class = Class.of("eE"),

  // Each has to be spelled as a name. Case matters.
  keywords: List<Text> = [],

  // Punctuation too. The longest always wins, whatever their order. That decides each one's number,
  // and can decide its speed (see README.md). None may end like a name, as `!is` does.
  operators: List<Text> = [],

  strings: List<StringStyle> = [],
  comments: List<CommentStyle> = [],
}

pub data StringStyle {
  open: Text,
  close: Text,
  escape: Escape = :prefix('\\'),
  is_multiline: Bool = false,
  holes: List<Hole> = [],

  // Spellings that stay text, such as `$${`.
  literals: List<Text> = [],
}

// A place for code in a string. The closer and the brackets have to be declared as operators.
pub data Hole {
  open: Text,
  close: Text,

  // The operators that the closer also closes, such as `{` for `}`.
  brackets: List<Text> = [],
}

// A sigil is a hole's opener or a literal. A style's are numbered with the openers first.
pub fn StringStyle.sigils(self) -> List<Text> {
  claim result.size == @sigil_count()
  claim every number in 0..result.size { result[number].bytes == @sigil(number) }

  @holes.map(hole => hole.open) + @literals
}

pub spec fn StringStyle.sigil_count(self) -> Int { @holes.size + @literals.size }

pub spec fn StringStyle.sigil(self, number: Int) -> [u8] {
  if @holes.get(number) is some(hole) { return hole.open.bytes }
  if @literals.get(number - @holes.size) is some(literal) { literal.bytes } else { [] }
}

pub spec fn StringStyle.begins_sigil(self, byte: u8) -> Bool {
  any number in 0..@sigil_count() { @sigil(number).first() == byte }
}

// How a string holds its own closer.
pub type Escape =
  // It can't, as in a raw string.
  | nothing
  // This byte hides the next one, unless that's the line break that ends a one-line string.
  | prefix(u8)
  // The closer is written twice, as in 'it''s'.
  | doubled_close

// A line comment has an opener, and stops before the line break. A block has an opener and a
// closer, and doesn't nest.
pub type CommentStyle = line(Text) | block(Text, Text)

pub fn CommentStyle.open(self) -> Str {
  match self {
    :line(open) | :block(open, _) => open
  }
}

// The operators, and the openers of strings and comments.
pub fn Language.symbols(self) -> List<Text> {
  claim result.size == @symbol_count()
  claim every number in 0..result.size { result[number].bytes == @symbol(number) }

  @operators + @strings.map(style => style.open) + @comments.map(style => copy style.open())
}

pub spec fn Language.symbol_count(self) -> Int { @operators.size + @strings.size + @comments.size }

pub spec fn Language.symbol(self, number: Int) -> [u8] {
  string = number - @operators.size
  if @operators.get(number) is some(operator) { return operator.bytes }
  if @strings.get(string) is some(style) { return style.open.bytes }
  match @comments.get(string - @strings.size) {
    some(:line(open)) | some(:block(open, _)) => open.bytes
    none => []
  }
}

pub type LanguageError =
  | ambiguous_start(u8)
  | too_many_declarations
  | keyword_is_not_name(Text)
  | empty_symbol
  | declared_twice(Text)
  | symbol_begins_with_space(Text)
  | symbol_is_name_or_number(Text)
  | never_closes(Text)
  | operator_ends_like_name(Text)
  // This holds the string's opener.
  | empty_hole_opener_or_literal(Text)
  | hides_closer(Text)
  | not_an_operator(Text)
  | closer_is_bracket(Text)

pub LanguageError is Shown {
  fn text(self) -> Text {
    match self {
      :ambiguous_start(byte) =>
        "byte 0x{byte.hex(2)} is in more than one of spaces, name_start and number_start"
      :too_many_declarations => "a list has more than {max_declarations} declarations"
      :keyword_is_not_name(text) => "the keyword `{text}` isn't spelled like a name"
      :empty_symbol => "an operator, an opener or a closer is empty"
      :declared_twice(text) => "`{text}` is declared twice"
      :symbol_begins_with_space(text) => "`{text}` begins with a byte that is also in spaces"
      :symbol_is_name_or_number(text) =>
        "`{text}` is spelled like a name or a number, so it would cut a longer one in two"
      :never_closes(open) =>
        "the closer of `{open}` begins with its escape, or has a line break that isn't allowed"
      :operator_ends_like_name(text) =>
        "`{text}` ends like a name, so it would cut a longer one in two; make that word a keyword"
      :empty_hole_opener_or_literal(open) =>
        "the string that opens with `{open}` has an empty hole opener or literal"
      :hides_closer(text) =>
        "the hole opener or literal `{text}` begins its string's closer, so it would never close"
      :not_an_operator(text) => "`{text}` is a hole's closer or bracket, but isn't an operator"
      :closer_is_bracket(text) => "`{text}` is both a hole's closer and one of its brackets"
    }
  }
}

// The declarations that are accepted. NOTES.md has the same list in words.
pub spec fn Language.is_valid(self) -> Bool {
  opaque
  (every byte: u8 { not @is_ambiguous_start(byte) })
    and @fits()
    and are_distinct(@keywords)
    and (every keyword in @keywords { is_spelled_by(keyword.bytes, @name_start, @name_rest) })
    and @has_valid_symbols()
    and (every style in @strings { style.close.size > 0 and not style.never_closes() })
    and (every style in @comments { style is not :block(_, "") })
    and (every operator in @operators { not @ends_like_name(operator.bytes) })
    and @has_valid_holes_and_literals()
}

spec fn Language.has_valid_symbols(self) -> Bool {
  every number in 0..@symbol_count() {
    @allows_symbol(@symbol(number))
      and every earlier in 0..number { @symbol(earlier) != @symbol(number) }
  }
}

spec fn Language.has_valid_holes_and_literals(self) -> Bool {
  opaque
  every style in @strings { style.has_valid_sigils() and @allows_holes(style.holes) }
}

pub spec fn StringStyle.has_valid_sigils(self) -> Bool {
  every number in 0..@sigil_count() {
    @sigil(number).size > 0
      and not @close.bytes.starts_with(@sigil(number))
      and every earlier in 0..number { @sigil(earlier) != @sigil(number) }
  }
}

spec fn Language.allows_holes(self, holes: [Hole]) -> Bool {
  every hole in holes {
    @operators.has(hole.close)
      and every bracket in hole.brackets { @operators.has(bracket) and bracket != hole.close }
  }
}

pub spec fn Language.is_ambiguous_start(self, byte: u8) -> Bool {
  Int(@spaces.has(byte)) + Int(@name_start.has(byte)) + Int(@number_start.has(byte)) > 1
}

pub spec fn Language.fits(self) -> Bool {
  max(max(@keywords.size, @operators.size), max(@strings.size, @comments.size)) <= max_declarations
}

pub spec fn are_distinct(spellings: [Text]) -> Bool {
  every j in 0..spellings.size {
    every i in 0..j { spellings[i] != spellings[j] }
  }
}

pub spec fn is_spelled_by(text: [u8], start: Class, rest: Class) -> Bool {
  text.size > 0 and start.has(text[0]) and every i in 1..text.size { rest.has(text[i]) }
}

pub spec fn Language.allows_symbol(self, symbol: [u8]) -> Bool {
  symbol.size > 0 and not @spaces.has(symbol[0]) and not @is_name_or_number(symbol)
}

spec fn Language.is_name_or_number(self, text: [u8]) -> Bool {
  is_spelled_by(text, @name_start, @name_rest) or is_spelled_by(text, @number_start, @number_rest)
}

pub spec fn Language.ends_like_name(self, text: [u8]) -> Bool {
  any first in 0..text.size { is_spelled_by(text[first..], @name_start, @name_rest) }
}

pub spec fn StringStyle.never_closes(self) -> Bool {
  (@escape is :prefix(byte) and @close.bytes.first() == byte)
    or (not @is_multiline and any byte in @close.bytes { byte is '\r' | '\n' })
}

// Says whether the language has the fault that a refusal names.
pub spec fn Language.has_fault(self, refusal: LanguageError) -> Bool {
  match refusal {
    :ambiguous_start(byte) => @is_ambiguous_start(byte)
    :too_many_declarations => not @fits()
    :keyword_is_not_name(text) =>
      @keywords.has(text) and not is_spelled_by(text.bytes, @name_start, @name_rest)
    :empty_symbol => @has_symbol([])
      or (any style in @strings { style.close.size == 0 })
      or any style in @comments { style is :block(_, "") }
    :declared_twice(text) => is_repeated(@keywords, text)
      or (any style in @strings { style.has_sigil_twice(text.bytes) })
      or any j in 0..@symbol_count() {
        any i in 0..j { @symbol(i) == text.bytes and @symbol(j) == text.bytes }
      }
    :symbol_begins_with_space(text) =>
      @has_symbol(text.bytes) and text.size > 0 and @spaces.has(text[0])
    :symbol_is_name_or_number(text) => @has_symbol(text.bytes) and @is_name_or_number(text.bytes)
    :never_closes(open) => any style in @strings { style.open == open and style.never_closes() }
    :operator_ends_like_name(text) =>
      @operators.has(text) and @ends_like_name(text.bytes) and not @is_name_or_number(text.bytes)
    :empty_hole_opener_or_literal(open) => any style in @strings {
      style.open == open and style.has_sigil([])
    }
    :hides_closer(text) => any style in @strings {
      style.has_sigil(text.bytes) and style.close.bytes.starts_with(text.bytes)
    }
    :not_an_operator(text) => not @operators.has(text) and any style in @strings {
      any hole in style.holes { hole.close == text or hole.brackets.has(text) }
    }
    :closer_is_bracket(text) => any style in @strings {
      any hole in style.holes { hole.close == text and hole.brackets.has(text) }
    }
  }
}

spec fn StringStyle.has_sigil(self, text: [u8]) -> Bool {
  any number in 0..@sigil_count() { @sigil(number) == text }
}

spec fn StringStyle.has_sigil_twice(self, text: [u8]) -> Bool {
  any j in 0..@sigil_count() {
    any i in 0..j { @sigil(i) == text and @sigil(j) == text }
  }
}

spec fn Language.has_symbol(self, text: [u8]) -> Bool {
  any number in 0..@symbol_count() { @symbol(number) == text }
}

spec fn is_repeated(spellings: [Text], text: Text) -> Bool {
  any j in 0..spellings.size {
    any i in 0..j { spellings[i] == text and spellings[j] == text }
  }
}

// Fails if the language could be read in two ways, or declares something that could never be found.
pub fn check(language: Language) fails LanguageError {
  claim succeeds == language.is_valid()
  claim if fails refusal { language.has_fault(refusal) }

  starts = [language.spaces, language.name_start, language.number_start]
  for value in 0..256 {
    byte = u8(value)
    if starts.count(start => start.has(byte)) > 1 { fail :ambiguous_start(byte) }
  }

  sizes = [
    language.keywords.size,
    language.operators.size,
    language.strings.size,
    language.comments.size,
  ]
  if sizes.any(size => size > max_declarations) { fail :too_many_declarations }

  check_unique(language.keywords)
  for keyword in language.keywords {
    if not is_run(keyword, language.name_start, language.name_rest) {
      fail :keyword_is_not_name(keyword)
    }
  }

  check_symbols(language)
  for style in language.strings { check_closer(style) }
  if language.comments.any(style => style is :block(_, "")) { fail :empty_symbol }

  // This comes after check_symbols, which has its own refusal for a whole name or number.
  check_operator_endings(language)
  check_holes_and_literals(language)
}

fn check_symbols(language: Language) fails LanguageError {
  claim succeeds == language.has_valid_symbols()
  claim if fails refusal { language.has_fault(refusal) }

  symbols = language.symbols()
  check_unique(symbols)
  for symbol in symbols { check_symbol(language, symbol) }
}

fn check_operator_endings(language: Language) fails LanguageError {
  proved require language.has_valid_symbols()
  claim succeeds
    == every operator in language.operators { not language.ends_like_name(operator.bytes) }
  claim if fails refusal { language.has_fault(refusal) }

  for operator in language.operators {
    if ends_in_run(operator, language.name_start, language.name_rest) {
      fail :operator_ends_like_name(operator)
    }
  }
}

fn check_holes_and_literals(language: Language) fails LanguageError {
  claim succeeds == language.has_valid_holes_and_literals()
  claim if fails refusal { language.has_fault(refusal) }

  operators = Set.of(language.operators)
  for style in language.strings {
    check_sigils(style)
    for hole in style.holes {
      if not operators.has(hole.close) { fail :not_an_operator(hole.close) }
      for bracket in hole.brackets {
        if not operators.has(bracket) { fail :not_an_operator(bracket) }
        if bracket == hole.close { fail :closer_is_bracket(bracket) }
      }
    }
  }
}

fn check_sigils(style: StringStyle) fails LanguageError {
  claim succeeds == style.has_valid_sigils()
  claim if fails refusal {
    match refusal {
      :empty_hole_opener_or_literal(open) => open == style.open and style.has_sigil([])
      :hides_closer(text) =>
        style.has_sigil(text.bytes) and style.close.bytes.starts_with(text.bytes)
      :declared_twice(text) => style.has_sigil_twice(text.bytes)
      else => false
    }
  }

  sigils = style.sigils()
  for sigil in sigils {
    if sigil.is_empty() { fail :empty_hole_opener_or_literal(style.open) }
    if style.close.bytes.starts_with(sigil.bytes) { fail :hides_closer(sigil) }
  }

  check_unique(sigils)
}

fn check_closer(style: StringStyle) fails LanguageError {
  claim succeeds == (style.close.size > 0 and not style.never_closes())
  claim if fails refusal {
    refusal == if style.close.size == 0 { :empty_symbol } else { :never_closes(style.open) }
  }

  if style.close.is_empty() { fail :empty_symbol }

  has_line_break = style.close.has('\n') or style.close.has('\r')
  if style.escape == :prefix(style.close[0]) or (has_line_break and not style.is_multiline) {
    fail :never_closes(style.open)
  }
}

fn check_unique(spellings: [Text]) fails LanguageError {
  claim succeeds == are_distinct(spellings)
  claim if fails refusal {
    refusal is :declared_twice(text) and is_repeated(spellings, text)
  }

  var seen = Set<Text>()
  for done, spelling in spellings {
    invariant every text: Text { seen.has(text) == spellings[..done].has(text) }

    if seen.has(spelling) { fail :declared_twice(spelling) }
    seen.add(spelling)
  }
}

fn check_symbol(language: Language, symbol: Str) fails LanguageError {
  if symbol.is_empty() { fail :empty_symbol }

  // A run of spaces would swallow it, so it would only be found after other tokens.
  if language.spaces.has(symbol[0]) { fail :symbol_begins_with_space(symbol) }

  is_name = is_run(symbol, language.name_start, language.name_rest)
  is_number = is_run(symbol, language.number_start, language.number_rest)
  if is_name or is_number { fail :symbol_is_name_or_number(symbol) }
}

fn is_run(text: [u8], start: Class, rest: Class) -> Bool {
  claim result == is_spelled_by(text, start, rest)

  text.size > 0 and start.has(text[0]) and text[1..].all(byte => rest.has(byte))
}

fn ends_in_run(text: [u8], start: Class, rest: Class) -> Bool {
  claim result == any first in 0..text.size { is_spelled_by(text[first..], start, rest) }

  // The run's first byte needn't be in `rest`, but each later one is.
  earliest = text.find_last_where(byte => not rest.has(byte)) else 0
  text[earliest..].any(byte => start.has(byte))
}
