// A language's operators and openers, and which of them a token begins with.

import ./bom
import ./enclosure { Enclosure }
import ./language { Language }
import ./rules { is_spelled_at, symbol_at, symbol_kind }
import ./symbols { Symbol, Symbols }
import ./token { Tag, kind_of, tag_of }

pub type Meaning = operator(Tag) | opener(Enclosure)

pub type Lexicon {
  symbols: Symbols<Meaning>,
  // These are the only symbols that come before a byte order mark.
  operators: Symbols<Meaning>,
  pub readonly declared: ProofOnly<Language>,
}
  claim @declared.is_valid()
  claim are_first_symbols(@symbols, @declared, @declared.symbol_count())
  claim are_first_symbols(@operators, @declared, @declared.operators.size)

// The table has the first `count` symbols that were declared, and none that wasn't.
spec fn are_first_symbols(symbols: Symbols<Meaning>, declared: Language, count: Int) -> Bool {
  (every number in 0..count { symbols.has(declared.symbol(number)) }) and every first: u8 {
    every symbol in symbols.beginning_with(first) {
      any number in 0..count { is_symbol(symbol.spelling, symbol.meaning, declared, number) }
    }
  }
}

pub spec fn is_symbol(spelling: [u8], meaning: Meaning, declared: Language, number: Int) -> Bool {
  opaque
  kind = symbol_kind(declared, number)
  string = number - declared.operators.size
  spelling == declared.symbol(number) and match meaning {
    :operator(tag) => string < 0 and kind_of(tag) == kind
    :opener(enclosed) => (declared.strings.get(string) is some(style)
        and enclosed.is_for_string(style, kind))
      or (declared.comments.get(string - declared.strings.size) is some(style)
        and enclosed.is_for_comment(style, kind))
  }
}

pub fn Lexicon.new(declared: Language) -> Lexicon {
  proved require declared.is_valid()
  claim identical(result.declared, declared)

  Lexicon {
    symbols: table_of(declared.symbols(), declared),
    operators: table_of(declared.operators, declared),
    declared: proof_only(declared),
  }
}

// `spellings` are the language's first symbols, or all of them.
fn table_of(spellings: [Text], declared: Language) -> Symbols<Meaning> {
  proved require declared.is_valid() and spellings.size <= declared.symbol_count()
  proved require every number, spelling in spellings { spelling.bytes == declared.symbol(number) }
  claim are_first_symbols(result, declared, spellings.size)

  var symbols = Symbols<Meaning>.new()
  for number, spelling in spellings {
    symbols.add(copy spelling.bytes, meaning_of(declared, number))
  }

  symbols
}

fn meaning_of(declared: Language, number: Size) -> Meaning {
  proved require declared.is_valid() and number < declared.symbol_count()
  claim is_symbol(declared.symbol(number), result, declared, number)

  string = number - declared.operators.size
  comment = string - declared.strings.size
  if string < 0 { return :operator(tag_of(:operator(number))) }
  if comment < 0 {
    return :opener(enclosure.of_string(declared.strings[string], string))
  }

  :opener(enclosure.of_comment(declared.comments[comment], comment))
}

// Returns the longest symbol that's spelled at `start`.
pub inline fn Lexicon.longest_at(self, source: [u8], start: Size) -> read Symbol<Meaning>? {
  require start < source.size
  claim match symbol_at(@declared, source, start) {
    some(number) =>
      result is some(found) and is_symbol(found.spelling, found.meaning, @declared, number)
    none => result is none
  }

  prove every number in 0..@declared.symbol_count() {
    spelling = @declared.symbol(number)
    @symbols.has(spelling)
      and is_spelled_at(source, start, spelling) == source[start..].starts_with(spelling)
  }

  if bom.is_at(source, start) {
    prove every number in 0..@declared.operators.size { @operators.has(@declared.symbol(number)) }
    return @operators.longest(source[start..])
  }

  @symbols.longest(source[start..])
}

// A block comment's opener gives way to a shorter one whose comment closes across its end.
pub inline fn Lexicon.taken_symbol(
  self,
  source: [u8],
  start: Size,
  longest: Symbol<Meaning>,
) -> read Symbol<Meaning> {
  spec number = symbol_at(@declared, source, start) else 0

  proved require start < source.size and symbol_at(@declared, source, start) is not none
  proved require is_symbol(longest.spelling, longest.meaning, @declared, number)
  claim is_symbol(
    result.spelling,
    result.meaning,
    @declared,
    rules.taken_symbol(@declared, source, start, number),
  )

  if not (longest.meaning is :opener(long) and long.is_block_comment()) { return longest }

  edge = start + longest.spelling.size
  across = @symbols.longest_where(source[start], symbol => {
    symbol.spelling.size < longest.spelling.size
      and symbol.meaning is :opener(short)
      and short.is_block_comment()
      and source[start..].starts_with(symbol.spelling)
      and short.closes_across(source, start + symbol.spelling.size, edge)
  })

  proof finds_longest_across(self, source, start, edge, across)
  across else longest
}

spec fn is_across(symbol: Symbol<Meaning>, source: [u8], start: Int, edge: Int) -> Bool {
  symbol.meaning is :opener(enclosed)
    and enclosed.is_block_comment()
    and is_spelled_at(source, start, symbol.spelling)
    and enclosed.is_across(source, start + symbol.spelling.size, edge)
}

// The table's longest comment that closes across `edge` is the declaration's.
proof fn finds_longest_across(
  lexicon: Lexicon,
  source: [u8],
  start: Int,
  edge: Int,
  best: Symbol<Meaning>?,
) {
  spec declared = lexicon.declared
  spec candidates = lexicon.symbols.beginning_with(source[start])

  require 0 <= start < source.size
  require if best is some(found) {
    any symbol in candidates {
      identical(symbol, found) and is_across(symbol, source, start, edge)
    }
  }

  require every symbol in candidates {
    if is_across(symbol, source, start, edge) {
      best is some(found) and symbol.spelling.size <= found.spelling.size
    }
  }

  claim match rules.longest_across(declared, source, start, edge, declared.symbol_count()) {
    some(number) =>
      best is some(found) and is_symbol(found.spelling, found.meaning, declared, number)
    none => best is none
  }

  prove every symbol in candidates {
    every number in 0..declared.symbol_count() {
      if is_symbol(symbol.spelling, symbol.meaning, declared, number) {
        symbol.spelling == declared.symbol(number)
          and is_across(symbol, source, start, edge)
            == rules.opens_across(declared, source, start, edge, number)
      }
    }
  }

  unfold declared.is_valid()
}
