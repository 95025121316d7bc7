// Finds the longest symbol at a place in the source. A symbol is any fixed spelling that isn't a
// name, such as an operator or the opener of a string or a comment.

pub type Spelling = List<u8> where it.size > 0

pub data Symbol<Meaning> { spelling: Spelling, meaning: Meaning }

pub type Symbols<Meaning> { by_first_byte: List<List<Symbol<Meaning>>> }
  where by_first_byte.size == 256

pub spec fn Symbols.has(self, spelling: [u8]) -> Bool {
  spelling.size > 0 and any symbol in @by_first_byte[spelling[0]] { symbol.spelling == spelling }
}

pub inline fn Symbols.beginning_with(self, first: u8) -> [Symbol<Meaning>] { @by_first_byte[first] }

pub fn Symbols.new() -> Symbols<Meaning> {
  claim every first: u8 { result.beginning_with(first).size == 0 }

  Symbols { by_first_byte: List.filled_by(256, _ => List<Symbol<Meaning>>()) }
}

pub fn Symbols.add(edit self, take spelling: Spelling, take meaning: Meaning) {
  claim @has(old spelling)
  claim every first: u8 {
    every symbol in @beginning_with(first) {
      (symbol.spelling == old spelling and identical(symbol.meaning, old meaning))
        or any earlier in (old self).beginning_with(first) { identical(earlier, symbol) }
    }
  }

  claim every other: [u8] {
    if (old self).has(other) { @has(other) }
  }

  first = spelling[0]
  @by_first_byte[first].push(Symbol { spelling, meaning })
}

// Returns the longest symbol that `text` begins with.
pub inline fn Symbols.longest(self, text: [u8]) -> read Symbol<Meaning>? {
  require text.size > 0
  claim if result is some(found) { text.starts_with(found.spelling) and @has(found.spelling) }
  claim if result is some(found) {
    any symbol in @beginning_with(text[0]) { identical(symbol, found) }
  }

  claim every spelling: [u8] {
    if @has(spelling) and text.starts_with(spelling) {
      result is some(found) and found.spelling.size >= spelling.size
    }
  }

  @longest_where(text[0], symbol => text.starts_with(symbol.spelling))
}

// Returns the longest of the symbols that begin with `first` and pass a test.
pub inline fn Symbols.longest_where(
  self,
  first: u8,
  is_wanted: pure fn(Symbol<Meaning>) -> Bool,
) -> read Symbol<Meaning>? {
  claim if result is some(found) {
    any symbol in @beginning_with(first) { identical(symbol, found) and is_wanted(symbol) }
  }

  claim every symbol in @beginning_with(first) {
    if is_wanted(symbol) {
      result is some(found) and found.spelling.size >= symbol.spelling.size
    }
  }

  candidates = @by_first_byte[first]
  var best = 0, best_size = 0
  for index, symbol in candidates {
    invariant best_size == 0
      or (0 <= best < index
        and candidates[best].spelling.size == best_size
        and is_wanted(candidates[best]))
    invariant every earlier in candidates[..index] {
      if is_wanted(earlier) { earlier.spelling.size <= best_size }
    }

    if symbol.spelling.size > best_size and is_wanted(symbol) {
      (best, best_size) = (index, symbol.spelling.size)
    }
  }

  if best_size == 0 { none } else { candidates[best] }
}
