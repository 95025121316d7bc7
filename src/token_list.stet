// Tokens, and the list that keeps each of them in 8 bytes.

// Where a declaration is in its list in the Language. A token has 13 bits for it.
pub const max_declarations = 8192
pub type DeclarationIndex = Int where 0 <= it < max_declarations

pub type Mistake =
  // A byte that begins no token here, with the bytes after it that never begin one.
  | unexpected_bytes
  // It goes to the end of its line, or of the source if the string may have several lines.
  | unclosed_string
  // It goes to the end of the source.
  | unclosed_comment

// A number in a case says which of the Language's declarations was found, counting from 0.
pub type Kind =
  | space
  | name
  | number
  | keyword(DeclarationIndex)
  | operator(DeclarationIndex)
  | string(DeclarationIndex)
  | comment(DeclarationIndex)
  | error(Mistake)

// `text` is the source's bytes from `start` up to `end`.
pub data Token { kind: Kind, start: Size, end: Size, text: [u8] }

// Says whether a parser would pass over the token.
pub fn Token.is_trivia(self) -> Bool { @kind is :space | :comment(_) }

// A Kind in 16 bits: the low three say which case it is, and the rest are what the case holds.
pub type Tag = u16

pub fn tag_of(kind: Kind) -> Tag {
  claim kind_of(result) == kind

  match kind {
    :space => 0
    :name => 1
    :number => 2
    :operator(index) => u16(index * 8 + 3)
    :keyword(index) => u16(index * 8 + 4)
    :string(index) => u16(index * 8 + 5)
    :comment(index) => u16(index * 8 + 6)
    :error(mistake) => u16(Int(mistake) * 8 + 7)
  }
}

pub fn kind_of(tag: Tag) -> Kind {
  match tag % 8 {
    0 => :space
    1 => :name
    2 => :number
    3 => :operator(tag / 8)
    4 => :keyword(tag / 8)
    5 => :string(tag / 8)
    6 => :comment(tag / 8)
    else => match tag / 8 {
      0 => :error(:unexpected_bytes)
      1 => :error(:unclosed_string)
      else => :error(:unclosed_comment)
    }
  }
}

const tag_count = 1 << 16

// Each entry is the offset of a token's last byte, above its tag. Starts aren't kept, since each
// token starts where the one before it ends.
pub type Tokens { pub readonly source: [u8], entries: List<u64> }
  claim every i in 0..@entries.size { start_in(@entries, i) < end_of(@entries[i]) <= @source.size }

inline fn end_of(entry: u64) -> Size { Int(entry / tag_count) + 1 }

spec fn start_in(entries: [u64], index: Int) -> Int {
  if 0 < index <= entries.size { end_of(entries[index - 1]) } else { 0 }
}

// How many of the source's bytes the first `count` tokens hold.
pub spec fn Tokens.size_of_first(self, count: Int) -> Int { start_in(@entries, count) }

pub spec fn Tokens.covered(self) -> Int { @size_of_first(@entries.size) }

pub fn empty(source: [u8]) -> Tokens {
  claim result.source == source and result.covered() == 0

  Tokens { source, entries: [] }
}

// Adds a token that goes from the end of the last one to `end`.
pub inline fn push(edit tokens: Tokens, tag: Tag, end: Size) {
  require 0 < end <= tokens.source.size
  proved require tokens.covered() < end
  claim tokens.source == old tokens.source and tokens.covered() == end

  tokens.entries.push(u64(end - 1) * tag_count + tag)
}

pub fn Tokens.count(self) -> Size { @entries.size }

// Returns none past the last token.
pub fn Tokens.get(self, index: Int) -> Token? {
  claim never panics
  claim (result is not none) == (0 <= index < @count())
  claim if result is some(token) {
    token.start == @size_of_first(index)
      and token.end == @size_of_first(index + 1)
      and token.start < token.end <= @source.size
      and token.text == @source[token.start..token.end]
  }

  entry = try @entries.get(index)
  start = if index == 0 { 0 } else { end_of(@entries[index - 1]) }
  end = end_of(entry)
  Token { kind: kind_of(u16.wrap(entry)), start, end, text: @source[start..end] }
}

pub type TokenIterator { tokens: read Tokens, index: Size }

pub fn Tokens.iter(self) -> TokenIterator { TokenIterator { tokens: self, index: 0 } }

pub TokenIterator is Iterator {
  fn next(edit self) -> Token? {
    token = try @tokens.get(@index)
    @index += 1
    token
  }
}
