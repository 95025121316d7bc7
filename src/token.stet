// Tokens, and two short forms of their kinds.

// Where a declaration is in its list in the Language. A Tag has 13 bits for it.
pub const max_declarations = 8192
pub type DeclarationIndex = Int where 0 <= it < max_declarations

pub type Mistake =
  // A byte that begins no token here, with the bytes after it that never begin one.
  | unexpected_bytes
  // It goes to the end of its line, or of the source if the string may have several lines.
  | unclosed_string
  // It goes to the end of the source.
  | unclosed_comment

// A number in a case says which of the Language's declarations was found, counting from 0.
pub type Kind =
  | space
  | name
  | number
  | keyword(DeclarationIndex)
  | operator(DeclarationIndex)
  | string(DeclarationIndex)
  | comment(DeclarationIndex)
  | error(Mistake)

// `text` is the source's bytes from `start` up to `end`.
pub data Token { kind: Kind, start: Size, end: Size, text: [u8] }

// What proofs know of a token, however it's stored.
pub spec data Span { kind: Kind, start: Int, end: Int }

// The spans follow each other from `start` to `end`, and none is empty.
pub spec fn cover(spans: [Span], start: Int, end: Int) -> Bool {
  end_of_first(spans, spans.size, start) == end and every i in 0..spans.size {
    spans[i].start == end_of_first(spans, i, start)
      and start <= spans[i].start < spans[i].end <= end
  }
}

pub spec fn end_of_first(spans: [Span], count: Int, start: Int) -> Int {
  if 0 < count <= spans.size { spans[count - 1].end } else { start }
}

// Says whether a parser would pass over the token.
pub fn Token.is_trivia(self) -> Bool { @kind is :space | :comment(_) }

// A Kind in 16 bits: the low three say which case it is, and the rest are what the case holds.
// A name holds nothing, so no tag has the code `unchecked_name`.
pub type Tag = u16 where it != 9

pub fn tag_of(kind: Kind) -> Tag {
  claim kind_of(result) == kind

  match kind {
    :space => 0
    :name => 1
    :number => 2
    :operator(index) => u16(index * 8 + 3)
    :keyword(index) => u16(index * 8 + 4)
    :string(index) => u16(index * 8 + 5)
    :comment(index) => u16(index * 8 + 6)
    :error(mistake) => u16(Int(mistake) * 8 + 7)
  }
}

pub fn kind_of(tag: u16) -> Kind {
  match tag % 8 {
    0 => :space
    1 => :name
    2 => :number
    3 => :operator(tag / 8)
    4 => :keyword(tag / 8)
    5 => :string(tag / 8)
    6 => :comment(tag / 8)
    else => match tag / 8 {
      0 => :error(:unexpected_bytes)
      1 => :error(:unclosed_string)
      else => :error(:unclosed_comment)
    }
  }
}

// A Kind in 8 bits, which is what vector code and the token list work with.
pub type Code = u8

// This stands for any kind whose declaration is too far down its list to have a code.
pub const no_code: Code = 0

// This is a second code for a name, which marks one that begins as some keyword does.
pub const unchecked_name: Code = 3

// The codes of a tag's case go from its entry here up to the next entry.
const first_codes: [u16; 9] = [1, 2, 4, 5, 93, 221, 245, 253, 256]

// `no_code` can stand for any kind, since the kind is then looked up again.
pub spec fn is_code_for(code: Code, kind: Kind) -> Bool {
  code == no_code or (code != unchecked_name and kind_by_code[code] == kind)
}

pub inline fn code_of(tag: Tag) -> Code {
  claim is_code_for(result, kind_of(tag))

  code = Int(first_codes[tag % 8]) + tag / 8
  if code < first_codes[tag % 8 + 1] { u8(code) } else { no_code }
}

pub const kind_by_code = all_coded_kinds()

fn all_coded_kinds() -> [Kind; 256] {
  var kinds = [Kind.space; 256]
  for case in 0..8 {
    for code in first_codes[case]..first_codes[case + 1] {
      kinds[code] = kind_of(u16((code - first_codes[case]) * 8 + case))
    }
  }

  kinds
}
