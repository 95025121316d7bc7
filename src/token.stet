// Tokens, and two short forms of their kinds.

// Where a declaration is in its list in the Language. A Tag has 13 bits for it.
pub const max_declarations = 8192
pub type DeclarationIndex = Int where 0 <= it < max_declarations

pub type Mistake =
  // A byte that begins no token here, and the rest up to a byte that may or a byte order mark.
  | unexpected_bytes
  // It goes to the end of its line, or of the source if the string may have several lines.
  | unclosed_string
  // It goes to the end of the source.
  | unclosed_comment

// A number in a case says which of the Language's declarations was found, counting from 0.
pub type Kind =
  | space
  | name
  | number
  | keyword(DeclarationIndex)
  | operator(DeclarationIndex)
  | string(DeclarationIndex)
  // The text of a string with holes: through the first hole's opener, from one hole's closer
  // through the next one's opener, and from the last one's closer on.
  | string_head(DeclarationIndex)
  | string_middle(DeclarationIndex)
  | string_tail(DeclarationIndex)
  | comment(DeclarationIndex)
  | error(Mistake)

// `text` is the source's bytes from `start` up to `end`.
pub data Token { kind: Kind, start: Size, end: Size, text: [u8] }

// What proofs know of a token, however it's stored.
pub spec data Span { kind: Kind, start: Int, end: Int }

// The spans follow each other from `start` to `end`, and none is empty.
pub spec fn cover(spans: [Span], start: Int, end: Int) -> Bool {
  end_of_first(spans, spans.size, start) == end and every i in 0..spans.size {
    spans[i].start == end_of_first(spans, i, start)
      and start <= spans[i].start < spans[i].end <= end
  }
}

pub spec fn end_of_first(spans: [Span], count: Int, start: Int) -> Int {
  if 0 < count <= spans.size { spans[count - 1].end } else { start }
}

// Each head has one later tail of its style, with its middles between them, and no two strings
// overlap. `open` has the styles of the strings that the spans begin inside, with the innermost
// last.
pub spec fn strings_nest(spans: [Span], open: [Int]) -> Bool {
  decreases spans.size

  first = spans.first() else return open.size == 0
  match first.kind {
    :string_head(style) => strings_nest(spans[1..], open + [Int(style)])
    :string_middle(style) => open.last() == Int(style) and strings_nest(spans[1..], open)
    :string_tail(style) =>
      open.last() == Int(style) and strings_nest(spans[1..], open[..open.size - 1])
    else => strings_nest(spans[1..], open)
  }
}

// Says whether a parser would pass over the token.
pub fn Token.is_trivia(self) -> Bool { @kind is :space | :comment(_) }

// A Kind in 16 bits: the low three say which case it is, and the rest are its declaration's index.
// The kinds with no declaration share case 0, and leave a gap for the code `unchecked_name`.
pub type Tag = u16 where it != 16

pub fn tag_of(kind: Kind) -> Tag {
  claim kind_of(result) == kind

  match kind {
    :space => 0
    :name => 8
    :number => 24
    :error(mistake) => u16(Int(mistake) * 8 + 32)
    :operator(index) => u16(index * 8 + 1)
    :keyword(index) => u16(index * 8 + 2)
    :string(index) => u16(index * 8 + 3)
    :comment(index) => u16(index * 8 + 4)
    :string_head(index) => u16(index * 8 + 5)
    :string_middle(index) => u16(index * 8 + 6)
    :string_tail(index) => u16(index * 8 + 7)
  }
}

pub fn kind_of(tag: u16) -> Kind {
  match tag % 8 {
    0 => match tag / 8 {
      0 => :space
      1 | 2 => :name
      3 => :number
      4 => :error(:unexpected_bytes)
      5 => :error(:unclosed_string)
      else => :error(:unclosed_comment)
    }
    1 => :operator(tag / 8)
    2 => :keyword(tag / 8)
    3 => :string(tag / 8)
    4 => :comment(tag / 8)
    5 => :string_head(tag / 8)
    6 => :string_middle(tag / 8)
    else => :string_tail(tag / 8)
  }
}

// A Kind in 8 bits, which is what vector code and the token list work with.
pub type Code = u8

// This stands for any kind that has no code, as when its declaration is too far down its list.
pub const no_code: Code = 0

// This is a second code for a name, for one that begins as some keyword does.
pub const unchecked_name: Code = 3

// The codes of a tag's case go from its entry here up to the next entry. Heads, middles and
// tails have none, since that would take codes from languages without holes.
const first_codes: [u16; 9] = [1, 8, 96, 224, 248, 256, 256, 256, 256]

// `no_code` can stand for any kind, since the kind is then looked up again.
pub spec fn is_code_for(code: Code, kind: Kind) -> Bool {
  code == no_code or (code != unchecked_name and kind_by_code[code] == kind)
}

pub inline fn code_of(tag: Tag) -> Code {
  claim is_code_for(result, kind_of(tag))

  code = Int(first_codes[tag % 8]) + tag / 8
  if code < first_codes[tag % 8 + 1] { u8(code) } else { no_code }
}

pub const kind_by_code = all_coded_kinds()

fn all_coded_kinds() -> [Kind; 256] {
  var kinds = [Kind.space; 256]
  for case in 0..8 {
    for code in first_codes[case]..first_codes[case + 1] {
      kinds[code] = kind_of(u16((code - first_codes[case]) * 8 + case))
    }
  }

  kinds
}
