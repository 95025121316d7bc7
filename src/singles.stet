// Cuts tokens one at a time. That's slower than src/windows.stet, but works for any token.

import masks
import ./bom
import ./class { Class, ClassTable }
import ./keywords { Keywords }
import ./language { Language }
import ./lexicon { Lexicon }
import ./lookahead
import ./rows { row_size }
import ./rules { end_at, kind_at, may_begin_token }
import ./string_rules { read_code, template_at, text_end }
import ./template { Stop, Template, Templates }
import ./token { DeclarationIndex, Tag, kind_of, tag_of }

// What a token is, if it begins with a given byte and not with a symbol.
type Run = space | name | number | unexpected

pub type Singles {
  runs: [Run; 256],
  pub readonly spaces: ClassTable,
  name_rest: ClassTable,
  number_rest: ClassTable,
  number_joiners: ClassTable,
  exponent_marks: ClassTable,
  token_starts: ClassTable,
  pub readonly keywords: Keywords,
  lexicon: Lexicon,
  pub readonly templates: Templates,
  // Where a token ends never depends on a byte that's more than this far after it.
  pub readonly lookahead: Size,
  pub readonly declared: ProofOnly<Language>,
}
  // Each table is built from the right part of the declaration.
  claim @declared.is_valid()
  claim lookahead.is_enough(@declared, @lookahead)
  claim every byte: u8 { @runs[byte] == run_from(@declared, byte) }
  claim @spaces.is_for(@declared.spaces) and @name_rest.is_for(@declared.name_rest)
  claim @number_rest.is_for(@declared.number_rest)
  claim @number_joiners.is_for(@declared.number_joiners)
  claim @exponent_marks.is_for(@declared.exponent_marks)
  claim every byte: u8 { @token_starts.has(byte) == may_begin_token(@declared, byte) }
  claim @keywords.is_for(@declared.keywords)
  claim identical(@lexicon.declared, @declared)
  claim @templates.is_for(@declared)

pub fn Singles.new(declared: Language) -> Singles {
  proved require declared.is_valid()
  claim identical(result.declared, declared)

  var runs = [Run.unexpected; 256]
  for byte, edit run in runs { run = run_from(declared, u8(byte)) }

  Singles {
    runs,
    spaces: ClassTable(declared.spaces),
    name_rest: ClassTable(declared.name_rest),
    number_rest: ClassTable(declared.number_rest),
    number_joiners: ClassTable(declared.number_joiners),
    exponent_marks: ClassTable(declared.exponent_marks),
    token_starts: ClassTable(token_starts_of(declared)),
    keywords: Keywords(declared.keywords),
    lexicon: Lexicon(declared),
    templates: Templates(declared),
    lookahead: lookahead.needed_by(declared),
    declared: proof_only(declared),
  }
}

fn token_starts_of(declared: Language) -> Class {
  claim every byte: u8 { result.has(byte) == may_begin_token(declared, byte) }

  firsts = declared.symbols().map(symbol => symbol[0])

  declared.spaces.plus(declared.name_start).plus(declared.number_start).plus(Class.of(firsts))
}

fn run_from(declared: Language, first: u8) -> Run {
  if declared.spaces.has(first) { return :space }
  if declared.name_start.has(first) { return :name }
  if declared.number_start.has(first) { return :number }
  :unexpected
}

// Returns the tag and the end of the token that begins at `start`, as if no style had holes or
// literals.
pub inline fn Singles.token_at(self, source: [u8], start: Size) -> (Tag, Size) {
  require start < source.size
  claim never panics
  claim start < result.1 <= source.size
  claim kind_of(result.0) == kind_at(@declared, source, start)
  claim result.1 == end_at(@declared, source, start)

  proof unfold kind_at(@declared, source, start)
  if @lexicon.longest_at(source, start) is some(longest) {
    symbol = @lexicon.taken_symbol(source, start, longest)
    symbol_end = start + symbol.spelling.size
    return match symbol.meaning {
      :operator(tag) => (tag, symbol_end)
      :opener(enclosed) => enclosed.finish(source, symbol_end)
    }
  }

  if bom.is_at(source, start) { return (tag_of(:space), start + bom.size) }

  match @runs[source[start]] {
    :space => (tag_of(:space), @spaces.skip(source, start + 1))
    :name => {
      end = @name_rest.skip(source, start + 1)
      (@keywords.tag_for(source[start..end]), end)
    }
    :number => (tag_of(:number), @number_end(source, start))
    :unexpected => (tag_of(:error(:unexpected_bytes)), @unexpected_end(source, start))
  }
}

const x_letters = ascii_set("xX")

inline fn Singles.number_end(self, source: [u8], start: Size) -> Size {
  require start < source.size
  claim start < result <= source.size
  claim result == rules.number_end(@declared, source, start, start + 1)

  // There's no x before `searched`, so no byte is searched twice.
  var end = start, searched = start
  loop {
    invariant start <= searched <= end < source.size and not rules.has_x(source, start, searched)
    invariant rules.number_end(@declared, source, start, end + 1)
      == rules.number_end(@declared, source, start, start + 1)

    spec from = end + 1
    end = @number_rest.skip(source, end + 1)
    proof rules.number_goes_on(@declared, source, start, from, end)
    if end + 1 >= source.size or not source[end + 1].is_digit() { return end }

    if not @number_joiners.has(source[end]) {
      if not (source[end] is '+' | '-' and @exponent_marks.has(source[end - 1])) { return end }
      if source[end - 1] is 'e' | 'E' {
        if source[searched..end].find_in(x_letters) is not none { return end }
        searched = end
      }
    }

    end += 1  // This is the digit, which the next pass steps over.
  }
}

// Returns where the next token may begin, which may be at a byte order mark.
inline fn Singles.unexpected_end(self, source: [u8], start: Size) -> Size {
  require start < source.size
  claim start < result <= source.size
  claim result == rules.unexpected_end(@declared, source, start + 1)

  var at = start + 1
  while at + row_size + 2 <= source.size {
    found = @token_starts.mask(source, at) | bom.mask(source, at)
    if found != 0 { return at + masks.first_set_bit(found) }
    at += row_size
  }

  while at < source.size and not (@token_starts.has(source[at]) or bom.is_at(source, at)) {
    at += 1
  }

  at
}

// Returns the style of the string that begins at `start`, if that has holes or literals.
pub inline fn Singles.template_at(self, source: [u8], start: Size) -> DeclarationIndex? {
  require start < source.size
  claim never panics
  claim result == template_at(@declared, source, start)

  if @templates.is_empty { return none }
  :opener(enclosed) = (try @lexicon.longest_at(source, start)).meaning else return none
  :string(style) = kind_of(enclosed.closed_tag) else return none
  if @templates.by_style[style] is none { none } else { style }
}

pub inline fn Singles.template(self, style: DeclarationIndex) -> read Template {
  proved require style < @declared.strings.size and @declared.strings[style].sigil_count() > 0
  claim never panics
  claim identical(result.style, @declared.strings[style])

  @templates.by_style[style] else panic("the style has no holes or literals")
}

// Returns the tag and the end of the token at `start`, unless it goes past `limit`.
pub inline fn Singles.token_within(self, source: [u8], start: Size, limit: Size) -> (Tag, Size)? {
  spec code = read_code(@declared, source, start)

  proved require start < limit <= source.size and template_at(@declared, source, start) is none
  claim never panics
  claim match result {
    some((tag, end)) => start < end <= limit
      and end == end_at(@declared, source, start)
      and kind_of(tag) == kind_at(@declared, source, start)
      and code == string_rules.one_token(kind_of(tag), start, end)
    none => code.end > limit
  }

  text = @enough_of(source, limit)
  (tag, end) = @token_at(text, start)
  proof if text.size < source.size and min(end, end_at(@declared, source, start)) <= limit {
    lookahead.token_stays(@declared, @lookahead, source, text.size, start)
  }

  if end > limit { none } else { (tag, end) }
}

// Returns where a template's text stops, unless that's past `limit`.
pub inline fn Singles.stop_within(
  self,
  style: DeclarationIndex,
  source: [u8],
  from: Size,
  limit: Size,
) -> Stop? {
  spec declared = @declared.strings[style]

  proved require style < @declared.strings.size and declared.sigil_count() > 0
  proved require from <= limit <= source.size
  claim never panics
  claim terminates
  claim match result {
    some(stop) => stop.end <= limit and stop.is_same(text_end(declared, source, from), declared)
    none => text_end(declared, source, from).end > limit
  }

  text = @enough_of(source, limit)
  proof if text.size < source.size
      and min(text_end(declared, source, from).end, text_end(declared, text, from).end) <= limit {
    lookahead.text_end_stays(declared, @lookahead, source, text.size, from)
  }

  stop = try @template(style).find_stop(text, from)
  if stop.end > limit { none } else { stop }
}

// Returns enough of the source to find any token that ends by `limit`, and a row more so that
// vectors can reach that far. With all of it, a comment that's left open in a hole on every line
// would be read to the source's end each time.
inline fn Singles.enough_of(self, source: [u8], limit: Size) -> [u8] {
  source.first_items(limit + @lookahead + row_size)
}
