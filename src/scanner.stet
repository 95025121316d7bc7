// The tables that a Language is turned into, and the loop that cuts a source by them. Most tokens
// come from src/windows.stet, and `token_at` settles those that it isn't sure of.

part proofs/scanner

import masks
import ./bom
import ./class { Class, ClassTable }
import ./guesses { Guesser }
import ./keywords { Keywords }
import ./language { Language, LanguageError }
import ./lexicon { Lexicon }
import ./lookahead
import ./nest { Nest }
import ./promises
import ./rows { prefetch_distance, row_size }
import ./rules {
  end_at, is_drafted, is_spelled_at, kind_at, may_begin_token, run_end, symbol_at, symbol_kind,
}
import ./short_keywords { ShortKeywords, is_checked }
import ./string_rules { are_tokens, is_alone, read_code, template_at, text_end }
import ./stretches { Plan, Stretch }
import ./page { Draft, Page }
import ./template { Stop, Template, Templates }
import ./token {
  DeclarationIndex, Span, Tag, code_of, is_code_for, kind_of, strings_nest, tag_of, unchecked_name,
}
import ./token_list { Tokens, pages_cover, spans_of }
import ./windows { Windows }

// What a token is, if it begins with a given byte and not with a symbol.
type Run = space | name | number | unexpected

pub type Tokenizer {
  windows: Windows,
  runs: [Run; 256],
  internal readonly spaces: ClassTable,
  name_rest: ClassTable,
  number_rest: ClassTable,
  number_joiners: ClassTable,
  exponent_marks: ClassTable,
  token_starts: ClassTable,
  keywords: Keywords,
  short_keywords: ShortKeywords,
  lexicon: Lexicon,
  templates: Templates,
  // Where a token ends never depends on a byte that's more than this far after it.
  internal readonly lookahead: Size,
  internal readonly guesser: Guesser,
  pub readonly declared: ProofOnly<Language>,
}
  // Each table is built from the right part of the declaration.
  claim @declared.is_valid()
  claim @windows.is_for(@declared)
  claim lookahead.is_enough(@declared, @lookahead)
  claim every byte: u8 { @runs[byte] == run_from(@declared, byte) }
  claim @spaces.is_for(@declared.spaces) and @name_rest.is_for(@declared.name_rest)
  claim @number_rest.is_for(@declared.number_rest)
  claim @number_joiners.is_for(@declared.number_joiners)
  claim @exponent_marks.is_for(@declared.exponent_marks)
  claim every byte: u8 { @token_starts.has(byte) == may_begin_token(@declared, byte) }
  claim @keywords.is_for(@declared.keywords) and @short_keywords.is_for(@declared.keywords)
  claim identical(@lexicon.declared, @declared)
  claim @templates.is_for(@declared)

// Builds the tables. Do it once, and use the Tokenizer for every source.
pub fn Tokenizer.new(declared: Language) -> Tokenizer fails LanguageError {
  claim never panics
  claim terminates
  claim succeeds == declared.is_valid()
  claim if succeeds { identical(result.declared, declared) }
  claim if fails refusal { declared.has_fault(refusal) }

  language.check(declared)

  var runs = [Run.unexpected; 256]
  for byte, edit run in runs { run = run_from(declared, u8(byte)) }

  Tokenizer {
    windows: Windows(declared),
    runs,
    spaces: ClassTable(declared.spaces),
    name_rest: ClassTable(declared.name_rest),
    number_rest: ClassTable(declared.number_rest),
    number_joiners: ClassTable(declared.number_joiners),
    exponent_marks: ClassTable(declared.exponent_marks),
    token_starts: ClassTable(token_starts_of(declared)),
    keywords: Keywords(declared.keywords),
    short_keywords: ShortKeywords(declared.keywords),
    lexicon: Lexicon(declared),
    templates: Templates(declared),
    lookahead: lookahead.needed_by(declared),
    guesser: Guesser(declared),
    declared: proof_only(declared),
  }
}

fn token_starts_of(declared: Language) -> Class {
  claim every byte: u8 { result.has(byte) == may_begin_token(declared, byte) }

  firsts = declared.symbols().map(symbol => symbol[0])

  declared.spaces.plus(declared.name_start).plus(declared.number_start).plus(Class.of(firsts))
}

fn run_from(declared: Language, first: u8) -> Run {
  if declared.spaces.has(first) { return :space }
  if declared.name_start.has(first) { return :name }
  if declared.number_start.has(first) { return :number }
  :unexpected
}

// Cuts any bytes into tokens. What the language doesn't allow becomes an error token.
pub fn Tokenizer.tokenize(self, source: [u8]) -> Tokens {
  claim never panics
  claim terminates

  // The claims on Tokens say that they cover their source, and that none is empty.
  claim result.source == source

  // Each has the kind and the end that src/rules.stet and src/string_rules.stet give it.
  claim are_tokens(@declared, source, result.spans)

  // A parser never meets half a string.
  claim strings_nest(result.spans, []) by { promises.tokens_nest(@declared, source, result.spans) }

  if source.size >= 4 * stretch_size { return @tokenize_in_stretches(source, stretch_size) }
  token_list.of_pages(source, @cut(source, 0, source.size).pages)
}

// A stretch takes about 100 µs, which is well above the cost of handing it to another core.
const stretch_size = 256 << 10

internal fn Tokenizer.tokenize_in_stretches(self, source: [u8], size: Size) -> Tokens {
  require 0 < size <= stretch_size
  claim result.source == source and are_tokens(@declared, source, result.spans)

  token_list.of_pages(source, Plan { scanner: self, source, size }.cut_all())
}

// Starting the windows doesn't pay for less than this.
const few_bytes = 6

// Returns the tokens that begin from `first` up to `limit`, and the rest of a string that does.
internal simd fn Tokenizer.cut(self, source: [u8], first: Size, limit: Size) -> Stretch {
  require limit <= source.size
  claim never panics
  claim terminates
  claim result.start == first and limit <= result.end <= max(first, source.size)
  claim are_tokens(@declared, source, spans_of(result.pages))

  for ahead in 0..min(prefetch_distance, limit - first) by row_size {
    source.prefetch(first + ahead)
  }

  // `taken` counts the nest's tokens that have gone into a draft. They can't be found again from
  // their starts alone, so `held_tags` has their tags, at their places in the draft.
  var pages = List<Page>(), draft = Draft {}, at = first, goal = limit
  var nest = Nest(), taken: Size = 0, held_tags = List<Tag?>()
  var sigil = @templates.find_sigil(source, min(first, limit), limit)

  // These are all the tokens so far, whether they're in a page, the draft or the nest.
  spec var found: [Span] = []
  while at < goal {
    invariant nest.is_ready(source) and are_waiting(nest.spans(), taken, at, limit, goal)
    invariant sigil <= limit and @has_no_sigil(source, at, sigil)
    invariant are_tokens(@declared, source, found)
    invariant found == spans_of(pages) + nest.spans()[taken..]
    decreases source.size - at

    spec base = at
    spec var spans: [Span] = []
    draft.begin(at)
    held_tags.clear()
    while at < min(goal, draft.reach()) and not draft.is_full() {
      invariant draft.base == base and base <= at <= source.size and draft.covers(at)
      invariant draft.code_at(draft.count - 1) != unchecked_name
      invariant limit <= goal <= source.size and base < goal
      invariant nest.is_ready(source) and are_waiting(nest.spans(), taken, at, limit, goal)
      invariant sigil <= limit and @has_no_sigil(source, at, sigil)
      invariant are_drafted(@declared, source, draft, held_tags, spans, at)
      invariant are_tokens(@declared, source, found)
      invariant found == spans_of(pages) + spans + nest.spans()[taken..]
      decreases source.size - at

      if taken == nest.held.size {
        // The windows know nothing of holes and literals, so they stop where one may begin.
        if sigil < at { sigil = @templates.find_sigil(source, at, limit) }
        stop = min(min(limit, draft.reach()), sigil + 1)
        if stop - at >= few_bytes {
          spec before = draft
          spec from = at
          at = @windows.cut_until_doubt(edit draft, source, at, stop, @declared)
          spec added = spans_in(@declared, source, draft, before.count, at)
          proof windows_add_tokens(self, source, before, draft, held_tags, spans, from, at)
          proof string_rules.tokens_join(@declared, source, found, added)
          spec spans = spans + added
          spec found = found + added
        }

        style = @template_at(source, at) else {
          (tag, end) = @token_at(source, at)
          spec span = Span { kind: kind_of(tag), start: at, end }
          spec before = draft
          draft.push(code_of(tag), at, proof_only(end))
          proof adds_plain_token(@declared, source, before, draft, held_tags, spans, span)
          spec spans = spans + [span]
          spec found = found + [span]
          at = end
          continue
        }

        goal = max(goal, nest.cut(self, source, at, style))
        taken = 0
        proof string_rules.code_is_inside(@declared, source, at)
        proof string_rules.code_is_tokens(@declared, source, at)
        spec found = found + nest.spans()
      }

      held = nest.held[taken]
      prove held.span() == nest.spans()[taken] and held.start == at and at < held.end <= goal
      spec before = draft
      spec tags = held_tags
      held_tags.grow_to(draft.count, none)
      held_tags.push(held.tag)
      draft.push(code_of(held.tag), at, proof_only(held.end))
      proof adds_held_token(@declared, source, before, draft, tags, held_tags, spans, held.span())
      spec spans = spans + [held.span()]
      (at, taken) = (held.end, taken + 1)
    }

    spec unchecked = draft
    @short_keywords.check_names(edit draft, source, @keywords, proof_only(@declared.keywords))
    proof checked_draft_is_right(@declared, source, unchecked, draft, held_tags, spans, at)
    pages.push(draft.pack(at, proof_only(spans), (index, start) => {
      if held_tags.get(index) is some(some(tag)) { tag } else { @token_at(source, start).0 }
    }))
  }

  Stretch(first, at, pages)
}

// Returns the style of the string that begins at `start`, if that has holes or literals.
internal inline fn Tokenizer.template_at(self, source: [u8], start: Size) -> DeclarationIndex? {
  require start < source.size
  claim never panics
  claim result == template_at(@declared, source, start)

  if @templates.is_empty { return none }
  :opener(enclosed) = (try @lexicon.longest_at(source, start)).meaning else return none
  :string(style) = kind_of(enclosed.closed_tag) else return none
  if @templates.by_style[style] is none { none } else { style }
}

internal inline fn Tokenizer.template(self, style: DeclarationIndex) -> read Template {
  proved require style < @declared.strings.size and @declared.strings[style].sigil_count() > 0
  claim never panics
  claim identical(result.style, @declared.strings[style])

  @templates.by_style[style] else panic("the style has no holes or literals")
}

// Returns the tag and the end of the token at `start`, unless it goes past `limit`.
internal inline fn Tokenizer.token_within(
  self,
  source: [u8],
  start: Size,
  limit: Size,
) -> (Tag, Size)? {
  spec code = read_code(@declared, source, start)

  proved require start < limit <= source.size and template_at(@declared, source, start) is none
  claim never panics
  claim match result {
    some((tag, end)) => start < end <= limit
      and end == end_at(@declared, source, start)
      and kind_of(tag) == kind_at(@declared, source, start)
      and code == string_rules.one_token(kind_of(tag), start, end)
    none => code.end > limit
  }

  text = @enough_of(source, limit)
  (tag, end) = @token_at(text, start)
  proof if text.size < source.size and min(end, end_at(@declared, source, start)) <= limit {
    lookahead.token_stays(@declared, @lookahead, source, text.size, start)
  }

  if end > limit { none } else { (tag, end) }
}

// Returns where a template's text stops, unless that's past `limit`.
internal inline fn Tokenizer.stop_within(
  self,
  style: DeclarationIndex,
  source: [u8],
  from: Size,
  limit: Size,
) -> Stop? {
  spec declared = @declared.strings[style]

  proved require style < @declared.strings.size and declared.sigil_count() > 0
  proved require from <= limit <= source.size
  claim never panics
  claim terminates
  claim match result {
    some(stop) => stop.end <= limit and stop.is_same(text_end(declared, source, from), declared)
    none => text_end(declared, source, from).end > limit
  }

  text = @enough_of(source, limit)
  proof if text.size < source.size
      and min(text_end(declared, source, from).end, text_end(declared, text, from).end) <= limit {
    lookahead.text_end_stays(declared, @lookahead, source, text.size, from)
  }

  stop = try @template(style).find_stop(text, from)
  if stop.end > limit { none } else { stop }
}

// Returns enough of the source to find any token that ends by `limit`, and a row more so that
// vectors can reach that far. With all of it, a comment that's left open in a hole on every line
// would be read to the source's end each time.
inline fn Tokenizer.enough_of(self, source: [u8], limit: Size) -> [u8] {
  source.first_items(limit + @lookahead + row_size)
}

// Returns the tag and the end of the token that begins at `start`, as if no style had holes or
// literals.
internal inline fn Tokenizer.token_at(self, source: [u8], start: Size) -> (Tag, Size) {
  require start < source.size
  claim never panics
  claim start < result.1 <= source.size
  claim kind_of(result.0) == kind_at(@declared, source, start)
  claim result.1 == end_at(@declared, source, start)

  proof unfold kind_at(@declared, source, start)
  if @lexicon.longest_at(source, start) is some(longest) {
    symbol = @lexicon.taken_symbol(source, start, longest)
    symbol_end = start + symbol.spelling.size
    return match symbol.meaning {
      :operator(tag) => (tag, symbol_end)
      :opener(enclosed) => enclosed.finish(source, symbol_end)
    }
  }

  if bom.is_at(source, start) { return (tag_of(:space), start + bom.size) }

  match @runs[source[start]] {
    :space => (tag_of(:space), @spaces.skip(source, start + 1))
    :name => {
      end = @name_rest.skip(source, start + 1)
      (@keywords.tag_for(source[start..end]), end)
    }
    :number => (tag_of(:number), @number_end(source, start))
    :unexpected => (tag_of(:error(:unexpected_bytes)), @unexpected_end(source, start))
  }
}

const x_letters = ascii_set("xX")

inline fn Tokenizer.number_end(self, source: [u8], start: Size) -> Size {
  require start < source.size
  claim start < result <= source.size
  claim result == rules.number_end(@declared, source, start, start + 1)

  // There's no x before `searched`, so no byte is searched twice.
  var end = start, searched = start
  loop {
    invariant start <= searched <= end < source.size and not rules.has_x(source, start, searched)
    invariant rules.number_end(@declared, source, start, end + 1)
      == rules.number_end(@declared, source, start, start + 1)

    spec from = end + 1
    end = @number_rest.skip(source, end + 1)
    proof rules.number_goes_on(@declared, source, start, from, end)
    if end + 1 >= source.size or not source[end + 1].is_digit() { return end }

    if not @number_joiners.has(source[end]) {
      if not (source[end] is '+' | '-' and @exponent_marks.has(source[end - 1])) { return end }
      if source[end - 1] is 'e' | 'E' {
        if source[searched..end].find_in(x_letters) is not none { return end }
        searched = end
      }
    }

    end += 1  // This is the digit, which the next pass steps over.
  }
}

// Returns where the next token may begin, which may be at a byte order mark.
inline fn Tokenizer.unexpected_end(self, source: [u8], start: Size) -> Size {
  require start < source.size
  claim start < result <= source.size
  claim result == rules.unexpected_end(@declared, source, start + 1)

  var at = start + 1
  while at + row_size + 2 <= source.size {
    found = @token_starts.mask(source, at) | bom.mask(source, at)
    if found != 0 { return at + masks.first_set_bit(found) }
    at += row_size
  }

  while at < source.size and not (@token_starts.has(source[at]) or bom.is_at(source, at)) {
    at += 1
  }

  at
}
