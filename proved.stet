// This file is only here for its claims, which are each about several calls together.

import ./src/moves { moved }
import ./src/promises
import ./src/rules {
  enclosed_end, is_spelled_at, is_token, kind_at, run_end, symbol_at, symbol_kind,
}
import ./src/string_rules { read_code }
import ./tokenizer { CommentStyle, Kind, Language, Span, Tokenizer, Tokens }

// Joining all the tokens gives the source back, for any language and any bytes.
pub fn cut_and_join(tokenizer: Tokenizer, source: [u8]) -> List<u8> {
  claim result == source

  tokens = tokenizer.tokenize(source)
  var joined = List<u8>()
  for index in 0..tokens.count() {
    invariant joined == source[..tokens.size_of_first(index)]

    if tokens.get(index) is some(token) { joined.extend(token.text) }
  }

  joined
}

// So does joining the tokens that `iter` gives.
pub fn iterate_and_join(tokenizer: Tokenizer, source: [u8]) -> List<u8> {
  claim result == source

  tokens = tokenizer.tokenize(source)
  var joined = List<u8>(), iterator = tokens.iter()
  while iterator.next() is some(token) {
    invariant joined == source[..tokens.size_of_first(iterator.given)]
    decreases source.size - joined.size

    joined.extend(token.text)
  }

  joined
}

// A byte order mark in front of a file is one space, and the file's own tokens follow it, each just
// three bytes later.
pub fn cut_with_and_without_bom(tokenizer: Tokenizer, with_bom: [u8]) -> (Tokens, Tokens) {
  spec declared = tokenizer.declared

  proved require is_lone_bom(declared, with_bom, 0)
  claim never panics
  claim result.0.spans == [Span { kind: :space, start: 0, end: 3 }] + moved(result.1.spans, 3)

  (whole, part) = (tokenizer.tokenize(with_bom), tokenizer.tokenize(with_bom[3..]))
  proof bom_is_space(declared, with_bom, 0)
  proof moves.tokens_move(declared, with_bom, 3, 0, whole.spans[1..], part.spans)
  (whole, part)
}

// A byte order mark is at `start`, and no declared operator is spelled there.
spec fn is_lone_bom(declared: Language, source: [u8], start: Int) -> Bool {
  is_spelled_at(source, start, [0xef, 0xbb, 0xbf])
    and every operator in declared.operators { not is_spelled_at(source, start, operator.bytes) }
}

proof fn bom_is_space(declared: Language, source: [u8], start: Int) {
  require is_lone_bom(declared, source, start)
  claim kind_at(declared, source, start) == :space
  claim read_code(declared, source, start).spans == [Span { kind: :space, start, end: start + 3 }]
}

// SPEC.md's promises about operators and keywords, and README.md's about comments and numbers, for
// any token that a caller can get.
pub fn token_of(tokenizer: Tokenizer, source: [u8], index: Int) -> (Kind, Size, Size)? {
  spec declared = tokenizer.declared
  claim never panics
  claim if result is some((kind, start, end)) {
    keeps_operators_whole(declared, source, Span { kind, start, end })
  }

  claim if result is some((kind, start, end)) {
    keeps_names_whole(declared, source, Span { kind, start, end })
  }

  claim if result is some((kind, start, end)) {
    hides_no_code(declared, source, Span { kind, start, end })
  }

  claim if result is some((:operator(_), start, end)) { cuts_no_name(declared, source, start, end) }

  claim if result is some((:number, start, end)) { swallows_no_sum(declared, source, start, end) }

  // A parser sees no token that begins with a byte order mark, wherever that lies.
  claim if result is some((kind, start, end)) and is_lone_bom(declared, source, start) {
    kind is :space and end == start + 3
  }

  // Code in a hole is cut just as it is outside a string, since only its start says what a token
  // is.
  claim if result is some((kind, start, end)) and kind is not :string_middle(_) | :string_tail(_) {
    read_code(declared, source, start).spans.first() == Span { kind, start, end }
  }

  // A language without holes or literals is cut by src/rules.stet alone.
  claim if result is some((kind, start, end))
      and every style in declared.strings { style.sigil_count() == 0 } {
    is_token(declared, source, Span { kind, start, end })
  }

  tokens = tokenizer.tokenize(source)
  token = try tokens.get(index)
  spec span = tokens.spans[index]
  proof promises.tokens_are_in_place(declared, source, tokens.spans)
  proof promises.plain_or_template(declared, source, span)
  proof if is_token(declared, source, span) { rules_keep_promises(declared, source, span) }
  proof if is_token(declared, source, span) { rules_hide_no_code(declared, source, span) }
  proof if span.kind is :number { rules_swallow_no_sum(declared, source, span) }
  proof if is_lone_bom(declared, source, span.start) { bom_is_space(declared, source, span.start) }
  (token.kind, token.start, token.end)
}

// No token is shorter than an operator that's spelled at its start, and an operator's text is the
// declared one.
spec fn keeps_operators_whole(declared: Language, source: [u8], span: Span) -> Bool {
  0 <= span.start < span.end <= source.size
    and (every index, operator in declared.operators {
      if is_spelled_at(source, span.start, operator.bytes) {
        span.start + operator.size < span.end or (span.kind is :operator(found) and found == index)
      }
    })
    and if span.kind is :operator(index) {
      index < declared.operators.size
        and declared.operators[index].bytes == source[span.start..span.end]
    }
}

// A name goes on as far as it can, and is reported as a keyword exactly when all of it is one.
spec fn keeps_names_whole(declared: Language, source: [u8], span: Span) -> Bool {
  if not (0 <= span.start < span.end <= source.size) { return false }

  text = source[span.start..span.end]
  is_whole = span.end == source.size or not declared.name_rest.has(source[span.end])
  match span.kind {
    :keyword(index) =>
      is_whole and index < declared.keywords.size and declared.keywords[index].bytes == text
    :name => is_whole and every keyword in declared.keywords { keyword.bytes != text }
    else => true
  }
}

// A longer opener never takes the first part of a whole comment's closer, which would hide the code
// after it. The token is that comment, or another such with a longer opener.
spec fn hides_no_code(declared: Language, source: [u8], span: Span) -> Bool {
  longest = symbol_at(declared, source, span.start) else return true
  :comment(long) = symbol_kind(declared, longest) else return true
  some(:block(open, _)) = declared.comments.get(long) else return true
  edge = span.start + open.size
  every style in declared.comments {
    if end_across(style, source, span.start, edge) is not none {
      span.kind is :comment(index)
        and declared.comments.get(index) is some(taken)
        and end_across(taken, source, span.start, edge) == span.end
        and taken.open().size >= style.open().size
    }
  }
}

// Where a block comment ends if it's read by itself from `start`, and its closer lies across
// `edge`.
spec fn end_across(style: CommentStyle, source: [u8], start: Int, edge: Int) -> Int? {
  :block(open, close) = style else return none
  ending = enclosed_end(close.bytes, :nothing, true, source, start + open.size)
  is_whole = is_spelled_at(source, start, open.bytes) and ending.is_closed
  if is_whole and ending.end - close.size < edge < ending.end { ending.end } else { none }
}

// After an x, a number only has a sign just after an e if the classes let it have one anywhere.
spec fn swallows_no_sum(declared: Language, source: [u8], start: Int, end: Int) -> Bool {
  0 <= start < end <= source.size and every at in start + 1..end {
    if source[at] is '+' | '-'
        and source[at - 1] is 'e' | 'E'
        and any earlier in start..at { source[earlier] is 'x' | 'X' } {
      declared.number_rest.has(source[at]) or declared.number_joiners.has(source[at])
    }
  }
}

// Wherever a reader could see a name begin between `start` and `end`, all of it lies between them.
// So none of its letters are left over, to be read as a keyword or another name.
spec fn cuts_no_name(declared: Language, source: [u8], start: Int, end: Int) -> Bool {
  0 <= start < end <= source.size and every first in start..end {
    if declared.name_start.has(source[first]) {
      run_end(declared.name_rest, source, first + 1) <= end
    }
  }
}

proof fn rules_keep_promises(declared: Language, source: [u8], span: Span) {
  require declared.is_valid(),
    0 <= span.start < span.end <= source.size,
    is_token(declared, source, span)
  claim keeps_operators_whole(declared, source, span) and keeps_names_whole(declared, source, span)
  claim if span.kind is :operator(_) { cuts_no_name(declared, source, span.start, span.end) }

  if symbol_at(declared, source, span.start) is some(longest) {
    rules.covers_longest(declared, source, span.start, longest)
  }
}

proof fn rules_hide_no_code(declared: Language, source: [u8], span: Span) {
  require declared.is_valid(), 0 <= span.start < source.size, is_token(declared, source, span)
  claim hides_no_code(declared, source, span)

  longest = symbol_at(declared, source, span.start) else return
  edge = span.start + declared.symbol(longest).size
  first = declared.operators.size + declared.strings.size
  prove every index, style in declared.comments {
    (end_across(style, source, span.start, edge) is not none)
      == rules.opens_across(declared, source, span.start, edge, first + index)
  } by {
    if style is :block(open, close) {
      rules.ends_across(close.bytes, source, span.start + open.size, edge)
    }
  }
}

proof fn rules_swallow_no_sum(declared: Language, source: [u8], span: Span) {
  require 0 <= span.start < source.size, span.kind is :number, is_token(declared, source, span)
  claim swallows_no_sum(declared, source, span.start, span.end)

  rest_has_no_sum(declared, source, span.start, span.start + 1)
}

proof fn rest_has_no_sum(declared: Language, source: [u8], start: Int, from: Int) {
  require 0 <= start < from
  decreases max(source.size - from, 0)
  claim every at in from..rules.number_end(declared, source, start, from) {
    declared.number_rest.has(source[at])
      or '0' <= source[at] <= '9'
      or rules.joins_number(declared, source, at, rules.has_x(source, start, at))
  }

  if from >= source.size { return }
  rest_has_no_sum(declared, source, start, from + 1)
  rest_has_no_sum(declared, source, start, from + 2)
}
