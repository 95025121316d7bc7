// Why a draft stands for the right tokens, whether they came from the windows, `token_at` or a
// nest.

part of page_writer

spec fn are_drafted(
  declared: Language,
  source: [u8],
  draft: Draft,
  tags: [Tag?],
  spans: [Span],
  end: Int,
) -> Bool {
  opaque
  tags.size <= draft.count and spans.size == draft.count and every i, span in spans {
    span.start == draft.start_of(i)
      and span.end == draft.end_of(i, end)
      and has_kind(declared, source, tags, i, span)
      and is_code_of(declared, source, draft.code_at(i), span)
  }
}

spec fn has_kind(declared: Language, source: [u8], tags: [Tag?], index: Int, span: Span) -> Bool {
  span.kind
    == if tags.get(index) is some(some(tag)) {
      kind_of(tag)
    } else {
      kind_at(declared, source, span.start)
    }
}

spec fn is_code_of(declared: Language, source: [u8], code: token.Code, span: Span) -> Bool {
  0 <= span.start < span.end <= source.size
    and if code == unchecked_name {
      span.kind == rules.word_kind(declared.keywords, source[span.start..span.end])
    } else {
      is_code_for(code, span.kind)
    }
}

// The draft's tokens from number `first` on, if none of them is from a nest.
spec fn spans_in(declared: Language, source: [u8], draft: Draft, first: Int, end: Int) -> [Span] {
  range_list(first, draft.count).map(i => Span {
    kind: kind_at(declared, source, draft.start_of(i)),
    start: draft.start_of(i),
    end: draft.end_of(i, end),
  })
}

proof fn windows_add_tokens(
  declared: Language,
  source: [u8],
  before: Draft,
  after: Draft,
  tags: [Tag?],
  spans: [Span],
  from: Int,
  end: Int,
) {
  spec added = spans_in(declared, source, after, before.count, end)

  require are_drafted(declared, source, before, tags, spans, from), after.extends(before)
  require after.end_of(before.count - 1, end) == from, after.covers(end)
  require after.follows_rules(declared, source, before.count, end)
  require declared.is_valid(), has_no_sigil(declared, source, from, end)

  claim are_drafted(declared, source, after, tags, spans + added, end)
  claim are_tokens(declared, source, added)

  prove every i in before.count..after.count { from <= after.start_of(i) }
  prove every span in added {
    from <= span.start < span.end <= min(end, source.size)
      and rules.is_token(declared, source, span)
  }

  prove every span in added { is_alone(declared, source, span) } by {
    string_rules.token_without_sigil(declared, source, span)
  }

  string_rules.lone_tokens(declared, source, added)
}

proof fn adds_plain_token(
  declared: Language,
  source: [u8],
  before: Draft,
  after: Draft,
  tags: [Tag?],
  spans: [Span],
  span: Span,
) {
  require declared.is_valid(), are_drafted(declared, source, before, tags, spans, span.start)
  require has_one_more(before, after, source, span)
  require rules.is_token(declared, source, span), template_at(declared, source, span.start) is none
  claim are_drafted(declared, source, after, tags, spans + [span], span.end)
  claim are_tokens(declared, source, [span])
}

proof fn adds_held_token(
  declared: Language,
  source: [u8],
  before: Draft,
  after: Draft,
  tags: [Tag?],
  more_tags: [Tag?],
  spans: [Span],
  span: Span,
) {
  require are_drafted(declared, source, before, tags, spans, span.start)
  require has_one_more(before, after, source, span)
  require more_tags.size == after.count,
    more_tags[before.count] is some(tag) and kind_of(tag) == span.kind
  require every i in 0..before.count {
    more_tags[i] == if i < tags.size { tags[i] } else { none }
  }

  claim are_drafted(declared, source, after, more_tags, spans + [span], span.end)
}

spec fn has_one_more(before: Draft, after: Draft, source: [u8], span: Span) -> Bool {
  after.extends(before)
    and after.count == before.count + 1
    and 0 <= span.start < span.end <= source.size
    and after.start_of(before.count) == span.start
    and is_code_for(after.code_at(before.count), span.kind)
}

proof fn checked_draft_is_right(
  declared: Language,
  source: [u8],
  before: Draft,
  after: Draft,
  tags: [Tag?],
  spans: [Span],
  end: Int,
) {
  require are_drafted(declared, source, before, tags, spans, end),
    before.code_at(before.count - 1) != unchecked_name
  require after.base == before.base, after.count == before.count, after.starts == before.starts
  require every i in 0..after.count {
    is_checked(before, i, after.code_at(i), source, declared.keywords)
  }

  claim after.lists(spans, end)
  claim every i, span in spans {
    0 <= span.start < source.size and has_kind(declared, source, tags, i, span)
  }
}
