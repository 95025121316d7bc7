// Adds a stretch's tokens to a draft in order, and packs the draft into a page whenever it's full.

part proofs/page_writer

import ./language { Language }
import ./nest { Held, Nest }
import ./page { Draft, Page, max_tokens }
import ./rules { kind_at }
import ./scanner { Tokenizer }
import ./short_keywords { is_checked }
import ./stretches { Stretch }
import ./string_rules { are_tokens, has_no_sigil, is_alone, template_at }
import ./token { DeclarationIndex, Span, Tag, code_of, is_code_for, kind_of, unchecked_name }
import ./token_list { pages_cover, spans_of }

// The tokens so far go from `start` up to `end`.
pub type PageWriter {
  pub readonly scanner: read Tokenizer,
  pub readonly source: [u8],
  pub readonly start: Size,
  pub readonly end: Size,
  pages: List<Page> = [],
  draft: Draft,
  // A nest's tokens can't be found again from their starts alone, so this has their tags, at their
  // places in the draft.
  held_tags: List<Tag?> = [],
  // The tokens that the draft stands for.
  drafted: ProofOnly<List<Span>>,
}

pub spec fn PageWriter.spans(self) -> [Span] { spans_of(@pages) + @drafted }

pub spec fn PageWriter.has_tokens(self) -> Bool { are_tokens(@scanner.declared, @source, @spans()) }

spec fn PageWriter.is_sound(self) -> Bool {
  @start <= @draft.base <= @end <= max(@start, @source.size)
    and pages_cover(@pages, @start, @draft.base)
    and @draft.covers(@end)
    and are_drafted(@scanner.declared, @source, @draft, @held_tags, @drafted, @end)
}

// One more token fits in the draft.
pub spec fn PageWriter.has_room(self) -> Bool {
  @is_sound() and @draft.count < max_tokens and @end < @draft.reach()
}

// A window's tokens fit too, and the draft could be packed as it is.
pub spec fn PageWriter.is_settled(self) -> Bool {
  @has_room() and not @draft.is_full() and @draft.code_at(@draft.count - 1) != unchecked_name
}

pub inline fn PageWriter.new(scanner: Tokenizer, source: [u8], start: Size) -> PageWriter {
  claim identical(result.scanner, scanner) and result.source == source and result.start == start
  claim result.end == start and result.spans().size == 0 and result.is_settled()

  PageWriter {
    scanner,
    source,
    start,
    end: start,
    draft: Draft { base: start },
    drafted: proof_only([]),
  }
}

// Starting the windows doesn't pay for less than this.
const few_bytes = 6

// Adds the tokens that the windows are sure of, which all end before `limit`. The last of them may
// be an unchecked name, so `add_single` or `add_template` has to add the next.
pub inline fn PageWriter.add_sure_tokens(edit self, limit: Size) {
  proved require @is_settled() and @end < limit <= @source.size
  proved require has_no_sigil(@scanner.declared, @source, @end, limit - 1)
  proved require @has_tokens()
  claim @has_room() and old @end <= @end < limit and @has_tokens()

  stop = min(limit, @draft.reach())
  if stop - @end < few_bytes { return }

  spec declared = @scanner.declared
  spec before = @draft
  spec from = @end
  @end = @scanner.windows.cut_until_doubt(edit @draft, @source, @end, stop, @scanner.declared)
  spec added = spans_in(declared, @source, @draft, before.count, @end)
  proof windows_add_tokens(declared, @source, before, @draft, @held_tags, @drafted, from, @end)
  proof string_rules.tokens_join(declared, @source, @spans(), added)
  @drafted = proof_only(@drafted + added)
}

// Cuts the next token by itself, and adds it.
pub inline fn PageWriter.add_single(edit self) {
  proved require @has_room() and @end < @source.size
  proved require template_at(@scanner.declared, @source, @end) is none
  proved require @has_tokens()
  claim @is_settled() and @end > old @end and @has_tokens()

  (tag, end) = @scanner.singles.token_at(@source, @end)
  spec declared = @scanner.declared
  spec span = Span { kind: kind_of(tag), start: @end, end }
  spec before = @draft
  @draft.push(code_of(tag), @end, proof_only(end))
  proof adds_plain_token(declared, @source, before, @draft, @held_tags, @drafted, span)
  proof string_rules.tokens_join(declared, @source, @spans(), [span])
  @drafted = proof_only(@drafted + [span])
  @end = end
  @make_room()
}

// Has the nest cut the next string, whose style has holes or literals, and adds all its tokens.
pub inline fn PageWriter.add_template(edit self, edit nest: Nest, style: DeclarationIndex) {
  proved require @has_room() and @end < @source.size and nest.is_ready(@source)
  proved require template_at(@scanner.declared, @source, @end) == style
  proved require @has_tokens()
  claim @is_settled() and @end > old @end and @has_tokens()
  claim nest.is_ready(@source)

  spec declared = @scanner.declared
  spec before = @spans()
  proof string_rules.code_is_inside(declared, @source, @end)
  proof string_rules.code_is_tokens(declared, @source, @end)
  _ = nest.cut(@scanner.singles, @source, @end, style)
  for done, held in nest.held {
    invariant @has_room() and @spans() == before + nest.spans()[..done]
    invariant if done == 0 {
      @end == old @end
    } else {
      @is_settled() and @end == nest.held[done - 1].end
    }

    prove held.span() == nest.spans()[done]
    @add_held(held)
  }

  proof string_rules.tokens_join(declared, @source, before, nest.spans())
}

inline fn PageWriter.add_held(edit self, held: Held) {
  proved require @has_room() and @end == held.start and @end < held.end <= @source.size
  claim @is_settled() and @end == held.end and @spans() == (old self).spans() + [held.span()]

  spec before = @draft
  spec tags = @held_tags
  @held_tags.grow_to(@draft.count, none)
  @held_tags.push(held.tag)
  @draft.push(code_of(held.tag), @end, proof_only(held.end))
  proof adds_held_token(
    @scanner.declared,
    @source,
    before,
    @draft,
    tags,
    @held_tags,
    @drafted,
    held.span(),
  )
  @drafted = proof_only(@drafted + [held.span()])
  @end = held.end
  @make_room()
}

pub inline fn PageWriter.finish(edit self) -> Stretch {
  proved require @is_settled()
  claim result.start == @start and result.end == old @end
  claim spans_of(result.pages) == (old self).spans()

  if @draft.count > 0 { @end_page() }
  Stretch(@start, @end, replace(edit @pages, []))
}

inline fn PageWriter.make_room(edit self) {
  proved require @is_sound() and @draft.count > 0
  proved require @draft.code_at(@draft.count - 1) != unchecked_name
  claim @is_settled() and @spans() == (old self).spans()

  if @draft.is_full() or @end >= @draft.reach() { @end_page() }
}

// Finds the draft's keywords, packs it, and begins the next.
simd fn PageWriter.end_page(edit self) {
  proved require @is_sound() and @draft.count > 0
  proved require @draft.code_at(@draft.count - 1) != unchecked_name
  claim never panics
  claim terminates
  claim @is_settled() and @draft.count == 0 and @spans() == (old self).spans()

  singles = @scanner.singles
  spec unchecked = @draft
  @scanner.short_keywords.check_names(
    edit @draft,
    @source,
    singles.keywords,
    proof_only(@scanner.declared.keywords),
  )
  proof checked_draft_is_right(
    @scanner.declared, @source, unchecked, @draft, @held_tags, @drafted, @end,
  )
  @pages.push(@draft.pack(@end, @drafted, (index, start) => {
    if @held_tags.get(index) is some(some(tag)) { tag } else { singles.token_at(@source, start).0 }
  }))

  @draft.begin(@end)
  @held_tags.clear()
  @drafted = proof_only([])
}
