// The Tokenizer, and the loop that cuts a source. Most tokens come from src/windows.stet, and
// src/singles.stet settles those that it isn't sure of.

part proofs/scanner

import ./guesses { Guesser }
import ./language { Language, LanguageError }
import ./nest { Nest }
import ./page { Draft, Page }
import ./promises
import ./rows { prefetch_distance, row_size }
import ./rules { kind_at }
import ./short_keywords { ShortKeywords, is_checked }
import ./singles { Singles }
import ./stretches { Plan, Stretch }
import ./string_rules { are_tokens, is_alone, template_at }
import ./token { Span, Tag, code_of, is_code_for, kind_of, strings_nest, unchecked_name }
import ./token_list { Tokens, spans_of }
import ./windows { Windows }

pub type Tokenizer {
  windows: Windows,
  internal readonly singles: Singles,
  short_keywords: ShortKeywords,
  internal readonly guesser: Guesser,
  pub readonly declared: ProofOnly<Language>,
}
  // Each table is built from the right part of the declaration.
  claim @declared.is_valid()
  claim @windows.is_for(@declared)
  claim identical(@singles.declared, @declared)
  claim @short_keywords.is_for(@declared.keywords)

// Builds the tables. Do it once, and use the Tokenizer for every source.
pub fn Tokenizer.new(declared: Language) -> Tokenizer fails LanguageError {
  claim never panics
  claim terminates
  claim succeeds == declared.is_valid()
  claim if succeeds { identical(result.declared, declared) }
  claim if fails refusal { declared.has_fault(refusal) }

  language.check(declared)

  Tokenizer {
    windows: Windows(declared),
    singles: Singles(declared),
    short_keywords: ShortKeywords(declared.keywords),
    guesser: Guesser(declared),
    declared: proof_only(declared),
  }
}

// Cuts any bytes into tokens. What the language doesn't allow becomes an error token.
pub fn Tokenizer.tokenize(self, source: [u8]) -> Tokens {
  claim never panics
  claim terminates

  // The claims on Tokens say that they cover their source, and that none is empty.
  claim result.source == source

  // Each has the kind and the end that src/rules.stet and src/string_rules.stet give it.
  claim are_tokens(@declared, source, result.spans)

  // A parser never meets half a string.
  claim strings_nest(result.spans, []) by { promises.tokens_nest(@declared, source, result.spans) }

  if source.size >= 4 * stretch_size { return @tokenize_in_stretches(source, stretch_size) }
  token_list.of_pages(source, @cut(source, 0, source.size).pages)
}

// A stretch takes about 100 µs, which is well above the cost of handing it to another core.
const stretch_size = 256 << 10

internal fn Tokenizer.tokenize_in_stretches(self, source: [u8], size: Size) -> Tokens {
  require 0 < size <= stretch_size
  claim result.source == source and are_tokens(@declared, source, result.spans)

  token_list.of_pages(source, Plan { scanner: self, source, size }.cut_all())
}

// Starting the windows doesn't pay for less than this.
const few_bytes = 6

// Returns the tokens that begin from `first` up to `limit`, and the rest of a string that does.
internal simd fn Tokenizer.cut(self, source: [u8], first: Size, limit: Size) -> Stretch {
  require limit <= source.size
  claim never panics
  claim terminates
  claim result.start == first and limit <= result.end <= max(first, source.size)
  claim are_tokens(@declared, source, spans_of(result.pages))

  for ahead in 0..min(prefetch_distance, limit - first) by row_size {
    source.prefetch(first + ahead)
  }

  // `taken` counts the nest's tokens that have gone into a draft. They can't be found again from
  // their starts alone, so `held_tags` has their tags, at their places in the draft.
  var pages = List<Page>(), draft = Draft {}, at = first, goal = limit
  var nest = Nest(), taken: Size = 0, held_tags = List<Tag?>()
  var sigil = @singles.templates.find_sigil(source, min(first, limit), limit)

  // These are all the tokens so far, whether they're in a page, the draft or the nest.
  spec var found: [Span] = []
  while at < goal {
    invariant nest.is_ready(source) and are_waiting(nest.spans(), taken, at, limit, goal)
    invariant sigil <= limit and @has_no_sigil(source, at, sigil)
    invariant are_tokens(@declared, source, found)
    invariant found == spans_of(pages) + nest.spans()[taken..]
    decreases source.size - at

    spec base = at
    spec var spans: [Span] = []
    draft.begin(at)
    held_tags.clear()
    while at < min(goal, draft.reach()) and not draft.is_full() {
      invariant draft.base == base and base <= at <= source.size and draft.covers(at)
      invariant draft.code_at(draft.count - 1) != unchecked_name
      invariant limit <= goal <= source.size and base < goal
      invariant nest.is_ready(source) and are_waiting(nest.spans(), taken, at, limit, goal)
      invariant sigil <= limit and @has_no_sigil(source, at, sigil)
      invariant are_drafted(@declared, source, draft, held_tags, spans, at)
      invariant are_tokens(@declared, source, found)
      invariant found == spans_of(pages) + spans + nest.spans()[taken..]
      decreases source.size - at

      if taken == nest.held.size {
        // The windows know nothing of holes and literals, so they stop where one may begin.
        if sigil < at { sigil = @singles.templates.find_sigil(source, at, limit) }
        stop = min(min(limit, draft.reach()), sigil + 1)
        if stop - at >= few_bytes {
          spec before = draft
          spec from = at
          at = @windows.cut_until_doubt(edit draft, source, at, stop, @declared)
          spec added = spans_in(@declared, source, draft, before.count, at)
          proof windows_add_tokens(self, source, before, draft, held_tags, spans, from, at)
          proof string_rules.tokens_join(@declared, source, found, added)
          spec spans = spans + added
          spec found = found + added
        }

        style = @singles.template_at(source, at) else {
          (tag, end) = @singles.token_at(source, at)
          spec span = Span { kind: kind_of(tag), start: at, end }
          spec before = draft
          draft.push(code_of(tag), at, proof_only(end))
          proof adds_plain_token(@declared, source, before, draft, held_tags, spans, span)
          spec spans = spans + [span]
          spec found = found + [span]
          at = end
          continue
        }

        goal = max(goal, nest.cut(@singles, source, at, style))
        taken = 0
        proof string_rules.code_is_inside(@declared, source, at)
        proof string_rules.code_is_tokens(@declared, source, at)
        spec found = found + nest.spans()
      }

      held = nest.held[taken]
      prove held.span() == nest.spans()[taken] and held.start == at and at < held.end <= goal
      spec before = draft
      spec tags = held_tags
      held_tags.grow_to(draft.count, none)
      held_tags.push(held.tag)
      draft.push(code_of(held.tag), at, proof_only(held.end))
      proof adds_held_token(@declared, source, before, draft, tags, held_tags, spans, held.span())
      spec spans = spans + [held.span()]
      (at, taken) = (held.end, taken + 1)
    }

    spec unchecked = draft
    @short_keywords.check_names(
      edit draft,
      source,
      @singles.keywords,
      proof_only(@declared.keywords),
    )
    proof checked_draft_is_right(@declared, source, unchecked, draft, held_tags, spans, at)
    pages.push(draft.pack(at, proof_only(spans), (index, start) => {
      if held_tags.get(index) is some(some(tag)) { tag } else { @singles.token_at(source, start).0 }
    }))
  }

  Stretch(first, at, pages)
}
