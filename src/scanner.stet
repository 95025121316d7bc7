// The Tokenizer, and the loop that cuts a source. Most tokens come from src/windows.stet, and
// src/singles.stet settles those that it isn't sure of.

import ./guesses { Guesser }
import ./language { Language, LanguageError }
import ./nest { Nest }
import ./page_writer { PageWriter }
import ./promises
import ./rows { prefetch_distance, row_size }
import ./short_keywords { ShortKeywords }
import ./singles { Singles }
import ./stretches { Plan, Stretch }
import ./string_rules { are_tokens, has_no_sigil }
import ./token { strings_nest }
import ./token_list { Tokens, spans_of }
import ./windows { Windows }

pub type Tokenizer {
  internal readonly windows: Windows,
  internal readonly singles: Singles,
  internal readonly short_keywords: ShortKeywords,
  internal readonly guesser: Guesser,
  pub readonly declared: ProofOnly<Language>,
}
  // Each table is built from the right part of the declaration.
  claim @declared.is_valid()
  claim @windows.is_for(@declared)
  claim identical(@singles.declared, @declared)
  claim @short_keywords.is_for(@declared.keywords)

// Builds the tables. Do it once, and use the Tokenizer for every source.
pub fn Tokenizer.new(declared: Language) -> Tokenizer fails LanguageError {
  claim never panics
  claim terminates
  claim succeeds == declared.is_valid()
  claim if succeeds { identical(result.declared, declared) }
  claim if fails refusal { declared.has_fault(refusal) }

  language.check(declared)

  Tokenizer {
    windows: Windows(declared),
    singles: Singles(declared),
    short_keywords: ShortKeywords(declared.keywords),
    guesser: Guesser(declared),
    declared: proof_only(declared),
  }
}

// Cuts any bytes into tokens. What the language doesn't allow becomes an error token.
pub fn Tokenizer.tokenize(self, source: [u8]) -> Tokens {
  claim never panics
  claim terminates

  // The claims on Tokens say that they cover their source, and that none is empty.
  claim result.source == source

  // Each has the kind and the end that src/rules.stet and src/string_rules.stet give it.
  claim are_tokens(@declared, source, result.spans)

  // A parser never meets half a string.
  claim strings_nest(result.spans, []) by { promises.tokens_nest(@declared, source, result.spans) }

  if source.size >= 4 * stretch_size { return @tokenize_in_stretches(source, stretch_size) }
  token_list.of_pages(source, @cut(source, 0, source.size).pages)
}

// A stretch takes about 100 µs, which is well above the cost of handing it to another core.
const stretch_size = 256 << 10

internal fn Tokenizer.tokenize_in_stretches(self, source: [u8], size: Size) -> Tokens {
  require 0 < size <= stretch_size
  claim result.source == source and are_tokens(@declared, source, result.spans)

  token_list.of_pages(source, Plan { scanner: self, source, size }.cut_all())
}

// Returns the tokens that begin from `first` up to `limit`, and the rest of a string that does.
internal simd fn Tokenizer.cut(self, source: [u8], first: Size, limit: Size) -> Stretch {
  require limit <= source.size
  claim never panics
  claim terminates
  claim result.start == first and limit <= result.end <= max(first, source.size)
  claim are_tokens(@declared, source, spans_of(result.pages))

  for ahead in 0..min(prefetch_distance, limit - first) by row_size {
    source.prefetch(first + ahead)
  }

  var writer = PageWriter(self, source, first), nest = Nest()
  var next_sigil = @singles.templates.find_sigil(source, min(first, limit), limit)
  while writer.end < limit {
    // Each pass begins where a token does, with the right tokens so far and no sigil passed over.
    invariant writer.is_settled() and nest.is_ready(source)
    invariant next_sigil <= limit and has_no_sigil(@declared, source, writer.end, next_sigil)
    invariant writer.has_tokens()
    decreases source.size - writer.end

    // The windows know nothing of holes and literals, so they stop where one may begin.
    if next_sigil < writer.end {
      next_sigil = @singles.templates.find_sigil(source, writer.end, limit)
    }

    writer.add_sure_tokens(min(limit, next_sigil + 1))

    if @singles.template_at(source, writer.end) is some(style) {
      writer.add_template(edit nest, style)
    } else {
      writer.add_single()
    }
  }

  writer.finish()
}
