// The list of a source's tokens, which is kept in pages.

import ./page { Entry, Outlier, Page, code_in, size_in }
import ./token { Span, Token, cover, end_of_first, kind_by_code, kind_of, no_code }

const tokens_per_shortcut = 1024

// Each page begins where the one before it ends. `shortcuts` has the page of every 1,024th token,
// unless there's only one page.
pub type Tokens {
  pub readonly source: [u8],
  pages: List<Page>,
  shortcuts: List<Size>,
  total: Size,
  // The tokens of all the pages, for claims to name.
  pub readonly spans: ProofOnly<List<Span>>,
}
  // The tokens follow each other from the source's start to its end, and none is empty.
  claim @spans.size == @total and cover(@spans, 0, @source.size)
  claim pages_cover(@pages, 0, @source.size)
  claim are_numbered(@pages, @pages.size, @spans)
  claim every k, number in @shortcuts {
    number < @pages.size and @pages[number].tokens_before <= k * tokens_per_shortcut
  }

// The pages follow each other from `start` to `end`.
pub spec fn pages_cover(pages: [Page], start: Int, end: Int) -> Bool {
  end_of_pages(pages, pages.size, start) == end and every n in 0..pages.size {
    pages[n].start == end_of_pages(pages, n, start) and pages[n].end <= end
  }
}

spec fn end_of_pages(pages: [Page], count: Int, start: Int) -> Int {
  if 0 < count <= pages.size { pages[count - 1].end } else { start }
}

spec fn tokens_in(pages: [Page], count: Int) -> Int {
  if 0 < count <= pages.size { pages[count - 1].tokens_before + pages[count - 1].count } else { 0 }
}

// The first `count` pages hold just these spans, and each knows where its own are among them.
spec fn are_numbered(pages: [Page], count: Int, spans: [Span]) -> Bool {
  count <= pages.size and tokens_in(pages, count) == spans.size and every n in 0..count {
    pages[n].tokens_before == tokens_in(pages, n) and is_part(pages[n], spans)
  }
}

spec fn is_part(part: Page, spans: [Span]) -> Bool {
  part.tokens_before + part.count <= spans.size
    and spans[part.tokens_before..part.tokens_before + part.count] == part.spans
}

pub spec fn spans_of(pages: [Page]) -> [Span] { pages.flat_map(each => each.spans) }

pub fn of_pages(source: [u8], take pages: List<Page>) -> Tokens {
  proved require pages_cover(pages, 0, source.size)
  claim never panics
  claim result.source == source and result.spans == spans_of(old pages)

  var shortcuts = List<Size>(), total: Size = 0
  has_several = pages.size > 1
  spec given = pages
  spec var spans: [Span] = []
  for number, edit counted in pages {
    invariant total == spans.size and total <= end_of_pages(given, number, 0)
    invariant cover(spans, 0, end_of_pages(given, number, 0))
    invariant are_numbered(pages, number, spans)
    invariant not has_several or shortcuts.size * tokens_per_shortcut >= total
    invariant every k, n in shortcuts {
      n < number and pages[n].tokens_before <= k * tokens_per_shortcut
    }

    spec spans = spans + counted.spans
    counted.tokens_before = total
    total += counted.count
    if has_several {
      shortcuts.grow_to(total.ceil_div(tokens_per_shortcut), number)
    }
  }

  Tokens { source, pages, shortcuts, total, spans: proof_only(spans) }
}

// How many of the source's bytes the first `count` tokens hold.
pub spec fn Tokens.size_of_first(self, count: Int) -> Int { end_of_first(@spans, count, 0) }

// Says whether `token` is the one at `index`.
pub spec fn Tokens.has_at(self, index: Int, token: Token) -> Bool {
  0 <= index < @total
    and @spans[index] == Span { kind: token.kind, start: token.start, end: token.end }
    and token.start < token.end <= @source.size
    and token.text == @source[token.start..token.end]
}

pub fn Tokens.count(self) -> Size { @total }

// Returns none past the last token.
pub inline fn Tokens.get(self, index: Int) -> Token? {
  claim never panics
  claim terminates
  claim (result is not none) == (0 <= index < @count())
  claim if result is some(token) { @has_at(index, token) }

  if not (0 <= index < @count()) { return none }

  var number: Int = @shortcuts.get(index / tokens_per_shortcut) else 0
  while index - @pages[number].tokens_before >= @pages[number].count {
    decreases @pages.size - number

    number += 1
  }

  (kind, start, end) = @pages[number].get(index - @pages[number].tokens_before)
  text = @source[start..end]
  Token { kind, start, end, text }
}

// `entries` are the current page's, `index` is the next token's place among them, and `outliers`
// are those that the page has left. Most tokens need few of the fields, so that those stay in
// registers in a caller's loop.
pub type TokenIterator {
  pub readonly tokens: read Tokens,
  source: [u8],
  entries: [Entry],
  index: Size,
  start: Size,
  outliers: [Outlier],
  // How many pages it has begun, and how many tokens it has given.
  begun: Size,
  pub readonly given: ProofOnly<Int>,
}
  claim @source == @tokens.source
  claim 0 <= @given <= @tokens.total and @start == @tokens.size_of_first(@given)
  claim @begun <= @tokens.pages.size
  claim if @begun == 0 {
    @entries.size == 0 and @outliers.size == 0 and @given == 0
  } else {
    current = @tokens.pages[@begun - 1]
    @entries == current.entries
      and 0 < @index <= current.count
      and current.has_outliers_from(@index, @outliers)
      and @given == current.tokens_before + @index
  }

pub inline fn Tokens.iter(self) -> TokenIterator {
  claim identical(result.tokens, self) and result.given == 0

  TokenIterator {
    tokens: self,
    source: @source,
    entries: [],
    index: 0,
    start: 0,
    outliers: [],
    begun: 0,
    given: proof_only(0),
  }
}

pub TokenIterator is Iterator {
  inline fn next(edit self) -> Token? {
    // It gives each token once, in order, and then only none.
    claim never panics
    claim terminates
    claim identical(@tokens, old @tokens)
    claim match result {
      some(token) => @tokens.has_at(old @given, token) and @given == old @given + 1
      none => old @given == @tokens.count() and @given == old @given
    }

    start = @start
    proof if @begun > 0 {
      page.next_outlier(@tokens.pages[@begun - 1], @index, @outliers)
    }

    if @index < @entries.size {
      entry = @entries[@index]
      if code_in(entry) != no_code {
        end = start + size_in(entry)
        text = @source[start..end]
        (@index, @start) = (@index + 1, end)
        @given = proof_only(@given + 1)
        return Token { kind: kind_by_code[code_in(entry)], start, end, text }
      }
    }

    // The token is an outlier, or else the first of its page.
    if @outliers.is_empty() {
      current = try @tokens.pages.get(@begun)
      proof page.next_outlier(current, 0, current.outliers)
      @entries = current.entries
      @outliers = current.outliers
      (@index, @begun) = (0, @begun + 1)
    }

    entry = @entries[@index]
    var kind = kind_by_code[code_in(entry)], end = start + size_in(entry)
    if code_in(entry) == no_code {
      (kind, end) = (kind_of(@outliers[0].tag), @outliers[0].end)
      @outliers = @outliers[1..]
    }

    (@index, @start) = (@index + 1, end)
    @given = proof_only(@given + 1)
    Token { kind, start, end, text: @source[start..end] }
  }
}
