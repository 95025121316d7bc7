// The list of a source's tokens, which is kept in pages.

import ./page { Entry, Page, code_in, size_in }
import ./token { Kind, Token, kind_by_code, no_code }

const tokens_per_shortcut = 1024

// Each page begins where the one before it ends. `shortcuts` has the page of every 1,024th token,
// unless there's only one page.
pub type Tokens { pub readonly source: [u8], pages: List<Page>, shortcuts: List<Size>, total: Size }

pub fn of_pages(source: [u8], take pages: List<Page>) -> Tokens {
  var tokens = Tokens { source, pages, shortcuts: [], total: 0 }
  has_several = tokens.pages.size > 1
  for number, edit counted in tokens.pages {
    counted.tokens_before = tokens.total
    tokens.total += counted.count
    if has_several {
      tokens.shortcuts.grow_to(tokens.total.ceil_div(tokens_per_shortcut), number)
    }
  }

  tokens
}

// Says whether the tokens follow each other from the source's start to its end, with none empty,
// and `get` and `iter` give the same ones.
pub spec fn Tokens.covers_source(self) -> Bool {
  listed = @iter().list()
  listed.size == @count()
    and (listed.last()?.end else 0) == @source.size
    and every i in 0..listed.size {
      @get(i) == listed[i]
        and (listed.get(i - 1)?.end else 0) == listed[i].start
        and listed[i].start < listed[i].end
    }
}

pub fn Tokens.count(self) -> Size { @total }

// Returns none past the last token.
pub inline fn Tokens.get(self, index: Int) -> Token? {
  claim (result is not none) == (0 <= index < @count())
  claim if result is some(token) { token.text == @source[token.start..token.end] }

  if not (0 <= index < @count()) { return none }

  var number: Int = @shortcuts.get(index / tokens_per_shortcut) else 0
  while index - @pages[number].tokens_before >= @pages[number].count { number += 1 }

  (kind, start, end) = @pages[number].get(index - @pages[number].tokens_before)
  text = @source[start..end]
  Token { kind, start, end, text }
}

// `entries` are the current page's, and `index` is the next token's place among them. There are few
// fields, so that they all stay in registers in a caller's loop.
pub type TokenIterator {
  tokens: read Tokens,
  source: [u8],
  entries: [Entry],
  index: Size,
  start: Size,
}

pub inline fn Tokens.iter(self) -> TokenIterator {
  TokenIterator { tokens: self, source: @source, entries: [], index: 0, start: 0 }
}

pub TokenIterator is Iterator {
  inline fn next(edit self) -> Token? {
    start = @start
    if @index < @entries.size {
      entry = @entries[@index]
      if code_in(entry) != no_code {
        end = start + size_in(entry)
        text = @source[start..end]
        (@index, @start) = (@index + 1, end)
        return Token { kind: kind_by_code[code_in(entry)], start, end, text }
      }
    }

    // The token is an outlier, or the first of its page.
    current = try @tokens.page_at(start)
    index = if start == current.start { 0 } else { @index }
    (kind, end) = current.kind_and_end(index, start)
    @entries = current.entries
    (@index, @start) = (index + 1, end)
    Token { kind, start, end, text: @source[start..end] }
  }
}

fn Tokens.page_at(self, offset: Size) -> read Page? {
  @pages.get(@pages.partition_point(earlier => earlier.end <= offset))
}
