// Guesses where a token begins in the middle of a source. A wrong guess only costs time.
//
// Tokens that are read from the wrong place soon fall into step with the right ones, unless that
// place is between quotes. Then each closer is taken for an opener, and all the rest is read inside
// out. So a guess goes by what stands beside the next few quotes.

import ./language { Escape, Language }
import ./symbols { Spelling }

// A closer that's also how its opener ends, as with `"""` or `r"`.
data Quote { spelling: Spelling, escape: Escape }

// These keep a guess far quicker than cutting the stretch that it's for. `reach` is how far a quote
// is sought after a line break.
const max_styles = 4
const max_quotes = 32
const reach = 16 << 10

// `multiline` has those of the quotes that a line may begin between.
pub type Guesser { quotes: List<Quote>, multiline: List<Quote>, is_punctuation: [Bool; 256] }

pub fn Guesser.new(language: Language) -> Guesser {
  var guesser = Guesser { quotes: [], multiline: [], is_punctuation: [false; 256] }
  for style in language.strings {
    add_quote(edit guesser.quotes, style.open, style.close, style.escape)
    if style.is_multiline {
      add_quote(edit guesser.multiline, style.open, style.close, style.escape)
    }
  }

  for style in language.comments {
    :block(open, close) = style else continue
    add_quote(edit guesser.quotes, open, close, :nothing)
    add_quote(edit guesser.multiline, open, close, :nothing)
  }

  // A point beside a quote is more likely to end a sentence than to be an operator.
  for operator in language.operators {
    for byte in operator.bytes { guesser.is_punctuation[byte] = byte > ' ' and byte != '.' }
  }

  guesser
}

fn add_quote(edit quotes: List<Quote>, open: [u8], close: [u8], escape: Escape) {
  if quotes.size < max_styles and not close.is_empty() and open.ends_with(close) {
    quotes.push_unique(Quote { spelling: copy close, escape })
  }
}

// The guess for a `text` that begins a line. It's 0, unless that line seems to be inside a string,
// and then it's where the string ends.
pub fn Guesser.start_after_line_break(self, text: [u8]) -> Size {
  claim never panics
  claim terminates
  claim result <= text.size

  var best: Size = 0, best_score = 0
  for quote in @multiline {
    starts = without_pairs(quote.starts_in(text.first_items(reach)), text)

    // A quote that begins a line and has no other in sight most likely closes a string.
    is_lone = starts is [only] and (only == 0 or text[only - 1] == '\n')
    score = @closer_score(quote, starts, text) + Int(is_lone)
    if score > best_score {
      (best, best_score) = (starts[0] + quote.spelling.size, score)
    }
  }

  best
}

// The guess for a `text` that has no line break, if its quotes give a clue. It takes the style that
// leaves the least doubt, and is where its first quote ends if that's a closer, or begins if not.
pub fn Guesser.start_without_line_break(self, text: [u8]) -> Size? {
  claim never panics
  claim terminates
  claim if result is some(edge) { edge <= text.size }

  var best: Size? = none, best_score = 0
  for quote in @quotes {
    invariant if best is some(edge) { edge <= text.size }

    // The text may begin in the middle of an escape.
    var starts = quote.starts_in(text)
    starts.retain(start => text[..start].any(byte => quote.escape != :prefix(byte)))
    score = @closer_score(quote, starts, text)
    if score.abs() > best_score {
      best = if score > 0 { starts[0] + quote.spelling.size } else { starts[0] }
      best_score = score.abs()
    }
  }

  best
}

// The second guess, for a `text` that has turned out to begin inside a string. Its first quote must
// be a closer, so nothing is scored.
pub fn Guesser.start_if_inside_string(self, text: [u8]) -> Size? {
  claim never panics
  claim terminates
  claim if result is some(end) { end <= text.size }

  has_lines = text.has('\n')
  var first: Size? = none
  for quote in if has_lines { @multiline } else { @quotes } {
    var starts = quote.starts_in(text[..first else text.size])
    if has_lines { starts = without_pairs(starts, text) }
    if starts.first() is some(start) { first = start + quote.spelling.size }
  }

  first
}

// This is positive if the first of the quotes seems to be a closer, which has code after it and not
// before. Closers and openers take turns, so the later ones have a say too.
fn Guesser.closer_score(self, quote: Quote, starts: [Size], text: [u8]) -> Int {
  claim result.abs() <= 5 * starts.size

  var score = 0
  for turn, start in starts {
    invariant -5 * turn <= score <= 5 * turn

    // An opener may be alone on its line too, as a docstring's is.
    is_led_in = text.first_items(start).trim_end().last() is some('=' | ':' | '(')
    before = @code_score(text, start - 1, -1) + Int(is_led_in)
    own = @code_score(text, start + quote.spelling.size, 1) - before
    score += if turn % 2 == 0 { own } else { -own }
  }

  score
}

// How much the bytes beside a quote look like code. They're read from `at`, by `step`. Code often
// has an operator there, as in `("` or `= "`, and seldom a word that touches the quote.
fn Guesser.code_score(self, text: [u8], at: Int, step: Int) -> Int {
  claim -2 <= result <= 2

  match text.get(at) {
    none | some('\r' | '\n') => 0
    some(' ' | '\t') => 2 * Int(text.get(at + step) is some(next) and @is_punctuation[next])
    some(byte) => if @is_punctuation[byte] { 1 } else { -2 }
  }
}

// Leaves out each two quotes that are on one line. Those leave the next line as it was, and may
// well be in a comment or a hole.
fn without_pairs(starts: [Size], text: [u8]) -> List<Size> {
  proved require starts.is_sorted() and every start in starts { start <= text.size }
  claim every start in result { starts.has(start) }

  var kept = List<Size>()
  for done, start in starts {
    invariant every earlier in kept { starts[..done].has(earlier) }

    if kept.last() is some(last) and not text[last..start].has('\n') {
      _ = kept.pop()
    } else {
      kept.push(start)
    }
  }

  kept
}

// Returns where the text's first few such quotes begin, unless they're escaped.
fn Quote.starts_in(self, text: [u8]) -> List<Size> {
  claim result.is_sorted() and every start in result { start + @spelling.size <= text.size }

  var starts = List<Size>(), at: Size = 0
  for _ in 0..max_quotes {
    invariant at <= text.size and starts.is_sorted()
    invariant every earlier in starts { earlier + @spelling.size <= at }

    start = at + (text[at..].find_bytes(@spelling) else break)
    last_plain = text[..start].find_last_where(byte => @escape != :prefix(byte)) else -1
    is_escaped = (start - last_plain) % 2 == 0
    if not is_escaped { starts.push(start) }
    at = start + if is_escaped { 1 } else { @spelling.size }
  }

  starts
}
