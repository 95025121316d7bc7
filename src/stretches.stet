// Cuts a large source on several cores. Each core guesses where a token begins and cuts a stretch
// from there. A stretch is only used if the tokens before it turn out to end at that very place.

import parallel
import ./class { ClassTable }
import ./guesses { Guesser }
import ./lookahead
import ./page { Page }
import ./scanner as scanning { Tokenizer }
import ./string_rules { are_tokens }
import ./token_list { pages_cover, spans_of }

// The tokens from `start` up to `end`, if a token does begin at `start`.
pub type Stretch {
  pub readonly start: Size,
  pub readonly end: Size,
  pub readonly pages: List<Page>,
}
  claim @start <= @end and pages_cover(@pages, @start, @end)

pub inline fn Stretch.new(start: Size, end: Size, take pages: List<Page>) -> Stretch {
  proved require start <= end and pages_cover(pages, start, end)

  Stretch { start, end, pages }
}

// `size` is roughly how long a stretch is. Where a token ends never depends on a byte that's more
// than `lookahead` after it.
pub data Plan {
  size: Size where it > 0,
  spaces: ClassTable,
  guesser: read Guesser,
  lookahead: Size,
}

pub fn Plan.cut_all(self, source: [u8], scanner: Tokenizer) -> List<Page> {
  proved require lookahead.is_enough(scanner.declared, @lookahead)
  claim never panics
  claim terminates
  claim pages_cover(result, 0, source.size)
  claim are_tokens(scanner.declared, source, spans_of(result))

  (bounds, leaders) = @guess_bounds(source, scanner)
  var guessed = @attempt_guesses(source, bounds, leaders, scanner)

  // If a guess fell inside a token, such as a multiline string, the stretch before it has most
  // likely found that token's end.
  var corrected = parallel.filled_by(guessed.size, k => {
    start = (try (try guessed.get(k - 1))).end
    if start == bounds[k] { none } else { @attempt(source, start, bounds[k + 1], scanner) }
  })

  var pages = List<Page>(), at: Size = 0, turned: Size = 0
  for k in 0..guessed.size {
    invariant guessed.size == bounds.size - 1 and corrected.size == guessed.size
    invariant bounds[k] <= at <= source.size and pages_cover(pages, 0, at)
    invariant are_tokens(scanner.declared, source, spans_of(pages))
    invariant every n in k..guessed.size {
      is_right(guessed[n], scanner, source) and is_right(corrected[n], scanner, source)
    }

    invariant every n in k..guessed.size {
      ends_between(guessed[n], bounds[n + 1], source.size)
        and ends_between(corrected[n], bounds[n + 1], source.size)
    }

    // If this guess was read inside out, then most likely so were those that agree with it.
    is_missed = at < bounds[k + 1] and guessed[k]?.start != at and corrected[k]?.start != at
    if is_missed and k >= turned and @other_start(source, bounds[k], bounds[k + 1]) == at {
      turned = end_of_agreement(guessed, bounds, k)
      again = parallel.filled_by(turned - k, n => {
        limit = bounds[k + n + 1]
        @attempt(source, try @other_start(source, bounds[k + n], limit), limit, scanner)
      })

      for n, stretch in take again {
        invariant corrected.size == guessed.size
        invariant every m in k..guessed.size {
          is_right(corrected[m], scanner, source)
            and ends_between(corrected[m], bounds[m + 1], source.size)
        }

        corrected[k + n] = stretch
      }
    }

    ready = if guessed[k]?.start == at {
      guessed[k].take()
    } else if corrected[k]?.start == at {
      corrected[k].take()
    } else {
      none
    }

    stretch = ready else scanner.cut(source, at, bounds[k + 1])
    proof pages_join(pages, stretch.pages, at, stretch.end)
    proof string_rules.tokens_join(
      scanner.declared,
      source,
      spans_of(pages),
      spans_of(stretch.pages),
    )
    at = stretch.end
    pages.append(take stretch.pages)
  }

  pages
}

// A guess with no clue may be deep in one huge token, so it waits to see where its leader ends.
fn Plan.attempt_guesses(
  self,
  source: [u8],
  bounds: [Size],
  leaders: [Size],
  scanner: Tokenizer,
) -> List<Stretch?> {
  proved require leaders.size < bounds.size and every k, leader in leaders { leader <= k }
  proved require every bound in bounds { bound <= source.size }
  proved require lookahead.is_enough(scanner.declared, @lookahead)
  claim result.size == leaders.size
  claim every k, stretch in result {
    is_right(stretch, scanner, source) and ends_between(stretch, bounds[k + 1], source.size)
  }

  var stretches = parallel.filled_by(leaders.size, k => {
    if leaders[k] == k { @attempt(source, bounds[k], bounds[k + 1], scanner) } else { none }
  })

  if (every k, leader in leaders { leader == k }) { return stretches }

  followers = parallel.filled_by(leaders.size, k => {
    is_clear = stretches[leaders[k]] is some(leader) and leader.end <= bounds[k]
    if leaders[k] < k and is_clear {
      @attempt(source, bounds[k], bounds[k + 1], scanner)
    } else {
      none
    }
  })

  for k, follower in take followers {
    if leaders[k] < k { stretches[k] = follower }
  }

  stretches
}

// Returns the number of the first stretch after `first` that isn't guessed to begin where the one
// before it ends.
fn end_of_agreement(guessed: [Stretch?], bounds: [Size], first: Size) -> Size {
  require first < guessed.size < bounds.size
  claim first < result <= guessed.size

  var next = first + 1
  while next < guessed.size and guessed[next - 1]?.end == bounds[next] { next += 1 }
  next
}

// Where a stretch would begin, if the guess `start` were between quotes.
fn Plan.other_start(self, source: [u8], start: Size, limit: Size) -> Size? {
  claim if result is some(other) { other <= source.size }

  start + (try @guesser.first_quote_end(try source.slice(start, limit)))
}

spec fn ends_between(stretch: Stretch?, low: Int, high: Int) -> Bool {
  if stretch is some(found) { low <= found.end <= high }
}

spec fn is_right(stretch: Stretch?, scanner: Tokenizer, source: [u8]) -> Bool {
  if stretch is some(found) { are_tokens(scanner.declared, source, spans_of(found.pages)) }
}

proof fn pages_join(first: [Page], second: [Page], middle: Int, end: Int) {
  require middle <= end, pages_cover(first, 0, middle), pages_cover(second, middle, end)
  claim pages_cover(first + second, 0, end)
  claim spans_of(first + second) == spans_of(first) + spans_of(second)
}

// A place where a token probably begins. A clue is a line break or a quote.
data Guess { start: Size, has_clue: Bool = true }

// Returns 0, some places where a token probably begins, and the source's size. With them comes each
// stretch's leader, which is the last stretch up to it whose guess had a clue.
fn Plan.guess_bounds(self, source: [u8], scanner: Tokenizer) -> (List<Size>, List<Size>) {
  claim result.0.size >= 2 and result.0[0] == 0 and result.0[result.0.size - 1] == source.size
  claim every bound in result.0 { bound <= source.size }
  claim result.1.size == result.0.size - 1 and every k, leader in result.1 { leader <= k }

  guesses = parallel.filled_by(max(source.size / @size - 1, 0), k => {
    @guess(source.chunk(k + 1, @size), scanner)
  })

  var bounds: List<Size> = [0], leaders: List<Size> = [0]
  for k, found in guesses {
    guess = found else continue
    leaders.push(if guess.has_clue { bounds.size } else { leaders[leaders.size - 1] })
    bounds.push((k + 1) * @size + guess.start)
  }

  bounds.push(source.size)
  (bounds, leaders)
}

// Tokens that are read from the middle of one fall into step within this many, or seldom do.
const settling_tokens = 8

fn Plan.guess(self, piece: [u8], scanner: Tokenizer) -> Guess? {
  claim if result is some(guess) { guess.start <= piece.size }

  if piece.find('\n') is some(line_break) {
    start = @spaces.skip(piece, line_break + 1)
    if start == piece.size { return none }
    return Guess { start: start + (@guesser.string_end(piece[start..]) else 0) }
  }

  if @guesser.first_edge(piece) is some(start) { return Guess { start } }

  var start: Size = 0
  for _ in 0..settling_tokens {
    if start < piece.size { start = scanner.token_at(piece, start).1 }
  }

  if start == piece.size { none } else { Guess { start, has_clue: false } }
}

// Gives up on a token that goes far past the limit. Otherwise every guess inside one huge comment
// could read on to its end, which would take quadratic time.
fn Plan.attempt(self, source: [u8], start: Size, limit: Size, scanner: Tokenizer) -> Stretch? {
  require limit <= source.size
  proved require lookahead.is_enough(scanner.declared, @lookahead)
  claim never panics
  claim terminates
  claim ends_between(result, limit, max(start, source.size)) and is_right(result, scanner, source)

  text = source.first_items(limit + @size + @lookahead)
  stretch = scanner.cut(text, start, limit)
  if stretch.end > limit + @size { return none }

  proof if text.size < source.size {
    lookahead.tokens_stay(scanner.declared, @lookahead, source, text.size, spans_of(stretch.pages))
  }

  stretch
}
