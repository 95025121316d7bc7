// Cuts a large source on several cores. It's divided into shares, each of which begins at a guess
// of where a token does. An attempt cuts a stretch of tokens from some start to its share's limit,
// and is only used if the tokens before it turn out to end at that very start.
//
// Attempts are made in rounds, each on all cores. The rounds differ only in where they start:
// 1. At each guess that had a clue, which is a line break or a quote.
// 2. At each other guess, unless round 1 found it to be deep in one huge token.
// 3. Where the share before ended, if the guess fell inside a token.
//
// Then one core joins the stretches in order, and itself cuts any share that no attempt fits. But
// joining may show that a guess was between quotes, so that it and the guesses that agree with it
// were read inside out. Joining then waits while those shares get one more round:
// 4. At the end of the string that the guess was in.

import parallel
import ./lookahead
import ./page { Page }
import ./scanner as scanning { Tokenizer }
import ./string_rules { are_tokens }
import ./token_list { pages_cover, spans_of }

// The tokens from `start` up to `end`, if a token does begin at `start`.
pub type Stretch {
  pub readonly start: Size,
  pub readonly end: Size,
  pub readonly pages: List<Page>,
}
  claim @start <= @end and pages_cover(@pages, @start, @end)

pub inline fn Stretch.new(start: Size, end: Size, take pages: List<Page>) -> Stretch {
  proved require start <= end and pages_cover(pages, start, end)

  Stretch { start, end, pages }
}

// A share has the tokens that begin from about `guess` up to `limit`.
data Share {
  guess: Size,
  limit: Size,
  // If the guess had no clue, this is the number of the last share whose guess had one.
  leader: Size? = none,
  attempts: List<Stretch> = [],
}

fn Share.attempt_from(self, start: Size) -> Size? {
  claim if result is some(number) { number < @attempts.size and @attempts[number].start == start }

  @attempts.find_where(attempt => attempt.start == start)
}

// Where the share ends if its guess is right. Returns none if no attempt has found that.
fn Share.guessed_end(self) -> Size? { @attempts[try @attempt_from(@guess)].end }

// `size` is roughly how long a share is.
pub data Plan { scanner: read Tokenizer, source: [u8], size: Size where it > 0 }

pub fn Plan.cut_all(self) -> List<Page> {
  claim never panics
  claim terminates
  claim pages_cover(result, 0, @source.size)
  claim are_tokens(@scanner.declared, @source, spans_of(result))

  var shares = @divide()
  @run_round(edit shares, guess_with_clue)
  if shares.any(share => share.leader is not none) { @run_round(edit shares, guess_past_leader) }
  @run_round(edit shares, end_of_previous)

  var joined = Stretch(0, 0, []), next: Size = 0, turned: Size = 0
  loop {
    // The shares before `next` are joined, and none before `turned` may get another round.
    invariant next <= turned <= shares.size and @are_ready(shares, next, joined)
    decreases shares.size - turned

    next = @join_until_inside_out(edit joined, edit shares, next, turned)
    if next == shares.size { return take joined.pages }

    turned = end_of_agreement(shares, next)
    @run_round(edit shares[next..turned], (run, k) => @start_if_inside_out(run[k]))
  }
}

// Attempts each share that `start_for` gives a start for, on all cores.
fn Plan.run_round(self, edit shares: [Share], start_for: pure fn([Share], Size) -> Size?) {
  proved require every share in shares { @is_sound(share) }
  claim every k, share in shares { @is_sound(share) and share.limit == (old shares)[k].limit }

  found = parallel.filled_by(shares.size, k => @attempt(try start_for(shares, k), shares[k].limit))
  for k, attempt in take found {
    if take attempt is some(stretch) { shares[k].attempts.push(stretch) }
  }
}

fn guess_with_clue(shares: [Share], k: Size) -> Size? {
  if shares[k].leader is none { shares[k].guess } else { none }
}

// A guess with no clue may be deep in one huge token, so it waits to see where its leader ends.
fn guess_past_leader(shares: [Share], k: Size) -> Size? {
  leader = try shares.get(try shares[k].leader)
  if (try leader.guessed_end()) <= shares[k].guess { shares[k].guess } else { none }
}

// If a guess fell inside a token, such as a multiline string, the share before it has most likely
// found that token's end.
fn end_of_previous(shares: [Share], k: Size) -> Size? {
  end = try (try shares.get(k - 1)).guessed_end()
  if end == shares[k].guess { none } else { end }
}

fn Plan.start_if_inside_out(self, share: Share) -> Size? {
  text = try @source.slice(share.guess, share.limit)
  share.guess + (try @scanner.guesser.start_if_inside_string(text))
}

// Gives up on a token that goes far past the limit. Otherwise every guess inside one huge comment
// could read on to its end, which would take quadratic time.
fn Plan.attempt(self, start: Size, limit: Size) -> Stretch? {
  require limit <= @source.size
  claim never panics
  claim terminates
  claim if result is some(stretch) { @is_right(stretch, limit) }

  text = @source.first_items(limit + @size + @scanner.singles.lookahead)
  stretch = @scanner.cut(text, start, limit)
  if stretch.end > limit + @size { return none }

  proof if text.size < @source.size {
    spans = spans_of(stretch.pages)
    spans_lie_within(stretch.pages, start, stretch.end)
    lookahead.tokens_stay(@scanner.declared, @scanner.singles.lookahead, @source, text.size, spans)
  }

  stretch
}

// Joins the shares from `first` on, and returns the number of the first that it leaves out. That
// one was read inside out, and isn't before `turned`.
fn Plan.join_until_inside_out(
  self,
  edit joined: Stretch,
  edit shares: [Share],
  first: Size,
  turned: Size,
) -> Size {
  proved require first <= turned <= shares.size and @are_ready(shares, first, joined)
  claim turned <= result <= shares.size and @are_ready(shares, result, joined)

  for k in first..shares.size {
    (at, limit) = (joined.end, shares[k].limit)
    if shares[k].attempt_from(at) is some(number) {
      @append(edit joined, shares[k].attempts.swap_remove(number))
    } else if k >= turned and at < limit and @start_if_inside_out(shares[k]) == at {
      return k
    } else {
      @append(edit joined, @scanner.cut(@source, at, limit))
    }
  }

  shares.size
}

fn Plan.append(self, edit joined: Stretch, take next: Stretch) {
  proved require joined.start == 0 and joined.end == next.start
  proved require @has_tokens(joined) and @has_tokens(next)
  claim joined.start == 0 and joined.end == old next.end and @has_tokens(joined)

  proof string_rules.tokens_join(
    @scanner.declared,
    @source,
    spans_of(joined.pages),
    spans_of(next.pages),
  )
  joined.end = next.end
  joined.pages.append(take next.pages)
}

// Returns the number of the first share after `first` that isn't guessed to begin where the one
// before it ends.
fn end_of_agreement(shares: [Share], first: Size) -> Size {
  require first < shares.size
  claim first < result <= shares.size

  var next = first + 1
  while next < shares.size and shares[next - 1].guessed_end() == shares[next].guess { next += 1 }
  next
}

// The first share begins at 0, and each other one in its own `size` bytes of the source.
fn Plan.divide(self) -> List<Share> {
  claim result.size > 0 and result[result.size - 1].limit == @source.size
  claim every share in result { share.limit <= @source.size and share.attempts.size == 0 }

  guesses = parallel.filled_by(max(@source.size / @size - 1, 0), k => {
    @guess(@source.chunk(k + 1, @size))
  })

  var shares: List<Share> = [Share { guess: 0, limit: @source.size }], leader: Size = 0
  for k, found in guesses {
    guess = found else continue
    start = (k + 1) * @size + guess.start
    shares[shares.size - 1].limit = start
    if guess.has_clue { leader = shares.size }
    shares.push(Share {
      guess: start,
      limit: @source.size,
      leader: if guess.has_clue { none } else { leader },
    })
  }

  shares
}

// A place where a token probably begins.
data Guess { start: Size, has_clue: Bool = true }

// Tokens that are read from the middle of one fall into step within this many, or seldom do.
const settling_tokens = 8

fn Plan.guess(self, piece: [u8]) -> Guess? {
  claim if result is some(guess) { guess.start <= piece.size }

  if piece.find('\n') is some(line_break) {
    start = @scanner.singles.spaces.skip(piece, line_break + 1)
    if start == piece.size { return none }
    return Guess { start: start + @scanner.guesser.start_after_line_break(piece[start..]) }
  }

  if @scanner.guesser.start_without_line_break(piece) is some(start) { return Guess { start } }

  var start: Size = 0
  for _ in 0..settling_tokens {
    if start < piece.size { start = @scanner.singles.token_at(piece, start).1 }
  }

  if start == piece.size { none } else { Guess { start, has_clue: false } }
}

spec fn Plan.has_tokens(self, stretch: Stretch) -> Bool {
  are_tokens(@scanner.declared, @source, spans_of(stretch.pages))
}

spec fn Plan.is_right(self, attempt: Stretch, limit: Int) -> Bool {
  @has_tokens(attempt) and limit <= attempt.end <= max(attempt.start, @source.size)
}

spec fn Plan.is_sound(self, share: Share) -> Bool {
  share.limit <= @source.size
    and every attempt in share.attempts { @is_right(attempt, share.limit) }
}

// `joined` has the tokens of the shares before `next`, and the later ones reach the source's end.
spec fn Plan.are_ready(self, shares: [Share], next: Int, joined: Stretch) -> Bool {
  0 <= next <= shares.size
    and shares.size > 0
    and shares[shares.size - 1].limit == @source.size
    and (every k in next..shares.size { @is_sound(shares[k]) })
    and joined.start == 0
    and joined.end <= @source.size
    and (next == 0 or shares[next - 1].limit <= joined.end)
    and @has_tokens(joined)
}

proof fn spans_lie_within(pages: [Page], start: Int, end: Int) {
  require pages_cover(pages, start, end)
  claim every span in spans_of(pages) { 0 <= span.start < span.end <= end }
}
