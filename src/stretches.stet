// Cuts a large source on several cores. Each core guesses where a token begins and cuts a stretch
// from there. A stretch is only used if the tokens before it turn out to end at that very place.

import parallel
import ./class { ClassTable }
import ./page { Page }

// The tokens from `start` up to `end`, if a token does begin at `start`.
pub data Stretch { start: Size, end: Size, pages: List<Page> }

// `size` is roughly how long a stretch is. Where a token ends never depends on a byte that's more
// than `lookahead` after it.
pub data Plan { size: Size where it > 0, spaces: ClassTable, lookahead: Size }

// `cut(text, start, limit)` has to give the tokens that begin from `start` up to `limit`.
pub fn Plan.cut_all(self, source: [u8], cut: pure fn([u8], Size, Size) -> Stretch) -> List<Page> {
  bounds = @guess_bounds(source)
  var guessed =
    parallel.filled_by(bounds.size - 1, k => @attempt(source, bounds[k], bounds[k + 1], cut))

  // If a guess fell inside a token, such as a multiline string, the stretch before it has most
  // likely found that token's end.
  var corrected = parallel.filled_by(guessed.size, k => {
    start = (try (try guessed.get(k - 1))).end
    if start == bounds[k] { none } else { @attempt(source, start, bounds[k + 1], cut) }
  })

  var pages = List<Page>(), at: Size = 0
  for k in 0..guessed.size {
    ready = if guessed[k]?.start == at {
      guessed[k].take()
    } else if corrected[k]?.start == at {
      corrected[k].take()
    } else {
      none
    }

    stretch = ready else cut(source, at, bounds[k + 1])
    at = stretch.end
    pages.append(take stretch.pages)
  }

  pages
}

// Returns 0, some places where a token probably begins, and the source's size.
fn Plan.guess_bounds(self, source: [u8]) -> List<Size> {
  var bounds: List<Size> = [0]
  for number in 1..source.size / @size {
    piece = source.chunk(number, @size)
    line_break = piece.find('\n') else continue
    indent_end = @spaces.skip(piece, line_break + 1)
    if indent_end < piece.size { bounds.push(number * @size + indent_end) }
  }

  bounds.push(source.size)
  bounds
}

// Gives up on a token that goes far past the limit. Otherwise every guess inside one huge comment
// could read on to its end, which would take quadratic time.
fn Plan.attempt(
  self,
  source: [u8],
  start: Size,
  limit: Size,
  cut: pure fn([u8], Size, Size) -> Stretch,
) -> Stretch? {
  stretch = cut(source.first_items(limit + @size + @lookahead), start, limit)
  if stretch.end <= limit + @size { stretch } else { none }
}
