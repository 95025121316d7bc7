// Guesses at all the tokens in 64 bytes at once, and says which guesses need a closer look.
//
// The guess is that the window has only names, spaces and tokens of one byte. That's right for most
// tokens, and it lets the scanner list them without waiting for one's end to find the next one's.

import ./class { ClassTable }
import ./language { Language }
import ./token_list { Tag, tag_of }

pub const window_size = 64

// What's guessed of the tokens that begin with one byte. A guess is doubtful if both masks have its
// bit, which is its size in one, and the low six bits of the byte after the first in the other.
data Guess { tag: Tag, doubtful_sizes: u64, doubtful_seconds: u64 }

const every_bit = u64.max_value()

pub type Guesses {
  spaces: ClassTable,
  name_start: ClassTable,
  name_rest: ClassTable,
  by_first_byte: [Guess; 256],
}

pub fn Guesses.new(language: Language) -> Guesses {
  var guesses = [Guess { tag: 0, doubtful_sizes: every_bit, doubtful_seconds: every_bit }; 256]
  for value, edit guess in guesses {
    if tag_if_alone(language, u8(value)) is some(tag) {
      guess = Guess { tag, doubtful_sizes: 0, doubtful_seconds: 0 }
    }
  }

  for keyword in language.keywords {
    if keyword.size < window_size { guesses[keyword[0]].doubt(u64(1) << keyword.size, keyword) }
  }

  for symbol in language.symbols() {
    if symbol.size > 1 { guesses[symbol[0]].doubt(every_bit, symbol) }
  }

  Guesses {
    spaces: ClassTable(language.spaces),
    name_start: ClassTable(language.name_start),
    name_rest: ClassTable(language.name_rest),
    by_first_byte: guesses,
  }
}

// Returns none if a token that begins with this byte can't be guessed.
fn tag_if_alone(language: Language, first: u8) -> Tag? {
  if language.spaces.has(first) { return tag_of(:space) }
  if language.name_start.has(first) { return tag_of(:name) }

  index = try language.operators.find_where(operator => operator.bytes == [first])
  tag_of(:operator(index))
}

fn Guess.doubt(edit self, sizes: u64, spelling: [u8]) {
  @doubtful_sizes |= sizes
  @doubtful_seconds |= if spelling.get(1) is some(second) {
    u64(1) << (second & 63)
  } else {
    every_bit
  }
}

// Returns a mask with bit k set if a guessed token ends just before `window[k]`. A token has to
// begin at `window[0]`. A bit depends only on the bytes since the set bit below it, so the bits
// after a wrong guess are good again as soon as a real token ends at one.
pub inline fn Guesses.ends(self, window: [u8]) -> u64 {
  require window.size == window_size

  // Adding a name's second byte to the mask of `name_rest` carries through to the name's end.
  rest = @name_rest.mask(window, 0)
  second_bytes = (@name_start.mask(window, 0) <<% 1) & rest
  continues_name = (((second_bytes +% rest) ^ rest) | second_bytes) & rest

  spaces = @spaces.mask(window, 0) & ~continues_name
  continues_space = spaces & (spaces <<% 1)
  ~(continues_name | continues_space | 1)
}

// Returns the tag of the token that was guessed at `start..end`, or none if the guess may be wrong.
pub inline fn Guesses.sure_tag(self, window: [u8], start: Size, end: Size) -> Tag? {
  require window.size == window_size, start < end < window_size

  guess = @by_first_byte[window[start]]
  doubt =
    (guess.doubtful_sizes >> (end - start)) & (guess.doubtful_seconds >> (window[start + 1] & 63))
  if (doubt & 1) == 0 { guess.tag } else { none }
}
