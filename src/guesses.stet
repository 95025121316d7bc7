// Guesses at all the tokens in 64 bytes at once, and says which guesses need a closer look.
//
// The guess is that the window has only spaces, names, numbers that end as names do, plain strings
// of one style, and operators of one byte. That's right for most tokens, and it lets the scanner
// list them without waiting for one's end to find the next one's.

import ./class { Class, ClassTable }
import ./language { Language, StringStyle }
import ./token { Kind, Tag, tag_of }

pub const window_size = 64

// What's guessed of the tokens that begin with one byte. A guess is doubtful if both masks have its
// bit, which is its size in one, and the low six bits of the byte after the first in the other.
data Guess { tag: Tag, doubtful_sizes: u64, doubtful_seconds: u64 }

const every_bit = u64.max_value()

// A word is a name or a number.
pub type Guesses {
  spaces: ClassTable,
  word_start: ClassTable,
  word_rest: ClassTable,
  number_start: ClassTable,
  // The bytes at which a number may end where a name wouldn't, or the other way around.
  odd_in_number: ClassTable,
  quote: ClassTable,
  // The bytes that may keep a string from ending at the next quote.
  odd_in_string: ClassTable,
  by_first_byte: [Guess; 256],
}

pub fn Guesses.new(language: Language) -> Guesses {
  var guesses = [Guess { tag: 0, doubtful_sizes: every_bit, doubtful_seconds: every_bit }; 256]
  for value, edit guess in guesses {
    if language.spaces.has(u8(value)) { guess = sure(:space) }
    if language.name_start.has(u8(value)) { guess = sure(:name) }
    if language.number_start.has(u8(value)) { guess = sure(:number) }
  }

  for index, operator in language.operators {
    if operator.size == 1 { guesses[operator[0]] = sure(:operator(index)) }
  }

  var quote = Class.empty(), odd_in_string = Class.of("\n")
  if language.strings.find_where(style => can_guess(language, style)) is some(index) {
    style = language.strings[index]
    guesses[style.open[0]] = sure(:string(index))
    quote = Class.of(style.open)
    if style.escape is :prefix(byte) { odd_in_string = odd_in_string.plus(Class.of([byte])) }
  }

  for keyword in language.keywords {
    if keyword.size < window_size { guesses[keyword[0]].doubt(u64(1) << keyword.size, keyword) }
  }

  for symbol in language.symbols() {
    if symbol.size > 1 { guesses[symbol[0]].doubt(every_bit, symbol) }
  }

  odd_in_number = Class.matching(byte => is_odd_in_number(language, byte))

  Guesses {
    spaces: ClassTable(language.spaces),
    word_start: ClassTable(language.name_start.plus(language.number_start)),
    word_rest: ClassTable(language.name_rest),
    number_start: ClassTable(language.number_start),
    odd_in_number: ClassTable(odd_in_number),
    quote: ClassTable(quote),
    odd_in_string: ClassTable(odd_in_string),
    by_first_byte: guesses,
  }
}

fn sure(kind: Kind) -> Guess {
  Guess { tag: tag_of(kind), doubtful_sizes: 0, doubtful_seconds: 0 }
}

fn Guess.doubt(edit self, sizes: u64, spelling: [u8]) {
  @doubtful_sizes |= sizes
  @doubtful_seconds |= if spelling.get(1) is some(second) {
    u64(1) << (second & 63)
  } else {
    every_bit
  }
}

// Says whether each quote of this style opens or closes a string, unless it's escaped.
fn can_guess(language: Language, style: StringStyle) -> Bool {
  style.open.size == 1
    and style.close == style.open
    and style.escape is not :doubled_close
    and not language.name_rest.has(style.open[0])
}

fn is_odd_in_number(language: Language, byte: u8) -> Bool {
  if language.number_rest.has(byte) { return not language.name_rest.has(byte) }
  language.name_rest.has(byte) or language.number_joiners.has(byte) or byte is '+' | '-'
}

// Bit k of `ends` is set if a guessed token ends just before byte k, and the same bit of `doubtful`
// is set if that token has met an odd byte.
//
// A bit depends only on the bytes since the end below it. So after a wrong guess, the rest are good
// again if the real token ends at one of `ends`.
pub data Cuts { ends: u64, doubtful: u64 }

// A token has to begin at the window's first byte.
pub inline fn Guesses.cuts(self, window: [u8]) -> Cuts {
  require window.size == window_size
  claim not has_bit(result.ends, 0)

  continues_string = odd_so_far(@quote.mask(window, 0)) <<% 1

  rest = @word_rest.mask(window, 0)
  continues_word = runs_after(@word_start.mask(window, 0), rest)

  spaces = @spaces.mask(window, 0) & ~continues_word
  continues_space = spaces & (spaces <<% 1)

  starts = ~(continues_string | continues_word | continues_space)
  ends = starts & ~u64(1)

  number_starts = @number_start.mask(window, 0) & starts
  in_number = number_starts | runs_after(number_starts, rest)
  odd = ((in_number <<% 1) & @odd_in_number.mask(window, 0))
    | (continues_string & @odd_in_string.mask(window, 0))

  // The sum carries each odd byte's bit up to the next end.
  Cuts { ends, doubtful: ((odd & ~ends) +% ~ends) | odd }
}

// Returns each run of bits in `members` that directly follows a bit of `firsts`. Adding a run's
// lowest bit to it carries through the whole run.
inline fn runs_after(firsts: u64, members: u64) -> u64 {
  seconds = (firsts <<% 1) & members
  (((seconds +% members) ^ members) | seconds) & members
}

// Bit k of the result is set if an odd number of bits 0 to k are.
inline fn odd_so_far(bits: u64) -> u64 {
  var parity = bits
  for step in 0..6 { parity ^= parity <<% (1 << step) }
  parity
}

// Returns the tag of the token that was guessed at `start..end`, or none if the guess may be wrong.
pub inline fn Guesses.sure_tag(self, window: [u8], cuts: Cuts, start: Size, end: Size) -> Tag? {
  require window.size == window_size, start < end < window_size

  guess = @by_first_byte[window[start]]
  by_spelling =
    (guess.doubtful_sizes >> (end - start)) & (guess.doubtful_seconds >> (window[start + 1] & 63))
  if ((by_spelling | (cuts.doubtful >> end)) & 1) == 0 { guess.tag } else { none }
}
