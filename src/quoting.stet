// Finds the strings and line comments in 64 bytes at once. It knows up to two styles of string and
// one of comment, each of which opens with one byte. Others are left to src/enclosure.stet.

import cpu/simd
import ./byte_table { Role, has_role }
import ./language { Language, StringStyle }
import ./rows { Row, lanes_equal }
import ./token { Kind }

type AllOrNone = u64 where it == 0 or it == u64.max_value()

// `lanes` has every bit if the language has such a byte, and otherwise none.
data Marker { byte: u8 = 0, lanes: AllOrNone = 0 }

fn Marker.of(byte: u8) -> Marker { Marker { byte, lanes: u64.max_value() } }
fn Marker.matches(self, byte: u8) -> Bool { @is_used() and @byte == byte }
inline fn Marker.is_used(self) -> Bool { @lanes != 0 }
inline fn Marker.find(self, bytes: Row) -> u64 { lanes_equal(bytes, @byte) & @lanes }

pub type Quoting {
  quotes: [Marker; 2] = [Marker {}; 2],
  // For each quote, this has every bit if the escape hides it.
  escapable: [AllOrNone; 2] = [0; 2],
  escape: Marker = Marker {},
  comment: Marker = Marker {},
  pub readonly openers: List<(u8, Kind)> = [],
}

// The markers are all different, none has another use, and each opens what it's listed as opening.
pub spec fn Quoting.is_for(self, language: Language) -> Bool {
  (every byte: u8 {
    if @uses_byte(byte) { @uses_of(byte) == 1 and has_no_role(language, byte) }
  })
    and (not @comment.is_used() or (ends_words(language, '\r') and ends_words(language, '\n')))
    and every opener in @openers { @opens(language, opener.0, opener.1) }
}

spec fn Quoting.uses_of(self, byte: u8) -> Int {
  Int(@quotes[0].matches(byte))
    + Int(@quotes[1].matches(byte))
    + Int(@escape.matches(byte))
    + Int(@comment.matches(byte))
}

pub spec fn has_no_role(language: Language, byte: u8) -> Bool {
  not (byte is '\r' | '\n') and ends_words(language, byte) and not begins_run(language, byte)
}

pub spec fn begins_run(language: Language, byte: u8) -> Bool {
  language.spaces.has(byte) or language.name_start.has(byte) or language.number_start.has(byte)
}

pub spec fn ends_words(language: Language, byte: u8) -> Bool {
  not (language.name_rest.has(byte)
    or language.number_rest.has(byte)
    or language.number_joiners.has(byte)
    or byte is '+' | '-')
}

pub spec fn Quoting.opens(self, language: Language, byte: u8, kind: Kind) -> Bool {
  match kind {
    :string(index) => language.strings.get(index) is some(style)
      and (@is_quote_of(0, byte, style) or @is_quote_of(1, byte, style))
    :comment(index) => @comment.matches(byte)
      and language.comments.get(index) is some(:line(open))
      and open.bytes == [byte]
    else => false
  }
}

spec fn Quoting.is_quote_of(self, place: Int, byte: u8, style: StringStyle) -> Bool {
  require 0 <= place < 2

  @quotes[place].matches(byte)
    and style.open.bytes == [byte]
    and style.close.bytes == [byte]
    and match style.escape {
      :nothing => @escapable[place] == 0
      :prefix(escape) => @escapable[place] != 0 and @escape.matches(escape)
      :doubled_close => false
    }
}

pub fn Quoting.new(language: Language) -> Quoting {
  proved require language.is_valid()
  claim result.is_for(language)

  proof unfold language.is_valid()
  var quoting = Quoting {}
  for index, style in language.strings {
    invariant quoting.is_for(language) and not quoting.comment.is_used()
    invariant every later in quoting.openers.size..2 {
      not quoting.quotes[later].is_used() and quoting.escapable[later] == 0
    }

    place = quoting.openers.size
    is_plain = style.open.size == 1 and style.close == style.open
    if place >= 2 or not is_plain or not quoting.is_free(language, style.open[0]) { continue }

    match style.escape {
      :nothing => {}
      :doubled_close => continue
      :prefix(byte) => {
        is_first = not quoting.escape.is_used() and quoting.is_free(language, byte)
        if not (is_first or quoting.escape.matches(byte)) { continue }
        quoting.escape = Marker.of(byte)
        quoting.escapable[place] = u64.max_value()
      }
    }

    quoting.quotes[place] = Marker.of(style.open[0])
    quoting.openers.push((style.open[0], :string(index)))
  }

  // A word at the end of a comment mustn't seem to go on over the line break.
  in_words = [Role.name_rest, :number_rest, :number_joiner]
  if in_words.any(role => "\r\n".bytes.any(byte => has_role(language, byte, role))) {
    return quoting
  }

  for index, style in language.comments {
    if style is :line(open) and open.size == 1 and quoting.is_free(language, open[0]) {
      quoting.comment = Marker.of(open[0])
      quoting.openers.push((open[0], :comment(index)))
      break
    }
  }

  quoting
}

// A marker has to mean the same wherever it is, so it can't be part of a name, for example.
fn Quoting.is_free(self, language: Language, byte: u8) -> Bool {
  claim if result { has_no_role(language, byte) and not @uses_byte(byte) }

  not (byte is '\r' | '\n'
    or @uses_byte(byte)
    or Role.all.any(role => has_role(language, byte, role)))
}

pub fn Quoting.uses_byte(self, byte: u8) -> Bool {
  claim result == (@uses_of(byte) > 0)

  [@quotes[0], @quotes[1], @escape, @comment].any(marker => marker.matches(byte))
}

// The bytes that matter are events, which drive a machine with four states.
type Event = comment | first_quote | second_quote | line_end
type State = outside | in_first_quotes | in_second_quotes | in_comment

table state_after(state: State, event: Event) -> State {
  :outside          | :comment      => :in_comment
  :outside          | :first_quote  => :in_first_quotes
  :outside          | :second_quote => :in_second_quotes
  :in_comment       | :line_end     => :outside
  :in_first_quotes  | :first_quote  => :outside
  :in_second_quotes | :second_quote => :outside
  _                 | _             => state
}

const events_per_step = 6
const event_bits: u64 = 0b0011_1111
const state_bits: u64 = 0b1100_0000

// An index is six events' high bits, the state, and their low bits. An entry is the state after
// them, in the same place, and a bit for each event that opened or closed something.
const steps = all_steps()

fn all_steps() -> [u8; 1 << 14] {
  var table = [u8(0); 1 << 14]
  for index, edit entry in table {
    var state = State.all[(index >> events_per_step) & 3]
    for k in 0..events_per_step {
      next = state_after(state, Event.all[((index >> k) & 1) + 2 * ((index >> (8 + k)) & 1)])
      if next != state { entry |= u8(1) << k }
      state = next
    }

    entry |= u8(Int(state) << events_per_step)
  }

  table
}

// What one window passes to the next. `state` is as in an entry of `steps`, and the others are 0
// or 1.
pub data QuotingCarry { state: u64 = 0, is_open: u64 = 0, is_escaped: u64 = 0 }

// `bodies` has each byte of a string or a comment but its first. `broken` has the line breaks in
// strings, after which nothing can be trusted.
pub data Enclosed { bodies: u64, broken: u64 }

pub inline fn Quoting.find(self, bytes: Row, seconds: Row, edit carry: QuotingCarry) -> Enclosed {
  claim if old carry.is_open == 0 { not has_bit(result.bodies, 0) }

  escaped = escaped_lanes(@escape.find(bytes), edit carry.is_escaped)
  first_quotes = @quotes[0].find(bytes) & ~(escaped & @escapable[0])
  var line_ends = lanes_equal(bytes, '\n'), edges = first_quotes
  if (@quotes[1].lanes | @comment.lanes) != 0 {
    second_quotes = @quotes[1].find(bytes) & ~(escaped & @escapable[1])
    comments = @comment.find(bytes)
    line_ends |= lanes_equal(bytes, '\r') & lanes_equal(seconds, '\n')
    edges = run_machine(first_quotes | line_ends, second_quotes | line_ends, comments, edit carry)
  }

  open = odd_so_far(edges ^ carry.is_open)
  carry.is_open = open >> 63
  Enclosed { bodies: (open ^ edges) & ~(edges & line_ends), broken: open & line_ends }
}

// Returns the events that open or close something. `low` and `high` are the bits of their numbers.
inline fn run_machine(low: u64, high: u64, comments: u64, edit carry: QuotingCarry) -> u64 {
  events = low | high | comments
  lows = simd.extract_bits(low, events)
  highs = simd.extract_bits(high, events)

  // The last window's events were padded with comment openers, which change no state but outside.
  var state = carry.state & (0 -% carry.is_open)

  // Two steps are nearly always enough, and always taking them saves a branch that's hard to
  // predict.
  var edges = step(lows, highs, 0, edit state)
  edges |= step(lows, highs, events_per_step, edit state)
  var done = 2 * events_per_step
  while done < events.count_ones() {
    edges |= step(lows, highs, done, edit state)
    done += events_per_step
  }

  carry.state = state
  simd.deposit_bits(edges, events)
}

inline fn step(lows: u64, highs: u64, done: Int, edit state: u64) -> u64 {
  require 0 <= done < 64

  events = (((highs >> done) & event_bits) << 8) | ((lows >> done) & event_bits)
  state = steps[Int(events | (state & state_bits))]
  (state & event_bits) <<% done
}

// Returns the bytes that follow an odd number of escapes. Subtracting from a pattern of alternate
// bits tells the runs of odd length from the others, as in simdjson.
inline fn escaped_lanes(escapes: u64, edit is_escaped: u64) -> u64 {
  odd_lanes: u64 = 0xaaaa_aaaa_aaaa_aaaa
  live = escapes & ~is_escaped
  pattern = (((live <<% 1) | odd_lanes) -% live) ^ odd_lanes
  escaped = pattern ^ (escapes | is_escaped)
  is_escaped = (pattern & escapes) >> 63
  escaped
}

// Bit k of the result is set if an odd number of bits 0 to k are.
inline fn odd_so_far(bits: u64) -> u64 {
  claim result ^ (result <<% 1) == bits

  simd.clmul_ll([bits, 0], [u64.max_value(), 0])[0]
}
