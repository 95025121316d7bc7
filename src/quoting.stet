// Finds the strings and line comments in 64 bytes at once. It knows up to two styles of string and
// one of comment, each of which opens with one byte. Others are left to src/singles.stet.

part proofs/quoting

import masks
import cpu/simd
import ./byte_table { Role, has_role }
import ./language { Language, StringStyle }
import ./rows { Row, lanes_equal, row_size, runs_after }
import ./rules { Ending, enclosed_end, end_at, is_line_break, is_spelled_at, kind_at, symbol_at }
import ./scan { Place, Scan, follows }
import ./token { Kind }

type AllOrNone = u64 where it == 0 or it == u64.max_value()

// A byte that the masks look for: a quote, the escape or a comment's opener. `lanes` has every bit
// if the language has such a byte, and otherwise none.
data Trigger { byte: u8 = 0, lanes: AllOrNone = 0 }

fn Trigger.of(byte: u8) -> Trigger { Trigger { byte, lanes: u64.max_value() } }
fn Trigger.matches(self, byte: u8) -> Bool { @is_used() and @byte == byte }
inline fn Trigger.is_used(self) -> Bool { @lanes != 0 }

inline fn Trigger.find(self, bytes: Row) -> u64 {
  claim every k in 0..row_size { has_bit(result, k) == @matches(bytes[k]) }

  lanes_equal(bytes, @byte) & @lanes
}

pub type Quoting {
  quotes: [Trigger; 2] = [Trigger {}; 2],
  // For each quote, this has every bit if the escape hides it.
  escapable: [AllOrNone; 2] = [0; 2],
  escape: Trigger = Trigger {},
  comment: Trigger = Trigger {},
  pub readonly openers: List<(u8, Kind)> = [],
}

// The triggers are all different, none has another use, and each opens what it's listed as opening.
pub spec fn Quoting.is_for(self, language: Language) -> Bool {
  (every byte: u8 {
    if @uses_byte(byte) { @uses_of(byte) == 1 and has_no_role(language, byte) }
  })
    and (not @comment.is_used() or (ends_words(language, '\r') and ends_words(language, '\n')))
    and every opener in @openers { @opens(language, opener.0, opener.1) }
}

spec fn Quoting.uses_of(self, byte: u8) -> Int {
  Int(@quotes[0].matches(byte))
    + Int(@quotes[1].matches(byte))
    + Int(@escape.matches(byte))
    + Int(@comment.matches(byte))
}

pub spec fn has_no_role(language: Language, byte: u8) -> Bool {
  not (byte is '\r' | '\n') and ends_words(language, byte) and not begins_run(language, byte)
}

pub spec fn begins_run(language: Language, byte: u8) -> Bool {
  language.spaces.has(byte) or language.name_start.has(byte) or language.number_start.has(byte)
}

pub spec fn ends_words(language: Language, byte: u8) -> Bool {
  not (language.name_rest.has(byte)
    or language.number_rest.has(byte)
    or language.number_joiners.has(byte)
    or byte is '+' | '-')
}

pub spec fn Quoting.opens(self, language: Language, byte: u8, kind: Kind) -> Bool {
  match kind {
    :string(index) => language.strings.get(index) is some(style)
      and (@is_quote_of(0, byte, style) or @is_quote_of(1, byte, style))
    :comment(index) => @comment.matches(byte)
      and language.comments.get(index) is some(:line(open))
      and open.bytes == [byte]
    else => false
  }
}

spec fn Quoting.is_quote_of(self, place: Int, byte: u8, style: StringStyle) -> Bool {
  require 0 <= place < 2

  @quotes[place].matches(byte)
    and style.open.bytes == [byte]
    and style.close.bytes == [byte]
    and match style.escape {
      :nothing => @escapable[place] == 0
      :prefix(escape) => @escapable[place] != 0 and @escape.matches(escape)
      :doubled_close => false
    }
}

pub fn Quoting.new(language: Language) -> Quoting {
  proved require language.is_valid()
  claim result.is_for(language)

  var quoting = Quoting {}
  for index, style in language.strings {
    invariant quoting.is_for(language) and not quoting.comment.is_used()
    invariant every later in quoting.openers.size..2 {
      not quoting.quotes[later].is_used() and quoting.escapable[later] == 0
    }

    place = quoting.openers.size
    is_plain = style.open.size == 1 and style.close == style.open
    if place >= 2 or not is_plain or not quoting.is_free(language, style.open[0]) { continue }

    match style.escape {
      :nothing => {}
      :doubled_close => continue
      :prefix(byte) => {
        is_first = not quoting.escape.is_used() and quoting.is_free(language, byte)
        if not (is_first or quoting.escape.matches(byte)) { continue }
        quoting.escape = Trigger.of(byte)
        quoting.escapable[place] = u64.max_value()
      }
    }

    quoting.quotes[place] = Trigger.of(style.open[0])
    quoting.openers.push((style.open[0], :string(index)))
  }

  // A word at the end of a comment mustn't seem to go on over the line break.
  in_words = [Role.name_rest, :number_rest, :number_joiner]
  if in_words.any(role => "\r\n".bytes.any(byte => has_role(language, byte, role))) {
    return quoting
  }

  for index, style in language.comments {
    if style is :line(open) and open.size == 1 and quoting.is_free(language, open[0]) {
      quoting.comment = Trigger.of(open[0])
      quoting.openers.push((open[0], :comment(index)))
      break
    }
  }

  quoting
}

// A trigger has to mean the same wherever it is, so it can't be part of a name, for example.
fn Quoting.is_free(self, language: Language, byte: u8) -> Bool {
  claim if result { has_no_role(language, byte) and not @uses_byte(byte) }

  not (byte is '\r' | '\n'
    or @uses_byte(byte)
    or Role.all.any(role => has_role(language, byte, role)))
}

pub fn Quoting.uses_byte(self, byte: u8) -> Bool {
  claim result == (@uses_of(byte) > 0)

  [@quotes[0], @quotes[1], @escape, @comment].any(trigger => trigger.matches(byte))
}

// The bytes that matter are events, which drive a machine with four states.
type Event = comment | first_quote | second_quote | line_end
type State = outside | in_first_quotes | in_second_quotes | in_comment

table state_after(state: State, event: Event) -> State {
  :outside          | :comment      => :in_comment
  :outside          | :first_quote  => :in_first_quotes
  :outside          | :second_quote => :in_second_quotes
  :in_comment       | :line_end     => :outside
  :in_first_quotes  | :first_quote  => :outside
  :in_second_quotes | :second_quote => :outside
  _                 | _             => state
}

const events_per_step = 6
const event_bits: u64 = 0b0011_1111
const state_bits: u64 = 0b1100_0000

// An index is six events' high bits, the state, and their low bits. An entry is the state after
// them, in the same place, and a bit for each event that opened or closed something.
const steps = all_steps()

fn all_steps() -> [u8; 1 << 14] {
  var table = [u8(0); 1 << 14]
  for index, edit entry in table {
    var state = State.all[(index >> events_per_step) & 3]
    for k in 0..events_per_step {
      next = state_after(state, Event.all[((index >> k) & 1) + 2 * ((index >> (8 + k)) & 1)])
      if next != state { entry |= u8(1) << k }
      state = next
    }

    entry |= u8(Int(state) << events_per_step)
  }

  table
}

// What one window passes to the next. `state` is as in an entry of `steps`, and the others are 0
// or 1. `in_quotes` means nothing unless something is open.
pub data QuotingCarry {
  state: u64 = 0,
  is_open: u64 = 0,
  in_quotes: [u64; 2] = [0; 2],
  is_escaped: u64 = 0,
}

// With one style of string and no comments, every quote opens or closes a string.
inline fn Quoting.needs_machine(self) -> Bool {
  claim result == (@quotes[1].is_used() or @comment.is_used())

  (@quotes[1].lanes | @comment.lanes) != 0
}

pub spec fn Quoting.is_escaped(self, scan: Scan, at: Int) -> Bool {
  decreases max(at - scan.from, 0)

  at > scan.from and @escape.matches(scan.byte(at - 1)) and not @is_escaped(scan, at - 1)
}

spec fn Quoting.is_quote(self, place: Int, scan: Scan, at: Int) -> Bool {
  require 0 <= place < 2

  @quotes[place].matches(scan.byte(at)) and not (@escapable[place] != 0 and @is_escaped(scan, at))
}

spec fn Quoting.is_line_end(self, scan: Scan, at: Int) -> Bool {
  if @needs_machine() { is_line_break(scan.source, at) } else { scan.byte(at) == '\n' }
}

spec fn Quoting.event_at(self, scan: Scan, at: Int) -> Event? {
  if @is_quote(0, scan, at) { return :first_quote }
  if @is_quote(1, scan, at) { return :second_quote }
  if @comment.matches(scan.byte(at)) { return :comment }
  if @is_line_end(scan, at) { :line_end } else { none }
}

spec fn next_state(state: State, event: Event?) -> State {
  if event is some(found) { state_after(state, found) } else { state }
}

// The state just before the byte at `at`.
spec fn Quoting.state_at(self, scan: Scan, at: Int) -> State {
  decreases max(at - scan.from, 0)
  claim result != :in_comment or @comment.is_used()
  claim result != :in_second_quotes or @quotes[1].is_used()

  if at <= scan.from {
    :outside
  } else {
    next_state(@state_at(scan, at - 1), @event_at(scan, at - 1))
  }
}

pub spec fn Quoting.is_body(self, scan: Scan, at: Int) -> Bool {
  is_body(@state_at(scan, at), @event_at(scan, at))
}

spec fn is_body(state: State, event: Event?) -> Bool {
  state != :outside and not (state == :in_comment and event == Event.line_end)
}

pub spec fn Quoting.is_broken(self, scan: Scan, at: Int) -> Bool {
  @is_body(scan, at) and @event_at(scan, at) == Event.line_end
}

pub spec fn Quoting.is_carry(self, carry: QuotingCarry, scan: Scan, at: Int) -> Bool {
  carry.is_escaped == Int(@is_escaped(scan, at))
    and carry.is_open == Int(@state_at(scan, at) != :outside)
    and (not @needs_machine() or carry.is_in(@state_at(scan, at)))
}

spec fn QuotingCarry.is_in(self, state: State) -> Bool {
  @is_open == Int(state != :outside)
    and @in_quotes[0] <= 1
    and @in_quotes[1] <= 1
    and if state != :outside {
      @in_quotes[0] == Int(state == :in_first_quotes)
        and @in_quotes[1] == Int(state == :in_second_quotes)
    }
}

// `bodies` has each byte of a string or a comment but its first. `broken` has the line breaks in
// strings, after which nothing can be trusted.
pub data Enclosed { bodies: u64, broken: u64 }

pub inline fn Quoting.find(
  self,
  bytes: Row,
  seconds: Row,
  edit carry: QuotingCarry,
  place: ProofOnly<Place>,
) -> Enclosed {
  proved require @is_for(place.scan.language) and place.scan.from <= place.at
  proved require place.has_row(0, bytes)
    and place.has_row(1, seconds)
    and @is_carry(carry, place.scan, place.at)
  claim every k in 0..min(masks.first_set_bit(result.broken) + 1, row_size) {
    has_bit(result.bodies, k) == @is_body(place.scan, place.at + k)
  }

  claim every k in 0..masks.first_set_bit(result.broken) {
    not @is_broken(place.scan, place.at + k)
  }

  claim result.broken != 0 or @is_carry(carry, place.scan, place.at + row_size)

  events = @events(bytes, seconds, edit carry.is_escaped, place)
  spec states = range_list(0, row_size + 1).map(k => @state_at(place.scan, place.at + k))
  if @needs_machine() {
    events.enclose(edit carry, proof_only(states))
  } else {
    events.enclose_by_first_quotes(edit carry.is_open, proof_only(states))
  }
}

data Events { first_quotes: u64, second_quotes: u64 = 0, comments: u64 = 0, line_ends: u64 }

spec fn Events.has_only(self, k: Int, event: Event?) -> Bool {
  has_bit(@first_quotes, k) == (event == Event.first_quote)
    and has_bit(@second_quotes, k) == (event == Event.second_quote)
    and has_bit(@comments, k) == (event == Event.comment)
    and has_bit(@line_ends, k) == (event == Event.line_end)
}

spec fn Events.at(self, k: Int) -> Event? {
  if has_bit(@first_quotes, k) { return :first_quote }
  if has_bit(@second_quotes, k) { return :second_quote }
  if has_bit(@comments, k) { return :comment }
  if has_bit(@line_ends, k) { :line_end } else { none }
}

// `states` has the state before each lane, and the one after the last.
spec fn Events.lead_through(self, states: [State]) -> Bool {
  states.size == row_size + 1 and every k in 0..row_size {
    @has_only(k, @at(k)) and states[k + 1] == next_state(states[k], @at(k))
  }
}

spec fn Enclosed.is_right(self, events: Events, states: [State]) -> Bool {
  states.size > row_size and every k in 0..min(masks.first_set_bit(@broken) + 1, row_size) {
    has_bit(@bodies, k) == is_body(states[k], events.at(k))
      and (has_bit(@broken, k) or not (has_bit(@bodies, k) and has_bit(events.line_ends, k)))
  }
}

inline fn Quoting.events(
  self,
  bytes: Row,
  seconds: Row,
  edit is_escaped: u64,
  place: ProofOnly<Place>,
) -> Events {
  proved require @is_for(place.scan.language) and place.scan.from <= place.at
  proved require place.has_row(0, bytes) and place.has_row(1, seconds)
  proved require is_escaped == Int(@is_escaped(place.scan, place.at))
  claim is_escaped == Int(@is_escaped(place.scan, place.at + row_size))
  claim every k in 0..row_size { result.has_only(k, @event_at(place.scan, place.at + k)) } by {
    events_differ(self, place.scan, place.at + k)
  }

  escaped = escaped_lanes(@escape.find(bytes), edit is_escaped)
  prove every k in 0..row_size { has_bit(escaped, k) == @is_escaped(place.scan, place.at + k) }

  var events = Events {
    first_quotes: @quotes[0].find(bytes) & ~(escaped & @escapable[0]),
    line_ends: lanes_equal(bytes, '\n'),
  }

  if @needs_machine() {
    events.second_quotes = @quotes[1].find(bytes) & ~(escaped & @escapable[1])
    events.comments = @comment.find(bytes)
    events.line_ends |= lanes_equal(bytes, '\r') & lanes_equal(seconds, '\n')
  }

  prove every k in 0..row_size {
    has_bit(events.first_quotes, k) == @is_quote(0, place.scan, place.at + k)
  }

  prove every k in 0..row_size {
    has_bit(events.comments, k) == @comment.matches(place.scan.byte(place.at + k))
  }

  events
}

proof fn events_differ(quoting: Quoting, scan: Scan, at: Int) {
  spec event = quoting.event_at(scan, at)

  require quoting.is_for(scan.language)

  claim quoting.is_quote(0, scan, at) == (event == Event.first_quote)
  claim quoting.is_quote(1, scan, at) == (event == Event.second_quote)
  claim quoting.comment.matches(scan.byte(at)) == (event == Event.comment)
  claim quoting.is_line_end(scan, at) == (event == Event.line_end)
  claim quoting.uses_of(scan.byte(at)) <= Int(scan.byte(at) is not '\r' | '\n')
}

inline fn Events.enclose_by_first_quotes(
  self,
  edit is_open: u64,
  states: ProofOnly<List<State>>,
) -> Enclosed {
  proved require @lead_through(states) and is_open == Int(states[0] != :outside)
  proved require every state in states { state is :outside | :in_first_quotes }
  claim result.is_right(self, states) and is_open == Int(states[row_size] != :outside)

  bodies = lanes_inside(@first_quotes, edit is_open)
  prove every k in 0..row_size { has_bit(bodies, k) == (states[k] != :outside) }
  Enclosed { bodies, broken: bodies & @line_ends }
}

// Nothing is proved of `run_machine`, since the prover can't follow its packing of bits. So its
// answer is checked, and a lane where it was wrong would count as broken.
inline fn Events.enclose(
  self,
  edit carry: QuotingCarry,
  states: ProofOnly<List<State>>,
) -> Enclosed {
  proved require @lead_through(states) and carry.is_in(states[0])
  claim result.is_right(self, states) and (result.broken != 0 or carry.is_in(states[row_size]))
  claim carry.is_escaped == old carry.is_escaped

  edges =
    run_machine(@first_quotes | @line_ends, @second_quotes | @line_ends, @comments, edit carry)
  inside = lanes_inside(edges, edit carry.is_open)
  in_first = runs_after(@first_quotes & ~inside, inside, edit carry.in_quotes[0])
  in_second = runs_after(@second_quotes & ~inside, inside, edit carry.in_quotes[1])
  comment_ends = @line_ends & inside & ~(in_first | in_second)
  openers = (@first_quotes | @second_quotes | @comments) & ~inside
  closers = (@first_quotes & in_first) | (@second_quotes & in_second) | comment_ends
  bodies = inside & ~comment_ends
  broken = (bodies & @line_ends) | (edges ^ (openers | closers))

  spec sound = masks.first_set_bit(broken)

  prove every k in 0..sound {
    if shows(inside, in_first, in_second, k, states[k]) {
      has_bit(edges, k) == (states[k] != states[k + 1])
    }
  }

  prove every k in 0..min(sound, row_size - 1) {
    if shows(inside, in_first, in_second, k, states[k]) {
      shows(inside, in_first, in_second, k + 1, states[k + 1])
    }
  }

  prove every k in 0..min(sound + 1, row_size) { shows(inside, in_first, in_second, k, states[k]) }
  Enclosed { bodies, broken }
}

spec fn shows(inside: u64, in_first: u64, in_second: u64, k: Int, state: State) -> Bool {
  has_bit(inside, k) == (state != :outside)
    and has_bit(in_first, k) == (state == :in_first_quotes)
    and has_bit(in_second, k) == (state == :in_second_quotes)
}

// Returns the lanes that come after an odd number of edges.
inline fn lanes_inside(edges: u64, edit is_open: u64) -> u64 {
  proved require is_open <= 1
  claim every k in 0..row_size {
    has_bit(result, k)
      == if k == 0 { old is_open == 1 } else { has_bit(result, k - 1) != has_bit(edges, k - 1) }
  }

  claim is_open == Int(has_bit(result, 63) != has_bit(edges, 63))

  open = odd_so_far(edges ^ is_open)
  is_open = open >> 63
  open ^ edges
}

// Returns the events that open or close something. `low` and `high` are the bits of their numbers.
inline fn run_machine(low: u64, high: u64, comments: u64, edit carry: QuotingCarry) -> u64 {
  events = low | high | comments
  lows = simd.extract_bits(low, events)
  highs = simd.extract_bits(high, events)

  // The last window's events were padded with comment openers, which change no state but outside.
  var state = carry.state & (0 -% carry.is_open)

  // Two steps are nearly always enough, and always taking them saves a branch that's hard to
  // predict.
  var edges = step(lows, highs, 0, edit state)
  edges |= step(lows, highs, events_per_step, edit state)
  var done = 2 * events_per_step
  while done < events.count_ones() {
    edges |= step(lows, highs, done, edit state)
    done += events_per_step
  }

  carry.state = state
  simd.deposit_bits(edges, events)
}

inline fn step(lows: u64, highs: u64, done: Int, edit state: u64) -> u64 {
  require 0 <= done < 64

  events = (((highs >> done) & event_bits) << 8) | ((lows >> done) & event_bits)
  state = steps[Int(events | (state & state_bits))]
  (state & event_bits) <<% done
}

// Returns the bytes that follow an odd number of escapes. Subtracting from a pattern of alternate
// bits tells the runs of odd length from the others, as in simdjson.
inline fn escaped_lanes(escapes: u64, edit is_escaped: u64) -> u64 {
  proved require is_escaped <= 1
  claim every k in 0..row_size {
    has_bit(result, k)
      == if k == 0 {
        old is_escaped == 1
      } else {
        has_bit(escapes, k - 1) and not has_bit(result, k - 1)
      }
  }

  claim is_escaped == Int(has_bit(escapes, 63) and not has_bit(result, 63))

  odd_lanes: u64 = 0xaaaa_aaaa_aaaa_aaaa
  live = escapes & ~is_escaped
  pattern = (((live <<% 1) | odd_lanes) -% live) ^ odd_lanes
  escaped = pattern ^ (escapes | is_escaped)
  is_escaped = (pattern & escapes) >> 63
  escaped
}

// Bit k of the result is set if an odd number of bits 0 to k are.
inline fn odd_so_far(bits: u64) -> u64 {
  claim result ^ (result <<% 1) == bits

  simd.clmul_ll([bits, 0], [u64.max_value(), 0])[0]
}
