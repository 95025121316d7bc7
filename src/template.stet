// A template is a style of string that has holes or literals. This finds where its text stops.
// A sigil is a hole's opener or a literal.

import ./class { Class, ClassTable }
import ./language { Language, StringStyle }
import ./rules { is_spelled_at }
import ./string_rules { TextEnd, begins_sigil, longest_sigil, text_end }

pub type Template {
  pub readonly style: StringStyle,
  sigils: List<Text>,
  // The bytes that may begin a sigil, an escape or the closer. Vectors pass over all the others.
  stops: ClassTable,
}
  claim @style.close.size > 0 and @sigils.size == @style.sigil_count()
  claim every number, sigil in @sigils { sigil.size > 0 and sigil.bytes == @style.sigil(number) }
  claim every sigil in @sigils { @stops.has(sigil[0]) }
  claim @stops.has(@style.close[0]) and if @style.escape is :prefix(byte) { @stops.has(byte) }

fn Template.new(style: StringStyle) -> Template {
  proved require style.close.size > 0 and style.has_valid_sigils()
  claim identical(result.style, style)

  sigils = style.sigils()
  var stops = sigils.map(sigil => sigil[0])
  stops.push(style.close[0])
  if style.escape is :prefix(byte) { stops.push(byte) }
  Template { style, sigils, stops: ClassTable(Class.of(stops)) }
}

// A piece of text ends with the opener of this hole, or if there's none, with the string's closer.
pub data Stop { hole: Size?, end: Size }

pub spec fn Stop.is_same(self, other: TextEnd, style: StringStyle) -> Bool {
  @end == other.end and match @hole {
    some(number) => number < style.holes.size and identical(other.hole, some(style.holes[number]))
    none => other.hole is none
  }
}

// Reads text on from `from`, whatever line breaks it has. Returns none if the source ends first.
pub inline fn Template.find_stop(self, source: [u8], from: Size) -> Stop? {
  spec expected = text_end(@style, source, from)

  require from <= source.size

  claim never panics
  claim terminates
  claim match result {
    some(stop) => stop.end <= source.size and stop.is_same(expected, @style)
    none => expected.end > source.size
  }

  close = @style.close.bytes
  var at = from
  loop {
    invariant at <= source.size and identical(text_end(@style, source, at), expected)
    decreases source.size - at

    spec before = at
    at = @stops.find(source, at)
    proof passes_over_others(self, source, before, at)
    if at == source.size { return none }

    if @sigil_at(source, at) is some(number) {
      at += @sigils[number].size
      if number < @style.holes.size { return Stop { hole: number, end: at } }
    } else if @style.escape == :prefix(source[at]) {
      if at + 1 == source.size { return none }
      at += 2
    } else if source[at..].starts_with(close) {
      at += close.size
      is_doubled = @style.escape is :doubled_close and source[at..].starts_with(close)
      if not is_doubled { return Stop { hole: none, end: at } }
      at += close.size
    } else {
      at += 1
    }
  }
}

proof fn passes_over_others(template: Template, source: [u8], from: Int, to: Int) {
  require 0 <= from <= to <= source.size,
    every at in from..to { not template.stops.has(source[at]) }
  claim identical(text_end(template.style, source, from), text_end(template.style, source, to))

  if from < to { passes_over_others(template, source, from, to - 1) }
}

// Returns the number of the longest sigil that's spelled at `at`.
inline fn Template.sigil_at(self, source: [u8], at: Size) -> Size? {
  require at < source.size
  claim result == longest_sigil(@style, source, at, @style.sigil_count())

  var best: Size? = none, best_size = 0
  for number, sigil in @sigils {
    invariant best == longest_sigil(@style, source, at, number)
    invariant best_size == if best is some(found) { @style.sigil(found).size } else { 0 }

    if sigil.size > best_size and sigil[0] == source[at] and source[at..].starts_with(sigil.bytes) {
      (best, best_size) = (number, sigil.size)
    }
  }

  best
}

// All of a language's templates. `by_style` has none for its other styles.
pub type Templates {
  pub readonly by_style: List<Template?>,
  pub readonly is_empty: Bool,
  sigil_starts: ClassTable,
}

pub spec fn Templates.is_for(self, language: Language) -> Bool {
  @by_style.size == language.strings.size
    and (every index, style in language.strings {
      match @by_style[index] {
        some(template) =>
          not @is_empty and style.sigil_count() > 0 and identical(template.style, style)
        none => style.sigil_count() == 0
      }
    })
    and every byte: u8 {
      if begins_sigil(language, byte) { @may_begin_sigil(byte) }
    }
}

pub spec fn Templates.may_begin_sigil(self, byte: u8) -> Bool {
  not @is_empty and @sigil_starts.has(byte)
}

pub fn Templates.new(language: Language) -> Templates {
  proved require language.is_valid()
  claim result.is_for(language)

  var by_style = List<Template?>(), starts = List<u8>()
  for done, style in language.strings {
    invariant by_style.size == done
    invariant every index in 0..done {
      every number in 0..language.strings[index].sigil_count() {
        starts.has(language.strings[index].sigil(number)[0])
      }
    }

    sigils = style.sigils()
    by_style.push(if sigils.is_empty() { none } else { Template(style) })
    starts.append(sigils.map(sigil => sigil[0]))
  }

  Templates { by_style, is_empty: starts.is_empty(), sigil_starts: ClassTable(Class.of(starts)) }
}

// Returns the first place from `from` up to `limit` where a sigil may begin, or else `limit`.
pub inline fn Templates.find_sigil(self, source: [u8], from: Size, limit: Size) -> Size {
  require from <= limit <= source.size
  claim from <= result <= limit and every at in from..result { not @may_begin_sigil(source[at]) }

  if @is_empty { limit } else { @sigil_starts.find(source[..limit], from) }
}
