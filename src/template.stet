// A template is a style of string that has holes or literals. This finds where its text stops.

import ./class { Class, ClassTable }
import ./language { Language, StringStyle }
import ./rules { is_spelled_at }
import ./string_rules { TextEnd, begins_mark, longest_mark, text_end }

pub type Template {
  pub readonly style: StringStyle,
  marks: List<Text>,
  // The bytes that may begin a mark, an escape or the closer. Vectors pass over all the others.
  stops: ClassTable,
}
  claim @style.close.size > 0 and @marks.size == @style.mark_count()
  claim every number, mark in @marks { mark.size > 0 and mark.bytes == @style.mark(number) }
  claim every mark in @marks { @stops.has(mark[0]) }
  claim @stops.has(@style.close[0]) and if @style.escape is :prefix(byte) { @stops.has(byte) }

fn Template.new(style: StringStyle) -> Template {
  proved require style.close.size > 0 and style.has_valid_marks()
  claim identical(result.style, style)

  marks = style.marks()
  var stops = marks.map(mark => mark[0])
  stops.push(style.close[0])
  if style.escape is :prefix(byte) { stops.push(byte) }
  Template { style, marks, stops: ClassTable(Class.of(stops)) }
}

// A piece of text ends with the opener of this hole, or if there's none, with the string's closer.
pub data Stop { hole: Size?, end: Size }

pub spec fn Stop.is_same(self, other: TextEnd, style: StringStyle) -> Bool {
  @end == other.end and match @hole {
    some(number) => number < style.holes.size and identical(other.hole, some(style.holes[number]))
    none => other.hole is none
  }
}

// Reads text on from `from`, whatever line breaks it has. Returns none if the source ends first.
pub inline fn Template.find_stop(self, source: [u8], from: Size) -> Stop? {
  spec expected = text_end(@style, source, from)

  require from <= source.size

  claim never panics
  claim terminates
  claim match result {
    some(stop) => stop.end <= source.size and stop.is_same(expected, @style)
    none => expected.end > source.size
  }

  close = @style.close.bytes
  var at = from
  loop {
    invariant at <= source.size and identical(text_end(@style, source, at), expected)
    decreases source.size - at

    spec before = at
    at = @stops.find(source, at)
    proof passes_over_others(self, source, before, at)
    if at == source.size { return none }

    if @mark_at(source, at) is some(number) {
      at += @marks[number].size
      if number < @style.holes.size { return Stop { hole: number, end: at } }
    } else if @style.escape == :prefix(source[at]) {
      if at + 1 == source.size { return none }
      at += 2
    } else if source[at..].starts_with(close) {
      at += close.size
      is_doubled = @style.escape is :doubled_close and source[at..].starts_with(close)
      if not is_doubled { return Stop { hole: none, end: at } }
      at += close.size
    } else {
      at += 1
    }
  }
}

proof fn passes_over_others(template: Template, source: [u8], from: Int, to: Int) {
  require 0 <= from <= to <= source.size,
    every at in from..to { not template.stops.has(source[at]) }
  claim identical(text_end(template.style, source, from), text_end(template.style, source, to))

  if from < to { passes_over_others(template, source, from, to - 1) }
}

// Returns the number of the longest mark that's spelled at `at`.
inline fn Template.mark_at(self, source: [u8], at: Size) -> Size? {
  require at < source.size
  claim result == longest_mark(@style, source, at, @style.mark_count())

  var best: Size? = none, best_size = 0
  for number, mark in @marks {
    invariant best == longest_mark(@style, source, at, number)
    invariant best_size == if best is some(found) { @style.mark(found).size } else { 0 }

    if mark.size > best_size and mark[0] == source[at] and source[at..].starts_with(mark.bytes) {
      (best, best_size) = (number, mark.size)
    }
  }

  best
}

// All of a language's templates. `by_style` has none for its other styles.
pub type Templates {
  pub readonly by_style: List<Template?>,
  pub readonly is_empty: Bool,
  mark_starts: ClassTable,
}

pub spec fn Templates.is_for(self, language: Language) -> Bool {
  @by_style.size == language.strings.size
    and (every index, style in language.strings {
      match @by_style[index] {
        some(template) =>
          not @is_empty and style.mark_count() > 0 and identical(template.style, style)
        none => style.mark_count() == 0
      }
    })
    and every byte: u8 {
      if begins_mark(language, byte) { @may_begin_mark(byte) }
    }
}

pub spec fn Templates.may_begin_mark(self, byte: u8) -> Bool {
  not @is_empty and @mark_starts.has(byte)
}

pub fn Templates.new(language: Language) -> Templates {
  proved require language.is_valid()
  claim result.is_for(language)

  var by_style = List<Template?>(), starts = List<u8>()
  for done, style in language.strings {
    invariant by_style.size == done
    invariant every index in 0..done {
      every number in 0..language.strings[index].mark_count() {
        starts.has(language.strings[index].mark(number)[0])
      }
    }

    marks = style.marks()
    by_style.push(if marks.is_empty() { none } else { Template(style) })
    starts.append(marks.map(mark => mark[0]))
  }

  Templates { by_style, is_empty: starts.is_empty(), mark_starts: ClassTable(Class.of(starts)) }
}

// Returns the first place from `from` up to `limit` where a mark may begin, or else `limit`.
pub inline fn Templates.find_mark(self, source: [u8], from: Size, limit: Size) -> Size {
  require from <= limit <= source.size
  claim from <= result <= limit and every at in from..result { not @may_begin_mark(source[at]) }

  if @is_empty { limit } else { @mark_starts.find(source[..limit], from) }
}
