// A template is a style of string that has holes or literals. This finds where its text stops.

import ./class { Class, ClassTable }
import ./language { Language, StringStyle }

pub type Template {
  pub readonly style: StringStyle,
  marks: List<Text>,
  // The bytes that may begin a mark, an escape or the closer. Vectors pass over all the others.
  stops: ClassTable,
}

fn Template.new(style: StringStyle) -> Template {
  marks = style.marks()
  var stops = marks.map(mark => mark[0])
  stops.push(style.close[0])
  if style.escape is :prefix(byte) { stops.push(byte) }
  Template { style, marks, stops: ClassTable(Class.of(stops)) }
}

// A piece of text ends with the opener of this hole, or if there's none, with the string's closer.
pub data Stop { hole: Size?, end: Size }

// Reads text on from `from`, whatever line breaks it has. Returns none if the source ends first.
pub inline fn Template.find_stop(self, source: [u8], from: Size) -> Stop? {
  require from <= source.size

  close = @style.close.bytes
  var at = from
  loop {
    decreases source.size - at

    at = @stops.find(source, at)
    if at == source.size { return none }

    if @longest_mark(source[at..]) is some(number) {
      at += @marks[number].size
      if number < @style.holes.size { return Stop { hole: number, end: at } }
    } else if @style.escape == :prefix(source[at]) {
      if at + 1 == source.size { return none }
      at += 2
    } else if source[at..].starts_with(close) {
      at += close.size
      is_doubled = @style.escape is :doubled_close and source[at..].starts_with(close)
      if not is_doubled { return Stop { hole: none, end: at } }
      at += close.size
    } else {
      at += 1
    }
  }
}

// Returns the number of the longest mark that `text` begins with.
inline fn Template.longest_mark(self, text: [u8]) -> Size? {
  require text.size > 0

  var best: Size? = none, best_size = 0
  for number, mark in @marks {
    if mark.size > best_size and mark[0] == text[0] and text.starts_with(mark.bytes) {
      (best, best_size) = (number, mark.size)
    }
  }

  best
}

// All of a language's templates. `by_style` has none for its other styles.
pub type Templates {
  pub readonly by_style: List<Template?>,
  pub readonly is_empty: Bool,
  mark_starts: ClassTable,
}

pub fn Templates.new(language: Language) -> Templates {
  starts = language.strings.flat_map(style => style.marks().map(mark => mark[0]))
  Templates {
    by_style: language.strings.map(style => {
      if style.holes.is_empty() and style.literals.is_empty() { none } else { Template(style) }
    }),
    is_empty: starts.is_empty(),
    mark_starts: ClassTable(Class.of(starts)),
  }
}

// Returns the first place from `from` up to `limit` where a mark may begin, or else `limit`.
pub inline fn Templates.find_mark(self, source: [u8], from: Size, limit: Size) -> Size {
  require from <= limit <= source.size

  if @is_empty { limit } else { @mark_starts.find(source[..limit], from) }
}
