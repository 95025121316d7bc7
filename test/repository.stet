// Makes up the files of a large repository of configuration, in three languages and one with holes.

import random { Rng }
import tokenizer { Class, Hole, Language, StringStyle }

// Templates are settings in which one string in five has a hole.
pub type Format = json | settings | script | templates

fn words_of(text: Str) -> List<Text> { text.words().map(word => copy word) }

const script_keywords = words_of("""
  False None True and as assert async await break class continue def del elif else except finally
  for from global if import in is lambda nonlocal not or pass raise return try while with yield
  """)

const infixes = words_of(
  "+ - * / % @ & | ^ < > ** // << >> <= >= == != := += -= *= /= %= &= |= ^= **= //= <<= >>="
)

pub fn Format.language(self) -> Language {
  match self {
    :json => Language {
      number_start: Class.digits().plus(Class.of("-")),
      keywords: ["true", "false", "null"],
      operators: words_of(`{ } [ ] : ,`),
      strings: [StringStyle { open: `"`, close: `"` }],
    }
    :settings => settings_language()
    :script => Language {
      keywords: script_keywords,
      operators: infixes + words_of(`( ) [ ] { } , : . ; = ~ -> ...`),
      strings: quotes(single_escape: :prefix('\\')),
      comments: [:line("#")],
    }
    :templates => Language {
      ..settings_language(),
      strings: quotes(single_escape: :nothing).map(with_holes),
    }
  }
}

fn settings_language() -> Language {
  Language {
    spaces: Class.of(" \t"),
    name_rest: Class.letters().plus(Class.digits()).plus(Class.of("_-")),
    number_start: Class.digits().plus(Class.of("+-")),
    number_joiners: Class.of(".-:"),
    keywords: ["true", "false"],
    operators: words_of(`= . , [ ] [[ ]] { }`) + ["\n", "\r\n"],
    strings: quotes(single_escape: :nothing),
    comments: [:line("#")],
  }
}

fn with_holes(style: StringStyle) -> StringStyle {
  StringStyle {
    ..style,
    holes: [Hole { open: `${`, close: `}`, brackets: [`{`] }],
    literals: [`$${`],
  }
}

fn quotes(single_escape: tokenizer.Escape) -> List<StringStyle> {
  [
    StringStyle { open: `"`, close: `"` },
    StringStyle { open: "'", close: "'", escape: single_escape },
    StringStyle { open: `"""`, close: `"""`, is_multiline: true },
    StringStyle { open: "'''", close: "'''", escape: single_escape, is_multiline: true },
  ]
}

pub type Author { rng: Rng, names: List<Text>, out: List<u8> = [], line_break: Text = "\n" }

pub fn Author.new(seed: Int) -> Author {
  var rng = random.new(seed)
  syllables = words_of("a al con de el ex for i im in lo ma na or pa port re ser ta ti un ver wi")
  names = List.filled_by(5000, _ => {
    List.filled_by(1 + rng.below(4), _ => copy syllables[rng.below(syllables.size)]).join("")
  })

  Author { rng, names }
}

// Returns at least `size` bytes. One file in ten has CR LF, and one in a hundred has a mistake.
pub fn Author.file(edit self, format: Format, size: Size) -> List<u8> {
  @line_break = if @one_in(10) { "\r\n" } else { "\n" }
  var mistake_at = if @one_in(100) { @rng.below(size) } else { Int.max_value() }
  var file = List<u8>()
  while file.size < size {
    @out.clear()
    match format {
      :json => @add_member(1)
      :settings | :templates => @add_setting(format)
      :script => @add_statement(0)
    }

    if file.size + @out.size > mistake_at {
      @add(if @one_in(2) { "?$" } else { "\"oops" })
      @end_line()
      mistake_at = Int.max_value()
    }

    file.reserve_exact(max(size + size / 1000 - file.size, @out.size))
    file.extend(@out)
  }

  file
}

// allow(may-not-terminate): It stops at a fixed depth.
fn Author.add_member(edit self, depth: Size) {
  @add("{"  ".repeat(depth)}\"{@name("_")}\": ")
  if depth < 7 and @one_in(depth + 2) {
    @add(`{`)
    @end_line()
    for _ in 0..=@rng.below(6) { @add_member(depth + 1) }
    @add("  ".repeat(depth) + "}")
  } else {
    @add(@value(:json))
  }

  @add(",")
  @end_line()
}

fn Author.add_setting(edit self, format: Format) {
  @add(match @rng.below(60) {
    0..=3 => "{@line_break}[{@name("-")}.{@name("-")}]"
    4 => "{@line_break}[[{@name("-")}]]"
    5..=11 => "# {@phrase(12)}"
    12 => "{@name("-")} = {@long_string(format, 5)}"
    13..=16 => "{@name("-")} = {@value(format)}  # {@phrase(5)}"
    else => "{@name("-")} = {@value(format)}"
  })

  @end_line()
}

// allow(may-not-terminate): It stops at a fixed depth.
fn Author.add_statement(edit self, depth: Size) {
  @add("    ".repeat(depth))
  has_block = depth < 8 and @one_in(3)
  @add(if has_block { @block_header() } else { @simple_statement() })
  @end_line()
  if has_block {
    for _ in 0..=@rng.below(4) { @add_statement(depth + 1) }
  }
}

fn Author.block_header(edit self) -> Text {
  match @rng.below(5) {
    0 => "def {@name("_")}({@name("_")}, {@name("_")}=None) -> {@name("_")}:"
    1 => "for {@name("_")} in {@expression()}:"
    2 => "else:"
    else => "if {@expression()}:"
  }
}

fn Author.simple_statement(edit self) -> Text {
  match @rng.below(40) {
    0 => @long_string(:script, 16)
    1..=5 => "# {@phrase(12)}"
    6..=13 => "{script_keywords[@rng.below(script_keywords.size)]} {@expression()}"
    else => "{@name("_")} = {@expression()}"
  }
}

// allow(may-not-terminate): The chance of going deeper is small enough for it to die out.
fn Author.expression(edit self) -> Text {
  match @rng.below(12) {
    0 | 1 => "{@name("_")} {infixes[@rng.below(infixes.size)]} {@expression()}"
    2 => "{@name("_")} and not {@expression()}"
    3 => "{@name("_")}.{@name("_")}({@expression()})"
    4 => "{@name("_")}({@expression()}, {@name("_")}={@expression()})"
    5..=7 => @name("_")
    else => @value(:script)
  }
}

// allow(may-not-terminate): The chance of going deeper is small enough for it to die out.
fn Author.value(edit self, format: Format) -> Text {
  match @rng.below(20) {
    0..=2 => "{@rng.below(10_000)}"
    3 => "-{@rng.below(1000)}"
    4 | 5 => "{@rng.below(200) - 50}.{@rng.below(1000)}{if @one_in(10) { "e-3" } else { "" }}"
    6 => if format is :script { "True" } else { "true" }
    7 => if format is :script { "False" } else { "false" }
    8 | 9 => "[{List.filled_by(@rng.below(5), _ => @value(format)).join(", ")}]"
    10 => "\"{@phrase(2)}{@hole(format)} \\\"{@phrase(1)}\\\"\\n\""
    11..=13 if format is not :json => "'{@hole(format)}{@name("/")}'"
    else => if @one_in(40) { `""` } else { "\"{@phrase(4)}{@hole(format)}\"" }
  }
}

fn Author.long_string(edit self, format: Format, max_lines: Int) -> Text {
  quote = if @one_in(5) { "'''" } else { `"""` }
  lines = List.filled_by(1 + @rng.below(max_lines), _ => @phrase(12) + @line_break)
  "{quote}{@line_break}{lines.join("")}{@hole(format)}{quote}"
}

// Returns nothing four times in five, and always for a format without holes.
fn Author.hole(edit self, format: Format) -> Text {
  if format is not :templates or not @one_in(5) { return "" }
  code = match @rng.below(10) {
    0..=3 => @name("_")
    4..=7 => "{@name("_")}.{@name("_")}"
    8 => "{@name("_")}[\"{@word()}\"]"
    else => "\{{@name("_")} = {@rng.below(100)}}"
  }

  "$\{{code}}"
}

fn Author.phrase(edit self, max_words: Int) -> Text {
  List
    .filled_by(1 + @rng.below(max_words), _ => {
      if @one_in(25) { copy ["café", "日本語", "→", "it's", "#12"][@rng.below(5)] } else { @word() }
    })
    .join(" ")
}

fn Author.name(edit self, joiner: Str) -> Text {
  if @one_in(3) { "{@word()}{joiner}{@word()}" } else { @word() }
}

fn Author.word(edit self) -> Text { @names[@rng.below(@names.size)] }
fn Author.one_in(edit self, count: Int) -> Bool { @rng.below(count) == 0 }
fn Author.add(edit self, text: Str) { @out.extend(text) }
fn Author.end_line(edit self) { @out.extend(@line_break) }
