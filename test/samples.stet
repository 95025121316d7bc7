// Makes up large sources in one language, and knows which tokens it put in them.

import random { Rng }
import tokenizer { Kind, Language, StringStyle }

const keywords: List<Text> =
  "let if else for in import return true false null function".words().map(word => copy word)

const operators: List<Text> =
  `= : , . ( ) [ ] { } + - * / < > == != <= >= && || += -> ...`.words().map(word => copy word)

const words: List<Text> = "name port host timeout max_size enabled path version level retries image replicas id x user format index tags".words()
  .map(word => copy word)

pub fn language() -> Language {
  Language {
    keywords,
    operators,
    strings: [StringStyle { open: `"`, close: `"` }],
    comments: [:line("#"), :line("//"), :block("/*", "*/")],
  }
}

pub type Style = config | expressions | json

pub type Sample { pub readonly source: List<u8>, pub readonly tokens: List<(Kind, Size)>, rng: Rng }

// Returns at least `size` bytes, with each token's kind and end.
pub fn Sample.new(style: Style, size: Size) -> Sample {
  var sample = Sample { source: [], tokens: [], rng: random.new(1) }
  while sample.source.size < size {
    match style {
      :config => sample.add_setting()
      :expressions => sample.add_statement()
      :json => sample.add_member()
    }
  }

  sample
}

fn Sample.add_setting(edit self) {
  if @rng.below(6) == 0 {
    @add(:comment(0), "# {@phrase(12)}")
  } else {
    @add_name()
    @add_spaced("=")
    @add_value()
  }

  @add_line_break()
}

fn Sample.add_statement(edit self) {
  @add_keyword(["let", "if", "return"][@rng.below(3)])
  @add(:space, " ")
  for _ in 0..=@rng.below(4) {
    @add_name()
    match @rng.below(4) {
      0 => @add_operator(".")
      1 => @add_spaced(operators[10 + @rng.below(14)])
      else => {
        @add_operator("(")
        if @rng.below(2) == 0 { @add_value() } else { @add_name() }
        @add_operator(")")
      }
    }
  }

  @add_name()
  @add_line_break()
}

fn Sample.add_member(edit self) {
  @add(:string(0), "\"{@word()}\"")
  @add_operator(":")
  @add_value()
  @add_operator(",")
}

fn Sample.add_value(edit self) {
  match @rng.below(10) {
    0..=3 => @add(:string(0), "\"{@phrase(4)}\"")
    4 => @add(:string(0), "\"{@word()}\\\"{@word()}\\n\"")
    5..=7 => @add(:number, "{@rng.below(10_000)}")
    8 => @add(:number, "{@rng.below(100)}.{@rng.below(100)}")
    else => @add_keyword(["true", "false", "null"][@rng.below(3)])
  }
}

fn Sample.add_name(edit self) {
  @add(:name, if @rng.below(3) == 0 { "{@word()}_{@word()}" } else { @word() })
}

fn Sample.add_line_break(edit self) { @add(:space, "\n" + "  ".repeat(@rng.below(4))) }

fn Sample.add_spaced(edit self, operator: Str) {
  @add(:space, " ")
  @add_operator(operator)
  @add(:space, " ")
}

fn Sample.add_keyword(edit self, keyword: Str) { @add(:keyword(place(keywords, keyword)), keyword) }

fn Sample.add_operator(edit self, operator: Str) {
  @add(:operator(place(operators, operator)), operator)
}

fn place(declared: [Text], spelling: Str) -> Int {
  declared.find_where(other => other == spelling) else panic("{spelling} isn't declared")
}

fn Sample.add(edit self, kind: Kind, text: Str) {
  @source.extend(text)
  @tokens.push((kind, @source.size))
}

fn Sample.word(edit self) -> Text { words[@rng.below(words.size)] }

fn Sample.phrase(edit self, max_words: Int) -> Text {
  List.filled_by(1 + @rng.below(max_words), _ => @word()).join(" ")
}
