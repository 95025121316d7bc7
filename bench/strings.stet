// Times the sources that are hard to share among the cores, and the reading of strings with holes.

import tokenizer { Language, StringStyle, Tokenizer }
import ../test/languages { c_like }
import ../test/repository { Format }
import ./timer

fn time_cutting(title: Str, language: Language, entry: Str) {
  scanner = Tokenizer(language)
  source = entry.repeat(40_000_000 / entry.size)
  timing = timer.time(_ => scanner.tokenize(source).count())
  ms = timing.median_ms.to_fixed(1)
  Console.print("cut {title.pad_end(22)}40 MB in {ms} ms, giving {timing.checksum}")
}

fn time_reading(title: Str, line: Str) {
  source = line.repeat(2_000_000)
  tokens = Tokenizer(c_like).tokenize(source)
  in_order = timer.time(pass => {
    var sum = pass
    for token in tokens.iter() {
      sum = sum *% 3 +% if token.is_trivia() { 0 } else { token.end }
    }

    sum
  })

  by_index = timer.time(pass => {
    var sum = pass
    for index in 0..tokens.count() {
      token = tokens.get(index) else panic("the index is below the count")
      sum = sum *% 3 +% if token.is_trivia() { 0 } else { token.end }
    }

    sum
  })

  for (way, timing) in [("iter", in_order), ("get", by_index)] {
    nanos = (1e6 * timing.median_ms / F64(tokens.count())).to_fixed(1)
    Console.print("{"{way} {title}".pad_end(26)}{nanos} ns a token, giving {timing.checksum}")
  }
}

fn main() {
  triple = StringStyle { open: `"""`, close: `"""`, is_multiline: true }
  backtick = StringStyle { ..c_like.strings[0], open: "`", close: "`", is_multiline: true }
  language = Language { ..c_like, strings: c_like.strings + [triple, backtick] }
  prose = "the quick brown fox jumps over a lazy dog\n".repeat(20)
  time_cutting("multiline strings", language, "body = \"\"\"\n{prose}\"\"\"\n")
  time_cutting("the same with holes", language, "page = `\n{"  <li>$\{name}</li>\n".repeat(10)}`\n")

  record = `{"name":"web server","port":8080,"tags":["a","b"],"on":true},`
  time_cutting("JSON on one line", Format.json.language(), record)
  time_cutting("JSON on many", Format.json.language(), record + "\n")

  time_reading("without holes", "k = \"abc\"\n")
  time_reading("with holes", "k = \"a$\{b}c\"\n")
}
