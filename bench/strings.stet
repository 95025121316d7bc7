// Times the sources that are hard to share among the cores, and the reading of strings with holes.

import tokenizer { Language, StringStyle, Tokenizer }
import ../test/languages { c_like }
import ../test/repository { Format }

const passes = 20

// `work` is given the pass's number and its result is kept, so that no pass can be left out.
fn median_micros(work: fn(Int) -> Int) -> (F64, Int) {
  var sum = 0
  times = List.filled_by(passes, pass => {
    start = Clock.monotonic()
    sum = sum +% work(pass)
    (Clock.monotonic() - start).micros()
  })

  (F64(times.sorted()[passes / 2]), sum)
}

fn time_cutting(title: Str, language: Language, entry: Str) {
  scanner = Tokenizer(language)
  source = entry.repeat(40_000_000 / entry.size)
  (micros, sum) = median_micros(_ => scanner.tokenize(source).count())
  Console.print("cut {title.pad_end(22)}40 MB in {(micros / 1000.0).to_fixed(1)} ms, giving {sum}")
}

fn time_reading(title: Str, line: Str) {
  source = line.repeat(2_000_000)
  tokens = Tokenizer(c_like).tokenize(source)
  in_order = median_micros(pass => {
    var sum = pass
    for token in tokens.iter() {
      sum = sum *% 3 +% if token.is_trivia() { 0 } else { token.end }
    }

    sum
  })

  by_index = median_micros(pass => {
    var sum = pass
    for index in 0..tokens.count() {
      token = tokens.get(index) else panic("the index is below the count")
      sum = sum *% 3 +% if token.is_trivia() { 0 } else { token.end }
    }

    sum
  })

  for (way, (micros, sum)) in [("iter", in_order), ("get", by_index)] {
    nanos = 1000.0 * micros / F64(tokens.count())
    Console.print("{"{way} {title}".pad_end(26)}{nanos.to_fixed(1)} ns a token, giving {sum}")
  }
}

fn main() {
  triple = StringStyle { open: `"""`, close: `"""`, is_multiline: true }
  backtick = StringStyle { ..c_like.strings[0], open: "`", close: "`", is_multiline: true }
  language = Language { ..c_like, strings: c_like.strings + [triple, backtick] }
  prose = "the quick brown fox jumps over a lazy dog\n".repeat(20)
  time_cutting("multiline strings", language, "body = \"\"\"\n{prose}\"\"\"\n")
  time_cutting("the same with holes", language, "page = `\n{"  <li>$\{name}</li>\n".repeat(10)}`\n")

  record = `{"name":"web server","port":8080,"tags":["a","b"],"on":true},`
  time_cutting("JSON on one line", Format.json.language(), record)
  time_cutting("JSON on many", Format.json.language(), record + "\n")

  time_reading("without holes", "k = \"abc\"\n")
  time_reading("with holes", "k = \"a$\{b}c\"\n")
}
