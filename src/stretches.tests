// A stretch that's thrown away is cut again, so the tokens are still right and only time is lost.
// These tests count the work instead. A `tested claim` sees each call that `tokenize` really makes.

import random
import ./language { Hole, Language, StringStyle }
import ./token_list { Tokens }
import ../bench/repository { Author, Format }
import ../bench/samples
import ../tests/languages { c_like, dollar, templates }
import ../tests/made_up { any_of }

// Every byte is cut just once, in the stretches that are handed to the cores.
fn cut_once(tokenizer: Tokenizer, source: [u8]) -> Tokens {
  tested claim Tokenizer.cut.calls.sum(call => bytes_in(call.result)) == source.size

  cut_on_all_cores(tokenizer, source)
}

// The work is shared out in stretches, and none is left to the one core that joins them. A stretch
// may need a second attempt, if the first began inside a token.
fn cut_on_all_cores(tokenizer: Tokenizer, source: [u8]) -> Tokens {
  tested claim Tokenizer.cut.calls.size == Plan.attempt.calls.size
  tested claim every Tokenizer.cut returned stretch { bytes_in(stretch) < 512 << 10 }
  tested claim before Tokenizer.cut(_, _, _, limit) { Tokenizer.cut(limit: limit).calls.size < 2 }

  tokenizer.tokenize(source)
}

fn bytes_in(stretch: Stretch?) -> Int {
  if stretch is some(cut) { cut.end - cut.start } else { 0 }
}

test "no stretch of 4 MB of indented JSON is cut a second time" {
  line = `    "name": [1.5, true],` + each("\n", "\r\n")
  lines = 4_000_000.ceil_div(line.size)
  expect cut_once(Tokenizer(Format.json.language()), line.repeat(lines)).count() == 11 * lines + 1
}

test "no stretch of a realistic file of a megabyte is cut a second time" {
  var author = Author(1)
  format = each(Format.all)
  expect cut_once(Tokenizer(format.language()), author.file(format, 1 << 20)).count() > 0
}

test "no stretch is cut a second time though the source begins with a byte order mark" {
  source = "\u{feff}" + "[1.5, true],\n".repeat(100_000)
  expect cut_once(Tokenizer(Format.json.language()), source).count() == 1 + 8 * 100_000
}

test "stretches that begin inside comments are mended on all cores" {
  comment = "/*{"\n * a".repeat(each(100, 20_000))} */\n"
  count = 2_000_000 / comment.size
  expect cut_on_all_cores(Tokenizer(samples.language()), comment.repeat(count)).count() == 2 * count
}

test "no stretch is cut a second time though every string has holes" {
  line = `k = "a${f("${b}")}c%{{}}"` + each("\n", "\"$\{\n")
  expect cut_once(Tokenizer(templates), line.repeat(1_200_000 / line.size)).count() > 0
}

test "stretches that begin inside holes are mended on all cores" {
  style = StringStyle { open: "<", close: ">", is_multiline: true, holes: [dollar] }
  scanner = Tokenizer(Language { operators: [`{`, `}`], strings: [style] })
  string = "<$\{{"\n  a_long_name".repeat(20)}}>\n"
  count = 1_200_000 / string.size
  expect cut_on_all_cores(scanner, string.repeat(count)).count() == 43 * count
}

fn with_quote(quote: Str, holes: [Hole] = []) -> Language {
  style = StringStyle { open: quote, close: quote, is_multiline: true, holes }
  Language { ..c_like, strings: c_like.strings + [style] }
}

// How many tokens there are besides spaces, and how many of them are errors.
fn tally(tokens: Tokens) -> (Int, Int) {
  var seen = 0, errors = 0
  for token in tokens.iter() {
    seen += Int(token.kind != :space)
    errors += Int(token.kind is :error(_))
  }

  (seen, errors)
}

const prose = "the quick brown fox jumps over a lazy dog\n"

test "no stretch of many multiline strings is cut a second time" {
  scanner = Tokenizer(with_quote(`"""`))
  source = "body = \"\"\"\n{prose.repeat(20)}\"\"\"\n".repeat(5000)
  expect tally(cut_once(scanner, source)) == (15_000, 0)
}

test "no stretch of many multiline strings with holes is cut a second time" {
  set_time_limit(120s)
  scanner = Tokenizer(with_quote("`", c_like.strings[0].holes))
  source = "page = `\n{"  <li>$\{name}</li>\n".repeat(10)}`\n".repeat(20_000)
  expect tally(cut_once(scanner, source)) == (460_000, 0)
}

const small_stretch = 4096

// As `cut_once`, but in stretches that are small enough for many sources to be drawn.
fn cut_small_once(tokenizer: Tokenizer, source: [u8]) -> Tokens {
  tested claim Tokenizer.cut.calls.sum(call => bytes_in(call.result)) == source.size
  tested claim Tokenizer.cut.calls.size == Plan.attempt.calls.size
  tested claim every Tokenizer.cut returned stretch { bytes_in(stretch) < 3 * small_stretch }

  tokenizer.tokenize_in_stretches(source, small_stretch)
}

test "no stretch of made-up settings with multiline strings is cut a second time" (seed: u32) {
  var rng = random.new(seed), source = ""
  quotes: List<Text> = [any_of(edit rng, [`"""`, "`"]), "'''"]
  holes = c_like.strings[0].holes.first_items(rng.below(2))
  styles = quotes.map(quote => StringStyle { open: quote, close: quote, is_multiline: true, holes })
  line_break = any_of(edit rng, ["\n", "\r\n"])
  while source.size < 6 * small_stretch {
    quote = any_of(edit rng, quotes)
    source.add("body = {quote}")
    for _ in 0..rng.below(30) {
      source.add(line_break)
      source.add(any_of(edit rng, [
        prose.trim(),
        "a = 1;",
        `it's "so".`,
        `<b>${c}</b>`,
        "\\{quote}",
      ]))
    }

    source.add("{line_break}{quote}{any_of(edit rng, ["", ";"])}{line_break}")
    for _ in 0..rng.below(8) {
      source.add(any_of(edit rng, ["a = b + 1;", `c = "d"`, "/* {quote}e{quote} */"]) + line_break)
    }
  }

  scanner = Tokenizer(Language { ..c_like, strings: c_like.strings + styles })
  expect tally(cut_small_once(scanner, source)).1 == 0
}

test "no stretch is cut a second time though it begins in the only multiline string" {
  source = "body = `\n{prose.repeat(120)}`\n{"a = 1\n".repeat(2000)}"
  expect tally(cut_small_once(Tokenizer(with_quote("`")), source)) == (3 + 3 * 2000, 0)
}

// A stretch may need a third attempt, but the cores are only handed work a few times in all.
fn cut_in_few_rounds(tokenizer: Tokenizer, source: [u8]) -> Tokens {
  tested claim Tokenizer.cut.calls.size == Plan.attempt.calls.size
  tested claim every Tokenizer.cut returned stretch { bytes_in(stretch) < 3 * small_stretch }
  tested claim end_of_agreement.calls.size <= 3

  tokenizer.tokenize_in_stretches(source, small_stretch)
}

test "strings whose quotes mislead every guess, or tell it nothing, are mended on all cores" {
  (language, entry) = each(
    (with_quote("`"), "{"a = b;\n".repeat(9)}`\nc = `\n"),
    (with_quote("`"), "`\n{prose.repeat(50)}`\n"),
    (Language { comments: [:block("###", "###")] }, "###\n{prose.repeat(50)}###\n"),
  )

  scanner = Tokenizer(language)
  source = entry.repeat(30 * small_stretch / entry.size)
  expect cut_in_few_rounds(scanner, source).iter().list() == scanner.tokenize(source).iter().list()
}

test "no stretch of a script with many docstrings is cut a second time" {
  docstring = each("\n{prose.repeat(9)}  ", "Text.\n{prose.repeat(9)}  ", "\n{prose.repeat(9)}end.")
  source = "def f(a):\n  \"\"\"{docstring}\"\"\"\n  return a\n".repeat(200)
  expect tally(cut_small_once(Tokenizer(Format.script.language()), source)) == (9 * 200, 0)
}

const minified = Language {
  operators: [`{`, `}`, "[", "]", ":", ","],
  strings: [StringStyle { open: `"`, close: `"` }],
}

test "a source with no line break is shared out, and no stretch of it is cut a second time" {
  set_time_limit(120s)
  source = `{"name":"web server","port":8080,"tags":["a","b"],"on":true},`.repeat(100_000)
  expect tally(cut_once(Tokenizer(minified), source)) == (2_200_000, 0)
}

test "no stretch of a made-up source with no line break is cut a second time" (seed: u32) {
  var rng = random.new(seed), source = ""
  values: List<Text> = [
    "-12.5e-3",
    "true",
    "[]",
    `{"a":1}`,
    `"web server"`,
    `"it's"`,
    `""`,
    `"é, {b}: \\"`,
    `"a \"b\",\"c\""`,
    "\"{"text, ".repeat(50)}end\"",
  ]

  // Some of the sources have no strings.
  chosen = List.filled_by(1 + rng.below(5), _ => any_of(edit rng, values))
  separator = any_of(edit rng, [",", ", "])
  key = if chosen.any(value => value.has('"')) { `"key":` } else { "" }
  while source.size < 6 * small_stretch { source.add(key + any_of(edit rng, chosen) + separator) }

  expect tally(cut_small_once(Tokenizer(Format.json.language()), source)).1 == 0
}

// The first attempt gives up on a huge token, which the core that joins the stretches then cuts.
fn cut_without_waste(tokenizer: Tokenizer, source: [u8]) -> Tokens {
  tested claim Tokenizer.cut.calls.sum(call => bytes_in(call.result))
    < source.size + 3 * small_stretch

  tokenizer.tokenize_in_stretches(source, small_stretch)
}

test "the words in a huge token with no line break aren't cut as code" {
  (open, close) = each((`"`, `"`), ("/*", "*/"), ("#", ""))
  source = "({open}{"a few words ".repeat(5000)}{close}"
  expect cut_without_waste(Tokenizer(samples.language()), source).count() == 2
}
