// A stretch that's thrown away is cut again, so the tokens are still right and only time is lost.
// These tests count the work instead. A `tested claim` sees each call that `tokenize` really makes.

import random
import ./language { Hole, Language, StringStyle }
import ./token_list { Tokens }
import ../test/repository { Author, Format }
import ../test/samples
import ../test/languages { c_like, dollar, templates }
import ../test/made_up { any_of }

// The work that a source may waste.
type Waste =
  // Every byte is cut just once.
  | nothing
  // A share may need a second attempt, if the first began inside a token.
  | second_attempts
  // A share may need a third, but the cores are only handed work a few times in all.
  | few_rounds
  // The first attempt gives up on a huge token, which the core that joins the stretches then cuts.
  | start_of_huge_token

// The real shares are those of `tokenize`. The small ones let a test draw many sources.
type Shares = real | small

const small_share = 4096

// Cuts a source, and checks that it wastes no more than it may.
fn cut_wasting(waste: Waste, shares: Shares, tokenizer: Tokenizer, source: [u8]) -> Tokens {
  // Unless a token is huge, the work is shared out, and none is left to the core that joins it.
  tested claim if waste is not :start_of_huge_token {
    Tokenizer.cut.calls.size == Plan.attempt.calls.size
  }

  tested claim every Tokenizer.cut returned stretch {
    waste is :start_of_huge_token
      or bytes_in(stretch) < if shares is :real { 512 << 10 } else { 3 * small_share }
  }

  tested claim if waste is :nothing {
    Tokenizer.cut.calls.sum(call => bytes_in(call.result)) == source.size
  }

  tested claim before Tokenizer.cut(_, _, _, limit) {
    waste is not :nothing | :second_attempts or Tokenizer.cut(limit: limit).calls.size < 2
  }

  tested claim if waste is :few_rounds { end_of_agreement.calls.size <= 3 }
  tested claim if waste is :start_of_huge_token {
    Tokenizer.cut.calls.sum(call => bytes_in(call.result)) < source.size + 3 * small_share
  }

  match shares {
    :real => tokenizer.tokenize(source)
    :small => tokenizer.tokenize_in_stretches(source, small_share)
  }
}

fn bytes_in(stretch: Stretch?) -> Int {
  if stretch is some(cut) { cut.end - cut.start } else { 0 }
}

test "no stretch of 4 MB of indented JSON is cut a second time" {
  line = `    "name": [1.5, true],` + each("\n", "\r\n")
  lines = 4_000_000.ceil_div(line.size)
  tokens = cut_wasting(:nothing, :real, Tokenizer(Format.json.language()), line.repeat(lines))
  expect tokens.count() == 11 * lines + 1
}

test "no stretch of a realistic file of a megabyte is cut a second time" {
  var author = Author(1)
  format = each(Format.all)
  tokens = cut_wasting(:nothing, :real, Tokenizer(format.language()), author.file(format, 1 << 20))
  expect tokens.count() > 0
}

test "no stretch is cut a second time though the source begins with a byte order mark" {
  source = "\u{feff}" + "[1.5, true],\n".repeat(100_000)
  tokens = cut_wasting(:nothing, :real, Tokenizer(Format.json.language()), source)
  expect tokens.count() == 1 + 8 * 100_000
}

test "stretches that begin inside comments are mended on all cores" {
  comment = "/*{"\n * a".repeat(each(100, 20_000))} */\n"
  count = 2_000_000 / comment.size
  tokens =
    cut_wasting(:second_attempts, :real, Tokenizer(samples.language()), comment.repeat(count))
  expect tokens.count() == 2 * count
}

test "no stretch is cut a second time though every string has holes" {
  line = `k = "a${f("${b}")}c%{{}}"` + each("\n", "\"$\{\n")
  tokens = cut_wasting(:nothing, :real, Tokenizer(templates), line.repeat(1_200_000 / line.size))
  expect tokens.count() > 0
}

test "stretches that begin inside holes are mended on all cores" {
  style = StringStyle { open: "<", close: ">", is_multiline: true, holes: [dollar] }
  scanner = Tokenizer(Language { operators: [`{`, `}`], strings: [style] })
  string = "<$\{{"\n  a_long_name".repeat(20)}}>\n"
  count = 1_200_000 / string.size
  expect cut_wasting(:second_attempts, :real, scanner, string.repeat(count)).count() == 43 * count
}

fn with_quote(quote: Str, holes: [Hole] = []) -> Language {
  style = StringStyle { open: quote, close: quote, is_multiline: true, holes }
  Language { ..c_like, strings: c_like.strings + [style] }
}

// How many tokens there are besides spaces, and how many of them are errors.
fn tally(tokens: Tokens) -> (Int, Int) {
  var seen = 0, errors = 0
  for token in tokens.iter() {
    seen += Int(token.kind != :space)
    errors += Int(token.kind is :error(_))
  }

  (seen, errors)
}

const prose = "the quick brown fox jumps over a lazy dog\n"

test "no stretch of many multiline strings is cut a second time" {
  scanner = Tokenizer(with_quote(`"""`))
  source = "body = \"\"\"\n{prose.repeat(20)}\"\"\"\n".repeat(5000)
  expect tally(cut_wasting(:nothing, :real, scanner, source)) == (15_000, 0)
}

test "no stretch of many multiline strings with holes is cut a second time" {
  set_time_limit(120s)
  scanner = Tokenizer(with_quote("`", c_like.strings[0].holes))
  source = "page = `\n{"  <li>$\{name}</li>\n".repeat(10)}`\n".repeat(20_000)
  expect tally(cut_wasting(:nothing, :real, scanner, source)) == (460_000, 0)
}

test "no stretch of made-up settings with multiline strings is cut a second time" (seed: u32) {
  var rng = random.new(seed), source = ""
  quotes: List<Text> = [any_of(edit rng, [`"""`, "`"]), "'''"]
  holes = c_like.strings[0].holes.first_items(rng.below(2))
  styles = quotes.map(quote => StringStyle { open: quote, close: quote, is_multiline: true, holes })
  line_break = any_of(edit rng, ["\n", "\r\n"])
  while source.size < 6 * small_share {
    quote = any_of(edit rng, quotes)
    source.add("body = {quote}")
    for _ in 0..rng.below(30) {
      source.add(line_break)
      source.add(any_of(edit rng, [
        prose.trim(),
        "a = 1;",
        `it's "so".`,
        `<b>${c}</b>`,
        "\\{quote}",
      ]))
    }

    source.add("{line_break}{quote}{any_of(edit rng, ["", ";"])}{line_break}")
    for _ in 0..rng.below(8) {
      source.add(any_of(edit rng, ["a = b + 1;", `c = "d"`, "/* {quote}e{quote} */"]) + line_break)
    }
  }

  scanner = Tokenizer(Language { ..c_like, strings: c_like.strings + styles })
  expect tally(cut_wasting(:nothing, :small, scanner, source)).1 == 0
}

test "no stretch is cut a second time though it begins in the only multiline string" {
  source = "body = `\n{prose.repeat(120)}`\n{"a = 1\n".repeat(2000)}"
  tokens = cut_wasting(:nothing, :small, Tokenizer(with_quote("`")), source)
  expect tally(tokens) == (3 + 3 * 2000, 0)
}

test "strings whose quotes mislead every guess, or tell it nothing, are mended on all cores" {
  (language, entry) = each(
    (with_quote("`"), "{"a = b;\n".repeat(9)}`\nc = `\n"),
    (with_quote("`"), "`\n{prose.repeat(50)}`\n"),
    (Language { comments: [:block("###", "###")] }, "###\n{prose.repeat(50)}###\n"),
  )

  scanner = Tokenizer(language)
  source = entry.repeat(30 * small_share / entry.size)
  tokens = cut_wasting(:few_rounds, :small, scanner, source)
  expect tokens.iter().list() == scanner.tokenize(source).iter().list()
}

test "no stretch of a script with many docstrings is cut a second time" {
  docstring = each("\n{prose.repeat(9)}  ", "Text.\n{prose.repeat(9)}  ", "\n{prose.repeat(9)}end.")
  source = "def f(a):\n  \"\"\"{docstring}\"\"\"\n  return a\n".repeat(200)
  tokens = cut_wasting(:nothing, :small, Tokenizer(Format.script.language()), source)
  expect tally(tokens) == (9 * 200, 0)
}

const minified = Language {
  operators: [`{`, `}`, "[", "]", ":", ","],
  strings: [StringStyle { open: `"`, close: `"` }],
}

test "a source with no line break is shared out, and no stretch of it is cut a second time" {
  set_time_limit(120s)
  source = `{"name":"web server","port":8080,"tags":["a","b"],"on":true},`.repeat(100_000)
  expect tally(cut_wasting(:nothing, :real, Tokenizer(minified), source)) == (2_200_000, 0)
}

test "no stretch of a made-up source with no line break is cut a second time" (seed: u32) {
  var rng = random.new(seed), source = ""
  values: List<Text> = [
    "-12.5e-3",
    "true",
    "[]",
    `{"a":1}`,
    `"web server"`,
    `"it's"`,
    `""`,
    `"é, {b}: \\"`,
    `"a \"b\",\"c\""`,
    "\"{"text, ".repeat(50)}end\"",
  ]

  // Some of the sources have no strings.
  chosen = List.filled_by(1 + rng.below(5), _ => any_of(edit rng, values))
  separator = any_of(edit rng, [",", ", "])
  key = if chosen.any(value => value.has('"')) { `"key":` } else { "" }
  while source.size < 6 * small_share { source.add(key + any_of(edit rng, chosen) + separator) }

  expect tally(cut_wasting(:nothing, :small, Tokenizer(Format.json.language()), source)).1 == 0
}

test "the words in a huge token with no line break aren't cut as code" {
  (open, close) = each((`"`, `"`), ("/*", "*/"), ("#", ""))
  source = "({open}{"a few words ".repeat(5000)}{close}"
  tokens = cut_wasting(:start_of_huge_token, :small, Tokenizer(samples.language()), source)
  expect tokens.count() == 2
}
