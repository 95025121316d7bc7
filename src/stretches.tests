// A stretch that's thrown away is cut again, so the tokens are still right and only time is lost.
// These tests count the work instead. A `tested claim` sees each call that `tokenize` really makes.

import ./language { Language, StringStyle }
import ../bench/repository { Author, Format }
import ../bench/samples
import ../tests/templates as declared { templates }

// Every byte is cut just once, in the stretches that are handed to the cores.
fn cut_once(tokenizer: Tokenizer, source: [u8]) -> Size {
  tested claim Tokenizer.cut.calls.sum(call => bytes_in(call.result)) == source.size

  cut_on_all_cores(tokenizer, source)
}

// The work is shared out in stretches, and none is left to the one core that joins them. A stretch
// may need a second attempt, if the first began inside a token.
fn cut_on_all_cores(tokenizer: Tokenizer, source: [u8]) -> Size {
  tested claim Tokenizer.cut.calls.size == Plan.attempt.calls.size
  tested claim every Tokenizer.cut returned stretch { bytes_in(stretch) < 512 << 10 }
  tested claim before Tokenizer.cut(_, _, _, limit) { Tokenizer.cut(limit: limit).calls.size < 2 }

  tokenizer.tokenize(source).count()
}

fn bytes_in(stretch: Stretch?) -> Int {
  if stretch is some(cut) { cut.end - cut.start } else { 0 }
}

test "no stretch of 4 MB of indented JSON is cut a second time" {
  line = `    "name": [1.5, true],` + each("\n", "\r\n")
  lines = 4_000_000.ceil_div(line.size)
  expect cut_once(Tokenizer(Format.json.language()), line.repeat(lines)) == 11 * lines + 1
}

test "no stretch of a realistic file of a megabyte is cut a second time" {
  var author = Author(1)
  format = each(Format.all)
  expect cut_once(Tokenizer(format.language()), author.file(format, 1 << 20)) > 0
}

test "no stretch is cut a second time though the source begins with a byte order mark" {
  source = "\u{feff}" + "[1.5, true],\n".repeat(100_000)
  expect cut_once(Tokenizer(Format.json.language()), source) == 1 + 8 * 100_000
}

test "stretches that begin inside comments are mended on all cores" {
  comment = "/*{"\n * a".repeat(each(100, 20_000))} */\n"
  count = 2_000_000 / comment.size
  expect cut_on_all_cores(Tokenizer(samples.language()), comment.repeat(count)) == 2 * count
}

test "no stretch is cut a second time though every string has holes" {
  line = `k = "a${f("${b}")}c%{{}}"` + each("\n", "\"$\{\n")
  expect cut_once(Tokenizer(templates), line.repeat(1_200_000 / line.size)) > 0
}

test "stretches that begin inside holes are mended on all cores" {
  style = StringStyle { open: "<", close: ">", is_multiline: true, holes: [declared.dollar] }
  scanner = Tokenizer(Language { operators: [`{`, `}`], strings: [style] })
  string = "<$\{{"\n  a_long_name".repeat(20)}}>\n"
  count = 1_200_000 / string.size
  expect cut_on_all_cores(scanner, string.repeat(count)) == 43 * count
}
