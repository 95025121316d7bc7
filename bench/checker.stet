// Times a checker's pass over 200 MB of configuration files, and then settings with and without
// holes.

import random
import tokenizer { Lines, Tokenizer }
import ../test/repository { Author, Format }
import ./timer

data File { format: Format, source: List<u8> }

// Four in five are under 4 KB.
fn small_files(edit author: Author) -> List<File> {
  var rng = random.new(2)
  List.filled_by(30_000, index => {
    format = Format.all[index % 3]
    size = match rng.below(100) {
      0..=1 => 10_000 + rng.below(40_000)
      2..=19 => 4000 + rng.below(6000)
      else => 100 + rng.below(3100)
    }

    File { format, source: author.file(format, size) }
  })
}

fn large_files(edit author: Author) -> List<File> {
  megabytes = [(Format.json, 34), (:settings, 28), (:settings, 5), (:script, 22), (:script, 11)]
  megabytes.map(((format, size)) => File { format, source: author.file(format, size * 1_000_000) })
}

// Reads every token, and returns a checksum of what it saw.
fn check(scanner: Tokenizer, source: [u8]) -> Int {
  tokens = scanner.tokenize(source)
  var sum = 0, mistakes = List<Size>()
  for token in tokens.iter() {
    seen = match token.kind {
      :space | :comment(_) => token.text.size
      :name | :number => token.text.size + token.text[0]
      :keyword(index) | :operator(index) => index
      :string(index) | :string_head(index) | :string_middle(index) | :string_tail(index) =>
        index + token.text.size
      :error(_) => {
        mistakes.push(token.start)
        0
      }
    }

    sum = sum *% 3 +% seen
  }

  if mistakes.is_empty() { return sum }

  lines = Lines(source)
  for offset in mistakes {
    position = lines.position(offset)
    sum = sum +% position.line *% 1000 +% position.column
  }

  sum
}

fn time(title: Str, files: [File], work: fn(File) -> Int) {
  timing = timer.time(_ => {
    var sum = 0
    for file in files { sum = sum +% work(file) }
    sum
  })

  megabytes = files.sum(file => file.source.size) / 1_000_000
  ms = timing.median_ms.to_fixed(1)
  Console.print("{title.pad_end(22)}{megabytes} MB in {ms} ms, giving {timing.checksum}")
}

fn main() {
  scanners = Format.all.map(format => Tokenizer(format.language()))
  var author = Author(1)
  for (name, files) in [("small", small_files(edit author)), ("large", large_files(edit author))] {
    time("check {name} files", files, file => check(scanners[Int(file.format)], file.source))
    time("only cut them", files, file => scanners[Int(file.format)].tokenize(file.source).count())
    time("only index lines", files, file => Lines(file.source).position(file.source.size).line)
  }

  // The small files are each cut on one core, and the large one on all.
  for format in [Format.settings, :templates] {
    scanner = scanners[Int(format)]
    for (name, count, size) in [("small", 10_000, 4000), ("large", 1, 40_000_000)] {
      files = List.filled_by(count, _ => File { format, source: author.file(format, size) })
      time("cut {name} {format}", files, file => scanner.tokenize(file.source).count())
    }
  }
}
