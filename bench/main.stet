// Times the tokenizer on a megabyte of each style of source.

import tokenizer { Tokenizer }
import extra/timing
import ../test/samples { Sample, Style }

fn main() {
  scanner = Tokenizer(samples.language())
  sources = Style.all.map(style => Sample(style, 1 << 20).source)
  inputs = sources.map(source => timing.inputs_with_size([source], "B", bytes => bytes.size))
  report = timing.run((edit bench) => {
    for index, style in Style.all {
      bench.time(style.name, inputs[index], source => scanner.tokenize(source).count())
    }

    bench.time(
      "new",
      timing.inputs([samples.language()]),
      language => Tokenizer(language).tokenize("a").count(),
    )
  })

  Console.print(report.text())
  for index, style in Style.all {
    Console.print(
      "{style.name} has {scanner.tokenize(sources[index]).count().with_commas()} tokens"
    )
  }
}
