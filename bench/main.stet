// Times single calls: building the tables, and cutting a megabyte, which is the least that's shared
// among the cores. The other benchmarks time neither, and only this one says how far times spread.

import tokenizer { Tokenizer }
import extra/timing
import ../test/samples { Sample, Style }

fn main() {
  scanner = Tokenizer(samples.language())
  sources = Style.all.map(style => Sample(style, 1 << 20).source)
  inputs = sources.map(source => timing.inputs_with_size([source], "B", bytes => bytes.size))
  report = timing.run((edit bench) => {
    for index, style in Style.all {
      bench.time(style.name, inputs[index], source => scanner.tokenize(source).count())
    }

    bench.time(
      "new",
      timing.inputs([samples.language()]),
      language => Tokenizer(language).tokenize("a").count(),
    )
  })

  Console.print(report.text())
  for index, style in Style.all {
    Console.print(
      "{style.name} has {scanner.tokenize(sources[index]).count().with_commas()} tokens"
    )
  }
}
