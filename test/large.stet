// Cuts large sources in a built program, and compares the tokens with those that were put in.

import tokenizer { Kind, Tokenizer }
import /bench/samples { Sample, Style }

const size = 8 << 20

data WrongTokens { source: Text }

fn check(name: Str, source: [u8], expected: [(Kind, Size)]) {
  tokens = Tokenizer(samples.language()).tokenize(source)
  if tokens.iter().map(token => (token.kind, token.end)) != expected {
    fail WrongTokens { source: name }
  }
}

fn check_one_token(open: Str, repeated: Str, close: Str, kind: Kind) {
  source = open + repeated.repeat(size / repeated.size) + close
  check("{open}{repeated}…{close}", source, [(kind, source.size)])
}

fn main() {
  for style in Style.all {
    sample = Sample(style, size)
    check(style.name, sample.source, sample.tokens)
  }

  check_one_token("", " ", "", :space)
  check_one_token("true", "e", "", :name)
  check_one_token("1", ".1e-1", "", :number)
  check_one_token(`"`, `\"`, `"`, :string(0))
  check_one_token("/*", "*", "/", :comment(2))
  check_one_token("/*", "/* ", "", :error(:unclosed_comment))
  check_one_token("", "é", "", :error(:unexpected_bytes))
  check("(((…", "(".repeat(size), List.filled_by(size, at => (Kind.operator(4), Size(at + 1))))
}
