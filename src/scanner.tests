import random
import ../test/repository { Author, Format }
import ./language { StringStyle }
import ../test/made_up {
  any_classes, any_language, any_large_source, any_nested_source, any_source, sparse_classes,
  with_bom_bytes, with_boms, with_holes, with_rival_comments,
}

fn expect_stretches_agree(declared: Language, source: [u8]) {
  scanner = Tokenizer(declared)
  whole = scanner.tokenize(source)
  for size in [2, 3, 7, 40, 200] {
    tokens = scanner.tokenize_in_stretches(source, size)
    expect tokens.iter().list() == whole.iter().list()
    expect tokens.count() == whole.count()
    expect tokens.get(size) == whole.get(size)
  }
}

test "cutting a made-up source in stretches changes no token" (seed: u32, is_sparse: Bool) {
  var rng = random.new(seed)
  classes = if is_sparse { sparse_classes(edit rng) } else { any_classes(edit rng) }
  declared = any_language(edit rng, classes)
  expect_stretches_agree(declared, any_source(edit rng, declared))
}

test "cutting a made-up source with holes in stretches changes no token" (seed: u32) {
  var rng = random.new(seed)
  declared = with_holes(edit rng, any_language(edit rng, sparse_classes(edit rng)))
  expect_stretches_agree(declared, any_nested_source(edit rng, declared))
}

test "cutting a made-up source with byte order marks in stretches changes no token" (seed: u32) {
  var rng = random.new(seed)
  declared = with_bom_bytes(edit rng, any_language(edit rng, sparse_classes(edit rng)))
  expect_stretches_agree(declared, with_boms(edit rng, any_source(edit rng, declared)))
}

test "cutting comments whose openers begin alike in stretches changes no token" (seed: u32) {
  var rng = random.new(seed)
  declared = with_rival_comments(edit rng, sparse_classes(edit rng))
  expect_stretches_agree(declared, any_source(edit rng, declared))
}

test "a byte order mark ends unexpected bytes, however little of it a stretch sees" {
  expect_stretches_agree(Language {}, "a\n{"?".repeat(each(1..20))}\u{feff}b\nc\n".repeat(4))
}

test "cutting a realistic file in stretches changes no token" (format: Format, seed: u32) {
  var author = Author(seed)
  expect_stretches_agree(format.language(), author.file(format, 1000))
}

test "an operator that's longer than a stretch still wins" {
  long = "+\n".repeat(30)
  expect_stretches_agree(Language { operators: ["+", long] }, "a\n{long}+\n+\n")
}

test "a literal that's longer than a stretch still wins" {
  long = "\"" + "a\n".repeat(30)
  style = StringStyle { open: `"`, close: `"`, is_multiline: true, literals: [long] }
  expect_stretches_agree(Language { strings: [style] }, "a\n\"b{long}\"\nc\n")
}

test "stretches of several pages change no token" {
  var rng = random.new(each(0..4))
  declared = any_language(edit rng, sparse_classes(edit rng))
  source = any_large_source(edit rng, declared, 40_000)
  scanner = Tokenizer(declared)
  tokens = scanner.tokenize_in_stretches(source, 12_000)
  expect tokens.iter().list() == scanner.tokenize(source).iter().list()
}
