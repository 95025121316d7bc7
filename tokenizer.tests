// Names, keywords, operators, plain strings and refusals. The other subjects each have a file in
// test/.

import ./test/helpers { cut, cut_without_spaces, pieces, refusal_of }

const plain = Language {}

expect cut(plain, "").is_empty()
expect cut(plain, "port_2 \t\n80") == [(:name, "port_2"), (:space, " \t\n"), (:number, "80")]

test "the default classes have just the bytes that README.md gives" {
  byte = u8(each(0..256))
  is_word_start = byte.is_letter() or byte == '_'
  expect plain.spaces.has(byte) == (byte is ' ' | '\t' | '\r' | '\n')
  expect plain.name_start.has(byte) == is_word_start
  expect plain.name_rest.has(byte) == (is_word_start or byte.is_digit())
  expect plain.number_start.has(byte) == byte.is_digit()
  expect plain.number_rest.has(byte) == (is_word_start or byte.is_digit())
  expect plain.number_joiners.has(byte) == (byte == '.')
  expect plain.exponent_marks.has(byte) == (byte is 'e' | 'E')
}

test "a token has its place in the source" {
  tokens = Tokenizer(plain).tokenize("ab 12")
  expect tokens.count() == 3
  expect tokens.get(2) == Token { kind: :number, start: 3, end: 5, text: "12" }
  expect tokens.get(each(-1, 3)) is none
}

test "a name has the declared bytes" {
  shell = Language {
    name_start: Class.of("$").plus(Class.non_ascii()),
    name_rest: Class.letters().plus(Class.of("-")).plus(Class.non_ascii()),
  }

  expect pieces(shell, "$max-size$b2 été") == "$max-size|$b|2| |été"
}

test "unexpected bytes are one error, and the tokens go on" {
  expect cut(plain, "a?€b") == [(:name, "a"), (:error(:unexpected_bytes), "?€"), (:name, "b")]
}

test "a byte can't begin two kinds of token" {
  expect Tokenizer(Language { name_start: Class.of("a7") }) fails :ambiguous_start('7')
  expect Tokenizer(Language { spaces: Class.of("_") }) fails :ambiguous_start('_')
  expect Tokenizer(Language { number_start: Class.of(" ") }) fails :ambiguous_start(' ')
}

test "the longest operator wins, in whatever order they're declared" {
  operators: List<Text> = ["<", "<<=", "=", "<=", "<<", "→"]
  language = Language {
    operators: if each(true, false) { operators } else { operators.reversed() },
  }

  expect pieces(language, "a<<=b<<<=c<==→<") == "a|<<=|b|<<|<=|c|<=|=|→|<"
}

test "an operator that's only begun falls back on a shorter one, or is an error" {
  language = Language { operators: [".", "...", "&&"] }
  expect cut(language, "....") == [(:operator(1), "..."), (:operator(0), ".")]
  expect pieces(language, "..") == ".|."
  expect cut(language, "&?&&") == [(:error(:unexpected_bytes), "&?"), (:operator(2), "&&")]
}

test "an operator may begin as a name or a number does" {
  language = Language { number_start: Class.digits().plus(Class.of("-")), operators: ["->"] }
  expect cut(language, "-1->") == [(:number, "-1"), (:operator(0), "->")]
}

test "an operator that ends like a name is refused" {
  operator = each("!is", "not in", "@import", "@v2", "<_")
  operators: List<Text> = if each(true, false) { [operator] } else { ["!", operator] }
  expect refusal_of(Language { operators }) is some(message)
    and message.starts_with("`{operator}` ends like a name")
}

test "the word of such an operator can be a keyword" {
  language = Language { keywords: ["null", "is"], operators: ["!"] }
  expect cut(language, "!isnull") == [(:operator(0), "!"), (:name, "isnull")]
  expect cut(language, "!is null")
    == [(:operator(0), "!"), (:keyword(1), "is"), (:space, " "), (:keyword(0), "null")]
}

test "an operator may hold a whole name, or end in digits" {
  language = Language { keywords: ["null"], operators: [".and.", "@1", "r#"] }
  expect cut(language, "a.and.null")
    == [(:name, "a"), (:operator(0), ".and."), (:keyword(0), "null")]
}

test "the language's own classes say what ends like a name" {
  dash = Class.of("-")
  dashed = Language { name_rest: plain.name_rest.plus(dash), operators: ["=", "-=", "<-"] }
  expect cut(dashed, "a-=1") == [(:name, "a-"), (:operator(0), "="), (:number, "1")]

  dash_first = Language { ..dashed, name_start: plain.name_start.plus(dash) }
  expect Tokenizer(dash_first) fails :operator_ends_like_name("<-")
}

test "an operator ends like a name even if that name's first byte isn't in name_rest" {
  shell = Language { name_start: Class.of("$") }
  text = each("!$", "!$a", "$a$")
  expect Tokenizer(Language { ..shell, operators: [text] }) fails :operator_ends_like_name(text)
  expect Tokenizer(Language { ..shell, operators: ["!is", "in", "$!a"] }) succeeds
}

test "an operator that's wholly a name is refused as that" {
  expect refusal_of(Language { operators: ["in"] })
    == "`in` is spelled like a name or a number, so it would cut a longer one in two"
  expect Tokenizer(Language { operators: ["!is", "in"] }) fails :symbol_is_name_or_number("in")
}

test "an opener or a closer may end like a name, and matches where a word goes on" {
  language = Language {
    keywords: ["if"],
    strings: [StringStyle { open: "<<a", close: "end" }],
    comments: [:block("=begin", "=end"), :line("@rem")],
  }

  expect cut(language, "=begin x =endif") == [(:comment(0), "=begin x =end"), (:keyword(0), "if")]
  expect cut(language, "<<ab endif") == [(:string(0), "<<ab end"), (:keyword(0), "if")]
  expect cut(language, "@remove") == [(:comment(1), "@remove")]
}

test "no operator is looked for inside a name" {
  language = Language { name_rest: Class.letters().plus(Class.of("-")), operators: ["=", "-="] }
  expect pieces(language, "a-=1 a -=1") == "a-|=|1| |a| |-=|1"
}

test "a line break can be an operator" {
  language = Language { spaces: Class.of(" \r"), operators: ["\n"] }
  expect pieces(language, "a \r\n\n b") == "a| \r|\n|\n| |b"
}

test "an operator that couldn't always win is refused" {
  expect Tokenizer(Language { operators: [""] }) fails :empty_symbol
  expect Tokenizer(Language { operators: ["+", "-", "+"] }) fails :declared_twice("+")
  expect Tokenizer(Language { operators: ["\n"] }) fails :symbol_begins_with_space("\n")
  expect Tokenizer(Language { operators: ["in"] }) fails :symbol_is_name_or_number("in")
  expect Tokenizer(Language { operators: ["0x"] }) fails :symbol_is_name_or_number("0x")
}

test "a language has up to 8,192 operators" {
  operators = List.filled_by(8192, i => "%{i}")
  expect cut(Language { operators }, "%8191%8192")
    == [(:operator(8191), "%8191"), (:operator(819), "%819"), (:number, "2")]
  expect Tokenizer(Language { operators: operators + ["+"] }) fails :too_many_declarations
}

test "a keyword only matches a whole name" {
  language = Language { keywords: ["in", "include_everything"] }
  expect cut(language, "in") == [(:keyword(0), "in")]
  expect cut(language, "include_everything") == [(:keyword(1), "include_everything")]

  name = each("i", "index", "bin", "in_", "in2", "In", "include_everythinG", "include_everything2")
  expect cut(language, name) == [(:name, name)]
}

test "a keyword that couldn't be found is refused" {
  keyword = each("", "2d", "a-b", "not in")
  expect Tokenizer(Language { keywords: [keyword] }) fails :keyword_is_not_name(keyword)
  expect Tokenizer(Language { keywords: ["if", "if"] }) fails :declared_twice("if")
}

test "a language has up to 8,192 keywords" {
  keywords = List.filled_by(8192, i => "k{i}")
  found = cut_without_spaces(Language { keywords }, keywords.join(" "))
  expect found == List.filled_by(8192, i => (Kind.keyword(i), keywords[i]))
  expect Tokenizer(Language { keywords: keywords + ["k"] }) fails :too_many_declarations
}

test "a language has up to 8,192 styles of string and of comment" {
  strings = List.filled_by(8193, i => StringStyle { open: "<{i}<", close: ">" })
  comments = List.filled_by(8193, i => CommentStyle.block("({i}(", ")"))
  expect cut(Language { strings: strings[..8192], comments: comments[..8192] }, "<8191<>(8191()")
    == [(:string(8191), "<8191<>"), (:comment(8191), "(8191()")]
  expect Tokenizer(Language { strings }) fails :too_many_declarations
  expect Tokenizer(Language { comments }) fails :too_many_declarations
}

const quoting = Language {
  strings: [
    StringStyle { open: `"`, close: `"` },
    StringStyle { open: `"""`, close: `"""`, is_multiline: true },
    StringStyle { open: "'", close: "'", escape: :doubled_close },
    StringStyle { open: `r"`, close: `"`, escape: :nothing },
  ],
}

test "a string ends at the first closer that isn't escaped" {
  expect pieces(quoting, `"" "a\"b" "c\\"d`) == `""| |"a\"b"| |"c\\"|d`
  expect pieces(quoting, `'it''s' '' '\'x`) == `'it''s'| |''| |'\'|x`
  expect cut(quoting, `r"\"r`) == [(:string(3), `r"\"`), (:name, "r")]
  expect pieces(quoting, `bar"a"`) == `bar|"a"`
  expect cut(quoting, "\"\"\"a\"\"\n\"\"\"") == [(:string(1), "\"\"\"a\"\"\n\"\"\"")]
}

test "an unclosed string spoils only its own line" {
  unclosed = each(`"`, `"a`, `"a\"`, `"a\`, `'a''`)
  line_break = each("\n", "\r\n")
  expect cut(quoting, unclosed) == [(:error(:unclosed_string), unclosed)]
  expect cut(quoting, "{unclosed}{line_break}\"b\"")
    == [(:error(:unclosed_string), unclosed), (:space, line_break), (:string(0), `"b"`)]
}

expect cut(quoting, "\"\"\"a\nb\"\"") == [(:error(:unclosed_string), "\"\"\"a\nb\"\"")]

test "a string that couldn't be opened or closed is refused" {
  expect Tokenizer(Language { ..quoting, operators: ["'"] }) fails :declared_twice("'")
  expect Tokenizer(Language { strings: [StringStyle { open: "<", close: "" }] }) fails :empty_symbol

  style = StringStyle { open: "<", close: each(`\>`, ">\n") }
  expect Tokenizer(Language { strings: [style] }) fails :never_closes("<")
}

test "a refusal names what to mend" {
  refusals: List<(LanguageError, Text)> = [
    (:ambiguous_start('_'), "byte 0x5f is in more than one of spaces, name_start and number_start"),
    (:too_many_declarations, "a list has more than 8192 declarations"),
    (:keyword_is_not_name("a b"), "the keyword `a b` isn't spelled like a name"),
    (:empty_symbol, "an operator, an opener or a closer is empty"),
    (:declared_twice("+"), "`+` is declared twice"),
    (:symbol_begins_with_space(" +"), "` +` begins with a byte that is also in spaces"),
    (
      :symbol_is_name_or_number("in"),
      "`in` is spelled like a name or a number, so it would cut a longer one in two",
    ),
    (
      :never_closes("<"),
      "the closer of `<` begins with its escape, or has a line break that isn't allowed",
    ),
    (
      :operator_ends_like_name("!is"),
      "`!is` ends like a name, so it would cut a longer one in two; make that word a keyword",
    ),
  ]

  for (refusal, message) in refusals { expect "{refusal}" == message }
}

const everything = Language {
  keywords: ["if", "k".repeat(63), "k".repeat(64)],
  operators: ["=", "==", ";"],
  strings: [StringStyle { open: `"`, close: `"` }],
  comments: [:line("//"), :block("/*", "*/")],
}

test "a parser that passes over trivia misses nothing else" {
  tokens = Tokenizer(everything).tokenize(`if;a;1"b"?"c`)
  expect tokens.count() == 8
  expect not tokens.iter().any(token => token.is_trivia())
}

test "a token is the same wherever it lies in a window" {
  text = each(
    "if",
    "iff",
    "=",
    "==",
    "1.5e-3",
    `"a\"b"`,
    "/*;*/",
    "??",
    " \n",
    "k".repeat(63),
    "k".repeat(64),
    "k".repeat(65),
  )
  [alone] = cut(everything, text) else panic("it isn't one token")
  scanner = Tokenizer(everything)
  for before in 0..70 {
    source = ";".repeat(before) + text + ";".repeat(70)
    tokens = scanner.tokenize(source)
    expect tokens.count() == before + 71
    expect tokens.get(before)
      == Token { kind: alone.0, start: before, end: before + text.size, text }
  }
}

test "the tokens after a wrong guess are right" {
  // The window takes e-x for a name, though the number has the e.
  language = Language { name_rest: Class.letters().plus(Class.of("- ")), operators: ["-", ";"] }
  expect pieces(language, "1e-x y \t ;".repeat(20)) == List.filled(20, "1e|-|x y |\t |;").join("|")
}

test "keywords that begin alike are told apart, whatever their size" {
  bytes = Class.of("a\0")
  names = List.filled_by(24, i => "{["", "\0", "a\0"][i % 3]}{"a".repeat(5 + i / 3)}")
  keywords = names.filter(name => name.size % 2 == 0)
  language = Language { name_start: bytes, name_rest: bytes, keywords }
  for name in names {
    index = keywords.find(name)
    expect cut(language, name.pad_end(30))[0] == (index.map(i => Kind.keyword(i)) else :name, name)
  }
}
