// Line comments and block comments, and then block comments whose openers begin alike.

import tokenizer { CommentStyle, Language, StringStyle, Tokenizer }
import ./helpers { cut, cut_without_spaces, pieces }
import ./languages { c_like }

const commented = Language {
  operators: ["/", "*", "//="],
  strings: [StringStyle { open: `"`, close: `"` }],
  comments: [:line("//"), :block("/*", "*/")],
}

test "a line comment stops before the line break" {
  line_break = each("\n", "\r\n")
  expect cut(commented, "// a\r\"b\\{line_break}//")
    == [(:comment(0), "// a\r\"b\\"), (:space, line_break), (:comment(0), "//")]
}

test "an opener keeps its own CR" {
  expect cut(Language { comments: [:line("#\r")] }, "#\r\n")
    == [(:comment(0), "#\r"), (:space, "\n")]
}

test "a block comment ends at its first closer, or is an error" {
  expect pieces(commented, "/**//* /*\n **/*/") == "/**/|/* /*\n **/|*|/"
  expect cut(commented, "/*/\na") == [(:error(:unclosed_comment), "/*/\na")]
}

test "openers compete with operators, and mean nothing in a string" {
  expect pieces(commented, `a/b//=c"//"//d`) == `a|/|b|//=|c|"//"|//d`
}

test "spaces and comments are trivia, and errors aren't" {
  tokens = Tokenizer(commented).tokenize("a /**/ /*")
  expect tokens.iter().map(token => token.is_trivia()) == [false, true, true, true, false]
}

test "a comment that couldn't be opened or closed is refused" {
  expect Tokenizer(Language { ..commented, operators: ["//"] }) fails :declared_twice("//")
  expect Tokenizer(Language { comments: [:line("rem")] }) fails :symbol_is_name_or_number("rem")
  expect Tokenizer(Language { comments: [:block("/*", "")] }) fails :empty_symbol
}

fn with_comments(comments: [CommentStyle]) -> Language { Language { ..c_like, comments } }

test "an empty comment hides no code, though a longer opener matches" {
  expect cut_without_spaces(c_like, "a /**/ b = 1; /* c */ d") == [
    (:name, "a"),
    (:comment(0), "/**/"),
    (:name, "b"),
    (:operator(0), "="),
    (:number, "1"),
    (:operator(1), ";"),
    (:comment(0), "/* c */"),
    (:name, "d"),
  ]
}

expect cut(c_like, "/**/") == [(:comment(0), "/**/")]
expect cut(with_comments(c_like.comments.reversed()), "/**/") == [(:comment(1), "/**/")]

test "an empty comment closes in a hole too" {
  expect cut(c_like, `"${a/**/}"`)
    == [(:string_head(0), `"${`), (:name, "a"), (:comment(0), "/**/"), (:string_tail(0), `}"`)]
}

test "of the shorter comments that close across the opener's end, the longest opener is taken" {
  three: List<CommentStyle> = [:block("/*", "*/"), :block("/**", "*/"), :block("/***", "*/")]
  comments = if each(true, false) { three } else { three.reversed() }
  expect cut(with_comments(comments), "/***/a") == [(:comment(1), "/***/"), (:name, "a")]
}

test "the shorter comment ends at its own closer, and needn't be empty" {
  language = with_comments([:block("(*", "*)))"), :block("(*!*", "!"), :block("(*!", "?")])
  expect cut(language, "(*!*)))a") == [(:comment(0), "(*!*)))"), (:name, "a")]
}

test "the longer opener wins unless the shorter comment closes across its end" {
  closed = each("/***/", "/** a */")
  expect cut(c_like, closed) == [(:comment(1), closed)]

  unclosed = each("/*/", "/**")
  expect cut(c_like, unclosed) == [(:error(:unclosed_comment), unclosed)]
  expect cut(with_comments([:block("/**", "*/")]), "/**/") == [(:error(:unclosed_comment), "/**/")]
  expect cut(with_comments([:block("%", "%"), :block("%%", "%%")]), "%%a%%")
    == [(:comment(1), "%%a%%")]
}

test "only the shorter comment's first closer counts" {
  expect cut(with_comments([:block("(", "**"), :block("(**", ")")]), "(***)")
    == [(:comment(1), "(***)")]
}

test "an operator, a string or a line comment never gives way to a shorter comment" {
  plain = with_comments([:block("/*", "*/")])
  expect cut(Language { ..plain, operators: plain.operators + ["/**"] }, "/**/")
    == [(:operator(6), "/**"), (:error(:unexpected_bytes), "/")]
  expect cut(Language { ..plain, strings: [StringStyle { open: "/**", close: "!" }] }, "/**/!")
    == [(:string(0), "/**/!")]
  expect cut(with_comments([:block("/*", "*/"), :line("/**")]), "/**/a") == [(:comment(1), "/**/a")]
}

test "a block comment never gives way to a shorter string" {
  style = StringStyle { open: "/*", close: "*/", escape: :nothing, is_multiline: true }
  expect cut(Language { strings: [style], comments: [:block("/**", "*/")] }, "/**/ */")
    == [(:comment(0), "/**/ */")]
}
