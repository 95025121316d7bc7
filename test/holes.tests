// Strings with holes and literals.

import tokenizer { Hole, Language, StringStyle, Tokenizer }
import ./helpers { labeled_pieces, refusal_of }
import ./languages { dollar, quoted, templates }

fn with_first_style(style: StringStyle) -> Language {
  Language { ..templates, strings: [style] + templates.strings[1..] }
}

test "two styles may have the same hole, and a literal may begin with the closer" {
  expect refusal_of(with_first_style(quoted)) is none
  expect refusal_of(with_first_style(StringStyle { ..quoted, literals: [`""`] })) is none
}

test "a hole opener or a literal can't be empty" {
  style = each(
    StringStyle { ..quoted, literals: [""] },
    StringStyle { ..quoted, holes: [Hole { ..dollar, open: "" }] },
  )

  expect refusal_of(with_first_style(style))
    == "the string that opens with `\"` has an empty hole opener or literal"
}

test "a spelling can't be twice among a style's hole openers and literals" {
  style = each(
    StringStyle { ..quoted, literals: [`${`] },
    StringStyle { ..quoted, holes: [dollar, Hole { open: `${`, close: ")" }] },
    StringStyle { ..quoted, holes: [], literals: [`${`, "$$", `${`] },
  )

  expect refusal_of(with_first_style(style)) == "`$\{` is declared twice"
}

test "a string's closer can't begin with a hole opener or a literal" {
  style = each(
    StringStyle { ..quoted, literals: [`"`] },
    StringStyle { ..quoted, close: `">`, literals: [`"`] },
    StringStyle { ..quoted, holes: [Hole { ..dollar, open: `"` }] },
  )

  expect refusal_of(with_first_style(style))
    == "the hole opener or literal `\"` begins its string's closer, so it would never close"
}

test "a hole's closer and brackets have to be different operators" {
  (hole, message) = each(
    (Hole { ..dollar, close: "]" }, "`]` is a hole's closer or bracket, but isn't an operator"),
    (Hole { ..dollar, close: "#" }, "`#` is a hole's closer or bracket, but isn't an operator"),
    (
      Hole { ..dollar, brackets: ["(", "["] },
      "`[` is a hole's closer or bracket, but isn't an operator",
    ),
    (Hole { ..dollar, brackets: [`}`] }, "`}` is both a hole's closer and one of its brackets"),
  )

  expect refusal_of(with_first_style(StringStyle { ..quoted, holes: [hole] })) == message
}

// A source has ⏎ for LF.
fn expect_cut(source: Str, expected: Str) {
  expect labeled_pieces(templates, source.replace("⏎", "\n")) == expected.replace("⏎", "\n")
}

test "the code in a hole is cut between a head and a tail" {
  expect_cut(
    `"web-${f(m, "a#b")}-x"`,
    `head0 "web-${|name f|op2 (|name m|op4 ,|space  |string0 "a#b"|op3 )|tail0 }-x"`,
  )

  expect_cut(`"${}%{true}"`, `head0 "${|middle0 }%{|keyword0 true|tail0 }"`)
}

test "only a hole's own brackets pair with its closer" {
  expect_cut(
    `"${{k="${v}"}/*}*/?}"`,
    `head0 "${|op0 {|name k|op5 =|head0 "${|name v|tail0 }"|op1 }|comment1 /*}*/`
      + `|unexpected_bytes ?|tail0 }"`,
  )

  expect_cut(`"${f(a}"`, `head0 "${|name f|op2 (|name a|tail0 }"`)
  expect_cut(`"${{'\({)'}}"`, `head0 "${|op0 {|head2 '\(|op0 {|tail2 )'|op1 }|tail0 }"`)
}

test "hole openers and literals are tried before the escape" {
  expect_cut(`"$${a} \${b} $c }"`, `string0 "$${a} \${b} $c }"`)
  expect_cut(`'\\(a)'`, `string2 '\\(a)'`)
  expect_cut(`'\(f(a))'`, `head2 '\(|name f|op2 (|name a|op3 )|tail2 )'`)
  expect_cut(`"\$${a}"`, `head0 "\$${|name a|tail0 }"`)
}

test "a literal may begin with the closer" {
  language = with_first_style(StringStyle { ..quoted, holes: [], literals: [`""`] })
  expect labeled_pieces(language, `"a""b"`) == `string0 "a""b"`
}

test "the longest hole opener or literal wins" {
  language = with_first_style(StringStyle { ..quoted, literals: ["$", `${{`] })
  expect labeled_pieces(language, `"$${{$${a}"`) == `head0 "$${{$${|name a|tail0 }"`
}

test "a one-line string that doesn't close on its line is one error" {
  expect_cut(`x="a${b"⏎y`, `name x|op5 =|unclosed_string "a${b"|space ⏎|name y`)
  expect_cut(`"${a # b}"`, `unclosed_string "${a # b}"`)
  expect_cut(
    `"${a/*⏎*/}"`,
    `unclosed_string "${a/*|space ⏎|unexpected_bytes *|unexpected_bytes /`
      + `|op1 }|unclosed_string "`,
  )
  expect_cut(`"${"""⏎a`, `unclosed_string "${"""|space ⏎|name a`)
  expect labeled_pieces(templates, `"${a` + "\r\nb")
    == `unclosed_string "${a` + "|space \r\n|name b"
}

test "a literal can't carry a one-line string over a line break" {
  language = with_first_style(StringStyle { ..quoted, literals: ["\\\n"] })
  expect labeled_pieces(language, "\"a\\\nb") == "unclosed_string \"a\\|space \n|name b"
}

test "the outermost string that can't go on is the error" {
  expect_cut(`"""a${⏎"b${c⏎}d"""`, `head1 """a${|space ⏎|unclosed_string "b${c|space ⏎|tail1 }d"""`)

  expect_cut(`"""a${⏎"b${c⏎}d`, `unclosed_string """a${⏎"b${c⏎}d`)
  expect_cut(`"""${'\("""${"a⏎}"""`, `head1 """${|unclosed_string '\("""${"a|space ⏎|tail1 }"""`)
}

test "the longest operator still wins in a hole" {
  expect_cut(`"${a}}"`, `head0 "${|name a|tail0 }}"`)

  doubled = Language { ..templates, operators: templates.operators + [`}}`] }
  expect labeled_pieces(doubled, `"${a}}"`) == `unclosed_string "${a}}"`
}

test "no piece of a string is trivia" {
  tokens = Tokenizer(templates).tokenize(`"${}${}"`)
  expect tokens.iter().map(token => token.is_trivia()) == [false, false, false]
}
