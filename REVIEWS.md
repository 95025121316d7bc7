# Reviews

## 2027-01-07, at 9c5a0aa
I found no wrong token and no panic. There's one bug, and it only costs time.

What I tried, from a program that imports the package:
- Eight languages (like JavaScript, Python, HCL, SQL, JSON, TOML and Swift, and one with 8,192 entries in each list), against a separate tokenizer that I wrote. That was over 10,000 random sources of up to 2 MB, with byte order marks, CR LF and bad UTF-8, in the AVX-512, AVX2 and development builds. `get`, `iter()` and `Lines` all agreed with it.
- 24 sources that invite quadratic time, at 4 and 32 MB. Time grew in step with the size.
- A source of 4.4 GB, one tokenizer shared by a parallel loop, the README's examples, slow/importer.sh, and the gaps that README.md and NOTES.md name.

### Bug: with many multiline strings, the other cores' work is thrown away
**Input.** The operator `=`, and a multiline string style that opens and closes with `"""`. The source repeats this entry of 855 bytes: the line `body = """`, 20 lines of `the quick brown fox jumps over a lazy dog`, and the line `"""`.

**Right answer.** It's cut on all cores and their work is used, by rule 8 in NOTES.md. It's ordinary text, with thousands of small strings, so the exception for a single huge string doesn't apply.

**What happened.** The tokens are right, but at 4 MB, 13 of the 15 stretches are cut again on one core, one after another. The project's own check, `cut_on_all_cores` in src/stretches.tests, fails on this source. Strings with holes suffer too. These are the times for 40 MB on four cores:

| Source | Time | With a closer that differs from the opener | Forty times one undivided megabyte, on one core |
|-|-|-|-|
| The one above | 16 ms | 4 ms | 6 ms |
| Strings in backticks, each with ten lines of `  <li>${name}</li>` | 345 ms | 121 ms | 225 ms |

### For the owner to decide
Each of these follows the written rules, or is only about speed, but could hurt a user. The first six give no error token.
1. With the block comments `/*` and `/**`, both closed by `*/`, the empty comment `/**/` doesn't close, since the longer opener wins. In `a /**/ b = 1; /* c */ d`, all between `a` and `d` is one comment.
2. An opener or a closer that ends like a name cuts a word. With the line comment `@rem`, the line `@remove = 1` is a comment. With `=begin` and `=end`, `x=beginning` opens one. The hole opener `$v` leaves the name `alue` of `$value`.
3. A CR alone ends no line. So in a file with those line endings, the first `#` comment takes all the rest.
4. With names that may have bytes over 127, a byte order mark just after a name joins it. If a file that ends in `a` is joined to one that begins with a mark and `import`, that's all one name.
5. The operator `//=` beats the comment `//`, so the banner `//=== a ===` is code.
6. A keyword can match the end of a word that a number began. If `number_rest` is the digits and `x`, `1xelse` is `1x` and the keyword `else`. With ASCII names, `caféif` also ends in the keyword `if`, though after an error for `é`.
7. A class holds bytes, so `Class.of` with a character outside ASCII lets in parts of others. With `é` added to names, `è` is a name of half a character and then an unexpected byte.
8. Once `}}` is an operator, `"${{a}}"` is an unclosed string. So is `f"{x:#x}"` where `#` begins a comment.
9. A source with no line breaks is cut on one core, though rule 8 makes no exception for it. 38 MB of JSON on one line takes 21 ms on one core or four, where 55 MB of the same data, indented, takes 7.
10. `iter()` is far slower over heads and tails than the 1.5 ns a token that README.md gives. Two million lines of `k = "a${b}c"` take 126 ms to cut and 516 ms to read, which is 32 ns a token. Without the holes it's 2 ns.

## 2027-01-07, at 44ee146
I found no new bug. The code hasn't changed since the review above, so its bug is still open.

What I tried, which that review didn't:
- Real files, against their languages' own tokenizers: 7,708 of Go's (90 MB) and 1,786 of Python's (32 MB), with f-strings declared as holes. Each difference that I saw follows the written rules. Those that could hurt are 8 above, which spoils a line in six of Python's files, and 12, 13 and 15 below.
- The JavaScript, Wasm and `--min` builds, each against tests/model.stet on 2,400 random sources and four of 1.5 MB. All agreed. JavaScript cuts under 10 MB a second, and Wasm about 200. I couldn't try ARM, macOS or Windows, whose runtimes aren't installed here.
- An importer's tests and release, a `Tokenizer` as a constant, and a parser that stores and copies the iterator.
- Sixteen tasks that share a tokenizer on large sources, calls after one that a CPU or memory limit stopped, and calls from Python's threads and after a fork.
- Memory on sources of 100 MB. It doesn't grow over 30 calls. One multiline string's hole that's left open at the top takes it from 0.35 to 1.3 GB, as README.md warns.
- The time for each of Go's operators, and for the same operators in another order.

### For the owner to decide
The numbers go on from the list above. The first is only about speed, and the others follow the written rules. Of those, only the last gives an error token.

11. Declaring one operator can make another 16 times slower, and their order decides which. README.md's list of the tokens that are looked at one by one has none of the cases below, and src/language.stet says that the order only decides each operator's number. These are for 900 KB of one repeated line, on one core:

    | Declaration | Line | MB a second | With this instead | MB a second |
    |-|-|-|-|-|
    | The operators `}}`, `=`, `==`, `{`, `}` | `a = 1` | 92 | `}}` last, which slows `}` instead | 1,549 |
    | The operators `<`, `<<`, `\|`, `\|\|` | `a \|\| b` | 112 | No `<<` | 1,615 |
    | `'` is a quote, and is in `name_rest` | `a 'b' c` | 119 | It isn't in `name_rest` | 1,337 |
    | `number_start` and `number_rest` are `0` and `1` | `10 11 0` | 54 | The defaults | 2,097 |

12. With the default classes, `0x7E+1` is one number, though `0x7F+1` is three tokens. Go's own regexp/exec_test.go has that very text. The way out, an empty `exponent_marks`, cuts `1e-9` in three.
13. A joiner needs a digit after it, and can't begin a number. So `1.` and `.5` are each a number and an operator, while `t.0.1` ends in the number `0.1`. Those real files have 780 numbers like the first two.
14. With `Class.non_ascii()` in names, every character outside ASCII is a letter. `import`, a no-break space and `os` are one name, and so are `“hello”` and `x≤y`. Such a language can't declare the operator `≤` or the opener `«`, since both are refused as names.
15. Nothing lets a one-line string go on after a backslash and a line break, as C's and Python's do. The next line is then read inside out. After `a = "b\`, the line `c" d = "e"` gives the name `c`, the string `" d = "`, the name `e` and an unclosed string.
