# Reviews

## 2027-01-07, at 9c5a0aa
I found no wrong token and no panic. There's one bug, and it only costs time.

What I tried, from a program that imports the package:
- Eight languages (like JavaScript, Python, HCL, SQL, JSON, TOML and Swift, and one with 8,192 entries in each list), against a separate tokenizer that I wrote. That was over 10,000 random sources of up to 2 MB, with byte order marks, CR LF and bad UTF-8, in the AVX-512, AVX2 and development builds. `get`, `iter()` and `Lines` all agreed with it.
- 24 sources that invite quadratic time, at 4 and 32 MB. Time grew in step with the size.
- A source of 4.4 GB, one tokenizer shared by a parallel loop, the README's examples, slow/importer.sh, and the gaps that README.md and NOTES.md name.

### Bug: with many multiline strings, the other cores' work is thrown away
**Input.** The operator `=`, and a multiline string style that opens and closes with `"""`. The source repeats this entry of 855 bytes: the line `body = """`, 20 lines of `the quick brown fox jumps over a lazy dog`, and the line `"""`.

**Right answer.** It's cut on all cores and their work is used, by rule 8 in NOTES.md. It's ordinary text, with thousands of small strings, so the exception for a single huge string doesn't apply.

**What happened.** The tokens are right, but at 4 MB, 13 of the 15 stretches are cut again on one core, one after another. The project's own check, `cut_on_all_cores` in src/stretches.tests, fails on this source. Strings with holes suffer too. These are the times for 40 MB on four cores:

| Source | Time | With a closer that differs from the opener | Forty times one undivided megabyte, on one core |
|-|-|-|-|
| The one above | 16 ms | 4 ms | 6 ms |
| Strings in backticks, each with ten lines of `  <li>${name}</li>` | 345 ms | 121 ms | 225 ms |

### For the owner to decide
Each of these follows the written rules, or is only about speed, but could hurt a user. The first six give no error token.
1. With the block comments `/*` and `/**`, both closed by `*/`, the empty comment `/**/` doesn't close, since the longer opener wins. In `a /**/ b = 1; /* c */ d`, all between `a` and `d` is one comment.
2. An opener or a closer that ends like a name cuts a word. With the line comment `@rem`, the line `@remove = 1` is a comment. With `=begin` and `=end`, `x=beginning` opens one. The hole opener `$v` leaves the name `alue` of `$value`.
3. A CR alone ends no line. So in a file with those line endings, the first `#` comment takes all the rest.
4. With names that may have bytes over 127, a byte order mark just after a name joins it. If a file that ends in `a` is joined to one that begins with a mark and `import`, that's all one name.
5. The operator `//=` beats the comment `//`, so the banner `//=== a ===` is code.
6. A keyword can match the end of a word that a number began. If `number_rest` is the digits and `x`, `1xelse` is `1x` and the keyword `else`. With ASCII names, `caféif` also ends in the keyword `if`, though after an error for `é`.
7. A class holds bytes, so `Class.of` with a character outside ASCII lets in parts of others. With `é` added to names, `è` is a name of half a character and then an unexpected byte.
8. Once `}}` is an operator, `"${{a}}"` is an unclosed string. So is `f"{x:#x}"` where `#` begins a comment.
9. A source with no line breaks is cut on one core, though rule 8 makes no exception for it. 38 MB of JSON on one line takes 21 ms on one core or four, where 55 MB of the same data, indented, takes 7.
10. `iter()` is far slower over heads and tails than the 1.5 ns a token that README.md gives. Two million lines of `k = "a${b}c"` take 126 ms to cut and 516 ms to read, which is 32 ns a token. Without the holes it's 2 ns.
