# Notes

## Rules that must always hold
1. Joining all the tokens gives my source back, byte for byte, whatever is in it. No token is empty.
2. Where a token begins, the longest operator that I declared always wins, in a hole too. So a declared `}}` isn't two closers.
3. A keyword never matches part of a longer name, and a name that is a keyword is always reported as one. A name begins where the token before it ends. No operator ever takes the first letters of a name, so a keyword never matches the rest of one.
4. The vector tables classify all 256 byte values just as my declarations do.
5. A mistake in the source gives an error token, and the tokens go on after it. No source makes the tokenizer fail or panic, and a program that imports the package can prove that its calls never panic.
6. Where a token lies in the file, and how long it is, never changes how it's read.
7. A declaration is refused exactly when it has one of the faults below, or a list that's too long, and the refusal names a fault that it has.
8. A large source of ordinary text is cut on all cores, and their work is used, even if it has holes, many multiline strings or no line break. Where to divide it is a guess, which may be wrong but never changes its tokens.
9. Every head has exactly one later tail of its style, middles come only between them, and strings nest properly, whatever the source. My parser never meets half a string.
10. Code in a hole is cut just as it is outside a string.
11. Nesting has no limit, and time grows in step with the source, whether its strings close or not.
12. A language without holes or literals pays nothing for them.
13. My parser sees the same tokens in a file, whether or not its editor put a byte order mark in front. With the mark, each is just three bytes later. The one exception is an operator that I declared with the mark in front, which wins by rule 2.
14. Ordinary text with no byte order mark is cut as fast as if none were looked for, even if its names begin with the byte EF.
15. Reading the tokens in order takes a few nanoseconds for each, in strings with holes too.

## Other rules
- Where a token begins, a matching operator or opener comes before a name or a number, so `r"` can open a string and `->` can stand beside `-1`.
- No operator or opener is looked for inside a name, a number or a run of spaces. So if `-` is in `name_rest`, `a-=1` is `a-`, `=` and `1`, though `-=` is declared.
- The openers of strings and comments compete with operators for the longest match. So `//` opens a comment though `/` is an operator, and an operator `//=` beats that comment.
- Where the longest match opens a block comment, a shorter block comment is taken instead if its first closer begins inside that opener and ends after it. Of several, it's the one with the longest opener. So with `/*` and `/**`, `/**/` is a whole comment of the first style.
- An operator that is spelled as a name, as `in` is, is refused, since it would cut `index` in two. The author declares a keyword.
- A declaration is refused if:
  - a byte is in two of `spaces`, `name_start` and `number_start`
  - a keyword isn't spelled as a name
  - an operator or an opener begins with a space, or is spelled as a name or as a plain number. To have line breaks as tokens, take LF out of `spaces` and declare it as an operator.
  - an operator ends like a name: some ending of it is one byte of `name_start`, and then only bytes of `name_rest`, or nothing. So `!is`, `not in`, `@v2` and `<_` are refused, and `.and.`, `@1` and `r#` aren't. One that is wholly a name or a number gets the refusal above. Openers and closers may end like a name.
  - a keyword is declared twice, or a spelling is twice among the operators and openers
  - an operator, an opener or a closer is empty
  - a string's closer begins with its escape byte, or has a CR or an LF though the string is of one line
  - a hole's opener or a literal is empty, or a spelling is twice among those of one style
  - a string's closer begins with one of its style's hole openers or literals, or is one
  - a hole's closer or bracket isn't a declared operator, or its closer is among its brackets
- At each place in a string's text, the longest of its style's hole openers and literals is tried first, and only then the escape and the closer. So `\(` can open a hole, and `\${` stays text.
- Each of a hole's brackets, as an operator token directly in that hole, pairs with one later closer, which stays an operator. The first closer with no bracket to pair with ends the hole. Other operators aren't counted.
- A one-line string must close on its own line, holes and all, and any string must close before the source ends. One that doesn't is a single `unclosed_string`, and nothing inside it is reported. If several are open there, the outermost one that can't go on is the error. So an unclosed one-line string in a hole of a multiline string spoils only the rest of its line, and that hole goes on.
- A literal, a hole's opener or an operator that runs over a line break still matches in a one-line string, which is then unclosed at that break.
- Keywords are case-sensitive.
- A number's form isn't checked, so `1.2.3` and `1abc` are numbers. The digit after a joiner or a sign is an ASCII digit, whatever the classes are.
- After an `x` or an `X` in the same number, `e` and `E` aren't exponent marks, whatever the classes are. So `0x7E+1` is a sum, unless `+` is a joiner or in `number_rest`. Other marks still work there, as `p` may in `0x1.8p-2`.
- A number may take a word's first letters. If `number_rest` has `e` and not `l`, `1else` is `1e` and `lse`.
- A line ends at LF or CR LF, and not at a CR alone. A line comment or an unclosed string stops before that break, even after an escape.
- The source needn't be UTF-8.
- Where a token begins, a byte order mark (EF BB BF) is a `:space` of just those three bytes, whatever the classes are. That's so anywhere in a file, and not just at its start. A declared operator that begins with the mark wins where it's spelled, but an opener that does never matches. Offsets and columns count its bytes.
- A byte order mark ends a run of unexpected bytes. None is looked for inside a name, a number, a run of spaces, a string's text or a comment. So if names may have bytes over 127, a mark in the middle of one is part of it.
- One core may cut a single huge string with all its holes. Rule 8 is about sharing out a source between its strings, and README.md lists the other kinds that are left to one core.
