# Notes

## Rules that must always hold
1. Joining all the tokens gives my source back, byte for byte, whatever is in it. No token is empty.
2. Where a token begins, the longest operator that I declared always wins, in a hole too. So a declared `}}` isn't two closers.
3. A keyword never matches part of a longer name, and a name that is a keyword is always reported as one. A name begins where the token before it ends, and no operator ever takes its first letters.
4. The vector tables classify all 256 byte values just as my declarations do.
5. A mistake in the source gives an error token, and the tokens go on after it. No source makes the tokenizer fail or panic, and a program that imports the package can prove that its calls never panic.
6. Where a token lies in the file, how long it is, and how the file is divided among the cores never change how it's read. Code in a hole is cut just as it is outside a string.
7. A declaration is refused exactly when it has one of the faults below, and the refusal names a fault that it has.
8. A large source of ordinary text is cut on all cores, and their work is used, even if it has holes, many multiline strings or no line break. The exceptions are under "Time and memory".
9. Every head has exactly one later tail of its style, middles come only between them, and strings nest properly, whatever the source. My parser never meets half a string.
10. Nesting has no limit, and time grows in step with the source, whether its strings close or not.
11. Wherever a token begins, a byte order mark (EF BB BF) is a `:space` of just those three bytes, whatever the classes are, and it ends a run of unexpected bytes. So my parser sees the same tokens whether or not an editor put one in front of a file, each just three bytes later. Columns count its bytes too. An operator of mine that begins with one wins by rule 2, but such an opener never matches. None is looked for inside a name, a number, a run of spaces, a string's text or a comment.
12. Reading the tokens in order takes a few nanoseconds for each, in strings with holes too.

## Refusals
A declaration is refused if:
- one of its four lists has more than 8,192 entries
- a byte is in two of `spaces`, `name_start` and `number_start`
- a keyword isn't spelled as a name
- an operator or an opener begins with a space, or is spelled as a name or as a plain number. To have line breaks as tokens, take LF out of `spaces` and declare it as an operator.
- an operator ends like a name: some ending of it is one byte of `name_start`, and then only bytes of `name_rest`, or nothing. So `!is`, `not in`, `@v2` and `<_` are refused, and `.and.`, `@1` and `r#` aren't. One that is wholly a name or a number gets the refusal above. In place of `!is`, declare `!` and the keyword `is`.
- a keyword is declared twice, or a spelling is twice among the operators and openers
- an operator, an opener or a closer is empty
- a string's closer begins with its escape byte, or has a CR or an LF though the string is of one line
- a hole's opener or a literal is empty, or a spelling is twice among those of one style
- a string's closer begins with one of its style's hole openers or literals, or is one
- a hole's closer or bracket isn't a declared operator, or its closer is among its brackets

## Other rules
### Operators and openers
- Where a token begins, a matching operator or opener comes before a name or a number, so `r"` can open a string and `->` can stand beside `-1`. None is looked for inside a name, a number or a run of spaces. So if `-` is in `name_rest`, `a-=1` is `a-`, `=` and `1`, though `-=` is declared.
- The openers of strings and comments compete with operators for the longest match. So `//` opens a comment though `/` is an operator, and an operator `//=` beats that comment.
- Where the longest match opens a block comment, a shorter block comment is taken instead if its first closer begins inside that opener and ends after it. Of several, it's the one with the longest opener. So with `/*` and `/**`, `/**/` is a whole comment of the first style.

### Names and numbers
- Keywords are case-sensitive.
- A number, an opener or a closer may take a word's first letters, and the rest can then be a keyword. If `number_rest` has `e` and not `l`, `1else` is `1e` and `lse`. The closer `=end` matches in `=endif`, and leaves `if`.
- A number's form isn't checked, so `1.2.3` and `1abc` are numbers. The digit after a joiner or a sign is an ASCII digit, whatever the classes are.
- After an `x` or an `X` in the same number, `e` and `E` aren't exponent marks, whatever the classes are. Other exponent marks still work there, as `p` may in `0x1.8p-2`.

### Strings and comments
- A line comment or an unclosed one-line string stops before its line's LF or CR LF.
- At each place in a string's text, the longest of its style's hole openers and literals is tried first, and only then the escape and the closer. So `\(` can open a hole, and `\${` stays text.
- Each of a hole's brackets, as an operator token directly in that hole, pairs with one later closer, which stays an operator. The first closer with no bracket to pair with ends the hole. Other operators aren't counted.
- A one-line string must close on its own line, holes and all, and any string must close before the source ends. That's so even if a literal, a hole's opener or an operator runs over the line break, though it still matches. If several strings are open there, the outermost one that can't go on is the error. So an unclosed one-line string in a hole of a multiline string spoils only the rest of its line, and that hole goes on.

### Time and memory
- One core may cut all or much of these:
  - a token of more than about 256 KB, or a string of that size with all its holes
  - what follows such a token on the same line, up to the next quote
  - strings that open and close alike, if they're in a fifth such style, or in holes of their own style that go over several lines
- Strings that open and close alike may be cut twice if they're over 16 KB each, or if nothing tells their openers from their closers, as when each quote is alone on its line with no `=`, `:` or `(` before it. Where the guesses about them are right about as often as wrong, part of the second cut falls to one core.
- Until an outermost string with holes ends, each token in it takes 16 bytes, and each string that's open takes 48. A head, a middle or a tail takes 18 bytes in the result.
- A token that's looked at by itself is compared with every operator and opener that begins with the same byte, which takes up to about 18 µs if there are 8,192. A very long operator or closer costs its length each time it nearly matches. A style's hole openers and literals are tried in turn too, and so are a hole's brackets.
