# Notes

## Rules that must always hold
1. Joining all the tokens gives my source back, byte for byte, whatever is in it. No token is empty.
2. Where a token begins, the longest operator that I declared always wins.
3. A keyword never matches part of a longer name, and a name that is a keyword is always reported as one. A name begins where the token before it ends. No operator ever takes the first letters of a name, so a keyword never matches the rest of one.
4. The vector tables classify all 256 byte values just as my declarations do.
5. A mistake in the source gives an error token, and the tokens go on after it. No source makes the tokenizer fail or panic, and a program that imports the package can prove that its calls never panic.
6. Where a token lies in the file, and how long it is, never changes how it's read.
7. A declaration is refused exactly when it has one of the faults below, or a list that's too long, and the refusal names a fault that it has.
8. A large source of ordinary text is cut on all cores, and their work is used.

## Other rules
- Where a token begins, a matching operator or opener comes before a name or a number, so `r"` can open a string and `->` can stand beside `-1`.
- No operator or opener is looked for inside a name, a number or a run of spaces. So if `-` is in `name_rest`, `a-=1` is `a-`, `=` and `1`, though `-=` is declared.
- The openers of strings and comments compete with operators for the longest match. So `//` opens a comment though `/` is an operator, and an operator `//=` beats that comment.
- An operator that is spelled as a name, as `in` is, is refused, since it would cut `index` in two. The author declares a keyword.
- A declaration is refused if:
  - a byte is in two of `spaces`, `name_start` and `number_start`
  - a keyword isn't spelled as a name
  - an operator or an opener begins with a space, or is spelled as a name or as a plain number. To have line breaks as tokens, take LF out of `spaces` and declare it as an operator.
  - an operator ends like a name: some ending of it is one byte of `name_start`, and then only bytes of `name_rest`, or nothing. So `!is`, `not in`, `@v2` and `<_` are refused, and `.and.`, `@1` and `r#` aren't. One that is wholly a name or a number gets the refusal above. Openers and closers may end like a name.
  - a keyword is declared twice, or a spelling is twice among the operators and openers
  - an operator, an opener or a closer is empty
  - a string's closer begins with its escape byte, or has a CR or an LF though the string is of one line
- Keywords are case-sensitive.
- A number's form isn't checked, so `1.2.3` and `1abc` are numbers, and `0xe+1` is one number unless `exponent_marks` is empty. The digit after a joiner or a sign is an ASCII digit, whatever the classes are.
- A line ends at LF or CR LF, and not at a CR alone. A line comment or an unclosed string stops before that break, even after an escape.
- The source needn't be UTF-8, and a byte order mark gets no special treatment.
