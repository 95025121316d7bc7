# Notes

## Open questions
- **Does a comment or a string count when "the longest operator wins"?** Operators and the openers of strings and comments compete as one set, so `//` opens a comment though `/` is an operator, and an operator `//=` beats that comment.
- **What if an operator is spelled like a name, as `in` is?** If it always won, it would cut `index` in two. So the declaration is refused, and the author declares a keyword.

## Rules that must always hold
1. Joining all the tokens gives my source back, byte for byte, whatever is in it. No token is empty.
2. The longest operator that I declared always wins.
3. A keyword never matches part of a longer name, and a name that is a keyword is always reported as one.
4. The vector tables classify all 256 byte values just as my declarations do.
5. A mistake in the source gives an error token, and the tokens go on after it. No source makes the tokenizer fail or panic.
6. Where a token lies in the file, and how long it is, never changes how it's read.
