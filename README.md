# tokenizer
The first stage of a parser for a small language, as a Stet package. You declare character classes, keywords, operators, strings and comments, and it builds lookup tables that SIMD code cuts text by. Every space and comment is kept, and a mistake becomes an error token, so a parser can carry on.

Add it with `stet add DIR you/tokenizer`, where DIR is this folder. Only x86-64 has been tried.

```stet
import you/tokenizer { Language, Lines, StringStyle, Tokenizer }

fn main() {
  scanner = Tokenizer(Language {
    keywords: ["true", "false"],
    operators: ["=", "==", "[", "]", ","],
    strings: [StringStyle { open: `"`, close: `"` }],
    comments: [:line("#"), :block("/*", "*/")],
  })

  source = "debug = true  # for now\nname = \"oops"
  tokens = scanner.tokenize(source)
  lines = Lines(source)
  for token in tokens.iter() {
    if token.is_trivia() { continue }
    Console.print("{lines.position(token.start)} {token.kind} {token.text.utf8_lossy()}")
  }
}
```
```text
1:1 name debug
1:7 operator(0) =
1:9 keyword(0) true
2:1 name name
2:6 operator(0) =
2:8 error(unclosed_string) "oops
```
demo/main.stet is a longer example. Build it with `stet build demo/main.stet -o tmp/demo`.

## Declaring a language
| Field of `Language` | Default | Meaning |
|-|-|-|
| `spaces` | Space, tab, CR, LF | A run of these is one token. |
| `name_start`, `name_rest` | Letters and `_`, then digits too | A name is one byte of the first, and a run of the second. |
| `number_start`, `number_rest` | Digits, then letters and `_` too | The same for a number, so `0xff` and `10ms` are one token each. |
| `number_joiners` | `.` | A number goes on over one if a digit follows: `1.5`, but not `1..5`. |
| `exponent_marks` | `e`, `E` | After one, a number goes on over `+` or `-` if a digit follows. `e` and `E` don't count after an `x` or an `X` in the same number, so `0x7E+1` is a sum. |
| `keywords` | None | Names that get a kind of their own. |
| `operators` | None | Any other fixed spellings. The longest wins. None may end like a name. |
| `strings` | None | `StringStyle { open, close, escape, is_multiline, holes, literals }`. The escape is `:prefix('\\')` unless you choose another byte, `:doubled_close` or `:nothing`. |
| `comments` | None | `:line(open)`, or `:block(open, close)`, which doesn't nest. |

The fields above `keywords` are each a `Class`, which is a set of bytes. Make one with `Class.of("_-")`, `range('a', 'f')`, `matching(test)`, `letters()`, `digits()`, `non_ascii()` or `empty()`, and join two with `a.plus(b)`. Each of the four lists can have 8,192 entries.

`Tokenizer(language)` fails with a `LanguageError` if the declaration is ambiguous or can't work, such as an operator `in` that would cut the name `index`. An operator that only ends like a name is refused too, since `!is` would cut `!isEmpty`. Declare `!` and the keyword `is` instead. NOTES.md has the finer rules.

The openers and closers of strings and comments may end like a name, as `=begin` and `=end` do. They match even where a word goes on, so `=endif` closes that comment and leaves `if`.

With the block comments `/*` and `/**`, the empty comment `/**/` is a whole one of the first style. The longer opener gives way like that only if the shorter comment's first closer begins inside it and ends after it.

## Code inside strings
A string style may list holes, and literals that stay text. A hole's closer has to be one of your operators, and so do the brackets that it also closes.

```stet
import you/tokenizer { Hole, Language, StringStyle, Tokenizer }

fn main() {
  scanner = Tokenizer(Language {
    operators: [`{`, `}`, "(", ")"],
    strings: [StringStyle {
      open: `"`,
      close: `"`,
      holes: [Hole { open: `${`, close: `}`, brackets: [`{`] }],
      literals: [`$${`],
    }],
  })

  for token in scanner.tokenize(`"web-${f("a")}.${zone}-$${x}"`).iter() {
    Console.print("{token.kind} {token.text.utf8_lossy()}")
  }
}
```
```text
string_head(0) "web-${
name f
operator(2) (
string(0) "a"
operator(3) )
string_middle(0) }.${
name zone
string_tail(0) }-$${x}"
```
- In a string's text, the longest hole opener or literal is tried before the escape and the closer. So `\(` can open a hole, and `\${` stays text.
- A hole is cut as any code is, with spaces, comments, errors and further strings, to any depth. It ends at the first closer that no bracket in that hole is waiting for. The longest operator still wins, so if you declare `}}`, it isn't two closers.
- A one-line string must close on its own line, holes and all, and any string before the source ends. One that doesn't is a single `unclosed_string`, with nothing reported inside it, so every head has its tail.

## Reading the tokens
`tokenize(source)` takes text or any bytes, and can't fail. Its result borrows the source, keeps most tokens in a little over 2 bytes, and has `count()`, `get(index)` and `iter()`. To read tokens in order, use `iter()`. In a simple loop that takes 1.5 to 3 ns for each, or 2 to 4 where every line has a string with a hole. `get` takes about 12 ns, or 25 on such lines. A `Token` has a `kind`, its `text` as bytes, and the byte offsets `start` and `end`. `Lines` turns an offset into a line and a column, which count from 1. Columns count bytes.

| Kind | What it covers |
|-|-|
| `:space` | A run of spaces, or a byte order mark. |
| `:name`, `:number` | |
| `:keyword(i)`, `:operator(i)`, `:string(i)`, `:comment(i)` | `i` is the declaration's place in its list. A string's text still has its quotes and escapes. |
| `:string_head(i)`, `:string_middle(i)`, `:string_tail(i)` | The text of a string that has holes in it, with the holes' openers and closers. A string with none is one `:string(i)`. |
| `:error(:unexpected_bytes)` | Bytes that begin no token, up to one that may. |
| `:error(:unclosed_string)` | The rest of the line, or of the source if the string is multiline. |
| `:error(:unclosed_comment)` | The rest of the source. |

A UTF-8 byte order mark (EF BB BF) is passed over in every language, with nothing to declare. It's a `:space` of three bytes, so it's trivia, and a word just after one that begins a file is at offset 3, and at 1:4. That's so wherever a token begins, as in files that were joined, unless you declared an operator that's spelled there. In a string's text or a comment, those bytes are text.

## Speed
Shuffles look up the classes of 64 bytes of source at a time. Arithmetic on the resulting masks finds all the tokens in that window, with no branch for each (src/windows.stet). A source of a megabyte or more is divided into stretches and cut on all cores (src/stretches.stet), which adds about 1 MB of runtime to a program.

bench/checker.stet is a checker's pass over 209 MB of JSON, settings and scripts, in 30,000 small files and five large ones. On a 2 GHz Xeon with four cores and AVX-512, it takes about 0.35 s, and three quarters of that is its own loop over the tokens. One core cuts 1.5 to 3 GB a second, or 0.6 to 0.9 with only AVX2. A call costs about 0.15 µs more, and building the tables takes about 50 µs. To time yours, run `stet build bench/checker.stet -o tmp/checker && tmp/checker`.

It also cuts 40 MB of settings in which one string in five has a hole. That takes about 90 ms in small files on one core (0.45 GB a second), and 32 ms as one file on four (1.2 GB a second). Without holes, it's 35 and 13 ms. A language that declares no holes or literals pays nothing for them.

Where a stretch begins is a guess, which goes by line breaks and by what stands beside the next few quotes (src/guesses.stet). A wrong guess only costs time. bench/strings.stet times the reading of tokens, and these sources of 40 MB:

| Source | Four cores | One core |
|-|-|-|
| Multiline strings of 20 lines, in `"""` | 4 ms | 14 ms |
| Multiline strings in backticks, with a hole on each line | 70 ms | 230 ms |
| JSON with no line break | 10 ms | 35 ms |
| The same JSON, with a record on each line | 9 ms | 29 ms |

These are still left to one core, wholly or in large part:
- a source of under a megabyte
- a token of more than about 256 KB, or a string of that size with all its holes
- what follows such a token on the same line, up to the next quote
- strings that open and close alike, if they're in a fifth such style, or in holes of their own style that go over several lines

Other sources use all cores, but may be cut twice. That's so if strings that open and close alike are over 16 KB each, or if nothing tells their openers from their closers, as when each quote is alone on its line with no `=`, `:` or `(` before it. Where such guesses are right about as often as wrong, part of the second cut falls to one core.

Time grows in step with the source, whether its strings close or not. A million nested strings take 0.2 s and 100 MB. One core cuts each outermost string, and until that ends it keeps 16 bytes for each token in it, and 48 for each string that's open (src/nest.stet). A head, a middle or a tail takes 18 bytes in the result.

These tokens are looked at one by one, at 50 to 100 ns each:
- errors and byte order marks
- strings, unless they're on one line, in one of the first two styles that open and close with the same single byte and don't double it
- all that's in a string with holes, and any token with a byte that begins one of the hole openers or literals, as `$` does
- comments, except for the first style of line comment that opens with one byte
- operators of over three bytes, or with a byte that could begin a space, a name, a number or a string
- operators that run into each other, as in `====`, or that differ only in their third byte, as `>>=` and `>>>` do
- operators after the first 88 that you declare, and keywords after the first 128

Such a token is compared with every operator and opener that begins with the same byte, so with 8,192 of those it takes up to 18 µs. A very long operator or closer costs its length each time it nearly matches. In the same way, a style's hole openers and literals are tried in turn, and so are a hole's brackets.

Numbers like `1e-9` and `0x7E` stay in the vector code. So does a sum like `0x7E+1`, which takes about 6 ns more than `0x7F+1`.

## What's proved
For every language and every source:
- Joining the tokens gives the source back exactly, and no token is empty. `get` and `iter()` give the same tokens, and `iter()` gives each once, in order.
- Each token has the kind, the index and the end that your declaration gives it, however large the source is. The rules for that are written out in src/rules.stet, and for holes and literals in src/string_rules.stet. A language with neither is cut by the first file alone.
- Where a token begins, the longest operator or opener wins. None is looked for inside a name or a number.
- The one exception is a block comment's opener that would take the first part of a shorter block comment's closer, as `/**` would in `/**/`. The token is then that shorter comment, and ends at that closer. Of several, it's the one with the longest opener.
- A name goes on as far as it can, and is a keyword exactly when all of it is one.
- No operator takes the first letters of a name. But a number may, and so may the opener or closer of a string or a comment, such as `=end`, or a hole's opener. The rest of that word can then be a keyword.
- Once a number has had an `x` or an `X`, it never goes on over a `+` or a `-` just after an `e` or an `E`, unless that sign is a joiner or in `number_rest`.
- A byte order mark in front of a file is one `:space`. After it come just the tokens that the file has without it, each three bytes later. A later mark is such a space too if a token begins there, but not if it's inside one, such as a name that may have bytes over 127. The one exception is an operator that you declared with the mark in front, which wins.
- Every head has exactly one later tail of its style, middles come only between them, and strings nest properly.
- Code in a hole is cut just as it is outside a string. Any token but a middle or a tail depends only on where it begins, and not on the strings around it.
- The vector tables classify all 256 byte values just as your classes do.
- `Tokenizer(language)`, `tokenize`, `get` and the iterator's `next` always end, and never panic.
- A declaration is refused exactly when it has one of the faults that NOTES.md lists, or a list that's too long. The error names a fault that it really has.
- `Lines` gives the line and the column that counting LFs gives, and never panics.

To rely on these in your own program, put a claim such as `claim never panics` on your function that calls the package, as slow/importer.sh does. A file's `must not panic` line is refused, because some of the package's run-time checks are only ruled out by its claims.

Where the proofs stop:
- The proofs use the two files of rules, and the list of faults in src/language.stet. That those say what this page and NOTES.md do is for a reader to judge. Tests compare the tokenizer with a separate plain one, on made-up languages and sources (test/).
- The table that steps through quotes and comments (`run_machine`) is only tested. But its answer is checked on every use, and a token that it got wrong would be cut the slow way, so the tokens don't depend on it.
- The refusals' messages, `is_trivia`, `Class.matching`, the ready-made classes and the defaults are only tested. `Class.range` panics if its ends are the wrong way round.
- Nothing is proved about time or memory:
  - Tests see that ordinary text is cut by the vector code, even with exponents, hexadecimal numbers, or names that begin as a byte order mark does.
  - Tests see that some large sources are shared out among the cores, and that this work is used (src/stretches.tests). They include made-up ones with many multiline strings, and with no line break. That isn't so of every source (see Speed), but the tokens are proved right however it's shared. Only the benchmarks show that the cores work at the same time.
  - test/holes.sh sees that time grows in step with the source, on a million nested strings, and a million lines that each leave something open in a hole.
  - test/reading.sh sees that lines with holes, long tokens or kinds from far down a list take less than five times as long to read, for each token, as plain ones.
- The vector instructions and the threads are taken to do what Stet says. test/vectors.sh tries every pair of bytes, made-up languages and sources of 8 MB on the real ones, and test/boms.sh tries byte order marks.
