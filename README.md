# tokenizer
This Stet package is the first stage of a parser for a small language, such as a configuration format. You declare the language's names, numbers, keywords, operators, strings and comments, and it cuts any text into those tokens. It keeps every space and comment, so the tokens always add up to the source. A mistake in the source becomes an error token, so your parser can carry on past it.

It has only been tried on x86-64.

## A first program
Make a project and add the package to it. Here DIR is this folder.
```sh
stet new hello tool empty
cd hello
stet add DIR you/tokenizer
```
Put this in src/main.stet, and run `stet run src/main.stet`.
```stet
import you/tokenizer { Language, Lines, StringStyle, Tokenizer }

fn main() {
  scanner = Tokenizer(Language {
    keywords: ["true", "false"],
    operators: ["=", "==", "[", "]", ","],
    strings: [StringStyle { open: `"`, close: `"` }],
    comments: [:line("#"), :block("/*", "*/")],
  })

  source = "debug = true  # for now\nname = \"oops"
  tokens = scanner.tokenize(source)
  lines = Lines(source)
  for token in tokens.iter() {
    if token.is_trivia() { continue }
    Console.print("{lines.position(token.start)} {token.kind} {token.text.utf8_lossy()}")
  }
}
```
It prints each token but the spaces and the comment. The last string has no closing quote, so it's an error token.
```text
1:1 name debug
1:7 operator(0) =
1:9 keyword(0) true
2:1 name name
2:6 operator(0) =
2:8 error(unclosed_string) "oops
```
There's a longer example in demo/main.stet.

## Declaring a language
Build one `Tokenizer` from your `Language`, and use it for every source. Every field has a default, so give only those that you need.

| Field of `Language` | Default | Meaning |
|-|-|-|
| `spaces` | Space, tab, CR, LF | A run of these is one token. |
| `name_start`, `name_rest` | Letters and `_`, then digits too | A name is one byte of the first, and then a run of the second. |
| `number_start`, `number_rest` | Digits, then letters and `_` too | A number is read in the same way, so `0xff` and `10ms` are one token each. |
| `number_joiners` | `.` | A number goes on over one of these if a digit follows. So `1.5` is one token, and `1..5` isn't. |
| `exponent_marks` | `e`, `E` | After one of these, a number goes on over `+` or `-` if a digit follows. So `1e-9` is one token, though `0x7E+1` is a sum. |
| `keywords` | None | These names get a kind of their own. A keyword only matches a whole name. |
| `operators` | None | These are any other fixed spellings, such as punctuation. The longest one wins. |
| `strings` | None | Each is a `StringStyle { open, close, escape, is_multiline, holes, literals }`, and only the first two are needed. The escape is `:prefix('\\')` unless you choose another byte, `:doubled_close` or `:nothing`. |
| `comments` | None | Each is `:line(open)` or `:block(open, close)`. Block comments don't nest. |

Each field above `keywords` is a `Class`, which is a set of bytes. Make one with `Class.of("_-")`, `Class.range('a', 'f')`, `Class.matching(test)`, `Class.letters()`, `Class.digits()`, `Class.non_ascii()` or `Class.empty()`, and join two with `a.plus(b)`. Each of the four lists can have 8,192 entries.

`Tokenizer(language)` fails with a `LanguageError` if the declaration is ambiguous or can't work, and the error's message says why. For example, the operator `in` would cut the name `index` in two, so declare it as a keyword. NOTES.md lists all the refusals, and the finer rules.

## Reading the tokens
`tokenize(source)` takes text or any bytes, and can't fail. Its result borrows the source, and has `count()`, `get(index)` and `iter()`. To read the tokens in order, use `iter()`, which is the faster.

A `Token` has a `kind`, its `text` as bytes, and the byte offsets `start` and `end`. `is_trivia()` is true of spaces and comments. `Lines(source).position(offset)` gives a line and a column. Both count from 1, and columns count bytes.

| Kind | What it covers |
|-|-|
| `:space` | This is a run of spaces, or a UTF-8 byte order mark, which you needn't declare. |
| `:name`, `:number` | These are read by your classes. |
| `:keyword(i)`, `:operator(i)`, `:string(i)`, `:comment(i)` | `i` is the declaration's place in its list, from 0. A string's text still has its quotes and escapes. |
| `:string_head(i)`, `:string_middle(i)`, `:string_tail(i)` | These are the pieces of a string that has code inside it, as the next section shows. |
| `:error(:unexpected_bytes)` | These bytes begin no token. They go up to one that may. |
| `:error(:unclosed_string)` | This is the rest of the line, or of the source if the string is multiline. |
| `:error(:unclosed_comment)` | This is the rest of the source. |

## Code inside strings
A *hole* is a place for code in a string, such as `${name}`. Its closer has to be one of your operators, and so do its `brackets`, which are the other things that the closer closes. A *literal* is a spelling that stays text, such as `$${`.

```stet
import you/tokenizer { Hole, Language, StringStyle, Tokenizer }

fn main() {
  scanner = Tokenizer(Language {
    operators: [`{`, `}`, "(", ")"],
    strings: [StringStyle {
      open: `"`,
      close: `"`,
      holes: [Hole { open: `${`, close: `}`, brackets: [`{`] }],
      literals: [`$${`],
    }],
  })

  for token in scanner.tokenize(`"web-${f("a")}.${zone}-$${x}"`).iter() {
    Console.print("{token.kind} {token.text.utf8_lossy()}")
  }
}
```
```text
string_head(0) "web-${
name f
operator(2) (
string(0) "a"
operator(3) )
string_middle(0) }.${
name zone
string_tail(0) }-$${x}"
```
A string with no hole in it is still one `:string(i)`. The code in a hole is cut as any code is, and may have more strings, to any depth. A string that doesn't close is a single `unclosed_string`, with nothing reported inside it.

## Limits
- A line ends at LF or CR LF, and a CR alone ends none. So in a file with only CRs, the first line comment takes all the rest.
- A joiner can't begin or end a number. So `.5` and `1.` are each a number and a `.`, while `t.0.1` ends in the number `0.1`.
- A one-line string doesn't go on after a backslash and a line break, as those of C and Python do. It's unclosed there, and its real closer opens another string.
- With `Class.non_ascii()` in names, every character outside ASCII is a letter, even a no-break space. So `x≤y` is one name, and the operator `≤` is refused.
- A class holds bytes, and not characters. So `Class.of("é")` also lets in the first byte of `è`, and leaves its second as an error.

## What's proved
These hold for every language and every source:
- Joining the tokens gives the source back exactly, and no token is empty. `get` and `iter()` give the same tokens, and `iter()` gives each once, in order.
- Each token has the kind and the end that your declaration gives it, however large the source is. The rules for that are written out in src/rules.stet, and for holes and literals in src/string_rules.stet.
- Where a token begins, the longest operator wins, unless the opener of a string or a comment is longer still. A block comment's opener never takes the first part of a shorter one's closer, as `/**` would in `/**/`.
- A name goes on as far as it can, and is a keyword exactly when all of it is one. No operator takes the first letters of a name.
- A number with an `x` in it never swallows a sum such as `0x7E+1`, unless you made that sign a joiner or put it in `number_rest`.
- A byte order mark in front of a file is one `:space`, and moves the file's tokens three bytes on. The one exception is an operator of yours that begins with a byte order mark.
- Every string's head has exactly one later tail, middles come only between them, and strings nest properly. Code in a hole is cut just as it is outside a string.
- The vector tables classify all 256 byte values just as your classes do.
- A declaration is refused exactly when it has one of the faults that NOTES.md lists, and the error names a fault that it really has.
- `Tokenizer(language)`, `tokenize`, `get` and the iterator's `next` always end, and never panic.
- `Lines` gives the line and the column that counting LFs gives, and never panics.

To rely on these in your own program, put a claim such as `claim never panics` on your function that calls the package, as slow/importer.sh does. A file's `must not panic` line is refused, because some of the package's run-time checks are only ruled out by its claims.

## What's only tested
- The proofs go by the two files of rules, and by the list of faults in src/language.stet. That those say what this page and NOTES.md do isn't proved. Tests compare the package with a separate, plain tokenizer, on made-up languages and sources.
- The refusals' messages, `is_trivia`, `Class.matching`, the ready-made classes and the defaults are only tested. `Class.range` panics if its ends are the wrong way round.
- The vector instructions and the threads are taken to do what Stet says. The scripts in test/ try the real ones, on every pair of bytes, made-up languages and large sources.
- The table that steps through quotes and comments is only tested. Its answer is checked on every use, so a slip there could only cost time.
- Nothing is proved about time or memory. Tests see that ordinary text is cut by the vector code, that some large sources are shared among the cores with little waste, that time grows in step with some awkward sources, and that no sort of token that they try takes five times as long to read as a plain one.

## Speed
These times are rough. They come from a 2 GHz Xeon with four cores and AVX-512, where one run can take half as long again as another.

Vector code cuts 64 bytes at a time. One core cuts 1.5 to 3 GB of ordinary text a second, or under 1 GB with only AVX2, and about 0.4 GB if one string in five has a hole. A language that declares no holes or literals pays nothing for them. A source of a megabyte or more is cut on all cores, which adds about 1 MB to your program. Most tokens are kept in a little over 2 bytes, and take a few nanoseconds to read with `iter()`, or 10 to 25 with `get`.

A checker's pass over 209 MB of JSON, settings and scripts takes about 0.4 to 0.6 s, and most of that is its own loop over the tokens. To time it on your machine, run `stet build bench/checker.stet -o tmp/checker && tmp/checker`.

Some tokens are looked at one by one, which takes 50 to 100 ns each and can make a source full of them 10 to 40 times slower:
- Errors and byte order marks are slow.
- Strings are slow, unless they're on one line, in one of the first two styles that open and close with the same single byte and don't double it. A style is slow too if its quote is in one of your classes, as when `'` is in `name_rest`.
- All that's in a string with holes is slow, and so is any token with a byte that begins a hole's opener or a literal, as `$` does.
- Comments are slow, except in the first style of line comment that opens with one byte.
- Numbers are slow if `number_rest` lacks any of the ten digits, as when it has just `0` and `1`.
- Keywords after the first 128 are slow, and so are operators after the first 88.
- Operators are slow if they have over three bytes, or a byte that could begin a space, a name, a number or a string. So are those that run into each other, as in `====`, or that differ only in their third byte, as `>>=` and `>>>` do.
- Two operators clash if their first two bytes are alike in their low six bits, as with `==` and `}}`, `<<` and `||`, or `<=` and `|=`. The later one is then slow, along with every operator that begins with the same byte. So declaring `}}` before `==` slows `=`, and declaring it after slows `}` instead.
