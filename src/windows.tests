import ../test/repository { Format }
import ./class { Class }

// Windows that always gave up would still give the right tokens, but slowly.
test "the windows have no doubts about ordinary text" {
  (format, line) = each(
    (Format.json, `  "a\"b\\": [-1.5e-3, true, "", "é"],`),
    (Format.settings, `[[a-b.c]] d = ['e\', "it's #1", 2027-01-06]  # "f`),
    (Format.script, `    if a**=b.c(1.5, '')>=2 and d: ...  # é`),
  )

  source = "{line}{each("\n", "\r\n")}".repeat(64) + "last"
  var draft = Draft {}
  language = format.language()
  expect Windows(language).cut_until_doubt(edit draft, source, 0, source.size, proof_only(language))
    == source.size - "last".size
}

test "the windows have no doubts about names that only begin as a byte order mark does" {
  language = Language { name_start: Class.non_ascii(), name_rest: Class.non_ascii() }
  source = "\u{ff41}\u{ff3f} \u{fefc}\n".repeat(64) + "é"
  var draft = Draft {}
  expect Windows(language).cut_until_doubt(edit draft, source, 0, source.size, proof_only(language))
    == source.size - "é".size
}

test "the windows have no doubts about exponents, hexadecimal numbers or sums of them" {
  language = Language { exponent_marks: Class.of("eEp"), operators: ["+", "-", "."] }
  source = "{each("1e-9", "0x7E7E", "0x1.8p-2", "0xE+1e+5-0xe-100", "x.1e-9")} ".repeat(64) + "last"
  var draft = Draft {}
  expect Windows(language).cut_until_doubt(edit draft, source, 0, source.size, proof_only(language))
    == source.size - "last".size
}
