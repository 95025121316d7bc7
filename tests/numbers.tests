// Exponents' signs, and sums that begin with a hexadecimal number.

import tokenizer { Class, Language }
import ./helpers { cut, cut_without_spaces, pieces }
import ./languages { c_like }

test "a hexadecimal number that ends in an e doesn't swallow a sum" {
  expect cut(c_like, "0x7E+1") == [(:number, "0x7E"), (:operator(2), "+"), (:number, "1")]
  expect cut(c_like, "0XFe-12") == [(:number, "0XFe"), (:operator(3), "-"), (:number, "12")]
  expect pieces(c_like, `"${0x7E+1}"`) == `"${|0x7E|+|1|}"`
}

test "only an x earlier in the same number stops an exponent" {
  expect pieces(c_like, "0xE+1e+5") == "0xE|+|1e+5"
  expect cut(c_like, "x+1e-9") == [(:name, "x"), (:operator(2), "+"), (:number, "1e-9")]
  expect pieces(c_like, "x.1e-9") == "x|.|1e-9"
  expect cut(c_like, "1.5E+3") == [(:number, "1.5E+3")]
  expect pieces(c_like, "1e+5x.1e+5") == "1e+5x.1e|+|5"
}

test "the x counts however long the number is, and wherever it lies" {
  number = "0x{"0".repeat(each(0, 60, 200))}e"
  for before in 0..70 {
    expect cut_without_spaces(c_like, "{" ".repeat(before)}{number}+1")
      == [(:number, number), (:operator(2), "+"), (:number, "1")]
  }
}

test "other exponent marks work after an x" {
  number = each("0x1.8p-2", "0xep+1")
  language = Language { ..c_like, exponent_marks: Class.of("eEp") }
  expect cut(language, number) == [(:number, number)]
  expect pieces(language, "{number}e+1") == "{number}e|+|1"
}

test "the x counts whatever the classes are" {
  signed = Language { number_start: Class.digits().plus(Class.of("-")), operators: ["+"] }
  expect pieces(signed, "-0xE+1") == "-0xE|+|1"
  expect pieces(signed, "0xE-1e-1") == "0xE|-1e-1"

  x_first = Language { name_start: Class.empty(), number_start: Class.of("x1"), operators: ["+"] }
  expect pieces(x_first, "xE+1 xE+1") == "xE|+|1| |xE|+|1"

  x_joins = Language {
    ..c_like,
    number_rest: Class.digits().plus(Class.of("e")),
    number_joiners: Class.of("x"),
  }

  expect pieces(x_joins, "2x3e+1 2x3e+1") == "2x3e|+|1| |2x3e|+|1"
}

test "a sign that's a joiner or in number_rest still goes on after an x" {
  language = each(
    Language { ..c_like, number_joiners: Class.of("+") },
    Language { ..c_like, number_rest: c_like.number_rest.plus(Class.of("+")) },
  )

  expect pieces(language, "0x7E+1 0x7E+1") == "0x7E+1| |0x7E+1"
}
