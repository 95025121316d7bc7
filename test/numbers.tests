// Numbers: their joiners, their exponents, and sums that begin with a hexadecimal one.

import tokenizer { Class, Language }
import ./helpers { cut, cut_without_spaces, pieces }
import ./languages { c_like }

const plain = Language {}

test "a number takes in a point or an exponent's sign only before a digit" {
  expect pieces(plain, "1.5e-3 2E+10 0xff_ff 1.2.3 10ms")
    == "1.5e-3| |2E+10| |0xff_ff| |1.2.3| |10ms"
  expect pieces(plain, "1..5") == "1|..|5"
  expect pieces(plain, "1.max") == "1|.|max"
  expect pieces(plain, "1-2") == "1|-|2"
  expect pieces(plain, "1e-x") == "1e|-|x"
  expect pieces(plain, "1.") == "1|."
  expect pieces(Language { number_joiners: Class.of("-:") }, "2027-01-06T07:30")
    == "2027-01-06T07:30"
}

test "a hexadecimal number that ends in an e doesn't swallow a sum" {
  expect cut(c_like, "0x7E+1") == [(:number, "0x7E"), (:operator(2), "+"), (:number, "1")]
  expect cut(c_like, "0XFe-12") == [(:number, "0XFe"), (:operator(3), "-"), (:number, "12")]
  expect pieces(c_like, `"${0x7E+1}"`) == `"${|0x7E|+|1|}"`
}

test "only an x earlier in the same number stops an exponent" {
  expect pieces(c_like, "0xE+1e+5") == "0xE|+|1e+5"
  expect cut(c_like, "x+1e-9") == [(:name, "x"), (:operator(2), "+"), (:number, "1e-9")]
  expect pieces(c_like, "x.1e-9") == "x|.|1e-9"
  expect cut(c_like, "1.5E+3") == [(:number, "1.5E+3")]
  expect pieces(c_like, "1e+5x.1e+5") == "1e+5x.1e|+|5"
}

test "the x counts however long the number is, and wherever it lies" {
  number = "0x{"0".repeat(each(0, 60, 200))}e"
  for before in 0..70 {
    expect cut_without_spaces(c_like, "{" ".repeat(before)}{number}+1")
      == [(:number, number), (:operator(2), "+"), (:number, "1")]
  }
}

test "other exponent marks work after an x" {
  number = each("0x1.8p-2", "0xep+1")
  language = Language { ..c_like, exponent_marks: Class.of("eEp") }
  expect cut(language, number) == [(:number, number)]
  expect pieces(language, "{number}e+1") == "{number}e|+|1"
}

test "the x counts whatever the classes are" {
  signed = Language { number_start: Class.digits().plus(Class.of("-")), operators: ["+"] }
  expect pieces(signed, "-0xE+1") == "-0xE|+|1"
  expect pieces(signed, "0xE-1e-1") == "0xE|-1e-1"

  x_first = Language { name_start: Class.empty(), number_start: Class.of("x1"), operators: ["+"] }
  expect pieces(x_first, "xE+1 xE+1") == "xE|+|1| |xE|+|1"

  x_joins = Language {
    ..c_like,
    number_rest: Class.digits().plus(Class.of("e")),
    number_joiners: Class.of("x"),
  }

  expect pieces(x_joins, "2x3e+1 2x3e+1") == "2x3e|+|1| |2x3e|+|1"
}

test "a sign that's a joiner or in number_rest still goes on after an x" {
  language = each(
    Language { ..c_like, number_joiners: Class.of("+") },
    Language { ..c_like, number_rest: c_like.number_rest.plus(Class.of("+")) },
  )

  expect pieces(language, "0x7E+1 0x7E+1") == "0x7E+1| |0x7E+1"
}
