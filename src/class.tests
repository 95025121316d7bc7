fn every_byte() -> List<u8> { List.filled_by(256, i => u8(i)) }

fn members(class: Class) -> List<u8> { every_byte().filter(byte => class.has(byte)) }

expect members(Class.empty()).is_empty()
expect members(Class.digits()) == "0123456789".bytes
expect members(Class.letters()) == every_byte().filter(byte => byte.is_letter())
expect members(Class.matching(byte => byte % 255 == 0)) == [0, 255]
expect members(Class.non_ascii()) == every_byte()[128..]
expect members(Class.of("_-_").plus(Class.range('a', 'c'))) == "-_abc".bytes

test "a class of one byte has no other, in any lane" {
  member = u8(each(0..256))
  table = ClassTable(Class.of([member]))
  bytes = every_byte()
  for at in 0..256 by 64 {
    expect table.mask(bytes, at) == if at <= member < at + 64 { u64(1) << (member - at) } else { 0 }
  }
}

test "a table has just the declared bytes" (bytes: List<u8>, a: u8, b: u8) {
  table = ClassTable(Class.of(bytes).plus(Class.range(min(a, b), max(a, b))))
  for byte in every_byte() {
    expect table.has(byte) == (bytes.has(byte) or min(a, b) <= byte <= max(a, b))
  }
}

test "a run's end is found inside a vector, between two, and in the last bytes" {
  size = each(0..140)
  source = concat(["-", "7".repeat(size), "-".repeat(each(0, 1, 70))])
  expect ClassTable(Class.digits()).skip(source, 1) == 1 + size
  expect ClassTable(Class.of("-")).find(source, 1) == 1 + size
}
