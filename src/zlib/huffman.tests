test "the example in RFC 1951 has the codes that it gives" {
  codes = Table.of([3, 3, 3, 3, 3, 2, 4, 4]) else panic("the code is complete")
  for symbol, code in ["010", "011", "100", "101", "110", "00", "1110", "1111"] {
    bits = concat([code, each("0000", "1111")]).reversed().parse_digits_u64(2) else panic("binary")
    expect codes.find(bits) == Entry { symbol: u16(symbol), length: u8(code.size) }
  }
}

test "a code with too many or too few words is refused" {
  expect Table.of([1, 1, 1]) is none
  expect Table.of([1, 1, 15]) is none
  expect Table.of([1, 2]) is none
  expect Table.of([2]) is none
}

test "a lone code or none is allowed, and other bits then find nothing" {
  expect Table.of([0, 1])?.find(0) == Entry { symbol: 1, length: 1 }
  expect Table.of([0, 1])?.find(1).length == 0
  expect Table.of([0, 0])?.find(0).length == 0
}
