test "the example in RFC 1951 has the codes that it gives" {
  codes = Table.of([3, 3, 3, 3, 3, 2, 4, 4]) else panic("the code is complete")
  for symbol, code in ["010", "011", "100", "101", "110", "00", "1110", "1111"] {
    bits = concat([code, each("0000", "1111")]).reversed().parse_digits_u64(2) else panic("binary")
    expect codes.find(bits) == Entry { symbol: u16(symbol), length: u8(code.size) }
  }
}

test "a code with too many or too few words is refused" {
  expect Table.of([1, 1, 1]) is none
  expect Table.of([1, 1, 15]) is none
  expect Table.of([1, 2]) is none
  expect Table.of([2]) is none
}

test "a lone code or none is allowed, and other bits then find nothing" {
  expect Table.of([0, 1])?.find(0) == Entry { symbol: 1, length: 1 }
  expect Table.of([0, 1])?.find(1).length == 0
  expect Table.of([0, 0])?.find(0).length == 0
}

fn expect_complete_code(counts: [Int], longest: Length) {
  lengths = lengths_for(counts, longest)
  expect lengths.all(length => length <= longest)
  expect lengths.sum(length => if length == 0 { 0 } else { 1 << (15 - length) }) == 1 << 15

  codes = Table.of(lengths) else panic("the code is complete")
  for symbol, word in words(lengths) {
    if counts[symbol] > 0 {
      expect codes.find(word.bits) == Entry { symbol: u16(symbol), length: word.length }
    }
  }
}

test "every symbol that's used gets a code that reads back" (counts: [u16; 19], used: u32) {
  expect_complete_code(List.filled_by(19, at => Int(counts[at]) * ((used >> at) & 1)), each(7, 15))
}

test "a code is complete for one symbol or none, and for counts that make a deep tree" {
  expect_complete_code(each([0, 0, 0], [5, 0, 0], [0, 5, 0], [0, 0, 5]), 7)
  expect_complete_code(List.filled_by(30, at => 1 << at), each(5, 7, 15))
}

expect lengths_for([8, 1, 0, 4, 2], 15) == [1, 3, 0, 2, 3]
