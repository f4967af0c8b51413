// As RFC 1950 defines it.
fn plain_checksum(bytes: [u8]) -> u32 {
  var low = 1, high = 0
  for byte in bytes {
    low = (low + byte) % 65_521
    high = (high + low) % 65_521
  }

  u32(high * 65_536 + low)
}

expect Sum.of("Wikipedia").checksum() == 0x11e6_0398

test "parts that are summed separately give the whole's checksum" (parts: List<List<u8>>) {
  var sum = Sum.new()
  for part in parts { sum = sum.then(Sum.of(part)) }
  expect sum.checksum() == plain_checksum(parts.flatten())
}

test "the largest bytes don't overflow a long sum" {
  bytes = List.filled(each(max_run, max_run + 1, modulus, 200_000), u8(255))
  expect Sum.of(bytes).checksum() == plain_checksum(bytes)
  expect Sum.of(bytes).then(Sum.of(bytes)).checksum() == plain_checksum(bytes + bytes)
}
