// Adler-32, the checksum that ends a zlib stream (RFC 1950). The parts of a stream can be summed
// separately, on different cores, and then joined.

const modulus = 65_521

// This many bytes can be added up in 32 bits.
const max_run = 4096

type Residue = Int where 0 <= it < modulus

// Of the bytes' count, their total, and their total with each counted by its place from the end.
pub type Sum { size: Residue = 0, total: Residue = 0, weighted: Residue = 0 }

pub fn Sum.new() -> Sum { Sum {} }

pub fn Sum.of(bytes: [u8]) -> Sum {
  var sum = Sum {}
  for at in 0..bytes.size by max_run { sum = sum.then(of_run(bytes[at..].first_items(max_run))) }
  sum
}

simd fn of_run(bytes: [u8]) -> Sum {
  require bytes.size <= max_run

  var total: u32 = 0, weighted: u32 = 0
  for at, byte in bytes {
    invariant total <= 255 * at and weighted <= 255 * max_run * at

    total += byte
    weighted += u32(bytes.size - at) * byte
  }

  Sum { size: bytes.size, total: total % modulus, weighted: weighted % modulus }
}

// The sum of these bytes followed by the next.
pub fn Sum.then(self, next: Sum) -> Sum {
  Sum {
    size: (@size + next.size) % modulus,
    total: (@total + next.total) % modulus,
    weighted: (@weighted + @total * next.size + next.weighted) % modulus,
  }
}

pub fn Sum.checksum(self) -> u32 {
  u32((@weighted + @size) % modulus * 65_536 + (@total + 1) % modulus)
}
